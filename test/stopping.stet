// How both the scripts here and the tests in tests/ stop a whole pool.
import tasks

// Does the work beside a task that panics once `wait` has returned, which stops them both.
pub fn stop_after(
  wait: concurrent fn(),
  work: concurrent fn(),
  limits: tasks.Limits = tasks.Limits {},
) {
  tasks.isolated(limits: limits, () => {
    _ = tasks.all(work, () => {
      wait()
      panic("a bug beside the pool")
    })
  }) catch _ {}
}
