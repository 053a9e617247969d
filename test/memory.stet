// Sends crowds of keys through queues that are then kept, under limits on memory that are far too
// small for all the keys that have left.
import runtime
import tasks
import ../workqueue { Outcome, Queue }

const megabyte = 1_000_000

type Jobs = Queue<Int, Int>
type Exit = forgotten | done

fn check(holds: Bool) {
  if not holds { panic("the queue gave a wrong answer") }
}

fn within_memory(bytes: Int, stage: Str, work: concurrent fn()) {
  tasks.isolated(limits: tasks.Limits { memory: bytes }, work) catch stop {
    panic("{stage}: {stop}")
  }
}

// Runs the keys that are ready, and returns them.
fn drain(edit queue: Jobs, now: MonotonicTime, work: fn(Int) -> Outcome<Int>) -> List<Int> {
  var keys = List<Int>()
  while queue.next(now) is some(run) {
    queue.finish(run, work(run.key), now) catch _ { panic("the run is in progress") }
    keys.push(run.key)
  }

  keys
}

// Each job's keys all wait for a kind of its own, and then all but the first leave.
fn one_key_left_of_each_job(is_failing: Bool, exit: Exit) {
  (job_count, job_size) = (250, 10_000)
  now = Clock.monotonic()
  var queue = Jobs.new()
  for job in 0..job_count {
    first = job * job_size
    for key in first..first + job_size { queue.mark(key, now) }
    _ = drain(edit queue, now, _ => if is_failing { :failed("no", [job]) } else { :park([job]) })
    for key in first + 1..first + job_size {
      match exit {
        :forgotten => queue.forget(key)
        :done if is_failing => queue.retry_now(key, now)  // A mark wouldn't end its wait.
        :done => queue.mark(key, now)
      }
    }

    _ = drain(edit queue, now, _ => :done)
  }

  check(queue.explain_all(now).size == job_count)
  for job in 0..job_count {
    queue.report(job, now)
    check(drain(edit queue, now, _ => :done) == [job * job_size])
  }
}

fn queues_in_turn(queue_count: Int, is_failing: Bool, exit: Exit, keys_left: Int) {
  key_count = 100_000
  now = Clock.monotonic()
  var queues = List<Jobs>()
  for id in 0..queue_count {
    var queue = Jobs.new(id: id)
    for key in 0..key_count { queue.mark(key, now) }
    if is_failing { _ = drain(edit queue, now, key => :failed("no", [key])) }
    for key in 0..key_count - keys_left {
      if exit is :forgotten {
        queue.forget(key)
      } else {
        run = queue.next(now) else panic("a key is ready")
        queue.finish(run, :done, now) catch _ { panic("the run is in progress") }
      }
    }

    queues.push(queue)
  }

  for edit queue in queues {
    check(drain(edit queue, now, _ => :done) == if keys_left == 0 { [] } else { [key_count - 1] })
    check(queue.explain_all(now).is_empty())
  }
}

fn memory_left() -> Int {
  runtime.read(:memory_left) else panic("there's a limit on memory")
}

// Even a byte for every ten keys or events would show here.
fn one_run_left_of_a_million() {
  (now, at_first) = (Clock.monotonic(), memory_left())
  var queue = Jobs.new()
  for key in 0..1_000_000 { queue.mark(key, now) }
  long_run = queue.next(now) else panic("a key is ready")
  for kind in 0..1_000_000 { queue.report(kind, now) }
  _ = queue.next(now)
  queue.finish(long_run, :done, now) catch _ { panic("the run is in progress") }
  for key in 0..1_000_000 { queue.forget(key) }
  if at_first - memory_left() > 32_000 { panic("the queue kept the memory of what has left") }
  check(queue.explain_all(now).size == 1)
}

fn main() {
  within_memory(500 * megabyte, "a million keys", one_run_left_of_a_million)
  for exit in Exit.all {
    for is_failing in [false, true] {
      within_memory(25 * megabyte, "jobs in turn", () => one_key_left_of_each_job(is_failing, exit))
    }

    for keys_left in [0, 1] {
      within_memory(
        40 * megabyte,
        "queues in turn",
        () => queues_in_turn(100, false, exit, keys_left),
      )
    }
  }

  within_memory(120 * megabyte, "failing queues", () => queues_in_turn(25, true, :forgotten, 0))
}
