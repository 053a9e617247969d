// Stops pools in the middle of their runs, with a retry_after_panic of 0, while a pool on another
// core waits to take over. The tests do this in a simulator, and this checks that the real runtime
// orders its wakes and cleanups in the same way. Each stop is logged.
import cores
import tasks
import ../pool
import ../workqueue { Outcome }
import ./stopping { stop_after }

type Event = disk | network
type Cause = panic_beside_pool | panic_during_cleanup | cpu_limit

locked port Jobs = pool.SharedQueue<Text, Event>
locked port Key = Ledger { enter, leave, most_holders }

// Counts the workers that hold the one key.
type Ledger { holders: Int = 0, most: Int = 0 }

fn Ledger.enter(edit self) {
  @holders += 1
  @most = max(@most, @holders)
}

fn Ledger.leave(edit self) { @holders -= 1 }

fn Ledger.most_holders(self) -> Int { @most }

unique type InHand {} cleanup let_go()

fn let_go() {
  _ = tasks.sleep(3ms)
  Key.leave()
}

// The run never answers. If it panics, its pool is stopped while it's cleaning up after that.
fn work_until_stopped(cause: Cause) -> Outcome<Event> {
  Key.enter()
  _in_hand = InHand {}
  if cause is :panic_during_cleanup { panic("a bug in the run") }
  _ = tasks.sleep(1m)
  :done
}

fn wait_for_first_run() {
  while Key.most_holders() == 0 and tasks.sleep(100us) is :woke {}
}

// A limit on CPU time has to stop the pool before the panic can, so that wait never returns.
fn wait_to_stop(cause: Cause) {
  wait_for_first_run()
  if cause is not :cpu_limit { return }
  loop { _ = Clock.monotonic() }
}

fn doomed_pool(cause: Cause) {
  stop_after(
    () => wait_to_stop(cause),
    () => pool.serve(Jobs, 1, _ => work_until_stopped(cause)),
    tasks.Limits { cpu: if cause is :cpu_limit { :total(100ms) } else { :unset } },
  )
}

// Nothing else calls the queue once this is waiting, so a lost wake would leave it waiting.
fn take_over() {
  wait_for_first_run()
  _ = tasks.within(20s, () => pool.serve(Jobs, 1, _ => {
    Key.enter()
    Key.leave()
    Jobs.close()
    :done
  }))
}

fn play_round(cause: Cause) {
  with Jobs = pool.new<Text, Event>(retry_after_panic: 0s), Key = Ledger {} {
    Jobs.mark("key")
    cores.each(2, core => if core == 0 { doomed_pool(cause) } else { take_over() })
    if Key.most_holders() != 1 { panic("two workers held the key, after {cause}") }
    if Jobs.explain("key") is not :idle { panic("the key wasn't run again, after {cause}") }
  }
}

fn main() {
  for _ in 0..200 {
    play_round(:panic_beside_pool)
    play_round(:panic_during_cleanup)
  }

  for _ in 0..10 { play_round(:cpu_limit) }
}
