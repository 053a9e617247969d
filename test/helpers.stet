// What the scripts here share.
//
// This folder has the programs that `stet test --scripts` builds and runs on the real runtime, for
// the time and memory that a simulated test can't show. Stet only looks for them in a folder that's
// named test/. The ordinary tests are in tests/, or beside their modules.
import tasks
import ../workqueue { Outcome, Queue, Run }

pub type Event = everyone | only(Int)

pub fn check(holds: Bool) {
  if not holds { panic("the queue gave a wrong answer") }
}

// Ends the script if the work panics or passes a limit.
pub fn within(limits: tasks.Limits, stage: Str, work: concurrent fn()) {
  tasks.isolated(limits: limits, work) catch stop { panic("{stage}: {stop}") }
}

// Marks a key and starts its run, in a queue where nothing else is ready.
pub fn start<Kind: Key + Copy + Owned>(
  edit queue: Queue<Int, Kind>,
  key: Int,
  now: MonotonicTime,
) -> Run<Int, Kind> {
  queue.mark(key, now)
  run = queue.next(now) else panic("the key is ready")
  check(run.key == key)
  run
}

pub fn finish<Kind: Key + Copy + Owned>(
  edit queue: Queue<Int, Kind>,
  run: Run<Int, Kind>,
  outcome: Outcome<Kind>,
  now: MonotonicTime,
) {
  queue.finish(run, outcome, now) catch _ { panic("the run is in progress") }
}

// Runs the keys that are ready, and returns them.
pub fn drain<Kind: Key + Copy + Owned>(
  edit queue: Queue<Int, Kind>,
  now: MonotonicTime,
  work: fn(Int) -> Outcome<Kind>,
) -> List<Int> {
  var keys = List<Int>()
  while queue.next(now) is some(run) {
    finish(edit queue, run, work(run.key), now)
    keys.push(run.key)
  }

  keys
}
