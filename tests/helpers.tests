// What the tests of a plain Queue share. A time is given as how long after the test's start it is.
import ../workqueue { Outcome, Queue, Reason, Run }

pub fn at(time: Duration) -> MonotonicTime { MonotonicTime.distant_past() + 1h + time }

// Returns a queue in which these keys were marked at 0.
pub fn marked(keys: [Str]) -> Queue<Text, Text> {
  var queue = Queue<Text, Text>.new()
  for key in keys { queue.mark(key, at(0s)) }
  queue
}

// Starts a run of the key that's at the front of the line.
pub fn next<Kind: Key + Copy + Owned>(
  edit queue: Queue<Text, Kind>,
  time: Duration,
) -> Run<Text, Kind> {
  queue.next(at(time)) else panic("a key should be ready")
}

// Marks a key and starts its run, in a queue where nothing else is ready.
pub fn start<Kind: Key + Copy + Owned>(
  edit queue: Queue<Text, Kind>,
  key: Str,
  time: Duration,
) -> Run<Text, Kind> {
  queue.mark(key, at(time))
  run = next(edit queue, time)
  expect run.key == key
  run
}

// Runs the key that's at the front of the line, which answers at once.
pub fn answer_next(edit queue: Queue<Text, Text>, time: Duration, outcome: Outcome<Text>) {
  queue.finish(next(edit queue, time), outcome, at(time))
}

// Runs every ready key to its end, and returns them in order, with their reasons.
pub fn drain<Kind: Key + Copy + Owned>(
  edit queue: Queue<Text, Kind>,
  time: Duration,
) -> List<(Text, Reason<Kind>)> {
  var seen = List<(Text, Reason<Kind>)>()
  while queue.next(at(time)) is some(run) {
    seen.push((run.key, run.reason))
    queue.finish(run, :done, at(time))
  }

  seen
}
