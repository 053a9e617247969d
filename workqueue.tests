type Jobs = Queue<Text>

fn at(seconds: Int) -> MonotonicTime { MonotonicTime.distant_past() + 1h + seconds * 1s }

// Marks a key and starts its run, in a queue where nothing else is ready.
fn start(edit queue: Jobs, key: Str, now: MonotonicTime) -> Run<Text> {
  queue.mark(key, now)
  run = queue.next(now) else panic("the key should be ready")
  expect run.key == key
  run
}

// Runs every ready key to its end, and returns them in order.
fn drain(edit queue: Jobs, now: MonotonicTime) -> List<(Text, Reason)> {
  var seen = List<(Text, Reason)>()
  while queue.next(now) is some(run) {
    seen.push((run.key, run.reason))
    queue.finish(run, now)
  }

  seen
}

test "repeated marks are merged, and the key keeps its place" {
  var queue = Jobs.new()
  queue.mark("a", at(0))
  queue.mark("b", at(1))
  queue.mark("a", at(2))
  expect drain(edit queue, at(2)) == [("a", :marked), ("b", :marked)]
}

test "marks during a run cause one more run, after the first has ended" {
  var queue = Jobs.new()
  run = start(edit queue, "a", at(0))
  for _ in 0..each(1, 3) { queue.mark("a", at(1)) }
  expect queue.next(at(1)) is none
  queue.mark("b", at(2))
  queue.finish(run, at(3))
  expect drain(edit queue, at(3)) == [("b", :marked), ("a", :marked_during_run)]
}

test "a run can't be finished twice, even once its key is running again" {
  var queue = Jobs.new()
  first = start(edit queue, "a", at(0))
  queue.finish(first, at(0))
  expect queue.finish(first, at(0)) fails NotRunning {}

  _ = start(edit queue, "a", at(0))
  queue.mark("a", at(0))
  expect queue.finish(first, at(0)) fails NotRunning {}
  expect queue.next(at(0)) is none
}
