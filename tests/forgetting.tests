// Keys that are forgotten, in a queue that's told the time.
import ../workqueue { BackingOff, Failures, NotRunning, Outcome }
import ./helpers { answer_next, at, drain, marked, next }

const every_answer: List<Outcome<Text>> = [
  :done,
  :later(1s),
  :park(["db up"]),
  :failed("timeout", []),
  :failed("timeout", ["db up"]),
]

test "a ready key gives up its place, and a later mark puts it at the back" {
  var queue = marked(["a", "b", "c"])
  queue.forget("b")
  expect queue.explain("b", at(1s)) == :idle
  expect queue.explain_all(at(1s)).map(entry => entry.0) == ["a", "c"]
  expect queue.explain("c", at(1s)) is :ready(ready) and ready.ahead == 1
  queue.mark("b", at(2s))
  expect drain(edit queue, 2s) == [("a", :marked), ("c", :marked), ("b", :marked)]
}

test "a delayed key no longer counts for the next due time" {
  var queue = marked(["a", "b"])
  for delay in [30s, 60s] { answer_next(edit queue, 0s, :later(delay)) }
  queue.forget("a")
  expect queue.next_due() == at(60s)
  expect queue.next(at(30s)) is none
  queue.forget("b")
  expect queue.next_due() is none
}

test "a parked key isn't woken, and forgetting an idle key does nothing" {
  var queue = marked(["a", "b", "c"])
  for _ in 0..3 { answer_next(edit queue, 0s, :park(["db up"])) }
  for key in ["b", "b", "z", "z"] { queue.forget(key) }
  queue.report("db up", at(2s))
  expect drain(edit queue, 2s) == [("a", :event("db up")), ("c", :event("db up"))]
  for key in ["b", "z"] { expect queue.explain(key, at(2s)) == :idle }
}

test "a failing key starts afresh, with none of its old wait, count or kinds" {
  var queue = marked(["a"])
  for time in [0s, 1s, 3s] { answer_next(edit queue, time, :failed("refused", ["db up"])) }
  expect queue.next_due() == at(7s)
  queue.forget("a")
  queue.mark("a", at(4s))
  run = next(edit queue, 4s)
  expect run.reason == :marked and run.failure_count == 0

  queue.finish(run, :failed("timeout", []), at(4s))
  queue.report("db up", at(4.5s))
  failures = Failures { count: 1, message: "timeout" }
  expect queue.explain("a", at(4.5s))
    == :backing_off(BackingOff { left: 500ms, failures, kinds: [] })
  expect drain(edit queue, 5s) == [("a", :backoff_ended)]
  expect queue.next(at(7s)) is none
}

test "a running key's answer is ignored, and so are its earlier marks, retries and events" {
  var queue = marked(["a"])
  run = next(edit queue, 0s)
  if each(false, true) { queue.retry_now("a", at(1s)) } else { queue.mark("a", at(1s)) }
  queue.report("db up", at(1s))
  queue.forget("a")
  queue.finish(run, each(every_answer), at(3s))
  expect queue.explain("a", at(3s)) == :idle
  expect queue.next_due() is none
  expect queue.finish(run, :done, at(3s)) fails NotRunning {}

  queue.mark("a", at(4s))
  expect next(edit queue, 4s).failure_count == 0
}

test "a running key is shown as running until its run ends, without its marks or failures" {
  var queue = marked(["a"])
  answer_next(edit queue, 0s, :failed("timeout", []))
  _ = next(edit queue, 1s)
  queue.mark("a", at(1s))
  queue.forget("a")
  expect queue.explain_all(at(3s)).map(((key, status)) => "{key}: {status}")
    == ["a: running for 2s"]
}

test "a key that's marked again during a forgotten run waits for it, and then runs once afresh" {
  var queue = marked(["a"])
  answer_next(edit queue, 0s, :failed("timeout", []))
  old_run = next(edit queue, 1s)
  queue.forget("a")
  if each(false, true) { queue.retry_now("a", at(2s)) } else { queue.mark("a", at(2s)) }
  expect queue.next(at(2s)) is none
  queue.mark("b", at(2s))
  queue.finish(old_run, each(every_answer), at(3s))

  expect next(edit queue, 3s).key == "b"
  run = next(edit queue, 3s)
  expect run.key == "a" and run.reason == :marked_during_run and run.failure_count == 0

  // The new run's answer counts as usual.
  queue.finish(run, :failed("timeout", []), at(3s))
  expect queue.next_due() == at(4s)
  expect drain(edit queue, 4s) == [("a", :backoff_ended)]
}

test "a second forgetting drops the marks that came after the first" {
  var queue = marked(["a"])
  run = next(edit queue, 0s)
  queue.forget("a")
  queue.retry_now("a", at(1s))
  queue.forget("a")
  queue.finish(run, each(every_answer), at(2s))
  expect queue.explain_all(at(2s)).is_empty()
}
