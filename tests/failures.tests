// Keys that fail, in a queue that's told the time.
import ../workqueue { BackingOff, Backoff, Failures, Queue, Reason }
import ./helpers { answer_next, at, drain, marked, next }

type Jobs = Queue<Text, Text>

// Runs the key that's at the front of the line, which fails at once.
fn fail_next(edit queue: Jobs, time: Duration, kinds: [Text] = []) {
  answer_next(edit queue, time, :failed("timeout", kinds))
}

test "a key that always fails waits twice as long each time, up to the longest wait" {
  var queue = Jobs.new(backoff: Backoff(first: 1s, longest: 5s))
  var runs = List<(Duration, Int)>(), time = 0s
  queue.mark("a", at(0s))
  for _ in 0..10_000 {
    time = (queue.next_due() else panic("the key should be due")) - at(0s)
    expect queue.next(at(time - 1us)) is none
    run = next(edit queue, time)
    runs.push((time, run.failure_count))
    queue.finish(run, :failed("timeout", []), at(time))
  }

  expect runs[..6] == [(0s, 0), (1s, 1), (3s, 2), (7s, 3), (12s, 4), (17s, 5)]
  expect queue.next_due() == at(time + 5s)
  expect next(edit queue, time + 5s).failure_count == 10_000
}

test "the wait counts from the end of the run" {
  var queue = marked(["a"])
  queue.finish(next(edit queue, 0s), :failed("timeout", []), at(30s))
  expect queue.next_due() == at(31s)
}

test "marks don't shorten the wait, and the retry is their one more run" {
  var queue = marked(["a"])
  run = next(edit queue, 0s)
  queue.mark("a", at(0s))
  queue.finish(run, :failed("timeout", []), at(0s))
  queue.mark("a", at(500ms))
  expect queue.next(at(500ms)) is none
  expect queue.next_due() == at(1s)
  failures = Failures { count: 1, message: "timeout" }
  expect queue.explain("a", at(500ms))
    == :backing_off(BackingOff { left: 500ms, failures, kinds: [] })

  retry = next(edit queue, 1s)
  expect queue.explain("a", at(1s)) is :running(running) and running.failures == failures
  queue.finish(retry, :done, at(1s))
  expect queue.explain("a", at(1s)) == :idle
  expect queue.next_due() is none
}

test "any other answer clears the failures, even if a mark overrides it" {
  var queue = marked(["a"])
  for time in [0s, 1s] { fail_next(edit queue, time) }
  third = next(edit queue, 3s)
  queue.mark("a", at(3s))
  queue.finish(third, each(:done, :later(1h), :park(["db up"])), at(3s))

  fourth = next(edit queue, 3s)
  expect (third.failure_count, fourth.failure_count) == (2, 0)
  queue.finish(fourth, :failed("timeout", []), at(3s))
  expect queue.next_due() == at(4s)
}

test "a kind that the failure named ends the wait, and the count stays" {
  var queue = marked(["a"])
  fail_next(edit queue, 0s, ["db up"])
  queue.report("disk freed", at(200ms))
  expect queue.next_due() == at(1s)
  queue.report("db up", at(400ms))
  second = next(edit queue, 400ms)
  expect second.reason == :event("db up")

  is_reported_during_run = each(false, true)
  if is_reported_during_run { queue.report("db up", at(400ms)) }
  if each(false, true) { queue.mark("a", at(400ms)) }
  queue.finish(second, :failed("timeout", ["db up"]), at(400ms))
  if is_reported_during_run {
    third = next(edit queue, 400ms)
    expect third.reason == :event_during_run("db up") and third.failure_count == 2
  } else {
    expect queue.next(at(1s)) is none
    expect queue.next_due() == at(2.4s)
  }
}

test "only the latest failure's kinds end its wait" {
  var queue = marked(["a"])
  fail_next(edit queue, 0s, ["db up", "disk freed"])
  if each(false, true) { queue.report("disk freed", at(500ms)) }
  fail_next(edit queue, 1s)
  queue.report("db up", at(2s))
  expect queue.next_due() == at(3s)
}

test "one report wakes parked and failed keys in the order that they began to wait" {
  var queue = marked(["a"])
  fail_next(edit queue, 0s)
  for key in ["b", "c", "ready"] { queue.mark(key, at(1s)) }
  fail_next(edit queue, 1s, ["db up"])  // "a" is due at 3 s, which is after "c".
  queue.finish(next(edit queue, 1s), :park(["db up"]), at(1s))
  fail_next(edit queue, 1s, ["db up"])
  queue.report("db up", at(1s))
  expect drain(edit queue, 1s).map(entry => entry.0) == ["ready", "a", "b", "c"]
  expect queue.next_due() is none
}

test "a key whose wait has ended keeps its place and its reason" {
  var queue = marked(["a"])
  fail_next(edit queue, 0s, ["db up"])
  queue.mark("b", at(500ms))
  (c_marked_at, time) = each((1.5s, 2s), (1s, 1s))
  queue.mark("c", at(c_marked_at))
  queue.report("db up", at(time))
  queue.mark("a", at(time))
  queue.retry_now("a", at(time))
  expect drain(edit queue, time) == [("b", :marked), ("a", :backoff_ended), ("c", :marked)]
  expect queue.explain_all(at(time)).is_empty()
}

test "retry now ends one wait, even from during the run that fails, and the count stays" {
  var queue = marked(["a"])
  for time in [0s, 1s] { fail_next(edit queue, time) }
  queue.retry_now("a", at(1.5s))
  third = next(edit queue, 1.5s)
  expect third.reason == :marked and third.failure_count == 2

  for _ in 0..2 { queue.retry_now("a", at(1.5s)) }
  if each(false, true) { queue.mark("a", at(1.5s)) }
  if each(false, true) { queue.report("db up", at(1.5s)) }
  queue.finish(third, :failed("timeout", ["db up"]), at(2s))
  fourth = next(edit queue, 2s)
  expect fourth.reason == :marked_during_run and fourth.failure_count == 3

  queue.finish(fourth, :failed("timeout", []), at(2s))
  expect queue.next_due() == at(10s)
}

test "where nothing fails, retry now is just a mark" {
  var queue = marked(["parked", "delayed", "running", "ready"])
  queue.finish(next(edit queue, 0s), :park(["db up"]), at(0s))
  queue.finish(next(edit queue, 0s), :later(1h), at(0s))
  run = next(edit queue, 0s)
  var twin = copy queue
  for key in ["idle", "parked", "delayed", "running", "ready"] {
    queue.retry_now(key, at(1s))
    twin.mark(key, at(1s))
    expect queue.explain_all(at(1s)) == twin.explain_all(at(1s))
  }

  queue.finish(run, :done, at(2s))
  twin.finish(run, :done, at(2s))
  expect drain(edit queue, 2s) == drain(edit twin, 2s)
}

test "failures are explained in words, and their waits are listed among the delays" {
  var queue = marked(["running", "ready", "twice"])
  for _ in 0..3 { fail_next(edit queue, 0s) }
  _ = next(edit queue, 1s)
  ready = next(edit queue, 1s)
  queue.finish(next(edit queue, 1s), :failed("disk full", ["disk freed", "moved"]), at(1s))
  for key in ["parked", "late", "soon", "once"] { queue.mark(key, at(1s)) }
  queue.finish(next(edit queue, 1s), :park(["disk freed"]), at(1s))
  for delay in [5s, 1.5s] { queue.finish(next(edit queue, 1s), :later(delay), at(1s)) }
  fail_next(edit queue, 1s)
  queue.retry_now("ready", at(1s))
  queue.finish(ready, :failed("refused", ["db up"]), at(1s))

  all = queue.explain_all(at(1s))
  expect all.map(((key, status)) => "{key}: {status}") == [
    `running: running for 0s; 1 failure, most recently "timeout"`,
    "ready: ready for 0s with 0 keys ahead, because it was marked during its last run"
      + `; 2 failures, most recently "refused"`,
    `once: backing off for another 1s; 1 failure, most recently "timeout"`,
    "soon: delayed for another 1.5s",
    "twice: backing off for another 2s, or until disk freed or moved"
      + `; 2 failures, most recently "disk full"`,
    "late: delayed for another 5s",
    "parked: parked for 0s, until disk freed",
  ]

  for (key, status) in all { expect queue.explain(key, at(1s)) == status }
}

expect "{Reason<Text>.backoff_ended}" == "its wait after a failure ended"
