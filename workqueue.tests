import ./tests/helpers { at, drain, start }

type Event = disk | network | quota
type Jobs = Queue<Text, Event>

test "repeated marks are merged, and the key keeps its place" {
  var queue = Jobs.new()
  queue.mark("a", at(0s))
  queue.mark("b", at(1s))
  queue.mark("a", at(2s))
  expect drain(edit queue, 2s) == [("a", :marked), ("b", :marked)]
}

test "marks during a run cause one more run, after the first has ended" {
  var queue = Jobs.new()
  run = start(edit queue, "a", 0s)
  for _ in 0..each(1, 3) { queue.mark("a", at(1s)) }
  expect queue.next(at(1s)) is none
  queue.mark("b", at(2s))
  queue.finish(run, :done, at(3s))
  expect drain(edit queue, 3s) == [("b", :marked), ("a", :marked_during_run)]
}

test "a run can't be finished twice, even once its key is running again" {
  var queue = Jobs.new()
  first = start(edit queue, "a", 0s)
  queue.finish(first, :done, at(0s))
  expect queue.finish(first, :done, at(0s)) fails NotRunning {}

  _ = start(edit queue, "a", 0s)
  queue.mark("a", at(0s))
  expect queue.finish(first, :done, at(0s)) fails NotRunning {}
  expect queue.next(at(0s)) is none
}

test "the refusal of a run is put in words" {
  var queue = Jobs.new(), words = ""
  run = start(edit queue, "a", 0s)
  queue.finish(run, :done, at(0s))
  queue.finish(run, :done, at(0s)) catch refusal { words = "{refusal}" }
  expect words == "that run isn't in progress in this queue"
}

test "a run from another queue is refused, though its key and id match" {
  (other_id, began) = each((1, 0s), (0, 1us))
  var queue = Jobs.new(), other = Jobs.new(id: other_id)
  own = start(edit queue, "web", 0s)
  foreign = start(edit other, "web", began)
  expect foreign.id == own.id
  expect queue.finish(foreign, :done, at(1s)) fails NotRunning {}
  expect other.finish(own, :done, at(1s)) fails NotRunning {}

  queue.mark("web", at(1s))
  expect queue.next(at(1s)) is none
  queue.finish(own, :done, at(2s))
  other.finish(foreign, :done, at(2s))
  expect drain(edit queue, 2s) == [("web", :marked_during_run)]
}

test "a delayed key is ready from the moment that its delay ends" {
  var queue = Jobs.new()
  queue.finish(start(edit queue, "a", 0s), :later(5s), at(1s))
  expect queue.next_due() == at(6s)
  expect queue.next(at(6s) - 1us) is none
  expect drain(edit queue, 6s) == [("a", :delay_ended)]
  expect queue.next_due() is none
}

test "a key whose delay has ended stays ahead of later marks, its own included" {
  var queue = Jobs.new()
  queue.finish(start(edit queue, "a", 0s), :later(5s), at(0s))
  queue.mark("b", at(4s))
  queue.mark("c", at(6s))
  queue.mark("a", at(7s))
  expect drain(edit queue, 7s) == [("b", :marked), ("a", :delay_ended), ("c", :marked)]
}

test "a mark replaces a delay, whether it comes before or after the run ends" {
  var queue = Jobs.new()
  a = start(edit queue, "a", 0s)
  b = start(edit queue, "b", 0s)
  queue.mark("a", at(0s))
  queue.finish(a, :later(each(5s, forever)), at(0s))
  queue.finish(b, :later(each(5s, forever)), at(0s))
  queue.mark("b", at(1s))
  expect drain(edit queue, 1s) == [("a", :marked_during_run), ("b", :marked)]
  expect queue.next_due() is none
}

test "a delay of nothing or less doesn't jump the line" {
  var queue = Jobs.new()
  run = start(edit queue, "a", 0s)
  queue.mark("b", at(1s))
  queue.finish(run, :later(each(0s, -1m)), at(1s))
  expect drain(edit queue, 1s) == [("b", :marked), ("a", :delay_ended)]
}

test "the longest delay doesn't wrap around" {
  var queue = Jobs.new()
  now = Clock.monotonic()
  queue.mark("a", now)
  run = queue.next(now) else panic("the key should be ready")
  queue.finish(run, :later(Duration.from_seconds(Int.max_value())), now)
  expect queue.next(now + 1_000_000h) is none
}

test "an event wakes just the keys that are parked on its kind, oldest first" {
  var queue = Jobs.new()
  queue.finish(start(edit queue, "a", 0s), :park([:disk, :network]), at(0s))
  queue.finish(start(edit queue, "b", 0s), :park([:quota]), at(0s))
  queue.finish(start(edit queue, "c", 0s), :park([:network, :network]), at(0s))
  queue.finish(start(edit queue, "d", 0s), :later(1h), at(0s))
  expect queue.next(at(1s)) is none
  queue.report(:network, at(1s))
  expect drain(edit queue, 1s) == [("a", :event(:network)), ("c", :event(:network))]

  // Once a key has been woken, its other kinds no longer count.
  queue.report(:disk, at(2s))
  expect queue.next(at(2s)) is none
}

test "a mark replaces a parking, whether it comes before or after the run ends" {
  var queue = Jobs.new()
  a = start(edit queue, "a", 0s)
  b = start(edit queue, "b", 0s)
  queue.mark("a", at(0s))
  queue.finish(a, :park([:disk]), at(0s))
  queue.finish(b, :park([:disk]), at(0s))
  queue.mark("b", at(1s))
  expect drain(edit queue, 1s) == [("a", :marked_during_run), ("b", :marked)]
  queue.report(:disk, at(2s))
  expect queue.next(at(2s)) is none
}

test "a key that's parked on nothing waits for a mark" {
  var queue = Jobs.new()
  queue.finish(start(edit queue, "a", 0s), :park([]), at(0s))
  for kind in Event.all { queue.report(kind, at(1s)) }
  expect queue.next(at(1s)) is none
  queue.mark("a", at(2s))
  expect drain(edit queue, 2s) == [("a", :marked)]
}

test "an event that comes just before a key is parked isn't missed" {
  var queue = Jobs.new()
  run = start(edit queue, "a", 0s)
  queue.report(:network, at(0s))
  queue.finish(run, :park([:disk, :network]), at(0s))

  // The event is used up by that one rerun.
  rerun = queue.next(at(0s)) else panic("the key should be ready")
  expect rerun.reason == :event_during_run(:network)
  queue.finish(rerun, :park([:disk, :network]), at(0s))
  expect queue.next(at(0s)) is none
}

test "an event counts for the runs that it came during, though every time ties" {
  var queue = Jobs.new()
  before = start(edit queue, "before", 0s)
  queue.report(:disk, at(0s))
  after = start(edit queue, "after", 0s)
  queue.finish(after, :park([:disk]), at(0s))
  queue.finish(before, :park([:disk]), at(0s))
  expect drain(edit queue, 0s) == [("before", :event_during_run(:disk))]
}

test "an event during a run only matters if the key is parked on its kind" {
  var queue = Jobs.new()
  run = start(edit queue, "a", 0s)
  queue.report(:network, at(0s))
  queue.finish(run, each(:done, :later(1h), :park([:disk])), at(0s))
  expect queue.next(at(0s)) is none
}

test "a mark and an event during one run cause a single rerun" {
  var queue = Jobs.new()
  run = start(edit queue, "a", 0s)
  queue.report(:disk, at(0s))
  queue.mark("a", at(0s))
  queue.finish(run, :park([:disk]), at(0s))
  expect drain(edit queue, 0s) == [("a", :marked_during_run)]
}

test "every key is explained, in the order that it will be dealt with" {
  var queue = Jobs.new()
  queue.finish(start(edit queue, "blocked", 0s), :park([:disk, :quota]), at(1s))
  queue.finish(start(edit queue, "stuck", 1s), :park([]), at(2s))
  queue.finish(start(edit queue, "woken", 2s), :park([:network]), at(2s))
  queue.finish(start(edit queue, "resting", 2s), :later(1m), at(3s))
  queue.finish(start(edit queue, "rested", 3s), :later(5s), at(3s))
  queue.finish(start(edit queue, "finished", 3s), :done, at(3s))
  _ = start(edit queue, "changed", 4s)
  queue.mark("changed", at(5s))
  queue.mark("fresh", at(5s))
  queue.mark("new", at(6s))
  queue.report(:network, at(7s))
  _ = queue.next(at(9s))

  all = queue.explain_all(at(10s))
  expect all.map(((key, status)) => "{key}: {status}") == [
    "changed: running for 6s, marked to run again, has seen network",
    "fresh: running for 1s",
    "new: ready for 4s with 0 keys ahead, because it was marked",
    "woken: ready for 3s with 1 key ahead, because network was reported",
    "rested: ready for 2s with 2 keys ahead, because its delay ended",
    "resting: delayed for another 53s",
    "blocked: parked for 9s, until disk or quota",
    "stuck: parked for 8s, until it's marked",
  ]

  for (key, status) in all { expect queue.explain(key, at(10s)) == status }
  expect "{queue.explain(each("finished", "unknown"), at(10s))}" == "idle"
}

test "a running key's events are listed in the order of their latest reports" {
  var queue = Queue<Text, Text>.new()
  _ = start(edit queue, "a", 0s)
  for kind in ["x", "y", "z", "x"] { queue.report(kind, at(1s)) }
  expect "{queue.explain("a", at(2s))}" == "running for 2s, has seen y and z and x"
}

expect "{Reason<Event>.marked_during_run}" == "it was marked during its last run"
expect "{Reason<Event>.event_during_run(:disk)}" == "disk was reported during its last run"

test "the wait doubles from a second to five minutes, unless it's set otherwise" {
  backoff = each(default_backoff, Backoff())
  expect List.filled_by(11, n => backoff.wait_after(n + 1))
    == [1s, 2s, 4s, 8s, 16s, 32s, 64s, 128s, 256s, 5m, 5m]
  expect Backoff(first: 3s, longest: 3s).wait_after(each(1, 2)) == 3s
}

test "no count of failures makes the wait wrap around, or slow to work out" {
  longest = Duration.from_seconds(Int.max_value())
  backoff = Backoff(1us, longest)
  expect backoff.wait_after(41) == (1 << 40) * 1us
  expect backoff.wait_after(each(61, 62, 64, 65, Int.max_value())) == longest
}

test "a first wait of zero or less is refused, and so is a longest wait below the first" {
  expect Backoff(first: each(0s, -1us)) fails :first_not_positive
  expect Backoff(first: 2s, longest: 2s - 1us) fails :longest_below_first
  expect Backoff(first: 6m) fails :longest_below_first
}

fn refusal_of(first: Duration, longest: Duration) -> Text? {
  _ = Backoff(first, longest) catch refusal { return "{refusal}" }
  none
}

test refusal_of {
  0s, 1s  => "the first wait has to be more than zero"
  0s, -1s => "the first wait has to be more than zero"
  2s, 1s  => "the longest wait can't be less than the first"
}

test "nothing is kept of a forgotten key, wherever it was" {
  var queue = Jobs.new()
  queue.finish(start(edit queue, "a", 0s), :failed("timeout", [:disk]), at(0s))
  run = start(edit queue, "a", 1s)
  is_running = each(false, true)
  if is_running { queue.forget("a") }
  queue.finish(run, each(:later(0s), :later(1h), :park([:disk]), :failed("full", [:disk])), at(1s))
  if not is_running { queue.forget("a") }
  expect queue.line.places.is_empty() and queue.line.keys().is_empty()
  expect queue.parking.spots.is_empty() and queue.parking.waiting_for(:disk).is_empty()
  expect queue.runs.holds.is_empty() and queue.failures.is_empty()
}
