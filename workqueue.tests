type Event = disk | network | quota
type Jobs = Queue<Text, Event>

fn at(seconds: Int) -> MonotonicTime { MonotonicTime.distant_past() + 1h + seconds * 1s }

// Marks a key and starts its run, in a queue where nothing else is ready.
fn start(edit queue: Jobs, key: Str, now: MonotonicTime) -> Run<Text, Event> {
  queue.mark(key, now)
  run = queue.next(now) else panic("the key should be ready")
  expect run.key == key
  run
}

// Runs every ready key to its end, and returns them in order.
fn drain(edit queue: Jobs, now: MonotonicTime) -> List<(Text, Reason<Event>)> {
  var seen = List<(Text, Reason<Event>)>()
  while queue.next(now) is some(run) {
    seen.push((run.key, run.reason))
    queue.finish(run, :done, now)
  }

  seen
}

test "repeated marks are merged, and the key keeps its place" {
  var queue = Jobs.new()
  queue.mark("a", at(0))
  queue.mark("b", at(1))
  queue.mark("a", at(2))
  expect drain(edit queue, at(2)) == [("a", :marked), ("b", :marked)]
}

test "marks during a run cause one more run, after the first has ended" {
  var queue = Jobs.new()
  run = start(edit queue, "a", at(0))
  for _ in 0..each(1, 3) { queue.mark("a", at(1)) }
  expect queue.next(at(1)) is none
  queue.mark("b", at(2))
  queue.finish(run, :done, at(3))
  expect drain(edit queue, at(3)) == [("b", :marked), ("a", :marked_during_run)]
}

test "a run can't be finished twice, even once its key is running again" {
  var queue = Jobs.new()
  first = start(edit queue, "a", at(0))
  queue.finish(first, :done, at(0))
  expect queue.finish(first, :done, at(0)) fails NotRunning {}

  _ = start(edit queue, "a", at(0))
  queue.mark("a", at(0))
  expect queue.finish(first, :done, at(0)) fails NotRunning {}
  expect queue.next(at(0)) is none
}

test "a run from another queue is refused, though its key and id match" {
  (other_id, began) = each((1, at(0)), (0, at(0) + 1us))
  var queue = Jobs.new(), other = Jobs.new(id: other_id)
  own = start(edit queue, "web", at(0))
  foreign = start(edit other, "web", began)
  expect foreign.id == own.id
  expect queue.finish(foreign, :done, at(1)) fails NotRunning {}
  expect other.finish(own, :done, at(1)) fails NotRunning {}

  queue.mark("web", at(1))
  expect queue.next(at(1)) is none
  queue.finish(own, :done, at(2))
  other.finish(foreign, :done, at(2))
  expect drain(edit queue, at(2)) == [("web", :marked_during_run)]
}

test "a delayed key is ready from the moment that its delay ends" {
  var queue = Jobs.new()
  queue.finish(start(edit queue, "a", at(0)), :later(5s), at(1))
  expect queue.next_due() == at(6)
  expect queue.next(at(6) - 1us) is none
  expect drain(edit queue, at(6)) == [("a", :delay_ended)]
  expect queue.next_due() is none
}

test "a key whose delay has ended stays ahead of later marks, its own included" {
  var queue = Jobs.new()
  queue.finish(start(edit queue, "a", at(0)), :later(5s), at(0))
  queue.mark("b", at(4))
  queue.mark("c", at(6))
  queue.mark("a", at(7))
  expect drain(edit queue, at(7)) == [("b", :marked), ("a", :delay_ended), ("c", :marked)]
}

test "a mark replaces a delay, whether it comes before or after the run ends" {
  var queue = Jobs.new()
  a = start(edit queue, "a", at(0))
  b = start(edit queue, "b", at(0))
  queue.mark("a", at(0))
  queue.finish(a, :later(each(5s, forever)), at(0))
  queue.finish(b, :later(each(5s, forever)), at(0))
  queue.mark("b", at(1))
  expect drain(edit queue, at(1)) == [("a", :marked_during_run), ("b", :marked)]
  expect queue.next_due() is none
}

test "a delay of nothing or less doesn't jump the line" {
  var queue = Jobs.new()
  run = start(edit queue, "a", at(0))
  queue.mark("b", at(1))
  queue.finish(run, :later(each(0s, -1m)), at(1))
  expect drain(edit queue, at(1)) == [("b", :marked), ("a", :delay_ended)]
}

test "the longest delay doesn't wrap around" {
  var queue = Jobs.new()
  now = Clock.monotonic()
  queue.finish(start(edit queue, "a", now), :later(Duration.from_seconds(Int.max_value())), now)
  expect queue.next(now + 1_000_000h) is none
}

test "an event wakes just the keys that are parked on its kind, oldest first" {
  var queue = Jobs.new()
  queue.finish(start(edit queue, "a", at(0)), :park([:disk, :network]), at(0))
  queue.finish(start(edit queue, "b", at(0)), :park([:quota]), at(0))
  queue.finish(start(edit queue, "c", at(0)), :park([:network, :network]), at(0))
  queue.finish(start(edit queue, "d", at(0)), :later(1h), at(0))
  expect queue.next(at(1)) is none
  queue.report(:network, at(1))
  expect drain(edit queue, at(1)) == [("a", :event(:network)), ("c", :event(:network))]

  // Once a key has been woken, its other kinds no longer count.
  queue.report(:disk, at(2))
  expect queue.next(at(2)) is none
}

test "a mark replaces a parking, whether it comes before or after the run ends" {
  var queue = Jobs.new()
  a = start(edit queue, "a", at(0))
  b = start(edit queue, "b", at(0))
  queue.mark("a", at(0))
  queue.finish(a, :park([:disk]), at(0))
  queue.finish(b, :park([:disk]), at(0))
  queue.mark("b", at(1))
  expect drain(edit queue, at(1)) == [("a", :marked_during_run), ("b", :marked)]
  queue.report(:disk, at(2))
  expect queue.next(at(2)) is none
}

test "a key that's parked on nothing waits for a mark" {
  var queue = Jobs.new()
  queue.finish(start(edit queue, "a", at(0)), :park([]), at(0))
  for kind in Event.all { queue.report(kind, at(1)) }
  expect queue.next(at(1)) is none
  queue.mark("a", at(2))
  expect drain(edit queue, at(2)) == [("a", :marked)]
}

test "an event that comes just before a key is parked isn't missed" {
  var queue = Jobs.new()
  run = start(edit queue, "a", at(0))
  queue.report(:network, at(0))
  queue.finish(run, :park([:disk, :network]), at(0))

  // The event is used up by that one rerun.
  rerun = queue.next(at(0)) else panic("the key should be ready")
  expect rerun.reason == :event_during_run(:network)
  queue.finish(rerun, :park([:disk, :network]), at(0))
  expect queue.next(at(0)) is none
}

test "an event counts for the runs that it came during, though every time ties" {
  var queue = Jobs.new()
  before = start(edit queue, "before", at(0))
  queue.report(:disk, at(0))
  after = start(edit queue, "after", at(0))
  queue.finish(after, :park([:disk]), at(0))
  queue.finish(before, :park([:disk]), at(0))
  expect drain(edit queue, at(0)) == [("before", :event_during_run(:disk))]
}

test "an event during a run only matters if the key is parked on its kind" {
  var queue = Jobs.new()
  run = start(edit queue, "a", at(0))
  queue.report(:network, at(0))
  queue.finish(run, each(:done, :later(1h), :park([:disk])), at(0))
  expect queue.next(at(0)) is none
}

test "a mark and an event during one run cause a single rerun" {
  var queue = Jobs.new()
  run = start(edit queue, "a", at(0))
  queue.report(:disk, at(0))
  queue.mark("a", at(0))
  queue.finish(run, :park([:disk]), at(0))
  expect drain(edit queue, at(0)) == [("a", :marked_during_run)]
}

test "every key is explained, in the order that it will be dealt with" {
  var queue = Jobs.new()
  queue.finish(start(edit queue, "blocked", at(0)), :park([:disk, :quota]), at(1))
  queue.finish(start(edit queue, "stuck", at(1)), :park([]), at(2))
  queue.finish(start(edit queue, "woken", at(2)), :park([:network]), at(2))
  queue.finish(start(edit queue, "resting", at(2)), :later(1m), at(3))
  queue.finish(start(edit queue, "rested", at(3)), :later(5s), at(3))
  queue.finish(start(edit queue, "finished", at(3)), :done, at(3))
  _ = start(edit queue, "changed", at(4))
  queue.mark("changed", at(5))
  queue.mark("fresh", at(5))
  queue.mark("new", at(6))
  queue.report(:network, at(7))
  _ = queue.next(at(9))

  all = queue.explain_all(at(10))
  expect all.map(((key, status)) => "{key}: {status}") == [
    "changed: running for 6s, marked to run again, has seen network",
    "fresh: running for 1s",
    "new: ready for 4s with 0 keys ahead, because it was marked",
    "woken: ready for 3s with 1 key ahead, because network was reported",
    "rested: ready for 2s with 2 keys ahead, because its delay ended",
    "resting: delayed for another 53s",
    "blocked: parked for 9s, until disk or quota",
    "stuck: parked for 8s, until it's marked",
  ]

  for (key, status) in all { expect queue.explain(key, at(10)) == status }
  expect "{queue.explain(each("finished", "unknown"), at(10))}" == "idle"
}

expect "{Reason<Event>.marked_during_run}" == "it was marked during its last run"
expect "{Reason<Event>.event_during_run(:disk)}" == "disk was reported during its last run"

test "the wait doubles from a second to five minutes, unless it's set otherwise" {
  backoff = each(default_backoff, Backoff())
  expect List.filled_by(11, n => backoff.wait_after(n + 1))
    == [1s, 2s, 4s, 8s, 16s, 32s, 64s, 128s, 256s, 5m, 5m]
  expect Backoff(first: 3s, longest: 3s).wait_after(each(1, 2)) == 3s
}

test "no count of failures makes the wait wrap around, or slow to work out" {
  longest = Duration.from_seconds(Int.max_value())
  backoff = Backoff(1us, longest)
  expect backoff.wait_after(41) == (1 << 40) * 1us
  expect backoff.wait_after(each(61, 62, 64, 65, Int.max_value())) == longest
}

test "a first wait of zero or less is refused, and so is a longest wait below the first" {
  expect Backoff(first: each(0s, -1us)) fails :first_not_positive
  expect Backoff(first: 2s, longest: 2s - 1us) fails :longest_below_first
  expect Backoff(first: 6m) fails :longest_below_first
}

test "nothing is kept of a forgotten key, wherever it was" {
  var queue = Jobs.new()
  queue.finish(start(edit queue, "a", at(0)), :failed("timeout", [:disk]), at(0))
  run = start(edit queue, "a", at(1))
  is_running = each(false, true)
  if is_running { queue.forget("a") }
  queue.finish(run, each(:later(0s), :later(1h), :park([:disk]), :failed("full", [:disk])), at(1))
  if not is_running { queue.forget("a") }
  expect queue.line.places.is_empty() and queue.line.keys().is_empty()
  expect queue.parking.spots.is_empty() and queue.parking.waiting_for(:disk).is_empty()
  expect queue.runs.holds.is_empty() and queue.failures.is_empty()
}
