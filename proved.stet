// The package's rules, proved over any history of calls. A law about several calls is a function
// that makes them. This file is only here for its proofs, and the package's users can't import it.
//
// The laws are grouped under the numbers of the rules in NOTES.md. Rules 7 and 11 are about single
// calls, so they're claims in workqueue.stet, on `Queue`, `explain` and `forget`. Rules 12 and 13
// are only tested, as is the part of rule 1 that's about cleanups.
//
// Forgetting a key ends what the queue owes it. So a law that promises a key a run or a place only
// holds while that key isn't forgotten, as its requirements say. Other keys may be.
part inner/histories

import ./workqueue { Outcome, Queue, Run }

// Rule 1: a key is never held by two workers.

// Makes the calls that come while a run is in progress, and returns how many of them were given its
// key. Nobody else gets the key, even if it's forgotten. The run never invents a mark, a retry or
// an event, and loses none, except that forgetting its key drops the marks and retries.
pub fn while_running(edit queue: Jobs, run: Job, calls: [Call]) -> Int {
  proved require queue.is_current(run) and never_finishes(calls, run)

  claim result == 0 and queue.is_current(run)
  claim queue.backoff == (old queue).backoff
  claim if (old queue).was_forgotten_during_run(run.key) { queue.was_forgotten_during_run(run.key) }
  claim if never_forgets(calls, run.key) {
    queue.keeps_failures(old queue, run.key)
      and queue.was_forgotten_during_run(run.key) == (old queue).was_forgotten_during_run(run.key)
      and (queue.was_retried_during_run(run.key) or not (old queue).was_retried_during_run(run.key))
      and (queue.was_marked_during_run(run.key) or not (old queue).was_marked_during_run(run.key))
  }

  claim if never_retries(calls, run.key) and queue.was_retried_during_run(run.key) {
    (old queue).was_retried_during_run(run.key)
  }

  claim if never_marks(calls, run.key) and queue.was_marked_during_run(run.key) {
    (old queue).was_marked_during_run(run.key)
  }

  claim every event: Event {
    if (old queue).heard_during_run(run.key, event) { queue.heard_during_run(run.key, event) }
  }

  claim every event: Event {
    if never_reports(calls, event) and queue.heard_during_run(run.key, event) {
      (old queue).heard_during_run(run.key, event)
    }
  }

  var times_given = 0
  for call in calls {
    invariant times_given == 0 and queue.is_current(run)
    invariant queue.backoff == (old queue).backoff
    invariant if (old queue).was_forgotten_during_run(run.key) {
      queue.was_forgotten_during_run(run.key)
    }

    invariant if never_forgets(calls, run.key) {
      queue.keeps_failures(old queue, run.key)
        and queue.was_forgotten_during_run(run.key) == (old queue).was_forgotten_during_run(run.key)
        and (queue.was_retried_during_run(run.key)
          or not (old queue).was_retried_during_run(run.key))
        and (queue.was_marked_during_run(run.key) or not (old queue).was_marked_during_run(run.key))
    }

    invariant if never_retries(calls, run.key) and queue.was_retried_during_run(run.key) {
      (old queue).was_retried_during_run(run.key)
    }

    invariant if never_marks(calls, run.key) and queue.was_marked_during_run(run.key) {
      (old queue).was_marked_during_run(run.key)
    }

    invariant every event: Event {
      if (old queue).heard_during_run(run.key, event) { queue.heard_during_run(run.key, event) }
    }

    invariant every event: Event {
      if never_reports(calls, event) and queue.heard_during_run(run.key, event) {
        (old queue).heard_during_run(run.key, event)
      }
    }

    if make(edit queue, call) is some(other) and other.key == run.key { times_given += 1 }
  }

  times_given
}

// A worker can't end someone else's run by finishing its own a second time.
pub fn finish_twice(
  edit queue: Jobs,
  run: Job,
  outcome: Outcome<Event>,
  calls: [Call],
  now: MonotonicTime,
) {
  claim fails

  queue.finish(run, outcome, now)
  for call in calls {
    invariant queue.has_ended(run)

    _ = make(edit queue, call)
  }

  queue.finish(run, outcome, now)
}

// A queue never accepts a run from one that has another id, whatever has been done to it.
pub fn finish_elsewhere(
  edit source: Jobs,
  edit queue: Jobs,
  calls: [Call],
  outcome: Outcome<Event>,
  now: MonotonicTime,
) -> Bool {
  proved require source.id != queue.id

  claim not result

  run = source.next(now) else return false
  for call in calls { _ = make(edit queue, call) }

  queue.finish(run, outcome, now) catch _ { return false }
  true
}

// Rule 2: marks during a run cause exactly one more run.

// A mark during a run makes the key ready at its end, whatever happens in between. If the run
// fails, the key is ready by the end of the longest wait.
pub fn mark_during_run(
  edit queue: Jobs,
  run: Job,
  marked_at: MonotonicTime,
  calls: [Call],
  outcome: Outcome<Event>,
  now: MonotonicTime,
) {
  proved require queue.is_current(run) and never_finishes(calls, run)
  proved require never_forgets(calls, run.key)

  claim succeeds
    and queue.is_ready(
      run.key,
      if outcome is :failed(_, _) { now + queue.backoff.longest } else { now },
    )

  queue.mark(run.key, marked_at)
  _ = while_running(edit queue, run, calls)
  queue.finish(run, outcome, now)
}

// However often a key was marked before a run began, that run is its last if the worker is done.
pub fn run_without_mark(edit queue: Jobs, calls: [Call], now: MonotonicTime) -> Job? {
  claim succeeds and if result is some(run) { queue.is_idle(run.key) }

  run = try queue.next(now)
  if not (never_marks(calls, run.key) and never_finishes(calls, run)) { return none }
  _ = while_running(edit queue, run, calls)
  queue.finish(run, :done, now)
  run
}

// A key that's idle is never given to a worker until it's marked.
pub fn while_idle(edit queue: Jobs, key: Text, calls: [Call]) -> Bool {
  proved require queue.is_idle(key) and never_marks(calls, key)

  claim not result and queue.is_idle(key)

  for call in calls {
    invariant queue.is_idle(key)

    if make(edit queue, call) is some(run) and run.key == key { return true }
  }

  false
}

// Rule 3: a parked key never misses an event.

// An event during a run makes the key ready as soon as it's parked on that kind, whatever happens
// in between.
pub fn event_before_parking(
  edit queue: Jobs,
  run: Job,
  event: Event,
  reported_at: MonotonicTime,
  calls: [Call],
  kinds: List<Event>,
  now: MonotonicTime,
) {
  proved require queue.is_current(run) and never_finishes(calls, run) and kinds.has(event)
  proved require is_remembered(queue, run, calls)

  claim succeeds and queue.is_ready(run.key, now)

  queue.report(event, reported_at)
  _ = while_running(edit queue, run, calls)
  queue.finish(run, :park(kinds), now)
}

// A key that's parked on a kind is ready after a report of that kind, unless it has run already,
// which this returns true for. If a call that gave a later time woke it first, it's ready from
// then.
pub fn event_after_parking(
  edit queue: Jobs,
  key: Text,
  event: Event,
  calls: [Call],
  now: MonotonicTime,
) -> Bool {
  proved require queue.is_parked_on(key, event) and never_forgets(calls, key)

  claim result or is_ready_by_latest(queue, key, calls, now)
  claim if calls.all(call => call.now <= now) { result or queue.is_ready(key, now) }

  for call in calls {
    invariant queue.is_parked_on(key, event) or is_ready_by_latest(queue, key, calls, now)

    if make(edit queue, call) is some(run) and run.key == key { return true }
  }

  queue.report(event, now)
  false
}

// Rules 4 and 5: no key is lost or passed over, and a mark never costs one its place.

// A key that's ready stays ready until a worker is given it, which this returns true for.
pub fn while_ready(edit queue: Jobs, key: Text, now: MonotonicTime, calls: [Call]) -> Bool {
  proved require queue.is_ready(key, now) and never_forgets(calls, key)

  claim result or queue.is_ready(key, now)

  for call in calls {
    // Only `next` and forgetting take a key out of line, and no call makes it due any later.
    invariant queue.is_ready(key, now)

    if make(edit queue, call) is some(run) and run.key == key { return true }
  }

  false
}

// Nobody jumps the line, or can starve a key by rerunning. This returns the keys that are given out
// while one waits its turn. Each was ahead of it from the start, and none is given out twice.
pub fn while_in_line(edit queue: Jobs, key: Text, calls: [Call]) -> List<Text> {
  proved require never_forgets(calls, key)
  proved require every call in calls { queue.is_ready(key, call.now) }

  claim queue.is_running(key) or queue.keeps_place(old queue, key)
  claim every other in result { (old queue).is_ahead(other, key) }
  claim every i in 0..result.size {
    every j in 0..i { result[i] != result[j] }
  }

  var given = List<Text>()
  for call in calls {
    invariant queue.keeps_place(old queue, key)
    invariant every other: Text {
      if queue.is_ahead(other, key) { (old queue).is_ahead(other, key) and not given.has(other) }
    }

    run = make(edit queue, call) else continue
    if run.key == key { break }
    given.push(run.key)
  }

  given
}

// A key stays parked on just the kinds that its worker gave, and nobody is given it, for as long as
// it isn't marked and none of them is reported. This returns true if someone was given it.
pub fn while_parked(
  edit queue: Jobs,
  run: Job,
  kinds: List<Event>,
  now: MonotonicTime,
  calls: [Call],
) -> Bool {
  proved require queue.is_current(run) and is_remembered(queue, run, calls)
  proved require not queue.was_marked_during_run(run.key) and never_marks(calls, run.key)
  proved require every kind in kinds {
    not queue.heard_during_run(run.key, kind) and never_reports(calls, kind)
  }

  claim succeeds and not result and queue.is_parked(run.key)
  claim every event: Event { queue.is_parked_on(run.key, event) == kinds.has(event) }

  queue.finish(run, :park(kinds), now)
  for call in calls {
    invariant queue.is_parked(run.key)
    invariant every event: Event { queue.has_named(run.key, event) == kinds.has(event) }

    if make(edit queue, call) is some(other) and other.key == run.key { return true }
  }

  false
}

// A key that's delayed and isn't marked is never given out early, and isn't lost or put off either.
// This returns the time of the call that was given it, if any was.
pub fn while_delayed(
  edit queue: Jobs,
  run: Job,
  delay: Duration,
  now: MonotonicTime,
  calls: [Call],
) -> MonotonicTime? {
  proved require queue.is_current(run) and is_remembered(queue, run, calls)
  proved require not queue.was_marked_during_run(run.key) and never_marks(calls, run.key)

  spec due = now + max(delay, 0s)

  claim succeeds and if result is some(time) { time >= due } else { queue.due(run.key) == due }

  queue.finish(run, :later(delay), now)
  for call in calls {
    invariant queue.is_delayed_until(run.key, due)

    if make(edit queue, call) is some(other) and other.key == run.key { return call.now }
  }

  none
}

// Rule 6: a key isn't run while it's parked or delayed. This promises it nothing, and so it holds
// even if the key is forgotten.

// This returns true if someone was given the key, though it had no mark and none of its events.
pub fn run_while_parked(
  edit queue: Jobs,
  run: Job,
  kinds: List<Event>,
  now: MonotonicTime,
  calls: [Call],
) -> Bool {
  proved require queue.is_current(run)
  proved require not queue.was_marked_during_run(run.key) and never_marks(calls, run.key)
  proved require every kind in kinds {
    not queue.heard_during_run(run.key, kind) and never_reports(calls, kind)
  }

  claim succeeds and not result

  queue.finish(run, :park(kinds), now)
  for call in calls {
    invariant queue.is_parked(run.key) or queue.is_idle(run.key)
    invariant every event: Event {
      if queue.has_named(run.key, event) { kinds.has(event) }
    }

    if make(edit queue, call) is some(other) and other.key == run.key { return true }
  }

  false
}

// This returns the time of the call that was given the key, if any was, though it had no mark.
pub fn run_after_delay(
  edit queue: Jobs,
  run: Job,
  delay: Duration,
  now: MonotonicTime,
  calls: [Call],
) -> MonotonicTime? {
  proved require queue.is_current(run)
  proved require not queue.was_marked_during_run(run.key) and never_marks(calls, run.key)

  spec due = now + max(delay, 0s)

  claim succeeds and if result is some(time) { time >= due }

  queue.finish(run, :later(delay), now)
  for call in calls {
    invariant queue.is_delayed_until(run.key, due) or queue.is_idle(run.key)

    if make(edit queue, call) is some(other) and other.key == run.key { return call.now }
  }

  none
}

// Rule 8: a failed key isn't run before its wait is over.

// A failed key is never given out before its wait is over, however often it's marked, during its
// run or after, unless it's retried now or a kind that it named is reported. This returns the time
// of the call that was given it, if any was.
pub fn while_backing_off(
  edit queue: Jobs,
  run: Job,
  during: [Call],
  message: Text,
  kinds: List<Event>,
  min_backoff: Duration,
  now: MonotonicTime,
  calls: [Call],
) -> MonotonicTime? {
  proved require queue.is_current(run) and never_finishes(during, run)
  proved require is_remembered(queue, run, during) and never_forgets(calls, run.key)
  proved require not queue.was_retried_during_run(run.key)
  proved require never_retries(during, run.key) and never_retries(calls, run.key)
  proved require every kind in kinds {
    not queue.heard_during_run(run.key, kind)
      and never_reports(during, kind)
      and never_reports(calls, kind)
  }

  spec backoff = (old queue).backoff
  spec due = now + max(backoff.wait_after((old queue).failure_count(run.key) + 1), min_backoff)

  claim succeeds and if result is some(time) { time >= due } else { queue.due(run.key) == due }

  // Whatever the count is, work that marks its own key can't make it spin.
  claim if succeeds and result is some(time) { time >= now + backoff.first }

  _ = while_running(edit queue, run, during)
  queue.finish(run, :failed(message, kinds), now, min_backoff)
  for call in calls {
    invariant queue.backs_off_until(run.key, due)
    invariant every event: Event {
      if queue.has_named(run.key, event) { kinds.has(event) }
    }

    prove queue.is_ready(run.key, call.now) == (call.now >= due)
    if make(edit queue, call) is some(other) and other.key == run.key { return call.now }
  }

  none
}

// Rule 9: a failed key is always run again, and never misses an event or a retry.

// Nothing but forgetting can lose a failed key, put it off past the longest wait, or change its
// count before it runs again. This returns that run, if it has begun.
pub fn after_failing(
  edit queue: Jobs,
  run: Job,
  message: Text,
  kinds: List<Event>,
  min_backoff: Duration,
  now: MonotonicTime,
  calls: [Call],
) -> Job? {
  proved require queue.is_current(run) and is_remembered(queue, run, calls)

  spec count = (old queue).failure_count(run.key) + 1
  spec latest = now + max((old queue).backoff.longest, min_backoff)

  claim succeeds
    and if result is some(retry) {
      retry.failure_count == count
    } else {
      queue.is_ready(run.key, latest)
    }

  queue.finish(run, :failed(message, kinds), now, min_backoff)
  for call in calls {
    invariant queue.is_ready(run.key, latest) and queue.failure_count(run.key) == count

    if make(edit queue, call) is some(other) and other.key == run.key { return other }
  }

  none
}

// A retry or a named event during a run makes the key ready as soon as the run fails, whatever
// happens in between.
pub fn cure_before_failing(
  edit queue: Jobs,
  run: Job,
  cure: Call,
  calls: [Call],
  message: Text,
  kinds: List<Event>,
  min_backoff: Duration,
  now: MonotonicTime,
) {
  proved require queue.is_current(run) and never_finishes(calls, run)
  proved require is_cure(cure, run.key, kinds) and is_remembered(queue, run, calls)

  claim succeeds and queue.is_ready(run.key, now)

  _ = make(edit queue, cure)
  _ = while_running(edit queue, run, calls)
  queue.finish(run, :failed(message, kinds), now, min_backoff)
}

// A failed key is ready after a retry or a named event, unless it has run already, which this
// returns true for. If a call that gave a later time woke it first, it's ready from then.
pub fn cure_after_failing(
  edit queue: Jobs,
  run: Job,
  message: Text,
  kinds: List<Event>,
  min_backoff: Duration,
  now: MonotonicTime,
  calls: [Call],
  cure: Call,
) -> Bool {
  proved require queue.is_current(run) and is_cure(cure, run.key, kinds)
  proved require is_remembered(queue, run, calls)

  spec cured_at = max(now, cure.now)

  claim succeeds and (result or is_ready_by_latest(queue, run.key, calls, cured_at))

  queue.finish(run, :failed(message, kinds), now, min_backoff)
  for call in calls {
    invariant is_ready_by_latest(queue, run.key, calls, cured_at)
      or (queue.is_backing_off(run.key, cured_at)
        and every kind in kinds { queue.has_named(run.key, kind) })

    if make(edit queue, call) is some(other) and other.key == run.key { return true }
  }

  _ = make(edit queue, cure)
  false
}

// Rule 10: a forgotten key isn't run until it's marked, and then it starts afresh.

// Wherever a key was, nobody is given it between its forgetting and its next mark, and it's idle
// once no run holds it. This returns true if someone was given it.
pub fn while_forgotten(edit queue: Jobs, key: Text, calls: [Call]) -> Bool {
  proved require never_marks(calls, key)

  claim not result and (queue.is_idle(key) or queue.is_running(key))

  queue.forget(key)
  for call in calls {
    invariant queue.is_gone(key)

    if make(edit queue, call) is some(run) and run.key == key { return true }
  }

  false
}

// A key's first run after its forgetting is told of no failures, even if an older run failed in
// between. This returns that run, if it has begun.
pub fn first_run_after_forgetting(edit queue: Jobs, key: Text, calls: [Call]) -> Job? {
  claim if result is some(run) { run.failure_count == 0 }

  queue.forget(key)
  for call in calls {
    invariant queue.failure_count(key) == 0
    invariant if queue.is_running(key) { queue.was_forgotten_during_run(key) }

    if make(edit queue, call) is some(run) and run.key == key { return run }
  }

  none
}

// A new thing never waits for an old one's delay, parking or backoff, or gets its place in line.
pub fn mark_after_forgetting(edit queue: Jobs, key: Text, calls: [Call], mark: Call) {
  proved require not queue.is_running(key) and never_marks(calls, key)
  proved require is_mark(mark, key)

  claim queue.due(key) == mark.now and queue.is_last_of_its_time(key)

  queue.forget(key)
  _ = while_idle(edit queue, key, calls)
  _ = make(edit queue, mark)
}

// Nor is its mark lost or put off by the old one's run, however that ends.
pub fn mark_during_forgotten_run(
  edit queue: Jobs,
  run: Job,
  before: [Call],
  mark: Call,
  after: [Call],
  outcome: Outcome<Event>,
  min_backoff: Duration,
  now: MonotonicTime,
) {
  proved require queue.is_current(run)
    and never_finishes(before, run)
    and never_finishes(after, run)
  proved require is_mark(mark, run.key) and never_forgets(after, run.key)

  claim succeeds and queue.due(run.key) == now and queue.is_last_of_its_time(run.key)

  queue.forget(run.key)
  _ = while_running(edit queue, run, before)
  _ = make(edit queue, mark)
  _ = while_running(edit queue, run, after)
  queue.finish(run, outcome, now, min_backoff)
}
