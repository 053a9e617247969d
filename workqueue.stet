// A work queue for programs that keep things in a desired state.
//
// Mark a key when it needs attention. A worker takes it with `next`, and gives it back with
// `finish`. A Queue is a plain value that never waits and never reads the clock, so each call is
// told the time.

pub module

part status, terms, waits

import ./inner/line { Line, Place }
import ./inner/parking { Parking, Spot }
import ./inner/runs { Hold, Runs }
import ./inner/tables { Table }

// K names a thing that needs attention, and Kind is a kind of event. A key is in at most one of
// `line`, `runs` and `parking`, and the queue keeps nothing about a key that's in none.
//
// The exception is a key that's backing off, which waits for a time and for events at once. It's in
// line with the note `backoff_ended`, and has a parking spot for its kinds. Nothing happens at the
// moment that its wait ends, so the spot is left until a report or `next` comes across it.
pub type Queue<K: Key + Copy + Owned, Kind: Key + Copy + Owned> {
  pub readonly id: Int,
  pub readonly backoff: Backoff,
  line: Line<K, Reason<Kind>>,
  runs: Runs<K, Kind>,
  parking: Parking<K, Kind>,
  failures: Table<K, Failures>,
}
  claim every key, _ in @runs.holds.map {
    not @line.places.has(key) and not @parking.spots.has(key)
  }
  claim every key, _ in @parking.spots.map {
    if @line.places.get(key) is some(place) { place.note is :backoff_ended }
  }
  claim every key, _ in @failures.map { @runs.holds.has(key) or @line.places.has(key) }
  claim every key, _ in @failures.map { not @was_forgotten_during_run(key) }
  claim every method { @id == old @id and @backoff == old @backoff }

// What a worker says at the end of a run.
// - `done`: the key needs nothing more until it's marked.
// - `later`: run it again after this long. With no time, or less, it joins the back of the line.
// - `park`: run it again when any of these kinds of event is reported, or at once if one was
//   reported during this run. With no kinds, only a mark wakes it.
// - `failed`: it went wrong, as the message says. Run it again after the queue's backoff, which no
//   mark shortens, or when any of these kinds is reported, as for `park`. There needn't be any.
pub type Outcome<Kind: Copy + Owned> =
  | done
  | later(Duration)
  | park(List<Kind>)
  | failed(Text, List<Kind>)

// One worker's hold on a key. Nobody else gets the key until this is passed to `finish`.
pub type Run<K: Copy + Owned, Kind: Copy + Owned> {
  pub readonly key: K,
  pub readonly reason: Reason<Kind>,
  pub readonly failure_count: Int,  // How many of the key's runs have failed in a row, so far.
  pub readonly id: Int,             // No two of a queue's runs have the same id.
  pub readonly queue_id: Int,
  pub readonly began: MonotonicTime,
}

// The run had already been finished, or came from another queue.
pub data NotRunning {}

NotRunning is Shown {
  fn text(self) -> Text { "that run isn't in progress in this queue" }
}

// If a program has several queues of one type, give each its own id, so that it refuses the others'
// runs. A plain value has no other identity: two queues that were told the same things are equal.
pub fn Queue.new(id: Int = 0, backoff: Backoff = default_backoff) -> Queue<K, Kind> {
  claim result.id == id and result.backoff == backoff and every key: K { result.is_idle(key) }

  Queue {
    id,
    backoff,
    line: Line.new(),
    runs: Runs.new(),
    parking: Parking.new(),
    failures: Table.new(),
  }
}

// Says that a key needs attention. A key that's already ready keeps its place, and one that's
// delayed or parked is ready at once. One that's running is ready again when that run is finished.
// A mark never shortens the wait after a failure, since the failing work may be what made it.
pub fn Queue.mark(edit self, take key: K, now: MonotonicTime) {
  claim if (old self).is_running(key) {
    @was_marked_during_run(key)
      and @runs.holds.map[key] == Hold {
        ..(old @runs.holds).map[key],
        mark: if (old self).was_retried_during_run(key) { :retry } else { :plain },
      }
      and every kind: Kind {
        @heard_during_run(key, kind) == (old self).heard_during_run(key, kind)
      }
  } else if (old self).is_ready(key, now) or (old self).is_backing_off(key, now) {
    @keeps(old self, key)
  } else {
    @due(key) == now and every other: K {
      if (old self).is_ready(other, now) { @is_ahead(other, key) }
    }
  }

  claim every other: K { other == key or @keeps(old self, other) }
  claim @runs.next_id == old @runs.next_id and identical(@failures, old @failures)

  if @runs.mark(key, is_retry: false) { return }
  if @line.places.get(key) is some(place) and (place.due <= now or place.note is :backoff_ended) {
    return
  }

  @parking.remove(key)
  @line.put(key, now, :marked)
}

// Marks a key, and also ends its wait after a failure, for someone who has mended the cause. A key
// that's running is ready when that run ends, even if it fails. Its count of failures stays.
pub fn Queue.retry_now(edit self, take key: K, now: MonotonicTime) {
  claim if (old self).is_running(key) {
    @is_running(key)
      and @runs.holds.map[key] == Hold { ..(old @runs.holds).map[key], mark: :retry }
      and every kind: Kind {
        @heard_during_run(key, kind) == (old self).heard_during_run(key, kind)
      }
  } else if (old self).is_ready(key, now) {
    @keeps(old self, key)
  } else {
    @due(key) == now and @is_last_of_its_time(key)
  }

  claim every other: K { other == key or @keeps(old self, other) }
  claim @runs.next_id == old @runs.next_id and identical(@failures, old @failures)

  if @runs.mark(key, is_retry: true) or @line.is_due(key, now) { return }
  @parking.remove(key)
  @line.put(key, now, :marked)
}

// Drops all that the queue has about a key, for when the thing that it names is gone. A run in
// progress keeps its hold until it's finished, so that no second worker gets the key if it's marked
// again, but that run's ending is ignored.
pub fn Queue.forget(edit self, key: K) {
  claim @is_gone(key) and not @failures.has(key)
  claim if (old @runs.holds).get(key) is some(hold) {
    @runs.holds.get(key) == Hold { ..hold, mark: :unmarked, is_forgotten: true }
      and every kind: Kind {
        @heard_during_run(key, kind) == (old self).heard_during_run(key, kind)
      }
  } else {
    @is_idle(key)
  }

  claim if (old self).is_idle(key) { @keeps(old self, key) }
  claim every other: K { other == key or @keeps(old self, other) }
  claim @runs.next_id == old @runs.next_id

  @failures.remove(key)
  @parking.remove(key)
  @line.remove(key)
  @runs.forget(key)
}

// Says that an event has happened. The keys that are parked or backing off on its kind become
// ready, in the order that they began to wait. Each run in progress remembers it, in case its key
// is about to wait for it.
pub fn Queue.report(edit self, kind: Kind, now: MonotonicTime) {
  claim every key: K {
    if (old self).waits_for(key, kind, now) {
      @due(key) == now
    } else if (old self).is_ready(key, now) and (old self).has_named(key, kind) {
      @keeps_place(old self, key)  // Its wait after a failure had ended already.
    } else {
      @waits_as_in(old self, key)
    }
  }

  // The keys that it wakes go behind all those that were ready.
  claim every key: K {
    every other: K {
      if (old self).waits_for(key, kind, now) and (old self).is_ready(other, now) {
        @is_ahead(other, key)
      }
    }
  }

  claim identical(@runs.holds, old @runs.holds) and @runs.next_id == old @runs.next_id
  claim identical(@failures, old @failures)
  claim every key, _ in @runs.holds.map {
    every other: Kind {
      @heard_during_run(key, other) == (other == kind or (old self).heard_during_run(key, other))
    }
  }

  @runs.hear(kind)
  waiting = @parking.waiting_for(kind)
  for at, key in waiting {
    invariant every other: K {
      if waiting[..at].has(other) {
        not @parking.spots.has(other)
      } else {
        identical(@parking.spots.get(other), (old @parking.spots).get(other))
      }
    }

    invariant every other: K {
      if waiting[..at].has(other) and not (old self).is_ready(other, now) {
        @line.places.get(other) is some(place) and place.due == now
      } else {
        identical(@line.places.get(other), (old @line.places).get(other))
      }
    }

    invariant every earlier: K {
      every other: K {
        if waiting[..at].has(earlier)
            and not (old self).is_ready(earlier, now)
            and (old self).is_ready(other, now) {
          (old @line.places).map[other].is_ahead_of(@line.places.map[earlier])
        }
      }
    }

    @parking.remove(key)
    if not @line.is_due(key, now) { @line.put(key, now, :event(kind)) }
  }
}

// Starts a run of the key that has been ready the longest, or returns none if no key is ready.
pub fn Queue.next(edit self, now: MonotonicTime) -> Run<K, Kind>? {
  claim if result is some(run) {
    (old self).is_ready(run.key, now) and not (old self).is_running(run.key)
  } else {
    every key: K { not (old self).is_ready(key, now) and @keeps(old self, key) }
  }

  // The new run starts afresh, so earlier marks and events can't cause another.
  claim if result is some(run) {
    @is_current(run)
      and run.id == old @runs.next_id
      and run.began == now
      and run.failure_count == @failure_count(run.key)
      and not @was_marked_during_run(run.key)
      and not @was_retried_during_run(run.key)
      and not @was_forgotten_during_run(run.key)
      and every kind: Kind { not @heard_during_run(run.key, kind) }
  }

  claim if result is some(run) {
    every other: K {
      if other != run.key {
        @keeps(old self, other) and (@due(other) is none or (old self).is_ahead(run.key, other))
      }
    }
  }

  claim @runs.next_id >= old @runs.next_id and identical(@failures, old @failures)

  (key, reason) = try @line.pop_due(now)
  if reason is :backoff_ended { @parking.remove(key) }
  id = @runs.begin(key, now)
  Run { key, reason, failure_count: @failure_count(key), id, queue_id: @id, began: now }
}

// Ends a run that this queue started. If the key was marked during it, the key is ready again,
// unless the run failed, since the worker may have decided its answer before the key changed. Every
// answer but `failed` clears the key's failures. If the key was forgotten during the run, the
// answer is ignored, and only a mark since then makes the key ready.
//
// If the run failed, its wait is at least `min_backoff`. A pool passes its `retry_after_panic`.
pub fn Queue.finish(
  edit self,
  run: Run<K, Kind>,
  take outcome: Outcome<Kind>,
  now: MonotonicTime,
  min_backoff: Duration = 0s,
) fails NotRunning {
  claim fails == not (old self).is_current(run)
  claim if fails { identical(self, old self) } else { @has_ended(run) and not @is_running(run.key) }
  claim if succeeds {
    match old outcome {
      _ if (old self).is_gone(run.key) => @is_idle(run.key)
      _ if (old self).was_forgotten_during_run(run.key) => @due(run.key) == now
      :failed(_, _) if (old self).was_retried_during_run(run.key) => @due(run.key) == now
      :failed(_, kinds) if kinds.any(kind => (old self).heard_during_run(run.key, kind)) =>
        @due(run.key) == now
      :failed(_, kinds) => @backs_off_until(
        run.key,
        now + max(@backoff.wait_after(@failure_count(run.key)), min_backoff),
      ) and every kind: Kind { @has_named(run.key, kind) == kinds.has(kind) }
      _ if (old self).was_marked_during_run(run.key) => @due(run.key) == now
      :done => @is_idle(run.key)
      :later(delay) => @is_delayed_until(run.key, now + max(delay, 0s))
      :park(kinds) if kinds.any(kind => (old self).heard_during_run(run.key, kind)) =>
        @due(run.key) == now
      :park(kinds) => @is_parked(run.key)
        and every kind: Kind { @is_parked_on(run.key, kind) == kinds.has(kind) }
    }
  }

  claim if succeeds {
    match old outcome {
      _ if (old self).was_forgotten_during_run(run.key) => not @failures.has(run.key)
      :failed(message, _) => @failures.get(run.key) is some(failures)
        and failures.count == (old self).failure_count(run.key) + 1
        and failures.message == message
      else => not @failures.has(run.key)
    }
  }

  claim if succeeds and @due(run.key) is not none { @is_last_of_its_time(run.key) }
  claim every other: K { other == run.key or @keeps(old self, other) }
  claim @runs.next_id == old @runs.next_id

  hold = @hold_of(run)

  // An answer that's ignored asks for nothing, as `done` does.
  var answer: Outcome<Kind> = if hold.is_forgotten { :done } else { outcome }
  failure_count = @update_failures(run.key, edit answer)
  if @reason_to_rerun(hold, answer) is some(reason) {
    @line.put(run.key, now, reason)
  } else {
    match take answer {
      :done => {}
      :later(delay) => @line.put(run.key, now + max(delay, 0s), :delay_ended)
      :park(kinds) => @parking.add(run.key, kinds, now)
      :failed(_, kinds) => {
        wait = max(@backoff.wait_after(failure_count), min_backoff)
        @line.put(run.key, now + wait, :backoff_ended)
        @parking.add(run.key, kinds, now)
      }
    }
  }

  @runs.end(run.key)
}

// Adds a failure to the key's count, or clears that for any other answer, and returns the count. A
// failure's message is moved out of the answer, to save copying it.
fn Queue.update_failures(edit self, key: K, edit answer: Outcome<Kind>) -> Int {
  proved require @is_running(key) and (answer is :done or not @was_forgotten_during_run(key))

  if edit answer is :failed(message, _) {
    count = @failure_count(key) + 1
    @failures.put(key, Failures { count, message: replace(edit message, "") })
    count
  } else {
    @failures.remove(key)
    0
  }
}

// Returns what came during a run that overrides its answer, and makes its key ready at once. A mark
// is looked for before an event, but only a retry overrides a failure.
fn Queue.reason_to_rerun(self, hold: Hold, answer: Outcome<Kind>) -> Reason<Kind>? {
  is_overridden = if answer is :failed(_, _) { hold.mark is :retry } else { hold.is_marked() }
  if is_overridden { return :marked_during_run }
  :park(kinds) | :failed(_, kinds) = answer else return none
  :event_during_run(try @runs.first_heard(hold, kinds))
}

// Ends a run that was cut short, and so says nothing about its key. The key joins the back of the
// line, unless it was forgotten and hasn't been marked since. Its failures stay as they were.
internal fn Queue.give_back(edit self, run: Run<K, Kind>, now: MonotonicTime) fails NotRunning {
  claim fails == not (old self).is_current(run)
  claim if fails { identical(self, old self) } else { @has_ended(run) and not @is_running(run.key) }
  claim if succeeds {
    if (old self).is_gone(run.key) {
      @is_idle(run.key)
    } else {
      @due(run.key) == now and @is_last_of_its_time(run.key)
    }
  }

  claim every other: K { other == run.key or @keeps(old self, other) }
  claim @runs.next_id == old @runs.next_id and identical(@failures, old @failures)

  hold = @hold_of(run)
  if hold.is_marked() {
    @line.put(run.key, now, :marked_during_run)
  } else if not hold.is_forgotten {
    @line.put(run.key, now, :delay_ended)
  }

  @runs.end(run.key)
}

// Whether the key is running, and has been forgotten since that run began.
internal fn Queue.was_forgotten_during_run(self, key: K) -> Bool {
  @runs.holds.get(key) is some(hold) and hold.is_forgotten
}

// Whether the key is running, and has been retried now or forgotten since that run began.
internal fn Queue.was_retried_or_forgotten(self, key: K) -> Bool {
  @runs.holds.get(key) is some(hold) and (hold.mark is :retry or hold.is_forgotten)
}

// Whether the key is running, and will be idle however that run ends.
internal fn Queue.is_gone_after_run(self, key: K) -> Bool {
  @runs.holds.get(key) is some(hold) and hold.is_forgotten and not hold.is_marked()
}

fn Queue.hold_of(self, run: Run<K, Kind>) -> Hold {
  hold = @runs.holds.get(run.key) else fail NotRunning {}
  if run.queue_id != @id or run.id != hold.id or run.began != hold.since { fail NotRunning {} }
  hold
}

// Returns the earliest time at which `next` has a key, which is past if one is ready. It's none if
// no key is ready, delayed or backing off. Any call that changes the queue may change it.
pub fn Queue.next_due(self) -> MonotonicTime? {
  claim every key: K {
    if @due(key) is some(due) { result is some(time) and time <= due }
  }

  claim if result is some(time) {
    any key, _ in @line.places.map { @due(key) == time }
  }

  @line.first_due()
}

// Says where a key is, and what it's waiting for.
pub fn Queue.explain(self, key: K, now: MonotonicTime) -> Status<Kind> {
  claim match result {
    :idle => @is_idle(key)
    :ready(ready) => @is_ready(key, now) and ready.failures == @failures.get(key)
    :running(running) => @is_running(key)
      and running.failures == @failures.get(key)
      and running.is_marked == @was_marked_during_run(key)
      and every kind: Kind { running.events.has(kind) == @heard_during_run(key, kind) }
    :delayed(delayed) =>
      @due(key) == now + delayed.left and not @is_ready(key, now) and not @is_backing_off(key, now)
    :backing_off(wait) => @is_backing_off(key, now)
      and @due(key) == now + wait.left
      and wait.failures == @failures.get(key)
      and every kind: Kind { wait.kinds.has(kind) == @is_backing_off_on(key, kind, now) }
    :parked(parked) => @is_parked(key)
      and every kind: Kind { parked.kinds.has(kind) == @is_parked_on(key, kind) }
  }

  if @runs.holds.get(key) is some(hold) {
    events = @runs.events_heard(hold)
    :running(Running {
      elapsed: now - hold.since,
      is_marked: hold.is_marked(),
      events,
      failures: @failures_of(key),
    })
  } else if @line.places.get(key) is some(place) {
    @status_in_line(key, place, @line.count_ahead(place), now)
  } else if @parking.spots.get(key) is some(spot) {
    status_in_spot(spot, now)
  } else {
    :idle
  }
}

// Explains every key that isn't idle. The running keys come first, oldest first, then those that
// are ready, delayed or backing off in the order that they'll run, and then the parked ones, oldest
// first.
pub fn Queue.explain_all(self, now: MonotonicTime) -> List<(K, Status<Kind>)> {
  var all = @runs.keys().map(key => (key, @explain(key, now)))
  for ahead, key in @line.keys() {
    all.push((key, @status_in_line(key, @line.places.map[key], ahead, now)))
  }

  // A key that's backing off has a spot too, but has already been listed in line.
  for key in @parking.keys() {
    if not @line.places.has(key) {
      all.push((key, status_in_spot(@parking.spots.map[key], now)))
    }
  }

  all
}

// A Map hashes the key even when it's empty, and a queue where nothing fails shouldn't pay for
// that.
internal fn Queue.failures_of(self, key: K) -> read Failures? {
  if @failures.is_empty() { none } else { @failures.get(key) }
}

internal fn Queue.failure_count(self, key: K) -> Int {
  claim result == (@failures.get(key)?.count else 0)

  @failures_of(key)?.count else 0
}

fn Queue.status_in_line(
  self,
  key: K,
  place: Place<Reason<Kind>>,
  ahead: Int,
  now: MonotonicTime,
) -> Status<Kind> {
  failures = @failures_of(key)
  if place.due <= now {
    :ready(Ready { reason: place.note, waited: now - place.due, ahead, failures })
  } else if place.note is :backoff_ended {
    :backing_off(BackingOff {
      left: place.due - now,
      failures: failures else panic("a key that's backing off has failed"),
      // The spot is only gone if a report with a later time found that the wait was over.
      kinds: if @parking.spots.get(key) is some(spot) { spot.kinds } else { [] },
    })
  } else {
    :delayed(Delayed { left: place.due - now })
  }
}

fn status_in_spot<Kind: Key + Copy + Owned>(spot: Spot<Kind>, now: MonotonicTime) -> Status<Kind> {
  :parked(Parked { kinds: spot.kinds, waited: now - spot.since })
}
