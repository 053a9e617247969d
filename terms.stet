// The terms that the queue's claims are written in. None of this is compiled.
part of workqueue

pub spec fn Queue.is_running(self, key: K) -> Bool { @runs.holds.has(key) }

// Whether this very run is in progress, and not just some run of its key.
pub spec fn Queue.is_current(self, run: Run<K, Kind>) -> Bool {
  run.queue_id == @id
    and @runs.holds.get(run.key) is some(hold)
    and hold.id == run.id
    and hold.since == run.began
}

// Whether this run has ended. It can never be current again, since ids only grow.
pub spec fn Queue.has_ended(self, run: Run<K, Kind>) -> Bool {
  run.id < @runs.next_id and not @is_current(run)
}

pub spec fn Queue.was_marked_during_run(self, key: K) -> Bool {
  @runs.holds.get(key) is some(hold) and hold.mark is :plain | :retry
}

pub spec fn Queue.was_retried_during_run(self, key: K) -> Bool {
  @runs.holds.get(key) is some(hold) and hold.mark is :retry
}

pub spec fn Queue.heard_during_run(self, key: K, kind: Kind) -> Bool { @runs.has_heard(key, kind) }

// When the key is ready from, if it's ready, delayed or backing off.
pub spec fn Queue.due(self, key: K) -> MonotonicTime? {
  if @line.places.get(key) is some(place) { place.due } else { none }
}

pub spec fn Queue.is_ready(self, key: K, now: MonotonicTime) -> Bool {
  @due(key) is some(time) and time <= now
}

// Whether the key is due at this time, which a mark would bring forward and no event would.
pub spec fn Queue.is_delayed_until(self, key: K, end: MonotonicTime) -> Bool {
  @due(key) == end and not @backs_off_until(key, end) and not @parking.spots.has(key)
}

// Whether the key is due at this time because that's the end of its wait after a failure.
pub spec fn Queue.backs_off_until(self, key: K, end: MonotonicTime) -> Bool {
  @line.places.get(key) is some(place) and place.note is :backoff_ended and place.due == end
}

pub spec fn Queue.is_backing_off(self, key: K, now: MonotonicTime) -> Bool {
  @due(key) is some(end) and @backs_off_until(key, end) and end > now
}

pub spec fn Queue.is_ahead(self, key: K, other: K) -> Bool {
  @line.places.get(key) is some(place)
    and @line.places.get(other) is some(other_place)
    and place.is_ahead_of(other_place)
}

// Whether a key is behind every other that's due by the same time, even at the same instant.
pub spec fn Queue.is_last_of_its_time(self, key: K) -> Bool {
  @due(key) is some(time) and every other: K {
    if other != key and @is_ready(other, time) { @is_ahead(other, key) }
  }
}

// Whether the key was parked on this kind, or failed and named it. Its wait may have ended since.
pub spec fn Queue.has_named(self, key: K, kind: Kind) -> Bool { @parking.is_waiting(key, kind) }

pub spec fn Queue.is_parked(self, key: K) -> Bool { @parking.spots.has(key) and @due(key) is none }

pub spec fn Queue.is_parked_on(self, key: K, kind: Kind) -> Bool {
  @is_parked(key) and @has_named(key, kind)
}

pub spec fn Queue.is_backing_off_on(self, key: K, kind: Kind, now: MonotonicTime) -> Bool {
  @is_backing_off(key, now) and @has_named(key, kind)
}

pub spec fn Queue.waits_for(self, key: K, kind: Kind, now: MonotonicTime) -> Bool {
  @is_parked_on(key, kind) or @is_backing_off_on(key, kind, now)
}

pub spec fn Queue.is_idle(self, key: K) -> Bool {
  not @is_running(key) and @due(key) is none and not @is_parked(key)
}

// Whether a key is idle, or is only held by a forgotten run and hasn't been marked since.
pub spec fn Queue.is_gone(self, key: K) -> Bool {
  @is_idle(key) or (@was_forgotten_during_run(key) and not @was_marked_during_run(key))
}

// Whether a key has the same place in line as before, with the same reason, if it had one.
pub spec fn Queue.keeps_place(self, before: Queue<K, Kind>, key: K) -> Bool {
  identical(@line.places.get(key), before.line.places.get(key))
}

// Whether a key has the same place in line or the same parking as before, if it had either.
pub spec fn Queue.waits_as_in(self, before: Queue<K, Kind>, key: K) -> Bool {
  @keeps_place(before, key) and identical(@parking.spots.get(key), before.parking.spots.get(key))
}

pub spec fn Queue.keeps_failures(self, before: Queue<K, Kind>, key: K) -> Bool {
  identical(@failures.get(key), before.failures.get(key))
}

// Whether nothing at all has changed for a key.
pub spec fn Queue.keeps(self, before: Queue<K, Kind>, key: K) -> Bool {
  @waits_as_in(before, key) and @runs.keeps(before.runs, key) and @keeps_failures(before, key)
}
