// A work queue for programs that keep things in a desired state.
//
// Mark a key when it needs attention. A worker takes it with `next`, and gives it back with
// `finish`. A Queue is a plain value that never waits and never reads the clock, so each call is
// told the time.

pub module

part status

import ./inner/line { Line, Place }
import ./inner/parking { Parking }
import ./inner/runs { Runs }

// K names a thing that needs attention, and Kind is a kind of event. A key is in at most one of
// these parts, and the queue keeps nothing about a key that's in none.
pub type Queue<K: Key + Copy + Owned, Kind: Key + Copy + Owned> {
  line: Line<K, Reason<Kind>>,
  runs: Runs<K, Kind>,
  parking: Parking<K, Kind>,
}

// What a worker says at the end of a run.
// - `done`: the key needs nothing more until it's marked.
// - `later`: run it again after this long. With no time, or less, it joins the back of the line.
// - `park`: run it again when any of these kinds of event is reported, or at once if one was
//   reported during this run. With no kinds, only a mark wakes it.
pub type Outcome<Kind: Copy + Owned> = done | later(Duration) | park(List<Kind>)

// One worker's hold on a key. Nobody else gets the key until this is passed to `finish`.
pub type Run<K: Copy + Owned, Kind: Copy + Owned> {
  pub readonly key: K,
  pub readonly reason: Reason<Kind>,
  id: Int,
}

// The run had already been finished.
pub data NotRunning {}

NotRunning is Shown {
  fn text(self) -> Text { "that run isn't in progress in this queue" }
}

pub fn Queue.new() -> Queue<K, Kind> {
  Queue { line: Line.new(), runs: Runs.new(), parking: Parking.new() }
}

// Says that a key needs attention. A key that's already ready keeps its place, and one that's
// delayed or parked is ready at once. One that's running is ready again when that run is finished.
pub fn Queue.mark(edit self, take key: K, now: MonotonicTime) {
  if @runs.mark(key) or @line.is_due(key, now) { return }
  @parking.remove(key)
  @line.put(key, now, :marked)
}

// Says that an event has happened. The keys that are parked on its kind become ready, in the order
// that they were parked. Each run in progress remembers it, in case its key is about to be parked.
pub fn Queue.report(edit self, kind: Kind, now: MonotonicTime) {
  @runs.hear(kind)
  for key in @parking.waiting_for(kind) {
    @parking.remove(key)
    @line.put(key, now, :event(kind))
  }
}

// Starts a run of the key that has been ready the longest, or returns none if no key is ready.
pub fn Queue.next(edit self, now: MonotonicTime) -> Run<K, Kind>? {
  (key, reason) = try @line.pop_due(now)
  id = @runs.begin(key, now)
  Run { key, reason, id }
}

// Ends a run that this queue started. If the key was marked during it, the key is ready again,
// whatever the outcome, since the worker may have decided that before the key changed.
pub fn Queue.finish(edit self, run: Run<K, Kind>, take outcome: Outcome<Kind>, now: MonotonicTime)
    fails NotRunning {
  hold = @runs.holds.get(run.key) else fail NotRunning {}
  if hold.id != run.id { fail NotRunning {} }

  match outcome {
    _ if hold.is_marked => @line.put(run.key, now, :marked_during_run)
    :done => {}
    :later(delay) => @line.put(run.key, now + max(delay, 0s), :delay_ended)
    :park(kinds) => match kinds.first_where(kind => @runs.has_heard(run.key, kind)) {
      some(kind) => @line.put(run.key, now, :event_during_run(kind))
      none => @parking.add(run.key, kinds, now)
    }
  }

  @runs.end(run.key)
}

// Returns the earliest time at which `next` has a key, which is past if one is ready. It's none if
// no key is ready or delayed. Any call that changes the queue may change it.
pub fn Queue.next_due(self) -> MonotonicTime? { @line.first_due() }

// Says where a key is, and what it's waiting for.
pub fn Queue.explain(self, key: K, now: MonotonicTime) -> Status<Kind> {
  if @runs.holds.get(key) is some(hold) {
    events = @runs.events_heard(hold)
    :running(Running { elapsed: now - hold.since, is_marked: hold.is_marked, events })
  } else if @line.places.get(key) is some(place) {
    status_in_line(place, @line.count_ahead(place), now)
  } else if @parking.spots.get(key) is some(spot) {
    :parked(Parked { kinds: spot.kinds, waited: now - spot.since })
  } else {
    :idle
  }
}

// Explains every key that isn't idle. The running keys come first, oldest first, then the ready and
// the delayed ones in the order that they'll run, and then the parked ones, oldest first.
pub fn Queue.explain_all(self, now: MonotonicTime) -> List<(K, Status<Kind>)> {
  var all = @runs.keys().map(key => (key, @explain(key, now)))
  for ahead, key in @line.keys() {
    all.push((key, status_in_line(@line.places[key], ahead, now)))
  }

  for key in @parking.keys() { all.push((key, @explain(key, now))) }
  all
}

fn status_in_line<Kind: Key + Copy + Owned>(
  place: Place<Reason<Kind>>,
  ahead: Int,
  now: MonotonicTime,
) -> Status<Kind> {
  if place.due > now { return :delayed(Delayed { left: place.due - now }) }
  :ready(Ready { reason: place.note, waited: now - place.due, ahead })
}
