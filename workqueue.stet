// A work queue for programs that keep things in a desired state.
//
// Mark a key when it needs attention. A worker takes it with `next`, and gives it back with
// `finish`. A Queue is a plain value that never waits and never reads the clock, so each call is
// told the time.

pub module

import ./inner/line { Line }
import ./inner/parking { Parking }
import ./inner/runs { Runs }

// K names a thing that needs attention, and Kind is a kind of event. A key is in at most one of
// these parts, and the queue keeps nothing about a key that's in none.
pub type Queue<K: Key + Copy + Owned, Kind: Key + Copy + Owned> {
  line: Line<K, Reason<Kind>>,
  runs: Runs<K, Kind>,
  parking: Parking<K, Kind>,
}

// What a worker says at the end of a run.
// - `done`: the key needs nothing more until it's marked.
// - `later`: run it again after this long. With no time, or less, it joins the back of the line.
// - `park`: run it again when any of these kinds of event is reported, or at once if one was
//   reported during this run. With no kinds, only a mark wakes it.
pub type Outcome<Kind: Copy + Owned> = done | later(Duration) | park(List<Kind>)

// Why a key is to run. If there were several causes, this is the one that made it ready.
pub type Reason<Kind: Copy + Owned> =
  | marked
  | marked_during_run
  | delay_ended
  | event(Kind)
  | event_during_run(Kind)

// One worker's hold on a key. Nobody else gets the key until this is passed to `finish`.
pub type Run<K: Copy + Owned, Kind: Copy + Owned> {
  pub readonly key: K,
  pub readonly reason: Reason<Kind>,
  id: Int,
}

// The run had already been finished.
pub data NotRunning {}

NotRunning is Shown {
  fn text(self) -> Text { "that run isn't in progress in this queue" }
}

pub fn Queue.new() -> Queue<K, Kind> {
  Queue { line: Line.new(), runs: Runs.new(), parking: Parking.new() }
}

// Says that a key needs attention. A key that's already ready keeps its place, and one that's
// delayed or parked is ready at once. One that's running is ready again when that run is finished.
pub fn Queue.mark(edit self, take key: K, now: MonotonicTime) {
  if @runs.mark(key) or @line.is_due(key, now) { return }
  @parking.remove(key)
  @line.put(key, now, :marked)
}

// Says that an event has happened. The keys that are parked on its kind become ready, in the order
// that they were parked. Each run in progress remembers it, in case its key is about to be parked.
pub fn Queue.report(edit self, kind: Kind, now: MonotonicTime) {
  @runs.hear(kind)
  for key in @parking.waiting_for(kind) {
    @parking.remove(key)
    @line.put(key, now, :event(kind))
  }
}

// Starts a run of the key that has been ready the longest, or returns none if no key is ready.
pub fn Queue.next(edit self, now: MonotonicTime) -> Run<K, Kind>? {
  (key, reason) = try @line.pop_due(now)
  id = @runs.begin(key, now)
  Run { key, reason, id }
}

// Ends a run that this queue started. If the key was marked during it, the key is ready again,
// whatever the outcome, since the worker may have decided that before the key changed.
pub fn Queue.finish(edit self, run: Run<K, Kind>, take outcome: Outcome<Kind>, now: MonotonicTime)
    fails NotRunning {
  hold = @runs.holds.get(run.key) else fail NotRunning {}
  if hold.id != run.id { fail NotRunning {} }

  match outcome {
    _ if hold.is_marked => @line.put(run.key, now, :marked_during_run)
    :done => {}
    :later(delay) => @line.put(run.key, now + max(delay, 0s), :delay_ended)
    :park(kinds) => match kinds.first_where(kind => @runs.has_heard(run.key, kind)) {
      some(kind) => @line.put(run.key, now, :event_during_run(kind))
      none => @parking.add(run.key, kinds, now)
    }
  }

  @runs.end(run.key)
}

// Returns the earliest time at which `next` has a key, which is past if one is ready. It's none if
// no key is ready or delayed. Any call that changes the queue may change it.
pub fn Queue.next_due(self) -> MonotonicTime? { @line.first_due() }
