// A work queue for programs that keep things in a desired state.
//
// Mark a key when it needs attention. A worker takes it with `next`, and gives it back with
// `finish`. A Queue is a plain value that never waits and never reads the clock, so each call is
// told the time.

pub module

import ./inner/line { Line }
import ./inner/runs { Runs }

// A key is in at most one of these parts. The queue keeps nothing about a key that's in none.
pub type Queue<K: Key + Copy + Owned> { line: Line<K, Reason>, runs: Runs<K> }

// What a worker says at the end of a run.
// - `done`: the key needs nothing more until it's marked.
// - `later`: run it again after this long. With no time, or less, it joins the back of the line.
pub type Outcome = done | later(Duration)

// Why a key is to run. If there were several causes, this is the one that made it ready.
pub type Reason = marked | marked_during_run | delay_ended

// One worker's hold on a key. Nobody else gets the key until this is passed to `finish`.
pub type Run<K: Key + Copy + Owned> { pub readonly key: K, pub readonly reason: Reason, id: Int }

// The run had already been finished.
pub data NotRunning {}

NotRunning is Shown {
  fn text(self) -> Text { "that run isn't in progress in this queue" }
}

pub fn Queue.new() -> Queue<K> { Queue { line: Line.new(), runs: Runs.new() } }

// Says that a key needs attention. A key that's already ready keeps its place, and one that's
// delayed is ready at once. A key that's running becomes ready again when that run is finished.
pub fn Queue.mark(edit self, take key: K, now: MonotonicTime) {
  if @runs.mark(key) or @line.is_due(key, now) { return }
  @line.put(key, now, :marked)
}

// Starts a run of the key that has been ready the longest, or returns none if no key is ready.
pub fn Queue.next(edit self, now: MonotonicTime) -> Run<K>? {
  (key, reason) = try @line.pop_due(now)
  id = @runs.begin(key, now)
  Run { key, reason, id }
}

// Ends a run that this queue started. If the key was marked during it, the key is ready again,
// whatever the outcome, since the worker may have decided that before the key changed.
pub fn Queue.finish(edit self, run: Run<K>, outcome: Outcome, now: MonotonicTime) fails NotRunning {
  hold = @runs.holds.get(run.key) else fail NotRunning {}
  if hold.id != run.id { fail NotRunning {} }

  match outcome {
    _ if hold.is_marked => @line.put(run.key, now, :marked_during_run)
    :done => {}
    :later(delay) => @line.put(run.key, now + max(delay, 0s), :delay_ended)
  }

  @runs.end(run.key)
}

// Returns the earliest time at which `next` has a key, which is past if one is ready. It's none if
// no key is ready or delayed. Any call that changes the queue may change it.
pub fn Queue.next_due(self) -> MonotonicTime? { @line.first_due() }
