// Compares the queue with a plain list that's searched from the start. The model has no indexes and
// no tickets, and each run keeps its own set of events.
import random
import ../workqueue {
  BackingOff, Backoff, Delayed, Failures, NotRunning, Outcome, Parked, Queue, Ready, Reason, Run,
  Running, Status,
}

type Name = a | b | c | d
type Event = disk | network | quota
type Seconds = Int where -1 <= it <= 3

type Place =
  | held(MonotonicTime, Bool, Set<Event>)
  | due(MonotonicTime, Reason<Event>)
  | blocked(MonotonicTime, List<Event>)
  | retry_at(MonotonicTime, List<Event>)

// A key goes to the end of the list whenever it moves to another place.
type Model {
  rows: List<(Name, Place)> = [],
  errors: List<(Name, Text)> = [],  // Every failure since its key last gave another answer.
  retried: Set<Name> = Set(),  // The keys that were retried now since they were last given out.
  forgotten: Set<Name> = Set(),  // And those that were forgotten since then.
}

// The waits after one failure, two, and any more.
const waits: List<Duration> = [1s, 2s, 3s]

fn Model.failure_count(self, name: Name) -> Int { @errors.count(error => error.0 == name) }

fn Model.failures(self, name: Name) -> Failures? {
  last = try @errors.last_where(error => error.0 == name)
  Failures { count: @failure_count(name), message: last.1 }
}

fn Model.place(self, name: Name) -> Place? { (try @rows.first_where(row => row.0 == name)).1 }

fn Model.move(edit self, name: Name, take place: Place?) {
  @rows.retain(row => row.0 != name)
  if place is some(new_place) { @rows.push((name, new_place)) }
}

fn Model.mark(edit self, name: Name, now: MonotonicTime) {
  for edit row in @rows {
    if row.0 != name { continue }
    if row.1 is :due(time, _) and time <= now { return }
    if row.1 is :retry_at(_, _) { return }
    if row.1 is :held(since, _, events) {
      row.1 = :held(since, true, events)
      return
    }
  }

  @move(name, :due(now, :marked))
}

fn Model.retry_now(edit self, name: Name, now: MonotonicTime) {
  @mark(name, now)
  @retried.add(name)
  if @place(name) is some(:retry_at(time, _)) and time > now { @move(name, :due(now, :marked)) }
}

fn Model.forget(edit self, name: Name) {
  @errors.retain(error => error.0 != name)
  @retried.swap_remove(name)
  @forgotten.add(name)
  @rows.retain(row => row.0 != name or row.1 is :held(_, _, _))
  for edit row in @rows {
    if row.0 == name and row.1 is :held(since, _, events) { row.1 = :held(since, false, events) }
  }
}

fn Model.report(edit self, event: Event, now: MonotonicTime) {
  for edit row in @rows {
    if row.1 is :held(since, is_marked, events) {
      row.1 = :held(since, is_marked, events.union(Set.of([event])))
    }

    // A wait that this report finds over stays over, even for a report with an earlier time.
    if row.1 is :retry_at(time, kinds) and kinds.has(event) and time <= now {
      row.1 = :retry_at(time, [])
    }
  }

  for (name, place) in copy @rows {
    if place is :blocked(_, kinds) | :retry_at(_, kinds) and kinds.has(event) {
      @move(name, :due(now, :event(event)))
    }
  }
}

// The keys that are ready, delayed or backing off, in the order that they'll run.
fn Model.line(self) -> List<(Name, MonotonicTime, Reason<Event>)> {
  var line = List<(Name, MonotonicTime, Reason<Event>)>()
  for (name, place) in @rows {
    if place is :due(time, reason) { line.push((name, time, reason)) }
    if place is :retry_at(time, _) { line.push((name, time, :backoff_ended)) }
  }

  line.sorted_by(entry => entry.1)
}

fn Model.next(edit self, now: MonotonicTime) -> (Name, Reason<Event>)? {
  line = @line()
  (name, time, reason) = try line.first()
  if time > now { return none }
  @move(name, :held(now, false, Set()))
  @retried.swap_remove(name)
  @forgotten.swap_remove(name)
  (name, reason)
}

fn Model.finish(edit self, name: Name, answer: Outcome<Event>, now: MonotonicTime) {
  // An answer that's ignored asks for nothing, as `done` does.
  outcome: Outcome<Event> = if @forgotten.has(name) { :done } else { answer }
  some(:held(_, is_marked, events)) = @place(name) else panic("the test only finishes held keys")
  if outcome is not :failed(_, _) {
    @errors.retain(error => error.0 != name)
    if is_marked { return @move(name, :due(now, :marked_during_run)) }
  }

  match outcome {
    :failed(message, kinds) => {
      wait = waits[min(@failure_count(name), 2)]
      @errors.push((name, message))
      if @retried.has(name) { return @move(name, :due(now, :marked_during_run)) }
      seen = kinds.filter(kind => events.has(kind))
      if not seen.is_empty() { return @move(name, :due(now, :event_during_run(seen[0]))) }
      @move(name, :retry_at(now + wait, kinds))
    }
    :done => @move(name, none)
    :later(delay) => @move(name, :due(if delay > 0s { now + delay } else { now }, :delay_ended))
    :park(kinds) => {
      seen = kinds.filter(kind => events.has(kind))
      @move(
        name,
        if seen.is_empty() { :blocked(now, kinds) } else { :due(now, :event_during_run(seen[0])) },
      )
    }
  }
}

fn Model.explain_all(self, now: MonotonicTime) -> List<(Name, Status<Event>)> {
  var all = List<(Name, Status<Event>)>()
  for (name, place) in @rows {
    if place is :held(since, is_marked, events) {
      failures = @failures(name)
      all.push((name, :running(Running { elapsed: now - since, is_marked, events, failures })))
    }
  }

  for ahead, (name, time, reason) in @line() {
    if time <= now {
      failures = @failures(name)
      all.push((name, :ready(Ready { reason, waited: now - time, ahead, failures })))
    } else if @place(name) is some(:retry_at(_, kinds)) {
      failures = @failures(name) else panic("only a failed key is retried")
      all.push((name, :backing_off(BackingOff { left: time - now, failures, kinds })))
    } else {
      all.push((name, :delayed(Delayed { left: time - now })))
    }
  }

  for (name, place) in @rows {
    if place is :blocked(since, kinds) {
      all.push((name, :parked(Parked { kinds, waited: now - since })))
    }
  }

  all
}

// A u8 picks one of the runs that are in progress, or for `finish_again`, that have ended.
type Step =
  | mark(Name)
  | retry_now(Name)
  | forget(Name)
  | report(Event)
  | next
  | done(u8)
  | later(u8, Seconds)
  | park(u8, List<Event>)
  | failed(u8, List<Event>)
  | finish_again(u8)
  | wait(Seconds)

type Trial {
  now: MonotonicTime,
  queue: Queue<Name, Event>,
  model: Model = Model {},
  held: List<Run<Name, Event>> = [],
  ended: List<Run<Name, Event>> = [],
}

fn Trial.new() -> Trial {
  Trial { now: Clock.monotonic(), queue: Queue.new(backoff: Backoff(first: 1s, longest: 3s)) }
}

fn Trial.finish(edit self, pick: u8, outcome: Outcome<Event>) {
  if @held.is_empty() { return }
  run = @held.remove(Int(pick) % @held.size)
  @queue.finish(run, outcome, @now)
  @model.finish(run.key, outcome, @now)
  @ended.push(run)
}

fn Trial.take_step(edit self, step: Step) {
  match step {
    :mark(name) => {
      @queue.mark(name, @now)
      @model.mark(name, @now)
    }
    :retry_now(name) => {
      @queue.retry_now(name, @now)
      @model.retry_now(name, @now)
    }
    :forget(name) => {
      @queue.forget(name)
      @model.forget(name)
    }
    :report(event) => {
      @queue.report(event, @now)
      @model.report(event, @now)
    }
    :next => {
      started = @queue.next(@now)
      expect started.map(run => (run.key, run.reason)) == @model.next(@now)
      if started is some(run) {
        expect @held.all(other => other.key != run.key)
        expect run.failure_count == @model.failure_count(run.key)
        @held.push(run)
      }
    }
    :done(pick) => @finish(pick, :done)
    :later(pick, seconds) => @finish(pick, :later(seconds * 1s))
    :park(pick, kinds) => @finish(pick, :park(kinds))
    :failed(pick, kinds) => @finish(pick, :failed("error {@ended.size}", kinds))
    :finish_again(pick) => if not @ended.is_empty() {
      expect @queue.finish(@ended[Int(pick) % @ended.size], :later(1s), @now) fails NotRunning {}
    }
    :wait(seconds) => @now += seconds * 1s  // It may go back, as a caller's stale reading would.
  }

  all = @model.explain_all(@now)
  expect @queue.explain_all(@now) == all
  expect @queue.next_due() == @model.line().first().map(entry => entry.1)
  for name in Name.all {
    expect @queue.explain(name, @now) == (all.first_where(row => row.0 == name)?.1 else :idle)
  }
}

test "the queue agrees with a plain list" (steps: List<Step>) {
  var trial = Trial()
  for step in steps { trial.take_step(step) }
}

// Generated lists are short, and seldom get as far as several keys that are parked and woken.
test "it still agrees over a long history" (seed: u8) {
  var trial = Trial(), rng = random.new(seed)
  for _ in 0..400 {
    pick = u8(rng.below(256))
    trial.take_step(match rng.below(18) {
      0 | 1 => :mark(Name.all[rng.below(4)])
      2 => :report(Event.all[rng.below(3)])
      3..=5 => :next
      6 => :done(pick)
      7 => :later(pick, rng.below(5) - 1)
      8 | 9 => :park(pick, List.filled_by(rng.below(4), _ => Event.all[rng.below(3)]))
      10 => :finish_again(pick)
      11..=13 => :failed(pick, List.filled_by(rng.below(4), _ => Event.all[rng.below(3)]))
      14 => :retry_now(Name.all[rng.below(4)])
      15 => :forget(Name.all[rng.below(4)])
      else => :wait(rng.below(5) - 1)
    })
  }
}
