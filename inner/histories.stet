// The calls that make up a history, and the terms that the laws use to say what's among them.
part of proved

pub type Event = disk | node(Int)
pub type Jobs = Queue<Text, Event>
pub type Job = Run<Text, Event>

// Anything that anyone may do to a queue, at any time, even one that's out of order.
pub data Call { action: Action, now: MonotonicTime }

pub type Action =
  | mark(Text)
  | retry_now(Text)
  | forget(Text)
  | report(Event)
  | next
  | finish(Job, Outcome<Event>, Duration)
  | give_back(Job)

// Whether a call could move a key that isn't running, other than by giving it out.
spec fn concerns(call: Call, queue: Jobs, key: Text) -> Bool {
  match call.action {
    :mark(other) =>
      other == key and not queue.is_backing_off(key, call.now) and not queue.is_ready(key, call.now)
    :retry_now(other) | :forget(other) => other == key
    :report(event) => queue.has_named(key, event)
    else => false
  }
}

// Makes a call, and returns the run that it started, if any.
fn make(edit queue: Jobs, call: Call) -> Job? {
  claim if result is some(run) { (old queue).is_ready(run.key, call.now) }

  // These spare each law a long search through the kinds of call.
  claim every key: Text {
    if not (old queue).is_running(key) and not concerns(call, old queue, key) {
      queue.keeps(old queue, key) or (result is some(run) and run.key == key)
    }
  }

  claim every key: Text {
    if (old queue).due(key) is some(due) and not is_forget(call, key) {
      (result is some(run) and run.key == key)
        or (queue.is_ready(key, due)
          and queue.keeps_failures(old queue, key)
          and (queue.is_ready(key, call.now) or queue.waits_as_in(old queue, key)))
    }
  }

  claim every key: Text {
    if (old queue).is_gone(key) and not is_mark(call, key) { queue.is_gone(key) }
  }

  match call.action {
    :mark(key) => queue.mark(key, call.now)
    :retry_now(key) => queue.retry_now(key, call.now)
    :forget(key) => queue.forget(key)
    :report(event) => queue.report(event, call.now)
    :next => return queue.next(call.now)
    :finish(run, outcome, min_backoff) => queue.finish(
      run, outcome, call.now, min_backoff,
    ) catch _ {}
    :give_back(run) => queue.give_back(run, call.now) catch _ {}
  }

  none
}

// The calls may still finish any other run, even one from another queue with the same key and id.
fn never_finishes(calls: [Call], run: Job) -> Bool {
  not calls.any(
    call => call.action is :finish(other, _, _) | :give_back(other) and is_same_run(other, run)
  )
}

fn is_same_run(a: Job, b: Job) -> Bool {
  a.queue_id == b.queue_id and a.key == b.key and a.id == b.id and a.began == b.began
}

fn is_mark(call: Call, key: Text) -> Bool {
  call.action is :mark(other) | :retry_now(other) and other == key
}

fn never_marks(calls: [Call], key: Text) -> Bool { not calls.any(call => is_mark(call, key)) }

fn never_retries(calls: [Call], key: Text) -> Bool {
  not calls.any(call => call.action is :retry_now(other) and other == key)
}

fn is_forget(call: Call, key: Text) -> Bool { call.action is :forget(other) and other == key }

fn never_forgets(calls: [Call], key: Text) -> Bool { not calls.any(call => is_forget(call, key)) }

// Whether the run's key hasn't been forgotten since it began, and isn't by these calls.
spec fn is_remembered(queue: Jobs, run: Job, calls: [Call]) -> Bool {
  not queue.was_forgotten_during_run(run.key) and never_forgets(calls, run.key)
}

fn never_reports(calls: [Call], event: Event) -> Bool {
  not calls.any(call => call.action is :report(other) and other == event)
}

// Whether a call ends the wait of a key that failed and named these kinds.
fn is_cure(call: Call, key: Text, kinds: [Event]) -> Bool {
  match call.action {
    :retry_now(other) => other == key
    :report(event) => kinds.has(event)
    else => false
  }
}

// Whether a key is ready by `now`, or else by the time that one of the calls gave.
spec fn is_ready_by_latest(queue: Jobs, key: Text, calls: [Call], now: MonotonicTime) -> Bool {
  queue.is_ready(key, now) or any call in calls { queue.is_ready(key, call.now) }
}
