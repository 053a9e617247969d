// The queue's explanations, and their wording.
part of workqueue

// Why a key is to run. If there were several causes, this is the one that made it ready.
pub type Reason<Kind: Copy + Owned> =
  | marked
  | marked_during_run
  | delay_ended
  | backoff_ended
  | event(Kind)
  | event_during_run(Kind)

// Where a key is. An idle key needs nothing, was forgotten, or was never marked.
pub type Status<Kind: Key + Copy + Owned> =
  | idle
  | ready(Ready<Kind>)
  | running(Running<Kind>)
  | delayed(Delayed)
  | backing_off(BackingOff<Kind>)
  | parked(Parked<Kind>)

// How many of a key's runs have failed in a row, and what the last of them said.
pub data Failures { count: Int, message: Text }

// The key is waiting for a worker, behind `ahead` other keys.
pub data Ready<Kind: Copy + Owned> {
  reason: Reason<Kind>,
  waited: Duration,
  ahead: Int,
  failures: Failures? = none,
}

// A worker holds the key. `is_marked` and `events` say what has happened since that run began,
// though forgetting the key drops its marks.
pub data Running<Kind: Key + Copy + Owned> {
  elapsed: Duration,
  is_marked: Bool,
  events: Set<Kind>,
  failures: Failures? = none,
}

// The key is waiting for its delay to end.
pub data Delayed { left: Duration }

// The key's last run failed. It's waiting until `left` has passed, or for any of these kinds.
pub data BackingOff<Kind: Copy + Owned> { left: Duration, failures: Failures, kinds: List<Kind> }

// The key is waiting for an event of any of these kinds.
pub data Parked<Kind: Copy + Owned> { kinds: List<Kind>, waited: Duration }

pub Reason<Kind: Shown + Copy + Owned> is Shown {
  fn text(self) -> Text {
    match self {
      :marked => "it was marked"
      :marked_during_run => "it was marked during its last run"
      :delay_ended => "its delay ended"
      :backoff_ended => "its wait after a failure ended"
      :event(kind) => "{kind} was reported"
      :event_during_run(kind) => "{kind} was reported during its last run"
    }
  }
}

pub Failures is Shown {
  fn text(self) -> Text {
    "{@count.with_noun("failure", "failures")}, most recently \"{@message}\""
  }
}

pub Status<Kind: Shown + Key + Copy + Owned> is Shown {
  fn text(self) -> Text {
    match self {
      :idle => "idle"
      :ready(ready) => with_failures(
        "ready for {ready.waited} with {ready.ahead.with_noun("key", "keys")} ahead, because {ready.reason}",
        ready.failures,
      )
      :running(running) => {
        var text = "running for {running.elapsed}"
        if running.is_marked { text += ", marked to run again" }
        if not running.events.is_empty() {
          text += ", has seen {listed(running.events.keys(), " and ")}"
        }

        with_failures(text, running.failures)
      }
      :delayed(delayed) => "delayed for another {delayed.left}"
      :backing_off(wait) => {
        var text = "backing off for another {wait.left}"
        if not wait.kinds.is_empty() { text += ", or until {listed(wait.kinds, " or ")}" }
        with_failures(text, wait.failures)
      }
      :parked(parked) if parked.kinds.is_empty() => "parked for {parked.waited}, until it's marked"
      :parked(parked) => "parked for {parked.waited}, until {listed(parked.kinds, " or ")}"
    }
  }
}

fn with_failures(take text: Text, failures: Failures?) -> Text {
  if failures is some(so_far) { text += "; {so_far}" }
  text
}

fn listed<Kind: Shown>(kinds: [Kind], separator: Str) -> Text {
  kinds.map(kind => "{kind}").join(separator)
}
