// How long a key waits after it fails.
part of workqueue

// A key waits `first` after one failure, and twice as long after each further one, up to `longest`.
pub type Backoff { pub readonly first: Duration, pub readonly longest: Duration }
  claim 0s < @first <= @longest

pub const default_backoff: Backoff = Backoff { first: 1s, longest: 5m }

pub type InvalidBackoff = first_not_positive | longest_below_first

pub InvalidBackoff is Shown {
  fn text(self) -> Text {
    match self {
      :first_not_positive => "the first wait has to be more than zero"
      :longest_below_first => "the longest wait can't be less than the first"
    }
  }
}

pub fn Backoff.new(
  first: Duration = default_backoff.first,
  longest: Duration = default_backoff.longest,
) -> Backoff fails InvalidBackoff {
  claim fails == (first <= 0s or longest < first)
  claim if succeeds { result.first == first and result.longest == longest }

  if first <= 0s { fail :first_not_positive }
  if longest < first { fail :longest_below_first }
  Backoff { first, longest }
}

// Returns the wait after this many failures in a row. It's quick for any count, since no Duration
// can be doubled more than 60 times.
fn Backoff.wait_after(self, failure_count: Int) -> Duration {
  var wait = @first
  for _ in 1..failure_count {
    if wait == @longest { break }
    wait = min(wait * 2, @longest)
  }

  wait
}
