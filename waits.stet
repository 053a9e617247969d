// How long a key waits after it fails.
part of workqueue

// A key waits `first` after one failure, and twice as long after each further one, up to `longest`.
pub type Backoff { pub readonly first: Duration, pub readonly longest: Duration }
  claim 0s < @first <= @longest

pub const default_backoff: Backoff = Backoff { first: 1s, longest: 5m }

pub type InvalidBackoff = first_not_positive | longest_below_first

pub InvalidBackoff is Shown {
  fn text(self) -> Text {
    match self {
      :first_not_positive => "the first wait has to be more than zero"
      :longest_below_first => "the longest wait can't be less than the first"
    }
  }
}

pub fn Backoff.new(
  first: Duration = default_backoff.first,
  longest: Duration = default_backoff.longest,
) -> Backoff fails InvalidBackoff {
  claim fails == (first <= 0s or longest < first)
  claim if succeeds { result.first == first and result.longest == longest }

  if first <= 0s { fail :first_not_positive }
  if longest < first { fail :longest_below_first }
  Backoff { first, longest }
}

// Returns the wait after this many failures in a row. It's quick for any count, since no Duration
// can be doubled more than 60 times.
internal fn Backoff.wait_after(self, failure_count: Int) -> Duration {
  spec uncapped = doubled(@first.micros(), failure_count - 1)

  claim result.micros() == min(uncapped, @longest.micros())
  claim @first <= result <= @longest

  var wait = @first
  for count in 1..failure_count {
    invariant @first <= wait <= @longest
    invariant doubled(wait.micros(), failure_count - count) == uncapped

    if wait * 2 >= @longest { return @longest }
    wait *= 2
  }

  wait
}

spec fn doubled(amount: Int, times: Int) -> Int {
  claim if amount >= 0 { result >= amount }

  if times <= 0 { amount } else { doubled(amount * 2, times - 1) }
}
