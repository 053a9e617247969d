// Serving, closing, canceling and failing. The pool's other tests are in tests/pool/.
import sim
import ./tests/pool/helpers {
  Diary, Entries, Event, Jobs, SlowToRelease, pause, pause_until, reconcile, serve_for_a_minute,
  take_a_second, with_pool,
}
import ./workqueue { BackingOff, Failures }

with Jobs = new<Text, Event>(), Diary = Entries.new()

test "no more keys run at once than there are workers" {
  with_pool(2, take_a_second, () => for key in ["a", "b", "c"] { Jobs.mark(key) })
  expect Diary.runs() == [("a", :marked, 0), ("b", :marked, 0), ("c", :marked, 1000)]
}

test "a free worker leaves a marked key alone until its run has ended" {
  with_pool(
    2,
    take_a_second,
    () => for _ in 0..3 {
      Jobs.mark("a")
      pause(100ms)
    },
  )

  expect Diary.runs() == [("a", :marked, 0), ("a", :marked_during_run, 1000)]
}

test "a pool that's asleep wakes for the end of a delay, an event and a shorter delay" {
  with_pool(
    2,
    run => match (run.key[..], run.reason) {
      ("slow", :marked) => :later(30s)
      ("quick", :marked) => :later(1s)
      ("blocked", :marked) => :park([:disk])
      else => :done
    },
    () => {
      Jobs.mark("slow")
      Jobs.mark("blocked")
      pause(2s)
      Jobs.mark("quick")
      pause(2s)
      expect "{Jobs.explain("blocked")}" == "parked for 4s, until disk"
      Jobs.report(:disk)
    },
  )

  expect Diary.runs() == [
    ("slow", :marked, 0),
    ("blocked", :marked, 0),
    ("quick", :marked, 2000),
    ("quick", :delay_ended, 3000),
    ("blocked", :event(:disk), 4000),
    ("slow", :delay_ended, 30_000),
  ]
}

// Marks a key in the instant after a pool has first found nothing to do, as another core could.
shared type MarkAfterLook { has_marked: Bool = false }

MarkAfterLook is Jobs {
  fn start(edit self) -> Offer<Text, Event> {
    offer = Jobs.start()
    if not replace(edit @has_marked, true) { Jobs.mark("a") }
    offer
  }

  forward mark, retry_now, forget, report, explain, explain_all, close, progress, changed_key
  forward begin_wait, handle_permit, finish, take_back_stopped_runs
}

test "a mark that comes just as a pool is going to sleep isn't missed" {
  with Jobs = MarkAfterLook {} {
    with_pool(1, _ => :done, () => {})
  }

  expect Diary.runs() == [("a", :marked, 0)]
}

test "closing lets the runs in progress end, and keeps the other keys" {
  with_pool(1, take_a_second, () => {
    for key in ["a", "b"] { Jobs.mark(key) }
    pause(100ms)
    Jobs.close()
  })

  expect Diary.runs() == [("a", :marked, 0)]
  expect Jobs.explain_all().map(entry => entry.0) == ["b"]
}

test "a closed queue still takes marks, retries and reports, and runs none of their keys" {
  with_pool(
    1,
    run => if run.key == "p" { :park([:network]) } else { :failed("timeout", []) },
    () => {
      for key in ["p", "f"] { Jobs.mark(key) }
      pause_until(200ms)
      Jobs.close()
      pause_until(500ms)
      Jobs.mark("m")
      Jobs.retry_now("f")
      Jobs.report(:network)
      expect Jobs.explain_all().map(((key, status)) => "{key}: {status}") == [
        "m: ready for 0s with 0 keys ahead, because it was marked",
        `f: ready for 0s with 1 key ahead, because it was marked; 1 failure, most recently "timeout"`,
        "p: ready for 0s with 2 keys ahead, because network was reported",
      ]

      expect not wait_until_settled(Jobs)
      expect Diary.elapsed() == 500ms
    },
  )

  expect Diary.runs() == [("p", :marked, 0), ("f", :marked, 0)]
}

test "a run that's cut short by a cancel is left for the next pool" {
  Jobs.mark("a")
  _ = tasks.within(100ms, () => serve(Jobs, 2, take_a_second))
  expect Jobs.explain("a") is :ready(_)
}

// Each wake that's left behind takes memory until its unit of work ends, and then makes the queue
// look through all of its holders.
test "runs, pools and waits that end as usual leave no wake behind"
    with Jobs = new<Text, Event>(retry_after_panic: 3s) {
  wakes = tasks.end_wake_count()
  for key in ["a", "b", "c"] { Jobs.mark(key) }
  tasks.isolated(serve_for_a_minute)
  expect tasks.isolated(() => wait_until_settled(Jobs))
  expect Diary.timeline().size == 3
  expect tasks.end_wake_count() == wakes
}

test "a run that panics is tried again later, and the other keys go on" {
  sim.allow_panics(1)
  with_pool(
    each(1, 2),
    run => if run.key == "bad" and run.reason is :marked { panic("a bug") } else { :done },
    () => {
      Jobs.mark("bad")
      pause(1s)
      Jobs.mark("good")
      expect "{Jobs.explain("bad")}"
        == `backing off for another 9s; 1 failure, most recently "the work panicked"`
    },
  )

  expect Diary.runs()
    == [("bad", :marked, 0), ("good", :marked, 1000), ("bad", :backoff_ended, 10_000)]
}

test "a run that panics waits for the queue's own retry_after_panic"
    with Jobs = new<Text, Event>(retry_after_panic: 3s) {
  sim.set_max_delay(0ms)
  sim.allow_panics(1)
  Jobs.mark("a")
  _ = tasks.within(1m, () => serve(Jobs, 1, run => {
    if run.reason is :marked { panic("a bug") }
    reconcile(run)
  }))

  expect Diary.timeline() == [("a", 3000)]
}

test "a key whose run panics isn't run again until that run's cleanups have ended" {
  sim.allow_panics(1)
  is_retried = each(false, true)
  with_pool(
    2,
    run => {
      if run.reason is not :marked { return :done }
      _resource = SlowToRelease(run.key, 2s)
      if is_retried { Jobs.retry_now(run.key) } else { Jobs.mark(run.key) }
      panic("a bug")
    },
    () => {
      Jobs.mark("a")
      pause(1s)
      expect Jobs.explain("a") is :running(_)
    },
  )

  expect Diary.runs() == [
    ("a", :marked, 0),
    if is_retried { ("a", :marked_during_run, 2000) } else { ("a", :backoff_ended, 12_000) },
  ]
}

test "a pool that's asleep wakes when a failed key's wait ends, by its time, an event or a retry" {
  with Jobs = new<Text, Event>(backoff: Backoff(first: 2s, longest: 5s)) {
    with_pool(
      2,
      run => if run.failure_count < 4 { :failed("timeout", [:network]) } else { :done },
      () => {
        Jobs.mark("a")
        pause(3s)
        Jobs.report(:network)
        pause(1s)
        Jobs.retry_now("a")
        pause(1s)
        Jobs.mark("a")
      },
    )
  }

  expect Diary.runs() == [
    ("a", :marked, 0),
    ("a", :backoff_ended, 2000),
    ("a", :event(:network), 3000),
    ("a", :marked, 4000),
    ("a", :backoff_ended, 9000),
  ]
}

test "work that marks its own key and panics waits for the longer of its backoff and retry_after_panic" {
  sim.allow_panics(8)
  with_pool(
    2,
    run => {
      Jobs.mark(run.key)
      panic("a bug")
    },
    () => {
      Jobs.mark("a")
      expect not wait_until_settled(Jobs, timeout: 60s)
      failures = Failures { count: 6, message: "the work panicked" }
      expect Jobs.explain("a") == :backing_off(BackingOff { left: 28s, failures, kinds: [] })
    },
  )

  expect Diary.runs().map(entry => entry.2 * 1ms) == [0s, 10s, 20s, 30s, 40s, 56s, 88s]
}

test "a run that a limit stops has failed, and retry_after_panic can be more than the longest wait" {
  sim.set_max_delay(0ms)
  sim.allow_panics(1)
  with Jobs = new<Text, Event>(backoff: Backoff(first: 1s, longest: 5s)) {
    Jobs.mark("a")
    tasks.isolated(limits: tasks.Limits { memory: 16 << 20 }, () => serve(Jobs, 1, _ => {
      Jobs.close()
      :park(List.filled(1 << 26, Event.disk))
    }))

    failures = Failures { count: 1, message: "the work ran out of memory" }
    expect Jobs.explain("a") == :backing_off(BackingOff { left: 10s, failures, kinds: [] })
  }
}
