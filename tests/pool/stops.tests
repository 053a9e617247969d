// A whole pool is stopped in the middle of its runs, by a panic beside it. The queue has to take
// their keys back, whoever else is using it at the time. What a stop means for a forgotten key or
// for a wait to settle is tested beside the rest of those subjects.
import sim
import tasks
import ../../pool
import ../../workqueue { BackingOff, Failures, Outcome }
import ./helpers {
  Diary, Entries, Event, Job, Jobs, beside_doomed_pool, doomed_pool, hold_resource, never_answer,
  pause, pause_until, reconcile, serve_for, serve_for_a_minute, until_stopped, with_pool,
  yield_a_few_turns,
}

with Jobs = pool.new<Text, Event>(retry_after_panic: 3s), Diary = Entries.new()

test "if a whole pool is stopped, another takes over its keys once retry_after_panic has passed"
    with Jobs = pool.new<Text, Event>() {
  sim.set_max_delay(0ms)
  sim.allow_panics(1)
  is_marked_again = each(false, true)
  Jobs.mark("a")
  _ = tasks.all(
    () => until_stopped(500ms, () => pool.serve(Jobs, 1, run => hold_resource(run, 2s))),
    () => {
      pause(100ms)
      with_pool(1, _ => :done, () => if is_marked_again { Jobs.mark("a") })
    },
  )

  expect Diary.runs()
    == [("a", if is_marked_again { :marked_during_run } else { :delay_ended }, 10_500)]
}

test "a run that's canceled, or whose pool is stopped, leaves its key's failures as they were"
    with Jobs = pool.new<Text, Event>() {
  sim.set_max_delay(0ms)
  sim.allow_panics(1)
  Jobs.mark("a")
  _ = tasks.within(2s, () => pool.serve(Jobs, 1, run => {
    :failed(if run.failure_count == 0 { "refused" } else { "timeout" }, [])
  }))

  pause(1s)
  third_run = each("done", "failed", "panic", "stopped pool")
  if third_run == "stopped pool" {
    until_stopped(3500ms, () => pool.serve(Jobs, 1, run => hold_resource(run, 2s)))
    expect Jobs.explain("a") is :running(_)
    pause(10s)
  } else {
    _ = tasks.within(100ms, () => pool.serve(Jobs, 1, _ => {
      pause(1s)
      if third_run == "panic" { panic("a bug") }
      if third_run == "done" { :done } else { :failed("canceled", []) }
    }))
  }

  :ready(ready) = Jobs.explain("a") else panic("the key should be ready")
  expect ready.reason == :delay_ended
  expect ready.failures == Failures { count: 2, message: "timeout" }

  pool.serve(Jobs, 1, run => {
    Jobs.close()
    :failed("told of {run.failure_count}", [])
  })

  failures = Failures { count: 3, message: "told of 2" }
  expect Jobs.explain("a") == :backing_off(BackingOff { left: 4s, failures, kinds: [] })
}

test "a live worker keeps its key when another pool is stopped" {
  beside_doomed_pool(() => {
    Jobs.mark("slow")
    serve_for_a_minute()
  })

  expect Diary.timeline() == [("slow", 100), ("a", 4000)]
  expect Jobs.explain_all().is_empty()
}

test "a delay that ends sooner or later than a stopped run is kept to" {
  marked_at = each(1500, 2500)
  beside_doomed_pool(() => {
    _ = tasks.all(serve_for_a_minute, () => {
      pause_until(marked_at * 1ms)
      Jobs.mark("delayed")
    })
  })

  expect Diary.timeline().sorted()
    == [("a", 4000), ("delayed", marked_at), ("delayed", marked_at + 2000)]
}

test "the keys of pools that are stopped in turn each come back after retry_after_panic" {
  beside_doomed_pool(() => {
    _ = tasks.all(
      () => doomed_pool(["b", "c"], stopped_at: 2s, never_answer),
      () => {
        pause(100ms)
        serve_for_a_minute()
      },
    )
  })

  expect Diary.timeline().sorted() == [("a", 4000), ("b", 5000), ("c", 5000)]
}

test "a stop isn't missed because the waiter that it woke was stopped too" {
  sim.set_max_delay(0ms)
  is_a_pool = each(false, true)
  simulate(only: [], () => beside_doomed_pool(() => {
    _ = tasks.all(
      () => until_stopped(1s, () => {
        if is_a_pool { serve_for_a_minute() } else { _ = pool.wait_until_settled(Jobs) }
      }),
      serve_for_a_minute,
    )
  }))

  expect Diary.timeline() == [("a", 4000)]
}

// Cancels the work at that time, a few turns after whatever else happens then.
fn until_canceled(canceled_at: Duration, work: concurrent fn()) {
  _ = tasks.race(work, () => {
    pause_until(canceled_at)
    yield_a_few_turns()
  })
}

// Serves the queue with a worker to spare, and a run that takes until 30 s even if it's canceled.
fn serve_with_lingering_run(key: Str) {
  Jobs.mark(key)
  pool.serve(Jobs, 2, run => {
    if run.key != key { return reconcile(run) }
    tasks.uncanceled(1m, () => pause_until(30s))
    :done
  })
}

test "a stop isn't missed because the pools that it woke were canceled" {
  sim.set_max_delay(0ms)
  simulate(only: [], () => beside_doomed_pool(() => {
    _ = tasks.all(
      () => until_canceled(1s, () => tasks.each_index(2, n => {
        pause(n * 10ms)
        serve_with_lingering_run("lingering {n}")
      })),
      () => {
        pause(100ms)
        serve_for_a_minute()
      },
    )
  }))

  expect Diary.timeline().filter(entry => entry.0 == "a") == [("a", 4000)]
}

test "an explanation notices a stop, though no pool is left" {
  lists_all = each(false, true)
  doomed_pool(["a"], stopped_at: 1s, never_answer)
  for (time, expected) in [
    (1s, "running for 1s"),
    (3999ms, "running for 3.999s"),
    (4s, "ready for 0s with 0 keys ahead, because its delay ended"),
  ] {
    pause_until(time)
    expect "{if lists_all { Jobs.explain_all()[0].1 } else { Jobs.explain("a") }}" == expected
  }
}

test "marks and reports don't notice a stop" with Jobs = pool.new<Text, Event>() {
  doomed_pool(["a"], stopped_at: 1s, never_answer)
  pause_until(2s)
  Jobs.mark("b")
  pause_until(3s)
  Jobs.report(:network)
  pause_until(5s)
  serve_for_a_minute()
  expect Diary.timeline() == [("b", 5000), ("a", 15_000)]
}

test "all of a stopped pool's keys come back together" {
  doomed_pool(["a", "b", "c"], stopped_at: 1s, never_answer)
  expect Jobs.explain_all().count(entry => entry.1 is :running(_)) == 3
  pause_until(4s)
  expect Jobs.explain_all().count(entry => entry.1 is :ready(_)) == 3
}

test "a pool that ends passes on a stop that it was too busy to see" {
  beside_doomed_pool(() => {
    Jobs.mark("slow")
    _ = tasks.within(1900ms, () => pool.serve(Jobs, 1, reconcile))
  })

  pause_until(5s)
  expect Jobs.explain("a") is :ready(_)
}

type Owner = the_run | its_task | its_isolated_call

fn hold_resource_in(owner: Owner, run: Job, release_time: Duration) -> Outcome<Event> {
  match owner {
    :the_run => _ = hold_resource(run, release_time)
    :its_task => _ = tasks.all(() => pause(1h), () => hold_resource(run, release_time))
    :its_isolated_call => _ = tasks.isolated(() => hold_resource(run, release_time)) catch _ {}
  }

  :done
}

test "a stopped run keeps its key until its cleanups have ended, however short retry_after_panic is" {
  retry_ms = each(-100, 0, 100, 500, 700)
  owner = each(Owner.all)
  is_marked_again = each(false, true)
  with Jobs = pool.new<Text, Event>(retry_after_panic: retry_ms * 1ms) {
    _ = tasks.all(
      () => doomed_pool(["a"], 1s, run => hold_resource_in(owner, run, 500ms)),
      () => {
        pause(100ms)
        _ = tasks.all(serve_for_a_minute, () => {
          pause_until(1300ms)
          if is_marked_again { Jobs.mark("a") }
          expect Jobs.explain("a") is :running(_)
        })
      },
    )
  }

  expect Diary.timeline() == [("a released", 1500), ("a", 1000 + max(500, retry_ms))]
}

test "a slow cleanup holds up only its own key, and the queue isn't settled until it has ended" {
  _ = tasks.all(
    () => doomed_pool(["a"], 1s, run => hold_resource(run, 4500ms)),
    () => {
      pause(100ms)
      doomed_pool(["b"], 2s, never_answer)
    },
    () => {
      pause(200ms)
      serve_for_a_minute()
    },
    () => {
      pause(150ms)
      expect pool.wait_until_settled(Jobs, timeout: 30s)
      expect Diary.elapsed() == 5500ms
    },
  )

  expect Diary.timeline() == [("b", 5000), ("a released", 5500), ("a", 5500)]
}

type Bystander = idle_pool | busy_pool | waiter
type Exit = canceled | past_deadline | stopped

fn stand_by(bystander: Bystander, n: Int) {
  pause(n * 10ms)
  match bystander {
    :idle_pool => pool.serve(Jobs, 1, reconcile)
    :busy_pool => serve_with_lingering_run("lingering {n}")
    :waiter => _ = pool.wait_until_settled(Jobs)
  }
}

fn leave_at(time: Duration, exit: Exit, work: concurrent fn()) {
  match exit {
    :canceled => until_canceled(time, work)
    :past_deadline => _ = tasks.within(time - Diary.elapsed(), work)
    :stopped => until_stopped(time, work)
  }
}

// The bystanders have waited longer than the live pool, so they're woken first. They leave at the
// instant that the key is free, which is at the stop, or else when its run's cleanup ends.
test "a live pool gets a stopped run's key on time, whoever else was waiting and however they left" {
  sim.set_max_delay(0ms)
  bystander = each(Bystander.all)
  exit = each(Exit.all)
  count = each(2, 4)  // A stop makes several wakes, and they have to use up all of them.
  release_time = each(0s, 500ms)
  free_at = 1s + release_time
  with Jobs = pool.new<Text, Event>(retry_after_panic: 0s) {
    simulate(only: [], () => {
      _ = tasks.all(
        () => doomed_pool(["a"], 1s, run => {
          if release_time == 0s { never_answer(run) } else { hold_resource(run, release_time) }
        }),
        () => {
          pause_until(free_at - 200ms)
          leave_at(free_at, exit, () => tasks.each_index(count, n => stand_by(bystander, n)))
        },
        () => {
          pause_until(free_at - 100ms)
          serve_for_a_minute()
        },
      )
    })
  }

  expect Diary.timeline().first_where(entry => entry.0 == "a") == ("a", free_at.ms())
}

test "retry now frees a stopped pool's key, with its failures, and a mark doesn't" {
  sim.set_max_delay(0ms)
  sim.allow_panics(1)
  with Jobs = pool.new<Text, Event>(retry_after_panic: forever) {
    Jobs.mark("a")
    _ = tasks.all(
      () => until_stopped(2s, () => pool.serve(Jobs, 2, run => {
        if run.key == "a" and run.failure_count == 0 {
          :failed("timeout", [])
        } else {
          never_answer(run)
        }
      })),
      () => {
        pause_until(1500ms)
        serve_for(1m, run => {
          expect run.failure_count == 1 and run.reason == :marked_during_run
          expect "{Jobs.explain("a")}" == `running for 0s; 1 failure, most recently "timeout"`
          reconcile(run)
        })
      },
      () => {
        pause_until(1s)
        Jobs.mark("b")
        pause_until(3s)
        for key in ["a", "b"] { Jobs.mark(key) }
        pause_until(4s)
        Jobs.retry_now("a")
        pause_until(60s)
        expect "{Jobs.explain("b")}" == "running for 59s, marked to run again"
      },
    )

    expect Diary.timeline() == [("a", 4000)] and Jobs.explain("a") == :idle
  }
}

test "a stopped pool's key that's retried now still waits for its cleanup" {
  (is_retry, called_at, run_at) =
    each((true, 700ms, 4s), (true, 2s, 4s), (true, 6s, 6s), (false, 700ms, 11s), (false, 6s, 11s))
  with Jobs = pool.new<Text, Event>() {
    _ = tasks.all(
      () => doomed_pool(["a"], 1s, run => hold_resource(run, 3s)),
      () => {
        pause_until(500ms)
        serve_for_a_minute()
      },
      () => {
        pause_until(called_at)
        if is_retry { Jobs.retry_now("a") } else { Jobs.mark("a") }
      },
    )
  }

  expect Diary.timeline() == [("a released", 4000), ("a", run_at.ms())]
}

type Call = nothing | mark | retry_now | forget

// Says when "a" should next run, if its pool is stopped at 1 s and it gets these calls.
fn next_run(
  calls: [(Duration, Call)],
  retry_after_panic: Duration,
  release_time: Duration,
) -> Duration? {
  var free_at = 1s + max(retry_after_panic, release_time), is_wanted = true
  for (time, call) in calls {
    if call is :nothing { continue }
    if time > free_at and is_wanted { break }
    free_at = if call is :mark { max(time, free_at) } else { max(time, 1s + release_time) }
    is_wanted = call is not :forget
  }

  if is_wanted and free_at < 1m { free_at } else { none }
}

// There are two calls during the run, one during its cleanup, one after that, and one after
// retry_after_panic, unless that's forever.
test "a stopped run's key runs as soon as it's wanted and free, whatever calls it gets" {
  calls = [500ms, 700ms, 1500ms, 3s, 5s].map(time => (time, each(Call.all)))
  (retry_after_panic, release_time) = (each(3s, forever), each(0s, 1s))
  with Jobs = pool.new<Text, Event>(retry_after_panic: retry_after_panic) {
    _ = tasks.all(
      () => doomed_pool(["a", "b"], 1s, run => {
        if run.key == "a" { hold_resource(run, release_time) } else { never_answer(run) }
      }),
      () => {
        pause(100ms)
        serve_for_a_minute()
      },
      () => for (time, call) in calls {
        pause_until(time)
        match call {
          :nothing => {}
          :mark => Jobs.mark("a")
          :retry_now => Jobs.retry_now("a")
          :forget => Jobs.forget("a")
        }
      },
    )
  }

  expect first_run("a") == next_run(calls, retry_after_panic, release_time)
  expect first_run("b") == next_run([], retry_after_panic, release_time)
}

fn first_run(key: Str) -> Duration? {
  (try Diary.timeline().first_where(entry => entry.0 == key)).1 * 1ms
}

// The runtime runs a stopped pool's cleanups one at a time, and only says that a run is over when
// its turn comes. Until then, a run with no cleanups looks just like one whose cleanups are to
// come.
test "a stopped pool's keys wait for their own cleanups, and at most for all of its cleanups in turn" {
  keys = ["a", "b", "c"]
  release_times = keys.map(_ => each(0s, 3s))
  is_forgotten = each(false, true)
  with Jobs = pool.new<Text, Event>(retry_after_panic: if is_forgotten { forever } else { 0s }) {
    _ = tasks.all(
      () => doomed_pool(["a", "b", "c"], 1s, run => {
        time = release_times[keys.find(run.key) else panic("it's one of the keys")]
        if time == 0s { never_answer(run) } else { hold_resource(run, time) }
      }),
      () => {
        pause_until(500ms)
        for key in keys {
          if is_forgotten {
            Jobs.forget(key)
            Jobs.mark(key)
          }
        }

        serve_for_a_minute()
      },
    )
  }

  all_released_at = 1s + release_times.sum(time => time.ms()) * 1ms
  for at, key in keys {
    released_at = if release_times[at] == 0s {
      1s
    } else {
      first_run("{key} released") else panic("it has a cleanup")
    }

    expect first_run(key) is some(time) and released_at <= time <= all_released_at
  }

  // The times add up, so README.md can't promise any less.
  expect Diary.timeline().last()?.1 == all_released_at.ms()
}
