// When a wait to settle returns, and what it says.
import cores
import sim
import tasks
import ../../pool
import ../../workqueue { Outcome }
import ./helpers {
  Diary, Entries, Event, Job, Jobs, SlowToRelease, beside_doomed_pool, doomed_pool, hold_resource,
  pause, pause_until, serve_for, serve_for_a_minute, take_a_second, until_stopped, with_pool,
  yield_a_few_turns,
}

with Jobs = pool.new<Text, Event>(), Diary = Entries.new()

fn wait_from(time: Duration, limit: Duration) {
  pause_until(time)
  Diary.note_wait(pool.wait_until_settled(Jobs, limit))
}

fn always_fail(_run: Job) -> Outcome<Event> { :failed("timeout", []) }

test "a queue settles once only parked keys are left" {
  with_pool(
    2,
    run => {
      pause(1s)
      if run.reason is :marked { :later(5s) } else { :park([:disk]) }
    },
    () => {
      expect pool.wait_until_settled(Jobs)
      began = Clock.monotonic()
      Jobs.mark("a")
      expect not pool.wait_until_settled(Jobs, timeout: 3s)
      expect pool.wait_until_settled(Jobs)
      expect Clock.monotonic() - began == 7s
      expect Jobs.explain("a") is :parked(_)
    },
  )
}

test "a closed queue is only waited for until its last run ends" {
  keys = each(["a"].list(), ["a", "b"].list())
  with_pool(1, take_a_second, () => {
    began = Clock.monotonic()
    for key in keys { Jobs.mark(key) }
    pause(100ms)
    Jobs.close()
    expect pool.wait_until_settled(Jobs) == (keys.size == 1)
    expect Clock.monotonic() - began == 1s
  })
}

// A stop wakes just one of the waiters, so each of them gets a turn at having waited the longest.
test "a queue isn't settled until a stopped run's key has run again"
    with Jobs = pool.new<Text, Event>(retry_after_panic: 3s) {
  (serves_from, waits_from) = each((200ms, 300ms), (300ms, 200ms))
  beside_doomed_pool(() => {
    _ = tasks.all(
      () => {
        pause_until(serves_from)
        serve_for_a_minute()
      },
      () => {
        pause_until(waits_from)
        expect pool.wait_until_settled(Jobs, timeout: 30s)
        expect Diary.elapsed() == 4s
      },
    )
  })

  expect Diary.timeline() == [("a", 4000)]
}

test "a closed queue isn't waited for once its last pool has been stopped"
    with Jobs = pool.new<Text, Event>(retry_after_panic: 3s) {
  beside_doomed_pool(() => {
    Jobs.close()
    expect not pool.wait_until_settled(Jobs, timeout: 30s)
    expect Diary.elapsed() == 1s
  })
}

type LastCall = nothing | retry_now | forget | forget_and_mark

test "a closed queue only waits for a stopped run's cleanup if its key was forgotten" {
  (last_call, expected) = each(
    (LastCall.nothing, (false, 2000)),
    (LastCall.retry_now, (false, 2000)),
    (LastCall.forget, (true, 4000)),
    (LastCall.forget_and_mark, (false, 4000)),
  )

  with Jobs = pool.new<Text, Event>(retry_after_panic: each(10s, 0s)) {
    _ = tasks.all(
      () => doomed_pool(["a"], 1s, run => hold_resource(run, 3s)),
      () => {
        pause_until(2s)
        Jobs.close()
        if last_call is :retry_now { Jobs.retry_now("a") }
        if last_call is :forget | :forget_and_mark { Jobs.forget("a") }
        if last_call is :forget_and_mark { Jobs.mark("a") }
        wait_from(2s, limit: 30s)
      },
    )
  }

  expect Diary.waits() == [expected]
}

test "the stop of a forgotten run doesn't settle the queue if its key was marked again" {
  sim.set_max_delay(0ms)
  simulate(only: [], () => beside_doomed_pool(() => {
    pause_until(500ms)
    Jobs.forget("a")
    Jobs.mark("a")
    _ = tasks.all(
      () => wait_from(500ms, limit: 3s),
      () => {
        pause_until(1s)
        yield_a_few_turns()
        Jobs.report(:network)
      },
    )
  }))

  expect Diary.waits() == [(false, 3500)]
  expect Jobs.explain("a") is :ready(_)
}

locked port CoreJobs = pool.SharedQueue<Text, Event>
locked port CoreDiary = Entries

test "a wait isn't true while a pool on another core has yet to call a forgotten key's work"
    with CoreJobs = pool.new<Text, Event>(), CoreDiary = Entries.new() {
  sim.set_max_delay(0ms)
  CoreJobs.mark("a")
  simulate(only: [], () => cores.each(2, core => {
    if core == 0 {
      _ = tasks.within(5s, () => pool.serve(CoreJobs, 1, run => {
        CoreDiary.note_run(run)
        take_a_second(run)
      }))
    } else {
      CoreJobs.forget("a")
      CoreDiary.note_wait(pool.wait_until_settled(CoreJobs, 3s))
    }
  }))

  if CoreDiary.runs().is_empty() {
    expect CoreDiary.waits() == [(true, 0)]
  } else {
    expect CoreDiary.runs() == [("a", :marked, 0)] and CoreDiary.waits() == [(true, 1000)]
  }
}

// In the tests from here on, the queue may be given more work before the waits have looked at it.

test "two waits both see a settling, though the first to return marks a key" {
  sim.set_max_delay(0ms)
  Jobs.mark("a")
  _ = tasks.all(
    () => serve_for(5s, always_fail),
    () => tasks.each_index(2, n => {
      wait_from((n + 1) * 100ms, limit: 3s)
      if Diary.waits().size == 1 { Jobs.mark("b") }
    }),
    () => {
      pause_until(500ms)
      Jobs.forget("a")
    },
  )

  expect Diary.waits() == [(true, 500), (true, 500)]
}

test "a settling between two calls in a row counts for the waits before it, and not a later one" {
  sim.set_max_delay(0ms)
  Jobs.mark("a")
  _ = tasks.all(
    () => serve_for(5s, always_fail),
    () => tasks.each_index(2, n => wait_from((n + 1) * 100ms, limit: 3s)),
    () => {
      pause_until(500ms)
      Jobs.forget("a")
      Jobs.mark("b")
      Diary.note_wait(pool.wait_until_settled(Jobs, 3s))
    },
  )

  expect Diary.waits() == [(true, 500), (true, 500), (false, 3500)]
}

test "a caller that waits and marks in a loop doesn't keep another waiting" {
  sim.set_max_delay(0ms)
  Jobs.mark("a")
  _ = tasks.all(
    () => serve_for(15s, take_a_second),
    () => for _ in 0..12 {
      expect pool.wait_until_settled(Jobs)
      Jobs.mark("a")
    },
    () => wait_from(500ms, limit: 10s),
  )

  expect Diary.waits() == [(true, 1000)]
}

test "the queue doesn't settle between a run and a key that it marked" {
  sim.set_max_delay(0ms)
  Jobs.mark("a")
  _ = tasks.all(
    () => serve_for(5s, run => {
      pause(1s)
      if run.key == "a" { Jobs.mark("b") }
      :done
    }),
    () => wait_from(500ms, limit: 10s),
  )

  expect Diary.waits() == [(true, 2000)]
}

type Way =
  | answers_done
  | parks
  | forgotten_while_ready
  | forgotten_while_delayed
  | forgotten_run_fails
  | forgotten_run_is_canceled
  | forgotten_run_is_stopped
  | forgotten_run_cleans_up
  | forgotten_after_stop

// Key "b" never gets done, so the queue stays busy once that's in line.
fn work_until(time: Duration, run: Job, outcome: Outcome<Event>) -> Outcome<Event> {
  if run.key == "b" { return :later(1h) }
  pause_until(time)
  outcome
}

// Holds "a" until the pool is stopped. If the run has a cleanup, that lasts until 1 s.
fn hold_until_stopped(time: Duration, has_cleanup: Bool) {
  until_stopped(time, () => serve_for(5s, run => {
    _resource: SlowToRelease? = if has_cleanup { SlowToRelease(run.key, 1s - time) } else { none }
    work_until(1h, run, :done)
  }))
}

fn forget_at(time: Duration, beside: concurrent fn()) {
  _ = tasks.all(() => {
    pause_until(time)
    Jobs.forget("a")
  }, beside)
}

// Each way leaves the queue with nothing to do for "a" at 1 s.
fn get_rid_of_key(way: Way) {
  match way {
    :answers_done => serve_for(5s, run => work_until(1s, run, :done))
    :parks => serve_for(5s, run => work_until(1s, run, :park([])))
    :forgotten_while_ready => forget_at(1s, () => {})
    :forgotten_while_delayed => forget_at(1s, () => serve_for(5s, _ => :later(1h)))
    :forgotten_run_fails =>
      forget_at(200ms, () => serve_for(5s, run => work_until(1s, run, :failed("timeout", []))))
    :forgotten_run_is_canceled =>
      forget_at(200ms, () => serve_for(1s - Diary.elapsed(), run => work_until(1h, run, :done)))
    :forgotten_run_is_stopped => forget_at(200ms, () => hold_until_stopped(1s, has_cleanup: false))
    :forgotten_run_cleans_up => forget_at(200ms, () => hold_until_stopped(500ms, has_cleanup: true))
    :forgotten_after_stop => forget_at(1s, () => hold_until_stopped(500ms, has_cleanup: false))
  }
}

type Call = mark | retry_now | report

// Gives the queue work at 1 s, a few turns after whatever else happens then, and returns whether it
// had settled. No other task runs between the call and the explanation.
fn add_work(call: Call) -> Bool {
  pause_until(1s)
  yield_a_few_turns()
  match call {
    :mark => Jobs.mark("b")
    :retry_now => Jobs.retry_now("b")
    :report => Jobs.report(:disk)
  }

  Jobs.explain("a") is :idle | :parked(_)
}

test "a wait is true just if the queue settled during it, however it did and whatever came next" {
  sim.set_max_delay(0ms)
  sim.allow_panics(1)
  (way, call) = (each(Way.all), each(Call.all))
  Jobs.mark("b")
  serve_for(10ms, _ => :park([:disk]))
  Jobs.mark("a")
  simulate(only: [], () => {
    _ = tasks.all(
      () => get_rid_of_key(way),
      () => {
        // The last of these waits is canceled as soon as the work has been added.
        (_, (has_settled, _)) = tasks.all(
          () => tasks.each_index(2, _ => wait_from(100ms, limit: 3s)),
          () => tasks.race(() => add_work(call), () => wait_from(100ms, limit: 3s)),
        )

        expect Diary.waits().sorted()
          == if has_settled {
            [(true, 1000), (true, 1000), (true, 1000)]
          } else {
            [(false, 1000), (false, 3100), (false, 3100)]
          }
      },
    )
  })
}
