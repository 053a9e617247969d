// Keys that are forgotten in a pool's queue, including those of canceled runs and stopped pools.
import sim
import tasks
import ../../pool
import ./helpers {
  Diary, Entries, Event, Jobs, beside_doomed_pool, doomed_pool, hold_resource, never_answer, pause,
  pause_until, serve_for_a_minute, take_a_second, with_pool,
}

with Jobs = pool.new<Text, Event>(), Diary = Entries.new()

test "a wait to settle returns as soon as a failing key is forgotten" {
  with_pool(
    1,
    _ => :failed("timeout", []),
    () => {
      began = Clock.monotonic()
      Jobs.mark("a")
      _ = tasks.all(
        () => {
          expect pool.wait_until_settled(Jobs, timeout: 60s)
          expect Clock.monotonic() - began == 5s
        },
        () => {
          pause(5s)
          Jobs.forget("a")
        },
      )
    },
  )

  expect Diary.runs().map(entry => entry.2 * 1ms) == [0s, 1s, 3s]
}

test "work that forgets its own key and then panics isn't run again" {
  sim.allow_panics(1)
  with_pool(
    2,
    run => {
      Jobs.forget(run.key)
      panic("a bug")
    },
    () => {
      Jobs.mark("a")
      expect pool.wait_until_settled(Jobs, timeout: 1ms)
      expect Jobs.explain("a") == :idle
    },
  )

  expect Diary.runs() == [("a", :marked, 0)]
}

test "a forgotten key whose run is canceled is only left for the next pool if it's marked again" {
  sim.set_max_delay(0ms)
  is_marked_again = each(false, true)
  Jobs.mark("a")
  _ = tasks.within(100ms, () => pool.serve(Jobs, 2, run => {
    Jobs.forget(run.key)
    if is_marked_again { Jobs.mark(run.key) }
    take_a_second(run)
  }))

  expect (Jobs.explain("a") == :idle) == not is_marked_again
  with_pool(1, _ => :done, () => {})
  expect Diary.runs() == if is_marked_again { [("a", :marked_during_run, 100)] } else { [] }
}

test "a forgotten run goes on, and both a new mark and a wait to settle wait for its end" {
  sim.allow_panics(1)
  (is_marked_again, panics) = (each(false, true), each(false, true))
  with_pool(
    2,
    run => {
      expect run.failure_count == 0
      if run.reason is not :marked { return :done }
      pause(1s)
      if panics { panic("a bug") }
      :failed("timeout", [])
    },
    () => {
      began = Clock.monotonic()
      Jobs.mark("a")
      pause(100ms)
      Jobs.forget("a")
      if is_marked_again { Jobs.mark("a") }
      expect pool.wait_until_settled(Jobs)
      expect Clock.monotonic() - began == 1s
    },
  )

  expect Diary.runs()[1..] == if is_marked_again { [("a", :marked_during_run, 1000)] } else { [] }
}

test "a closed queue still forgets a key" {
  Jobs.mark("a")
  Jobs.close()
  expect not pool.wait_until_settled(Jobs)
  Jobs.forget("a")
  expect pool.wait_until_settled(Jobs)
  expect Jobs.explain_all().is_empty()
}

// The pool is stopped at 1 s, and retry_after_panic would last until 4 s.
test "a stopped run's key that's forgotten skips retry_after_panic, and only waits for its cleanups"
    with Jobs = pool.new<Text, Event>(retry_after_panic: 3s) {
  forgotten_at = each(500ms, 1200ms, 2s)
  release_time = each(0s, 500ms, 4s)
  (is_marked_again, is_closed) = each((false, false), (true, false), (false, true))
  free_at = max(forgotten_at, 1s + release_time)
  _ = tasks.all(
    () => doomed_pool(["a"], 1s, run => hold_resource(run, release_time)),
    () => {
      pause(100ms)
      serve_for_a_minute()
    },
    () => {
      pause_until(forgotten_at)
      if is_closed { Jobs.close() }
      Jobs.forget("a")
      if is_marked_again { Jobs.mark("a") }
      expect pool.wait_until_settled(Jobs, timeout: 30s)
      expect Diary.elapsed() == free_at
      expect Jobs.explain("a") == :idle
    },
  )

  expect Diary.timeline()[0] == ("a released", (1s + release_time).ms())
  expect Diary.timeline()[1..] == if is_marked_again { [("a", free_at.ms())] } else { [] }
}

test "a wait to settle that's already waiting for a stopped run returns when its key is forgotten"
    with Jobs = pool.new<Text, Event>(retry_after_panic: 3s) {
  beside_doomed_pool(() => {
    _ = tasks.all(
      () => {
        expect pool.wait_until_settled(Jobs, timeout: 30s)
        expect Diary.elapsed() == 2s
      },
      () => {
        pause_until(2s)
        Jobs.forget("a")
      },
    )
  })
}

test "forgetting one of a stopped pool's keys leaves the others held back"
    with Jobs = pool.new<Text, Event>(retry_after_panic: 3s) {
  is_noticed_first = each(false, true)
  doomed_pool(["a", "b", "c"], stopped_at: 1s, never_answer)
  if is_noticed_first { _ = Jobs.explain_all() }
  Jobs.forget("b")
  expect Jobs.explain_all().map(entry => entry.0) == ["a", "c"]
  serve_for_a_minute()
  expect Diary.timeline().sorted() == [("a", 4000), ("c", 4000)]
}

test "a forgotten key that's stopped again is held back for all of retry_after_panic"
    with Jobs = pool.new<Text, Event>(retry_after_panic: 3s) {
  doomed_pool(["a"], stopped_at: 1s, never_answer)
  expect Jobs.explain("a") is :running(_)
  Jobs.forget("a")
  doomed_pool(["a"], stopped_at: 2s, never_answer)
  serve_for_a_minute()
  expect Diary.timeline() == [("a", 5000)]
}
