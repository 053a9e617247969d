// The queue settles, and is given more work before those who are waiting for that have looked.
import sim
import tasks
import ../pool
import ../workqueue { Outcome, Run }

type Event = disk | network
type Job = Run<Text, Event>

shared port Jobs = pool.SharedQueue<Text, Event>
shared port Waits = Diary { note, entries, elapsed }

// What each wait returned, and the milliseconds since the test began.
type Diary { began: MonotonicTime, waits: List<(Bool, Int)> = [] }

fn Diary.elapsed(self) -> Duration { Clock.monotonic() - @began }

fn Diary.note(edit self, result: Bool) { @waits.push((result, @elapsed().ms())) }

fn Diary.entries(self) -> List<(Bool, Int)> { @waits }

with Jobs = pool.new<Text, Event>(), Waits = Diary { began: Clock.monotonic() }

fn pause(time: Duration) { _ = tasks.sleep(time) }

fn pause_until(time: Duration) { pause(time - Waits.elapsed()) }

fn wait_from(time: Duration, limit: Duration) {
  pause_until(time)
  Waits.note(pool.wait_until_settled(Jobs, limit))
}

fn serve_for(time: Duration, work: concurrent fn(Job) -> Outcome<Event>) {
  _ = tasks.within(time, () => pool.serve(Jobs, 2, work))
}

fn always_fail(_run: Job) -> Outcome<Event> { :failed("timeout", []) }

fn take_a_second(_run: Job) -> Outcome<Event> {
  pause(1s)
  :done
}

test "two waits both see a settling, though the first to return marks a key" {
  sim.set_max_delay(0ms)
  Jobs.mark("a")
  _ = tasks.all(
    () => serve_for(5s, always_fail),
    () => tasks.each_index(2, n => {
      wait_from((n + 1) * 100ms, limit: 3s)
      if Waits.entries().size == 1 { Jobs.mark("b") }
    }),
    () => {
      pause_until(500ms)
      Jobs.forget("a")
    },
  )

  expect Waits.entries() == [(true, 500), (true, 500)]
}

test "a settling between two calls in a row counts for the waits before it, and not a later one" {
  sim.set_max_delay(0ms)
  Jobs.mark("a")
  _ = tasks.all(
    () => serve_for(5s, always_fail),
    () => tasks.each_index(2, n => wait_from((n + 1) * 100ms, limit: 3s)),
    () => {
      pause_until(500ms)
      Jobs.forget("a")
      Jobs.mark("b")
      Waits.note(pool.wait_until_settled(Jobs, 3s))
    },
  )

  expect Waits.entries() == [(true, 500), (true, 500), (false, 3500)]
}

test "a caller that waits and marks in a loop doesn't keep another waiting" {
  sim.set_max_delay(0ms)
  Jobs.mark("a")
  _ = tasks.all(
    () => serve_for(15s, take_a_second),
    () => for _ in 0..12 {
      expect pool.wait_until_settled(Jobs)
      Jobs.mark("a")
    },
    () => wait_from(500ms, limit: 10s),
  )

  expect Waits.entries() == [(true, 1000)]
}

test "the queue doesn't settle between a run and a key that it marked" {
  sim.set_max_delay(0ms)
  Jobs.mark("a")
  _ = tasks.all(
    () => serve_for(5s, run => {
      pause(1s)
      if run.key == "a" { Jobs.mark("b") }
      :done
    }),
    () => wait_from(500ms, limit: 10s),
  )

  expect Waits.entries() == [(true, 2000)]
}
