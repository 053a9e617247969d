// The queue settles, and is given more work before those who are waiting for that have looked.
import sim
import tasks
import ../pool
import ../workqueue { Outcome, Run }

type Event = disk | network
type Job = Run<Text, Event>

shared port Jobs = pool.SharedQueue<Text, Event>
shared port Waits = Diary { note, entries, elapsed }

// What each wait returned, and the milliseconds since the test began.
type Diary { began: MonotonicTime, waits: List<(Bool, Int)> = [] }

fn Diary.elapsed(self) -> Duration { Clock.monotonic() - @began }

fn Diary.note(edit self, result: Bool) { @waits.push((result, @elapsed().ms())) }

fn Diary.entries(self) -> List<(Bool, Int)> { @waits }

with Jobs = pool.new<Text, Event>(), Waits = Diary { began: Clock.monotonic() }

fn pause(time: Duration) { _ = tasks.sleep(time) }

fn pause_until(time: Duration) { pause(time - Waits.elapsed()) }

fn wait_from(time: Duration, limit: Duration) {
  pause_until(time)
  Waits.note(pool.wait_until_settled(Jobs, limit))
}

fn serve_for(time: Duration, work: concurrent fn(Job) -> Outcome<Event>) {
  _ = tasks.within(time, () => pool.serve(Jobs, 2, work))
}

fn always_fail(_run: Job) -> Outcome<Event> { :failed("timeout", []) }

fn take_a_second(_run: Job) -> Outcome<Event> {
  pause(1s)
  :done
}

test "two waits both see a settling, though the first to return marks a key" {
  sim.set_max_delay(0ms)
  Jobs.mark("a")
  _ = tasks.all(
    () => serve_for(5s, always_fail),
    () => tasks.each_index(2, n => {
      wait_from((n + 1) * 100ms, limit: 3s)
      if Waits.entries().size == 1 { Jobs.mark("b") }
    }),
    () => {
      pause_until(500ms)
      Jobs.forget("a")
    },
  )

  expect Waits.entries() == [(true, 500), (true, 500)]
}

test "a settling between two calls in a row counts for the waits before it, and not a later one" {
  sim.set_max_delay(0ms)
  Jobs.mark("a")
  _ = tasks.all(
    () => serve_for(5s, always_fail),
    () => tasks.each_index(2, n => wait_from((n + 1) * 100ms, limit: 3s)),
    () => {
      pause_until(500ms)
      Jobs.forget("a")
      Jobs.mark("b")
      Waits.note(pool.wait_until_settled(Jobs, 3s))
    },
  )

  expect Waits.entries() == [(true, 500), (true, 500), (false, 3500)]
}

test "a caller that waits and marks in a loop doesn't keep another waiting" {
  sim.set_max_delay(0ms)
  Jobs.mark("a")
  _ = tasks.all(
    () => serve_for(15s, take_a_second),
    () => for _ in 0..12 {
      expect pool.wait_until_settled(Jobs)
      Jobs.mark("a")
    },
    () => wait_from(500ms, limit: 10s),
  )

  expect Waits.entries() == [(true, 1000)]
}

test "the queue doesn't settle between a run and a key that it marked" {
  sim.set_max_delay(0ms)
  Jobs.mark("a")
  _ = tasks.all(
    () => serve_for(5s, run => {
      pause(1s)
      if run.key == "a" { Jobs.mark("b") }
      :done
    }),
    () => wait_from(500ms, limit: 10s),
  )

  expect Waits.entries() == [(true, 2000)]
}

type Way =
  | answers_done
  | parks
  | forgotten_while_ready
  | forgotten_while_delayed
  | forgotten_run_fails
  | forgotten_run_is_canceled
  | forgotten_run_is_stopped
  | forgotten_run_cleans_up
  | forgotten_after_stop

unique type SlowToRelease {} cleanup pause_until(1s)

// Key "b" never gets done, so the queue stays busy once that's in line.
fn work_until(time: Duration, run: Job, outcome: Outcome<Event>) -> Outcome<Event> {
  if run.key == "b" { return :later(1h) }
  pause_until(time)
  outcome
}

fn serve_until_stopped(time: Duration, has_cleanup: Bool) {
  tasks.isolated(() => {
    _ = tasks.all(
      () => serve_for(5s, run => {
        _resource: SlowToRelease? = if has_cleanup { SlowToRelease {} } else { none }
        work_until(1h, run, :done)
      }),
      () => {
        pause_until(time)
        panic("a bug beside the pool")
      },
    )
  }) catch _ {}
}

fn forget_at(time: Duration, beside: concurrent fn()) {
  _ = tasks.all(() => {
    pause_until(time)
    Jobs.forget("a")
  }, beside)
}

// Each way leaves the queue with nothing to do for "a" at 1 s.
fn get_rid_of_key(way: Way) {
  match way {
    :answers_done => serve_for(5s, run => work_until(1s, run, :done))
    :parks => serve_for(5s, run => work_until(1s, run, :park([])))
    :forgotten_while_ready => forget_at(1s, () => {})
    :forgotten_while_delayed => forget_at(1s, () => serve_for(5s, _ => :later(1h)))
    :forgotten_run_fails =>
      forget_at(200ms, () => serve_for(5s, run => work_until(1s, run, :failed("timeout", []))))
    :forgotten_run_is_canceled =>
      forget_at(200ms, () => serve_for(1s - Waits.elapsed(), run => work_until(1h, run, :done)))
    :forgotten_run_is_stopped => forget_at(200ms, () => serve_until_stopped(1s, has_cleanup: false))
    :forgotten_run_cleans_up =>
      forget_at(200ms, () => serve_until_stopped(500ms, has_cleanup: true))
    :forgotten_after_stop => forget_at(1s, () => serve_until_stopped(500ms, has_cleanup: false))
  }
}

type Call = mark | retry_now | report

// Gives the queue work at 1 s, a few turns after whatever else happens then, and returns whether it
// had settled. No other task runs between the call and the explanation.
fn add_work(call: Call) -> Bool {
  pause_until(1s)
  for _ in 0..Sim.below(6) { _ = tasks.yield_now() }
  match call {
    :mark => Jobs.mark("b")
    :retry_now => Jobs.retry_now("b")
    :report => Jobs.report(:disk)
  }

  Jobs.explain("a") is :idle | :parked(_)
}

test "a wait is true just if the queue settled during it, however it did and whatever came next" {
  sim.set_max_delay(0ms)
  sim.allow_panics(1)
  (way, call) = (each(Way.all), each(Call.all))
  Jobs.mark("b")
  serve_for(10ms, _ => :park([:disk]))
  Jobs.mark("a")
  simulate(only: [], () => {
    _ = tasks.all(
      () => get_rid_of_key(way),
      () => {
        // The last of these waits is canceled as soon as the work has been added.
        (_, (has_settled, _)) = tasks.all(
          () => tasks.each_index(2, _ => wait_from(100ms, limit: 3s)),
          () => tasks.race(() => add_work(call), () => wait_from(100ms, limit: 3s)),
        )

        expect Waits.entries().sorted()
          == if has_settled {
            [(true, 1000), (true, 1000), (true, 1000)]
          } else {
            [(false, 1000), (false, 3100), (false, 3100)]
          }
      },
    )
  })
}
