// What the pool's tests share. A time such as `stopped_at` is how long after the test's start it
// is.
import sim
import tasks
import ../../pool
import ../../test/stopping { stop_after }
import ../../workqueue { Outcome, Reason, Run }

pub type Event = disk | network
pub type Job = Run<Text, Event>

pub shared port Jobs = pool.SharedQueue<Text, Event>
pub shared port Diary = Entries

// What has happened, each with the milliseconds since the test began.
pub port type Entries {
  began: MonotonicTime,
  run_entries: List<(Text, Reason<Event>, Int)> = [],
  timeline_entries: List<(Text, Int)> = [],
  wait_entries: List<(Bool, Int)> = [],
}

pub fn Entries.new() -> Entries { Entries { began: Clock.monotonic() } }

pub fn Entries.elapsed(self) -> Duration { Clock.monotonic() - @began }

pub fn Entries.note_run(edit self, run: Job) {
  @run_entries.push((run.key, run.reason, @elapsed().ms()))
  @timeline_entries.push((run.key, @elapsed().ms()))
}

pub fn Entries.note_release(edit self, key: Str) {
  @timeline_entries.push(("{key} released", @elapsed().ms()))
}

pub fn Entries.note_wait(edit self, result: Bool) { @wait_entries.push((result, @elapsed().ms())) }

// The runs that began, with their reasons.
pub fn Entries.runs(self) -> List<(Text, Reason<Event>, Int)> { @run_entries }

// The keys of the runs that began, among the cleanups that ended, such as "a released".
pub fn Entries.timeline(self) -> List<(Text, Int)> { @timeline_entries }

// What each wait to settle returned.
pub fn Entries.waits(self) -> List<(Bool, Int)> { @wait_entries }

pub fn pause(time: Duration) { _ = tasks.sleep(time) }

pub fn pause_until(time: Duration) { pause(time - Diary.elapsed()) }

// Lets other tasks go first, for a number of turns that the simulator picks.
pub fn yield_a_few_turns() {
  for _ in 0..Sim.below(6) { _ = tasks.yield_now() }
}

// Gives a key's run a cleanup that takes this long.
pub unique type SlowToRelease { key: Text, time: Duration } cleanup release(key, time)

pub fn SlowToRelease.new(key: Str, time: Duration) -> SlowToRelease { SlowToRelease { key, time } }

fn release(key: Str, time: Duration) {
  pause(time)
  Diary.note_release(key)
}

pub fn take_a_second(_run: Job) -> Outcome<Event> {
  pause(1s)
  :done
}

pub fn never_answer(_run: Job) -> Outcome<Event> {
  pause(1h)
  :done
}

pub fn hold_resource(run: Job, release_time: Duration) -> Outcome<Event> {
  _resource = SlowToRelease { key: run.key, time: release_time }
  never_answer(run)
}

// Notes the run. Key "slow" takes 20 s, "delayed" asks to run again after 2 s, and others are done.
pub fn reconcile(run: Job) -> Outcome<Event> {
  Diary.note_run(run)
  if run.key == "slow" { pause(20s) }
  if run.key == "delayed" and run.reason is :marked { :later(2s) } else { :done }
}

// Serves the queue with two workers, and is canceled after this long.
pub fn serve_for(time: Duration, work: concurrent fn(Job) -> Outcome<Event>) {
  _ = tasks.within(time, () => pool.serve(Jobs, 2, work))
}

pub fn serve_for_a_minute() { serve_for(1m, reconcile) }

// Runs the script beside a pool whose runs are noted, and closes the queue a minute later.
pub fn with_pool(
  workers: pool.WorkerCount,
  work: concurrent fn(Job) -> Outcome<Event>,
  script: fn(),
) {
  sim.set_max_delay(0ms)
  _ = tasks.all(
    () => {
      script()
      pause(1m)
      Jobs.close()
    },
    () => pool.serve(Jobs, workers, run => {
      Diary.note_run(run)
      work(run)
    }),
  )
}

pub fn until_stopped(stopped_at: Duration, work: concurrent fn()) {
  stop_after(() => pause_until(stopped_at), work)
}

// Starts a run of each key, and is stopped before any of them has answered.
pub fn doomed_pool(keys: [Str], stopped_at: Duration, work: concurrent fn(Job) -> Outcome<Event>) {
  sim.set_max_delay(0ms)
  sim.allow_panics(2)
  for key in keys { Jobs.mark(key) }
  until_stopped(stopped_at, () => pool.serve(Jobs, keys.size, work))
}

// Runs the script from 100 ms on, beside a pool that holds "a" and is stopped at 1 s.
pub fn beside_doomed_pool(script: concurrent fn()) {
  _ = tasks.all(
    () => doomed_pool(["a"], stopped_at: 1s, never_answer),
    () => {
      pause(100ms)
      script()
    },
  )
}
