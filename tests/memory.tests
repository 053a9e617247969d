// Crowds of keys go through every place in a queue, and leave it in every way. The tests know
// nothing of what the queue stores, and compare the memory in use with what it says that it holds.
import random
import runtime
import sim
import tasks
import ../pool
import ../test/stopping { stop_after }
import ../workqueue { Outcome, Queue, Run }
import ./pool/helpers { pause }

// The room for a few keys is far less than a crowd would leave behind in any one table.
const crowd = 3000

fn room_for(key_count: Int, event_count: Int) -> Int {
  32_000 + 2000 * key_count + 500 * event_count
}

fn memory_left() -> Int {
  runtime.read(:memory_left) else panic("there's a limit on memory")
}

// Passes the work the memory that was left when it began.
fn measured(work: concurrent fn(Int)) {
  tasks.isolated(limits: tasks.Limits { memory: 1 << 30 }, () => work(memory_left()))
}

type Answer = done | later | park | failed

// A key waits for a kind of its own, and for one that it shares with its crowd.
fn outcome_of(answer: Answer, key: Int) -> Outcome<Int> {
  kinds: List<Int> = [key, -1 - key / crowd]
  match answer {
    :done => :done
    :later => :later(1s)
    :park => :park(kinds)
    :failed => :failed("timeout", kinds)
  }
}

// A step acts on all the keys or runs that it can, but may spare one.
type Spared = nobody | first | last

fn without<T: Copy>(items: [T], spared: Spared) -> List<T> {
  if items.is_empty() { return [] }
  match spared {
    :nobody => copy items
    :first => copy items[1..]
    :last => copy items[..items.size - 1]
  }
}

type Step =
  | mark_crowd
  | start_all
  | finish(Answer, Spared)
  | retry_now(Spared)
  | report(Spared)
  | forget(Spared)
  | report_new_kinds
  | wait

type Trial {
  now: MonotonicTime,
  queue: Queue<Int, Int> = Queue.new(),
  runs: List<Run<Int, Int>> = [],
  next_key: Int = 0,
  next_kind: Int = 1 << 40,
}

// This avoids explaining the running keys, since each would get its own copy of the events.
fn Trial.keys(self, spared: Spared) -> List<Int> {
  running = Set.of(@runs.map(run => run.key))
  all = List.filled_by(@next_key, key => key)
  without(all.filter(key => running.has(key) or @queue.explain(key, @now) is not :idle), spared)
}

// The oldest run has seen all the events that any run has.
fn Trial.event_count(self) -> Int {
  oldest = @runs.first() else return 0
  :running(running) = @queue.explain(oldest.key, @now) else panic("the run is in progress")
  running.events.size
}

fn Trial.take_step(edit self, step: Step) {
  match step {
    :mark_crowd => for _ in 0..crowd {
      @queue.mark(@next_key, @now)
      @next_key += 1
    }
    :start_all => while @queue.next(@now) is some(run) { @runs.push(run) }
    :finish(answer, spared) => {
      for run in without(@runs, spared) { @queue.finish(run, outcome_of(answer, run.key), @now) }
      @runs = match spared {
        :nobody => []
        :first => copy @runs.first_items(1)
        :last => copy @runs.last_items(1)
      }
    }
    :retry_now(spared) => for key in @keys(spared) { @queue.retry_now(key, @now) }
    :report(spared) => for key in @keys(spared) { @queue.report(key, @now) }
    :forget(spared) => for key in @keys(spared) { @queue.forget(key) }
    :report_new_kinds => for _ in 0..crowd {
      @queue.report(@next_kind, @now)
      @next_kind += 1
    }
    :wait => @now += 1h
  }
}

fn expect_memory_to_follow(steps: [Step]) {
  measured(at_first => {
    var trial = Trial { now: Clock.monotonic() }
    for step in steps {
      trial.take_step(step)
      used = at_first - memory_left()
      expect used <= room_for(trial.keys(:nobody).size, trial.event_count())
    }
  })
}

test "a queue's memory follows what it holds, wherever a crowd waited and however it left" {
  (answer, spared) = (each(Answer.all), each(Spared.all))
  exit = each(Step.forget(spared), :retry_now(spared), :report(spared), :wait)
  expect_memory_to_follow([
    :mark_crowd,
    :start_all,
    :finish(answer, spared),
    exit,
    :start_all,
    :finish(:done, spared),
  ])
}

test "a run that has left doesn't leave its events to a later one" {
  expect_memory_to_follow([
    :mark_crowd,
    :start_all,
    :report_new_kinds,
    :mark_crowd,
    :start_all,
    :finish(:done, :last),
  ])
}

test "a queue's memory follows what it holds, over any history" (seed: u8) {
  var rng = random.new(seed), steps = List<Step>()
  for _ in 0..16 {
    spared = Spared.all[rng.below(3)]
    steps.push(match rng.below(13) {
      0 | 1 => :mark_crowd
      2..=4 => :start_all
      5..=7 => :finish(Answer.all[rng.below(4)], spared)
      8 => :retry_now(spared)
      9 => :report(spared)
      10 => :forget(spared)
      11 => :report_new_kinds
      else => :wait
    })
  }

  expect_memory_to_follow(steps)
}

shared port Jobs = pool.SharedQueue<Int, Int>

type PoolEnd = answers | canceled | stopped

fn serve_crowd(run_time: Duration) {
  pool.serve(Jobs, crowd, _ => {
    pause(run_time)
    :later(1s)
  })
}

// Holds a whole crowd at once, until about 1 s.
fn hold_crowd(end: PoolEnd) {
  if end is :stopped { return stop_after(() => pause(1s), () => serve_crowd(1h)) }
  _ = tasks.race(() => serve_crowd(if end is :answers { 500ms } else { 1h }), () => pause(1s))
}

test "a pool's queue's memory follows what it holds, however a crowd of runs ended" {
  sim.set_max_delay(0ms)
  sim.allow_panics(1)
  (end, time_after, keys_left) = (each(PoolEnd.all), each(0s, 1m), each(0, 1))
  measured(at_first => {
    with Jobs = pool.new<Int, Int>() {
      for key in 0..crowd { Jobs.mark(key) }
      hold_crowd(end)
      expect Jobs.explain(0) is not :idle
      pause(time_after)
      expect Jobs.explain(0) is not :idle
      for key in keys_left..crowd { Jobs.forget(key) }
      used = at_first - memory_left()
      expect Jobs.explain_all().size == keys_left
      expect used <= room_for(keys_left, 0)
    }
  })
}
