// Runs a million keys through each of the queue's calls, and prints how long each stage took. A
// call that scanned the queue would keep this from finishing.
import cores
import tasks
import ../pool
import ../workqueue { Outcome, Queue, Run }
import ./helpers { Event, check, drain, finish, start, within }
import ./stopping { stop_after }

const key_count = 1_000_000

// This stops a stage that should take a second or two, and would take minutes if a call scanned.
const cpu_limit = tasks.Limits { cpu: :total(30s) }

fn timed(stage: Str, work: fn()) {
  began = Clock.monotonic()
  work()
  Console.print("{stage}: {(Clock.monotonic() - began).ms()} ms")
}

fn timed_stage(stage: Str, work: concurrent fn()) {
  timed(stage, () => within(cpu_limit, stage, work))
}

// The stages from here on use a plain queue.

fn plain_queue() {
  now = Clock.monotonic()
  later = now + 1h
  var queue = Queue<Int, Event>.new()
  timed("mark twice", () => for n in 0..2 * key_count { queue.mark(n % key_count, now) })
  timed("run and delay", () => {
    check(
      drain(edit queue, now, key => :later((1 + key * 7919 % key_count) * 1ms)).size == key_count
    )
  })

  timed(
    "explain each",
    () => for key in 0..key_count by 100 { check(queue.explain(key, later) is :ready(_)) },
  )
  timed("run and park", () => {
    check(drain(edit queue, later, key => :park([:everyone, :only(key)])).size == key_count)
  })

  timed("explain all", () => check(queue.explain_all(later).size == key_count))
  timed(
    "wake half, one by one",
    () => for key in 0..key_count by 2 { queue.report(:only(key), later) },
  )
  timed("wake the rest at once", () => queue.report(:everyone, later))

  var runs = List<Run<Int, Event>>()
  timed("start all", () => while queue.next(later) is some(run) { runs.push(run) })
  timed("report during all runs", () => for key in 0..key_count { queue.report(:only(key), later) })
  timed(
    "park too late",
    () => for run in runs { finish(edit queue, run, :park([:only(run.key)]), later) },
  )

  timed("run and finish", () => check(drain(edit queue, later, _ => :done).size == key_count))
  check(queue.explain_all(later).is_empty())
}

fn failing_queue() {
  now = Clock.monotonic()
  later = now + 1h
  var queue = Queue<Int, Event>.new()
  for key in 0..key_count { queue.mark(key, now) }
  timed("run and fail", () => {
    check(
      drain(edit queue, now, key => :failed("timeout", [:everyone, :only(key)])).size == key_count
    )
  })

  timed("mark in vain", () => for key in 0..key_count { queue.mark(key, now) })
  timed("explain all failures", () => {
    check(queue.explain_all(now).count(entry => entry.1 is :backing_off(_)) == key_count)
  })

  timed("retry half", () => for key in 0..key_count by 2 { queue.retry_now(key, now) })
  timed("cure the rest at once", () => queue.report(:everyone, now))
  check(drain(edit queue, now, _ => :failed("timeout", [:everyone])).size == key_count)

  // Only the first of these may pay for the keys whose waits have ended.
  timed("report after the waits", () => for _ in 0..key_count { queue.report(:everyone, later) })
  timed("run and recover", () => check(drain(edit queue, later, _ => :done).size == key_count))
  check(queue.explain_all(later).is_empty())
}

fn one_key_that_always_fails() {
  var now = Clock.monotonic(), queue = Queue<Int, Event>.new()
  queue.mark(0, now)
  for _ in 0..key_count {
    check(drain(edit queue, now, _ => :failed("timeout", [])).size == 1)
    now += 5m
  }

  check(queue.next_due() == now)
}

type Place = ready | delayed | parked | failed | running

// The keys are forgotten in a scattered order, which is the slowest.
fn forget_all(place: Place) {
  now = Clock.monotonic()
  var queue = Queue<Int, Event>.new(), runs = List<Run<Int, Event>>()
  for key in 0..key_count { queue.mark(key, now) }
  match place {
    :ready => {}
    :delayed => _ = drain(edit queue, now, _ => :later(1h))
    :parked => _ = drain(edit queue, now, key => :park([:everyone, :only(key)]))
    :failed => _ = drain(edit queue, now, key => :failed("timeout", [:everyone, :only(key)]))
    :running => while queue.next(now) is some(run) { runs.push(run) }
  }

  timed("forget {place} keys", () => for n in 0..key_count { queue.forget(n * 7919 % key_count) })
  for run in runs {
    finish(edit queue, run, :failed("timeout", [:everyone]), now)
  }

  check(queue.explain_all(now).is_empty() and queue.next_due() is none)
}

// A queue that shrank its tables at a fixed size, or too eagerly, would move them all on each wave.
fn keys_that_rise_and_fall() {
  now = Clock.monotonic()
  var queue = Queue<Int, Event>.new(), size = 1 << 18
  for key in 0..size { queue.mark(key, now) }
  while size > 0 {
    for _ in 0..5000 {
      for key in size - 2..size + 2 { queue.mark(key, now) }
      for key in size - 2..size + 2 { queue.forget(key) }
    }

    for key in size / 2..size { queue.forget(key) }
    size /= 2
  }

  for _ in 0..key_count / 1000 {
    for key in -2..1000 { queue.mark(key, now) }
    check(drain(edit queue, now, _ => :done).size == 1002)
  }
}

// The run needs every one of these events, so no sweep can drop any.
fn one_long_run() {
  now = Clock.monotonic()
  var queue = Queue<Int, Event>.new()
  run = start(edit queue, 0, now)
  for key in 0..key_count { queue.report(:only(key), now) }
  finish(edit queue, run, :park([:only(0)]), now)
  check(queue.explain(0, now) is :ready(_))
}

// The queue keeps these events for one long run, and they're nothing to the runs that began later.
fn explain_after_long_run() {
  now = Clock.monotonic()
  var queue = Queue<Int, Event>.new()
  _ = start(edit queue, 0, now)
  for key in 0..key_count { queue.report(:only(key), now) }
  for key in 1..=key_count / 10 { _ = start(edit queue, key, now) }
  all = queue.explain_all(now)
  check(
    all.count(entry => entry.1 is :running(running) and running.events.is_empty()) == all.size - 1
  )
}

// Every part of the queue is large: the line, the parked keys, the runs and the events they've
// seen.
fn crowded_queue(now: MonotonicTime) -> Queue<Int, Event> {
  var queue = Queue<Int, Event>.new()
  _ = start(edit queue, 0, now)
  for key in 1..key_count { queue.report(:only(key), now) }
  for key in 1..key_count {
    run = start(edit queue, key, now)
    if key % 3 == 1 { finish(edit queue, run, :later(1h), now) }
    if key % 3 == 2 { finish(edit queue, run, :park([:everyone, :only(key)]), now) }
  }

  queue
}

// Takes one key through every place, with every call, over and over. Each of those answers is
// small, so no call may cost more for the crowd around it, or for what has been done before.
fn every_call_in_a_crowd() {
  now = Clock.monotonic()
  var queue = crowded_queue(now)
  key = -1
  for _ in 0..key_count / 5 {
    run = start(edit queue, key, now)
    queue.report(:only(key), now)
    check(queue.explain(key, now) is :running(running) and running.events.size == 1)
    finish(edit queue, run, :later(2h), now)
    check(queue.explain(key, now) is :delayed(_) and queue.next_due() == now + 1h)
    finish(edit queue, start(edit queue, key, now), :park([:only(key)]), now)
    check(queue.explain(key, now) is :parked(_))
    queue.report(:only(key), now)
    check(queue.explain(key, now) is :ready(_))
    finish(edit queue, start(edit queue, key, now), :failed("timeout", [:everyone]), now)
    check(queue.explain(key, now) is :backing_off(_))
    queue.retry_now(key, now)
    finish(edit queue, start(edit queue, key, now), :done, now)
    check(queue.explain(key, now) is :idle)
    finish(edit queue, start(edit queue, key, now), :failed("timeout", [:everyone]), now)
    queue.forget(key)
    check(queue.explain(key, now) is :idle)
  }

  check(queue.explain_all(now).size == key_count)
}

// The stages from here on use a pool's queue.

locked port Jobs = pool.SharedQueue<Int, Event>

// Each key's first run reports its event and then parks on it, so it has to get a second.
fn park_too_late(run: Run<Int, Event>) -> Outcome<Event> {
  if run.reason is not :marked { return :done }
  Jobs.report(:only(run.key))
  _ = tasks.yield_now()
  :park([:only(run.key)])
}

fn shared_queue(core_count: Int, workers: pool.WorkerCount) {
  with Jobs = pool.new<Int, Event>() {
    cores.each(core_count + 1, core => {
      if core > 0 { return pool.serve(Jobs, workers, park_too_late) }
      for key in 0..key_count / 10 { Jobs.mark(key) }
      check(pool.wait_until_settled(Jobs))
      check(Jobs.explain_all().is_empty())
      Jobs.close()
    })
  }
}

fn forget_in_shared_queue() {
  with Jobs = pool.new<Int, Event>() {
    timed("mark in a pool", () => for key in 0..key_count { Jobs.mark(key) })
    timed("forget in a pool", () => for key in 0..key_count { Jobs.forget(key) })
    check(pool.wait_until_settled(Jobs, timeout: 1s))
  }
}

fn stop_pool_of(workers: pool.WorkerCount) {
  for key in 0..workers { Jobs.mark(key) }
  stop_after(
    () => while Jobs.explain(workers - 1) is not :running(_) and tasks.sleep(1ms) is :woke {},
    () => pool.serve(Jobs, workers, _ => {
      _ = tasks.sleep(1h)
      :done
    }),
  )
}

// Nobody is there to notice the stop, so the queue still has all of those runs.
fn report_after_stop() {
  with Jobs = pool.new<Int, Event>() {
    stop_pool_of(2000)
    for key in 0..2000 { Jobs.forget(key) }
    timed("report after a stop", () => for _ in 0..key_count { Jobs.report(:everyone) })
    check(pool.wait_until_settled(Jobs, timeout: 1s))
  }
}

fn main() {
  plain_queue()
  within(cpu_limit, "failing keys", failing_queue)
  timed_stage("fail one key a million times", one_key_that_always_fails)
  for place in Place.all {
    within(cpu_limit, "forget {place} keys", () => forget_all(place))
  }

  timed_stage("rise and fall", keys_that_rise_and_fall)
  timed("report during one long run", one_long_run)
  timed_stage("explain the runs that came after it", explain_after_long_run)
  timed_stage("every call in a crowd", every_call_in_a_crowd)

  timed("200,000 runs by 8 workers", () => shared_queue(1, 8))
  timed("200,000 runs by 1,000 workers", () => shared_queue(1, 1000))
  timed("200,000 runs on 3 cores", () => shared_queue(3, 8))
  within(cpu_limit, "forget in a pool", forget_in_shared_queue)
  within(cpu_limit, "report after a stop", report_after_stop)
}
