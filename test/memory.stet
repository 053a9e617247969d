// Sends crowds of keys through queues that are then kept, under limits on memory that are far too
// small for all the keys that have left.
import runtime
import tasks
import ../workqueue { Outcome, Queue }
import ./helpers { Event, check, drain, finish, start, within }

type Jobs = Queue<Int, Int>
type Exit = forgotten | done

fn megabytes(count: Int) -> tasks.Limits { tasks.Limits { memory: count * 1_000_000 } }

// Each job's keys all wait for a kind of its own, and then all but the first leave.
fn one_key_left_of_each_job(is_failing: Bool, exit: Exit) {
  (job_count, job_size) = (250, 10_000)
  now = Clock.monotonic()
  var queue = Jobs.new()
  for job in 0..job_count {
    first = job * job_size
    for key in first..first + job_size { queue.mark(key, now) }
    _ = drain(edit queue, now, _ => if is_failing { :failed("no", [job]) } else { :park([job]) })
    for key in first + 1..first + job_size {
      match exit {
        :forgotten => queue.forget(key)
        :done if is_failing => queue.retry_now(key, now)  // A mark wouldn't end its wait.
        :done => queue.mark(key, now)
      }
    }

    _ = drain(edit queue, now, _ => :done)
  }

  check(queue.explain_all(now).size == job_count)
  for job in 0..job_count {
    queue.report(job, now)
    check(drain(edit queue, now, _ => :done) == [job * job_size])
  }
}

fn queues_in_turn(queue_count: Int, is_failing: Bool, exit: Exit, keys_left: Int) {
  key_count = 100_000
  now = Clock.monotonic()
  var queues = List<Jobs>()
  for id in 0..queue_count {
    var queue = Jobs.new(id: id)
    for key in 0..key_count { queue.mark(key, now) }
    if is_failing { _ = drain(edit queue, now, key => :failed("no", [key])) }
    for key in 0..key_count - keys_left {
      if exit is :forgotten {
        queue.forget(key)
      } else {
        run = queue.next(now) else panic("a key is ready")
        finish(edit queue, run, :done, now)
      }
    }

    queues.push(queue)
  }

  for edit queue in queues {
    check(drain(edit queue, now, _ => :done) == if keys_left == 0 { [] } else { [key_count - 1] })
    check(queue.explain_all(now).is_empty())
  }
}

// Every key and kind is new, and one key stays in line throughout. The limit on memory is too small
// to keep even a number for each.
fn keys_that_come_and_go() {
  now = Clock.monotonic()
  var queue = Queue<Int, Event>.new()
  finish(edit queue, start(edit queue, -1, now), :failed("timeout", [:everyone]), now)
  for key in 0..1_000_000 {
    run = start(edit queue, key, now)
    if key % 5 == 0 { queue.forget(key) }
    outcome: Outcome<Event> = match key % 4 {
      0 => :later(0s)
      1 => :later(1h)
      2 => :park([:everyone, :only(key)])
      else => :failed("timeout", [:everyone, :only(key)])
    }

    finish(edit queue, run, outcome, now)
    if key % 5 != 0 { queue.forget(key) }
  }

  check(queue.explain_all(now).size == 1)
}

fn memory_left() -> Int {
  runtime.read(:memory_left) else panic("there's a limit on memory")
}

// Even a byte for every ten keys or events would show here.
fn one_run_left_of_a_million() {
  (now, at_first) = (Clock.monotonic(), memory_left())
  var queue = Jobs.new()
  for key in 0..1_000_000 { queue.mark(key, now) }
  long_run = queue.next(now) else panic("a key is ready")
  for kind in 0..1_000_000 { queue.report(kind, now) }
  _ = queue.next(now)
  finish(edit queue, long_run, :done, now)
  for key in 0..1_000_000 { queue.forget(key) }
  if at_first - memory_left() > 32_000 { panic("the queue kept the memory of what has left") }
  check(queue.explain_all(now).size == 1)
}

fn main() {
  within(megabytes(1), "keys that come and go", keys_that_come_and_go)
  within(megabytes(500), "a million keys", one_run_left_of_a_million)
  for exit in Exit.all {
    for is_failing in [false, true] {
      within(megabytes(25), "jobs in turn", () => one_key_left_of_each_job(is_failing, exit))
    }

    for keys_left in [0, 1] {
      within(megabytes(40), "queues in turn", () => queues_in_turn(100, false, exit, keys_left))
    }
  }

  within(megabytes(120), "failing queues", () => queues_in_turn(25, true, :forgotten, 0))
}
