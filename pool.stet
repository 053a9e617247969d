// A queue that tasks or cores share, and a pool of workers that serves it.
//
//     shared port Jobs = pool.SharedQueue<Text, Event>  // Write `locked` to share it between cores.
//
//     with Jobs = pool.new<Text, Event>() {
//       Jobs.mark("web")
//       pool.serve(Jobs, workers: 4, run => reconcile(run.key))
//     }

pub module

import tasks
import ./workqueue { Outcome, Queue, Run, Status }

// Its methods are a Queue's, and read the clock themselves.
pub port type SharedQueue<K: Key + Copy + Owned, Kind: Key + Copy + Owned> {
  queue: Queue<K, Kind>,
  changed: tasks.Notify,  // Pools with a free worker wait on this, as `wait_until_settled` does.
  is_closed: Bool,
  holders: Map<Int, Holder<K, Kind>>,             // By the run's id.
  stopped: Deque<(MonotonicTime, Run<K, Kind>)>,  // Runs that lost their holder, and when they end.
  retry_after_panic: Duration,
  ends_seen: Int,  // What `tasks.end_wake_count` was when the holders were last checked.
}

// The unit of work that has a run. If its whole pool is stopped, as by a panic in the request
// that called `serve`, it can't finish the run, so the queue does.
type Holder<K: Copy + Owned, Kind: Copy + Owned> {
  run: Run<K, Kind>,
  unit: tasks.UnitId,
  end_wake: tasks.EndWake,
}

pub type WorkerCount = Int where it >= 1

// A run that a panic or a limit stops is taken to have answered `:later(retry_after_panic)`.
pub fn new<K: Key + Copy + Owned, Kind: Key + Copy + Owned>(
  retry_after_panic: Duration = 10s,
) -> SharedQueue<K, Kind> uses tasks {
  SharedQueue {
    queue: Queue.new(),
    changed: tasks.Notify.new(),
    is_closed: false,
    holders: Map(),
    stopped: Deque(),
    retry_after_panic,
    ends_seen: tasks.end_wake_count(),
  }
}

pub fn SharedQueue.mark(edit self, take key: K) uses Clock, tasks {
  @queue.mark(key, Clock.monotonic())
  @changed.wake_all()
}

pub fn SharedQueue.report(edit self, kind: Kind) uses Clock, tasks {
  @queue.report(kind, Clock.monotonic())
  @changed.wake_all()
}

pub fn SharedQueue.explain(edit self, key: K) -> Status<Kind> uses Clock, tasks {
  @finish_stopped_runs()
  @queue.explain(key, Clock.monotonic())
}

pub fn SharedQueue.explain_all(edit self) -> List<(K, Status<Kind>)> uses Clock, tasks {
  @finish_stopped_runs()
  @queue.explain_all(Clock.monotonic())
}

// Starts no more runs, so that `serve` returns once those in progress have ended. The other keys
// stay in the queue, where `explain_all` lists them.
pub fn SharedQueue.close(edit self) uses tasks {
  @is_closed = true
  @changed.wake_all()
}

// Calls `work` on each key as it becomes ready, on at most `workers` keys at a time, until the
// queue is closed or the task is canceled. Several pools can serve one queue.
//
// If the task is canceled during a run, `work` may have done only part of its job. So its answer is
// set aside, and the key is ready again. A panic is logged, and ends only that run.
pub fn serve<K: Key + Copy + Owned, Kind: Key + Copy + Owned>(
  queue: port SharedQueue<K, Kind>,
  workers: WorkerCount,
  work: concurrent fn(Run<K, Kind>) -> Outcome<Kind>,
) uses tasks {
  tasks.workers(
    max_tasks: workers,
    () => wait_for_run(queue),
    run => {
      // The pool's own task would count as ended before a panic's cleanups had run, and the key
      // could go to another worker meanwhile. An isolated call waits for them.
      outcome = tasks.isolated(() => work(run)) catch _ { :later(queue.retry_delay()) }
      queue.finish(run, if tasks.is_canceled() { :later(0s) } else { outcome })
    },
  )

  // This pool may have been the one that was woken for a stopped run, just as it was ending.
  queue.finish_stopped_runs()
}

// Waits until no key is running, ready or delayed, so that only a mark or an event could cause
// another run. Returns false if the time runs out, the task is canceled, or the queue is closed
// with work that will never start.
pub fn wait_until_settled<K: Key + Copy + Owned, Kind: Key + Copy + Owned>(
  queue: port SharedQueue<K, Kind>,
  timeout: Duration = forever,
) -> Bool uses tasks {
  var progress = Progress.busy
  _ = queue.changed_key().wait_until(timeout, () => {
    progress = queue.progress()
    progress is not :busy
  })

  progress is :settled
}

fn wait_for_run<K: Key + Copy + Owned, Kind: Key + Copy + Owned>(
  queue: port SharedQueue<K, Kind>,
) -> tasks.Next<Run<K, Kind>> {
  changed = queue.changed_key()
  while tasks.may_wait() {
    // The watch begins first, so a change that comes after `start` has looked isn't missed.
    offer = changed.watch(watch => {
      answer = queue.start()
      if answer is :wait(time) { _ = watch.wait(time) }
      answer
    })

    match offer {
      :run(run) => return :ok(run)
      :wait(_) => {}
      :closed => break
    }
  }

  :done
}

// `wait` says how long it is until a key is ready, if nothing else changes.
internal type Offer<K: Copy + Owned, Kind: Copy + Owned> =
  | run(Run<K, Kind>)
  | wait(Duration)
  | closed

internal type Progress = busy | settled | closed_with_work_left

internal fn SharedQueue.progress(edit self) -> Progress uses Clock, tasks {
  @finish_stopped_runs()
  if not @holders.is_empty() { return :busy }
  if @stopped.is_empty() and @queue.next_due() is none { return :settled }
  if @is_closed { :closed_with_work_left } else { :busy }
}

internal fn SharedQueue.changed_key(self) -> tasks.Notify { @changed }

internal fn SharedQueue.retry_delay(self) -> Duration { @retry_after_panic }

internal fn SharedQueue.start(edit self) -> Offer<K, Kind> uses Clock, tasks {
  @finish_stopped_runs()
  if @is_closed { return :closed }
  now = Clock.monotonic()
  if @queue.next(now) is some(run) {
    end_wake = @changed.wake_one_at_end()
    @holders.put(run.id, Holder { run, unit: tasks.current_unit(), end_wake })
    return :run(run)
  }

  key_due = @queue.next_due() else (now + forever)
  :wait((if @stopped.first() is some((due, _)) { min(due, key_due) } else { key_due }) - now)
}

internal fn SharedQueue.finish(edit self, run: Run<K, Kind>, take outcome: Outcome<Kind>)
    uses Clock, tasks {
  holder = @holders.swap_remove(run.id) else panic("a run in progress has a holder")
  holder.end_wake.cancel()
  @end_run(run, outcome)
}

// Takes back the keys of pools that were stopped. Nothing says when such a pool's cleanups have
// ended, so its runs keep their keys for the retry delay first, even against a mark.
internal fn SharedQueue.finish_stopped_runs(edit self) uses Clock, tasks {
  ends = tasks.end_wake_count()
  if ends != @ends_seen {
    @ends_seen = ends
    for holder in @holders.values() {
      if not holder.unit.has_ended() { continue }
      @holders.swap_remove(holder.run.id)
      @stopped.push_back((Clock.monotonic() + @retry_after_panic, holder.run))
      @changed.wake_all()
    }
  }

  while @stopped.first() is some((due, run)) and due <= Clock.monotonic() {
    @end_run(run, :later(0s))
    @stopped.pop_front()
  }
}

fn SharedQueue.end_run(edit self, run: Run<K, Kind>, take outcome: Outcome<Kind>) {
  @queue.finish(run, outcome, Clock.monotonic()) catch _ { panic("a pool finishes each run once") }
  @changed.wake_all()
}
