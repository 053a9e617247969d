// A queue that tasks or cores share, and a pool of workers that serves it.
//
//     shared port Jobs = pool.SharedQueue<Text, Event>  // Write `locked` to share it between cores.
//
//     with Jobs = pool.new<Text, Event>() {
//       Jobs.mark("web")
//       pool.serve(Jobs, workers: 4, run => reconcile(run.key))
//     }

pub module

import tasks
import ./workqueue { Outcome, Queue, Run, Status }

// Its methods are a Queue's, and read the clock themselves.
pub port type SharedQueue<K: Key + Copy + Owned, Kind: Key + Copy + Owned> {
  queue: Queue<K, Kind>,
  changed: tasks.Notify,  // Each pool with a free worker waits on this.
  is_closed: Bool,
}

pub type WorkerCount = Int where it >= 1

pub fn new<K: Key + Copy + Owned, Kind: Key + Copy + Owned>() -> SharedQueue<K, Kind> uses tasks {
  SharedQueue { queue: Queue.new(), changed: tasks.Notify.new(), is_closed: false }
}

pub fn SharedQueue.mark(edit self, take key: K) uses Clock, tasks {
  @queue.mark(key, Clock.monotonic())
  @changed.wake_all()
}

pub fn SharedQueue.report(edit self, kind: Kind) uses Clock, tasks {
  @queue.report(kind, Clock.monotonic())
  @changed.wake_all()
}

pub fn SharedQueue.explain(self, key: K) -> Status<Kind> uses Clock {
  @queue.explain(key, Clock.monotonic())
}

pub fn SharedQueue.explain_all(self) -> List<(K, Status<Kind>)> uses Clock {
  @queue.explain_all(Clock.monotonic())
}

// Starts no more runs, so that `serve` returns once those in progress have ended. The other keys
// stay in the queue, where `explain_all` lists them.
pub fn SharedQueue.close(edit self) uses tasks {
  @is_closed = true
  @changed.wake_all()
}

// Calls `work` on each key as it becomes ready, on at most `workers` keys at a time, until the
// queue is closed or the task is canceled. Several pools can serve one queue.
//
// If the task is canceled during a run, `work` may have done only part of its job. So its answer is
// set aside, and the key is ready again.
pub fn serve<K: Key + Copy + Owned, Kind: Key + Copy + Owned>(
  queue: port SharedQueue<K, Kind>,
  workers: WorkerCount,
  work: concurrent fn(Run<K, Kind>) -> Outcome<Kind>,
) uses tasks {
  tasks.workers(
    max_tasks: workers,
    () => wait_for_run(queue),
    run => {
      outcome = work(run)
      queue.finish(run, if tasks.is_canceled() { :later(0s) } else { outcome })
    },
  )
}

fn wait_for_run<K: Key + Copy + Owned, Kind: Key + Copy + Owned>(
  queue: port SharedQueue<K, Kind>,
) -> tasks.Next<Run<K, Kind>> {
  changed = queue.changed_key()
  while tasks.may_wait() {
    // The watch begins first, so a change that comes after `start` has looked isn't missed.
    offer = changed.watch(watch => {
      answer = queue.start()
      if answer is :wait(time) { _ = watch.wait(time) }
      answer
    })

    match offer {
      :run(run) => return :ok(run)
      :wait(_) => {}
      :closed => break
    }
  }

  :done
}

// `wait` says how long it is until a key is ready, if nothing else changes.
internal type Offer<K: Copy + Owned, Kind: Copy + Owned> =
  | run(Run<K, Kind>)
  | wait(Duration)
  | closed

internal fn SharedQueue.changed_key(self) -> tasks.Notify { @changed }

internal fn SharedQueue.start(edit self) -> Offer<K, Kind> uses Clock {
  if @is_closed { return :closed }
  now = Clock.monotonic()
  if @queue.next(now) is some(run) { return :run(run) }
  :wait(@queue.next_due().map(due => due - now) else forever)
}

internal fn SharedQueue.finish(edit self, run: Run<K, Kind>, take outcome: Outcome<Kind>)
    uses Clock, tasks {
  @queue.finish(run, outcome, Clock.monotonic()) catch _ { panic("a pool finishes each run once") }
  @changed.wake_all()
}
