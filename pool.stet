// A queue that tasks or cores share, and a pool of workers that serves it.
//
//     shared port Jobs = pool.SharedQueue<Text, Event>  // Write `locked` to share it between cores.
//
//     with Jobs = pool.new<Text, Event>() {
//       Jobs.mark("web")
//       pool.serve(Jobs, workers: 4, run => reconcile(run.key))
//     }

pub module

part settling

import semaphore
import tasks
import ./inner/holders { Holders }
import ./workqueue { Backoff, Outcome, Queue, Run, Status, default_backoff }

// Its methods are a Queue's, and read the clock themselves. Each one that can add work has to begin
// with `note_if_settled`.
pub port type SharedQueue<K: Key + Copy + Owned, Kind: Key + Copy + Owned> {
  queue: Queue<K, Kind>,
  changed: tasks.Notify,  // Pools with a free worker wait on this, as `wait_until_settled` does.
  is_closed: Bool,
  retry_after_panic: Duration,
  holders: Holders<K, Kind>,
  settlings: Settlings,
}

pub type WorkerCount = Int where it >= 1

// A run that a panic or a limit stops is a failure with no kinds. Its key waits for its backoff or
// for `retry_after_panic`, whichever is longer. The keys of a whole pool that's stopped are held
// back for `retry_after_panic` too.
pub fn new<K: Key + Copy + Owned, Kind: Key + Copy + Owned>(
  retry_after_panic: Duration = 10s,
  backoff: Backoff = default_backoff,
) -> SharedQueue<K, Kind> uses tasks {
  SharedQueue {
    queue: Queue.new(backoff: backoff),
    changed: tasks.Notify.new(),
    is_closed: false,
    retry_after_panic,
    holders: Holders.new(),
    settlings: Settlings {},
  }
}

pub fn SharedQueue.mark(edit self, take key: K) uses Clock, tasks {
  @note_if_settled()
  @queue.mark(key, Clock.monotonic())
  @changed.wake_all()
}

// The key also skips `retry_after_panic` if its pool was stopped, or is stopped during this run.
pub fn SharedQueue.retry_now(edit self, take key: K) uses Clock, tasks {
  @note_if_settled()
  @queue.retry_now(key, Clock.monotonic())
  if @holders.release(key) is some(run) { @end_run(run, :cut_short) }
  @changed.wake_all()
}

pub fn SharedQueue.forget(edit self, key: K) uses Clock, tasks {
  @queue.forget(key)
  if @holders.release(key) is some(run) { @end_run(run, :cut_short) }
  @changed.wake_all()
}

pub fn SharedQueue.report(edit self, kind: Kind) uses Clock, tasks {
  @note_if_settled()
  @queue.report(kind, Clock.monotonic())
  @changed.wake_all()
}

pub fn SharedQueue.explain(edit self, key: K) -> Status<Kind> uses Clock, tasks {
  @take_back_stopped_runs()
  @queue.explain(key, Clock.monotonic())
}

pub fn SharedQueue.explain_all(edit self) -> List<(K, Status<Kind>)> uses Clock, tasks {
  @take_back_stopped_runs()
  @queue.explain_all(Clock.monotonic())
}

// Starts no more runs, so that `serve` returns once those in progress have ended. The other keys
// stay in the queue, where `explain_all` lists them.
pub fn SharedQueue.close(edit self) uses tasks {
  @is_closed = true
  @changed.wake_all()
}

// Calls `work` on each key as it becomes ready, on at most `workers` keys at a time, until the
// queue is closed or the task is canceled. Several pools can serve one queue.
//
// If the task is canceled during a run, `work` may have done only part of its job. So its answer is
// set aside, and the key is ready again. A panic is logged, and fails only that run.
pub fn serve<K: Key + Copy + Owned, Kind: Key + Copy + Owned>(
  queue: port SharedQueue<K, Kind>,
  workers: WorkerCount,
  work: concurrent fn(Run<K, Kind>) -> Outcome<Kind>,
) uses tasks {
  // A stopped run wakes just one waiter. If that's one of this pool's, and the pool is stopped too
  // before it has looked, the wake has to be passed on.
  relay = queue.changed_key().wake_one_at_end()
  tasks.workers(
    max_tasks: workers,
    () => wait_for_run(queue),
    run => {
      // After a panic, an isolated call waits for the run's cleanups before it fails.
      ending: Ending<Kind> = semaphore.with_permit_from(
        request => queue.handle_permit(run.id, request),
        () => Ending<Kind>.answered(tasks.isolated(() => work(run))) catch stop {
          :crashed("{stop}")
        },
      ) catch tasks.CancelReason(_) {
        :cut_short
      }

      queue.finish(run, if tasks.is_canceled() { :cut_short } else { ending })
    },
  )

  // A pool that was too busy to wait may be the last to look, so it has to notice any stops.
  queue.take_back_stopped_runs()
  relay.cancel()
}

fn wait_for_run<K: Key + Copy + Owned, Kind: Key + Copy + Owned>(
  queue: port SharedQueue<K, Kind>,
) -> tasks.Next<Run<K, Kind>> {
  changed = queue.changed_key()
  while tasks.may_wait() {
    // The watch begins first, so a change that comes after `start` has looked isn't missed.
    offer = changed.watch(watch => {
      answer = queue.start()
      if answer is :wait(time) { _ = watch.wait(time) }
      answer
    })

    match offer {
      :run(run) => return :ok(run)
      :wait(_) => {}
      :closed => break
    }
  }

  // The last wait may have used up a stopped run's wake, just before a cancel. This can't be left
  // until `serve` returns, since the pool's other runs may take any time to end.
  queue.take_back_stopped_runs()
  :done
}

// `wait` says how long it is until a key is ready, if nothing else changes.
internal type Offer<K: Copy + Owned, Kind: Copy + Owned> =
  | run(Run<K, Kind>)
  | wait(Duration)
  | closed

// A run has crashed if a panic or a limit stopped just that run, and the text says which. It's cut
// short if it's canceled, or if its whole pool is stopped.
internal type Ending<Kind: Copy + Owned> = answered(Outcome<Kind>) | crashed(Text) | cut_short

internal fn SharedQueue.changed_key(self) -> tasks.Notify { @changed }

internal fn SharedQueue.start(edit self) -> Offer<K, Kind> uses Clock, tasks {
  @take_back_stopped_runs()
  if @is_closed { return :closed }
  now = Clock.monotonic()
  if @queue.next(now) is some(run) {
    @holders.add(run, @changed)
    return :run(run)
  }

  key_due = @queue.next_due() else (now + forever)
  :wait((if @holders.next_release() is some(due) { min(due, key_due) } else { key_due }) - now)
}

internal fn SharedQueue.handle_permit(
  edit self,
  run_id: Int,
  request: semaphore.Request,
) -> semaphore.Response uses tasks {
  @holders.handle_permit(run_id, request)
}

internal fn SharedQueue.finish(edit self, run: Run<K, Kind>, take ending: Ending<Kind>)
    uses Clock, tasks {
  @holders.remove(run.id)
  @end_run(run, ending)
}

// Brings the runs of stopped pools up to date, and gives back the keys of those that are over.
// Pools, waits and explanations call this whenever they look at the queue, and nothing else does.
internal fn SharedQueue.take_back_stopped_runs(edit self) uses Clock, tasks {
  if @holders.take_news() {
    if @holders.notice_stops(@retry_after_panic, key => @queue.was_retried_or_forgotten(key)) {
      @changed.wake_all()
    }

    for run in @holders.remove_cleaned_up() { @end_run(run, :cut_short) }
  }

  for run in @holders.release_due() { @end_run(run, :cut_short) }
}

fn SharedQueue.end_run(edit self, run: Run<K, Kind>, take ending: Ending<Kind>) {
  now = Clock.monotonic()
  {
    match take ending {
      :answered(outcome) => @queue.finish(run, outcome, now)
      :crashed(message) => @queue.finish(run, :failed(message, []), now, @retry_after_panic)
      :cut_short => @queue.give_back(run, now)
    }
  } catch _ {
    panic("a pool finishes each run once")
  }

  @changed.wake_all()
}
