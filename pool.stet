// A queue that tasks or cores share, and a pool of workers that serves it.
//
//     shared port Jobs = pool.SharedQueue<Text, Event>  // Write `locked` to share it between cores.
//
//     with Jobs = pool.new<Text, Event>() {
//       Jobs.mark("web")
//       pool.serve(Jobs, workers: 4, run => reconcile(run.key))
//     }

pub module

import semaphore { Semaphore }
import tasks
import ./inner/line { Line }
import ./inner/tables { Table }
import ./workqueue { Backoff, Outcome, Queue, Run, Status, default_backoff }

// Its methods are a Queue's, and read the clock themselves.
pub port type SharedQueue<K: Key + Copy + Owned, Kind: Key + Copy + Owned> {
  queue: Queue<K, Kind>,
  changed: tasks.Notify,  // Pools with a free worker wait on this, as `wait_until_settled` does.
  is_closed: Bool,
  holders: Table<Int, Holder<K, Kind>>,  // By the run's id.
  stopped: Table<K, Holder<K, Kind>>,    // Those that are waiting out their retry delay.
  retry_delays: Line<K, ()>,             // The same keys, by when that ends.
  cleaning_up: List<Holder<K, Kind>>,    // Stopped ones that only wait for their cleanups.
  retry_after_panic: Duration,
  ends_seen: Int,      // What `tasks.end_wake_count` was when the holders were last checked.
  settled_count: Int,  // How many settlings have been noted for the waits in progress.
  is_awaited: Bool,    // Whether a wait to settle has begun since the last of those.
}

// The unit of work that has a run. If its whole pool is stopped, as by a panic in the request
// that called `serve`, it can't finish the run, so the queue does.
//
// A stopped unit counts as ended before its cleanups have run, but it keeps a semaphore's permit
// until they have. So the work is done under a permit, which nobody else ever asks for. The
// runtime cleans up after a stopped pool's runs one at a time, and gives each permit back in its
// turn. Nothing tells us any sooner that a run has no cleanups, so its key waits for that too.
type Holder<K: Copy + Owned, Kind: Copy + Owned> {
  run: Run<K, Kind>,
  unit: tasks.UnitId,
  end_wake: tasks.EndWake,
  in_use: Semaphore,
}

pub type WorkerCount = Int where it >= 1

// A run that a panic or a limit stops is a failure with no kinds. Its key waits for its backoff or
// for `retry_after_panic`, whichever is longer.
pub fn new<K: Key + Copy + Owned, Kind: Key + Copy + Owned>(
  retry_after_panic: Duration = 10s,
  backoff: Backoff = default_backoff,
) -> SharedQueue<K, Kind> uses tasks {
  SharedQueue {
    queue: Queue.new(backoff: backoff),
    changed: tasks.Notify.new(),
    is_closed: false,
    holders: Table.new(),
    stopped: Table.new(),
    retry_delays: Line.new(),
    cleaning_up: [],
    retry_after_panic,
    ends_seen: tasks.end_wake_count(),
    settled_count: 0,
    is_awaited: false,
  }
}

pub fn SharedQueue.mark(edit self, take key: K) uses Clock, tasks {
  @note_if_settled()
  @queue.mark(key, Clock.monotonic())
  @changed.wake_all()
}

// It also ends the retry delay of a key whose pool was stopped, or is stopped during this run.
pub fn SharedQueue.retry_now(edit self, take key: K) uses Clock, tasks {
  @note_if_settled()
  @queue.retry_now(key, Clock.monotonic())
  @end_retry_delay(key)
  @changed.wake_all()
}

pub fn SharedQueue.forget(edit self, key: K) uses Clock, tasks {
  @queue.forget(key)
  @end_retry_delay(key)
  @changed.wake_all()
}

pub fn SharedQueue.report(edit self, kind: Kind) uses Clock, tasks {
  @note_if_settled()
  @queue.report(kind, Clock.monotonic())
  @changed.wake_all()
}

pub fn SharedQueue.explain(edit self, key: K) -> Status<Kind> uses Clock, tasks {
  @finish_stopped_runs()
  @queue.explain(key, Clock.monotonic())
}

pub fn SharedQueue.explain_all(edit self) -> List<(K, Status<Kind>)> uses Clock, tasks {
  @finish_stopped_runs()
  @queue.explain_all(Clock.monotonic())
}

// Starts no more runs, so that `serve` returns once those in progress have ended. The other keys
// stay in the queue, where `explain_all` lists them.
pub fn SharedQueue.close(edit self) uses tasks {
  @is_closed = true
  @changed.wake_all()
}

// Calls `work` on each key as it becomes ready, on at most `workers` keys at a time, until the
// queue is closed or the task is canceled. Several pools can serve one queue.
//
// If the task is canceled during a run, `work` may have done only part of its job. So its answer is
// set aside, and the key is ready again. A panic is logged, and fails only that run.
pub fn serve<K: Key + Copy + Owned, Kind: Key + Copy + Owned>(
  queue: port SharedQueue<K, Kind>,
  workers: WorkerCount,
  work: concurrent fn(Run<K, Kind>) -> Outcome<Kind>,
) uses tasks {
  // A stopped run wakes just one waiter. If that's one of this pool's, and the pool is stopped too
  // before it has looked, the wake has to be passed on.
  relay = queue.changed_key().wake_one_at_end()
  tasks.workers(
    max_tasks: workers,
    () => wait_for_run(queue),
    run => {
      // After a panic, an isolated call waits for the run's cleanups before it fails.
      ending: Ending<Kind> = semaphore.with_permit_from(
        request => queue.handle_permit(run.id, request),
        () => Ending<Kind>.answered(tasks.isolated(() => work(run))) catch stop {
          :crashed("{stop}")
        },
      ) catch tasks.CancelReason(_) {
        :cut_short
      }

      queue.finish(run, if tasks.is_canceled() { :cut_short } else { ending })
    },
  )

  // A pool that was too busy to wait may be the last to look, so it starts any retry delays.
  queue.finish_stopped_runs()
  relay.cancel()
}

// Waits until no key is running, ready, delayed or backing off, so that only a mark or an event
// could cause another run. Returns true if that was so at any moment of the wait, though the queue
// may be busy again by then. Otherwise returns false once the time runs out, the task is canceled,
// or the queue is closed with work that will never start.
pub fn wait_until_settled<K: Key + Copy + Owned, Kind: Key + Copy + Owned>(
  queue: port SharedQueue<K, Kind>,
  timeout: Duration = forever,
) -> Bool uses tasks {
  since = queue.begin_wait()
  relay = queue.changed_key().wake_one_at_end()  // As in `serve`.
  _ = queue.changed_key().wait_until(timeout, () => queue.progress(since) is not :busy)

  // A cancel ends the wait without a last look.
  has_settled = queue.progress(since) is :settled
  relay.cancel()
  has_settled
}

fn wait_for_run<K: Key + Copy + Owned, Kind: Key + Copy + Owned>(
  queue: port SharedQueue<K, Kind>,
) -> tasks.Next<Run<K, Kind>> {
  changed = queue.changed_key()
  while tasks.may_wait() {
    // The watch begins first, so a change that comes after `start` has looked isn't missed.
    offer = changed.watch(watch => {
      answer = queue.start()
      if answer is :wait(time) { _ = watch.wait(time) }
      answer
    })

    match offer {
      :run(run) => return :ok(run)
      :wait(_) => {}
      :closed => break
    }
  }

  // The last wait may have used up a stopped run's wake, just before a cancel. This can't be left
  // until `serve` returns, since the pool's other runs may take any time to end.
  queue.finish_stopped_runs()
  :done
}

// `wait` says how long it is until a key is ready, if nothing else changes.
internal type Offer<K: Copy + Owned, Kind: Copy + Owned> =
  | run(Run<K, Kind>)
  | wait(Duration)
  | closed

// A run has crashed if a panic or a limit stopped just that run, and the text says which. It's cut
// short if it's canceled, or if its whole pool is stopped.
internal type Ending<Kind: Copy + Owned> = answered(Outcome<Kind>) | crashed(Text) | cut_short

internal type Progress = busy | settled | closed_with_work_left

// `since` is what `begin_wait` returned.
internal fn SharedQueue.progress(edit self, since: Int) -> Progress uses Clock, tasks {
  @finish_stopped_runs()
  if @settled_count > since or @is_settled() { return :settled }
  if not @is_closed or not @holders.is_empty() { return :busy }

  // A forgotten run that's cleaning up may be all that's left, and it needs no worker to end.
  if @cleaning_up.any(holder => @queue.was_forgotten_during_run(holder.run.key)) { return :busy }
  :closed_with_work_left
}

internal fn SharedQueue.begin_wait(edit self) -> Int {
  @is_awaited = true
  @settled_count
}

// Every call that can add work begins with this, since a wait may not get to look before it does.
// With no wait to take them back, there could be any number of stopped runs to look through.
fn SharedQueue.note_if_settled(edit self) {
  if not @is_awaited or not @is_settled() { return }
  @settled_count += 1
  @is_awaited = false
}

// A stopped run may be over before the queue has taken it back. This allows for that without taking
// any back, since a mark or a report shouldn't start or end another key's retry delay.
fn SharedQueue.is_settled(self) -> Bool {
  @queue.next_due() is none
    and @stopped.is_empty()
    and @holders.map.all((_, holder) => @leaves_nothing(holder))
    and @cleaning_up.all(holder => @leaves_nothing(holder))
}

fn SharedQueue.leaves_nothing(self, holder: Holder<K, Kind>) -> Bool {
  holder.unit.has_ended() and holder.in_use.is_idle() and @queue.is_gone_after_run(holder.run.key)
}

internal fn SharedQueue.changed_key(self) -> tasks.Notify { @changed }

internal fn SharedQueue.start(edit self) -> Offer<K, Kind> uses Clock, tasks {
  @finish_stopped_runs()
  if @is_closed { return :closed }
  now = Clock.monotonic()
  if @queue.next(now) is some(run) {
    end_wake = @changed.wake_one_at_end()
    @holders.put(run.id, Holder {
      run,
      unit: tasks.current_unit(),
      end_wake,
      in_use: Semaphore.new(1),
    })

    return :run(run)
  }

  key_due = @queue.next_due() else (now + forever)
  :wait((if @retry_delays.first_due() is some(due) { min(due, key_due) } else { key_due }) - now)
}

internal fn SharedQueue.handle_permit(
  edit self,
  run_id: Int,
  request: semaphore.Request,
) -> semaphore.Response uses tasks {
  edit holder = @holders.get(run_id) else panic("a run in progress has a holder")
  holder.in_use.handle(request)
}

internal fn SharedQueue.finish(edit self, run: Run<K, Kind>, take ending: Ending<Kind>)
    uses Clock, tasks {
  holder = @holders.remove(run.id) else panic("a run in progress has a holder")
  holder.end_wake.cancel()
  @end_run(run, ending)
}

// Takes back the keys of pools that were stopped. Such a run keeps its key, even against a mark,
// until the retry delay has passed and its cleanups have ended. A key that's forgotten or retried
// now has no such delay. The run's `end_wake` comes once at the stop, and again after those
// cleanups.
internal fn SharedQueue.finish_stopped_runs(edit self) uses Clock, tasks {
  ends = tasks.end_wake_count()
  if ends != @ends_seen {
    @ends_seen = ends
    for id in @holders.map.keys() {
      if not @holders.map[id].unit.has_ended() { continue }
      holder = @holders.remove(id) else panic("it was just found")
      key = holder.run.key
      if @queue.was_retried_or_forgotten(key) {
        @cleaning_up.push(holder)
      } else {
        @retry_delays.put(key, Clock.monotonic() + @retry_after_panic, ())
        @stopped.put(key, holder)
      }

      @changed.wake_all()
    }

    for holder in take replace(edit @cleaning_up, []) { @finish_once_cleaned_up(holder) }
  }

  while not @stopped.is_empty() and @retry_delays.pop_due(Clock.monotonic()) is some((key, _)) {
    if not @stopped.has(key) { panic("a key with a retry delay was stopped") }
    @end_retry_delay(key)
  }
}

// Does nothing if the key isn't waiting out a retry delay.
fn SharedQueue.end_retry_delay(edit self, key: K) {
  holder = @stopped.remove(key) else return
  @retry_delays.remove(key)
  @finish_once_cleaned_up(holder)
}

fn SharedQueue.finish_once_cleaned_up(edit self, take holder: Holder<K, Kind>) {
  if holder.in_use.is_idle() { @end_run(holder.run, :cut_short) } else { @cleaning_up.push(holder) }
}

fn SharedQueue.end_run(edit self, run: Run<K, Kind>, take ending: Ending<Kind>) {
  now = Clock.monotonic()
  {
    match take ending {
      :answered(outcome) => @queue.finish(run, outcome, now)
      :crashed(message) => @queue.finish(run, :failed(message, []), now, @retry_after_panic)
      :cut_short => @queue.give_back(run, now)
    }
  } catch _ {
    panic("a pool finishes each run once")
  }

  @changed.wake_all()
}
