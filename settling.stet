// Waiting for a shared queue to settle.
//
// A wait is true just if a settling has been noted since it began. The queue checks for one
// whenever a wait looks, and before every call that can add work, since a wait may not get to look
// first.
part of pool

// Waits until no key is running, ready, delayed or backing off, so that only a mark or an event
// could cause another run. Returns true if that was so at any moment of the wait, though the queue
// may be busy again by then. Otherwise returns false once the time runs out, the task is canceled,
// or the queue is closed with work that will never start.
pub fn wait_until_settled<K: Key + Copy + Owned, Kind: Key + Copy + Owned>(
  queue: port SharedQueue<K, Kind>,
  timeout: Duration = forever,
) -> Bool uses tasks {
  since = queue.begin_wait()
  relay = queue.changed_key().wake_one_at_end()  // As in `serve`.
  _ = queue.changed_key().wait_until(timeout, () => queue.progress(since) is not :busy)

  // A cancel ends the wait without a last look.
  has_settled = queue.progress(since) is :settled
  relay.cancel()
  has_settled
}

type Settlings {
  count: Int = 0,            // How many have been noted.
  is_awaited: Bool = false,  // Whether a wait has begun since the last of those.
}

internal type Progress = busy | settled | closed_with_work_left

// Returns the count that the wait has to see passed.
internal fn SharedQueue.begin_wait(edit self) -> Int {
  @settlings.is_awaited = true
  @settlings.count
}

internal fn SharedQueue.progress(edit self, since: Int) -> Progress uses Clock, tasks {
  @take_back_stopped_runs()
  @note_if_settled()
  if @settlings.count > since { return :settled }

  // A forgotten run that's cleaning up may be all that's left, and it needs no worker to end.
  may_settle = not @is_closed
    or @holders.any_working()
    or @holders.any_cleaning_up(key => @queue.was_forgotten_during_run(key))
  if may_settle { :busy } else { :closed_with_work_left }
}

// The queue is settled if its line is empty, and any run that it still has is over and leaves its
// key idle. Those are stopped runs, which this doesn't take back, since a mark or a report
// shouldn't start or end another key's `retry_after_panic`. There can be any number of them to look
// through, so it only looks if there's a wait to tell.
fn SharedQueue.note_if_settled(edit self) {
  if @settlings.is_awaited
      and @queue.next_due() is none
      and @holders.all_over(key => @queue.is_gone_after_run(key)) {
    @settlings = Settlings { count: @settlings.count + 1, is_awaited: false }
  }
}
