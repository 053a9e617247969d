# Notes

## Open questions about the spec
- **Does a mark wake a key that's parked or delayed?** Here it does, at once. A mark says that the
  key has changed, so the worker's last answer may no longer hold.
- **What if a key is marked during its run, and the worker then parks or delays it?** The mark
  wins: the key is ready at once, and the parking or the delay is dropped. Keeping both would cause
  a second extra run.
- **Is an event about one key, or about all of them?** All of them: a report wakes every key that's
  parked on that kind. A kind can hold data, as in `disk_freed(node)`, to narrow that.
- **Should a `Queue` make up its own id?** Here it doesn't, since that takes a port such as Random,
  which every user would have to grant. So `finish` can't refuse a run from another queue with the
  same id, if its key, number and start time all match a run in progress. Rule 1 relies on callers
  to avoid that, or to give their queues different ids. Pools finish their own runs, and are safe.
  Making `id` required would force each caller to choose one, but would break `Queue.new()`.
- **What if a caller gives `Queue` a time that's earlier than its last?** Here it's believed. No key
  is lost, but a key that's marked with an old time goes ahead of those marked before it, even if it
  was already ready. A marked key is shown as delayed, and isn't given out, at a time before its
  mark. The queue could use the latest time that it has seen instead, but then one time that's far
  in the future would spoil all later delays. Pools read the clock themselves, and aren't affected.
- **Should a run have a time limit?** Here it doesn't. One that never ends holds its key for good,
  and the queue has to remember every kind that's reported from then on, to keep rule 3. It could
  cap those and rerun the key when in doubt, but that would bend rule 6.

## Rules that must always hold
1. A key is never held by two workers.
2. Marking a key during its run causes exactly one more run, however often it's marked.
3. A parked key never misses an event that it asked for, even one that came during its run, just
   before it was parked.
4. Marking a key that's already ready adds no run, and doesn't cost it its place in line.
5. No key is lost or passed over. It stays until a worker finishes it, and ready keys are taken in
   the order in which they became ready.
6. A key isn't run before its delay is over, or while it's parked, unless it's marked or an event
   that it asked for is reported.
7. Every key is in exactly one place, and the queue's explanation names that place.

## Other rules
- A key that was marked during its run joins the back of the line when that run ends. A delayed key
  counts as ready from the moment that its delay ends.
- A delay of zero or less puts the key at the back of the line.
- Events don't affect a key that's ready, delayed or idle, and one that came before a run began
  doesn't count for that run.
- A key that's parked on no kinds waits for a mark.
- If a mark and an event both came during a run, the next run's reason is the mark. Of several
  events, it's the first in the worker's list.
- A running key's explanation lists the kinds that it has seen in the order of their latest reports.
- A pool's run begins when it takes the key. If the pool is canceled just then, the key goes to the
  back of the line like any canceled run's, though the work was never called.
- In a pool, a run that follows a panic or a cancel has the reason `delay_ended`, unless the key was
  marked. A mark cuts the wait after a panic short, like any other delay.
- If a whole pool is stopped, as by a panic in the request that called `serve`, its keys are shown as
  running, even if they're marked, until the retry delay has passed and their runs' cleanups have
  ended. Then another pool may take them. The delay counts from when the queue notices the stop,
  which is at once if a free worker or `wait_until_settled` is waiting.
- A closed queue still takes marks and reports, and can't be opened again.
