# Notes

## Open questions about the spec
None.

## Rules that must always hold
Retry now counts as a mark in all of these, except where rule 8 tells them apart. Forgetting a key
is the one exception to rules 2, 3, 5, 8 and 9. It ends what the queue owed that key, and the rules
apply again from its next mark.
1. A key is never held by two workers, and a run's cleanups count as holding it.
2. Marking a key during its run causes exactly one more run, however often it's marked. If the run
   fails, its retry is that run.
3. A parked key never misses an event that it asked for, even one that came during its run, just
   before it was parked.
4. Marking a key that's already ready adds no run, and doesn't cost it its place in line.
5. No key is lost or passed over. It stays until a worker finishes it, and ready keys are taken in
   the order in which they became ready.
6. A key isn't run before its delay is over, or while it's parked, unless it's marked or an event
   that it asked for is reported.
7. Every key is in exactly one place, and the queue's explanation names that place.
8. A failed key isn't run before its wait is over, however often it's marked, unless it's retried
   now or a kind that it named is reported.
9. A failed key is always run again, and never misses such an event or retry, even one that came
   during the run that failed.
10. A forgotten key isn't run again unless it's marked afterward, and then it starts with no
    failures.
11. Forgetting a key changes nothing for any other key, except that those behind it move up.
12. A wait to settle returns true only if the queue was settled at some moment during it, and never
    misses such a moment, whatever is marked afterward.
13. Keys that have left a queue don't fill memory. Its memory follows what it holds now, however its
    keys left, and not the most that it ever held.

## Other rules
### Marks, delays and events
- A mark wakes a parked or delayed key at once, since the worker's last answer may no longer hold.
- If a key is marked during its run, and the worker then parks or delays it, the mark wins. The key
  joins the back of the line when that run ends, and the parking or the delay is dropped.
- A delayed key counts as ready from the moment that its delay ends.
- A delay of zero or less puts the key at the back of the line.
- A report wakes every key that's waiting for its kind. A kind can hold data to narrow that.
- Events don't affect a key that's ready, delayed or idle, and one that came before a run began
  doesn't count for that run.
- A key that's parked on no kinds waits for a mark.
- If a mark and an event both came during a run, the next run's reason is the mark. If the run
  failed, that's so only for retry now, since a plain mark ends no wait. Of several events, it's the
  first in the worker's list.
- A running key's explanation lists the kinds that it has seen in the order of their latest reports.

### Failures
- The queue counts each key's failures in a row, and keeps the last message. Only forgetting, done,
  later and park clear those, and the answers do so even when a mark overrides them.
- A failed key waits from the end of its run: the first wait after one failure, and twice as long
  after each further one, up to the longest wait. There's no jitter, and no limit on failures.
- A first wait of zero or less is refused, and so is a longest wait below the first.
- Until its wait ends, a failed key counts as a delayed one for the next due time and for settling.
  From that moment it's ready like any other, and its kinds and its end time do nothing more.
- The keys that one report wakes, parked or backing off, join the back of the line in the order that
  they began to wait.
- Retry now during a run applies to that run alone, and is explained as a mark.

### Forgetting
- Forgetting drops a key's place in line, its delay, parking or backoff, its count and message, and
  its marks and retries so far. It does nothing to an idle key.
- A run in progress goes on, and is finished as usual. Its ending is ignored, whether that's an
  answer, a panic, a limit, a cancel or the stop of its whole pool.
- Until then the key isn't idle, since a worker still holds it. It's shown as running, with no
  failures and none of its earlier marks, and the queue isn't settled. The events that the run has
  seen are still listed, but can't cause a run.
- If the key is marked after the forgetting and before that run ends, it joins the back of the line
  at that end, with the reason `marked_during_run`. It doesn't back off, even if the run failed.
- A stopped pool's key has no retry delay if it's forgotten, before or after the stop. It's only
  held for the cleanups, as under Pools, and a wait to settle waits for those even if the queue is
  closed.
- A wait to settle returns as soon as a forgetting leaves nothing to wait for.

### Pools
- A pool's run begins when it takes the key. If the pool is canceled just then, the key goes to the
  back of the line like any canceled run's, though the work was never called. If the key is
  forgotten just then, the work is still called.
- A run that panics, or that a limit stops, is a failure with no kinds. Its wait is the longer of
  its backoff and the delay after a panic. Retry now ends all of that wait, and a mark ends none of
  it.
- A run that's canceled, whatever it answered and even if it panicked, or whose whole pool is
  stopped, leaves the count and the message as they were, and doesn't back off. The next run has the
  reason `delay_ended`, unless the key was marked.
- If a whole pool is stopped, as by a panic in the request that called `serve`, its keys are shown
  as running until the retry delay has passed and their runs' cleanups have ended. Then another pool
  may take them. The delay counts from when the queue notices the stop, which is at once if a free
  worker or `wait_until_settled` is waiting.
- A stopped pool's key is always held until its own run's cleanups have ended. It may be held until
  those of all the work that was stopped with it have, even if its run has none. They run one at a
  time, so their times add up.
- Retry now ends a stopped pool's key's retry delay, whether it's made after the stop or during the
  run that's stopped. The key is still held for the cleanups, and keeps its count and message. A
  plain mark ends no such delay.
- A closed queue still takes marks, retries, reports and forgettings, and can't be opened again.

### Limits
- A `Queue` doesn't make up its own id. So `finish` can't refuse a run from another queue with the
  same id, if its key, number and start time all match a run in progress. Rule 1 relies on callers
  to avoid that, or to give their queues different ids. Pools finish their own runs, and are safe.
- A `Queue` believes a time that's earlier than its last. No key is lost, but a key that's marked
  with an old time goes ahead of those marked before it, even if it was already ready. At a time
  before a key became ready, it isn't given out, and is shown as delayed, or as backing off if it's
  due at the end of such a wait. Pools read the clock themselves, and aren't affected.
- A run has no time limit. One that never ends holds its key for good, even if that's forgotten, and
  the queue remembers every kind that's reported from then on, to keep rules 3 and 9.
- Failing work never backs off if it causes a kind that it names, by rule 9, or if it forgets and
  marks its own key, by rule 10. In the second case it's always told of no failures.
- A pool's deadline cancels its runs. So a run that panics after that deadline counts no failure,
  and a key that does so in each pool in turn never backs off.
- Events that no run needs any more are dropped within as many further reports or ends of runs as
  there are runs in progress. A stopped pool's runs keep their memory until the queue notices the
  stop.
- After a panic or a limit, the message only gives the kind of stop, such as "the work panicked" or
  "the work ran out of memory". The panic's own text and line are only in the log. A package can't
  read those unless its users trust it with all of their program's rights.
- A run hasn't failed if it uses up a limit on the CPU time of whatever called `serve`, in total or
  between waits. That limit stops the whole pool, and the queue can't tell which run was to blame,
  so the keys come back as from any stopped pool. A limit on memory or on each time slice stops just
  the run, which is a failure.
- A limit on memory around `serve` fails the run that asks for more, which may not be the one that
  holds the most.
- The time to take back a stopped pool's keys grows with the square of their number, if their
  cleanups wait at all and outlast the retry delay.
- `explain_all` gives each running key its own copy of the kinds that it has seen. A pool's queue
  takes no other call in that time.
