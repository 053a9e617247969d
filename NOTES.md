# Notes

## Open questions about the spec
None.

## Rules that must always hold
Retry now counts as a mark in all of these, except where rule 8 tells them apart. Forgetting a key
is the one exception to rules 2, 3, 5, 8 and 9. It ends what the queue owed that key, and the rules
apply again from its next mark.
1. A key is never held by two workers, and a run's cleanups count as holding it.
2. Marking a key during its run causes exactly one more run, however often it's marked. If the run
   fails, its retry is that run.
3. A parked key never misses an event that it asked for, even one that came during its run, just
   before it was parked.
4. Marking a key that's already ready adds no run, and doesn't cost it its place in line.
5. No key is lost or passed over. It stays until a worker finishes it, and ready keys are taken in
   the order in which they became ready.
6. A key isn't run before its delay is over, or while it's parked, unless it's marked or an event
   that it asked for is reported.
7. Every key is in exactly one place, and the queue's explanation names that place.
8. A failed key isn't run before its wait is over, however often it's marked, unless it's retried
   now or a kind that it named is reported.
9. A failed key is always run again, and never misses such an event or retry, even one that came
   during the run that failed.
10. A forgotten key isn't run again unless it's marked afterward, and then it starts with no
    failures.
11. Forgetting a key changes nothing for any other key, except that those behind it move up.
12. A wait to settle returns true only if the queue was settled at some moment during it, and never
    misses such a moment, whatever is marked afterward.
13. Keys that have left a queue don't fill memory. Its memory follows what it holds now, however its
    keys left, and not the most that it ever held.

## Other rules
These are the ones that neither SPEC.md nor README.md gives.

### Marks, delays and events
- If a key is marked during its run, and the worker then parks or delays it, the mark wins, and the
  parking or the delay is dropped. The answer still clears the key's failures.
- A key that's delayed or backing off is ready like any other from the moment that its wait ends,
  and the kinds that its failure named then do nothing more. A backoff has no jitter, and a delay of
  zero or less puts the key at the back of the line.
- The keys that one report wakes, parked or backing off, join the back of the line in the order that
  they began to wait. A report doesn't affect a key that's ready, delayed or idle, or a run that
  begins after it.
- Retry now during a run applies to that run alone.

### Reasons and explanations
- Retry now is explained as a mark. If a mark and an event both came during a run, the next run's
  reason is the mark. If the run failed, that's so only for retry now, since a plain mark ends no
  wait. Of several events, it's the first in the worker's list.
- After a run that was canceled, or whose whole pool was stopped, the reason is `delay_ended` unless
  the key was marked. If a key is forgotten and then marked during a run, the reason is
  `marked_during_run`, however that run ends.
- A running key's explanation lists the kinds that it has seen in the order of their latest reports.
  If it's forgotten, those are still listed but can't cause a run, and its failures and earlier
  marks are no longer shown.

### Pools
- A pool's run begins when it takes the key. If the pool is canceled just then, the key goes to the
  back of the line like any canceled run's, though the work was never called.
- A stopped pool's key is shown as running until another pool may take it. Its `retry_after_panic`
  counts from when the queue notices the stop, and its run keeps its memory until then. That's at
  once if a free worker or a wait to settle is waiting, and otherwise when a pool, a wait or an
  explanation next looks at the queue. If the key is forgotten, before or after the stop, a wait to
  settle waits for its cleanups even if the queue is closed.
- A closed queue still takes marks, retries and reports, and can't be opened again.

### Limits
- If a `Queue` is given a time that's earlier than its last, no key is lost. But a key that's marked
  with that time goes ahead of those marked before it, even if it was already ready. At a time
  before a key became ready, it isn't given out, and is shown as delayed, or as backing off if it's
  due at the end of such a wait. Pools read the clock themselves, and aren't affected.
- A run that never ends holds its key for good, even if that's forgotten.
- Events that no run needs any more are dropped within as many further reports or ends of runs as
  there are runs in progress.
- Work that forgets and marks its own key is always told of no failures. Nor is one counted for a
  run that panics after its pool's deadline, so a key that does so in each pool in turn never backs
  off.
- After a panic or a limit, the message only gives the kind of stop, such as "the work ran out of
  memory". The panic's own text and line are only in the log. A package can't read those unless its
  users trust it with all of their program's rights.
- A limit on the CPU time of whatever called `serve`, in total or between waits, stops the whole
  pool, and no run fails, since the queue can't tell which was to blame. A limit on memory or on
  each time slice fails just one run. For memory that's the run that asks for more, which may not be
  the one that holds the most.
- A pool's queue takes no other call during `explain_all`.
