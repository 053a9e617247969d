# Reviews

## 2027-01-07, at 6a20843
I added the package to a separate program, and ran that on the real runtime. I found two bugs, and
no way to break the spec's three promises, apart from the shared ids below.

### Bugs
**1. Forgotten keys fill memory, without limit, if a key that waited for the same kind is left.**
Each of 1,000 jobs parks 10,000 keys on a kind of its own, and then all but one are forgotten:
```stet
now = Clock.monotonic()
var queue = Queue<Int, Int>.new()
for job in 0..1000 {
  for i in 0..10_000 { queue.mark(job * 10_000 + i, now) }
  while queue.next(now) is some(run) { queue.finish(run, :park([job]), now) }
  for i in 1..10_000 { queue.forget(job * 10_000 + i) }
}
```
- Right answer: a few MB. The queue never has more than 11,000 keys, and ends with 1,000. The ticket
  says that "forgotten keys don't fill memory", and README.md suggests kinds that hold data.
- What it did: the process peaked at 499 MB, or about 50 bytes for every key that was forgotten.
  250 jobs took 125 MB, and 4,000 took 2 GB. If all of each job's keys are forgotten, it takes 13 MB
  or less, as it does if only the 1,000 that are left were ever marked.
- It's the same with `:failed("timeout", [job])` (504 MB), in a pool (416 MB), and if the keys are
  marked and answer `:done` instead of being forgotten (499 MB).

**2. A stopped pool's key waits for other runs' cleanups, even if it's forgotten.** This is minor.
Keys 0, 1 and 2 are marked, with the default settings, and a pool of three workers takes them. Each
run sleeps. Only key 2's run holds a value with a cleanup, which takes 3 s. A panic beside `serve`
stops the pool at 0.1 s, and all three keys are forgotten at 0.2 s.
- Right answer: keys 0 and 1 are idle from 0.2 s. README.md says that such a key waits "only for its
  run's cleanups", and so does NOTES.md. Theirs have none.
- What it did: at 1.2 s, all three were still shown as running. If the slow cleanup is key 0's
  instead, keys 1 and 2 are idle by then.
- With no forgetting and `retry_after_panic: 0s`, a live pool got keys 0 and 1 at 3.1 s, not 0.2 s.
- The waits add up. With 400 runs whose cleanups each sleep for 1 to 21 ms, the queue settled 4.7 s
  after the stop. With 5,000 of 1 to 251 ms, it hadn't after 99 s, where README.md says "about 1 s
  for 5,000 runs". Without this package, a stopped `tasks.workers` also takes the sum of its
  cleanups' times, so it may be the promise that has to change.

### For the owner to decide
I tried the gaps that README.md and NOTES.md name. These could hurt a user:
- **Queues share an id by default.** Two that gave out "a" with the same `now` took each other's
  run, and "a" then went to a second worker. Should `id` be required?
- **An old time jumps the line.** "a" was marked at 2 and "b" at 3. After "b" was marked again with
  the time 1, it was given out first.
- **A run that never ends holds its key for good, and forgetting doesn't free it.** A new thing of
  that name never ran, and 5 million different kinds that were reported meanwhile took 259 MB.
- **A limit on total CPU time around `serve` counts no failure,** so a key whose work spins stops
  the whole pool and never backs off. That's also so for `cpu: :between_waits(…)`, which NOTES.md
  doesn't name.
- **Taking back a large stopped pool's keys is slow,** even if its cleanups only sleep for 0 s. With
  no retry delay, it took 1 s for 5,000 runs, 4 s for 10,000 and 22 s for 20,000.

These two aren't named anywhere:
- **A limit on memory around `serve` can fail the wrong key.** With a limit of 32 MB, one run held
  30 MB. Two others that asked for 4 MB each got a failure and a 10 s wait, and the first got none.
- **`explain_all` copies the events for each running key.** With 500 runs that had seen 100,000
  kinds, it took 1.9 s and 1.3 GB. A pool's queue takes no other call in that time.

### What else I tried, and found right
- Both of README.md's examples. Keys and kinds that are optionals, records, tuples, lists, `()` or
  empty text, and a kind that's listed twice.
- Delays of `forever`, `-forever`, 0 and 1 µs, 70 failures with no longest wait, and waits to settle
  with a limit of zero or less.
- A bad key among good ones, whose run overflows the stack, aborts, or passes a limit on memory or
  on a time slice. Work that always answers `:later(0s)`, under a deadline.
- A stopped pool whose run's cleanup takes 7 s, or panics. The key was held until that ended.
- 100,000 workers, 20,000 runs that panic together, 2,000 waits to settle at once, and the order of
  200,000 marks that three cores made in turn.
