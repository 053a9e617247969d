# Reviews

## 2027-01-07, at 6a20843
I added the package to a separate program, and ran that on the real runtime. I found two bugs, and
no way to break the spec's three promises, apart from the shared ids below.

### Bugs
**1. Forgotten keys fill memory, without limit, if a key that waited for the same kind is left.**
Each of 1,000 jobs parks 10,000 keys on a kind of its own, and then all but one are forgotten:
```stet
now = Clock.monotonic()
var queue = Queue<Int, Int>.new()
for job in 0..1000 {
  for i in 0..10_000 { queue.mark(job * 10_000 + i, now) }
  while queue.next(now) is some(run) { queue.finish(run, :park([job]), now) }
  for i in 1..10_000 { queue.forget(job * 10_000 + i) }
}
```
- Right answer: a few MB. The queue never has more than 11,000 keys, and ends with 1,000. The ticket
  says that "forgotten keys don't fill memory", and README.md suggests kinds that hold data.
- What it did: the process peaked at 499 MB, or about 50 bytes for every key that was forgotten.
  250 jobs took 125 MB, and 4,000 took 2 GB. If all of each job's keys are forgotten, it takes 13 MB
  or less, as it does if only the 1,000 that are left were ever marked.
- It's the same with `:failed("timeout", [job])` (504 MB), in a pool (416 MB), and if the keys are
  marked and answer `:done` instead of being forgotten (499 MB).

**2. A stopped pool's key waits for other runs' cleanups, even if it's forgotten.** This is minor.
Keys 0, 1 and 2 are marked, with the default settings, and a pool of three workers takes them. Each
run sleeps. Only key 2's run holds a value with a cleanup, which takes 3 s. A panic beside `serve`
stops the pool at 0.1 s, and all three keys are forgotten at 0.2 s.
- Right answer: keys 0 and 1 are idle from 0.2 s. README.md says that such a key waits "only for its
  run's cleanups", and so does NOTES.md. Theirs have none.
- What it did: at 1.2 s, all three were still shown as running. If the slow cleanup is key 0's
  instead, keys 1 and 2 are idle by then.
- With no forgetting and `retry_after_panic: 0s`, a live pool got keys 0 and 1 at 3.1 s, not 0.2 s.
- The waits add up. With 400 runs whose cleanups each sleep for 1 to 21 ms, the queue settled 4.7 s
  after the stop. With 5,000 of 1 to 251 ms, it hadn't after 99 s, where README.md says "about 1 s
  for 5,000 runs". Without this package, a stopped `tasks.workers` also takes the sum of its
  cleanups' times, so it may be the promise that has to change.

### For the owner to decide
I tried the gaps that README.md and NOTES.md name. These could hurt a user:
- **Queues share an id by default.** Two that gave out "a" with the same `now` took each other's
  run, and "a" then went to a second worker. Should `id` be required?
- **An old time jumps the line.** "a" was marked at 2 and "b" at 3. After "b" was marked again with
  the time 1, it was given out first.
- **A run that never ends holds its key for good, and forgetting doesn't free it.** A new thing of
  that name never ran, and 5 million different kinds that were reported meanwhile took 259 MB.
- **A limit on total CPU time around `serve` counts no failure,** so a key whose work spins stops
  the whole pool and never backs off. That's also so for `cpu: :between_waits(…)`, which NOTES.md
  doesn't name.
- **Taking back a large stopped pool's keys is slow,** even if its cleanups only sleep for 0 s. With
  no retry delay, it took 1 s for 5,000 runs, 4 s for 10,000 and 22 s for 20,000.

These two aren't named anywhere:
- **A limit on memory around `serve` can fail the wrong key.** With a limit of 32 MB, one run held
  30 MB. Two others that asked for 4 MB each got a failure and a 10 s wait, and the first got none.
- **`explain_all` copies the events for each running key.** With 500 runs that had seen 100,000
  kinds, it took 1.9 s and 1.3 GB. A pool's queue takes no other call in that time.

### What else I tried, and found right
- Both of README.md's examples. Keys and kinds that are optionals, records, tuples, lists, `()` or
  empty text, and a kind that's listed twice.
- Delays of `forever`, `-forever`, 0 and 1 µs, 70 failures with no longest wait, and waits to settle
  with a limit of zero or less.
- A bad key among good ones, whose run overflows the stack, aborts, or passes a limit on memory or
  on a time slice. Work that always answers `:later(0s)`, under a deadline.
- A stopped pool whose run's cleanup takes 7 s, or panics. The key was held until that ended.
- 100,000 workers, 20,000 runs that panic together, 2,000 waits to settle at once, and the order of
  200,000 marks that three cores made in turn.

## 2027-01-07, at 27882d4
A second look at the same code, from a separate program, where the review above didn't go. I found
two more bugs, and no way to break the spec's three promises. I didn't check what's called proved.

### Bugs
**1. A wait to settle can miss the settling, if another caller marks a key straight afterward.**
In a pool with the default settings, the work for "a" and "b" always fails at once. "a" is marked at
0. Two tasks then call `wait_until_settled(Jobs, 3s)`, 1 ms apart, and the first marks "b" as soon
as its wait returns. "a" is forgotten at 0.5 s.
- Right answer: both waits return true at 0.5 s. The ticket and NOTES.md say that a wait "returns as
  soon as a forgetting leaves nothing to wait for".
- What it did: the first returned true at 0.5 s, and the second returned false at 3 s, every time.
- One wait is enough, if the task that forgets "a" marks "b" in its next line. It returned false at
  3 s. With a sleep of 1 ms between those two calls, it returned true at 0.5 s.
- It doesn't need a forgetting. One task waited to settle and then marked a key, over and over, and
  each run took 10 ms. It got true 345 times in 3.5 s. A second task's one wait, with a limit of 3 s
  in that same time, returned false.
- If a wait should only return true while the queue is still settled, then the docs have to say so,
  and that one caller can keep another waiting.

**2. A queue keeps most of its keys' memory after every one of them is forgotten.** This isn't the
bug above about kinds, since no key is left and nothing was parked. A program has a queue for each
of 400 tenants, and each in turn has a burst of keys that are then deleted:
```stet
now = Clock.monotonic()
var queues = List<Queue<Int, Int>>()
for id in 0..400 {
  var queue = Queue<Int, Int>.new(id: id)
  for key in 0..100_000 { queue.mark(key, now) }
  for key in 0..100_000 { queue.forget(key) }
  queues.push(queue)
}
```
- Right answer: about one burst's memory, which is under 15 MB. There are never more than 100,000
  keys, and none at the end. The ticket says that "forgotten keys don't fill memory".
- What it did: the process still held 2.3 GB at the end. With 100 tenants it held 575 MB, or 2 MB if
  each emptied queue was replaced by a new one.
- If each key first answers `:failed("x", [key])`, 100 tenants hold 2.6 GB. Keys that answer `:done`
  leave as much behind as those that are forgotten while ready.
- With one queue it's minor, as it didn't pass that queue's peak. A million forgotten keys left 58
  MB of 84 MB, and a million failed ones left 257 MB of 397 MB.

### For the owner to decide
These follow the rules in NOTES.md, and could hurt a user:
- **A failing key can still run in a tight loop.** Work that reported a kind and then failed naming
  it ran 577,852 times in 1 s. So a worker that writes its error to an object, and names "object
  changed" as a cure, never backs off. Work that forgets and marks its own key, as when it deletes
  its object and makes it again, and then fails, ran as fast and was always told of 0 failures.
- **A run that panics after its pool's deadline counts no failure.** Nine pools in turn had 20 ms
  each, and one key's work computed for 30 ms and then panicked. Each pool ran it, and told it of 0
  failures. So it never backs off, and its worker can't give up by the count.
- **Retry now doesn't free a stopped pool's key.** With `retry_after_panic: forever`, which you
  might use to set aside work that panics, a healthy key whose pool was stopped stayed "running,
  marked to run again" after `retry_now`, and a live pool didn't get it.

### What else I tried, and found right
- 106,000 random rounds on four real cores, with 1.9 million runs, mixing marks, reports, retries,
  forgettings, panics, slow cleanups, deadlines and stopped pools. No key had two holders, no change
  was lost, and every round settled.
- Work that holds a cleanup in a child task, in nested `isolated` calls or in a pool of its own,
  under six kinds of panic, stop and cancel. Work that runs a child process, when its pool is
  stopped or canceled. The next run never overlapped it.
- Pools in an HTTP server on three cores, with 32,000 marks, callers that hung up during `serve` or
  a wait, and SIGTERM during a run.
- Delays, parking, panics and a stopped pool in a program built as JavaScript, against a native one.
- A stop while other waiters' cores were busy, a run that passes the process's memory limit, and
  work that calls `cancel_siblings`. A pool with 64 workers doesn't hoard keys from other cores.
- Keys and kinds that hold Frozen, Box, Decimal and recursive values, from callers that then panic.
  A million keys with long common prefixes, or with 42 low bits of zero.
- 3 million runs with a wait for each, in level memory. 1,000 pools on one queue, 100,000 waits at
  once, and idle pools with delays past 2^32 ms, which don't spin.
- A user can't forge a `Run` or a `Backoff`, or call the pool's inner steps. `stet release` and
  `stet prove deps` pass in a program that's README.md's first example.
