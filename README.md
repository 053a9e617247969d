# workqueue
This is a work queue for programs that keep things in a desired state, such as services that should
be running or backups that should be up to date. Each thing has a *key*, which you *mark* whenever
the thing needs attention. Workers take the keys in turn, and one turn of one key is called a *run*.

The queue merges repeated marks, and never gives a key to two workers at once. If a key is marked
during its own run, it runs once more. A worker that's blocked can *park* its key until some kind of
event is reported, and that event isn't missed even if it came just before the parking. The queue
also backs off from keys that keep failing, and can say where every key is waiting. It's all kept in
memory, so mark every key when your program starts.

## Getting started
Add the package to your program with `stet add PATH/TO/THIS/FOLDER acme/workqueue`. To use its pool
of workers, as this example does, also write `may use Clock, tasks` below its entry in package.stet.

In this program, a backup can't be made until someone has freed space on the disk.
```stet
import acme/workqueue { Outcome }
import acme/workqueue/pool
import tasks

type Event = disk_freed | network_up

shared port Jobs = pool.SharedQueue<Text, Event>  // Write `locked` to share it between cores.
shared port Storage = Space { is_full, free }     // This stands for the outside world.

type Space { has_room: Bool = false }

fn Space.is_full(self) -> Bool { not @has_room }

fn Space.free(edit self) { @has_room = true }

// A real one would compare the thing with what it should be, and mend it.
fn reconcile(name: Str) -> Outcome<Event> {
  if name == "backup" and Storage.is_full() { return :park([:disk_freed]) }
  Console.print("{name} is up to date")
  :done
}

fn operate() {
  for name in ["web", "backup", "web"] { Jobs.mark(name) }
  _ = pool.wait_until_settled(Jobs)
  if Jobs.explain("backup") is :parked(parked) {
    Console.print("backup is waiting for {parked.kinds}")
  }

  Storage.free()
  Jobs.report(:disk_freed)
  _ = pool.wait_until_settled(Jobs)
  Jobs.close()
}

fn main() {
  with Jobs = pool.new<Text, Event>(), Storage = Space {} {
    _ = tasks.all(operate, () => pool.serve(Jobs, workers: 4, run => reconcile(run.key)))
  }
}
```
It prints the following. The two marks of "web" cause just one run.
```text
web is up to date
backup is waiting for [disk_freed]
backup is up to date
```
demo/main.stet is a longer program, in which services wait for each other.

## Ordinary use
`pool.serve` calls your work on each key that's ready, and the work's answer decides when that key
runs again.

| A worker's answer | The key runs again |
|-|-|
| `:done` | when it's marked |
| `:later(30s)` | after that long, or when it's marked |
| `:park([:disk_freed])` | when any of those kinds is reported, or when it's marked. If one was reported during this run, that's at once. With no kinds, only a mark wakes it |
| `:failed("timeout", [])` | after a wait that's called its *backoff*, or when you call `retry_now`. A mark doesn't shorten the wait |
| `:failed("timeout", [:network_up])` | the same, or when any of those kinds is reported, as for `:park` |

**Change the world first, and then mark or report.** A run that begins after your call is expected
to see the change for itself.

Keys and kinds can be any type that can be a Map's key. A kind can hold data, as in
`came_up("database")`, to wake only the keys that care. Parking has no time limit, so if events can
get lost on their way to you, park on a `tick` kind as well, and report that every few minutes.

`run.reason` says why a key is running. `explain(key)` returns `:idle`, `:ready`, `:running`,
`:delayed`, `:backing_off` or `:parked` with the details, and prints as words. `explain_all()` lists
every key that isn't idle.

The queue is *settled* when no key is running, ready, delayed or backing off. `wait_until_settled`
returns true as soon as that has been so at any moment since the wait began. **The queue may be busy
again by then,** if anyone else marks, retries or reports. The wait returns false if its `timeout`
passes, if its task is canceled, or if the queue is closed with work that will never start.

`close()` lets the runs in progress end, and starts no more, so `serve` then returns.

### When work fails
A run fails when its work answers `:failed`, with a message that says what went wrong. These rules
are the same in a pool and in a loop of your own.
- A failed key waits 1 s from the end of its run, and twice as long after each further failure in a
  row, up to 5 minutes. Any other answer clears the count.
- To change the waits, pass `backoff: Backoff(first: 100ms, longest: 1m)` to `pool.new` or
  `Queue.new`. `Backoff(…)` fails if `first` is zero or less, or if `longest` is below it.
- The queue never gives up, and isn't settled while a key is backing off. `run.failure_count` is the
  count so far, so a worker can give up by answering `:done` or `:park([])`.
- Once you've mended the cause, call `retry_now` on the key. It's a mark that also ends the wait,
  even if it's made during the run that fails. The count stays, as it does after an event.
- **Failing work never backs off if it causes a kind that it names, or forgets and marks its own
  key.** It runs again at once, as fast as it can fail. So don't name "object changed" in work that
  writes its error to that object, and take care with work that deletes its object and remakes it.
- An explanation gives the count and the last message, as in
  `backing off for another 2s, or until network_up; 2 failures, most recently "timeout"`.

### When a thing is gone
When a thing is deleted, call `forget(key)`, on a pool's queue or on a `Queue`. It works wherever
the key is, and after `close()`. The rules above for when a key runs give way to it.
- It drops the key's place in line, its delay, parking or backoff, its failures, and the marks and
  retries that were made so far. The key is idle, and a later mark starts it afresh.
- **It doesn't interrupt a run, or wait for one.** So your work has to cope with a thing that's
  gone, and a pool that has just taken the key still calls it. Finish such a run as usual. However
  it ends, its ending is ignored.
- Until that run ends, the key is shown as running and the queue isn't settled. If you mark it again
  in that time, it runs once the old run has ended, with no failures.

### In a loop of your own
You don't have to use the pool. `Queue` is a plain value that needs no permissions, since you tell
it the time.
```stet
import acme/workqueue { Queue }

fn main() {
  now = Clock.monotonic()
  var queue = Queue<Text, Text>.new()
  queue.mark("backup", now)

  run = queue.next(now) else return
  queue.report("disk freed", now)  // This comes just before the key is parked.
  queue.finish(run, :park(["disk freed"]), now)

  Console.print("{queue.explain("backup", now)}")
}
```
It prints this.
```text
ready for 0s with 0 keys ahead, because disk freed was reported during its last run
```
Give every run back to the queue that it came from, even if your work fails, since its key is held
until then. When `next` returns none, sleep until `next_due()` or your next mark, retry or report.
Don't give a time that's earlier than the last, since those times decide the order of the line.
To have one failure wait longer, as a pool does after a panic, pass `min_backoff` to `finish`.

**If you have several queues of one type, give each its own id,** as in `.new(id: 2)`. Then `finish`
refuses the others' runs. Queues that share an id, as copies do and as all do by default, can only
tell their runs apart by key, number and start time. If all three match, a run that's given to the
wrong queue ends that queue's own run, and its key can go to a second worker.

## When a pool's work is interrupted
A run can end without an answer in three ways. In each, its key doesn't run again until the run's
cleanups have ended. A *cleanup* is the code that Stet runs when a value is dropped, such as closing
a connection that the work had open. It runs even if the work was stopped, and it can take time.

One setting, `retry_after_panic`, says how long a key waits after a panic. It's 10 s unless you pass
it to `pool.new`. The cleanups are waited for anyway, so it can be as short as you like.

1. **The run panics, or a limit such as one on memory stops it.** That's a failure with no kinds,
   and a message such as "the work panicked". The key waits for its backoff or for
   `retry_after_panic`, whichever is longer. As after any failure, `retry_now` ends all of that
   wait, and a mark ends none of it.
2. **The run is canceled,** as by a deadline on its pool. The key goes back in line with its
   failures unchanged, whatever the run answered and even if it then panicked.
3. **The whole pool is stopped,** as by a panic in the request that called `serve`. Several pools
   can serve one queue, and another gets the stopped pool's keys after `retry_after_panic`, with
   their failures unchanged. A key skips that wait if it's retried now or forgotten, even during the
   run that's stopped, but not if it's only marked. It still waits for the cleanups.

**A stopped pool's key may also wait for the other runs' cleanups, and their times add up,** even if
its own run has none. Stet runs the cleanups of everything that one panic or limit stops one at a
time, including any work beside the pool, and the queue can't tell that a run is over until its
turn. So 400 cleanups of 10 ms can hold a key for 4 s.

## Speed and limits
With a million keys in the queue, marking, taking, finishing, waking or forgetting one takes a
microsecond or two. A pool adds about 5 µs to a run. A queue's memory follows what it holds now, and
not the most that it ever held. Its tables shrink as keys leave, so those times are averages, and
the odd call moves a whole table. Four things can cost more:
- The queue remembers each different kind that's reported until the runs in progress have ended, at
  about 50 MB for a million small ones. So if your kinds hold data, put a time limit on your work.
- `explain_all` copies those kinds for each running key. With 500 runs that have seen 100,000 kinds,
  that's about 2 s and over 1 GB.
- If a pool is stopped with thousands of runs whose cleanups outlast `retry_after_panic`, the time
  to take their keys back grows with the square of their number. It's about 1 s for 5,000 runs, and
  15 s for 20,000. For keys that are forgotten or retried now, that's any cleanup that waits. The
  cleanups' own times come on top of that.
- Reports can be slow after a wait to settle has given up, if a large pool is then stopped and
  nothing notices. With 5,000 stopped runs, and all but the last of their keys forgotten, 10,000
  reports take about 2 s. They take 1 ms once any pool, wait or explanation has looked at the queue.

NOTES.md has the rules that must always hold, and the finer points that are left out here.

## What's proved
The proofs are about `Queue`, and not `pool`. They're for Text keys and one sample type of kinds.
Other types run the same code, but the proofs aren't repeated for them. They cover the calls that
return, and don't rule out a panic, or say how much time or memory a call takes. Below, retry now
counts as a mark, except where it's named.

These hold whatever other calls are made in between, even with times that go backward (proved.stet):
- Until a run is finished, `next` never gives out its key, even if that's forgotten and marked
  again. No other run can finish it, unless that has the same queue id, key, number and start time.
  A run can't be finished twice, or in a queue with another id.
- A forgotten key isn't given out until it's marked, and is idle once no run holds it. Its next run
  is told of no failures.
- A forgotten key that's marked joins the back of the line. If its old run is still going, it joins
  when that's finished, whatever the answer, unless it has been forgotten again.

So do these, for as long as the key itself isn't forgotten:
- A key that's marked during its run is ready when that run is finished, unless the run failed. If
  the next run isn't marked and answers `:done`, the key isn't run until it's marked.
- A parked key stays parked, on just the kinds that its worker gave, until it's marked or one of
  them is reported.
- A delayed key that isn't marked stays due at the end of its delay, and isn't given out earlier.
- A failed key isn't given out before its wait is over, however often it's marked, unless it's
  retried now or a kind that it named is reported.
- A parked or failed key never misses a kind that it named, and a failed key never misses a retry.
  If that came during its run, the key is ready when the run is finished. If it comes later, the key
  is then ready, unless it has run again already. Where times go backward, it may only be ready from
  the latest time that any call gave.
- A failed key is ready by the end of the longest wait, or of `min_backoff` if that's longer, and
  its next run is told of one more failure than it had.
- A ready key stays ready until it's given out.
- A ready key keeps its place, as long as no call gives a time from before it became ready. Only the
  keys that were ahead of it are given out first, each at most once.

These hold for each single call, on any queue (workqueue.stet and waits.stet):
- `next` gives out a key whenever one is ready, and it's the one that has been ready the longest.
  `next_due` is the earliest time at which it has one.
- A mark makes an idle, delayed or parked key ready at once. Marking a key that's ready changes
  nothing for any key, and nor does a plain mark on one that's backing off.
- A key that joins the line goes behind those that were due by the same time, even at the same
  instant.
- A failure adds one to its key's count, and keeps its message, unless the key was forgotten during
  that run. Any other answer clears both, as `forget` does, and no other call changes them.
- The wait after a failure is the first wait, doubled for each earlier failure in the count, up to
  the longest. If `finish` is given a longer `min_backoff`, the wait is that instead.
- `Backoff(…)` fails if `first` is zero or less, or if `longest` is below it, and in no other case.
- `forget` changes nothing for any other key: not its time and order in line, its parking, its run
  or its failures. Nor does it change anything for a key that's idle.
- A `finish` that's refused changes nothing, and a run that's in progress is never refused.
- A key is in only one place, and `explain` names that place. These details of it are right too:
  - for a running key, the kinds reported during that run, and whether it's marked to run again
  - for a parked key, its kinds, and for one that's backing off, its kinds and the time left
  - for a key that's ready, running or backing off, its count of failures and the last message

## What's only tested
- A run's reason, the other details of an explanation, `explain_all`, and the order among the keys
  that one report wakes. These are compared with a plain model.
- That old events, old kinds and keys that have left don't fill memory, and that the calls stay
  quick with a million keys.
- All of `pool`: waiting, closing, canceling, forgetting, counting panics and limits as failures,
  recovering from stopped pools, and holding a key until its run's cleanups have ended. Several
  pools and callers are run against each other in many simulated orders, on tasks and on cores,
  while runs fail, keys are forgotten and some pools are stopped or canceled. test/stops.stet also
  stops pools on the real runtime.

## What's checked as it runs
That the queue's indexes agree with each other, and that a pool finishes each run once. A bug there
would panic.

## Working on the package
| Where | What's there |
|-|-|
| workqueue.stet | `Queue`, with its explanations in status.stet, its backoff in waits.stet, and the terms of its claims in terms.stet |
| pool.stet | The shared queue and its workers, with the wait to settle in settling.stet |
| inner/ | The private types that those are built from |
| proved.stet | The laws about many calls, grouped under the numbers of the rules in NOTES.md |
| tests/, and .tests files beside the code | The tests, which `stet test` runs in simulated time |
| test/ | Programs that check speed, memory and stopped pools on the real runtime. `stet test --scripts` runs them, and only looks in a folder of that name |
