// Who has each of a shared queue's runs, so that the queue can take back those of a stopped pool.
//
// A run is `working` until its worker finishes it. If its whole pool is stopped first, as by a
// panic in the request that called `serve`, it keeps its key, even against a mark, through two more
// stages:
// 1. It's `held_back` for `retry_after_panic`, unless its key is forgotten or retried now.
// 2. It's `cleaning_up` for as long as its cleanups go on after that.
// The methods that end those stages return the runs that are then over, for the queue to give back.
import semaphore { Semaphore }
import tasks
import ../workqueue { Run }
import ./line { Line }
import ./tables { Table }

pub type Holders<K: Key + Copy + Owned, Kind: Key + Copy + Owned> {
  working: Table<Int, Holder<K, Kind>>,  // By the run's id.
  held_back: Line<K, Holder<K, Kind>>,
  cleaning_up: List<Holder<K, Kind>>,
  ends_seen: Int,  // What `tasks.end_wake_count` was when it was last read.
}

// The unit of work that has a run. Its `end_wake` comes once at a stop, and again after the
// cleanups.
//
// A stopped unit counts as ended before its cleanups have run, but it keeps a semaphore's permit
// until they have. So the work is done under a permit, which nobody else ever asks for. The
// runtime cleans up after a stopped pool's runs one at a time, and gives each permit back in its
// turn. Nothing tells us any sooner that a run has no cleanups, so its key waits for that too.
type Holder<K: Copy + Owned, Kind: Copy + Owned> {
  run: Run<K, Kind>,
  unit: tasks.UnitId,
  end_wake: tasks.EndWake,
  in_use: Semaphore,
}

fn Holder.is_over(self) -> Bool { @unit.has_ended() and @in_use.is_idle() }

pub fn Holders.new() -> Holders<K, Kind> {
  Holders {
    working: Table.new(),
    held_back: Line.new(),
    cleaning_up: [],
    ends_seen: tasks.end_wake_count(),
  }
}

// The caller's unit of work now has the run. If it's stopped, that wakes one waiter on `changed`.
pub fn Holders.add(edit self, take run: Run<K, Kind>, changed: tasks.Notify) {
  end_wake = changed.wake_one_at_end()
  @working.put(run.id, Holder {
    run,
    unit: tasks.current_unit(),
    end_wake,
    in_use: Semaphore.new(1),
  })
}

pub fn Holders.handle_permit(
  edit self,
  run_id: Int,
  request: semaphore.Request,
) -> semaphore.Response {
  edit holder = @working.get(run_id) else panic("a run in progress has a holder")
  holder.in_use.handle(request)
}

// For a run that its own worker finishes.
pub fn Holders.remove(edit self, run_id: Int) {
  holder = @working.remove(run_id) else panic("a run in progress has a holder")
  holder.end_wake.cancel()
}

// Whether a pool may have been stopped, or a cleanup may have ended, since this was last called.
pub fn Holders.take_news(edit self) -> Bool {
  ends = tasks.end_wake_count()
  replace(edit @ends_seen, ends) != ends
}

// Moves each run whose pool has been stopped to its next stage, and returns whether there were any.
pub fn Holders.notice_stops(
  edit self,
  retry_after_panic: Duration,
  is_excused: fn(K) -> Bool,
) -> Bool {
  var has_noticed = false
  for id in @working.map.keys() {
    if not @working.map[id].unit.has_ended() { continue }
    holder = @working.remove(id) else panic("it was just found")
    key = copy holder.run.key
    if is_excused(key) {
      @cleaning_up.push(holder)
    } else {
      @held_back.put(key, Clock.monotonic() + retry_after_panic, holder)
    }

    has_noticed = true
  }

  has_noticed
}

// Stops holding a key back before its time. Does nothing if it isn't held back.
pub fn Holders.release(edit self, key: K) -> Run<K, Kind>? {
  @wait_for_cleanups(try @held_back.remove(key))
}

// Stops holding back the keys whose time has come. It only reads the clock if any are held back.
pub fn Holders.release_due(edit self) -> List<Run<K, Kind>> {
  var over = List<Run<K, Kind>>()
  while not @held_back.places.is_empty()
      and @held_back.pop_due(Clock.monotonic()) is some((_, holder)) {
    if @wait_for_cleanups(holder) is some(run) { over.push(run) }
  }

  over
}

pub fn Holders.next_release(self) -> MonotonicTime? { @held_back.first_due() }

pub fn Holders.remove_cleaned_up(edit self) -> List<Run<K, Kind>> {
  var over = List<Run<K, Kind>>()
  for holder in take replace(edit @cleaning_up, []) {
    if @wait_for_cleanups(holder) is some(run) { over.push(run) }
  }

  over
}

// Keeps a stopped run as cleaning up, or returns it if its cleanups have ended.
fn Holders.wait_for_cleanups(edit self, take holder: Holder<K, Kind>) -> Run<K, Kind>? {
  if holder.in_use.is_idle() { return holder.run }
  @cleaning_up.push(holder)
  none
}

pub fn Holders.any_working(self) -> Bool { not @working.is_empty() }

pub fn Holders.any_cleaning_up(self, matches: fn(K) -> Bool) -> Bool {
  @cleaning_up.any(holder => matches(holder.run.key))
}

// Whether every run is over and its key matches, even if its stop has yet to be noticed.
pub fn Holders.all_over(self, matches: fn(K) -> Bool) -> Bool {
  @held_back.places.is_empty()
    and @working.map.all((_, holder) => holder.is_over() and matches(holder.run.key))
    and @cleaning_up.all(holder => holder.is_over() and matches(holder.run.key))
}
