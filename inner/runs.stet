// The keys that workers hold, and what has happened to each since its run began.
//
// An event is stored once, and not for each run, so a report costs the same however many workers
// there are.
import ./events { EventLog }
import ./tables { Table }

// The strongest mark that a key has had during its run. A retry is a mark that also skips the wait
// if the run fails.
pub type Mark = unmarked | plain | retry

// The run hears the report that's numbered `first_report`, and all those after it. `is_forgotten`
// says that the run's ending is to be ignored, and then only later marks are noted.
pub data Hold { id: Int, since: MonotonicTime, first_report: Int, mark: Mark, is_forgotten: Bool }

pub fn Hold.is_marked(self) -> Bool { @mark is not :unmarked }

pub type Runs<K: Key + Copy + Owned, Kind: Key + Copy + Owned> {
  pub readonly holds: Table<K, Hold>,
  pub readonly next_id: Int,
  events: EventLog<Kind>,
  unswept: Int,  // How many reports and ends of runs there have been since the last sweep.
}
  claim every _, hold in @holds.map {
    hold.id < @next_id and hold.first_report <= @events.next_report
  }

// Whether a key's run is the same one as before, with the same marks and events.
pub spec fn Runs.keeps(self, before: Runs<K, Kind>, key: K) -> Bool {
  @holds.get(key) == before.holds.get(key)
    and every kind: Kind { @has_heard(key, kind) == before.has_heard(key, kind) }
}

pub fn Runs.new() -> Runs<K, Kind> {
  claim result.holds.is_empty()

  Runs { holds: Table.new(), next_id: 0, events: EventLog.new(), unswept: 0 }
}

// Begins a run, and returns an id that no earlier run had.
pub fn Runs.begin(edit self, take key: K, now: MonotonicTime) -> Int {
  claim result == old @next_id and @next_id == result + 1
  claim @holds.get(key) is some(hold)
    and hold.id == result
    and hold.since == now
    and hold.mark is :unmarked
    and not hold.is_forgotten
  claim every kind: Kind { not @has_heard(key, kind) }
  claim every other: K { other == key or @keeps(old self, other) }

  id = @next_id
  @next_id += 1
  @holds.put(key, Hold {
    id,
    since: now,
    first_report: @events.next_report,
    mark: :unmarked,
    is_forgotten: false,
  })

  id
}

// Notes a mark on the key's run, or returns false if the key isn't running.
pub fn Runs.mark(edit self, key: K, is_retry: Bool) -> Bool {
  claim result == (old @holds).has(key) and @next_id == old @next_id
  claim if result {
    @holds.get(key) == Hold {
      ..(old @holds).map[key],
      mark: if is_retry or (old @holds).map[key].mark is :retry { :retry } else { :plain },
    }
  } else {
    not @holds.has(key)
  }

  claim every kind: Kind { @has_heard(key, kind) == (old self).has_heard(key, kind) }
  claim every other: K { other == key or @keeps(old self, other) }

  edit hold = @holds.get(key) else return false
  if hold.mark is not :retry {
    hold.mark = if is_retry { :retry } else { :plain }
  }

  true
}

// Drops the marks on the key's run, and notes that it was forgotten. Does nothing if the key isn't
// running.
pub fn Runs.forget(edit self, key: K) {
  claim if (old @holds).get(key) is some(hold) {
    @holds.get(key) == Hold { ..hold, mark: :unmarked, is_forgotten: true }
  } else {
    not @holds.has(key)
  }

  claim @next_id == old @next_id
  claim every kind: Kind { @has_heard(key, kind) == (old self).has_heard(key, kind) }
  claim every other: K { other == key or @keeps(old self, other) }

  edit hold = @holds.get(key) else return
  hold.mark = :unmarked
  hold.is_forgotten = true
}

// Notes an event for every run that's in progress.
pub fn Runs.hear(edit self, kind: Kind) {
  claim identical(@holds, old @holds) and @next_id == old @next_id
  claim every key, _ in @holds.map {
    every other: Kind {
      @has_heard(key, other) == (other == kind or (old self).has_heard(key, other))
    }
  }

  if @holds.is_empty() { return }
  @sweep_if_due()
  @events.add(kind)
}

// Whether the key is running, and an event of this kind has been reported since that run began.
pub fn Runs.has_heard(self, key: K, kind: Kind) -> Bool {
  @holds.get(key) is some(hold) and @events.has_since(hold.first_report, kind)
}

// Returns the first of these kinds that has been reported since the hold's run began.
pub fn Runs.first_heard(self, hold: Hold, kinds: [Kind]) -> Kind? {
  if @events.is_empty() { return none }
  kinds.first_where(kind => @events.has_since(hold.first_report, kind))
}

// Returns the kinds in the order of their latest reports.
pub fn Runs.events_heard(self, hold: Hold) -> Set<Kind> { @events.kinds_since(hold.first_report) }

// Returns the keys in the order that their runs began.
pub fn Runs.keys(self) -> List<K> { @holds.map.keys().sorted_by(key => @holds.map[key].id) }

pub fn Runs.end(edit self, key: K) {
  claim not @holds.has(key) and @next_id == old @next_id
  claim every other: K { other == key or @keeps(old self, other) }

  @holds.remove(key)
  if @holds.is_empty() {
    // No run can need an event or a report's number now, and no sweep is owed for an empty log.
    @events = EventLog.new()
    @unswept = 0
  } else if not @events.is_empty() {
    @sweep_if_due()
  }
}

// A sweep visits every run, so it waits until enough calls have paid for it.
fn Runs.sweep_if_due(edit self) {
  @unswept += 1
  if @unswept < @holds.map.size { return }
  @unswept = 0
  @sweep()
}

// Drops the events that came before every run in progress. Kinds can hold data, so a queue that's
// never idle would otherwise grow without end.
fn Runs.sweep(edit self) {
  claim identical(@holds, old @holds) and @next_id == old @next_id
  claim every key: K { @keeps(old self, key) }

  var oldest = @events.next_report
  for _, hold in @holds.map { oldest = min(oldest, hold.first_report) }
  prove every _, hold in @holds.map { oldest <= hold.first_report }
  @events.drop_before(oldest)
}
