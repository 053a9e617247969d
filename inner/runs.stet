// The keys that workers hold, and what has happened to each since its run began.
//
// An event is stored once, and not for each run, so a report costs the same however many workers
// there are. Runs and events are ordered by the runs' ids, since their times could tie.

pub data Hold { id: Int, since: MonotonicTime, is_marked: Bool }

pub type Runs<K: Key + Copy + Owned, Kind: Key + Copy + Owned> {
  pub readonly holds: Map<K, Hold>,
  pub readonly next_id: Int,
  heard_below: Map<Kind, Int>,  // The runs with lower ids began before the kind's latest report.
  kept_by_sweep: Size,          // How many kinds the last sweep left.
}
  claim every _, hold in @holds { hold.id < @next_id }
  claim every _, limit in @heard_below { limit <= @next_id }

// Whether a key's run is the same one as before, with the same marks and events.
pub spec fn Runs.keeps(self, before: Runs<K, Kind>, key: K) -> Bool {
  @holds.get(key) == before.holds.get(key)
    and every kind: Kind { @has_heard(key, kind) == before.has_heard(key, kind) }
}

pub fn Runs.new() -> Runs<K, Kind> {
  claim result.holds.is_empty()

  Runs { holds: Map(), next_id: 0, heard_below: Map(), kept_by_sweep: 0 }
}

// Begins a run, and returns an id that no earlier run had.
pub fn Runs.begin(edit self, take key: K, now: MonotonicTime) -> Int {
  claim result == old @next_id and @next_id == result + 1
  claim @holds.get(key) == Hold { id: result, since: now, is_marked: false }
  claim every kind: Kind { not @has_heard(key, kind) }
  claim every other: K { other == key or @keeps(old self, other) }

  id = @next_id
  @next_id += 1
  @holds.put(key, Hold { id, since: now, is_marked: false })
  id
}

// Notes a mark on the key's run, or returns false if the key isn't running.
pub fn Runs.mark(edit self, key: K) -> Bool {
  claim result == (old @holds).has(key) and @next_id == old @next_id
  claim if result {
    @holds.get(key) == Hold { ..(old @holds)[key], is_marked: true }
  } else {
    not @holds.has(key)
  }

  claim every kind: Kind { @has_heard(key, kind) == (old self).has_heard(key, kind) }
  claim every other: K { other == key or @keeps(old self, other) }

  edit hold = @holds.get(key) else return false
  hold.is_marked = true
  true
}

// Notes an event for every run that's in progress.
pub fn Runs.hear(edit self, kind: Kind) {
  claim identical(@holds, old @holds) and @next_id == old @next_id
  claim every key, _ in @holds {
    every other: Kind {
      @has_heard(key, other) == (other == kind or (old self).has_heard(key, other))
    }
  }

  if @holds.is_empty() { return }

  // A sweep visits every run and every kind, so it waits until enough new kinds have paid for it.
  if @heard_below.size >= 2 * @kept_by_sweep + @holds.size { @sweep() }
  @heard_below.set(kind, @next_id)
}

// Whether the key is running, and an event of this kind has been reported since that run began.
pub fn Runs.has_heard(self, key: K, kind: Kind) -> Bool {
  @holds.get(key) is some(hold) and @heard_below.get(kind) is some(limit) and hold.id < limit
}

pub fn Runs.events_heard(self, hold: Hold) -> Set<Kind> {
  var kinds = Set<Kind>()
  for kind, limit in @heard_below {
    if hold.id < limit { kinds.add(kind) }
  }

  kinds
}

// Returns the keys in the order that their runs began.
pub fn Runs.keys(self) -> List<K> { @holds.keys().sorted_by(key => @holds[key].id) }

pub fn Runs.end(edit self, key: K) {
  claim not @holds.has(key) and @next_id == old @next_id
  claim every other: K { other == key or @keeps(old self, other) }

  @holds.swap_remove(key)
  if @holds.is_empty() {
    @heard_below = Map()
    @kept_by_sweep = 0
  }
}

// Forgets the events that came before every run in progress. Kinds can hold data, so a queue that's
// never idle would otherwise grow without end.
fn Runs.sweep(edit self) {
  claim identical(@holds, old @holds) and @next_id == old @next_id
  claim every key: K { @keeps(old self, key) }

  var oldest = @next_id
  for _, hold in @holds { oldest = min(oldest, hold.id) }
  prove every _, hold in @holds { oldest <= hold.id }
  @heard_below.retain((_, limit) => oldest < limit)
  @kept_by_sweep = @heard_below.size
}
