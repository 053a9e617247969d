// The keys that workers hold, and what has happened to each since its run began.

pub data Hold { id: Int, since: MonotonicTime, is_marked: Bool }

pub type Runs<K: Key + Copy + Owned> { pub readonly holds: Map<K, Hold>, next_id: Int }

pub fn Runs.new() -> Runs<K> { Runs { holds: Map(), next_id: 0 } }

// Begins a run, and returns an id that no earlier run had.
pub fn Runs.begin(edit self, take key: K, now: MonotonicTime) -> Int {
  id = @next_id
  @next_id += 1
  @holds.put(key, Hold { id, since: now, is_marked: false })
  id
}

// Notes a mark on the key's run, or returns false if the key isn't running.
pub fn Runs.mark(edit self, key: K) -> Bool {
  edit hold = @holds.get(key) else return false
  hold.is_marked = true
  true
}

pub fn Runs.end(edit self, key: K) { @holds.swap_remove(key) }
