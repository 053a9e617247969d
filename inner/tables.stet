// Maps that give back their spare memory as entries leave, which a Map or a SortedMap never does by
// itself. Use one for anything that can grow. Other modules can read the map inside, but can only
// remove from it by the methods here, so no removal can leave the shrinking out.
import sorted

pub type Table<K: Key + Copy + Owned, V: Owned> { pub readonly map: Map<K, V>, peak: Peak }

pub fn Table.new() -> Table<K, V> { Table { map: Map(), peak: Peak.new() } }

pub fn Table.is_empty(self) -> Bool { @map.is_empty() }

pub fn Table.has(self, key: K) -> Bool { @map.has(key) }

pub fn Table.get(self, key: K) -> edit V? { @map.get(key) }

pub fn Table.get_or_insert(edit self, key: K, take value: V) -> edit V {
  @map.get_or_insert(key, value)
}

pub fn Table.put(edit self, take key: K, take value: V) -> ignorable V? { @map.put(key, value) }

// As in a Map, the last entry moves into the gap.
pub fn Table.remove(edit self, key: K) -> ignorable V? {
  if @map.is_empty() { return none }  // A Map would hash the key even so.
  value = try @map.swap_remove(key)
  if @peak.should_shrink(@map.size) { @map.shrink_to_fit() }
  value
}

pub type SortedTable<K: Key + Ordered + Copy + Owned, V: Copy + Owned> {
  pub readonly map: sorted.SortedMap<K, V>,
  peak: Peak,
}

pub fn SortedTable.new() -> SortedTable<K, V> {
  SortedTable { map: sorted.SortedMap.new(), peak: Peak.new() }
}

pub fn SortedTable.put(edit self, take key: K, take value: V) { _ = @map.put(key, value) }

pub fn SortedTable.remove(edit self, key: K) {
  _ = @map.remove(key)
  @shrink_if_sparse()
}

pub fn SortedTable.pop_first(edit self) -> sorted.Entry<K, V>? {
  first = try @map.pop_first()
  @shrink_if_sparse()
  first
}

// A SortedMap frees its blocks, but not the room that it had to list them.
fn SortedTable.shrink_if_sparse(edit self) {
  if @peak.should_shrink(@map.size) { @map = copy @map }
}

// A table this small isn't worth shrinking, and a quiet queue would do that all the time.
const small_size = 16

// The most entries that a removal has left in a table since that was last shrunk.
type Peak { size: Int }

fn Peak.new() -> Peak { Peak { size: 0 } }

// Notes a table's size after a removal, and returns true if it should be shrunk now. That's once
// three quarters of its entries have gone, so those removals pay for shrinking it and for growing
// it again, however its size rises and falls.
fn Peak.should_shrink(edit self, size: Int) -> Bool {
  is_sparse = @size > small_size and size <= @size / 4
  if is_sparse or size > @size { @size = size }
  is_sparse
}
