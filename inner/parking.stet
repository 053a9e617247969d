// The keys that are waiting for an event, indexed by kind so that a report only visits the keys
// that it wakes.

// The ticket orders the keys by when they were parked.
pub data Spot<Kind: Copy + Owned> { kinds: List<Kind>, since: MonotonicTime, ticket: Int }

pub type Parking<K: Key + Copy + Owned, Kind: Key + Copy + Owned> {
  pub readonly spots: Map<K, Spot<Kind>>,
  by_kind: Map<Kind, Set<K>>,
  next_ticket: Int,
}

pub fn Parking.new() -> Parking<K, Kind> {
  Parking { spots: Map(), by_kind: Map(), next_ticket: 0 }
}

// Parks a key that isn't parked already.
pub fn Parking.add(edit self, take key: K, take kinds: List<Kind>, now: MonotonicTime) {
  for kind in kinds { @by_kind.get_or_insert(kind, Set()).add(key) }
  @spots.put(key, Spot { kinds, since: now, ticket: @next_ticket })
  @next_ticket += 1
}

// Does nothing if the key isn't parked.
pub fn Parking.remove(edit self, key: K) {
  spot = @spots.swap_remove(key) else return
  for kind in spot.kinds {
    // A kind that's listed twice may be gone by its second turn.
    edit keys = @by_kind.get(kind) else continue
    keys.swap_remove(key)
    if keys.is_empty() { @by_kind.swap_remove(kind) }
  }
}

// Returns the keys that are parked on a kind, in the order that they were parked.
pub fn Parking.waiting_for(self, kind: Kind) -> List<K> {
  if @by_kind.get(kind) is some(keys) { @oldest_first(keys.keys()) } else { [] }
}

// Returns all the keys, in the order that they were parked.
pub fn Parking.keys(self) -> List<K> { @oldest_first(@spots.keys()) }

fn Parking.oldest_first(self, take keys: List<K>) -> List<K> {
  keys.sort_by_int(key => @spots[key].ticket)
  keys
}
