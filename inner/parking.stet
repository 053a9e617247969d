// The keys that are waiting for an event, indexed by kind so that a report only visits the keys
// that it wakes.
import ./tables { Table }

// The ticket orders the keys by when they were parked.
pub data Spot<Kind: Copy + Owned> { kinds: List<Kind>, since: MonotonicTime, ticket: Int }

// The keys that are waiting for one kind.
type Waiters<K: Key + Copy + Owned> = Table<K, ()>

pub type Parking<K: Key + Copy + Owned, Kind: Key + Copy + Owned> {
  pub readonly spots: Table<K, Spot<Kind>>,
  by_kind: Table<Kind, Waiters<K>>,
  next_ticket: Int,
}
  claim every kind: Kind {
    every key: K { is_listed(@by_kind, kind, key) == @is_waiting(key, kind) }
  }

spec fn is_listed<K: Key + Copy + Owned, Kind: Key + Copy + Owned>(
  by_kind: Table<Kind, Waiters<K>>,
  kind: Kind,
  key: K,
) -> Bool {
  by_kind.get(kind) is some(waiters) and waiters.has(key)
}

pub spec fn Parking.is_waiting(self, key: K, kind: Kind) -> Bool {
  @spots.get(key) is some(spot) and spot.kinds.has(kind)
}

pub fn Parking.new() -> Parking<K, Kind> {
  claim result.spots.is_empty()

  Parking { spots: Table.new(), by_kind: Table.new(), next_ticket: 0 }
}

pub fn Parking.add(edit self, take key: K, take kinds: List<Kind>, now: MonotonicTime) {
  proved require not @spots.has(key)

  claim @spots.get(key) is some(spot) and spot.kinds == kinds and spot.since == now
  claim every other: K {
    other == key or identical(@spots.get(other), (old @spots).get(other))
  }

  for at, kind in kinds {
    invariant every listed: Kind {
      every other: K {
        is_listed(@by_kind, listed, other)
          == (is_listed(old @by_kind, listed, other) or (other == key and kinds[..at].has(listed)))
      }
    }

    @by_kind.get_or_insert(kind, Table.new()).put(key, ())
  }

  @spots.put(key, Spot { kinds, since: now, ticket: @next_ticket })
  @next_ticket += 1
}

// Does nothing if the key isn't parked.
pub fn Parking.remove(edit self, key: K) {
  claim not @spots.has(key)
  claim every other: K {
    other == key or identical(@spots.get(other), (old @spots).get(other))
  }

  spot = @spots.remove(key) else return
  for at, kind in spot.kinds {
    invariant every listed: Kind {
      every other: K {
        is_listed(@by_kind, listed, other)
          == (is_listed(old @by_kind, listed, other)
            and not (other == key and spot.kinds[..at].has(listed)))
      }
    }

    // A kind that's listed twice may be gone by its second turn.
    edit waiters = @by_kind.get(kind) else continue
    waiters.remove(key)
    if waiters.is_empty() { @by_kind.remove(kind) }
  }
}

// Returns the keys that are parked on a kind, in the order that they were parked.
pub fn Parking.waiting_for(self, kind: Kind) -> List<K> {
  claim every key: K { result.has(key) == @is_waiting(key, kind) }

  if @by_kind.get(kind) is some(waiters) { @oldest_first(waiters.map.keys()) } else { [] }
}

// Returns all the keys, in the order that they were parked.
pub fn Parking.keys(self) -> List<K> { @oldest_first(@spots.map.keys()) }

fn Parking.oldest_first(self, take keys: List<K>) -> List<K> {
  claim is_permutation(result, old keys)

  keys.sort_by_int(key => @spots.map[key].ticket)
  keys
}
