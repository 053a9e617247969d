// The keys that are waiting for an event, indexed by kind so that a report only visits the keys
// that it wakes.
import ./peak { Peak }

// The ticket orders the keys by when they were parked.
pub data Spot<Kind: Copy + Owned> { kinds: List<Kind>, since: MonotonicTime, ticket: Int }

// The keys that are waiting for one kind.
type Waiters<K: Key + Copy + Owned> { keys: Set<K>, peak: Peak }

pub type Parking<K: Key + Copy + Owned, Kind: Key + Copy + Owned> {
  pub readonly spots: Map<K, Spot<Kind>>,
  by_kind: Map<Kind, Waiters<K>>,
  next_ticket: Int,
  spots_peak: Peak,
  kinds_peak: Peak,
}
  claim every kind: Kind {
    every key: K { is_listed(@by_kind, kind, key) == @is_waiting(key, kind) }
  }

spec fn is_listed<K: Key + Copy + Owned, Kind: Key>(
  by_kind: Map<Kind, Waiters<K>>,
  kind: Kind,
  key: K,
) -> Bool {
  by_kind.get(kind) is some(waiters) and waiters.keys.has(key)
}

pub spec fn Parking.is_waiting(self, key: K, kind: Kind) -> Bool {
  @spots.get(key) is some(spot) and spot.kinds.has(kind)
}

pub fn Parking.new() -> Parking<K, Kind> {
  claim result.spots.is_empty()

  Parking {
    spots: Map(),
    by_kind: Map(),
    next_ticket: 0,
    spots_peak: Peak.new(),
    kinds_peak: Peak.new(),
  }
}

pub fn Parking.add(edit self, take key: K, take kinds: List<Kind>, now: MonotonicTime) {
  proved require not @spots.has(key)

  claim @spots.get(key) is some(spot) and spot.kinds == kinds and spot.since == now
  claim every other: K {
    other == key or identical(@spots.get(other), (old @spots).get(other))
  }

  for at, kind in kinds {
    invariant every listed: Kind {
      every other: K {
        is_listed(@by_kind, listed, other)
          == (is_listed(old @by_kind, listed, other) or (other == key and kinds[..at].has(listed)))
      }
    }

    @by_kind.get_or_insert(kind, Waiters { keys: Set(), peak: Peak.new() }).keys.add(key)
  }

  @spots.put(key, Spot { kinds, since: now, ticket: @next_ticket })
  @next_ticket += 1
}

// Does nothing if the key isn't parked.
pub fn Parking.remove(edit self, key: K) {
  claim not @spots.has(key)
  claim every other: K {
    other == key or identical(@spots.get(other), (old @spots).get(other))
  }

  spot = @spots.swap_remove(key) else return
  if @spots_peak.should_shrink(@spots.size) { @spots.shrink_to_fit() }
  for at, kind in spot.kinds {
    invariant every listed: Kind {
      every other: K {
        is_listed(@by_kind, listed, other)
          == (is_listed(old @by_kind, listed, other)
            and not (other == key and spot.kinds[..at].has(listed)))
      }
    }

    // A kind that's listed twice may be gone by its second turn.
    edit waiters = @by_kind.get(kind) else continue
    waiters.keys.swap_remove(key)
    if waiters.keys.is_empty() {
      @by_kind.swap_remove(kind)
      if @kinds_peak.should_shrink(@by_kind.size) { @by_kind.shrink_to_fit() }
    } else if waiters.peak.should_shrink(waiters.keys.size) {
      waiters.keys.shrink_to_fit()
    }
  }
}

// Returns the keys that are parked on a kind, in the order that they were parked.
pub fn Parking.waiting_for(self, kind: Kind) -> List<K> {
  claim every key: K { result.has(key) == @is_waiting(key, kind) }

  if @by_kind.get(kind) is some(waiters) { @oldest_first(waiters.keys.keys()) } else { [] }
}

// Returns all the keys, in the order that they were parked.
pub fn Parking.keys(self) -> List<K> { @oldest_first(@spots.keys()) }

fn Parking.oldest_first(self, take keys: List<K>) -> List<K> {
  claim is_permutation(result, old keys)

  keys.sort_by_int(key => @spots[key].ticket)
  keys
}
