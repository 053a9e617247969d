// The keys that will run without anything else having to happen, in the order that they come due.
//
// Ready keys and delayed keys share the line, and a key is ready once its time has come. So nothing
// has to move a key when its delay ends, and a later mark can't get ahead of it.
import ./tables { SortedTable, Table }

// The ticket orders the keys that are due at the same time.
pub data Place<Note: Copy + Owned> { due: MonotonicTime, ticket: Int, note: Note }

pub type Line<K: Key + Copy + Owned, Note: Copy + Owned> {
  pub readonly places: Table<K, Place<Note>>,
  order: SortedTable<(MonotonicTime, Int), K>,
  next_ticket: Int,
}
  claim @order.map.is_valid()
  claim every _, place in @places.map { place.ticket < @next_ticket }
  claim every key, place in @places.map { @order.map.get((place.due, place.ticket)) == key }
  claim every entry in @order.map.entries() {
    @places.get(entry.value) is some(place) and entry.key == (place.due, place.ticket)
  }

pub spec fn Place.is_ahead_of(self, other: Place<Note>) -> Bool {
  @due < other.due or (@due == other.due and @ticket < other.ticket)
}

pub fn Line.new() -> Line<K, Note> {
  claim result.places.is_empty()

  Line { places: Table.new(), order: SortedTable.new(), next_ticket: 0 }
}

// Puts a key behind all those that are due by the same time. If it had a place, it gives that up.
pub fn Line.put(edit self, take key: K, due: MonotonicTime, take note: Note) {
  claim @places.get(key) is some(place) and place.due == due and identical(place.note, note)
  claim every other, place in @places.map {
    if other != key and place.due <= due { place.is_ahead_of(@places.map[key]) }
  }

  claim every other: K {
    other == key or identical(@places.get(other), (old @places).get(other))
  }

  ticket = @next_ticket
  @next_ticket += 1
  if @places.put(key, Place { due, ticket, note }) is some(earlier) {
    @order.remove((earlier.due, earlier.ticket))
  }

  @order.put((due, ticket), key)
}

// Returns the key's note, or does nothing if it isn't in line.
pub fn Line.remove(edit self, key: K) -> ignorable Note? {
  claim not @places.has(key)
  claim every other: K {
    other == key or identical(@places.get(other), (old @places).get(other))
  }

  place = try @places.remove(key)
  @order.remove((place.due, place.ticket))
  place.note
}

// Removes the key at the front and returns it with its note, unless it isn't due yet.
pub fn Line.pop_due(edit self, now: MonotonicTime) -> (K, Note)? {
  claim if result is some((key, note)) {
    (old @places).get(key) is some(place)
      and place.due <= now
      and identical(place.note, note)
      and not @places.has(key)
      and (every _, other in @places.map { place.is_ahead_of(other) })
      and (every other: K {
        other == key or identical(@places.get(other), (old @places).get(other))
      })
  } else {
    identical(self, old self) and every _, place in @places.map { place.due > now }
  }

  if (try @first_due()) > now { return none }
  first = try @order.pop_first()
  place = @places.remove(first.value) else panic("a key in line has a place")
  (first.value, place.note)
}

pub fn Line.first_due(self) -> MonotonicTime? {
  claim every _, place in @places.map { result is some(time) and time <= place.due }
  claim if result is some(time) {
    any _, place in @places.map { place.due == time }
  }

  (try @order.map.first()).key.0
}

pub fn Line.is_due(self, key: K, now: MonotonicTime) -> Bool {
  @places.get(key) is some(place) and place.due <= now
}

pub fn Line.count_ahead(self, place: Place<Note>) -> Int {
  @order.map.iter().less_than((place.due, place.ticket)).count()
}

// Returns the keys from front to back.
pub fn Line.keys(self) -> List<K> { @order.map.values() }
