type Change = Int where -300 <= it <= 300

test "a table is never mostly empty, and shrinking moves fewer entries than were removed" (
  changes: List<Change>,
) {
  var peak = Peak.new(), size = 0, room = 0, removed = 0, moved = 0
  for change in changes {
    size += max(change, 0)
    room = max(room, size)
    for _ in 0..min(-change, size) {
      size -= 1
      removed += 1
      if peak.should_shrink(size) {
        moved += size
        room = size
      }

      expect room <= max(4 * size, small_size + 1) and 3 * moved <= removed
    }
  }
}

test "a size that wavers never shrinks a table twice" {
  size = each(0..=300)
  var peak = Peak.new(), shrinks = 0
  _ = peak.should_shrink(256)
  for n in 0..100 {
    if peak.should_shrink(size + n % 2) { shrinks += 1 }
  }

  expect shrinks == if size <= 64 { 1 } else { 0 }
}
