// Says when a table should give back its spare memory, since a Map or a Set never does by itself.
//
// Each table that can grow needs a Peak, and has to ask it after every removal.

// A table this small isn't worth shrinking, and a quiet queue would do that all the time.
const small_size = 16

// The most entries that a removal has left in a table since that was last shrunk.
pub type Peak { size: Int }

pub fn Peak.new() -> Peak { Peak { size: 0 } }

// Notes a table's size after a removal, and returns true if it should be shrunk now. That's once
// three quarters of its entries have gone, so those removals pay for shrinking it and for growing
// it again, however its size rises and falls.
pub fn Peak.should_shrink(edit self, size: Int) -> Bool {
  is_sparse = @size > small_size and size <= @size / 4
  if is_sparse or size > @size { @size = size }
  is_sparse
}
