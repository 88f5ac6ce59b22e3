// Where each slot is, and why no two overlap. Only proofs use this.
part of blocks

spec fn Layout.per_block(self) -> Int {
  opaque

  claim result >= 1

  1 << @shift
}

spec fn Layout.block_of(self, n: Int) -> Int {
  opaque
  n / @per_block()
}

spec fn Layout.start_of(self, n: Int) -> Int {
  opaque
  n % @per_block() * @page_size
}

// A slot's position among all of them.
spec fn Layout.number(self, slot: Slot) -> Int {
  opaque

  claim result >= 0

  slot.block * @per_block() + slot.start / @page_size
}

spec fn Layout.is_slot(self, slot: Slot) -> Bool {
  slot.block == @block_of(@number(slot)) and slot.start == @start_of(@number(slot))
}

spec fn Layout.block_count(self, count: Int) -> Int {
  opaque
  (count + @per_block() - 1) / @per_block()
}

spec fn Layout.block_size(self, count: Int) -> Int {
  opaque
  if count < @per_block() { return count * @page_size }
  (@per_block() * @page_size + block_step - 1) / block_step * block_step
}

// There are just enough blocks for this many pages.
spec fn Layout.fits(self, blocks: [List<u8>], count: Int) -> Bool {
  blocks.size == @block_count(count) and every block in blocks { block.size == @block_size(count) }
}

// These are the first slots, in some order.
spec fn Layout.fills_first_slots(self, slots: [Slot]) -> Bool {
  every page, slot in slots {
    @is_slot(slot)
      and @number(slot) < slots.size
      and every other in 0..page { @number(slots[other]) != @number(slot) }
  }
}

// What's in slot number `n`, or nothing if the blocks end before it.
spec fn Layout.bytes(self, blocks: [List<u8>], n: Int) -> [u8] {
  (block, start) = (@block_of(n), @start_of(n))
  if not (0 <= block < blocks.size and 0 <= start <= blocks[block].size - @page_size) { return [] }
  blocks[block][start..start + @page_size]
}

spec fn have_same_sizes(a: [List<u8>], b: [List<u8>]) -> Bool {
  a.size == b.size and every at, block in a { block.size == b[at].size }
}

// Slot number `n` now has these bytes, and every other has what it had.
spec fn Layout.only_writes(
  self,
  before: [List<u8>],
  after: [List<u8>],
  n: Int,
  bytes: [u8],
) -> Bool {
  have_same_sizes(after, before)
    and @bytes(after, n) == bytes
    and every other: Size { other == n or @bytes(after, other) == @bytes(before, other) }
}

proof fn slots_are_in_order(layout: Layout, a: Int, b: Int) {
  about layout.block_of(a), layout.block_of(b)

  require 0 <= a < b

  claim layout.block_of(a) < layout.block_of(b)
    or (layout.block_of(a) == layout.block_of(b)
      and layout.start_of(a) + layout.page_size <= layout.start_of(b))
}

proof fn slot_is_in_its_block(layout: Layout, n: Int, count: Int) {
  about layout.block_of(n), layout.block_count(count)

  require 0 <= n < count

  claim 0 <= layout.block_of(n) < layout.block_count(count)
  claim 0 <= layout.start_of(n) <= layout.block_size(count) - layout.page_size
}
