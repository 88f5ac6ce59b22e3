// The memory behind one job's pages.
//
// The allocator rounds up each allocation, and can't give the gaps between small ones to another
// thread or unit of work. It also holds on to freed memory that's the wrong size to use again. So
// pages are packed, with no gaps, into large blocks of one size.

pub type PageSize = Size where it > 0

// Blocks are from this size to twice it. Up to about 900 KiB, the allocator adds only 4 KiB to
// each. Above that it sets aside up to a quarter more, which becomes resident as the memory is
// reused.
const default_block_size = 384 << 10

// The allocator can lose a quarter more on a block that's a few bytes over a round size.
const block_step = 4 << 10

// For pages up to this size, a list of their slots would add too much to their memory.
const small_page_size = 4 << 10

// The room for one page: its block, and where it starts in that block.
data Slot { block: u32, start: u32 }

Slot is Ordered

// A block has `1 << shift` slots, unless it's the only one, when it has just enough. The pages are
// in the first `count` slots. Small pages are in order there. For larger ones `slots` lists each
// page's, which is quicker to look up than to work out, and lets a swap copy nothing.
pub type Blocks {
  page_size: PageSize,
  shift: Int where 0 <= it <= 56,
  pub readonly count: Size = 0,
  blocks: List<List<u8>> = [],
  slots: List<Slot> = [],
}

// Starts with no pages. A full block will have at least `block_size` bytes.
pub fn Blocks.new(page_size: PageSize, block_size: Size = default_block_size) -> Blocks {
  var shift = 0
  while (page_size << shift) < block_size { shift += 1 }
  Blocks { page_size, shift }
}

pub inline fn Blocks.at(self, page: Size) -> edit [u8] {
  require page < @count

  @bytes(if page < @slots.size { @slots[page] } else { @nth_slot(page) })
}

pub fn Blocks.swap(edit self, a: Size, b: Size) {
  require a < @count, b < @count

  if @lists_slots() { return @slots.swap(a, b) }
  bytes = copy @at(a)
  @copy_page(from: @nth_slot(b), to: @nth_slot(a))
  @at(b).copy_from(bytes)
}

// Keeps the first `count` pages and frees the rest, or adds pages of zeros.
pub fn Blocks.resize(edit self, count: Size) {
  claim @count == count

  if count < @slots.size { @pack(count) }
  per_block = 1 << @shift
  needed = count.ceil_div(per_block)
  block_size = if count < per_block {
    count * @page_size
  } else {
    (per_block * @page_size).round_up(block_step)
  }

  @blocks.truncate(needed)
  if @blocks.size == 1 { resize_exactly(edit @blocks[0], block_size) }

  // The last block's spare slots may have held pages before.
  for n in @count..min(count, @blocks.size * per_block) { @bytes(@nth_slot(n)).fill(0) }
  while @blocks.size < needed { @blocks.push(List.filled(block_size, u8(0))) }
  if @lists_slots() {
    for n in @count..count { @slots.push(@nth_slot(n)) }
  }

  @count = count
}

// Moves the first `count` pages into the first `count` slots, over pages that are being dropped.
fn Blocks.pack(edit self, count: Size) {
  require count <= @slots.size

  end = @nth_slot(count)
  var dropped = count
  for page in 0..count {
    if @slots[page] < end { continue }
    while @slots[dropped] >= end { dropped += 1 }
    @copy_page(from: @slots[page], to: @slots[dropped])
    @slots.swap(page, dropped)
  }

  @slots.truncate(count)
  @slots.shrink_to_fit()
}

fn Blocks.copy_page(edit self, from: Slot, to: Slot) {
  size = @page_size
  if from.block == to.block {
    return @blocks[to.block].copy_items(from.start, to.start, size)
  }

  @blocks.edit_two(from.block, to.block, (source, target) => {
    target[to.start..][..size].copy_from(source[from.start..][..size])
  })
}

inline fn Blocks.bytes(self, slot: Slot) -> edit [u8] {
  @blocks[slot.block][slot.start..Int(slot.start) + @page_size]
}

fn Blocks.nth_slot(self, n: Size) -> Slot {
  Slot { block: u32(n >> @shift), start: u32((n & ((1 << @shift) - 1)) * @page_size) }
}

fn Blocks.lists_slots(self) -> Bool { @page_size > small_page_size }

// Leaves the block with no spare capacity.
fn resize_exactly(edit block: List<u8>, size: Size) {
  if size > block.size {
    block.reserve_exact(size - block.size)
    block.grow_to(size, 0)
  } else if size < block.size {
    block.truncate(size)
    block.shrink_to_fit()
  }
}
