// The memory behind one job's pages.
//
// The allocator rounds up each allocation, and can't give the gaps between small ones to another
// thread or unit of work. It also holds on to freed memory that's the wrong size to use again. So
// pages are packed, with no gaps, into large blocks of one size.

pub type PageSize = Size where it > 0

// Blocks are from this size to twice it. Up to about 900 KiB, the allocator adds only 4 KiB to
// each. Above that it sets aside up to a quarter more, which becomes resident as the memory is
// reused.
const default_block_size = 384 << 10

// The allocator can lose a quarter more on a block that's a few bytes over a round size.
const block_step = 4 << 10

// Pages up to this size are swapped by copying, since a list of their slots would add too much to
// their memory.
const small_page_size = 4 << 10

// A block has `1 << shift` slots for pages, unless it's the only one, when it has just enough. The
// pages are in the first `count` slots. `slots` says which, up to the last page that was swapped,
// and a later page's slot is its own number.
pub type Blocks {
  page_size: PageSize,
  shift: Int where 0 <= it <= 56,
  pub readonly count: Size = 0,
  blocks: List<List<u8>> = [],
  slots: List<Size> = [],
}

// Starts with no pages. A full block will have at least `block_size` bytes.
pub fn Blocks.new(page_size: PageSize, block_size: Size = default_block_size) -> Blocks {
  var shift = 0
  while (page_size << shift) < block_size { shift += 1 }
  Blocks { page_size, shift }
}

pub inline fn Blocks.at(self, page: Size) -> edit [u8] {
  require page < @count

  @in_slot(if page < @slots.size { @slots[page] } else { page })
}

pub fn Blocks.swap(edit self, a: Size, b: Size) {
  require a < @count, b < @count

  if @page_size <= small_page_size {
    bytes = copy @in_slot(a)
    @copy_slot(from: b, to: a)
    @in_slot(b).copy_from(bytes)
  } else {
    while @slots.size <= max(a, b) { @slots.push(@slots.size) }
    @slots.swap(a, b)
  }
}

// Keeps the first `count` pages and frees the rest, or adds pages of zeros.
pub fn Blocks.resize(edit self, count: Size) {
  claim @count == count

  if count < @slots.size { @pack(count) }
  per_block = 1 << @shift
  needed = count.ceil_div(per_block)
  block_size = if count < per_block {
    count * @page_size
  } else {
    (per_block * @page_size).round_up(block_step)
  }

  @blocks.truncate(needed)
  if @blocks.size == 1 { resize_exactly(edit @blocks[0], block_size) }

  // The last block's spare slots may have held pages before.
  for slot in @count..min(count, @blocks.size * per_block) { @in_slot(slot).fill(0) }
  while @blocks.size < needed { @blocks.push(List.filled(block_size, u8(0))) }
  @count = count
}

// Moves the first `count` pages into the first `count` slots, over pages that are being dropped.
fn Blocks.pack(edit self, count: Size) {
  require count <= @slots.size

  var dropped = count
  for page in 0..count {
    if @slots[page] < count { continue }
    while @slots[dropped] >= count { dropped += 1 }
    @copy_slot(from: @slots[page], to: @slots[dropped])
    @slots.swap(page, dropped)
  }

  @slots.truncate(count)
  @slots.shrink_to_fit()
}

fn Blocks.copy_slot(edit self, from: Size, to: Size) {
  (source, source_start) = @locate(from)
  (target, target_start) = @locate(to)
  size = @page_size
  if source == target {
    return @blocks[source].copy_items(source_start, target_start, size)
  }

  @blocks.edit_two(source, target, (a, b) => {
    b[target_start..target_start + size].copy_from(a[source_start..source_start + size])
  })
}

inline fn Blocks.in_slot(self, slot: Size) -> edit [u8] {
  (block, start) = @locate(slot)
  @blocks[block][start..start + @page_size]
}

// Returns a slot's block, and where it starts in that block.
fn Blocks.locate(self, slot: Size) -> (Size, Size) {
  (slot >> @shift, (slot & ((1 << @shift) - 1)) * @page_size)
}

// Leaves the block with no spare capacity.
fn resize_exactly(edit block: List<u8>, size: Size) {
  if size > block.size {
    block.reserve_exact(size - block.size)
    block.grow_to(size, 0)
  } else if size < block.size {
    block.truncate(size)
    block.shrink_to_fit()
  }
}
