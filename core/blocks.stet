// The memory behind one job's pages.
//
// The allocator rounds up each allocation, and can't give the gaps between small ones to another
// thread or unit of work. It also holds on to freed memory that's the wrong size to use again. So
// pages are packed, with no gaps, into large blocks of one size.

part slot_proofs

pub type PageSize = Size where it > 0

// Blocks are from this size to twice it. Up to about 900 KiB, the allocator adds only 4 KiB to
// each. Above that it sets aside up to a quarter more, which becomes resident as the memory is
// reused.
const default_block_size = 384 << 10

// The allocator can lose a quarter more on a block that's a few bytes over a round size.
const block_step = 4 << 10

// For pages up to this size, a list of their slots would add too much to their memory.
const small_page_size = 4 << 10

// The room for one page: its block, and where it starts in that block.
data Slot { block: u32, start: u32 }

Slot is Ordered

// A block has `1 << shift` slots, unless it's the only one, when it has just enough.
data Layout { page_size: PageSize, shift: Int where 0 <= it <= 56 }

// The pages are in the first `count` slots. Small pages are in order there. For larger ones `slots`
// lists each page's, which is quicker to look up than to work out, and lets a swap copy nothing.
pub type Blocks {
  layout: Layout,
  pub readonly count: Size = 0,
  blocks: List<List<u8>> = [],
  slots: List<Slot> = [],
}
  claim @layout.fits(@blocks, @count)
  claim @slots.size == if @layout.lists_slots() { @count } else { 0 }
  claim @layout.fills_first_slots(@slots)

// Starts with no pages. A full block will have at least `block_size` bytes.
pub fn Blocks.new(page_size: PageSize, block_size: Size = default_block_size) -> Blocks {
  claim result.count == 0 and result.page_size() == page_size

  var shift = 0
  while (page_size << shift) < block_size { shift += 1 }
  Blocks { layout: Layout { page_size, shift } }
}

pub spec fn Blocks.page_size(self) -> Int { @layout.page_size }

// What a page holds. `at` is proved to give these bytes.
pub spec fn Blocks.page(self, page: Int) -> [u8] {
  @layout.bytes(@blocks, if 0 <= page < @slots.size { @layout.number(@slots[page]) } else { page })
}

pub inline fn Blocks.at(self, page: Size) -> edit [u8] {
  require page < @count

  slot = if page < @slots.size { @slots[page] } else { @layout.nth_slot(page) }
  @blocks[slot.block][slot.start..Int(slot.start) + @layout.page_size]
}

pub fn Blocks.swap(edit self, a: Size, b: Size) {
  require a < @count, b < @count
  claim @count == old @count and @page_size() == (old self).page_size()
  claim @page(a) == (old self).page(b) and @page(b) == (old self).page(a)
  claim every page in 0..@count {
    page == a or page == b or @page(page) == (old self).page(page)
  }

  if @layout.lists_slots() { return @slots.swap(a, b) }
  @layout.swap_bytes(edit @blocks, @layout.nth_slot(a), @layout.nth_slot(b))
}

// Keeps the first `count` pages and frees the rest, or adds pages of zeros.
pub fn Blocks.resize(edit self, count: Size) {
  claim @count == count and @page_size() == (old self).page_size()
  claim every page in 0..min(count, old @count) { @page(page) == (old self).page(page) }
  claim every page in old @count..count { @page(page) == repeated_byte(0, @page_size()) }

  if count < @slots.size { @layout.pack(edit @blocks, edit @slots, count) }
  @layout.resize_blocks(edit @blocks, @count, count)
  if @layout.lists_slots() {
    for n in @count..count { @slots.push(@layout.nth_slot(n)) }
  }

  @count = count
}

// Changes blocks that have room for `had` pages into just enough for `count`.
fn Layout.resize_blocks(self, edit blocks: List<List<u8>>, had: Size, count: Size) {
  proved require @fits(blocks, had)
  claim @fits(blocks, count)
  claim every n in 0..min(had, count) { @bytes(blocks, n) == @bytes(old blocks, n) }
  claim every n in had..count { @bytes(blocks, n) == repeated_byte(0, @page_size) }

  per_block = 1 << @shift
  needed = count.ceil_div(per_block)
  block_size = if count < per_block {
    count * @page_size
  } else {
    (per_block * @page_size).round_up(block_step)
  }

  prove needed == @block_count(count) and block_size == @block_size(count)
  blocks.truncate(needed)
  if blocks.size == 1 { resize_exactly(edit blocks[0], block_size) }
  prove every block in blocks { block.size == block_size }

  // The last block's spare slots may have held pages before.
  spec cut = blocks
  end = min(count, blocks.size * per_block)
  prove every n in 0..count { (n < end) == (@block_of(n) < blocks.size) }
  for n in had..end {
    invariant every kept in 0..had { @bytes(blocks, kept) == @bytes(cut, kept) }

    @clear(edit blocks, @nth_slot(n))
  }

  spec cleared = blocks
  while blocks.size < needed {
    invariant every at, block in blocks {
      block == if at < cleared.size { cleared[at] } else { repeated_byte(0, block_size) }
    }

    blocks.push(List.filled(block_size, u8(0)))
  }
}

// Moves the first `count` pages into the first `count` slots, over pages that are being dropped.
fn Layout.pack(self, edit blocks: [List<u8>], edit slots: List<Slot>, count: Size) {
  require count <= slots.size
  proved require @fills_first_slots(slots)
  claim slots.size == count and @fills_first_slots(slots) and have_same_sizes(blocks, old blocks)
  claim every page, slot in slots {
    @bytes(blocks, @number(slot)) == @bytes(old blocks, @number((old slots)[page]))
  }

  end = @nth_slot(count)
  var dropped = count
  for page in 0..count {
    invariant slots.size == old slots.size and @fills_first_slots(slots) and dropped >= count
    invariant every done in 0..page { @number(slots[done]) < count }

    // A page only moves over one that's being dropped, so each kept page still has its bytes.
    invariant every kept in 0..count {
      @bytes(blocks, @number(slots[kept])) == @bytes(old blocks, @number((old slots)[kept]))
    }

    if slots[page] < end { continue }
    while slots[dropped] >= end { dropped += 1 }
    @copy_page(edit blocks, from: slots[page], to: slots[dropped])
    slots.swap(page, dropped)
  }

  slots.truncate(count)
  slots.shrink_to_fit()
}

fn Layout.copy_page(self, edit blocks: [List<u8>], from: Slot, to: Slot) {
  proved require @is_slot(from), @is_slot(to)
  claim @only_writes(old blocks, blocks, @number(to), @bytes(old blocks, @number(from)))

  size = @page_size
  if from.block == to.block {
    blocks[to.block].copy_items(from.start, to.start, size)
  } else {
    blocks.edit_two(from.block, to.block, (source, target) => {
      target[to.start..][..size].copy_from(source[from.start..][..size])
    })
  }
}

fn Layout.swap_bytes(self, edit blocks: [List<u8>], a: Slot, b: Slot) {
  proved require @is_slot(a), @is_slot(b)
  claim have_same_sizes(blocks, old blocks)
  claim @bytes(blocks, @number(a)) == @bytes(old blocks, @number(b))
  claim @bytes(blocks, @number(b)) == @bytes(old blocks, @number(a))
  claim every n: Size {
    n == @number(a) or n == @number(b) or @bytes(blocks, n) == @bytes(old blocks, n)
  }

  bytes = copy blocks[a.block][a.start..][..@page_size]
  @copy_page(edit blocks, from: b, to: a)
  @write(edit blocks, b, bytes)
}

fn Layout.write(self, edit blocks: [List<u8>], slot: Slot, bytes: [u8]) {
  proved require @is_slot(slot)
  claim @only_writes(old blocks, blocks, @number(slot), bytes)

  blocks[slot.block][slot.start..][..@page_size].copy_from(bytes)
}

fn Layout.clear(self, edit blocks: [List<u8>], slot: Slot) {
  proved require @is_slot(slot)
  claim @only_writes(old blocks, blocks, @number(slot), repeated_byte(0, @page_size))

  blocks[slot.block][slot.start..][..@page_size].fill(0)
}

fn Layout.nth_slot(self, n: Size) -> Slot {
  claim @is_slot(result) and @number(result) == n

  Slot { block: u32(n >> @shift), start: u32((n & ((1 << @shift) - 1)) * @page_size) }
}

fn Layout.lists_slots(self) -> Bool { @page_size > small_page_size }

// Leaves the block with no spare capacity.
fn resize_exactly(edit block: List<u8>, size: Size) {
  claim block.size == size
  claim every i in 0..min(size, old block.size) { block[i] == (old block)[i] }

  if size > block.size {
    block.reserve_exact(size - block.size)
    block.grow_to(size, 0)
  } else if size < block.size {
    block.truncate(size)
    block.shrink_to_fit()
  }
}
