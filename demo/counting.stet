// Counts k-mers, which are numbered from 0, in a table that grows and shrinks while it's in use.
// A k-mer whose counter isn't in memory goes to disk, and is counted in a later pass.
import broker { CostTable, Lease, Pages }
import ./spilling { Span, SpillFile }

// A k-mer and a counter both take four bytes.
const item_size = 4

// One page for counters, and one to read and write through.
const minimum_pages = 2

// How often the count revises its table while it reads.
const revisions = 16

// Each pass reads all the spilled k-mers, so the count waits for enough memory to keep to this
// many.
const most_passes = 8

// Counters that were recalled: which page of the table they are, and where they went.
data SavedPage { table_page: Size, on_disk: Span }

// Page 0 is for reading and writing. The `resident` pages after it are the table's pages from
// `first` on, and those before `first` are finished.
type Count {
  page_size: Size,
  file: SpillFile,
  table_pages: Size,
  unread: Size,
  first: Size = 0,
  resident: Size = 0,
  saved: List<SavedPage> = [],
  spilled_kmers: List<Span> = [],
}

// Counts `total` k-mers from `next_kmer`, each of which is below `kinds`. Passes each one that
// occurred to `emit`, in order, with its count.
pub fn count(
  name: Str,
  page_size: Size,
  take file: SpillFile,
  kinds: Size,
  total: u32,
  next_kmer: fn() -> u32,
  emit: fn(Size, u32),
) {
  require page_size > 0, page_size % item_size == 0

  table_pages = (kinds * item_size).ceil_div(page_size)
  var state = Count { page_size, file, table_pages, unread: total }
  broker.with_lease(state.costs(minimum_pages), name, lease => {
    state.read_input(edit lease, next_kmer)
    state.grow_for_passes(edit lease)
    while state.first < table_pages {
      lease.safe_point((pages, keep) => state.save_from(pages, keep))
      state.make_pass(edit lease.pages, emit)
    }
  })
}

fn Count.read_input(edit self, edit lease: Lease, next_kmer: fn() -> u32) {
  batch_size = @page_size / item_size
  batches = @unread.ceil_div(batch_size)
  var buffered = 0
  for batch in 0..batches {
    if batch % batches.ceil_div(revisions) == 0 {
      lease.declare(@costs(minimum_pages), (pages, keep) => @save_from(pages, keep))
    } else {
      lease.safe_point((pages, keep) => @save_from(pages, keep))
    }

    @use_all(lease.pages)
    for _ in 0..min(@unread, batch_size) {
      kmer = next_kmer()
      if @tally(edit lease.pages, kmer) { continue }
      lease.pages.at(0).store_le32(buffered, kmer)
      buffered += item_size
      if buffered == @page_size {
        @spilled_kmers.push(@file.write(lease.pages, 0, replace(edit buffered, 0)))
      }
    }

    @unread -= min(@unread, batch_size)
  }

  if buffered > 0 { @spilled_kmers.push(@file.write(lease.pages, 0, buffered)) }
}

// If the broker refuses the larger minimum, or a cut leaves no room for it, the count just makes
// more passes.
fn Count.grow_for_passes(edit self, edit lease: Lease) {
  wanted = min(1 + @table_pages.ceil_div(most_passes), broker.report().goal)
  minimum = if @spilled_kmers.is_empty() { minimum_pages } else { max(wanted, minimum_pages) }
  lease.declare(
    @costs(minimum),
    (pages, keep) => @save_from(pages, keep),
  ) catch broker.WouldDeadlock(_) | broker.OverBudget(_) {}
}

// Adds what's on disk to the counters that fit in memory, and emits them.
fn Count.make_pass(edit self, edit pages: Pages, emit: fn(Size, u32)) {
  @use_all(pages)
  for span in @spilled_kmers {
    @file.read(span, edit pages.at(0))
    for at in 0..span.length() by item_size { _ = @tally(edit pages, pages.at(0).load_le32(at)) }
  }

  for SavedPage { table_page, on_disk } in @saved {
    if not @first <= table_page < @first + @resident { continue }
    @file.read(on_disk, edit pages.at(0))
    for at in 0..@page_size by item_size {
      times = pages.at(0).load_le32(at)
      add(edit pages.at(1 + table_page - @first), at, times)
    }
  }

  for page in 0..@resident {
    edit counters = pages.at(1 + page)
    for at in 0..@page_size by item_size {
      times = counters.load_le32(at)
      if times > 0 { emit(((@first + page) * @page_size + at) / item_size, times) }
    }

    counters.fill(0)
  }

  @first += @resident
  @resident = 0
}

// New pages are all zeros, so they're ready to count in.
fn Count.use_all(edit self, pages: Pages) {
  @resident = min(pages.count() - 1, @table_pages - @first)
}

// Counts a k-mer and returns true, if its counter is in memory.
fn Count.tally(self, edit pages: Pages, kmer: u32) -> Bool {
  at = Int(kmer) * item_size - @first * @page_size
  if not 0 <= at < @resident * @page_size { return false }
  add(edit pages.at(1 + at / @page_size), at % @page_size, 1)
  true
}

fn add(edit counters: [u8], at: Size, times: u32) {
  counters.store_le32(at, counters.load_le32(at) + times)
}

// Writes out the counters in every page from number `keep` on.
fn Count.save_from(edit self, pages: Pages, keep: Size) {
  for page in keep..@resident + 1 {
    on_disk = @file.write(pages, page, @page_size)
    @saved.push(SavedPage { table_page: @first + page - 1, on_disk })
  }

  @resident = min(@resident, keep - 1)
}

// A smaller size spills its share of the k-mers to come, and the counters that it has no room for.
fn Count.costs(self, minimum: Size) -> CostTable {
  CostTable.sampled(minimum, 1 + @table_pages, pages => {
    missing = max(@table_pages - (pages - 1), 0)
    kmers = @unread * missing / max(@table_pages, 1)
    kmers * item_size + max(@resident - (pages - 1), 0) * @page_size
  })
}
