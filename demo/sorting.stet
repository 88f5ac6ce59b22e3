// An external merge sort that grows and shrinks while it runs. It spills only what won't fit, and
// merges the rest straight from memory.
import broker { CostTable, Lease, Pages }
import sorted/numbers
import ./merging { Merge, Source, key_size }
import ./spilling { Span, SpillFile }

// A merge needs two pages to read into, and one to write from.
const minimum_pages = 3

// How often the sort revises its table while it reads.
const revisions = 16

// Page 0 is for writing runs. Page `i + 1` has the sorted keys `resident[i]`.
type Sort {
  page_size: Size,
  file: SpillFile,
  unread_keys: Size,
  resident: List<Span> = [],
  runs: List<Span> = [],
}

// Sorts `count` keys from `next_key`, and passes them to `emit` in order.
pub fn sort(
  name: Str,
  page_size: Size,
  take file: SpillFile,
  count: Size,
  next_key: fn() -> u64,
  emit: fn(u64),
) {
  require page_size > 0, page_size % key_size == 0

  var state = Sort { page_size, file, unread_keys: count }
  broker.with_lease(state.costs(), name, lease => {
    state.read_input(edit lease, next_key)
    while not state.try_to_finish(edit lease, emit) {}
  })
}

fn Sort.read_input(edit self, edit lease: Lease, next_key: fn() -> u64) {
  page_count = @unread_pages()
  var keys = List<u64>()  // This one page's worth is all the data that's outside the lease.
  for page in 0..page_count {
    if page % page_count.ceil_div(revisions) == 0 {
      lease.declare(@costs(), (pages, keep) => @spill_from(edit pages, keep))
    } else {
      lease.safe_point((pages, keep) => @spill_from(edit pages, keep))
    }

    if @resident.size + 1 == lease.pages.count() {
      // Make room for the rest of the input, and for a page to read each run into.
      wanted = @unread_pages() + @runs.size + 1
      @spill_from(edit lease.pages, max(lease.pages.count() - wanted, 1))
    }

    keys.clear()
    for _ in 0..min(@unread_keys, @page_size / key_size) { keys.push(next_key()) }
    numbers.sort_u64s(edit keys)
    edit bytes = lease.pages.at(@resident.size + 1)
    for i, key in keys { bytes.store_le64(i * key_size, key) }
    @resident.push(Span { start: 0, end: keys.size * key_size })
    @unread_keys -= keys.size
  }
}

// Does the final merge, and returns true if it got to the end. It returns false after making room
// for that merge, or if pages are recalled during it, and the next call carries on from there.
fn Sort.try_to_finish(edit self, edit lease: Lease, emit: fn(u64)) -> Bool {
  lease.declare(@costs(), (pages, keep) => @spill_from(edit pages, keep))
  excess = 1 + @resident.size + @runs.size - lease.pages.count()
  if excess > 0 {
    @reduce_sources(edit lease.pages, excess + 1)
    return false
  }

  sources = @resident_sources(1) + run_sources(@runs, first_page: @resident.size + 1)
  var merge = Merge.new(sources, edit lease.pages, @file)
  loop {
    for _ in 0..@page_size / key_size { emit(merge.next(edit lease.pages, @file) else return true) }
    if lease.is_recalled() { break }
  }

  @runs = merge.sources[@resident.size..].map(source => source.rewound())
  @runs.retain(run => run.length() > 0)
  @resident = merge.sources[..@resident.size].map(source => source.in_page)
  false
}

// Turns up to `count` pages, or else the shortest runs, into one run.
fn Sort.reduce_sources(edit self, edit pages: Pages, count: Size) {
  if not @resident.is_empty() {
    @spill_from(edit pages, max(@resident.size + 1 - count, 1))
    return
  }

  @runs.sort_by(run => -run.length())
  shortest = @runs.split_off(@runs.size - min(count, pages.count() - 1))
  @write_run(edit pages, run_sources(shortest, first_page: 1))
}

// Empties every page from number `first` on.
fn Sort.spill_from(edit self, edit pages: Pages, first: Size) {
  @write_run(edit pages, @resident_sources(first))
  @resident.truncate(first - 1)
}

fn Sort.write_run(edit self, edit pages: Pages, take sources: List<Source>) {
  start = @file.length
  var merge = Merge.new(sources, edit pages, @file), buffered = 0
  while merge.next(edit pages, @file) is some(key) {
    pages.at(0).store_le64(buffered, key)
    buffered += key_size
    if buffered == @page_size { _ = @file.write(pages, 0, replace(edit buffered, 0)) }
  }

  if buffered > 0 { _ = @file.write(pages, 0, buffered) }
  if @file.length > start { @runs.push(Span { start, end: @file.length }) }
}

fn Sort.resident_sources(self, first_page: Size) -> List<Source> {
  var sources = List<Source>()
  for page in first_page..@resident.size + 1 {
    sources.push(Source { page, in_page: @resident[page - 1] })
  }

  sources
}

fn run_sources(runs: [Span], first_page: Size) -> List<Source> {
  List.filled_by(runs.size, i => Source { page: first_page + i, on_disk: runs[i] })
}

fn Sort.unread_pages(self) -> Size { (@unread_keys * key_size).ceil_div(@page_size) }

fn Sort.costs(self) -> CostTable {
  enough = 1 + @resident.size + @unread_pages() + @runs.size
  CostTable.sampled(minimum_pages, enough, pages => @expected_spill(pages - 1))
}

// Estimates the bytes that are still to be written, if `room` pages can hold keys from now on.
fn Sort.expected_spill(self, room: Size) -> Size {
  unwritten = @resident.size + @unread_pages()
  excess = unwritten + @runs.size - room
  if excess <= 0 { return 0 }

  // Each new run frees its pages but one, which the final merge reads it into.
  var run_count = @runs.size + excess.ceil_div(room - 1)
  var spill = min(unwritten, unwritten + run_count - room) * @page_size

  // If there are more runs than one merge can read, some of them are merged and written again.
  all_bytes = unwritten * @page_size + @runs.sum(run => run.length())
  while run_count > room {
    rewritten = min(run_count, ((run_count - room) * room).ceil_div(room - 1))
    spill += all_bytes / run_count * rewritten
    run_count -= rewritten - rewritten.ceil_div(room)
  }

  spill
}
