// Merges sorted sequences of 8-byte keys, each of which is read through one of a lease's pages.
import broker { Pages }
import ./spilling { Span, SpillFile }

pub const key_size = 8

// The keys that are left in one sequence: those in its page, and then those on disk.
pub data Source {
  page: Size,
  in_page: Span = Span { start: 0, end: 0 },
  on_disk: Span = Span { start: 0, end: 0 },
}

data Head { key: u64, source: Size }

pub type Merge { pub readonly sources: List<Source>, heads: Heap<Head> = Heap() }

pub fn Merge.new(take sources: List<Source>, edit pages: Pages, file: SpillFile) -> Merge {
  var merge = Merge { sources }
  for source in 0..merge.sources.size {
    if merge.sources[source].peek(edit pages, file) is some(key) {
      merge.heads.push(Head { key, source }, is_lower)
    }
  }

  merge
}

pub fn Merge.next(edit self, edit pages: Pages, file: SpillFile) -> u64? {
  Head { key, source } = try @heads.peek()
  @sources[source].in_page.start += key_size
  if @sources[source].peek(edit pages, file) is some(next) {
    @heads.replace_first(Head { key: next, source }, is_lower)
  } else {
    @heads.pop(is_lower)
  }

  key
}

fn is_lower(a: Head, b: Head) -> Bool { a.key < b.key }

fn Source.peek(edit self, edit pages: Pages, file: SpillFile) -> u64? {
  if @in_page.start == @in_page.end {
    bytes = min(@on_disk.length(), pages.page_size)
    if bytes == 0 { return none }
    file.read(Span { start: @on_disk.start, end: @on_disk.start + bytes }, edit pages.at(@page))
    @on_disk.start += bytes
    @in_page = Span { start: 0, end: bytes }
  }

  pages.at(@page).load_le64(@in_page.start)
}

// For a source that came from disk, returns where all of its remaining keys are in the file.
pub fn Source.rewound(self) -> Span {
  Span { start: @on_disk.start - @in_page.length(), end: @on_disk.end }
}
