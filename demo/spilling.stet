// A job's scratch file. Everything that's written to it shows in the broker's reports.
import broker { Pages }
import io

// A range of bytes, in a file or in a page.
pub data Span { start: Size, end: Size }

pub fn Span.length(self) -> Size { @end - @start }

pub type SpillFile { file: io.File, pub readonly length: Size = 0 }

pub fn SpillFile.create(path: Path) -> SpillFile { SpillFile { file: io.create_new(path, none) } }

// Adds the first `bytes` of a page to the file, and returns where they are.
pub fn SpillFile.write(edit self, pages: Pages, page: Size, bytes: Size) -> Span {
  start = @length
  @file.write_at(start, pages.at(page)[..bytes])
  @length += bytes
  pages.record_spill(bytes)
  Span { start, end: @length }
}

// Reads a span into the start of a page.
pub fn SpillFile.read(self, span: Span, edit page: [u8]) {
  if @file.read_at(span.start, edit page[..span.length()]) < span.length() {
    fail @file.error(:changed)
  }
}
