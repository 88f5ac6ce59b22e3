// Rules that can't be claimed where they're kept, because they're about a borrowed page or about
// what a closure is given. Each function here uses the package as a caller would. Nothing calls
// them.
import ./broker { Lease, Memory, Pages }

// `at` gives the bytes that other claims call `page`.
pub fn read(pages: Pages, number: Size) -> List<u8> {
  require number < pages.count()
  claim result == pages.page(number) and result.size == pages.page_size

  copy pages.at(number)
}

// A write changes that page and no other.
pub fn write(edit pages: Pages, number: Size, bytes: [u8]) {
  require number < pages.count(), bytes.size == pages.page_size
  claim pages.count() == old pages.count() and pages.page(number) == bytes
  claim every other in 0..pages.count() {
    other == number or pages.page(other) == (old pages).page(other)
  }

  pages.at(number).copy_from(bytes)
}

// Reaches a safe point, and returns the `keep` that `save` was given, if it was called.
pub fn reach_safe_point(edit lease: Lease) -> Size? uses Memory {
  spec before = old lease.pages

  claim if result is some(keep) { last Memory.news returned :recall(keep) }
  claim result is not none or Memory.news never returned :recall(_)

  // The pages that weren't recalled hold what they did, and any others are zeros.
  claim every number in 0..lease.pages.count() {
    lease.pages.page(number)
      == if number < min(result else before.count(), before.count()) {
        before.page(number)
      } else {
        repeated_byte(0, before.page_size)
      }
  }

  var told: Size? = none
  lease.safe_point((_, keep) => { told = keep })
  told
}
