// A job's pages, and the only steps that change how many it has.
part of broker

// The pages that a job holds, numbered from 0. It can only borrow their bytes, so it has no way to
// touch a page that it has returned.
pub unique type Pages { pub readonly page_size: PageSize, blocks: Blocks, membership: Membership }
  claim @page_size == @blocks.page_size()
  claim every method except [at, save_from, settle, free] { @count() == old @count() }

// So a job has as many pages as the broker last said that it holds, or fewer while it settles.
claim never uses Blocks.resize except [Pages.settle, Pages.free]
claim never uses Memory.settle except [Pages.settle]
claim never uses Blocks.new except [with_lease]
claim never uses Pages.free except [with_lease]

pub fn Pages.count(self) -> Size { @blocks.count }

// What a page holds, for claims.
pub spec fn Pages.page(self, number: Int) -> [u8] { @blocks.page(number) }

// Returns a page's bytes, to read or to change.
pub fn Pages.at(self, number: Size) -> edit [u8] {
  require number < @count()

  @blocks.at(number)
}

// Exchanges two pages' numbers. Use it in `save` to choose which pages go. It only copies pages of
// up to 4 KiB. A larger one may be copied once at a recall, if it's kept in place of another.
pub fn Pages.swap(edit self, a: Size, b: Size) {
  require a < @count(), b < @count()
  claim @page(a) == (old self).page(b) and @page(b) == (old self).page(a)
  claim every other in 0..@count() {
    other == a or other == b or @page(other) == (old self).page(other)
  }

  @blocks.swap(a, b)
}

// Adds to the bytes that reports show this job has written to disk for lack of memory.
pub fn Pages.record_spill(self, bytes: Size) uses Memory {
  stop_on_misuse(() => Memory.record_spill(@membership.id, bytes))
}

fn Pages.save_from<E>(edit self, keep: Size, save: fn(edit Pages, Size) fails E) fails E {
  claim @membership.id == old @membership.id

  id = @membership.id
  save(edit self, keep) catch e {
    @check_owner(id)
    fail e
  }

  @check_owner(id)
}

fn Pages.check_owner(self, id: JobId) {
  if @membership.id != id { panic("`save` exchanged its pages for another lease's") }
}

// Pages are freed before the broker hears of it, since another job may allocate its own at once. If
// the recall has been dropped meanwhile, they come back as zeros.
fn Pages.settle(edit self, keep: Size) {
  claim before Memory.settle(_, kept) { last Blocks.resize(count: kept) returned _ }
  claim last Memory.settle(id, kept) returned held
    and id == @membership.id
    and kept == keep
    and @count() == held

  claim every number in 0..@count() {
    @page(number)
      == if number < min(keep, old @count()) {
        (old self).page(number)
      } else {
        repeated_byte(0, @page_size)
      }
  }

  @blocks.resize(keep)
  held = stop_on_misuse(() => Memory.settle(@membership.id, keep))
  @blocks.resize(held)
}

// This comes before the job leaves, for the same reason. After a panic, the runtime frees the pages
// before it runs the cleanup.
fn Pages.free(edit self) {
  // `work` may have exchanged its pages for another broker's, which `leave` would quietly ignore.
  _ = stop_on_misuse(() => Memory.is_waiting(@membership.id))
  @blocks.resize(0)
}
