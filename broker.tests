// What the tests of all of broker's parts share, and then the tests of reports. Each part's own
// tests are beside it, grouped by rule, and threads.tests runs them all together.
import sim
import ./core/helpers { elastic, table_of }

// Drawn values are small, so that jobs often compete.
pub type Minimum = Int where 1 <= it <= 8
pub type PageCount = Int where 0 <= it <= 12
type Seconds = Int where 0 <= it <= 3

data Broken {}

// With pages of this size, 32 of them are large.
const mebibyte = 1 << 20

pub fn sleep(time: Duration) { _ = tasks.sleep(time) }

fn millis<E>(run: fn() fails E) -> Int {
  start = Clock.monotonic()
  run()
  (Clock.monotonic() - start).ms()
}

// For a safe point at which nothing should be recalled.
fn never_save(edit _pages: Pages, keep: Size) { panic("it was told to keep only {keep} pages") }

fn never_work(edit _lease: Lease) { panic("its work was run") }

// What each job holds, and its target.
fn holdings() -> List<(Size, Size)> { report().jobs.map(job => (job.pages, job.target)) }

fn waiters() -> List<Bool> { report().jobs.map(job => job.is_waiting) }

pub fn budget_and_goal() -> (Size, Size) { (report().budget, report().goal) }

fn last_row() -> Text { "{report()}".trim_end().lines().last() else "" }

fn Lease.yield_pages(edit self) {
  @safe_point((_, _) => {})
}

fn Lease.number_pages(edit self) {
  for number in 0..@pages.count() { @pages.at(number).fill(u8(number + 1)) }
}

// Whether the job has just `count` pages that hold what `number_pages` wrote, and then so many that
// are all zeros.
fn Lease.has_numbered_pages(self, count: Size, then_zeros: Size = 0) -> Bool {
  List.filled_by(@pages.count(), n => copy @pages.at(n)) == List.filled_by(
    count + then_zeros,
    n => List.filled(4, u8(if n < count { n + 1 } else { 0 })),
  )
}

// Runs two jobs inside each other, each with a minimum of 10 pages and a loan of 40 more. The
// second would spill 1000 bytes without its loan.
fn with_two_loans<E>(first_spill: Size, work: fn(edit Lease, edit Lease) fails E) {
  with_lease(
    table_of([(10, 1000), (50, 0)]),
    a => with_lease(table_of([(10, 1000), (50, 0)]), b => {
      a.declare(table_of([(10, first_spill), (50, 0)]), never_save)
      expect holdings() == [(50, 50), (50, 50)]
      work(edit a, edit b)
    }),
  )
}

// Runs a job that has all 40 pages, and gives up just those that it has to.
fn with_every_page<E>(work: fn(edit Lease) fails E) {
  sim.set_max_delay(0ms)
  with_lease(table_of(List.filled_by(41, pages => (pages, 40 - pages))), work)
}

// Runs a job of a fixed size that joins after `delay`, and stays for a minute once it has started.
fn visit(delay: Duration, pages: Size) {
  sleep(delay)
  with_lease(CostTable.fixed(pages), _ => sleep(1m))
}

// Reports.

test "reports show grants, recalls and spills, and remember jobs that have ended"
    with Memory = new(10, 4) {
  _ = tasks.all(
    () => with_lease(elastic(2, 10), name: "sort", lease => {
      sleep(2s)
      expect report().jobs.map(job => (job.minimum, job.pages, job.target))
        == [(2, 10, 6), (0, 0, 4)]
      lease.safe_point((pages, keep) => pages.record_spill((pages.count() - keep) * 1000))
      expect lease.report().usage.bytes_spilled == 4000
      expect "{report()}".trim_end() == """
        job               pages  peak  grants  recalls  bytes spilled
        sort                  6    10       1        1          4,000
        count (waiting)       0     0       0        0              0
        all, of 10 pages      6    10       1        1          4,000
        """
      sleep(1s)
    }),
    () => {
      sleep(1s)
      with_lease(CostTable.fixed(4), name: "count", lease => {
        lease.pages.record_spill(5)
        sleep(2s)
      })
    },
  )

  total = Usage {
    peak_pages: 10,
    grants: 2,
    pages_granted: 14,
    recalls: 1,
    pages_recalled: 4,
    bytes_spilled: 4005,
  }

  expect report() == Report { budget: 10, goal: 10, granted: 0, jobs: [], total }
}

test "a report shows every job that's waiting, even one that there's no room for yet"
    with Memory = new(10, 4) {
  sim.set_max_delay(0ms)
  _ = tasks.all(
    () => with_lease(CostTable.fixed(6), _ => {
      sleep(4s)
      expect waiters() == [false, true, true]
      expect "{report()}".count("(waiting)") == 2
    }),
    () => {
      sleep(1s)
      with_lease(CostTable.fixed(2), lease => {
        lease.declare(CostTable.fixed(5), never_save)
        sleep(1s)
        expect report().jobs.map(job => (job.pages, job.is_waiting)) == [(5, false), (5, false)]
      })
    },
    () => {
      sleep(2s)
      with_lease(CostTable.fixed(5), _ => sleep(2s))
    },
  )
}

test "a report shows the goal while the budget is falling to it" with Memory = new(100, 4) {
  with_lease(elastic(0, 100), lease => {
    set_budget(0)
    expect budget_and_goal() == (100, 0)
    expect last_row().starts_with("all, of 100 pages, falling to 0  ")
    lease.yield_pages()
    expect budget_and_goal() == (0, 0) and last_row().starts_with("all, of 0 pages  ")
  })
}

test "spills that add up to more than an Int holds stay at the largest one"
    with Memory = new(1, 1) {
  with_lease(CostTable.fixed(1), lease => {
    for _ in 0..200 { lease.pages.record_spill(Size.largest()) }
    expect lease.report().usage.bytes_spilled == Int.max_value()
  })

  expect report().total.bytes_spilled == Int.max_value()
}

// A job can be granted more than it's able to allocate, and then only that job should end.
test "grants that add up to more than an Int holds stay at the largest one" {
  var state = new(Size.largest(), 1)
  for _ in 0..200 {
    id = state.join(CostTable.fixed(Size.largest()), "")
    expect state.settle(id, 0) == Size.largest()
    state.leave(id)
  }

  expect state.report().total.pages_granted == Int.max_value()
}
