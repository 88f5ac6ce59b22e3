import sim
import ./core/helpers { table_of }

// The more pages the better, up to `most`.
fn elastic(minimum: Size, most: Size) -> CostTable {
  table_of(List.filled_by(most - minimum + 1, i => (minimum + i, most - minimum - i)))
}

fn Lease.yield_pages(edit self) {
  @safe_point((_, _) => {})
}

fn pause(time: Duration) { _ = tasks.sleep(time) }

data Broken {}

test "a job shrinks for a newcomer at its safe point, and grows back afterward"
    with Memory = new(10, page_size: 4) {
  sim.set_max_delay(0ms)
  (saved, _) = tasks.all(
    () => with_lease(elastic(2, 10), lease => {
      for number in 0..10 { lease.pages.at(number).fill(u8(number + 1)) }
      pause(5s)
      expect lease.is_recalled() and lease.pages.count() == 10

      var rescued = List<u8>()
      lease.safe_point((pages, keep) => {
        pages.swap(0, 9)
        for number in keep..pages.count() { rescued.push(pages.at(number)[0]) }
      })

      expect not lease.is_recalled() and lease.pages.count() == 6
      pause(5s)
      lease.yield_pages()
      expect List.filled_by(10, n => lease.pages.at(n)[3]) == [10, 2, 3, 4, 5, 6, 0, 0, 0, 0]
      rescued
    }),
    () => {
      start = Clock.monotonic()
      pause(1s)
      with_lease(CostTable.fixed(4), lease => {
        expect Clock.monotonic() - start >= 5s
        expect List.filled_by(4, n => copy lease.pages.at(n)) == List.filled(4, [0, 0, 0, 0])
        lease.pages.at(0).fill(99)
      })
    },
  )

  expect saved == [7, 8, 9, 1]
}

test "a job that can't save keeps its pages, and is asked again" with Memory = new(10, 4) {
  _ = tasks.all(
    () => with_lease(elastic(2, 10), lease => {
      pause(2s)
      expect lease.safe_point((_, _) => fail Broken {}) fails Broken {}
      expect lease.pages.count() == 10 and lease.is_recalled()
    }),
    () => {
      pause(1s)
      with_lease(CostTable.fixed(4), _ => {})
    },
  )
}

test "a minimum over the budget fails at once" with Memory = new(10, 4) {
  expect with_lease(CostTable.fixed(11), _ => {}) fails OverBudget { minimum: 11, budget: 10 }
}

test "a job's pages go back if it fails, panics or stops waiting" with Memory = new(10, 4) {
  whole = CostTable.fixed(10)
  expect with_lease(whole, _ => fail Broken {}) fails Broken {}

  sim.allow_panics(1)
  expect tasks.isolated(() => with_lease(whole, _ => panic("a bug"))) fails tasks.StopReport { .. }

  with_lease(CostTable.fixed(1), _ => {
    expect tasks.limit_waits(1s, () => with_lease(whole, _ => {})) fails :timed_out
  })

  expect with_lease(whole, lease => lease.pages.count()) == 10
}
