import sim
import ./core/helpers { elastic }

type Exchanger = work | safe_point | declare

// Exchanges a new lease's pages for `other`'s, at one of the places that can reach them.
fn exchange(edit other: Lease, exchanger: Exchanger, gives_up: Bool) {
  with_lease(elastic(1, 4), lease => match exchanger {
    :work => exchange_pages(edit lease.pages, edit other.pages, gives_up)
    :safe_point => {
      // This leaves a recall to answer.
      lease.declare(CostTable.fixed(1), (_, _) => fail Broken {}) catch Broken(_) {}
      lease.safe_point((pages, _) => exchange_pages(edit pages, edit other.pages, gives_up))
    }
    :declare => lease.declare(
      CostTable.fixed(2),
      (pages, _) => exchange_pages(edit pages, edit other.pages, gives_up),
    )
  }) catch Broken(_) {}
}

fn exchange_pages(edit a: Pages, edit b: Pages, gives_up: Bool) {
  swap(edit a, edit b)
  if gives_up { fail Broken {} }
}

// The size of a page.

test "pages are 64 KiB by default" with Memory = new(100) {
  with_lease(CostTable.fixed(1), lease => {
    expect lease.pages.page_size == 65_536 and lease.pages.at(0).size == 65_536
  })
}

// Misuse: exchanging pages between leases.

test "a `save` that exchanges its pages for another lease's ends only that job"
    with Memory = new(10, 4) {
  // It would be told to keep more pages than it holds, or fewer than its minimum.
  other_size = each(1, 4)
  sim.allow_panics(1)
  _ = tasks.all(
    () => {
      expect tasks.isolated(() => with_lease(CostTable.fixed(other_size), other => {
        with_lease(elastic(1, 8), lease => {
          sleep(2s)
          lease.safe_point((pages, _) => swap(edit pages, edit other.pages))
        })
      })) fails tasks.StopReport { .. }
    },
    () => {
      sleep(1s)
      with_lease(CostTable.fixed(4), _ => {})
    },
  )

  expect report().granted == 0
}

test "a job can't end with another broker's pages, and leave its own on the books" {
  sim.allow_panics(1)
  expect tasks.isolated(() => {
    with Memory = new(10, 4) {
      with_lease(CostTable.fixed(10), outer => {
        with Memory = new(10, 4) {
          with_lease(CostTable.fixed(3), inner => swap(edit inner.pages, edit outer.pages))
        }
      })
    }
  }) fails tasks.StopReport { .. }
}

test "only `work` may exchange pages, within one broker, and then the books follow them" {
  (exchanger, gives_up) = (each(Exchanger.all), each(false, true))
  shares_broker = each(false, true)
  sim.allow_panics(1)
  ending = tasks.isolated(() => {
    with Memory = new(10, 4) {
      with_lease(CostTable.fixed(3), other => {
        if shares_broker {
          exchange(edit other, exchanger, gives_up)
        } else {
          with Memory = new(10, 4) { exchange(edit other, exchanger, gives_up) }
        }

        expect report().granted == other.pages.count()
      })

      expect report().jobs.is_empty()
    }

    "ran"
  }) catch tasks.StopReport(_) {
    "panicked"
  }

  expect ending == if exchanger is :work and shares_broker { "ran" } else { "panicked" }
}

test "a `save` that exchanges its pages and then fails doesn't leave its job waiting"
    with Memory = new(10, 4) {
  sim.allow_panics(1)
  expect tasks.isolated(() => with_lease(CostTable.fixed(2), other => {
    with_lease(
      elastic(1, 8),
      lease => lease.declare(
        CostTable.fixed(3),
        (pages, _) => exchange_pages(edit pages, edit other.pages, gives_up: true),
      ),
    )
  })) fails tasks.StopReport { .. }

  expect report().jobs.is_empty()
}
