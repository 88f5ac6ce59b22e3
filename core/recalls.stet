// Chooses whom to shrink when the minimums need `short` more pages than are free.
part of planner

// Returns the job that could give up all those pages for the least extra spill, and its new row.
fn cheapest_recall(bids: [Bid], short: i128) -> (Size, Cost)? {
  proved require short > 0
  claim never panics
  claim if result is some((job, row)) {
    job < bids.size and bids[job].allows(row) and bids[job].in_use().pages - row.pages >= short
  }

  claim every bid in bids {
    every row in bid.costs.rows {
      if bid.in_use().pages - row.pages >= short {
        result is some((job, chosen))
          and chosen.spill - bids[job].in_use().spill <= row.spill - bid.in_use().spill
      }
    }
  }

  var best: (Size, Cost)? = none, least = Int.max_value()
  for job, bid in bids {
    invariant match best {
      some((other, chosen)) => other < job and least == chosen.spill - bids[other].in_use().spill
      none => least == Int.max_value()
    }

    now = bid.in_use()
    row = bid.row_without(now, short)
    if now.pages - row.pages >= short and row.spill - now.spill <= least {
      best = (job, row)
      least = row.spill - now.spill
    }
  }

  best
}

// Shrinks jobs by the steps that cost the least per page. A step that would finish making room may
// be far larger than what's needed, so it's only noted as one way to end, and shorter steps go on.
// The cheapest of those endings adds at most twice the spill that the best choice would.
fn recall_by_steps(bids: [Bid], short: i128) -> List<Cost> {
  proved require short > 0
  claim result.size == bids.size and every job, bid in bids { bid.allows(result[job]) }
  claim never panics

  var rows = bids.map(bid => bid.in_use())
  var left = short, extra = i128(0)
  var routes = bids.map(bid => route_down(bid, short))
  var candidates = first_candidates(bids, routes)
  var cuts = List<(Size, Cost)>(), best: Ending? = none
  while candidates.peek() is some(Candidate { step, job, .. }) {
    invariant 0 < left <= short and extra.abs() <= cuts.size * (1 << 56)
    invariant rows.size == bids.size and every other, bid in bids { bid.allows(rows[other]) }
    invariant routes.size == bids.size
    invariant every other, route in routes {
      every stop in route.stops { bids[other].allows(stop.row) }
    }

    invariant every each in candidates.items() {
      each.job < bids.size and bids[each.job].allows(each.step.row)
    }

    invariant every cut in cuts { cut.0 < bids.size and bids[cut.0].allows(cut.1) }
    invariant if best is some(each) {
      each.cuts <= cuts.size and each.job < bids.size and bids[each.job].allows(each.row)
    }

    if step.pages < left {
      left -= step.pages
      extra += step.row.spill - rows[job].spill
      rows[job] = step.row
      cuts.push((job, step.row))
      routes[job].advance()
    } else {
      row = bids[job].row_without(rows[job], left)
      ending = Ending { cuts: cuts.size, job, row, extra: extra + row.spill - rows[job].spill }
      if best is not some(other) or ending.extra < other.extra { best = ending }
      routes[job].cut_short()
    }

    replace_first(edit candidates, candidate(bids[job], job, routes[job]))
  }

  ending = best else return rows
  rows = bids.map(bid => bid.in_use())
  for (job, row) in cuts[..ending.cuts] { rows[job] = row }
  rows[ending.job] = ending.row
  rows
}

// A way to make room, and the spill that it adds: the first so many cuts, and then one that brings
// `job` to `row`.
data Ending { cuts: Size, job: Size, row: Cost, extra: i128 }

// Returns the largest row that's at least `pages` below `from`, or the minimum's if none is.
fn Bid.row_without(self, from: Cost, pages: i128) -> Cost {
  proved require pages > 0

  @costs.row_within(Int(max(from.pages - pages, 0)))
}

// Returns the route from the row in use down to the first that makes all the room by itself.
fn route_down(bid: Bid, short: i128) -> Route {
  proved require short > 0
  claim every stop in result.stops { bid.allows(stop.row) }
  claim never panics

  (rows, from) = (bid.costs.rows[..], bid.in_use())
  lowest = bid.row_without(from, short)
  start = rows.partition_point(row => row.pages < lowest.pages)
  end = rows.partition_point(row => row.pages <= from.pages)
  Route.new(rows[start..end].reversed())
}
