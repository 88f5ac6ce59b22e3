import ./helpers { Few }

// Tries every row after the first, and prefers the nearer of two that are equally good.
fn plain_step(rows: [Cost]) -> Cost? {
  from = rows[0]
  rows[1..].min_by(row => F64(row.spill - from.spill) / F64((row.pages - from.pages).abs()))
}

test "a route always offers the best step to a row that's left" (
  gains: List<(Few, Few)>,
  choices: List<Bool>,
) {
  var rows: List<Cost> = [Cost { pages: 0, spill: 1 << 20 }]
  for (added, saved) in gains {
    last = rows[rows.size - 1]
    rows.push(Cost { pages: last.pages + added + 1, spill: last.spill - saved * saved - 1 })
  }

  if each(false, true) { rows.reverse() }
  var route = Route.new(rows)
  for does_fit in choices {
    expect route.step()?.row == plain_step(rows)
    step = route.step() else return
    to = try rows.find(step.row)
    if does_fit {
      route.advance()
      rows.remove_range(0, to)
    } else {
      route.cut_short()
      rows.truncate(to)
    }
  }
}
