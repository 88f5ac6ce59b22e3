import random { Rng }
import ./costs { Cost, CostTable }

// Makes a table from (pages, spill) pairs, of which the first is the minimum.
pub fn table_of(pairs: [(Size, Size)]) -> CostTable {
  rows = pairs.map(((pages, spill)) => Cost { pages, spill })
  CostTable.new(rows[0], rows[1..]) catch e { panic("{e}") }
}

// The more pages the better, up to `most`.
pub fn elastic(minimum: Size, most: Size) -> CostTable {
  table_of(List.filled_by(most - minimum + 1, i => (minimum + i, most - minimum - i)))
}

// Generated tables use small numbers, so that jobs often compete and steps often tie.
pub type Few = Int where 0 <= it <= 7
pub type Gains = List<(Few, Few)> where it.size <= 4
pub data Sketch { minimum: Few, gains: Gains }

pub fn Sketch.costs(self) -> CostTable {
  var pairs: List<(Size, Size)> = [(@minimum, 200)]
  for (added, saved) in @gains {
    (pages, spill) = pairs[pairs.size - 1]
    pairs.push((pages + added + 1, spill - saved * saved))
  }

  table_of(pairs)
}

pub fn any_sketch(edit rng: Rng) -> Sketch {
  var gains: Gains = []
  for _ in 0..rng.below(5) { gains.push((rng.below(8), rng.below(8))) }
  Sketch { minimum: rng.below(8), gains }
}
