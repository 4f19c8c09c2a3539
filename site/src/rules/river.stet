// A riverbed, and the two laws that every river keeps.
import json { Json }
import ./grid { Spot, are_neighbors, is_inside, spots }

// A depth or a speed. Each is one digit, so that it's typed with one key.
pub type Measure = Int where 1 <= it <= 9

pub data Pair is Json { depth: Measure, speed: Measure }

pub fn Pair.carried(self) -> Int { Int(@depth) * @speed }

pub type Cell = boulder | water(Pair)

pub fn Cell.carried(self) -> Int {
  match self {
    :boulder => 0
    :water(pair) => pair.carried()
  }
}

pub type Bed = List<List<Cell>>

// The first law: the products in each row add up exactly to the flow.
pub spec fn carries_flow(bed: Bed, flow: Int) -> Bool {
  every row in bed { row.sum(cell => cell.carried()) == flow }
}

// The second law: neighboring depths differ by at most one. A boulder has no depth.
pub spec fn slopes_gently(bed: Bed) -> Bool {
  every a: Spot {
    every b: Spot {
      if are_neighbors(a, b) { is_gentle(bed, a, b) }
    }
  }
}

pub fn can_adjoin(a: Cell, b: Cell) -> Bool {
  :water(first) = a else return true
  :water(second) = b else return true
  (first.depth - second.depth).abs() <= 1
}

pub fn is_river(bed: Bed, flow: Int) -> Bool {
  claim result == (carries_flow(bed, flow) and slopes_gently(bed))

  bed.all(row => row.sum(cell => cell.carried()) == flow) and has_no_ledge(bed)
}

fn has_no_ledge(bed: Bed) -> Bool {
  claim result == slopes_gently(bed)

  spots(bed).all(here => {
    below = Spot { ..here, row: here.row + 1 }
    right = Spot { ..here, column: here.column + 1 }
    is_gentle(bed, here, below) and is_gentle(bed, here, right)
  })
}

fn is_gentle(bed: Bed, a: Spot, b: Spot) -> Bool {
  if not is_inside(bed, a) or not is_inside(bed, b) { return true }
  can_adjoin(bed[a.row][a.column], bed[b.row][b.column])
}
