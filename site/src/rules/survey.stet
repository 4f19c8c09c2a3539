// The scraps that the dipper brought back, and what it means to solve them.
import ./grid { Spot, have_same_shape }
import ./river { Bed, Cell, Measure, Pair, carries_flow, is_river, slopes_gently }

// What the survey says of one cell. Any two measurements give the third, so that case is `whole`.
pub type Clue = boulder | whole(Pair) | depth(Measure) | speed(Measure) | carries(Int) | lost

// No depth or speed is greater than `limit`.
pub data Survey { flow: Int, limit: Measure, clues: List<List<Clue>> }

pub fn Survey.clue(self, spot: Spot) -> Clue { @clues[spot.row][spot.column] }

// The five ways in which a cell's measurements can come back.
pub spec fn is_scrap_of(clue: Clue, pair: Pair) -> Bool {
  clue == :whole(pair)
    or clue == :depth(pair.depth)
    or clue == :speed(pair.speed)
    or (clue is :carries(amount) and amount == pair.depth * pair.speed)
    or clue == :lost
}

pub fn Clue.allows(self, cell: Cell, limit: Measure) -> Bool {
  claim result == match cell {
    :boulder => self == :boulder
    :water(pair) => max(pair.depth, pair.speed) <= limit and is_scrap_of(self, pair)
  }

  :water(pair) = cell else return self == :boulder
  if pair.depth > limit or pair.speed > limit { return false }
  match self {
    :boulder => false
    :whole(measured) => pair == measured
    :depth(depth) => pair.depth == depth
    :speed(speed) => pair.speed == speed
    :carries(amount) => pair.carried() == amount
    :lost => true
  }
}

pub spec fn solves(bed: Bed, survey: Survey) -> Bool {
  matches_clues(bed, survey) and carries_flow(bed, survey.flow) and slopes_gently(bed)
}

pub spec fn matches_clues(bed: Bed, survey: Survey) -> Bool {
  have_same_shape(bed, survey.clues) and every row in 0..bed.size {
    every column in 0..bed[row].size {
      survey.clues[row][column].allows(bed[row][column], survey.limit)
    }
  }
}

pub fn Survey.is_solved_by(self, bed: Bed) -> Bool {
  claim result == solves(bed, self)

  bed.size == @clues.size
    and (every row in 0..bed.size { allows_row(@clues[row], bed[row], @limit) })
    and is_river(bed, @flow)
}

fn allows_row(clues: [Clue], cells: [Cell], limit: Measure) -> Bool {
  clues.size == cells.size and every at in 0..cells.size { clues[at].allows(cells[at], limit) }
}
