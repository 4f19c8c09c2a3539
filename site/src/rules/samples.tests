// A small survey that was worked out by hand, for the tests to share.
import ./grid { Spot }
import ./puzzle { Puzzle }
import ./river { Bed, Cell, Measure, Pair }
import ./survey { Survey }

pub fn at(row: Int, column: Int) -> Spot { Spot { row, column } }

pub fn pair(depth: Measure, speed: Measure) -> Pair { Pair { depth, speed } }

pub fn water(depth: Measure, speed: Measure) -> Cell { :water(pair(depth, speed)) }

pub fn brook_bed() -> Bed {
  [[water(1, 2), water(2, 3), water(3, 4)], [water(2, 4), :boulder, water(4, 3)]]
}

pub fn brook_survey() -> Survey {
  Survey {
    flow: 20,
    limit: 4,
    clues: [[:whole(pair(1, 2)), :carries(6), :lost], [:depth(2), :boulder, :speed(3)]],
  }
}

pub fn brook_puzzle() -> Puzzle {
  Puzzle.of(brook_survey(), brook_bed(), 2) else panic("the brook isn't a fair puzzle")
}
