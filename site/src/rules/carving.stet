// Makes up a riverbed. Nothing here is trusted, since `Puzzle.of` checks whatever it proposes.
import random { Rng }
import ./deduction { by_factoring, by_row_total }
import ./grid { Spot, spots }
import ./reach { Reach }
import ./river { Bed, Cell }
import ./survey { Clue }

// Returns a bed and its flow, or none if some row can't be made to carry that flow.
pub fn carve(reach: Reach, edit rng: Rng) -> (Bed, Int)? {
  var channel: List<List<Clue>> =
    sound_depths(reach, edit rng).map(row => row.map(depth => Clue.depth(depth)))
  if not drop_boulders(edit channel, reach.boulders, edit rng) { return none }
  options = channel.map(row => row.map(clue => by_factoring(clue, reach.limit)))

  // The tightest row runs nearly as fast as it can, so the water quickens where it's narrowed.
  capacity = try options.map(row => row.sum(most_carried)).min()
  flow = capacity * (70 + rng.below(25)) / 100
  var bed: Bed = []
  for row in options { bed.push(try choose_speeds(row, flow, edit rng)) }
  (bed, flow)
}

fn most_carried(choices: [Cell]) -> Int { choices.map(cell => cell.carried()).max() else 0 }

// Depths follow a channel that winds from bank to bank, as closely as their neighbors allow.
fn sound_depths(reach: Reach, edit rng: Rng) -> List<List<Int>> {
  first_bend = rng.float() * 6.0
  var depths = List.filled(reach.rows, List.filled(reach.columns, 1))
  for Spot { row, column } in spots(depths) {
    deepest_at = 0.5 + 0.3 * (first_bend + F64(row) * 0.9).sin()
    across = (F64(column) + 0.5) / F64(reach.columns)
    wanted = F64(reach.limit) * (0.85 - 1.1 * (across - deepest_at).abs()) + rng.normal()
    var low = 1, high = reach.limit
    for earlier in [depths.get(row - 1)?.get(column), depths[row].get(column - 1)] {
      depth = earlier else continue
      low = max(low, depth - 1)
      high = min(high, depth + 1)
    }

    depths[row][column] = wanted.round().to_int_clamped(low, high)
  }

  depths
}

// No two boulders touch, even at a corner, so they never dam the stream or shut off a pool.
fn drop_boulders(edit channel: List<List<Clue>>, count: Int, edit rng: Rng) -> Bool {
  var places = spots(channel), boulders = List<Spot>()
  rng.shuffle(edit places)
  for spot in places {
    if boulders.size == count { break }
    touches = boulders.any(
      other => (other.row - spot.row).abs() <= 1 and (other.column - spot.column).abs() <= 1
    )
    in_row = boulders.count(other => other.row == spot.row) + 1
    if touches or 2 * in_row >= channel[spot.row].size { continue }
    channel[spot.row][spot.column] = :boulder
    boulders.push(spot)
  }

  boulders.size == count
}

// Picks each cell at random, from those that still let the row add up.
fn choose_speeds(take row: List<List<Cell>>, flow: Int, edit rng: Rng) -> List<Cell>? {
  for column in 0..row.size {
    cell = try rng.choice(by_row_total(row[column], row, column, flow))
    row[column] = [cell]
  }

  row.map(choices => choices[0])
}
