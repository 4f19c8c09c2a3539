// Just what a player is expected to notice. This is only for proofs, which hold both the setter's
// deductions and the hints to it.
import ./deduction { Options, count_unknowns, fits_beside }
import ./grid { Spot, are_neighbors, is_inside }
import ./river { Cell }

// An option is crossed out just when it doesn't survive.
pub spec fn survives(
  cell: Cell,
  options: Options,
  spot: Spot,
  flow: Int,
  max_unknowns: Int,
) -> Bool {
  row = options[spot.row]
  suits_every_neighbor(cell, options, spot)
    and (count_unknowns(row) > max_unknowns
      or can_total(row, spot.column, row.size, flow - cell.carried()))
}

pub spec fn suits_every_neighbor(cell: Cell, options: Options, spot: Spot) -> Bool {
  every other: Spot {
    if is_inside(options, other) and are_neighbors(spot, other) {
      fits_beside(cell, options[other.row][other.column])
    }
  }
}

// Whether a row's first `width` cells could carry the total, leaving out the one in `column`.
pub spec fn can_total(row: [List<Cell>], column: Int, width: Int, total: Int) -> Bool {
  require width <= row.size
  claim if result { total >= 0 }

  if width <= 0 { return total == 0 }
  if width - 1 == column { return can_total(row, column, width - 1, total) }
  any cell in row[width - 1] { can_total(row, column, width - 1, total - cell.carried()) }
}
