// Places in a grid, which is a list of rows. Row 0 is farthest upstream, and column 0 is at the
// left.
import json { Json }

pub data Spot is Json { row: Int, column: Int }

pub fn is_inside<T>(grid: [List<T>], spot: Spot) -> Bool {
  0 <= spot.row < grid.size and 0 <= spot.column < grid[spot.row].size
}

pub spec fn have_same_shape<A, B>(a: [List<A>], b: [List<B>]) -> Bool {
  a.size == b.size and every row in 0..a.size { a[row].size == b[row].size }
}

// Neighbors share a side. Cells that only meet at a corner aren't neighbors.
pub spec fn are_neighbors(a: Spot, b: Spot) -> Bool {
  (a.row - b.row).abs() + (a.column - b.column).abs() == 1
}

pub fn neighbors<T>(grid: [List<T>], spot: Spot) -> List<Spot> {
  claim every other: Spot {
    result.has(other) == (is_inside(grid, other) and are_neighbors(spot, other))
  }

  around = [
    Spot { ..spot, row: spot.row - 1 },
    Spot { ..spot, column: spot.column - 1 },
    Spot { ..spot, column: spot.column + 1 },
    Spot { ..spot, row: spot.row + 1 },
  ]
  around.filter(other => is_inside(grid, other))
}

// Every spot of the grid, in reading order.
pub fn spots<T>(grid: [List<T>]) -> List<Spot> {
  claim every spot: Spot { result.has(spot) == is_inside(grid, spot) }

  var found = List<Spot>()
  for row, cells in grid {
    for column in 0..cells.size {
      invariant every spot: Spot {
        is_earlier = spot.row < row or (spot.row == row and spot.column < column)
        found.has(spot) == (is_inside(grid, spot) and is_earlier)
      }

      found.push(Spot { row, column })
    }
  }

  found
}
