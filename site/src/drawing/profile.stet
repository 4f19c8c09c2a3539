// The shape of one row, seen from downstream. x is measured from the left bank, and y down from the
// water's surface.
import ./pen { blend, cell_size }
import ../rules/grid { Spot }
import ../rules/notebook { Notebook }

pub const bank_top = -18.0
const rock_top = -30.0

// `floor` is the y of the bed in the middle of a cell. `rock` is 1 for a boulder and 0 for water,
// and lies between them while one row turns into the next.
pub data Station { floor: F64, rock: F64 = 0.0 }

pub fn Station.top(self) -> F64 { blend(@floor, rock_top, @rock) }

pub data Profile { stations: List<Station> }

// `step` is how far one unit of depth is drawn.
pub fn Profile.new(notebook: Notebook, row: Int, step: F64) -> Profile {
  clues = notebook.survey.clues[row]
  depths = List.filled_by(clues.size, column => notebook.reading(Spot { row, column }).depth)
  var stations = List<Station>()
  for column, clue in clues {
    // A boulder or chart paper hides an unknown floor, which only has to meet its neighbors.
    near = depths[max(column - 1, 0)..min(column + 2, depths.size)].filter_map(depth => depth)
    depth = depths[column] else near.max() else 1
    stations.push(Station {
      floor: F64(depth) * step,
      rock: if clue == :boulder { 1.0 } else { 0.0 },
    })
  }

  Profile { stations }
}

// The stations on either side of x, and how far it is from the first to the second.
fn Profile.around(self, x: F64) -> (Station, Station, F64) {
  position = x / cell_size - 0.5
  left = position.floor().to_int_clamped(-2, @stations.size)
  bank = Station { floor: bank_top }
  (@stations.get(left) else bank, @stations.get(left + 1) else bank, position - F64(left))
}

pub fn Profile.floor_at(self, x: F64) -> F64 {
  (left, right, share) = @around(x)
  blend(left.floor, right.floor, ease(share, 0.22, 0.78))
}

// The y of the dipper's feet. It walks on the bed, but swims clear of a bank's or a boulder's side.
pub fn Profile.path_at(self, x: F64) -> F64 {
  (left, right, share) = @around(x)
  dive = if left.top() < 0.0 { 0.2 } else { 0.0 }
  climb = if right.top() < 0.0 { 0.2 } else { 0.0 }
  blend(left.top(), right.top(), ease(share, 0.22 - climb, 0.78 + dive))
}

// A profile that's part of the way from this one to the next.
pub fn Profile.toward(self, next: Profile, share: F64) -> Profile {
  stations = List.filled_by(@stations.size, at => Station {
    floor: blend(@stations[at].floor, next.stations[at].floor, share),
    rock: blend(@stations[at].rock, next.stations[at].rock, share),
  })

  Profile { stations }
}

// Rises smoothly from 0 to 1 as `share` goes from `from` to `to`.
pub fn ease(share: F64, from: F64, to: F64) -> F64 {
  part = ((share - from) / (to - from)).clamp(0.0, 1.0)
  part * part * (3.0 - 2.0 * part)
}
