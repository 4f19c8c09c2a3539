// The dipper's route over a finished riverbed. It crosses the first row, steps downstream on the
// bank, crosses back along the next, and so on.

const seconds_per_cell = 1.1
const seconds_on_bank = 0.9

// `across` is in cells from the left shore, and each row begins and ends half a cell up a bank.
// `arrival` rises from 0 to 1 as the bird steps down from the row before.
pub data Whereabouts { row: Int, across: F64, heads_right: Bool, arrival: F64 }

// On a bank, this is just outside the grid.
pub fn Whereabouts.column(self) -> Int {
  @across.floor().to_int() else panic("the bird is nowhere")
}

fn row_seconds(columns: Int) -> F64 { seconds_on_bank + F64(columns + 1) * seconds_per_cell }

pub fn total_seconds(rows: Int, columns: Int) -> F64 { F64(rows) * row_seconds(columns) }

pub fn whereabouts(rows: Int, columns: Int, seconds: F64) -> Whereabouts {
  row = (seconds / row_seconds(columns)).floor().to_int_clamped(0, rows - 1)
  in_row = seconds - F64(row) * row_seconds(columns)
  walked = ((in_row - seconds_on_bank) / seconds_per_cell).clamp(0.0, F64(columns + 1))
  heads_right = row % 2 == 0
  Whereabouts {
    row,
    across: if heads_right { walked - 0.5 } else { F64(columns) + 0.5 - walked },
    heads_right,
    arrival: min(in_row / seconds_on_bank, 1.0),
  }
}
