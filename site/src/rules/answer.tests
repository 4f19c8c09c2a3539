import ./checking { is_finished }
import ./samples { at, brook_puzzle, pair }

test "the answer is inked in the player's cells, and finishes the survey" {
  notebook = answered(brook_puzzle())
  expect is_finished(notebook) and notebook.entries.size == 4
  expect notebook.entry(at(0, 1)) == :ink(pair(2, 3))
}
