import ../rules/samples { at, brook_survey, pair }

test "the dipper walks on the bed and over a boulder, and never through the ground" {
  var notebook = Notebook(brook_survey())
  notebook.write(at(1, 2), :ink(pair(4, 3)))
  row = Profile(notebook, 1, 10.0)
  expect [-50.0, 50.0, 150.0, 250.0, 350.0].map(x => row.path_at(x))
    == [bank_top, 20.0, rock_top, 40.0, bank_top]
  for x in -50..=350 { expect row.path_at(F64(x)) <= row.floor_at(F64(x)) }
}
