// The page as a whole.
import test_tabs { css, open_tab }
import ./playing { go_to }
import ./rules/grid { spots }
import ./rules/notebook { Notebook }
import ./rules/reach { Reach }
import ./rules/setter { set_puzzle }
import ./wording { cell_name, describe_cell }

with test_tabs

// The puzzles are pinned in setter.tests, which doesn't run the page's JavaScript.
test "the browser sets the puzzles that are pinned" {
  tab = open_tab("/")
  for reach in Reach.all {
    go_to(tab, reach.name)
    pinned = Notebook(set_puzzle(reach, 1).survey)
    for spot in spots(pinned.survey.clues) {
      expect tab.name_of(css("#cell-{cell_name(spot)}")) == describe_cell(pinned, spot)
    }
  }
}

test "random clicks, keys and reloads break nothing" {
  set_time_limit(120s)
  tab = open_tab("/")
  tab.set_frame_rate(1)
  tab.run_random_steps(60)
}
