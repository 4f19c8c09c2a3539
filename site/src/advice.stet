// What the notebook says about the selected cell.
import ./rules/checking { tally, too_steep, unfilled }
import ./rules/grid { Spot, spots }
import ./rules/notebook { Entry, Notebook }
import ./rules/survey { Clue, Survey }
import ./wording { cell_name, row_letter }

pub fn about_cell(notebook: Notebook, spot: Spot) -> Text {
  if broken_law(notebook, spot) is some(complaint) { return complaint }
  if notebook.is_ready_to_ink() {
    return "Every cell has one pair, but only ink finishes a survey."
  }

  to_fill = unfilled(notebook).size
  if to_fill == 0 {
    complaints = spots(notebook.survey.clues).filter_map(other => broken_law(notebook, other))
    if complaints.first() is some(complaint) { return "Nearly there. {complaint}" }
  }

  :ink(pair) = notebook.entry(spot) else return about_clue(notebook.survey.clue(spot))
  "Depth {pair.depth} × speed {pair.speed} carries {pair.carried()}. {to_fill.with_noun("cell", "cells")} to go."
}

fn broken_law(notebook: Notebook, spot: Spot) -> Text? {
  if too_steep(notebook, spot).first() is some(other) {
    return "{cell_name(spot)} and {cell_name(other)} are neighbors, so their depths can differ by at most 1."
  }

  count = tally(notebook, spot.row)
  flow = notebook.survey.flow
  row = "Row {row_letter(spot.row)}"
  match count.balance {
    :open | :exact => none
    :short => "{row} carries {count.total}, which is {flow - count.total} short of {flow}."
    :over if count.total > flow =>
      "{row} carries {count.total}, which is {count.total - flow} more than {flow}."
    :over => "{row} already carries {count.total} of {flow}, which leaves too little for the rest."
  }
}

fn about_clue(clue: Clue) -> Text {
  match clue {
    :boulder => "A boulder carries nothing, so the rest of its row takes the whole flow."
    :whole(pair) => "The dipper measured all of this: depth {pair.depth} × speed {pair.speed} carries {pair.carried()}."
    :carries(amount) => "This cell carries {amount}. Which depth × speed makes {amount}? Its depth has to be within 1 of each neighbor’s."
    :depth(depth) => "This cell is {depth} deep. Which speed makes its row add up?"
    :speed(speed) =>
      "This cell’s speed is {speed}. Which depth suits its neighbors, and makes its row add up?"
    :lost => "This scrap was lost. Work out what the cell carries from its row, and its depth from its neighbors."
  }
}

// Why something that was typed doesn't fit the cell.
pub fn about_refusal(survey: Survey, spot: Spot, typed: Entry) -> Text {
  limit = survey.limit
  match (survey.clue(spot), typed) {
    (:boulder | :whole(_), _) => about_clue(survey.clue(spot))
    (:carries(amount), :depth(depth)) if depth <= limit =>
      "At depth {depth}, no speed from 1 to {limit} carries {amount}."
    (:carries(amount), :ink(pair)) if pair.speed <= limit =>
      "{wording.pair(pair)} is {pair.carried()}, but this cell carries {amount}."
    else => "In this reach, depths and speeds only go up to {limit}."
  }
}
