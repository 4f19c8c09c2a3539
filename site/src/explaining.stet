// Puts a hint into words.
import ./rules/grid { Spot }
import ./rules/hint { Hint, Reason, Step }
import ./rules/notebook { Notebook }
import ./rules/river { Pair }
import ./wording { cell_name, depth_span, series }

// A longer list of pairs is only counted.
const max_pairs_listed = 4

pub fn explain(hint: Hint, notebook: Notebook) -> Text {
  :step(step) = hint else {
    if notebook.entry(hint.spot()) is :pencil(_) {
      return "The dipper has been down to look, and the right pair isn’t among these pencil marks."
    }

    return "The dipper has been down to look, and what’s written here isn’t right."
  }

  sentences = [
    opening(step, notebook),
    about_neighbors(step.reasons),
    about_row(step, notebook),
    conclusion(step),
  ]
  sentences.filter(sentence => not sentence.is_empty()).join(" ")
}

fn opening(step: Step, notebook: Notebook) -> Text {
  if notebook.entry(step.spot) != :blank { return "Your notes allow {list(step.before)}." }
  match notebook.survey.clue(step.spot) {
    :carries(amount) =>
      "With factors up to {notebook.survey.limit}, {amount} can only be {list(step.before)}."
    :depth(depth) => "This cell is {depth} deep."
    :speed(speed) => "This cell’s speed is {speed}."
    else => "This scrap was lost."
  }
}

fn about_neighbors(reasons: [Reason]) -> Text {
  var facts = List<Text>()
  for reason in reasons {
    if reason is :neighbor(spot, pairs) {
      facts.push("{cell_name(spot)} is {depths_of(pairs)} deep")
    }
  }

  if facts.is_empty() { "" } else { "Next to it, {series(facts, "and")}." }
}

// A gap in a neighbor's depths can be the whole reason, so only an unbroken run is shortened.
fn depths_of(pairs: [Pair]) -> Text {
  depths = List.filled_by(9, at => at + 1).filter(depth => pairs.any(pair => pair.depth == depth))
  is_run = depths.size > 2 and depths[depths.size - 1] - depths[0] == depths.size - 1
  if is_run { depth_span(pairs) } else { series(depths.map(depth => "{depth}"), "or") }
}

fn about_row(step: Step, notebook: Notebook) -> Text {
  some(:row_total(remainder, partners)) = step.reasons.last() else return ""

  // The gauge leaves out pencil marks, so name any product that's known only from those.
  var text = ""
  for column in 0..notebook.survey.clues[step.spot.row].size {
    other = Spot { ..step.spot, column }
    if other == step.spot or partners.has(other) { continue }
    if notebook.reading(other).carried is none and notebook.entry(other) is :pencil(marks) {
      text.add("{cell_name(other)} will carry {marks[0].carried()}. ")
    }
  }

  if partners.is_empty() {
    return "{text}The rest of the row leaves {remainder} for this cell."
  }

  "{text}This cell has to share {remainder} with {series(partners.map(cell_name), "and")}."
}

fn conclusion(step: Step) -> Text {
  if step.reasons.is_empty() { return "" }
  if step.after.size == 1 {
    "So it’s {list(step.after)}."
  } else {
    "That leaves {list(step.after)}."
  }
}

fn list(pairs: [Pair]) -> Text {
  if pairs.size > max_pairs_listed { return "{pairs.size} pairs" }
  series(pairs.map(wording.pair), "or")
}
