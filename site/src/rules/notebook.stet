// What the player has written on a survey.
import json { Json }
import ./grid { Spot, is_inside }
import ./river { Cell, Measure, Pair }
import ./survey { Survey }

// An inked pair is the player's answer, and pencilled pairs are only maybes.
pub type Entry = blank | depth(Measure) | pencil(List<Pair>) | ink(Pair)
pub Entry is Json

pub type Entries = Map<Spot, Entry>

pub type Notebook { pub readonly survey: Survey, pub readonly entries: Entries }
  // Nothing that's written contradicts one of the dipper's scraps.
  claim every spot, entry in @entries { accepts(@survey, spot, entry) }

pub fn accepts(survey: Survey, spot: Spot, entry: Entry) -> Bool {
  if not is_inside(survey.clues, spot) { return false }
  clue = survey.clue(spot)
  if clue is :boulder | :whole(_) { return false }
  match entry {
    :blank => true
    :depth(depth) => clue is :carries(_) | :lost and has_depth(survey, spot, depth)
    :pencil(pairs) =>
      not pairs.is_empty() and pairs.all(pair => clue.allows(:water(pair), survey.limit))
    :ink(pair) => clue.allows(:water(pair), survey.limit)
  }
}

fn has_depth(survey: Survey, spot: Spot, depth: Measure) -> Bool {
  any speed in 1..=survey.limit {
    survey.clue(spot).allows(:water(Pair { depth, speed }), survey.limit)
  }
}

// Saved entries may have been tampered with, so any that don't fit the survey are dropped.
pub fn Notebook.new(survey: Survey, saved: Entries = Map()) -> Notebook {
  var notebook = Notebook { survey, entries: Map() }
  for spot, entry in saved { notebook.write(spot, entry) }
  notebook
}

pub fn Notebook.entry(self, spot: Spot) -> Entry { @entries.get(spot) else :blank }

// Does nothing if the cell's scrap rules the entry out.
pub fn Notebook.write(edit self, spot: Spot, entry: Entry) {
  if entry == :blank {
    _ = @entries.swap_remove(spot)
  } else if accepts(@survey, spot, entry) {
    @entries[spot] = entry
  }
}

// Pencils a pair in, or rubs it out if it's there. A pair that was inked becomes a maybe too.
pub fn Notebook.toggle_pencil(edit self, spot: Spot, pair: Pair) {
  pairs: List<Pair> = match @entry(spot) {
    :pencil(marks) if marks.has(pair) => marks.filter(mark => mark != pair)
    :pencil(marks) => marks + [pair]
    :ink(inked) if inked != pair => [inked, pair]
    else => [pair]
  }

  in_order = pairs.sorted_by(mark => (mark.depth, mark.speed))
  @write(spot, if pairs.is_empty() { :blank } else { :pencil(in_order) })
}

// What's in a cell, if the scraps or the player's ink say all of it.
pub fn Notebook.cell(self, spot: Spot) -> Cell? {
  match @survey.clue(spot) {
    :boulder => Cell.boulder
    :whole(pair) => Cell.water(pair)
    else => if @entry(spot) is :ink(pair) { Cell.water(pair) } else { none }
  }
}

// The figures that a cell shows, whoever wrote them. Pencil marks don't count.
pub data Reading { depth: Int? = none, speed: Int? = none, carried: Int? = none }

pub fn Notebook.reading(self, spot: Spot) -> Reading {
  if @cell(spot) is some(:water(pair)) {
    return Reading { depth: pair.depth, speed: pair.speed, carried: pair.carried() }
  }

  written: Int? = if @entry(spot) is :depth(depth) { depth } else { none }
  match @survey.clue(spot) {
    :boulder => Reading { carried: 0 }
    :depth(depth) => Reading { depth }
    :speed(speed) => Reading { speed }
    :carries(carried) => Reading { depth: written, carried }
    else => Reading { depth: written }
  }
}
