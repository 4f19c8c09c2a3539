// What the player has written on a survey.
import json { Json }
import ./grid { Spot, is_inside, spots }
import ./river { Cell, Measure, Pair }
import ./survey { Survey, is_scrap_of }

// An inked pair is the player's answer, and pencilled pairs are only maybes.
pub type Entry = blank | depth(Measure) | pencil(List<Pair>) | ink(Pair)
pub Entry is Json

pub type Entries = Map<Spot, Entry>

pub type Notebook { pub readonly survey: Survey, pub readonly entries: Entries }
  // Nothing that's written contradicts one of the dipper's scraps.
  claim every spot, entry in @entries { accepts(@survey, spot, entry) }

// Whether the entry is right, for a cell that really has this pair.
pub spec fn is_true_of(entry: Entry, pair: Pair) -> Bool {
  entry == :blank
    or entry == :depth(pair.depth)
    or entry == :ink(pair)
    or (entry is :pencil(marks) and marks.has(pair))
}

// Whether the cell is the player's to fill, and its scrap allows the pair.
spec fn is_candidate(survey: Survey, spot: Spot, pair: Pair) -> Bool {
  is_inside(survey.clues, spot)
    and survey.clue(spot) is not :whole(_)
    and survey.clue(spot).allows(:water(pair), survey.limit)
}

pub fn accepts(survey: Survey, spot: Spot, entry: Entry) -> Bool {
  claim if entry is :ink(pair) { result == is_candidate(survey, spot, pair) }
  claim if entry is :pencil(marks) {
    result == (marks.size > 0 and every pair in marks { is_candidate(survey, spot, pair) })
  }

  // Beside a scrap that has one factor, a lone depth would be no news, or else a whole pair.
  claim if entry is :depth(depth) {
    is_possible = any speed: Measure { is_candidate(survey, spot, Pair { depth, speed }) }
    result == (is_possible and survey.clue(spot) is not :depth(_) | :speed(_))
  }

  if not is_inside(survey.clues, spot) { return false }
  clue = survey.clue(spot)
  if clue is :boulder | :whole(_) { return false }
  match entry {
    :blank => true
    :depth(depth) => clue is :carries(_) | :lost and has_depth(survey, spot, depth)
    :pencil(pairs) =>
      not pairs.is_empty() and pairs.all(pair => clue.allows(:water(pair), survey.limit))
    :ink(pair) => clue.allows(:water(pair), survey.limit)
  }
}

fn has_depth(survey: Survey, spot: Spot, depth: Measure) -> Bool {
  any speed in 1..=survey.limit {
    survey.clue(spot).allows(:water(Pair { depth, speed }), survey.limit)
  }
}

// Saved entries may have been tampered with, so any that don't fit the survey are dropped.
pub fn Notebook.new(survey: Survey, saved: Entries = Map()) -> Notebook {
  claim result.survey == survey
  claim every spot: Spot {
    entry = saved.get(spot) else :blank
    result.entry(spot) == if accepts(survey, spot, entry) { entry } else { :blank }
  }

  var notebook = Notebook { survey, entries: Map() }
  for spot, entry in saved { notebook.write(spot, entry) }
  notebook
}

pub fn Notebook.entry(self, spot: Spot) -> Entry { @entries.get(spot) else :blank }

spec fn differ_only_at(spot: Spot, a: Notebook, b: Notebook) -> Bool {
  a.survey == b.survey and every other: Spot { other == spot or a.entry(other) == b.entry(other) }
}

// Does nothing if the cell's scrap rules the entry out.
pub fn Notebook.write(edit self, spot: Spot, entry: Entry) {
  claim @entry(spot) == if accepts(@survey, spot, entry) { entry } else { (old self).entry(spot) }
  claim differ_only_at(spot, self, old self)

  if entry == :blank {
    _ = @entries.swap_remove(spot)
  } else if accepts(@survey, spot, entry) {
    @entries[spot] = entry
  }
}

spec fn is_pencilled(entry: Entry, pair: Pair) -> Bool {
  entry is :pencil(marks) and marks.has(pair)
}

// Pencils a pair in, or rubs it out if it's there. A pair that was inked becomes a maybe too.
pub fn Notebook.toggle_pencil(edit self, spot: Spot, pair: Pair) {
  spec before = (old self).entry(spot)
  claim if is_candidate(@survey, spot, pair) {
    every mark: Pair {
      was_marked = is_pencilled(before, mark)
      is_pencilled(@entry(spot), mark)
        == if mark == pair { not was_marked } else { was_marked or before == :ink(mark) }
    }
  } else {
    @entry(spot) == before
  }

  claim differ_only_at(spot, self, old self)

  pairs: List<Pair> = match @entry(spot) {
    :pencil(marks) if marks.has(pair) => marks.filter(mark => mark != pair)
    :pencil(marks) => marks + [pair]
    :ink(inked) if inked != pair => [inked, pair]
    else => [pair]
  }

  in_order = pairs.sorted_by(mark => (mark.depth, mark.speed))
  @write(spot, if pairs.is_empty() { :blank } else { :pencil(in_order) })
}

// Whether inking the pencil marks would fill the notebook, with no choice left to make.
pub fn Notebook.is_ready_to_ink(self) -> Bool {
  spec has_one_pair_each = every spot: Spot {
    if is_inside(@survey.clues, spot) and @survey.clue(spot) is not :boulder | :whole(_) {
      @entry(spot) is :ink(_) | :pencil([_])
    }
  }

  claim result == (has_one_pair_each and any spot: Spot { @entry(spot) is :pencil(_) })

  to_fill = spots(@survey.clues).filter(spot => @cell(spot) is none)
  not to_fill.is_empty() and to_fill.all(spot => @entry(spot) is :pencil([_]))
}

// Trying other pairs never changes the offer, so it can't be used to find the right ones.
pub proof fn the_offer_gives_nothing_away(a: Notebook, b: Notebook) {
  require a.survey == b.survey
  require every spot: Spot {
    match (a.entry(spot), b.entry(spot)) {
      (:ink(_), :ink(_)) => true
      (:pencil(these), :pencil(those)) => these.size == those.size
      (this, that) => this == that
    }
  }

  claim a.is_ready_to_ink() == b.is_ready_to_ink()
}

spec fn in_ink(entry: Entry) -> Entry {
  if entry is :pencil([only]) { :ink(only) } else { entry }
}

// Inks each pencil mark that's alone in its cell.
pub fn Notebook.ink_marks(edit self) {
  claim @survey == old @survey
  claim every spot: Spot { @entry(spot) == in_ink((old self).entry(spot)) }

  places = spots(@survey.clues)
  for at, spot in places {
    invariant every other: Spot {
      before = (old self).entry(other)
      @entry(other) == if places[..at].has(other) { in_ink(before) } else { before }
    }

    if @entry(spot) is :pencil([only]) { @write(spot, :ink(only)) }
  }
}

// What's in a cell, if the scraps or the player's ink say all of it.
pub fn Notebook.cell(self, spot: Spot) -> Cell? {
  match @survey.clue(spot) {
    :boulder => Cell.boulder
    :whole(pair) => Cell.water(pair)
    else => if @entry(spot) is :ink(pair) { Cell.water(pair) } else { none }
  }
}

// The figures that a cell shows, whoever wrote them. Pencil marks don't count.
pub data Reading { depth: Int? = none, speed: Int? = none, carried: Int? = none }

pub fn Notebook.reading(self, spot: Spot) -> Reading {
  // Each figure is true of any pair that the scrap and the entry are true of.
  claim every pair: Pair {
    if is_scrap_of(@survey.clue(spot), pair) and is_true_of(@entry(spot), pair) {
      (result.depth is none or result.depth == pair.depth)
        and (result.speed is none or result.speed == pair.speed)
        and (result.carried is none or result.carried == pair.depth * pair.speed)
    }
  }

  // Only ink adds a product to those that the scraps give.
  claim (result.carried is not none)
    == (@entry(spot) is :ink(_) or @survey.clue(spot) is :boulder | :whole(_) | :carries(_))
  claim (result.depth is not none)
    == (@entry(spot) is :ink(_) | :depth(_) or @survey.clue(spot) is :whole(_) | :depth(_))
  claim (result.speed is not none)
    == (@entry(spot) is :ink(_) or @survey.clue(spot) is :whole(_) | :speed(_))

  if @cell(spot) is some(:water(pair)) {
    return Reading { depth: pair.depth, speed: pair.speed, carried: pair.carried() }
  }

  written: Int? = if @entry(spot) is :depth(depth) { depth } else { none }
  match @survey.clue(spot) {
    :boulder => Reading { carried: 0 }
    :depth(depth) => Reading { depth }
    :speed(speed) => Reading { speed }
    :carries(carried) => Reading { depth: written, carried }
    else => Reading { depth: written }
  }
}
