// The survey on show, and where the player is in it. moves.stet changes what's written there.
import ./address
import ./rules/answer { answered }
import ./rules/checking { is_finished }
import ./rules/grid { Spot, is_inside }
import ./rules/hint { Hint, find_hint }
import ./rules/notebook { Entry, Notebook, accepts }
import ./rules/place { Place }
import ./rules/river { Measure }
import ./rules/setter { set_puzzle }
import ./saves/records

pub var place = address.place()

// The survey's record, as this tab last saw it.
pub var record = records.read_record(@place)

pub live reach = @place.reach
pub live number = @place.number
pub live puzzle = set_puzzle(@reach, @number)

pub live book = if @record.is_finished {
  answered(@puzzle)
} else {
  Notebook(@puzzle.survey, @record.entries)
}

pub live is_done = is_finished(@book)

live easiest_start = find_hint(@puzzle, Notebook(@puzzle.survey))?.spot()
  else Spot { row: 0, column: 0 }

var picked: Spot? = none
pub live selected = @picked else @easiest_start

pub var is_pencilling = false

// What the notebook has to say in place of its usual advice. It lasts until the next thing is done.
pub type Aside =
  | half_pencilled(depth: Measure)
  | refused(Entry)
  | hint(Hint)
  | move_dropped
  | broken_link

pub var aside: Aside? = none

// A move has brought another tab's work to light, so the next digit wasn't meant for what's shown.
pub live is_interrupted = @aside is some(:move_dropped)

// Puts another survey on show, with the selection and the pen as they are on a first visit.
pub fn turn_to(to: Place) {
  @place = to
  read_record_again()
  @picked = none
  @is_pencilling = false
  @aside = none
}

pub fn read_record_again() { @record = records.read_record(@place) }

pub fn set_aside(aside: Aside?) { @aside = aside }

pub fn select(spot: Spot) {
  if is_inside(@book.survey.clues, spot) { @picked = spot }
  @aside = none
}

pub fn set_pencilling(is_on: Bool) {
  @is_pencilling = is_on
  @aside = none
}

pub fn can_write(entry: Entry) -> Bool { accepts(@book.survey, @selected, entry) }
