// Builds and loads saves for the page tests, from ink that's written as in "A1 3×4". It shares no
// code with the page, so a change to what that reads can't go unseen.
//
// A save that pins an older edition's form is written out in its test instead.
import json { RawJson }
import test_tabs { BrowserTab }
import ./playing { inked_cells }

// Where the first survey's work is saved.
pub const first_work = "survey/spring/1/work"

fn entries_of(ink: Str) -> List<RawJson> {
  inked_cells(ink).map(
    cell => json.fill_raw(
      `[{"row":?,"column":?},{"ink":{"depth":?,"speed":?}}]`,
      cell.name[0] - 'A',
      cell.name[1] - '1',
      cell.depth,
      cell.speed,
    )
  )
}

// The work of a survey that's saved as unfinished, with no hints.
pub fn work_with(ink: Str) -> Text {
  json.fill(`{"entries":?,"hints":0,"is_uncounted":false,"is_finished":false}`, entries_of(ink))
}

// The survey that an older save has open in one reach. The number is text, so it may be of any
// size.
pub data OlderSurvey { reach: Str, number: Str = "1", ink: Str = "", is_finished: Bool = false }

pub fn older_save(surveys: [OlderSurvey], on_show: Str = "spring") -> Text {
  reaches = surveys.map(
    survey => json.fill_raw(
      `[?,{"number":?,"entries":?,"is_finished":?}]`,
      survey.reach,
      RawJson.read_json(survey.number) else panic("that isn't a number"),
      entries_of(survey.ink),
      survey.is_finished,
    )
  )

  json.fill(`{"reach":?,"reaches":?}`, on_show, reaches)
}

// Opens the page with nothing saved but an older edition's journal.
pub fn load_save(tab: BrowserTab, save: Str) {
  for name in tab.stored_keys(:local) { tab.store(:local, name, none, is_heard: false) }
  for name in tab.stored_keys(:unsent) { tab.store(:unsent, name, none, is_heard: false) }
  tab.store(:unsent, "journal", save, is_heard: false)
  tab.visit("/")
}

// Two tabs may save at the same moment, and one that's frozen isn't told of the other's saves.
pub fn miss_the_work_of(other: BrowserTab, tab: BrowserTab) {
  for name in other.stored_keys(:unsent) {
    tab.store(:unsent, name, other.stored(:unsent, name), is_heard: false)
  }
}
