// What the editions before the logbook saved. It's still read, and never written.
import json { Json }
import ./notebook { Entries }
import ./place { last_number }
import ./reach { Reach }

// The survey that's open in one reach. Those with lower numbers have all been finished.
pub data Progress is Json { number: Int = 1, entries: Entries = Map(), is_finished: Bool = false }

pub fn Progress.finished_count(self) -> Int {
  if @is_finished { @number } else { @number - 1 }
}

pub data Journal is Json { reach: Reach = :spring, reaches: Map<Reach, Progress> = Map() }

pub fn Journal.progress(self, reach: Reach) -> Progress {
  // A reach whose number is out of range was never played. Any other has all that was saved.
  claim identical(result, match @reaches.get(reach) {
    some(saved) if 1 <= saved.number <= 1_000_000_000 => saved
    else => Progress { number: 1, entries: Map(), is_finished: false }
  })

  if @reaches.get(reach) is some(saved) and 1 <= saved.number <= last_number { return saved }
  Progress {}
}

pub fn read_journal(save: Str) -> Journal? {
  json.decode_saved<Journal>(save) catch _ { return salvage(save) }
}

data Outline is Json { reach: Reach = :spring, reaches: Map<Reach, json.RawJson> = Map() }

// Reads each reach by itself, so that a number too large for an Int costs no other its work.
fn salvage(save: Str) -> Journal? {
  outline = try json.try_decode<Outline>(save)
  var journal = Journal { reach: outline.reach }
  for reach, saved in outline.reaches {
    if json.try_decode<Progress>(saved.text()) is some(progress) {
      journal.reaches[reach] = progress
    }
  }

  journal
}
