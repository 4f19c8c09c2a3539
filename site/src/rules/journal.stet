// All that's kept between visits. A puzzle isn't saved, since its reach and number set it again.
import json { Json }
import ./notebook { Entries }
import ./reach { Reach }

const last_number = 1_000_000_000

// The survey that's open in one reach. Those with lower numbers have all been finished.
pub data Progress is Json { number: Int = 1, entries: Entries = Map(), is_finished: Bool = false }

pub fn Progress.finished_count(self) -> Int {
  if @is_finished { @number } else { @number - 1 }
}

pub data Journal is Json { reach: Reach = :spring, reaches: Map<Reach, Progress> = Map() }

pub fn Journal.progress(self, reach: Reach) -> Progress {
  // A reach whose number is out of range was never played. Any other has all that was saved.
  claim identical(result, match @reaches.get(reach) {
    some(saved) if 1 <= saved.number <= 1_000_000_000 => saved
    else => Progress { number: 1, entries: Map(), is_finished: false }
  })

  if @reaches.get(reach) is some(saved) and 1 <= saved.number <= last_number { return saved }
  Progress {}
}

// Goes to a reach's unfinished survey, which is a new one if its last was finished.
pub fn Journal.travel(edit self, reach: Reach) {
  // Traveling never loses unfinished work, and never changes how many surveys are finished, except
  // that a reach begins again once its last number has been finished.
  claim every other: Reach {
    before = (old self).progress(other)
    begins_again = other == reach and before.finished_count() == last_number
    (before.is_finished or identical(@progress(other), before))
      and @progress(other).finished_count()
        == if begins_again { 0 } else { before.finished_count() }
  }

  claim @reach == reach and not @progress(reach).is_finished

  // A new survey begins blank, and no other reach is touched.
  claim if (old self).progress(reach).is_finished { @progress(reach).entries.is_empty() }
  claim every other: Reach {
    other == reach or identical(@progress(other), (old self).progress(other))
  }

  @reach = reach
  last = @progress(reach)
  if last.is_finished { @reaches[reach] = Progress { number: last.number + 1 } }
}

// Saves work that began from `seen`, and returns whether it did. If another tab has got there
// first, then its work stands.
pub fn Journal.record(
  edit self,
  reach: Reach,
  seen: Progress,
  entries: Entries,
  is_finished: Bool,
) -> Bool {
  claim result == ((old self).progress(reach) == seen)
  claim if result {
    @progress(reach) == Progress { number: seen.number, entries, is_finished }
  } else {
    identical(self, old self)
  }

  claim @reach == old @reach and every other: Reach {
    other == reach or identical(@progress(other), (old self).progress(other))
  }

  if @progress(reach) != seen { return false }
  @reaches[reach] = Progress { number: seen.number, entries, is_finished }
  true
}

pub fn read_journal(save: Str) -> Journal? {
  json.decode_saved<Journal>(save) catch _ { return salvage(save) }
}

data Outline is Json { reach: Reach = :spring, reaches: Map<Reach, json.RawJson> = Map() }

// Reads each reach by itself, so that a number too large for an Int costs no other its work.
fn salvage(save: Str) -> Journal? {
  outline = try json.try_decode<Outline>(save)
  var journal = Journal { reach: outline.reach }
  for reach, saved in outline.reaches {
    if json.try_decode<Progress>(saved.text()) is some(progress) {
      journal.reaches[reach] = progress
    }
  }

  journal
}
