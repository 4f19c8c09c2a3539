// The saves of the editions before the logbook, which are read and never changed.
import storage
import ./news
import ../rules/journal { Journal, Progress, read_journal }
import ../rules/reach { Reach }

// The first edition saved in plain storage, and the second carried on from that.
live first_edition =
  storage.slot("journal", Journal {}, from_text: read_journal, on.outside_change: news.announce())

live journal = storage.slot(
  "journal",
  @first_edition.value,
  from_text: read_journal,
  area: :unsent,
  on.outside_change: news.announce(),
)

pub fn last_reach() -> Reach { @journal.value.reach }

pub fn progress(reach: Reach) -> Progress { @journal.value.progress(reach) }

// An older edition's tab may still be open, and this one may not have been told of its work.
pub fn read_again() {
  @first_edition.read_again()
  @journal.read_again()
}
