// The reach that was last opened in any tab, and the survey that was last opened in each.
import json { Json }
import storage
import ./older
import ../rules/place { Number, Place }
import ../rules/reach { Reach }

data Bookmarks is Json { reach: Reach? = none, numbers: Map<Reach, Number> = Map() }

live bookmarks = storage.slot("bookmarks", Bookmarks {}, shows_notice: false)

pub fn note_opened(place: Place) {
  @bookmarks.change(it => {
    it.reach = place.reach
    it.numbers[place.reach] = place.number
  })
}

pub fn last_opened() -> Place {
  reach = @bookmarks.value.reach else older.last_reach()
  Place { reach, number: bookmarked(reach) }
}

pub fn last_opened_in(reach: Reach) -> Number {
  @bookmarks.read_again()  // This tab may not have been told of another's.
  bookmarked(reach)
}

fn bookmarked(reach: Reach) -> Number {
  @bookmarks.value.numbers.get(reach) else older.progress(reach).number
}
