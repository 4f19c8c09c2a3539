// The logbooks of all the reaches, kept up to date for as long as a view has them.
import ./game
import ./rules/logbook { Logbook }
import ./rules/place { Place }
import ./rules/reach { Reach }
import ./rules/record { Record }
import ./saves/news
import ./saves/records

pub helper logbooks() {
  var by_reach = Map<Reach, Logbook>()

  task read_all {
    restart on news.count, game.record

    // This reads every record, so a burst of news is let pass first.
    if not @by_reach.is_empty() { await sleep(50ms) }
    for reach in Reach.all { read_one(reach) }
  }

  fn read_one(reach: Reach) { @by_reach[reach] = records.read_logbook(reach) }

  // It's empty until it has been read.
  pub fn of(reach: Reach) -> Logbook {
    @by_reach.get(reach) else Logbook { older_count: 0, standings: Map() }
  }

  // Returns whether the survey's line has gone, which it doesn't if another tab has changed the
  // survey since `seen`. Its logbook shows the outcome at once.
  pub fn remove(place: Place, seen: Record) -> Bool {
    records.remove(place, seen)
    read_one(place.reach)
    of(place.reach).standing(place.number) is none
  }
}
