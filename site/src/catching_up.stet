// Keeps the survey on show in step with its saved record, which another tab may change.
import ./game
import ./moves
import ./saves/news
import ./saves/readiness
import ./saves/records

pub fn catch_up() {
  seen = copy game.record
  game.read_record_again()
  if not game.record.has_work_of(seen) or game.record.is_finished != seen.is_finished {
    moves.end_history()
    if not game.is_interrupted { game.set_aside(none) }
  }
}

// Tasks run in the order that they're written, so the one below sees what this has read.
task follow_news {
  restart on news.count

  catch_up()
}

// A logbook goes by a survey's mark, which a damaged save may lack.
task mark_finished {
  run while game.is_done and not game.record.is_finished
  restart on game.place, game.record, readiness.is_ready()

  if not readiness.is_ready() { return }
  _ = records.write(game.place, game.record, game.record.entries, true)
  catch_up()
}
