// The river's six reaches, from its source down. Each is a level of difficulty.
import json { Json }

// `limit` is the greatest depth or speed, and `unknowns` is the most unknown products in one row
// that a player has to work out together. `lost` is how many cells may lose all their measurements,
// and `halved` how many may keep just a depth or a speed.
pub table Reach | title: Str | rows: Int | columns: Int | boulders: Int | limit: Int | unknowns: Int
    | lost: Int | halved: Int {
  spring | "The Spring" | 3 | 3 | 1 | 4 | 1 | 1 | 1
  beck   | "Alder Beck" | 4 | 4 | 2 | 5 | 1 | 2 | 3
  ford   | "Mossy Ford" | 5 | 4 | 3 | 6 | 2 | 2 | 5
  mill   | "Mill Race"  | 5 | 5 | 4 | 6 | 2 | 4 | 7
  pool   | "Otter Pool" | 6 | 5 | 4 | 8 | 2 | 5 | 9
  gorge  | "The Gorge"  | 7 | 6 | 7 | 8 | 3 | 7 | 13
}

pub Reach is Json

// The most unknown products in a row that README.md and each reach's description warn of. It's
// written out again so that a slip in the table can't hide.
pub spec fn promised_unknowns(reach: Reach) -> Int {
  match reach {
    :spring | :beck => 1
    :ford | :mill | :pool => 2
    :gorge => 3
  }
}
