// Which survey is meant, whether it's named by a typed number or by a link.
import ./reach { Reach }

pub const last_number = 1_000_000_000

pub type Number = Int where 1 <= it <= last_number

pub data Place { reach: Reach, number: Number }

// Commas are allowed between thousands, since that's how the page itself writes the last number.
pub fn read_number(typed: Str) -> Number? {
  text = typed.trim()
  number = try Number.of(try text.replace(",", "").parse_digits(10))
  if text.has(',') and text != number.with_commas() { return none }
  number
}

pub type Link = bare | broken | survey(Place)

// Reads the two parts of an address's query.
pub fn read_link(reach: Str?, survey: Str?) -> Link {
  claim (result == :bare) == (reach is none and survey is none)
  claim if result is :survey(place) {
    reach == place.reach.name and survey is some(text) and read_number(text) == place.number
  }

  match (reach, survey) {
    (none, none) => :bare
    (some(name), some(text)) => :survey(Place {
      reach: Reach.from_name(name) else return :broken,
      number: read_number(text) else return :broken,
    })
    else => :broken
  }
}
