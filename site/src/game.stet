// The survey that's being played.
import ./rules/notebook { Notebook }
import ./rules/reach { Reach }
import ./rules/setter { set_puzzle }

pub var reach = Reach.spring
live puzzle = set_puzzle(@reach, 1)
pub live book = Notebook(@puzzle.survey)
