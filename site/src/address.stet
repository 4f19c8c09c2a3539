// Which survey the page's address names, and the address of any survey.
import router
import ./rules/place { Place, read_link }
import ./saves/bookmarks

live link = read_link(router.query("reach"), router.query("survey"))

pub live is_broken = @link == :broken

// An address that names no survey stands for the one that was last opened.
pub fn place() -> Place {
  if @link is :survey(named) { named } else { bookmarks.last_opened() }
}

pub fn of(survey: Place) -> Href { "?reach={survey.reach.name}&survey={survey.number}" }
