// A watched tree, and its seasons.
import json { Json }
import ./season { Season }

pub type TreeId = Int

// `replaces` is the original that this tree has been proposed to succeed.
pub data Profile { name: Text, place: Text = "", observer: Text = "", replaces: TreeId? = none }

pub fn Profile.byline(self) -> Text {
  [@place, @observer].filter(it => not it.is_empty()).join(" · ")
}

pub type Tree {
  pub profile: Profile,
  pub is_example: Bool = false,
  pub readonly seasons: List<Season> = [],
}
  // The seasons are in order, one to a year, so no year can count twice toward a recommendation.
  // allow(slow-guard): A tree gains only one season a year.
  claim every later in 0..@seasons.size {
    every earlier in 0..later { @seasons[earlier].year < @seasons[later].year }
  }

pub Tree is Json

pub fn Tree.new(take profile: Profile) -> Tree { Tree { profile } }

pub fn Tree.season_in(self, year: Int) -> Season? {
  claim every season in @seasons { season.year != year or identical(result, some(season)) }
  claim if result is some(found) {
    found.year == year and any season in @seasons { identical(season, found) }
  }

  @seasons.first_where(it => it.year == year)
}

// Adds a season, in place of any that the tree has for that year.
pub fn Tree.put_season(edit self, take added: Season) {
  claim @seasons.has(old added)
  claim every other in old @seasons { other.year == old added.year or @seasons.has(other) }
  claim every year: Int {
    identical(
      @season_in(year),
      if year == old added.year { some(old added) } else { (old self).season_in(year) },
    )
  }

  @remove_season(added.year)
  position = @seasons.find_where(other => added.year < other.year) else @seasons.size
  @seasons.insert(position, added)
}

pub fn Tree.remove_season(edit self, year: Int) { @seasons.retain(it => it.year != year) }
