// One tree's season, with all that's needed to read it.
import time { Date }
import ./bloom
import ./bracket { Bracket }
import ./likely
import ./protocol { Protocol, Stage }
import ./season { Season }
import ./tree { Profile, TreeId }

pub data Sheet {
  tree_id: TreeId,
  profile: Profile,
  is_example: Bool,
  season: Season,
  protocol: Protocol,
}

pub fn Sheet.dates_of(self, stage: Stage) -> Bracket { bloom.date_stage(@season, stage, @protocol) }

pub fn Sheet.likely_day(self, stage: Stage) -> Date? { likely.day_of(@season, stage, @protocol) }
