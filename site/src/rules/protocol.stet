// What the forecasting team has agreed on.

pub type FlowerThreshold = Int where 1 <= it <= 1000, "Enter from 1 to 1,000 flowers."
pub type Percent = Int where 1 <= it <= 100, "Enter from 1 to 100 percent."
pub type Tolerance = Int where 0 <= it <= 60, "Enter from 0 to 60 days."
pub type SeasonCount = Int where 1 <= it <= 50, "Enter from 1 to 50 seasons."

// Five flowers and 80 percent follow the custom for Japan's sample trees.
pub data Protocol {
  first_bloom_flowers: FlowerThreshold = 5,
  full_bloom_percent: Percent = 80,
  tolerance_days: Tolerance = 3,
  seasons_needed: SeasonCount = 3,
}

pub table Stage | label: Str {
  first         | "First bloom"
  full          | "Full bloom"
}

// Whether a tree with this many of its marked buds open is at the stage or past it.
pub fn Protocol.is_reached(self, stage: Stage, open: Int, buds: Int) -> Bool {
  // Full bloom takes the team's share of the buds, rounded up to a whole flower.
  spec for_full = (buds * @full_bloom_percent + 99) / 100
  spec needed = if stage == :full { for_full } else { min(@first_bloom_flowers, for_full) }
  claim if buds >= 0 { result == (open >= needed) }

  // A bare tree is at neither stage, and one whose buds are all open is at both.
  claim if buds > 0 and open == 0 { not result }
  claim if buds > 0 and open == buds { result }

  is_full = open * 100 >= buds * @full_bloom_percent
  match stage {
    // With very few buds marked, full bloom could otherwise come before first bloom.
    :first => open >= @first_bloom_flowers or is_full
    :full => is_full
  }
}

// The fewest open flowers at which a tree with this many marked buds is at the stage.
pub fn Protocol.flowers_needed(self, stage: Stage, buds: Int) -> Int {
  claim every open in 0..=buds { @is_reached(stage, open, buds) == (open >= result) }

  for_full = (buds * @full_bloom_percent).ceil_div(100)
  match stage {
    :first => min(@first_bloom_flowers, for_full)
    :full => for_full
  }
}
