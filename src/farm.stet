// The operator's settings for a farm.
import json { Json }

// A name is also a file's name, so it keeps to characters that are safe in one.
pub type Name = Text where is_name(it), "must be letters, digits, - and _"

const name_characters = ascii_set_where(c => c is 'a'..='z' | 'A'..='Z' | '0'..='9' | '-' | '_')

fn is_name(text: Str) -> Bool {
  text.size > 0 and text.bytes.all(c => name_characters.has(c))
}

// In the forecast's own unit, such as meters a second.
pub type WindSpeed = F64 where 0.0 <= it <= F64.max_value(), "must be a number from 0 up"

// A million degrees is far more than any cable can take.
pub type Angle = Int where 1 <= it <= 1_000_000
pub type GivenTwist = Int where -1_000_000 <= it <= 1_000_000

type Minutes = Int where 1 <= it <= 1_000_000

pub data Listing {
  name: Name,
  starting_twist: GivenTwist = 0,  // the twist when its yaw log begins
  twist_limit: Angle? = none,      // in place of the farm's
}

pub data Farm {
  outage_cap: Size,  // how many turbines may be out at once
  wind_threshold: WindSpeed,
  twist_limit: Angle,        // for each turbine that has none of its own
  turn_back: Angle,          // how far a maneuver turns
  yaw_rate: Angle,           // degrees a minute
  max_gap: Minutes? = none,  // the longest that a log may be silent
  turbines: List<Listing>,
}
  where turn_back <= twist_limit, "turn_back is above twist_limit, so it could turn past center",
    turbines.all(listing => turn_back <= (listing.twist_limit else twist_limit)),
    "turn_back is above a turbine's own twist_limit, so it could turn past center",
    has_distinct_names(turbines), "two turbines have the same name"

pub Farm is Json

// Case is ignored, as it is by some file systems.
fn has_distinct_names(turbines: [Listing]) -> Bool {
  claim if result {
    every later in 0..turbines.size {
      every earlier in 0..later { turbines[earlier].name != turbines[later].name }
    }
  }

  Set.of(turbines.map(listing => listing.name.lower_ascii())).size == turbines.size
}

pub fn Farm.limit_for(self, listing: Listing) -> Angle {
  claim if listing.twist_limit is some(own) { result == own } else { result == @twist_limit }

  listing.twist_limit else @twist_limit
}

// The farm lists this turbine, and this is the twist at which it's due.
pub spec fn is_limit_of(name: Str, limit: Angle, farm: Farm) -> Bool {
  any listing in farm.turbines { listing.name == name and limit == farm.limit_for(listing) }
}

pub fn is_due(twist: Int, limit: Angle) -> Bool { twist.abs() >= limit }

pub fn Farm.gap_limit(self) -> Duration? {
  claim (result is none) == (@max_gap is none)
  claim if result is some(limit) { limit % 1m == 0s and @max_gap == limit / 1m }

  1m * (try @max_gap)
}

// How long a turbine is out for a maneuver, in whole minutes.
pub fn Farm.maneuver_time(self) -> Duration {
  // It's long enough to turn the whole way, and a minute less wouldn't be.
  claim result % 1m == 0s
  claim (result / 1m - 1) * @yaw_rate < @turn_back <= (result / 1m) * @yaw_rate

  1m * @turn_back.ceil_div(@yaw_rate)
}
