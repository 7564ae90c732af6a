// The farms that the tests in this folder run on.
import json { Json }
import server/scenarios { read_file, write_file }

// This isn't the program's own Farm, so it can hold settings that the program refuses.
pub data TestFarm {
  outage_cap: Int = 1,
  wind_threshold: Int = 6,
  twist_limit: Int = 720,
  turn_back: Int = 720,
  yaw_rate: Int = 30,
  max_gap: Int? = none,
  turbines: List<TestTurbine>,
}

pub data TestTurbine { name: Text, starting_twist: Int? = none, twist_limit: Int? = none }

TestFarm is Json

// At this yaw rate a maneuver takes two minutes, which leaves a simulation fewer steps to try.
pub const quick_yaw_rate = 360

fn farm_json() -> Text {
  read_file("farm/farm.json") else panic("farm.json is missing")
}

// Rewrites farm.json, and no other file.
pub fn change_settings(change: fn(edit TestFarm)) {
  var farm = json.decode_strict<TestFarm>(farm_json()) catch e {
    panic("farm.json is damaged: {e}")
  }

  change(edit farm)
  write_file("farm/farm.json", json.encode(farm))
}

// Changes one turbine's entry in farm.json.
pub fn change_listing(name: Str, change: fn(edit TestTurbine)) {
  change_settings(farm => {
    edit listing =
      farm.turbines.first_where(each => each.name == name) else panic("it isn't listed")
    change(edit listing)
  })
}

// Sets a member of farm.json to JSON that a TestFarm can't hold, or removes it. A path looks like
// "turbines/0/name".
pub fn set_raw_setting(path: Str, value: Str?) {
  var farm = json.Tree.read_json(farm_json()) else panic("farm.json is damaged")
  steps = path.split('/').list()
  if value is some(text) {
    expect farm.put_at(steps, json.Tree.read_json(text) else panic("the value isn't JSON"))
  } else {
    expect farm.remove_at(steps) is not none
  }

  write_file("farm/farm.json", farm.json())
}
