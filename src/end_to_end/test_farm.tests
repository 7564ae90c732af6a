// The tests in this folder run the real main on a simulated machine. Each gives `with_farm` the
// farm that it starts from, and each file has the tests of one part of the program.
import json { Json }
import server/scenarios { read_file, write_file }
import ../main
import ./helpers { at }

// This isn't the program's own Farm, so it can hold settings that the program refuses.
pub data TestFarm {
  outage_cap: Int = 1,
  wind_threshold: Int = 6,
  twist_limit: Int = 720,
  turn_back: Int = 720,
  yaw_rate: Int = 30,
  max_gap: Int? = none,
  turbines: List<TestTurbine>,
  forecast: Text = calm_only_at_three,
}

pub data TestTurbine {
  name: Text,
  starting_twist: Int? = none,
  twist_limit: Int? = none,
  log: Text = log_of([]),
}

// The rest is farm.json.
pub TestFarm is Json { skip forecast }
pub TestTurbine is Json { skip log }

pub fn turbine(name: Str, starting_twist: Int, log: Str, twist_limit: Int? = none) -> TestTurbine {
  TestTurbine { name, starting_twist, twist_limit, log }
}

pub fn with_farm(farm: TestFarm, scene: fn()) {
  var files: List<(Text, Text)> = [
    ("farm/farm.json", json.encode(farm)),
    ("farm/forecast.csv", farm.forecast),
  ]
  for each in farm.turbines { files.push(("farm/yaw/{each.name}.csv", each.log)) }
  scenarios.run(
    main.main,
    autostart: false,
    files: files.map(file => (file.0[..], file.1.bytes)),
    scene,
  )
}

// Each of `readings` is a time of day and a heading.
pub fn log_of(readings: [(Text, Int)]) -> Text {
  "time,heading\n" + readings.map(((time, heading)) => "{at(time)},{heading}\n").join("")
}

// Each of `hours` is a time of day and a wind.
pub fn forecast_of(hours: [(Text, Int)]) -> Text {
  "hour,wind\n" + hours.map(((time, wind)) => "{at(time)},{wind}\n").join("")
}

const calm_only_at_three = forecast_of([("00:00", 9), ("01:00", 9), ("02:00", 9), ("03:00", 2)])

pub const still_log = "time,heading\n2027-01-07T07:00:00Z,90\n"
pub const turning_log = "time,heading\n2027-01-07T07:00:00Z,350\n2027-01-07T07:50:00Z,90\n"

// At this yaw rate a maneuver takes two minutes, which leaves a simulation fewer steps to try.
pub const quick_yaw_rate = 360

// At 08:00, A is at 800° and D has no rows. A run turns B and A at 09:00, and C at 09:24.
pub const four_turbines = TestFarm {
  outage_cap: 2,
  turbines: [
    turbine("A", 700, turning_log),
    turbine("B", -900, still_log),
    turbine("C", 750, still_log),
    TestTurbine { name: "D" },
  ],
  forecast: "hour,wind\n{at("08:00")},11\n{at("09:00")},4.5\n{at("10:00")},5\n",
}

// A run at 08:00 turns A at 09:00, and B at 09:24.
pub const two_due = TestFarm {
  turbines: [turbine("A", 800, log_of([("07:00", 0)])), turbine("B", 750, log_of([("07:00", 0)]))],
  forecast: forecast_of([("09:00", 3), ("10:00", 3)]),
}

// At 04:00, A's log has a gap, B's has been silent for just `max_gap`, C's for a minute longer, and
// D's has no rows.
pub const gappy_farm = TestFarm {
  max_gap: 60,
  turbines: [
    turbine("A", -800, log_of([
      ("00:00", 0),
      ("01:00", 340),
      ("02:01", 60),
      ("03:00", 20),
      ("04:00", 50),
    ])),
    turbine("B", 750, log_of([("01:00", 0), ("02:00", 10), ("03:00", 20)])),
    turbine("C", 0, log_of([("02:00", 10), ("02:59", 30)])),
    turbine("D", 900, log_of([])),
  ],
  forecast: forecast_of([("04:00", 9), ("05:00", 2)]),
}

fn farm_json() -> Text {
  read_file("farm/farm.json") else panic("farm.json is missing")
}

// Rewrites farm.json, and no other file.
pub fn change_settings(change: fn(edit TestFarm)) {
  var farm = json.decode_strict<TestFarm>(farm_json()) catch e {
    panic("farm.json is damaged: {e}")
  }

  change(edit farm)
  write_file("farm/farm.json", json.encode(farm))
}

// Changes one turbine's entry in farm.json.
pub fn change_listing(name: Str, change: fn(edit TestTurbine)) {
  change_settings(farm => {
    edit listing =
      farm.turbines.first_where(each => each.name == name) else panic("it isn't listed")
    change(edit listing)
  })
}

// Sets a member of farm.json to JSON that a TestFarm can't hold, or removes it. A path looks like
// "turbines/0/name".
pub fn set_raw_setting(path: Str, value: Str?) {
  var farm = json.Tree.read_json(farm_json()) else panic("farm.json is damaged")
  steps = path.split('/').list()
  if value is some(text) {
    expect farm.put_at(steps, json.Tree.read_json(text) else panic("the value isn't JSON"))
  } else {
    expect farm.remove_at(steps) is not none
  }

  write_file("farm/farm.json", farm.json())
}

// Writes simulation.json. Each of `winds` is two times of day, and the wind between them.
pub fn set_winds(winds: [(Text, Text, F64)]) {
  listed = winds.map(((from, to, speed)) => "\{{period(from, to)}, \"speed\": {speed}}")
  write_file("farm/simulation.json", "\{\"winds\": [{listed.join(", ")}]}")
}

// Writes simulation.json, with a fault in each of `turbines` between these times of day.
pub fn set_faults(turbines: [Str], from: Str = "00:00", to: Str = "23:59") {
  listed = turbines.map(name => "\{{period(from, to)}, \"turbine\": \"{name}\"}")
  write_file("farm/simulation.json", "\{\"faults\": [{listed.join(", ")}]}")
}

fn period(from: Str, to: Str) -> Text { "\"start\": \"{at(from)}\", \"end\": \"{at(to)}\"" }

pub fn replace_in(path: Str, before: Str, after: Str) {
  text = read_file(path) else panic("the file is missing")
  expect text.contains(before)
  write_file(path, text.replace(before, after))
}

// What tests draw their farms from.
pub type Twist = Int where -1600 <= it <= 1600
pub type Swing = Int where -180 < it < 180
pub type Cap = Int where 1 <= it <= 3
