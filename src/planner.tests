import ./forecast { Hour }

// What the forecast says of an hour, on a farm whose threshold is 6.
table Weather  | wind: F64? {
  calm         | 5.9
  at_threshold | 6.0
  windy        | 6.1
  left_out     | none
}

fn at(minute: Int) -> Moment { Moment.epoch() + 1m * minute }

fn forecast_of(weather: [Weather]) -> Forecast {
  var hours = List<Hour>()
  for i, hour in weather {
    if hour.wind is some(wind) { hours.push(Hour { start: at(60 * i), wind }) }
  }

  Forecast { hours }
}

// Returns a farm whose turbines are due at 720, and whose maneuvers take this many minutes.
fn farm_with(slots: Size, minutes: Int) -> Farm {
  Farm {
    outage_cap: slots,
    wind_threshold: 6.0,
    twist_limit: 720,
    turn_back: 2 * minutes - 1,
    yaw_rate: 2,
    turbines: [],
  }
}

// Returns a plan for turbines that are named by their positions. Those past the end of `own_limits`
// have the farm's.
fn plan_for(
  twists: [Int],
  weather: [Weather],
  slots: Size,
  minutes: Int,
  from: Int,
  own_limits: [Angle] = [],
  to: Int = 24 * 60,
) -> Plan {
  candidates = List.filled_by(twists.size, i => Candidate {
    turbine: "{i}",
    twist: twists[i],
    limit: own_limits.get(i) else 720,
  })

  plan(farm_with(slots, minutes), forecast_of(weather), candidates, slots, at(from), at(to))
}

// Returns each turbine's name and the minute at which it starts, in order.
fn outline(planned: Plan) -> List<Text> {
  var lines = List<Text>()
  for wave in planned.waves {
    minute = (wave.period.start - at(0)) / 1m
    for candidate in wave.turbines { lines.push("{candidate.turbine} at {minute}") }
  }

  lines + planned.waiting.map(candidate => "{candidate.turbine} waits")
}

test "the most twisted go first, and a tie goes to the one that's listed first" {
  expect outline(plan_for([720, 719, -900, 900, 800], [:windy, :calm], 2, 24, 0))
    == ["2 at 60", "3 at 60", "4 at 84", "0 at 84"]
}

test "the order goes by degrees, and not by how far each is past its limit" {
  expect outline(plan_for([700, -1439, -1440, 700], [:calm], 2, 24, 0, [700, 1440, 1440, 100]))
    == ["2 at 0", "0 at 0", "3 at 24"]
}

test "a long maneuver needs calm hours in a row" {
  weather: List<Weather> = [:calm, each(Weather.windy, :at_threshold, :left_out), :calm, :calm]
  expect outline(plan_for([800, 750], weather, 1, 61, 0)) == ["0 at 120", "1 waits"]
}

test "everyone waits if there's no slot, no forecast, or only an old one" {
  expect outline(plan_for([800], [:calm], 0, 24, 0)) == ["0 waits"]
  expect outline(plan_for([800], [], 1, 24, 0)) == ["0 waits"]
  expect outline(plan_for([800], [:calm], 1, 24, 37)) == ["0 waits"]
  expect outline(plan_for([800], [:calm], 1, 24, 36)) == ["0 at 36"]
}

test "a wave starts on a whole minute, even if the forecast's hours don't" {
  hours = List.filled_by(3, i => Hour { start: at(60 * i) + 30s, wind: [5.0, 7.0, 5.0][i] })
  candidates: List<Candidate> = [
    Candidate { turbine: "A", twist: 900, limit: 720 },
    Candidate { turbine: "B", twist: 800, limit: 720 },
  ]
  expect outline(plan(farm_with(1, 59), Forecast { hours }, candidates, 1, at(0), at(180)))
    == ["A at 1", "B at 121"]
  expect plan(farm_with(1, 60), Forecast { hours }, candidates, 1, at(0), at(180)).waves.is_empty()
}

type Twist = Int where -1500 <= it <= 1500
type Limit = Int where 300 <= it <= 1500
type Slots = Int where 0 <= it <= 3
type Minutes = Int where 1 <= it <= 150
type Deadline = Int where 0 <= it <= 800
type Weathers = List<Weather> where it.size <= 12

test "matches a model that tries every minute" (
  twists: List<Twist>,
  own_limits: List<Limit>,
  weather: Weathers,
  slots: Slots,
  minutes: Minutes,
  from: Minutes,
  deadline: Deadline?,
) {
  to: Int = deadline else (24 * 60)
  var expected = List<Text>(), turbines_out = List.filled(60 * weather.size, 0)
  for i in List.filled_by(twists.size, i => i).sorted_by(i => -twists[i].abs()) {
    limit: Int = own_limits.get(i) else 720
    if -limit < twists[i] < limit { continue }
    var line = "{i} waits"
    for start in from..=min(turbines_out.size, to) - minutes {
      if every t in start..start + minutes {
        weather[t / 60] == :calm and turbines_out[t] < slots
      } {
        for t in start..start + minutes { turbines_out[t] += 1 }
        line = "{i} at {start}"
        break
      }
    }

    expected.push(line)
  }

  expect outline(
    plan_for(
      twists.map(twist => Int(twist)),
      weather,
      slots,
      minutes,
      from,
      own_limits.map(limit => Angle(limit)),
      to,
    )
  ) == expected
}
