// Compares the program with a slow model of gaps, inspections, limits and runs together.
import server/scenarios { CommandResult, write_file }
import ./helpers { at, status_of, time_of, too_early, unsure_lines, untwist }
import ./test_farm {
  Swing, TestFarm, Twist, change_listing, change_settings, forecast_of, log_of, turbine, with_farm,
}

const model_farm_limit = 800

// A slow model of one turbine, which looks at every minute. Its times are minutes past midnight.
type Model {
  twist: Int,
  counted_at: Int? = none,
  inspected_at: Int? = none,
  heading: Int? = none,  // the one to measure from
  maneuver_starts: List<Int> = [],
  log: List<(Int, Int)> = [],
  own_limit: Int? = none,
}

fn Model.known_at(self) -> Int? { [@counted_at, @inspected_at].filter_map(time => time).max() }

fn Model.earliest(self) -> Int {
  max(@known_at() else 0, @maneuver_starts.last().map(start => start + 24) else 0)
}

fn Model.silence(self, time: Int, now: Int) -> Int {
  var minutes = 0
  for minute in (@known_at() else time)..time {
    has_happened = minute < now or @log.any(((logged, _)) => minute < logged)
    if has_happened and not @maneuver_starts.any(start => start <= minute < start + 24) {
      minutes += 1
    }
  }

  minutes
}

fn Model.is_unsure(self, time: Int, now: Int, max_gap: Int) -> Bool {
  @known_at() is none or @silence(time, now) > max_gap
}

fn Model.is_due(self) -> Bool {
  if @own_limit is some(limit) { @twist.abs() >= limit } else { @twist.abs() >= model_farm_limit }
}

// Each maneuver is two whole turns, so it leaves the heading as it was.
fn Model.count(edit self, until: Int, max_gap: Int) {
  for (time, heading) in copy @log {
    if time > until or @silence(time, time) > max_gap { return }
    if @counted_at is some(last) and time <= last { continue }
    if @inspected_at is some(seen) and time < seen { continue }
    if @maneuver_starts.any(start => start < time < start + 24) { continue }
    if @heading is some(from) { @twist += (heading - from + 180).floor_mod(360) - 180 }
    @heading = heading
    @counted_at = time
  }
}

fn Model.expect_inspection(edit self, name: Str, twist: Int, now: Int, max_gap: Int) {
  outcome = untwist("inspect {name} --twist {twist}", time_of(now))
  if now < @earliest() {
    expect outcome == too_early(name, time_of(@earliest()))
    return
  }

  @count(now, max_gap)
  change = "twist was {@twist}°, and is now {twist}°"
  expect outcome == CommandResult { stdout: "{at(time_of(now))}  {name}  inspected: {change}\n" }
  @twist = twist
  @inspected_at = now
  if @counted_at != now { @heading = none }
}

// Returns what a run prints for a maneuver that's planned to start at this time.
fn Model.maneuver(edit self, name: Str, start: Int, now: Int, max_gap: Int) -> Text {
  @count(start, max_gap)
  prefix = "{at(time_of(start))}  {name}  "
  if @is_unsure(start, now, max_gap) { return "{prefix}skipped: twist is unsure\n" }
  if not @is_due() { return "{prefix}skipped: no longer due at {@twist}°\n" }

  direction = if @twist < 0 { "clockwise" } else { "counterclockwise" }
  @twist -= 720 * @twist.sign()
  @maneuver_starts.push(start)
  "{prefix}started: 720° {direction}\n"
    + "{at(time_of(start + 24))}  {name}  completed: turned 720°, twist is now {@twist}°\n"
}

// Checks `status`, and then `run` if `runs`. Only a run keeps what it has counted.
fn expect_to_match(edit saved: Map<Text, Model>, now: Int, max_gap: Int, runs: Bool) {
  var models = copy saved, farm_time = now, unsure = List<Str>(), due = List<Text>()
  for _, model in models { farm_time = max(farm_time, model.earliest()) }
  for name in ["A", "B"] {
    edit model = models[name]
    model.count(farm_time, max_gap)
    var state = "ok"
    if model.is_unsure(farm_time, now, max_gap) {
      state = "unsure"
      unsure.push(name)
    } else if model.is_due() {
      state = "due"
      due.push(name)
    }

    logged_until = model.counted_at.map(time => at(time_of(time))) else "never"
    expect status_of(name, time_of(now)) == "{name} {model.twist}° {logged_until} {state}"
  }

  if not runs { return }
  var lines = if due.is_empty() { "no maneuvers are planned\n" } else { "" }
  for i, name in due.sorted_by(name => -models[name].twist.abs()) {
    lines.add(models[name].maneuver(name, max(farm_time, 60) + 24 * i, now, max_gap))
  }

  lines.add(unsure_lines(unsure))
  exit_code = if lines.contains("unsure") { 1 } else { 0 }
  expect untwist("run", time_of(now)) == CommandResult { exit_code, stdout: lines }
  saved = models
}

type Ticks = Int where 0 <= it <= 4  // A tick is 12 minutes.
type OwnLimit = Int where 720 <= it <= 2200
type Action = status | run | inspect_a(Twist) | inspect_b(Twist)

// A command, and how things stand when it's given.
data Visit {
  action: Action,
  ticks_later: Ticks,
  gap_ticks: Ticks,
  has_rows: [[Bool; 13]; 2],
  own_limits: [OwnLimit?; 2],
}

test "any mix of gaps, late rows, inspections, limits and runs matches the model" (
  swings: [[Swing; 12]; 2],
  visits: [Visit; 6],
) with scenarios {
  farm = TestFarm {
    twist_limit: model_farm_limit,
    turbines: [turbine("A", 2000, ""), turbine("B", -800, "")],
    forecast: forecast_of(List.filled_by(23, i => (time_of(60 * (i + 1)), 2))),
  }

  with_farm(farm, () => {
    var models =
      Map<Text, Model>.of_pairs([("A", Model { twist: 2000 }), ("B", Model { twist: -800 })])
    var now = 0
    for visit in visits {
      // The headings are never half a turn apart, since they're multiples of 8.
      for i, name in ["A", "B"] {
        rows = List.filled_by(13, row => (12 * row, (8 * swings[i][..row].sum()).floor_mod(360)))
        models[name].log = rows.filter(((minute, _)) => visit.has_rows[i][minute / 12])
        write_file(
          "farm/yaw/{name}.csv",
          log_of(models[name].log.map(((minute, heading)) => (time_of(minute), heading))),
        )
      }

      now += 12 * visit.ticks_later
      max_gap = 12 * (visit.gap_ticks + 1)
      change_settings(settings => settings.max_gap = max_gap)
      for i, name in ["A", "B"] {
        models[name].own_limit = visit.own_limits[i].map(limit => Int(limit))
        change_listing(name, listing => listing.twist_limit = models[name].own_limit)
      }

      match visit.action {
        :inspect_a(twist) => models["A"].expect_inspection("A", twist, now, max_gap)
        :inspect_b(twist) => models["B"].expect_inspection("B", twist, now, max_gap)
        :status | :run => {}
      }

      expect_to_match(edit models, now, max_gap, runs: visit.action is :run)
    }
  })
}
