// Replays of recorded logs, whose readings go on past the time of the run.
import tasks
import server/scenarios { CommandResult, remove_file, write_file }
import ./helpers {
  at, controller_of_a, recorded_turns, rows_of, sorted_lines, start_slow_run, status_of, time_of,
  untwist,
}
import ./test_farm {
  Cap, Swing, TestFarm, Twist, forecast_of, log_of, quick_yaw_rate, set_faults, turbine, with_farm,
}

test "a turbine that has unwound by its maneuver's start is skipped" with scenarios {
  farm = TestFarm {
    turbines: [turbine("A", 730, log_of([("00:00", 0), ("01:00", 200), ("02:00", 40)]))],
  }

  with_farm(farm, () => {
    expect untwist("plan", "00:00") == CommandResult {
      stdout: """
        start                 end                   turbine  twist  turn
        2027-01-07T03:00:00Z  2027-01-07T03:24:00Z  A         730°  720° counterclockwise

        """,
    }

    expect untwist("run", "00:00")
      == CommandResult { stdout: "2027-01-07T03:00:00Z  A  skipped: no longer due at 410°\n" }
    expect status_of("A", "00:00") == "A 410° 2027-01-07T02:00:00Z ok"
    expect rows_of("history").is_empty()
  })
}

test "a maneuver starts from the readings up to and including its start" with scenarios {
  log = log_of([("00:00", 0), ("02:00", 100), ("03:00", 130), ("04:00", 150)])
  with_farm(TestFarm { turbines: [turbine("A", 730, log)] }, () => {
    expect untwist("run", "00:00") == CommandResult {
      stdout: """
        2027-01-07T03:00:00Z  A  started: 720° counterclockwise
        2027-01-07T03:24:00Z  A  completed: turned 720°, twist is now 140°

        """,
    }

    expect rows_of("history") == ["2027-01-07T03:00:00Z A 860° 720° 140° completed"]
    expect status_of("A", "04:00") == "A 160° 2027-01-07T04:00:00Z ok"
  })
}

test "a skip moves no other maneuver, and a turbine that has become due waits" with scenarios {
  farm = TestFarm {
    turbines: [
      turbine("A", 900, log_of([("00:00", 0), ("01:00", 270), ("02:00", 179)])),
      turbine("B", -800, log_of([("00:00", 10), ("03:20", 90)])),
      turbine("C", 700, log_of([("00:00", 0), ("02:00", 100)])),
    ],
  }

  with_farm(farm, () => {
    expect untwist("run", "00:00") == CommandResult {
      stdout: """
        2027-01-07T03:00:00Z  A  skipped: no longer due at 719°
        2027-01-07T03:24:00Z  B  started: 720° clockwise
        2027-01-07T03:48:00Z  B  completed: turned 720°, twist is now 0°

        """,
    }

    expect status_of("C", "00:00") == "C 800° 2027-01-07T02:00:00Z due"
  })
}

test "an abandoned maneuver's remaining twist is from the twist at its start" with scenarios {
  farm = TestFarm { turbines: [turbine("A", -730, log_of([("00:00", 100), ("02:30", 30)]))] }
  with_farm(farm, () => {
    set_faults(["A"], from: "03:05", to: "03:30")
    expect untwist("run", "00:00") == CommandResult {
      exit_code: 1,
      stdout: """
        2027-01-07T03:00:00Z  A  started: 720° clockwise
        2027-01-07T03:05:00Z  A  abandoned (a yaw fault): turned 150°, twist is now -650°

        """,
    }
  })
}

test "a turbine that has wound up the other way turns toward center from there" with scenarios {
  log = log_of(List.filled_by(10, i => ("00:0{i}", (-170 * i).floor_mod(360))))
  with_farm(TestFarm { turbines: [turbine("A", 730, log)] }, () => {
    expect untwist("run", "00:00").stdout.contains("A  started: 720° clockwise")
    expect rows_of("history") == ["2027-01-07T03:00:00Z A -800° 720° -80° completed"]
  })
}

test "a row that reaches the log during a run is counted later, and once" with scenarios {
  farm = TestFarm {
    turbines: [
      turbine("A", 900, log_of([("00:00", 0)])),
      turbine("B", 800, log_of([("00:00", 0)])),
    ],
  }

  with_farm(farm, () => {
    process = start_slow_run(minutes: 5, now: "00:00")
    write_file("farm/yaw/B.csv", log_of([("00:00", 0), ("02:00", 30), ("04:00", 40)]))
    expect process.wait_for_exit(1h) == 0
    expect rows_of("history")[1] == "2027-01-07T03:24:00Z B 800° 720° 80° completed"
    expect status_of("B", "04:00") == "B 120° 2027-01-07T04:00:00Z ok"
  })
}

test "a lost maneuver stopped at its start, so a row from its planned period is counted"
    with scenarios {
  with_farm(
    TestFarm { turbines: [turbine("A", 800, log_of([("00:00", 0), ("03:10", 30)]))] },
    () => {
      start_slow_run(minutes: 12, now: "00:00").signal(:kill)
      remove_file(controller_of_a)
      _ = untwist("run", "00:00")
      expect status_of("A", "04:00") == "A 830° 2027-01-07T03:10:00Z unsure"
    },
  )
}

// By 03:00, A has unwound to 700°, and B has wound up to -860°. B moves by 10° afterward.
const drifting_farm = TestFarm {
  yaw_rate: quick_yaw_rate,
  turbines: [
    turbine("A", 800, log_of([("00:00", 100), ("02:00", 0)])),
    turbine("B", -730, log_of([("00:00", 130), ("03:00", 0), ("04:00", 10)])),
  ],
}

test "whatever fails in a replay, each reading is counted once" with scenarios {
  with_farm(drifting_farm, () => {
    _ = simulate(() => untwist("run", "00:00"))

    write_file("farm/forecast.csv", forecast_of([]))
    _ = untwist("run", "00:00")
    expect rows_of("history").all(row => row.starts_with("2027-01-07T03:02:00Z B -860° "))
    expect status_of("A", "04:00").starts_with("A 700° ")
    expect status_of("B", "04:00").starts_with("B {-850 + recorded_turns("B").sum()}° ")
  })
}

test "replays that start together skip one turbine once, and untwist the other once"
    with scenarios {
  with_farm(drifting_farm, () => {
    outcomes = simulate(only: [], () => tasks.map_index(3, _ => untwist("run", "00:00")))
    expect outcomes.all(outcome => outcome.exit_code == 0)
    expect outcomes.count(outcome => outcome.stdout.contains("no longer due at 700°")) == 1
    expect rows_of("history") == ["2027-01-07T03:02:00Z B -860° 720° -140° completed"]
  })
}

// A nacelle that follows the wind, and is logged after each swing.
data Nacelle { starting_twist: Twist, swings: [Swing; 12] }

// Readings are as far apart as a maneuver is long, so one falls on each maneuver's start and end.
fn reading_time(number: Int) -> Text { time_of(12 + 24 * number) }

fn Nacelle.log(self) -> Text {
  log_of(
    List.filled_by(@swings.size + 1, i => (reading_time(i), @swings[..i].sum().floor_mod(360)))
  )
}

// The twist that the nacelle would really have by then, if it had made no maneuver.
fn Nacelle.twist_at(self, time: Str) -> Int {
  var twist: Int = @starting_twist
  for i, swing in @swings {
    if at(reading_time(i + 1)) <= time { twist += swing }
  }

  twist
}

type ReadingNumber = Int where 0 <= it <= 8

// Returns the lines that begin with a time, which are a plan's maneuvers or a run's events.
fn timed_lines(outcome: CommandResult) -> List<Text> {
  sorted_lines(outcome).filter(line => line.starts_with("2027")).map(line => "{line}")
}

test "in any replay, each maneuver goes by the cable's true twist at its start" (
  nacelles: [Nacelle; 3],
  cap: Cap,
  first_run: ReadingNumber,
) with scenarios {
  cables = Map<Text, Nacelle>.of_pairs([("A", nacelles[0]), ("B", nacelles[1]), ("C", nacelles[2])])
  turbines = cables.map((name, nacelle) => turbine(name, nacelle.starting_twist, nacelle.log()))
  farm = TestFarm { outage_cap: cap, turbines, forecast: forecast_of([("03:00", 2), ("04:00", 2)]) }
  with_farm(farm, () => {
    now = reading_time(first_run)
    var turned = Map<Text, Int>.of(cables.keys(), name => (name, 0)), history = List<Text>()
    for _ in 0..2 {
      planned = untwist("plan", now)
      var events = List<Text>()
      for row in timed_lines(planned) {
        [start, end, name, ..] = row.words().list() else panic("a row of the plan")
        before = cables[name].twist_at(start) + turned[name]
        if before.abs() < 720 {
          events.push("{start}  {name}  skipped: no longer due at {before}°")
          continue
        }

        after = before.sign() * (before.abs() - 720)
        turned[name] += after - before
        direction = if after > before { "clockwise" } else { "counterclockwise" }
        events.push("{start}  {name}  started: 720° {direction}")
        events.push("{end}  {name}  completed: turned 720°, twist is now {after}°")
        history.push("{start} {name} {before}° 720° {after}° completed")
      }

      outcome = untwist("run", now)
      expect timed_lines(outcome) == events.sorted()
      expect outcome.exit_code == planned.exit_code
    }

    expect rows_of("history").sorted() == history.sorted()

    // In the end, each movement has been counted once.
    for name, nacelle in cables {
      twist = nacelle.twist_at(at("23:00")) + turned[name]
      expect status_of(name, "23:00").starts_with("{name} {twist}° ")
    }
  })
}
