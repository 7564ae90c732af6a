// These tests run the real main on a simulated machine.
import tasks
import server/scenarios {
  CommandResult, check_all_or_nothing, check_concurrent, move_clock, read_file, remove_file,
  run_command, start_command, write_file,
}
import ./end_to_end/helpers {
  at, idle_controller, recorded_turns, refusal, rows_of, sorted_lines, start_slow_run, status_of,
  time_of, too_early, unsure_lines, untwist,
}
import ./end_to_end/test_farm {
  Cap, Swing, TestFarm, Twist, change_listing, change_settings, forecast_of, four_turbines,
  gappy_farm, log_of, quick_yaw_rate, set_faults, set_winds, still_log, turbine, turning_log,
  with_farm,
}

// The tests from here on replay recorded logs, whose readings go on past the time of the run.

test "a turbine that has unwound by its maneuver's start is skipped" with scenarios {
  farm = TestFarm {
    turbines: [turbine("A", 730, log_of([("00:00", 0), ("01:00", 200), ("02:00", 40)]))],
  }

  with_farm(farm, () => {
    expect untwist("plan", "00:00") == CommandResult {
      stdout: """
        start                 end                   turbine  twist  turn
        2027-01-07T03:00:00Z  2027-01-07T03:24:00Z  A         730°  720° counterclockwise

        """,
    }

    expect untwist("run", "00:00")
      == CommandResult { stdout: "2027-01-07T03:00:00Z  A  skipped: no longer due at 410°\n" }
    expect status_of("A", "00:00") == "A 410° 2027-01-07T02:00:00Z ok"
    expect rows_of("history").is_empty()
  })
}

test "a maneuver starts from the readings up to and including its start" with scenarios {
  log = log_of([("00:00", 0), ("02:00", 100), ("03:00", 130), ("04:00", 150)])
  with_farm(TestFarm { turbines: [turbine("A", 730, log)] }, () => {
    expect untwist("run", "00:00") == CommandResult {
      stdout: """
        2027-01-07T03:00:00Z  A  started: 720° counterclockwise
        2027-01-07T03:24:00Z  A  completed: turned 720°, twist is now 140°

        """,
    }

    expect rows_of("history") == ["2027-01-07T03:00:00Z A 860° 720° 140° completed"]
    expect status_of("A", "04:00") == "A 160° 2027-01-07T04:00:00Z ok"
  })
}

test "a skip moves no other maneuver, and a turbine that has become due waits" with scenarios {
  farm = TestFarm {
    turbines: [
      turbine("A", 900, log_of([("00:00", 0), ("01:00", 270), ("02:00", 179)])),
      turbine("B", -800, log_of([("00:00", 10), ("03:20", 90)])),
      turbine("C", 700, log_of([("00:00", 0), ("02:00", 100)])),
    ],
  }

  with_farm(farm, () => {
    expect untwist("run", "00:00") == CommandResult {
      stdout: """
        2027-01-07T03:00:00Z  A  skipped: no longer due at 719°
        2027-01-07T03:24:00Z  B  started: 720° clockwise
        2027-01-07T03:48:00Z  B  completed: turned 720°, twist is now 0°

        """,
    }

    expect status_of("C", "00:00") == "C 800° 2027-01-07T02:00:00Z due"
  })
}

test "an abandoned maneuver's remaining twist is from the twist at its start" with scenarios {
  farm = TestFarm { turbines: [turbine("A", -730, log_of([("00:00", 100), ("02:30", 30)]))] }
  with_farm(farm, () => {
    set_faults(["A"], from: "03:05", to: "03:30")
    expect untwist("run", "00:00") == CommandResult {
      exit_code: 1,
      stdout: """
        2027-01-07T03:00:00Z  A  started: 720° clockwise
        2027-01-07T03:05:00Z  A  abandoned (a yaw fault): turned 150°, twist is now -650°

        """,
    }
  })
}

test "a turbine that has wound up the other way turns toward center from there" with scenarios {
  log = log_of(List.filled_by(10, i => ("00:0{i}", (-170 * i).floor_mod(360))))
  with_farm(TestFarm { turbines: [turbine("A", 730, log)] }, () => {
    expect untwist("run", "00:00").stdout.contains("A  started: 720° clockwise")
    expect rows_of("history") == ["2027-01-07T03:00:00Z A -800° 720° -80° completed"]
  })
}

test "a row that reaches the log during a run is counted later, and once" with scenarios {
  farm = TestFarm {
    turbines: [
      turbine("A", 900, log_of([("00:00", 0)])),
      turbine("B", 800, log_of([("00:00", 0)])),
    ],
  }

  with_farm(farm, () => {
    process = start_slow_run(minutes: 5, now: "00:00")
    write_file("farm/yaw/B.csv", log_of([("00:00", 0), ("02:00", 30), ("04:00", 40)]))
    expect process.wait_for_exit(1h) == 0
    expect rows_of("history")[1] == "2027-01-07T03:24:00Z B 800° 720° 80° completed"
    expect status_of("B", "04:00") == "B 120° 2027-01-07T04:00:00Z ok"
  })
}

// By 03:00, A has unwound to 700°, and B has wound up to -860°. B moves by 10° afterward.
const drifting_farm = TestFarm {
  yaw_rate: quick_yaw_rate,
  turbines: [
    turbine("A", 800, log_of([("00:00", 100), ("02:00", 0)])),
    turbine("B", -730, log_of([("00:00", 130), ("03:00", 0), ("04:00", 10)])),
  ],
}

test "whatever fails in a replay, each reading is counted once" with scenarios {
  with_farm(drifting_farm, () => {
    _ = simulate(() => untwist("run", "00:00"))

    write_file("farm/forecast.csv", forecast_of([]))
    _ = untwist("run", "00:00")
    expect rows_of("history").all(row => row.starts_with("2027-01-07T03:02:00Z B -860° "))
    expect status_of("A", "04:00").starts_with("A 700° ")
    expect status_of("B", "04:00").starts_with("B {-850 + recorded_turns("B").sum()}° ")
  })
}

test "replays that start together skip one turbine once, and untwist the other once"
    with scenarios {
  with_farm(drifting_farm, () => {
    outcomes = simulate(only: [], () => tasks.map_index(3, _ => untwist("run", "00:00")))
    expect outcomes.all(outcome => outcome.exit_code == 0)
    expect outcomes.count(outcome => outcome.stdout.contains("no longer due at 700°")) == 1
    expect rows_of("history") == ["2027-01-07T03:02:00Z B -860° 720° -140° completed"]
  })
}

// A nacelle that follows the wind, and is logged after each swing.
data Nacelle { starting_twist: Twist, swings: [Swing; 12] }

// Readings are as far apart as a maneuver is long, so one falls on each maneuver's start and end.
fn reading_time(number: Int) -> Text { time_of(12 + 24 * number) }

fn Nacelle.log(self) -> Text {
  log_of(
    List.filled_by(@swings.size + 1, i => (reading_time(i), @swings[..i].sum().floor_mod(360)))
  )
}

// The twist that the nacelle would really have by then, if it had made no maneuver.
fn Nacelle.twist_at(self, time: Str) -> Int {
  var twist: Int = @starting_twist
  for i, swing in @swings {
    if at(reading_time(i + 1)) <= time { twist += swing }
  }

  twist
}

type ReadingNumber = Int where 0 <= it <= 8

// Returns the lines that begin with a time, which are a plan's maneuvers or a run's events.
fn timed_lines(outcome: CommandResult) -> List<Text> {
  sorted_lines(outcome).filter(line => line.starts_with("2027")).map(line => "{line}")
}

test "in any replay, each maneuver goes by the cable's true twist at its start" (
  nacelles: [Nacelle; 3],
  cap: Cap,
  first_run: ReadingNumber,
) with scenarios {
  cables = Map<Text, Nacelle>.of_pairs([("A", nacelles[0]), ("B", nacelles[1]), ("C", nacelles[2])])
  turbines = cables.map((name, nacelle) => turbine(name, nacelle.starting_twist, nacelle.log()))
  farm = TestFarm { outage_cap: cap, turbines, forecast: forecast_of([("03:00", 2), ("04:00", 2)]) }
  with_farm(farm, () => {
    now = reading_time(first_run)
    var turned = Map<Text, Int>.of(cables.keys(), name => (name, 0)), history = List<Text>()
    for _ in 0..2 {
      planned = untwist("plan", now)
      var events = List<Text>()
      for row in timed_lines(planned) {
        [start, end, name, ..] = row.words().list() else panic("a row of the plan")
        before = cables[name].twist_at(start) + turned[name]
        if before.abs() < 720 {
          events.push("{start}  {name}  skipped: no longer due at {before}°")
          continue
        }

        after = before.sign() * (before.abs() - 720)
        turned[name] += after - before
        direction = if after > before { "clockwise" } else { "counterclockwise" }
        events.push("{start}  {name}  started: 720° {direction}")
        events.push("{end}  {name}  completed: turned 720°, twist is now {after}°")
        history.push("{start} {name} {before}° 720° {after}° completed")
      }

      outcome = untwist("run", now)
      expect timed_lines(outcome) == events.sorted()
      expect outcome.exit_code == planned.exit_code
    }

    expect rows_of("history").sorted() == history.sorted()

    // In the end, each movement has been counted once.
    for name, nacelle in cables {
      twist = nacelle.twist_at(at("23:00")) + turned[name]
      expect status_of(name, "23:00").starts_with("{name} {twist}° ")
    }
  })
}

// The tests from here on are of gaps in the logs.

test "counting stops at a gap, until rows fill it or max_gap is raised" with scenarios {
  farm = TestFarm {
    max_gap: 60,
    turbines: [
      turbine("A", 0, log_of([("00:00", 0), ("01:00", 10), ("03:00", 100), ("04:00", 90)])),
    ],
  }

  with_farm(farm, () => {
    _ = untwist("run", "04:00")
    expect status_of("A", "04:00").starts_with("A 10° 2027-01-07T01:00:00Z ")

    write_file("farm/yaw/A.csv", log_of([("02:00", 220), ("03:00", 100), ("04:00", 90)]))
    expect status_of("A", "04:00") == "A -270° 2027-01-07T04:00:00Z ok"

    write_file("farm/yaw/A.csv", log_of([("03:00", 100), ("04:00", 90)]))
    change_settings(settings => settings.max_gap = 120)
    expect status_of("A", "04:00") == "A 90° 2027-01-07T04:00:00Z ok"

    // What's saved as counted stays counted.
    _ = untwist("run", "04:00")
    change_settings(settings => settings.max_gap = 1)
    expect status_of("A", "04:00") == "A 90° 2027-01-07T04:00:00Z ok"
  })
}

test "status shows an unsure turbine's twist as far as it's counted" with scenarios {
  with_farm(gappy_farm, () => {
    expect untwist("status", "04:00") == CommandResult {
      stdout: """
        turbine  twist  logged until          state
        A        -820°  2027-01-07T01:00:00Z  unsure
        B         770°  2027-01-07T03:00:00Z  due
        C          20°  2027-01-07T02:59:00Z  unsure
        D         900°  never                 unsure

        """,
    }
  })
}

test "plan and run leave out the unsure turbines, and name them last" with scenarios {
  with_farm(gappy_farm, () => {
    expect untwist("plan", "04:00") == CommandResult {
      exit_code: 1,
      stdout: """
        start                 end                   turbine  twist  turn
        2027-01-07T05:00:00Z  2027-01-07T05:24:00Z  B         770°  720° counterclockwise
        {unsure_lines(["A", "C", "D"])}
        """,
    }

    expect untwist("run", "04:00") == CommandResult {
      exit_code: 1,
      stdout: """
        2027-01-07T05:00:00Z  B  started: 720° counterclockwise
        2027-01-07T05:24:00Z  B  completed: turned 720°, twist is now 50°
        {unsure_lines(["A", "C", "D"])}
        """,
    }

    // The farm's time is now 05:24, but the time since 04:00 hasn't happened.
    expect status_of("B", "04:00") == "B 50° 2027-01-07T03:00:00Z ok"
    expect status_of("B", "04:01") == "B 50° 2027-01-07T03:00:00Z unsure"
  })
}

test "an unconfirmed turbine is only unconfirmed, however long it's silent" with scenarios {
  with_farm(gappy_farm, () => {
    write_file("farm/state/controllers/B.json", "damaged")
    _ = untwist("run", "04:00")
    expect status_of("B", "09:00") == "B 770° 2027-01-07T03:00:00Z unconfirmed"
    expect untwist("plan", "09:00").stdout == """
      no maneuvers are planned
      B has an unconfirmed maneuver, which keeps its outage slot until a run ends it
      {unsure_lines(["A", "C", "D"])}
      """

    expect untwist("run", "09:00").stdout.ends_with("planned\n" + unsure_lines(["A", "C", "D"]))

    // Once its maneuver has ended, it's judged like the others.
    write_file("farm/state/controllers/B.json", idle_controller)
    expect untwist("run", "09:00").stdout.ends_with(unsure_lines(["A", "B", "C", "D"]))
  })
}

test "a turbine that's unsure by its maneuver's start is skipped" with scenarios {
  farm = TestFarm {
    max_gap: 60,
    turbines: [
      turbine("A", 900, log_of([("00:00", 0), ("01:00", 10), ("04:00", 100)])),
      turbine("B", 800, log_of([
        ("00:00", 0),
        ("01:00", 10),
        ("02:00", 20),
        ("03:00", 30),
        ("04:24", 70),
      ])),
    ],
  }

  with_farm(farm, () => {
    expect untwist("run", "00:00") == CommandResult {
      exit_code: 1,
      stdout: """
        2027-01-07T03:00:00Z  A  skipped: twist is unsure
        2027-01-07T03:24:00Z  B  started: 720° counterclockwise
        2027-01-07T03:48:00Z  B  completed: turned 720°, twist is now 110°

        """,
    }

    expect rows_of("history") == ["2027-01-07T03:24:00Z B 830° 720° 110° completed"]
    write_file("farm/yaw/A.csv", log_of([]))
    expect status_of("A", "00:00") == "A 910° 2027-01-07T01:00:00Z due"

    // A's gap is filled, and B's 84 minutes between rows include its maneuver's 24.
    write_file("farm/yaw/A.csv", log_of([
      ("00:00", 0),
      ("01:00", 10),
      ("02:00", 160),
      ("03:00", 310),
      ("04:00", 100),
    ]))
    expect untwist("status", "04:24") == CommandResult {
      stdout: """
        turbine  twist  logged until          state
        A        1360°  2027-01-07T04:00:00Z  due
        B         150°  2027-01-07T04:24:00Z  ok

        """,
    }
  })
}

test "being unsure comes before any other reason for a skip" with scenarios {
  (heading, other_reason) = each((200, "no longer due at 640°"), (10, "no outage slot is free"))
  farm = TestFarm {
    turbines: [
      turbine("A", 900, log_of([("00:00", 0)])),
      turbine("B", 800, log_of([("00:00", 0), ("01:00", heading), ("09:00", 0)])),
    ],
  }

  with_farm(farm, () => {
    // B has been silent for 144 minutes at its start, and A's maneuver has kept the only slot.
    (max_gap, reason) = each((143, "twist is unsure"), (144, other_reason))
    change_settings(settings => settings.max_gap = max_gap)
    write_file("farm/state/controllers/A.json", "damaged")
    expect untwist("run", "00:00").stdout.ends_with("2027-01-07T03:24:00Z  B  skipped: {reason}\n")
  })
}

// The tests from here on are of inspections.

test "an inspection replaces an unsure turbine's twist, and a run goes by it" with scenarios {
  with_farm(gappy_farm, () => {
    _ = untwist("run", "04:00")
    expect untwist("inspect A --twist -1130", "02:30") == CommandResult {
      stdout: "2027-01-07T02:30:00Z  A  inspected: twist was -820°, and is now -1130°\n",
    }

    expect untwist("run", "04:00") == CommandResult {
      exit_code: 1,
      stdout: """
        2027-01-07T05:24:00Z  A  started: 720° clockwise
        2027-01-07T05:48:00Z  A  completed: turned 720°, twist is now -380°
        {unsure_lines(["C", "D"])}
        """,
    }

    expect untwist("inspect B --twist 0", "05:23") == too_early("B", "05:24")
    expect untwist("history") == CommandResult {
      stdout: """
        start                 turbine  before  turned   after  outcome
        2027-01-07T02:30:00Z  A         -820°       -  -1130°  inspected
        2027-01-07T05:00:00Z  B          770°    720°     50°  completed
        2027-01-07T05:24:00Z  A        -1100°    720°   -380°  completed

        """,
    }
  })
}

fn saved_records() -> List<Text?> {
  ["A", "B", "C", "D"].map(name => read_file("farm/state/turbines/{name}.json"))
}

test "an inspection counts and saves just its own turbine, and moves the farm's time"
    with scenarios {
  with_farm(four_turbines, () => {
    expect untwist("inspect A --twist 1000000", "09:30").stdout.contains("was 800°")
    expect saved_records().map(record => record is not none) == [true, false, false, false]
    expect status_of("A") == "A 1000000° 2027-01-07T07:50:00Z due"
    expect untwist("plan").stdout.lines()[1].starts_with(at("09:30"))

    // A row from before the inspection arrives late.
    write_file("farm/yaw/A.csv", log_of([("09:29", 200), ("09:40", 300), ("09:50", 295)]))
    expect status_of("A", "09:39") == "A 1000000° 2027-01-07T07:50:00Z due"
    expect status_of("A", "09:50") == "A 999995° 2027-01-07T09:50:00Z due"
  })
}

test "an inspection may be as early as its turbine's record has got, and no earlier"
    with scenarios {
  with_farm(four_turbines, () => {
    set_winds([("09:10", "09:20", 9.0)])
    write_file("farm/yaw/D.csv", turning_log)
    _ = untwist("run")
    expect untwist("inspect C --twist 5", "11:00").exit_code == 0

    // These are an abandoned maneuver's planned end, an inspection and a reading.
    (name, before, earliest) =
      each(("A", "09:23", "09:24"), ("C", "10:59", "11:00"), ("D", "07:49", "07:50"))
    kept = saved_records()
    expect untwist("inspect {name} --twist 0", each(before, "00:00")) == too_early(name, earliest)
    expect saved_records() == kept
    expect untwist("inspect {name} --twist 0", earliest).exit_code == 0
  })
}

test "an inspection needs a listed turbine, and whole degrees up to a million" with scenarios {
  with_farm(four_turbines, () => {
    expect untwist("inspect a --twist 0")
      == refusal("can't inspect a: it isn't listed in farm/farm.json")
    for operands in ["A", "--twist 0", "A --twist 1000001", "A --twist -1000001", "A --twist 1.5"] {
      expect untwist("inspect {operands}").exit_code == 2
    }

    expect saved_records().all(record => record is none)
    expect untwist("inspect A --twist -1000000").exit_code == 0
  })
}

test "an unconfirmed turbine can't be inspected, but the others can" with scenarios {
  with_farm(four_turbines, () => {
    start_slow_run(minutes: 5).signal(:kill)
    kept = saved_records()
    expect untwist("inspect A --twist 0", "12:00")
      == refusal("can't inspect A: it has an unconfirmed maneuver, which a run has to end")
    expect saved_records() == kept
    expect untwist("inspect C --twist 0", "12:00").exit_code == 0
    expect saved_records()[..2] == kept[..2]
  })
}

type Damage = bad_log | no_log | bad_record | no_record | name_in_other_case

test "what status refuses of a turbine stops its inspection, and no other's" with scenarios {
  with_farm(four_turbines, () => {
    _ = untwist("run")
    damage = each(Damage.all)
    match damage {
      :bad_log => write_file("farm/yaw/A.csv", "damaged\n")
      :no_log => remove_file("farm/yaw/A.csv")
      :bad_record => write_file("farm/state/turbines/A.json", "damaged")
      :no_record => remove_file("farm/state/turbines/A.json")
      :name_in_other_case => change_listing("A", listing => listing.name = "a")
    }

    name = if damage is :name_in_other_case { "a" } else { "A" }
    kept = saved_records()
    outcome = untwist("inspect {name} --twist 0", "12:00")
    expect outcome.exit_code == 2 and outcome == untwist("status") and saved_records() == kept
    expect untwist("inspect B --twist 0", "12:00").exit_code == 0
  })
}

fn inspect_at(time: Str) -> CommandResult { run_command("farm inspect A --twist 590 --now {time}") }

fn too_far_ahead(time: Str) -> CommandResult {
  refusal(
    "can't inspect A: {time} is too far ahead: more than 7 days after both the clock and its log"
  )
}

const future_log = "time,heading\n2127-01-07T07:00:00Z,10\n2127-01-07T08:00:00Z,40\n"

test "an inspection may be 7 days after its log's last row, and no more" with scenarios {
  with_farm(TestFarm { turbines: [turbine("A", 200, future_log)] }, () => {
    expect inspect_at("2127-01-14T08:00:01Z") == too_far_ahead("2127-01-14T08:00:01Z")
    expect saved_records().all(record => record is none)
    expect inspect_at("2127-01-14T08:00:00Z") == CommandResult {
      stdout: "2127-01-14T08:00:00Z  A  inspected: twist was 230°, and is now 590°\n",
    }

    // One inspection doesn't make room for a later one.
    kept = saved_records()
    expect inspect_at("2127-01-14T08:00:01Z") == too_far_ahead("2127-01-14T08:00:01Z")
    expect saved_records() == kept
  })
}

test "an inspection may be 7 days after the clock, if its own log has no later row" with scenarios {
  log: Text = each(log_of([]), still_log, log_of([]) + "2127-01-07T08:00:00Z,4")
  with_farm(TestFarm { turbines: [turbine("A", 0, log), turbine("B", 0, future_log)] }, () => {
    move_clock(Moment.from_seconds(1_893_456_000) - Clock.now())  // 2030-01-01

    // This is a whole minute over, since the clock moves on while a command runs.
    expect inspect_at("2030-01-08T00:01:00Z").stderr.contains("too far ahead")
    expect inspect_at("2030-01-08T00:00:00Z").exit_code == 0
  })
}

test "a row that's past a gap still makes room for an inspection, and a deleted one doesn't"
    with scenarios {
  with_farm(TestFarm { max_gap: 59, turbines: [turbine("A", 200, future_log)] }, () => {
    expect inspect_at("2127-01-14T08:00:00Z").stdout.contains("twist was 200°")
    write_file("farm/yaw/A.csv", log_of([]))
    expect inspect_at("2127-01-14T08:00:00Z") == too_far_ahead("2127-01-14T08:00:00Z")
  })
}

test "any other reason to refuse an inspection comes before being too far ahead" with scenarios {
  with_farm(four_turbines, () => {
    far = "2127-01-07T08:00:00Z"
    expect run_command("farm inspect Z --twist 0 --now {far}").stderr.contains("isn't listed")

    start_slow_run(minutes: 5).signal(:kill)
    expect inspect_at(far).stderr.contains("unconfirmed")

    _ = untwist("run")
    write_file("farm/yaw/A.csv", "damaged\n")
    expect inspect_at(far) == untwist("status")

    write_file("farm/yaw/A.csv", future_log)
    expect inspect_at("2127-01-08T00:00:00Z").exit_code == 0
    write_file("farm/yaw/A.csv", still_log)
    expect inspect_at(far).stderr.contains("The earliest allowed is 2127-01-08T00:00:00Z")
  })
}

test "history keeps a turbine's rows at the same time in the order they happened" with scenarios {
  with_farm(TestFarm { turbines: [turbine("A", 0, log_of([]))] }, () => {
    for command in ["inspect A --twist 900", "inspect A --twist -1500", "run"] {
      expect untwist(command, "03:00").exit_code == 0
    }

    for command in ["inspect A --twist 730", "run"] {
      expect untwist(command, "03:24").exit_code == 0
    }

    expect rows_of("history") == [
      "2027-01-07T03:00:00Z A 0° - 900° inspected",
      "2027-01-07T03:00:00Z A 900° - -1500° inspected",
      "2027-01-07T03:00:00Z A -1500° 720° -780° completed",
      "2027-01-07T03:24:00Z A -780° - 730° inspected",
      "2027-01-07T03:24:00Z A 730° 720° 10° completed",
    ]
  })
}

const inspect_a = "farm inspect A --twist -1000 --now 2027-01-07T08:00:00Z"
const state_reads: List<Text> = ["farm history", "farm status --now 2027-01-07T08:00:00Z"]

test "whatever fails, an inspection is recorded wholly or not at all" with scenarios {
  with_farm(four_turbines, () => {
    has_record = each(false, true)
    if has_record { _ = untwist("inspect A --twist 5", "07:00") }
    check_all_or_nothing(inspect_a, reads: state_reads)
  })
}

test "an inspection takes turns with a run, or with another inspection" with scenarios {
  set_time_limit(120s)
  with_farm(TestFarm { ..four_turbines, yaw_rate: quick_yaw_rate }, () => {
    other = "farm {each("run", "inspect A --twist 5")} --now 2027-01-07T08:00:00Z"
    (first, second) = each((inspect_a[..], other[..]), (other[..], inspect_a[..]))
    check_concurrent(first, second, reads: state_reads)
  })
}

test "an inspection waits for a run to end" with scenarios {
  with_farm(four_turbines, () => {
    process = start_slow_run(minutes: 5)
    inspection = start_command("farm inspect C --twist 0 --now {at("10:00")}")
    expect inspection.wait_for_exit(30m) is none
    expect process.wait_for_exit(1h) == 0 and inspection.wait_for_exit(5s) == 0
    expect inspection.stdout().contains("twist was 30°")
  })
}

const model_farm_limit = 800

// A slow model of one turbine, which looks at every minute. Its times are minutes past midnight.
type Model {
  twist: Int,
  counted_at: Int? = none,
  inspected_at: Int? = none,
  heading: Int? = none,  // the one to measure from
  maneuver_starts: List<Int> = [],
  log: List<(Int, Int)> = [],
  own_limit: Int? = none,
}

fn Model.known_at(self) -> Int? { [@counted_at, @inspected_at].filter_map(time => time).max() }

fn Model.earliest(self) -> Int {
  max(@known_at() else 0, @maneuver_starts.last().map(start => start + 24) else 0)
}

fn Model.silence(self, time: Int, now: Int) -> Int {
  var minutes = 0
  for minute in (@known_at() else time)..time {
    has_happened = minute < now or @log.any(((logged, _)) => minute < logged)
    if has_happened and not @maneuver_starts.any(start => start <= minute < start + 24) {
      minutes += 1
    }
  }

  minutes
}

fn Model.is_unsure(self, time: Int, now: Int, max_gap: Int) -> Bool {
  @known_at() is none or @silence(time, now) > max_gap
}

fn Model.is_due(self) -> Bool {
  if @own_limit is some(limit) { @twist.abs() >= limit } else { @twist.abs() >= model_farm_limit }
}

// Each maneuver is two whole turns, so it leaves the heading as it was.
fn Model.count(edit self, until: Int, max_gap: Int) {
  for (time, heading) in copy @log {
    if time > until or @silence(time, time) > max_gap { return }
    if @counted_at is some(last) and time <= last { continue }
    if @inspected_at is some(seen) and time < seen { continue }
    if @maneuver_starts.any(start => start < time < start + 24) { continue }
    if @heading is some(from) { @twist += (heading - from + 180).floor_mod(360) - 180 }
    @heading = heading
    @counted_at = time
  }
}

fn Model.expect_inspection(edit self, name: Str, twist: Int, now: Int, max_gap: Int) {
  outcome = untwist("inspect {name} --twist {twist}", time_of(now))
  if now < @earliest() {
    expect outcome == too_early(name, time_of(@earliest()))
    return
  }

  @count(now, max_gap)
  change = "twist was {@twist}°, and is now {twist}°"
  expect outcome == CommandResult { stdout: "{at(time_of(now))}  {name}  inspected: {change}\n" }
  @twist = twist
  @inspected_at = now
  if @counted_at != now { @heading = none }
}

// Returns what a run prints for a maneuver that's planned to start at this time.
fn Model.maneuver(edit self, name: Str, start: Int, now: Int, max_gap: Int) -> Text {
  @count(start, max_gap)
  prefix = "{at(time_of(start))}  {name}  "
  if @is_unsure(start, now, max_gap) { return "{prefix}skipped: twist is unsure\n" }
  if not @is_due() { return "{prefix}skipped: no longer due at {@twist}°\n" }

  direction = if @twist < 0 { "clockwise" } else { "counterclockwise" }
  @twist -= 720 * @twist.sign()
  @maneuver_starts.push(start)
  "{prefix}started: 720° {direction}\n"
    + "{at(time_of(start + 24))}  {name}  completed: turned 720°, twist is now {@twist}°\n"
}

// Checks `status`, and then `run` if `runs`. Only a run keeps what it has counted.
fn expect_to_match(edit saved: Map<Text, Model>, now: Int, max_gap: Int, runs: Bool) {
  var models = copy saved, farm_time = now, unsure = List<Str>(), due = List<Text>()
  for _, model in models { farm_time = max(farm_time, model.earliest()) }
  for name in ["A", "B"] {
    edit model = models[name]
    model.count(farm_time, max_gap)
    var state = "ok"
    if model.is_unsure(farm_time, now, max_gap) {
      state = "unsure"
      unsure.push(name)
    } else if model.is_due() {
      state = "due"
      due.push(name)
    }

    logged_until = model.counted_at.map(time => at(time_of(time))) else "never"
    expect status_of(name, time_of(now)) == "{name} {model.twist}° {logged_until} {state}"
  }

  if not runs { return }
  var lines = if due.is_empty() { "no maneuvers are planned\n" } else { "" }
  for i, name in due.sorted_by(name => -models[name].twist.abs()) {
    lines.add(models[name].maneuver(name, max(farm_time, 60) + 24 * i, now, max_gap))
  }

  lines.add(unsure_lines(unsure))
  exit_code = if lines.contains("unsure") { 1 } else { 0 }
  expect untwist("run", time_of(now)) == CommandResult { exit_code, stdout: lines }
  saved = models
}

type Ticks = Int where 0 <= it <= 4  // A tick is 12 minutes.
type OwnLimit = Int where 720 <= it <= 2200
type Action = status | run | inspect_a(Twist) | inspect_b(Twist)

// A command, and how things stand when it's given.
data Visit {
  action: Action,
  ticks_later: Ticks,
  gap_ticks: Ticks,
  has_rows: [[Bool; 13]; 2],
  own_limits: [OwnLimit?; 2],
}

test "any mix of gaps, late rows, inspections, limits and runs matches the model" (
  nacelles: [Nacelle; 2],
  visits: [Visit; 6],
) with scenarios {
  farm = TestFarm {
    twist_limit: model_farm_limit,
    turbines: [turbine("A", 2000, ""), turbine("B", -800, "")],
    forecast: forecast_of(List.filled_by(23, i => (time_of(60 * (i + 1)), 2))),
  }

  with_farm(farm, () => {
    var models =
      Map<Text, Model>.of_pairs([("A", Model { twist: 2000 }), ("B", Model { twist: -800 })])
    var now = 0
    for visit in visits {
      // The headings are never half a turn apart, since they're multiples of 8.
      for i, name in ["A", "B"] {
        rows = List.filled_by(
          13,
          row => (12 * row, (8 * nacelles[i].swings[..row].sum()).floor_mod(360)),
        )
        models[name].log = rows.filter(((minute, _)) => visit.has_rows[i][minute / 12])
        write_file(
          "farm/yaw/{name}.csv",
          log_of(models[name].log.map(((minute, heading)) => (time_of(minute), heading))),
        )
      }

      now += 12 * visit.ticks_later
      max_gap = 12 * (visit.gap_ticks + 1)
      change_settings(settings => settings.max_gap = max_gap)
      for i, name in ["A", "B"] {
        models[name].own_limit = visit.own_limits[i].map(limit => Int(limit))
        change_listing(name, listing => listing.twist_limit = models[name].own_limit)
      }

      match visit.action {
        :inspect_a(twist) => models["A"].expect_inspection("A", twist, now, max_gap)
        :inspect_b(twist) => models["B"].expect_inspection("B", twist, now, max_gap)
        :status | :run => {}
      }

      expect_to_match(edit models, now, max_gap, runs: visit.action is :run)
    }
  })
}
