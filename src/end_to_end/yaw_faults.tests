// Yaw faults, and the wait after one that kept a turbine from turning.
import server/scenarios { CommandResult, start_command, write_file }
import ./helpers {
  at, controller_of_a, no_calm_time, refusal, rows_of, status_of, time_of, unsure_lines, untwist,
}
import ./test_farm {
  Cap, TestFarm, change_settings, forecast_of, four_turbines, log_of, quick_yaw_rate, set_faults,
  set_winds, turbine, with_farm,
}

test "a fault stops only its own turbine, which has to be on the farm" with scenarios {
  with_farm(four_turbines, () => {
    set_faults(["Z"], from: "09:01")
    expect untwist("run") == refusal(`farm/simulation.json: the farm has no turbine "Z"`)

    set_faults(["A"], from: "09:01")
    expect untwist("run").stdout.contains("A  abandoned (a yaw fault): turned 30°")
    expect status_of("A") == "A 770° 2027-01-07T07:50:00Z due"
    expect status_of("B") == "B -180° 2027-01-07T07:00:00Z ok"
  })
}

fn waits_line(name: Str, twist: Int, until: Str) -> Text {
  "{name} is due at {twist}°, but waits until {at(until)} after a yaw fault"
}

test "a turbine that a fault kept from turning waits until that maneuver's planned end"
    with scenarios {
  farm = TestFarm {
    turbines: [
      turbine("A", 800, log_of([("07:00", 0)])),
      turbine("B", 700, log_of([("07:00", 0)])),
    ],
    forecast: forecast_of([("08:00", 3), ("09:00", 3)]),
  }

  with_farm(farm, () => {
    set_faults(["A"])
    expect untwist("run") == CommandResult {
      exit_code: 1,
      stdout: """
        2027-01-07T08:00:00Z  A  started: 720° counterclockwise
        2027-01-07T08:00:00Z  A  abandoned (a yaw fault): turned 0°, twist is now 800°

        """,
    }

    a_waits = "A is due at 800°, but waits until 2027-01-07T08:24:00Z after a yaw fault\n"
    for command in ["plan", "run"] {
      expect untwist(command, "08:01")
        == CommandResult { exit_code: 1, stdout: "no maneuvers are planned\n{a_waits}" }
    }

    write_file("farm/yaw/B.csv", log_of([("07:00", 0), ("08:20", 40)]))
    expect untwist("run", "08:23") == CommandResult {
      exit_code: 1,
      stdout: """
        2027-01-07T08:24:00Z  B  started: 720° counterclockwise
        2027-01-07T08:48:00Z  B  completed: turned 720°, twist is now 20°
        {a_waits}
        """,
    }

    expect untwist("plan", "08:24") == CommandResult {
      stdout: """
        start                 end                   turbine  twist  turn
        2027-01-07T08:48:00Z  2027-01-07T09:12:00Z  A         800°  720° counterclockwise

        """,
    }
  })
}

test "the lines for faults follow those for no calm time, and leave out the unsure and those not due"
    with scenarios {
  still = log_of([("00:00", 0)])
  farm = TestFarm {
    outage_cap: 4,
    turbines: [
      turbine("A", 800, still),
      turbine("B", -900, still),
      turbine("C", 850, still),
      turbine("D", 750, still),
      turbine("E", 0, still),
    ],
  }

  with_farm(farm, () => {
    set_faults(["A", "B", "C", "D"])
    _ = untwist("run", "00:00")

    // C's log has a gap, D has unwound, and E has become due.
    change_settings(settings => settings.max_gap = 60)
    write_file("farm/yaw/C.csv", log_of([("02:00", 0)]))
    write_file("farm/yaw/D.csv", log_of([("00:00", 0), ("00:10", 300)]))
    _ = untwist("inspect E --twist 720", "00:00")
    write_file("farm/forecast.csv", forecast_of([]))
    outcome = untwist(each("plan", "run"), "00:10")
    expect outcome.exit_code == 1
    expect outcome.stdout == """
      no maneuvers are planned
      E is due at 720°, {no_calm_time}
      {waits_line("A", 800, "03:24")}
      {waits_line("B", -900, "03:24")}
      {unsure_lines(["C"])}
      """
  })
}

test "a try that turned a little, or that the wind stopped, holds no turbine back" with scenarios {
  with_farm(TestFarm { turbines: [turbine("A", 800, log_of([]))] }, () => {
    if each(false, true) {
      set_faults(["A"], from: "03:01")
    } else {
      set_winds([("03:00", "09:20", 9.0)])
    }

    expect untwist("run", "00:00").stdout.contains("abandoned")
    expect untwist("plan", "00:00").stdout.lines()[1].starts_with(at("03:24"))
  })
}

test "a turbine whose next try is unconfirmed is only unconfirmed" with scenarios {
  with_farm(TestFarm { turbines: [turbine("A", 800, log_of([]))] }, () => {
    set_faults(["A"])
    _ = untwist("run", "00:00")
    write_file(controller_of_a, "damaged")
    _ = untwist("run", "03:24")
    expect untwist("plan", "00:00").stdout.lines()[1..]
      == ["A has an unconfirmed maneuver, which keeps its outage slot until a run ends it"]
  })
}

type MinutesLater = Int where 0 <= it <= 4

// A run, some minutes after the one before. One that's killed has had time for its first try.
data RunAgain { minutes_later: MinutesLater, is_killed: Bool, is_faulty: [Bool; 2] }

test "however often it runs, a faulty turbine has one try ahead at most, and is tried again" (
  runs: [RunAgain; 10],
  cap: Cap,
) with scenarios {
  still = log_of([("00:00", 0)])
  farm = TestFarm {
    outage_cap: cap,
    yaw_rate: quick_yaw_rate,
    turbines: [turbine("A", 9000, still), turbine("B", -8000, still)],
    forecast: forecast_of([("03:00", 2), ("04:00", 2)]),
  }

  with_farm(farm, () => {
    var now = 180
    for run in runs {
      now += run.minutes_later
      set_faults(["A", "B"].filter(name => run.is_faulty[if name == "A" { 0 } else { 1 }]))
      process = start_command("farm run --now {at(time_of(now))} --pace 1m")
      if process.wait_for_exit(if run.is_killed { 90s } else { 1h }) is none {
        process.signal(:kill)
      }

      for name in ["A", "B"] {
        // A try takes two minutes, and its row begins with its start.
        ahead = rows_of("history").count(row => {
          row.contains(" {name} ")
            and row.contains(" 0° ")
            and row.ends_with("(a yaw fault)")
            and row >= at(time_of(now - 1))
        })

        expect ahead <= 1
        if not run.is_killed {
          expect ahead == 1 or process.stdout().contains("{name}  started")
        }
      }
    }
  })
}
