// Carrying out a plan, alone and beside other commands.
import tasks
import server/scenarios { CommandResult, check_concurrent }
import ./helpers { recorded_turns, sorted_lines, status_of, untwist }
import ./test_farm {
  TestFarm, change_listing, four_turbines, quick_yaw_rate, set_winds, two_due, with_farm,
}

test "run carries out the plan, and then nothing is due" with scenarios {
  with_farm(four_turbines, () => {
    outcome = untwist("run")
    expect outcome.exit_code == 0 and outcome.stderr == ""
    expect sorted_lines(outcome) == [
      "2027-01-07T09:00:00Z  A  started: 720° counterclockwise",
      "2027-01-07T09:00:00Z  B  started: 720° clockwise",
      "2027-01-07T09:24:00Z  A  completed: turned 720°, twist is now 80°",
      "2027-01-07T09:24:00Z  B  completed: turned 720°, twist is now -180°",
      "2027-01-07T09:24:00Z  C  started: 720° counterclockwise",
      "2027-01-07T09:48:00Z  C  completed: turned 720°, twist is now 30°",
    ]
    expect status_of("A") == "A 80° 2027-01-07T07:50:00Z ok"
    expect untwist("run") == CommandResult { stdout: "no maneuvers are planned\n" }
  })
}

test "rising wind abandons maneuvers, and the next plan starts from what remains" with scenarios {
  with_farm(four_turbines, () => {
    change_listing("B", listing => listing.starting_twist = -1100)
    set_winds([("09:10", "09:20", 9.0)])
    outcome = untwist("run")
    expect outcome.exit_code == 1
    expect sorted_lines(outcome)[2..4] == [
      "2027-01-07T09:10:00Z  A  abandoned (the wind rose): turned 300°, twist is now 500°",
      "2027-01-07T09:10:00Z  B  abandoned (the wind rose): turned 300°, twist is now -800°",
    ]
    expect untwist("plan").stdout.lines()[1..]
      == ["2027-01-07T09:48:00Z  2027-01-07T10:12:00Z  B        -800°  720° clockwise"]
    expect untwist("run").exit_code == 0
    expect status_of("B") == "B -80° 2027-01-07T07:00:00Z ok"
  })
}

test "wind just above the threshold stops a maneuver, and wind at it doesn't" with scenarios {
  with_farm(two_due, () => {
    change_listing("B", listing => listing.starting_twist = -750)
    set_winds([("09:10", "09:20", 6.1), ("09:24", "10:00", 6.0)])
    expect untwist("run") == CommandResult {
      exit_code: 1,
      stdout: """
        2027-01-07T09:00:00Z  A  started: 720° counterclockwise
        2027-01-07T09:10:00Z  A  abandoned (the wind rose): turned 300°, twist is now 500°
        2027-01-07T09:24:00Z  B  started: 720° clockwise
        2027-01-07T09:48:00Z  B  completed: turned 720°, twist is now -30°

        """,
    }
  })
}

test "history lists every maneuver, even of a turbine that has left the farm" with scenarios {
  with_farm(four_turbines, () => {
    set_winds([("09:10", "09:20", 9.0)])
    _ = untwist("run")
    change_listing("A", listing => listing.name = "E")
    expect untwist("history") == CommandResult {
      stdout: """
        start                 turbine  before  turned  after  outcome
        2027-01-07T09:00:00Z  A          800°    300°   500°  abandoned (the wind rose)
        2027-01-07T09:00:00Z  B         -900°    300°  -600°  abandoned (the wind rose)
        2027-01-07T09:24:00Z  C          750°    720°    30°  completed

        """,
    }
  })
}

test "runs that start together untwist each turbine once" with scenarios {
  with_farm(TestFarm { ..four_turbines, yaw_rate: quick_yaw_rate }, () => {
    outcomes = simulate(only: [], () => tasks.map_index(3, _ => untwist("run")))
    expect outcomes.all(outcome => outcome.exit_code == 0)
    expect ["A", "B", "C"].all(name => recorded_turns(name) == [720])
  })
}

test "a command that reads never sees a run half done" with scenarios {
  with_farm(TestFarm { ..four_turbines, yaw_rate: quick_yaw_rate }, () => {
    reader = "farm {each("status", "plan", "history")} --now 2027-01-07T08:00:00Z"
    check_concurrent(reader, "farm run --now 2027-01-07T08:00:00Z", reads: ["farm history"])
  })
}
