// Placing maneuvers in the forecast, and how far ahead that goes.
import server/scenarios { CommandResult, move_clock, run_command, write_file }
import ./helpers { at, no_calm_time, refusal, untwist }
import ./test_farm {
  TestFarm, change_listing, four_turbines, log_of, replace_in, turbine, two_due, with_farm,
}

test "plan puts the due turbines in the first calm hour, two at a time" with scenarios {
  with_farm(four_turbines, () => {
    expect untwist("plan") == CommandResult {
      stdout: """
        start                 end                   turbine  twist  turn
        2027-01-07T09:00:00Z  2027-01-07T09:24:00Z  B        -900°  720° clockwise
        2027-01-07T09:00:00Z  2027-01-07T09:24:00Z  A         800°  720° counterclockwise
        2027-01-07T09:24:00Z  2027-01-07T09:48:00Z  C         750°  720° counterclockwise

        """,
    }
  })
}

test "a maneuver spans calm hours, but not one at the threshold or one that's left out"
    with scenarios {
  still = log_of([("07:00", 0)])
  farm = TestFarm {
    outage_cap: 2,
    yaw_rate: 10,
    turbines: [turbine("B", -800, still), turbine("A", 800, still), turbine("C", 900, still)],
    forecast: """
      hour,wind
      2027-01-07T08:00:00Z,3
      2027-01-07T09:00:00Z,6
      2027-01-07T10:00:00Z,3
      2027-01-07T12:00:00Z,3
      2027-01-07T13:00:00Z,5.9
      2027-01-07T14:00:00Z,2

      """,
  }

  with_farm(farm, () => {
    expect untwist("plan") == CommandResult {
      stdout: """
        start                 end                   turbine  twist  turn
        2027-01-07T12:00:00Z  2027-01-07T13:12:00Z  C         900°  720° counterclockwise
        2027-01-07T12:00:00Z  2027-01-07T13:12:00Z  B        -800°  720° clockwise
        2027-01-07T13:12:00Z  2027-01-07T14:24:00Z  A         800°  720° counterclockwise

        """,
    }
  })
}

test "plan names a due turbine that it can't place, and exits with 1" with scenarios {
  with_farm(four_turbines, () => {
    outcome = untwist("plan", "10:30")
    expect outcome.exit_code == 1
    expect outcome.stdout.lines().last()
      == "C is due at 750°, but the forecast has no calm time with a free outage slot"
  })
}

test "a plan that's made partway through a minute starts on the next" with scenarios {
  with_farm(four_turbines, () => {
    outcome = run_command("farm plan --now 2027-01-07T09:00:01Z")
    expect outcome.stdout.lines()[1].starts_with("2027-01-07T09:01:00Z  2027-01-07T09:25:00Z  B")
  })
}

test "a forecast that's cut short doesn't turn a wind of 25 into a wind of 2" with scenarios {
  with_farm(four_turbines, () => {
    write_file("farm/forecast.csv", "hour,wind\n2027-01-07T08:00:00Z,11\n2027-01-07T09:00:00Z,2")
    outcome = untwist("run")
    expect outcome.exit_code == 1 and outcome.stdout.starts_with("no maneuvers are planned\n")
    expect outcome.stderr.contains("farm/forecast.csv: the last row has no line ending")
  })
}

test "a damaged forecast is named" with scenarios {
  with_farm(four_turbines, () => {
    replace_in("farm/forecast.csv", "4.5", "-4.5")
    expect untwist("plan")
      == refusal("farm/forecast.csv: wind: must be a number from 0 up, on line 3")
  })
}

test "a mistyped year in the forecast gets no maneuver, and planning goes on once it's corrected"
    with scenarios {
  with_farm(two_due, () => {
    write_file("farm/forecast.csv", "hour,wind\n{at("08:00")},9\n2072-01-07T09:00:00Z,3\n")
    expect untwist(each("plan", "run")) == CommandResult {
      exit_code: 1,
      stdout: """
        no maneuvers are planned
        A is due at 800°, {no_calm_time} in the next 7 days
        B is due at 750°, {no_calm_time} in the next 7 days

        """,
    }

    replace_in("farm/forecast.csv", "2072", "2027")
    expect untwist("run").exit_code == 0
  })
}

test "a maneuver may end just 7 days ahead, whatever the farm's time, and can then be inspected"
    with scenarios {
  with_farm(two_due, () => {
    move_clock(Moment.from_seconds(1_799_313_840) - Clock.now())  // 2027-01-07T09:24:00Z
    write_file(
      "farm/forecast.csv",
      "hour,wind\n{at("09:00")},9\n2027-01-14T09:00:00Z,3\n2072-01-14T10:00:00Z,3\n",
    )
    change_listing("B", listing => listing.starting_twist = -750)
    expect run_command("farm plan --now 2027-01-07T09:23:59Z").stdout.starts_with("no maneuvers")

    b_waits = "B is due at -750°, {no_calm_time} in the next 7 days\n"
    expect untwist("run", "09:24") == CommandResult {
      exit_code: 1,
      stdout: """
        2027-01-14T09:00:00Z  A  started: 720° counterclockwise
        2027-01-14T09:24:00Z  A  completed: turned 720°, twist is now 80°
        {b_waits}
        """,
    }

    expect run_command("farm run").stdout == "no maneuvers are planned\n{b_waits}"
    expect run_command("farm inspect A --twist 590 --now 2027-01-14T09:24:00Z").exit_code == 0
  })
}

test "the 7 days are mentioned just if the forecast goes on past them" with scenarios {
  with_farm(two_due, () => {
    (hours, ending) = each(
      ("", ""),
      ("2027-01-14T07:00:00Z,9\n", ""),
      ("2027-01-14T07:00:01Z,9\n", " in the next 7 days"),
    )
    write_file("farm/forecast.csv", "hour,wind\n{hours}")
    expect untwist("plan").stdout.lines().last() == "B is due at 750°, {no_calm_time}{ending}"
  })
}
