// Turbines that have their own twist limits.
import server/scenarios { CommandResult }
import ./helpers { at, refusal, rows_of, untwist }
import ./test_farm {
  TestFarm, change_listing, forecast_of, log_of, set_raw_setting, turbine, with_farm,
}

// Each test here gives this farm its own turbines.
const high_limit_farm = TestFarm {
  twist_limit: 1080,
  turn_back: 360,
  turbines: [],
  forecast: forecast_of([("00:00", 9), ("01:00", 2), ("02:00", 9)]),
}

test "status and plan go by a turbine's own limit, whether it's lower or higher" with scenarios {
  still = log_of([("00:00", 0)])
  farm = TestFarm {
    ..high_limit_farm,
    yaw_rate: 12,
    max_gap: 120,
    turbines: [
      turbine(
        "A",
        500,
        "time,heading\n2027-01-06T23:00:00Z,350\n{at("00:00")},30\n",
        twist_limit: 540,
      ),
      turbine("B", -539, still, twist_limit: 540),
      turbine("C", 900, still),
      turbine("D", -1200, still, twist_limit: 1440),
      turbine("E", -1080, still),
      turbine("F", 700, "time,heading\n2027-01-06T21:00:00Z,0\n", twist_limit: 540),
      turbine("G", -600, still, twist_limit: 540),
    ],
  }

  with_farm(farm, () => {
    expect untwist("status", "00:00") == CommandResult {
      stdout: """
        turbine   twist  logged until          state
        A          540°  2027-01-07T00:00:00Z  due
        B         -539°  2027-01-07T00:00:00Z  ok
        C          900°  2027-01-07T00:00:00Z  ok
        D        -1200°  2027-01-07T00:00:00Z  ok
        E        -1080°  2027-01-07T00:00:00Z  due
        F          700°  2027-01-06T21:00:00Z  unsure
        G         -600°  2027-01-07T00:00:00Z  due

        """,
    }

    expect untwist("plan", "00:00") == CommandResult {
      exit_code: 1,
      stdout: """
        start                 end                   turbine   twist  turn
        2027-01-07T01:00:00Z  2027-01-07T01:30:00Z  E        -1080°  360° clockwise
        2027-01-07T01:30:00Z  2027-01-07T02:00:00Z  G         -600°  360° clockwise
        A is due at 540°, but the forecast has no calm time with a free outage slot
        F is unsure, and needs its log or an inspection

        """,
    }
  })
}

test "a maneuver's start goes by its turbine's own limit, which can change after that"
    with scenarios {
  farm = TestFarm {
    ..high_limit_farm,
    turbines: [
      turbine("A", 560, log_of([("00:00", 100), ("00:30", 79)]), twist_limit: 540),
      turbine("B", -600, log_of([("00:00", 100), ("00:30", 160)]), twist_limit: 540),
      turbine("C", 1450, log_of([("00:00", 100), ("00:30", 50)]), twist_limit: 1440),
      turbine("D", 900, log_of([("00:00", 100)])),
    ],
  }

  with_farm(farm, () => {
    expect untwist("run", "00:00") == CommandResult {
      stdout: """
        2027-01-07T01:00:00Z  C  skipped: no longer due at 1400°
        2027-01-07T01:12:00Z  B  started: 360° clockwise
        2027-01-07T01:24:00Z  B  completed: turned 360°, twist is now -180°
        2027-01-07T01:24:00Z  A  skipped: no longer due at 539°

        """,
    }

    change_listing("A", listing => listing.twist_limit = 500)
    change_listing("D", listing => listing.twist_limit = 900)
    set_raw_setting("turbines/2/twist_limit", if each(false, true) { "null" } else { none })
    expect untwist("status", "00:00") == CommandResult {
      stdout: """
        turbine  twist  logged until          state
        A         539°  2027-01-07T00:30:00Z  due
        B        -180°  2027-01-07T00:30:00Z  ok
        C        1400°  2027-01-07T00:30:00Z  due
        D         900°  2027-01-07T00:00:00Z  due

        """,
    }
  })
}

test "a turbine's own limit may be from turn_back to a million, so no maneuver passes center"
    with scenarios {
  farm = TestFarm {
    ..high_limit_farm,
    turbines: [
      turbine("A", 360, log_of([]), twist_limit: 359),
      turbine("B", 999_999, log_of([]), twist_limit: 1_000_000),
    ],
  }

  with_farm(farm, () => {
    expect untwist(each("status", "plan", "run"), "00:00") == refusal(
      "farm/farm.json: turn_back is above a turbine's own twist_limit, so it could turn past center"
    )

    change_listing("A", listing => listing.twist_limit = 360)
    expect untwist("run", "00:00").exit_code == 0
    expect rows_of("history") == ["2027-01-07T01:00:00Z A 360° 360° 0° completed"]
  })
}

test "the farm's limit is required, even if every turbine has its own" with scenarios {
  farm = TestFarm { ..high_limit_farm, turbines: [turbine("A", 0, log_of([]), twist_limit: 540)] }
  with_farm(farm, () => {
    set_raw_setting("twist_limit", none)
    outcome = untwist("status")
    expect outcome.exit_code == 2 and outcome.stderr.contains("twist_limit")
  })
}
