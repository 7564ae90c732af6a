// The settings and simulated conditions that are refused.
import server/scenarios
import ./helpers { untwist }
import ./test_farm { four_turbines, set_raw_setting, set_winds, with_farm }

test "settings that make no sense are refused" with scenarios {
  (setting, value, problem) = each(
    ("turn_back", "721", "turn_back is above twist_limit"),
    ("yaw_rate", "0", "must be 1 to 1000000"),
    ("max_gap", "0", "must be 1 to 1000000"),
    ("max_gap", "1000001", "must be 1 to 1000000"),
    ("max_gap", "1.5", "max_gap"),
    ("outage_cap", "-1", "outage_cap"),
    ("wind_threshold", "-6", "must be a number from 0 up"),
    ("turbines/1/name", `"a"`, "two turbines have the same name"),
    ("turbines/1/name", `"../B"`, "must be letters, digits, - and _"),
    ("turbines/3/startingtwist", "700", "startingtwist"),
    ("turbines/1/twist_limit", "0", "twist_limit"),
    ("turbines/1/twist_limit", "-900", "twist_limit"),
    ("turbines/1/twist_limit", "900.5", "twist_limit"),
    ("turbines/1/twist_limit", `"900"`, "twist_limit"),
    ("turbines/1/twist_limit", "1000001", "twist_limit"),
  )
  with_farm(four_turbines, () => {
    set_raw_setting(setting, value)
    outcome = untwist("status")
    expect outcome.exit_code == 2 and outcome.stdout == ""
    expect outcome.stderr.starts_with("untwist: farm/farm.json: ")
    expect outcome.stderr.contains(problem)
  })
}

test "a run starts nothing if simulation.json makes no sense" with scenarios {
  with_farm(four_turbines, () => {
    set_winds([("09:10", "09:10", 9.0)])
    outcome = untwist("run")
    expect outcome.exit_code == 2 and outcome.stdout == ""
    expect outcome.stderr.contains("farm/simulation.json")
      and outcome.stderr.contains("after start")
  })
}
