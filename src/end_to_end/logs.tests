// Reading the yaw logs, and counting them into twists.
import server/scenarios { CommandResult, remove_file, write_file }
import ./helpers { at, refusal, status_of, untwist }
import ./test_farm {
  TestFarm, change_listing, four_turbines, log_of, replace_in, turbine, turning_log, with_farm,
}

test "status shows each turbine's twist" with scenarios {
  with_farm(four_turbines, () => {
    expect untwist("status") == CommandResult {
      stdout: """
        turbine  twist  logged until          state
        A         800°  2027-01-07T07:50:00Z  due
        B        -900°  2027-01-07T07:00:00Z  due
        C         750°  2027-01-07T07:00:00Z  due
        D           0°  never                 ok

        """,
    }
  })
}

test "headings are rounded, and half a turn goes the way that adds twist" with scenarios {
  half_turn = log_of([("07:00", 90), ("07:10", 270)])
  fractions = "time,heading\n{at("07:00")},359.6\n{at("07:10")},9.6\n{at("07:20")},2"
  farm = TestFarm {
    turbines: [
      turbine("A", 100, half_turn),
      turbine("B", -100, half_turn),
      turbine("C", 710, fractions),
    ],
  }

  with_farm(farm, () => {
    outcome = untwist("status")
    expect outcome.exit_code == 0 and outcome.stderr.contains("no line ending")
    expect outcome.stdout == """
      turbine  twist  logged until          state
      A         280°  2027-01-07T07:10:00Z  ok
      B        -280°  2027-01-07T07:10:00Z  ok
      C         720°  2027-01-07T07:10:00Z  due

      """
  })
}

test "a reading isn't counted before its time, or while it's half written" with scenarios {
  with_farm(four_turbines, () => {
    expect status_of("A", "07:49") == "A 700° 2027-01-07T07:00:00Z ok"

    replace_in("farm/yaw/A.csv", "90\n", "9")
    expect status_of("A") == "A 700° 2027-01-07T07:00:00Z ok"
    expect untwist("status").stderr.contains("the last row has no line ending")
  })
}

test "a log's last row may be cut off in the middle of a character" with scenarios {
  with_farm(four_turbines, () => {
    log = "time,heading,unit\n2027-01-07T07:00:00Z,350,°\n2027-01-07T07:50:00Z,90,°"
    write_file("farm/yaw/A.csv", log.bytes[..log.size - 1])
    expect untwist("status").exit_code == 0
    expect status_of("A") == "A 700° 2027-01-07T07:00:00Z ok"
  })
}

test "a yaw log that's damaged or missing is named" with scenarios {
  with_farm(four_turbines, () => {
    replace_in("farm/yaw/B.csv", ",90", ",900")
    expect untwist("status") == refusal("farm/yaw/B.csv: heading: must be 0 to 360, on line 2")

    remove_file("farm/yaw/B.csv")
    expect untwist("status") == refusal("farm/yaw/B.csv: no such file or folder")
  })
}

test "a log that's been overwritten isn't taken for one with no rows" with scenarios {
  with_farm(four_turbines, () => {
    damaged: Text = each("\0".repeat(80), "<h1>502 Bad Gateway</h1>\n", "2027-01-07T07:50:00Z,0\n")
    write_file("farm/yaw/C.csv", damaged)
    expect untwist("run") == refusal("farm/yaw/C.csv: time: is missing from the header, on line 1")
  })
}

test "a log can be started afresh once a run has counted it" with scenarios {
  with_farm(four_turbines, () => {
    expect untwist("run").exit_code == 0

    // The first reading is from before the maneuver, and the second from the middle of it.
    write_file(
      "farm/yaw/A.csv",
      """
        time,heading
        2027-01-07T08:50:00Z,120
        2027-01-07T09:10:00Z,180
        2027-01-07T09:30:00Z,125

        """,
    )
    expect status_of("A", "12:00") == "A 115° 2027-01-07T09:30:00Z ok"
  })
}

test "a run saves what it has counted for every turbine, even one that it doesn't turn"
    with scenarios {
  with_farm(four_turbines, () => {
    for name in ["A", "B", "C", "D"] { write_file("farm/yaw/{name}.csv", turning_log) }
    expect untwist("run", "11:00").exit_code == 1  // It's too late for any maneuver.
    counted = untwist("status")
    expect status_of("D") == "D 100° 2027-01-07T07:50:00Z ok"

    for name in ["A", "B", "C", "D"] { write_file("farm/yaw/{name}.csv", "time,heading\n") }
    change_listing("C", listing => listing.starting_twist = 0)
    expect untwist("status") == counted
  })
}
