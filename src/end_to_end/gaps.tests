// Gaps in the logs, and the turbines that they leave unsure.
import server/scenarios { CommandResult, write_file }
import ./helpers { idle_controller, rows_of, status_of, unsure_lines, untwist }
import ./test_farm { TestFarm, change_settings, gappy_farm, log_of, turbine, with_farm }

test "counting stops at a gap, until rows fill it or max_gap is raised" with scenarios {
  farm = TestFarm {
    max_gap: 60,
    turbines: [
      turbine("A", 0, log_of([("00:00", 0), ("01:00", 10), ("03:00", 100), ("04:00", 90)])),
    ],
  }

  with_farm(farm, () => {
    _ = untwist("run", "04:00")
    expect status_of("A", "04:00").starts_with("A 10° 2027-01-07T01:00:00Z ")

    write_file("farm/yaw/A.csv", log_of([("02:00", 220), ("03:00", 100), ("04:00", 90)]))
    expect status_of("A", "04:00") == "A -270° 2027-01-07T04:00:00Z ok"

    write_file("farm/yaw/A.csv", log_of([("03:00", 100), ("04:00", 90)]))
    change_settings(settings => settings.max_gap = 120)
    expect status_of("A", "04:00") == "A 90° 2027-01-07T04:00:00Z ok"

    // What's saved as counted stays counted.
    _ = untwist("run", "04:00")
    change_settings(settings => settings.max_gap = 1)
    expect status_of("A", "04:00") == "A 90° 2027-01-07T04:00:00Z ok"
  })
}

test "status shows an unsure turbine's twist as far as it's counted" with scenarios {
  with_farm(gappy_farm, () => {
    expect untwist("status", "04:00") == CommandResult {
      stdout: """
        turbine  twist  logged until          state
        A        -820°  2027-01-07T01:00:00Z  unsure
        B         770°  2027-01-07T03:00:00Z  due
        C          20°  2027-01-07T02:59:00Z  unsure
        D         900°  never                 unsure

        """,
    }
  })
}

test "plan and run leave out the unsure turbines, and name them last" with scenarios {
  with_farm(gappy_farm, () => {
    expect untwist("plan", "04:00") == CommandResult {
      exit_code: 1,
      stdout: """
        start                 end                   turbine  twist  turn
        2027-01-07T05:00:00Z  2027-01-07T05:24:00Z  B         770°  720° counterclockwise
        {unsure_lines(["A", "C", "D"])}
        """,
    }

    expect untwist("run", "04:00") == CommandResult {
      exit_code: 1,
      stdout: """
        2027-01-07T05:00:00Z  B  started: 720° counterclockwise
        2027-01-07T05:24:00Z  B  completed: turned 720°, twist is now 50°
        {unsure_lines(["A", "C", "D"])}
        """,
    }

    // The farm's time is now 05:24, but the time since 04:00 hasn't happened.
    expect status_of("B", "04:00") == "B 50° 2027-01-07T03:00:00Z ok"
    expect status_of("B", "04:01") == "B 50° 2027-01-07T03:00:00Z unsure"
  })
}

test "an unconfirmed turbine is only unconfirmed, however long it's silent" with scenarios {
  with_farm(gappy_farm, () => {
    write_file("farm/state/controllers/B.json", "damaged")
    _ = untwist("run", "04:00")
    expect status_of("B", "09:00") == "B 770° 2027-01-07T03:00:00Z unconfirmed"
    expect untwist("plan", "09:00").stdout == """
      no maneuvers are planned
      B has an unconfirmed maneuver, which keeps its outage slot until a run ends it
      {unsure_lines(["A", "C", "D"])}
      """

    expect untwist("run", "09:00").stdout.ends_with("planned\n" + unsure_lines(["A", "C", "D"]))

    // Once its maneuver has ended, it's judged like the others.
    write_file("farm/state/controllers/B.json", idle_controller)
    expect untwist("run", "09:00").stdout.ends_with(unsure_lines(["A", "B", "C", "D"]))
  })
}

test "a turbine that's unsure by its maneuver's start is skipped" with scenarios {
  farm = TestFarm {
    max_gap: 60,
    turbines: [
      turbine("A", 900, log_of([("00:00", 0), ("01:00", 10), ("04:00", 100)])),
      turbine("B", 800, log_of([
        ("00:00", 0),
        ("01:00", 10),
        ("02:00", 20),
        ("03:00", 30),
        ("04:24", 70),
      ])),
    ],
  }

  with_farm(farm, () => {
    expect untwist("run", "00:00") == CommandResult {
      exit_code: 1,
      stdout: """
        2027-01-07T03:00:00Z  A  skipped: twist is unsure
        2027-01-07T03:24:00Z  B  started: 720° counterclockwise
        2027-01-07T03:48:00Z  B  completed: turned 720°, twist is now 110°

        """,
    }

    expect rows_of("history") == ["2027-01-07T03:24:00Z B 830° 720° 110° completed"]
    write_file("farm/yaw/A.csv", log_of([]))
    expect status_of("A", "00:00") == "A 910° 2027-01-07T01:00:00Z due"

    // A's gap is filled, and B's 84 minutes between rows include its maneuver's 24.
    write_file("farm/yaw/A.csv", log_of([
      ("00:00", 0),
      ("01:00", 10),
      ("02:00", 160),
      ("03:00", 310),
      ("04:00", 100),
    ]))
    expect untwist("status", "04:24") == CommandResult {
      stdout: """
        turbine  twist  logged until          state
        A        1360°  2027-01-07T04:00:00Z  due
        B         150°  2027-01-07T04:24:00Z  ok

        """,
    }
  })
}

test "being unsure comes before any other reason for a skip" with scenarios {
  (heading, other_reason) = each((200, "no longer due at 640°"), (10, "no outage slot is free"))
  farm = TestFarm {
    turbines: [
      turbine("A", 900, log_of([("00:00", 0)])),
      turbine("B", 800, log_of([("00:00", 0), ("01:00", heading), ("09:00", 0)])),
    ],
  }

  with_farm(farm, () => {
    // B has been silent for 144 minutes at its start, and A's maneuver has kept the only slot.
    (max_gap, reason) = each((143, "twist is unsure"), (144, other_reason))
    change_settings(settings => settings.max_gap = max_gap)
    write_file("farm/state/controllers/A.json", "damaged")
    expect untwist("run", "00:00").stdout.ends_with("2027-01-07T03:24:00Z  B  skipped: {reason}\n")
  })
}
