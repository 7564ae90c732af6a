// Controllers that are down, or have lost a maneuver.
import server/scenarios { CommandResult, read_file, remove_file, write_file }
import ./helpers {
  at, controller_of_a, idle_controller, is_under_way, no_calm_time, saved, start_slow_run,
  status_of, time_of, untwist,
}
import ./test_farm {
  TestFarm, TestTurbine, change_settings, four_turbines, log_of, quick_yaw_rate, still_log, turbine,
  two_due, with_farm,
}

test "a controller that's down keeps its turbine out of the plan, and its slot" with scenarios {
  with_farm(four_turbines, () => {
    expect untwist("run", "11:00").exit_code == 1  // It's too late for any maneuver.
    write_file("farm/state/controllers/B.json", "damaged")
    outcome = untwist("run")
    expect outcome.exit_code == 1 and outcome.stdout.contains("B  unconfirmed")
    expect outcome.stderr.contains("the simulated controller of B is down")
    expect status_of("B") == "B -900° 2027-01-07T07:00:00Z unconfirmed"
    expect untwist("history").stdout.contains("B         -900°       ?      ?  unconfirmed")
    expect untwist("plan") == CommandResult {
      exit_code: 1,
      stdout: """
        no maneuvers are planned
        B has an unconfirmed maneuver, which keeps its outage slot until a run ends it

        """,
    }

    change_settings(settings => settings.outage_cap = 1)
    change_settings(settings => settings.turbines.push(TestTurbine {
      name: "E",
      starting_twist: 999,
    }))

    write_file("farm/yaw/E.csv", still_log)
    expect untwist("plan").stdout.lines() == [
      "no maneuvers are planned",
      "E is due at 999°, but the forecast has no calm time with a free outage slot",
      "B has an unconfirmed maneuver, which keeps its outage slot until a run ends it",
    ]

    write_file("farm/state/controllers/B.json", idle_controller)
    expect untwist("run").stdout.contains("B  abandoned (the run was interrupted): turned 0°")
    expect status_of("B") == "B -180° 2027-01-07T07:00:00Z ok"
  })
}

test "a controller that's down in the only slot holds up the next turbine" with scenarios {
  with_farm(two_due, () => {
    write_file(controller_of_a, `{"num`)
    outcome = untwist("run")
    expect outcome.exit_code == 1 and outcome.stderr.contains("is down")
    expect outcome.stdout == """
      2027-01-07T09:00:00Z  A  started: 720° counterclockwise
      2027-01-07T09:24:00Z  A  unconfirmed: no answer, so it keeps its outage slot
      2027-01-07T09:24:00Z  B  skipped: no outage slot is free

      """

    expect untwist("plan") == CommandResult {
      exit_code: 1,
      stdout: """
        no maneuvers are planned
        B is due at 750°, {no_calm_time}
        A has an unconfirmed maneuver, which keeps its outage slot until a run ends it

        """,
    }
  })
}

test "a controller that goes down during a run keeps later waves within the cap" with scenarios {
  with_farm(four_turbines, () => {
    cap = each(1, 2)
    change_settings(settings => settings.outage_cap = cap)
    for name in ["B", "A"][..cap] { write_file("farm/state/controllers/{name}.json", "damaged") }
    outcome = untwist("run")
    expect outcome.exit_code == 1 and outcome.stdout.count("  started: ") == cap
    expect outcome.stdout.count("  skipped: no outage slot is free") == 3 - cap
  })
}

test "a maneuver that its controller has lost leaves the turbine unsure until it's inspected"
    with scenarios {
  max_gap: Int? = if each(false, true) { 600 } else { none }
  with_farm(TestFarm { ..two_due, max_gap }, () => {
    start_slow_run(minutes: 12).signal(:kill)
    remove_file(controller_of_a)
    expect untwist("run") == CommandResult {
      exit_code: 1,
      stdout: """
        2027-01-07T09:00:00Z  A  abandoned (its controller lost it): twist is unsure
        2027-01-07T09:24:00Z  B  started: 720° counterclockwise
        2027-01-07T09:48:00Z  B  completed: turned 720°, twist is now 30°
        A is unsure, and needs an inspection

        """,
    }

    expect status_of("A") == "A 800° 2027-01-07T07:00:00Z unsure"
    expect untwist("plan") == CommandResult {
      exit_code: 1,
      stdout: "no maneuvers are planned\nA is unsure, and needs an inspection\n",
    }

    expect untwist("inspect A --twist 440", "09:30") == CommandResult {
      stdout: "2027-01-07T09:30:00Z  A  inspected: twist was 800°, and is now 440°\n",
    }

    expect status_of("A") == "A 440° 2027-01-07T07:00:00Z ok"
    expect untwist("history") == CommandResult {
      stdout: """
        start                 turbine  before  turned  after  outcome
        2027-01-07T09:00:00Z  A          800°       ?      ?  abandoned (its controller lost it)
        2027-01-07T09:24:00Z  B          750°    720°    30°  completed
        2027-01-07T09:30:00Z  A          800°       -   440°  inspected

        """,
    }
  })
}

test "a lost maneuver, and a controller that has had no order, are saved in the same form as ever"
    with scenarios {
  with_farm(two_due, () => {
    start_slow_run(minutes: 12).signal(:kill)
    expect read_file("farm/state/controllers/B.json") == idle_controller

    remove_file(controller_of_a)
    _ = untwist("run")
    expect read_file(controller_of_a)
      == `{"number":1,"time":"2027-01-07T09:00:00.000Z","turned":0,"halt":"lost"}`
    expect read_file("farm/state/turbines/A.json")
      == `{"twist":800,"last_reading":{"time":"2027-01-07T07:00:00.000Z","heading":0},`
        + `"history":[{"order":{"turbine":"A","number":1,"direction":"counterclockwise","degrees":720,`
        + `"period":{"start":"2027-01-07T09:00:00.000Z","end":"2027-01-07T09:24:00.000Z"}},`
        + `"outcome":{"abandoned":"lost"},"stopped_at":"2027-01-07T09:00:00.000Z",`
        + `"twist_before":800,"turned":0,"twist_left":800}],"inspections":[],"needs_inspection":true}`
  })
}

// What may happen to a turbine's controller over time. A file that's lost during a run goes after
// the first minute of turning.
type ControllerEvent = run | killed_run | lose_file | lose_file_during_run | damage_file | inspect

// Where a cable really is, which is known from looking at its controller after each step.
type Cable { seen_turns: Map<Int, Int> = Map() }

fn Cable.twist(self) -> Int { 9000 - @seen_turns.values().sum() }

fn Cable.look(edit self) {
  if read_file(controller_of_a) == "damaged" { return }
  controller = saved("controllers/A") else return
  edit turned = @seen_turns.get_or_insert(controller.at("number").int(), 0)
  turned = max(turned, controller.at("turned").int())
}

test "whatever becomes of a controller, a twist is the true one or else waits for an inspection" (
  events: [ControllerEvent; 10],
  has_max_gap: Bool,
) with scenarios {
  farm = TestFarm {
    yaw_rate: quick_yaw_rate,
    turbines: [turbine("A", 9000, log_of([("00:00", 0)]))],
  }

  with_farm(farm, () => {
    if has_max_gap { change_settings(settings => settings.max_gap = 600) }
    var cable = Cable {}, is_lost = false
    for i, event in events {
      now = time_of(180 + 3 * i)
      match event {
        :run | :killed_run | :lose_file_during_run => {
          process = start_slow_run(minutes: 1, now: now)
          cable.look()
          if is_lost { expect not process.stdout().contains("started") }
          if event is :killed_run { process.signal(:kill) }
          if event is :lose_file_during_run and read_file(controller_of_a) is not none {
            is_lost = is_lost or is_under_way("A")
            remove_file(controller_of_a)
          }

          expect process.wait_for_exit(1h) is not none
        }
        :lose_file => if read_file(controller_of_a) is not none {
          is_lost = is_lost or is_under_way("A")
          remove_file(controller_of_a)
        }
        :damage_file => if read_file(controller_of_a) is not none {
          write_file(controller_of_a, "damaged")
        }
        :inspect => if not is_under_way("A") {
          expect untwist("inspect A --twist {cable.twist()}", now).exit_code == 0
          is_lost = false
        }
      }

      cable.look()
      row = status_of("A", now)
      if is_under_way("A") {
        expect row.ends_with(" unconfirmed")
      } else if is_lost {
        expect row.ends_with(" unsure")
      } else {
        expect row == "A {cable.twist()}° {at("00:00")} due"
      }
    }
  })
}

test "whatever fails, no turbine needs an inspection unless its controller's file was deleted"
    with scenarios {
  farm = TestFarm {
    yaw_rate: quick_yaw_rate,
    turbines: [turbine("A", 9000, log_of([("00:00", 0)]))],
  }

  with_farm(farm, () => {
    // The maneuver is its first, or its first since the file was deleted.
    if each(false, true) {
      _ = untwist("run", "00:00")
      remove_file(controller_of_a)
    }

    _ = simulate(() => untwist("run", "00:00"))
    _ = untwist("run", "00:00")
    expect status_of("A", "00:00").ends_with(" due")
  })
}

test "a lost maneuver's twist goes on from its before, and no earlier inspection makes it sure"
    with scenarios {
  with_farm(two_due, () => {
    _ = untwist("inspect A --twist 900", "09:00")
    start_slow_run(minutes: 12).signal(:kill)
    remove_file(controller_of_a)
    _ = untwist("run")
    write_file("farm/yaw/A.csv", log_of([("09:00", 0), ("10:00", 30)]))
    expect status_of("A", "10:00") == "A 930° 2027-01-07T10:00:00Z unsure"

    // Nor does losing the record.
    remove_file("farm/state/turbines/A.json")
    expect untwist("status").stderr.contains("A's controller has had maneuver 1")
  })
}
