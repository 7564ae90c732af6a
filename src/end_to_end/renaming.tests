// Turbines that are renamed, join or leave.
import server/scenarios { CommandResult, main_host, read_file, remove_file, write_file }
import ./helpers {
  at, controller_of_a, halfway_controller, idle_controller, is_under_way, refusal, rename_path,
  start_slow_run, status_of, time_of, unturned_record, untwist,
}
import ./test_farm {
  TestFarm, TestTurbine, change_listing, change_settings, four_turbines, log_of, quick_yaw_rate,
  still_log, turbine, two_due, with_farm,
}

test "changing only the case of a name doesn't overwrite that turbine's history" with scenarios {
  with_farm(four_turbines, () => {
    main_host().edit_disk(disk => disk.ignores_case = true)
    expect untwist("run").exit_code == 0
    history = untwist("history")

    change_listing("B", listing => listing.name = "b")
    outcome = untwist(each("run", "plan", "status"))
    expect untwist("history") == history
    expect outcome
      == refusal("farm/farm.json: b is on record as B, and two names can't differ only in case")
  })
}

fn rename_on_farm(from: Str, to: Str) {
  change_listing(from, listing => listing.name = to)
  rename_path("farm/yaw/{from}.csv", "farm/yaw/{to}.csv")
}

fn rename_in_state(from: Str, to: Str) {
  for folder in ["turbines", "controllers"] {
    file: Path = "farm/state/{folder}/{from}.json"
    if read_file("{file}") is not none { rename_path(file, "farm/state/{folder}/{to}.json") }
  }
}

fn maybe_renamed(new: Str, unlisted: Str) -> CommandResult {
  refusal(
    "farm/farm.json: listed with no record: {new}. On record but not listed: {unlisted}. "
      + "If a turbine was renamed, rename its record in farm/state/turbines and its controller's "
      + "file in farm/state/controllers. Or else inspect each new one"
  )
}

test "a renamed turbine is refused until its files are renamed too, or it's inspected"
    with scenarios {
  with_farm(TestFarm { turbines: [turbine("T01", 800, log_of([("00:00", 0)]))] }, () => {
    expect untwist("run", "00:00").exit_code == 0
    history = untwist("history")
    rename_on_farm("T01", "N01")
    for command in ["status", "plan", "run"] {
      expect untwist(command, "00:00") == maybe_renamed("N01", "T01")
    }

    expect untwist("history") == history
    if each(false, true) {
      rename_in_state("T01", "N01")
    } else {
      expect untwist("inspect N01 --twist 80", "10:00") == CommandResult {
        stdout: "2027-01-07T10:00:00Z  N01  inspected: twist was 800°, and is now 80°\n",
      }
    }

    expect status_of("N01") == "N01 80° 2027-01-07T00:00:00Z ok"
    expect untwist("run", "00:00") == CommandResult { stdout: "no maneuvers are planned\n" }
  })
}

test "a turbine may join or leave, but each that joins after one has left needs an inspection"
    with scenarios {
  with_farm(four_turbines, () => {
    _ = untwist("run")
    change_settings(settings => settings.turbines.push(TestTurbine { name: "E" }))
    for name in ["E", "F", "G"] { write_file("farm/yaw/{name}.csv", still_log) }
    expect untwist("run").exit_code == 0

    change_settings(settings => settings.turbines.retain(listing => listing.name != "E"))
    expect untwist("run").exit_code == 0

    change_listing("D", listing => listing.name = "G")
    change_settings(settings => settings.turbines.push(TestTurbine { name: "F" }))
    expect untwist("run") == maybe_renamed("G, F", "D, E")
    expect untwist("inspect G --twist 0").exit_code == 0
    expect untwist("run") == maybe_renamed("F", "D, E")
    expect untwist("inspect F --twist 0").exit_code == 0
    expect untwist("run").exit_code == 0
  })
}

test "a run ends the unconfirmed maneuvers before it refuses a renamed turbine" with scenarios {
  with_farm(two_due, () => {
    start_slow_run(minutes: 12).signal(:kill)
    rename_on_farm("A", "N")
    expect untwist("run") == CommandResult {
      ..maybe_renamed("N", "A"),
      stdout: "2027-01-07T09:12:00Z  A  abandoned (the run was interrupted): turned 360°, twist is now 440°\n",
    }
  })
}

test "an unconfirmed maneuver is ended under its record's new name, from its own controller"
    with scenarios {
  with_farm(two_due, () => {
    start_slow_run(minutes: 12).signal(:kill)
    rename_on_farm("A", "N")
    rename_path("farm/state/turbines/A.json", "farm/state/turbines/N.json")
    if each(false, true) {
      rename_path("farm/state/controllers/A.json", "farm/state/controllers/N.json")
    }

    expect untwist("run").stdout.lines()[0]
      == "2027-01-07T09:12:00Z  N  abandoned (the run was interrupted): turned 360°, twist is now 440°"
    expect status_of("N") == "N 440° 2027-01-07T07:00:00Z ok"
  })
}

test "a turbine that has taken another's old name doesn't answer for its lost maneuver"
    with scenarios {
  with_farm(two_due, () => {
    start_slow_run(minutes: 12).signal(:kill)
    remove_file(controller_of_a)
    for (from, to) in [("A", "N"), ("B", "A")] {
      rename_on_farm(from, to)
      rename_in_state(from, to)
    }

    expect untwist("run").stdout.contains("A  completed: turned 720°, twist is now 30°")
    expect status_of("N") == "N 800° 2027-01-07T07:00:00Z unsure"
  })
}

// A turbine's record while its first maneuver is under way, which began when it was called A.
const record_started_as_a =
  `{"twist":800,"last_reading":{"time":"2027-01-07T07:00:00.000Z","heading":0},`
    + `"under_way":{"turbine":"A","number":1,"direction":"counterclockwise","degrees":720,`
    + `"period":{"start":"2027-01-07T09:00:00.000Z","end":"2027-01-07T09:24:00.000Z"}},`
    + `"history":[],"inspections":[]}`

test "a saved maneuver is ended by the controller that still has the old name" with scenarios {
  with_farm(TestFarm { ..two_due, turbines: [turbine("N", 800, log_of([("07:00", 0)]))] }, () => {
    write_file("farm/state/turbines/N.json", record_started_as_a)
    write_file(controller_of_a, halfway_controller)
    expect untwist("run") == CommandResult {
      exit_code: 1,
      stdout: """
        2027-01-07T09:12:00Z  N  abandoned (the run was interrupted): turned 360°, twist is now 440°
        no maneuvers are planned

        """,
    }
  })
}

test "a saved maneuver is lost if another turbine's record has the old name" with scenarios {
  still = log_of([("07:00", 0)])
  farm = TestFarm { ..two_due, turbines: [turbine("N", 800, still), turbine("A", 100, still)] }
  with_farm(farm, () => {
    write_file("farm/state/turbines/N.json", record_started_as_a)
    write_file("farm/state/turbines/A.json", unturned_record(100))
    write_file(controller_of_a, idle_controller)
    expect untwist("run") == CommandResult {
      exit_code: 1,
      stdout: """
        2027-01-07T09:00:00Z  N  abandoned (its controller lost it): twist is unsure
        no maneuvers are planned
        N is unsure, and needs an inspection

        """,
    }
  })
}

// A cable, which keeps its twist whatever it's called.
type NamedCable { name: Text, twist: Int, record_name: Text? = none }

type Which = Int where 0 <= it <= 1
type NameEvent = run | killed_run | rename(Which) | move_files(Which) | inspect(Which)

test "however turbines are renamed, a twist that's shown is that of the same cable" (
  events: [NameEvent; 10],
) with scenarios {
  still = log_of([("00:00", 0)])
  farm = TestFarm {
    outage_cap: 2,
    yaw_rate: quick_yaw_rate,
    turbines: [turbine("A", 9000, still), turbine("B", -8000, still)],
  }

  with_farm(farm, () => {
    var cables = [NamedCable { name: "A", twist: 9000 }, NamedCable { name: "B", twist: -8000 }]
    for i, event in events {
      now = time_of(180 + 3 * i)
      match event {
        :run | :killed_run => {
          process = start_slow_run(minutes: 1, now: now)
          if event is :killed_run { process.signal(:kill) }
          expect process.wait_for_exit(1h) is not none
          for edit cable in cables {
            if not process.stdout().contains("{cable.name}  started") { continue }
            cable.twist -= cable.twist.sign() * (if event is :run { 720 } else { 360 })
            cable.record_name = cable.name
          }
        }
        :rename(which) => {
          rename_on_farm(cables[which].name, "N{i}")
          cables[which].name = "N{i}"
        }
        :move_files(which) => {
          edit cable = cables[which]
          if cable.record_name is some(old_name) and old_name != cable.name {
            rename_in_state(old_name, cable.name)
            cable.record_name = cable.name
          }
        }
        :inspect(which) => {
          edit cable = cables[which]
          if not is_under_way(cable.name) {
            expect untwist("inspect {cable.name} --twist {cable.twist}", now).exit_code == 0
            cable.record_name = cable.name
          }
        }
      }

      // It may only refuse if a cable has no record under the name that it has now.
      outcome = untwist("status", now)
      if outcome.exit_code == 2 {
        expect cables.any(cable => cable.record_name != cable.name)
        for cable in cables {
          if cable.record_name != cable.name { expect outcome.stderr.contains(cable.name) }
        }
      } else {
        for cable in cables {
          row = status_of(cable.name, now)
          if is_under_way(cable.name) {
            expect row.ends_with(" unconfirmed")
          } else {
            expect row == "{cable.name} {cable.twist}° {at("00:00")} due"
          }
        }
      }
    }
  })
}
