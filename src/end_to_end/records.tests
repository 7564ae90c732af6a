// Records that are lost, restored or out of reach.
import file_details
import server/scenarios { main_host, read_file, remove_file, start_command, write_file }
import ./helpers {
  at, controller_of_a, halfway_controller, refusal, rename_path, saved, status_of, unturned_record,
  untwist,
}
import ./test_farm {
  TestFarm, change_settings, four_turbines, log_of, quick_yaw_rate, turbine, with_farm,
}

test "a lost record doesn't make an old maneuver pass for a new one" with scenarios {
  with_farm(four_turbines, () => {
    expect untwist("run").exit_code == 0
    remove_file("farm/state/turbines/A.json")
    problem = "it's missing or out of date, since A's controller has had maneuver 1"
    advice = "Restore it, or delete farm/state/controllers/A.json to go on without that maneuver"
    expect untwist(each("run", "plan", "status"))
      == refusal("farm/state/turbines/A.json: {problem}. {advice}")
    expect not untwist("history").stdout.contains(" A ")

    remove_file("farm/state/controllers/A.json")
    expect status_of("A") == "A 800° 2027-01-07T07:50:00Z due"
  })
}

test "a record that's behind its controller is refused" with scenarios {
  with_farm(TestFarm { turbines: [turbine("A", 800, log_of([("07:00", 0)]))] }, () => {
    write_file("farm/state/turbines/A.json", unturned_record(800))
    write_file(controller_of_a, halfway_controller)
    outcome = untwist("status")
    expect outcome.exit_code == 2
      and outcome.stdout == ""
      and outcome.stderr.contains("out of date")
  })
}

// What may happen to a turbine's record over time.
type RecordEvent = run | killed_run | back_up | restore | delete

test "whatever becomes of a record, a twist that's shown is the true one" (events: [RecordEvent; 8])
    with scenarios {
  farm = TestFarm {
    yaw_rate: quick_yaw_rate,
    turbines: [turbine("A", 9000, log_of([("00:00", 0)]))],
  }

  with_farm(farm, () => {
    path = "farm/state/turbines/A.json"
    var backup: Text? = none, latest: Text? = none, truth = 9000
    for event in events {
      match event {
        :run | :killed_run => {
          before = read_file(path)
          controller_before = read_file("farm/state/controllers/A.json")
          process = start_command("farm run --now {at("00:00")} --pace 1m")
          if process.wait_for_exit(if event is :run { 1h } else { 90s }) is none {
            process.signal(:kill)
          }

          if process.stdout().contains("started") {
            expect read_file("farm/state/controllers/A.json") != controller_before
            truth -= (saved("controllers/A") else panic("it has turned")).at("turned").int()
            latest = read_file(path)
          } else {
            expect before != latest
          }
        }
        :back_up => backup = read_file(path)
        :restore => if backup is some(text) { write_file(path, text) }
        :delete => if read_file(path) is not none { remove_file(path) }
      }

      // Only a record that isn't the latest may be refused.
      if untwist("status").exit_code == 2 {
        expect read_file(path) != latest
      } else {
        row = status_of("A")
        expect row.starts_with("A {truth}° ") or row.ends_with(" unconfirmed")
      }
    }
  })
}

// Makes a link to `target`, which is a name in the same folder.
fn make_link(target: Path, link: Path) {
  main_host().run_function(() => file_details.make_symlink(target, link))
}

test "a folder of state that's a link to nothing is named, and isn't taken for an empty one"
    with scenarios {
  with_farm(four_turbines, () => {
    _ = untwist("run")
    expect untwist("inspect D --twist 950").exit_code == 0
    folder: Path = each("farm/state", "farm/state/turbines", "farm/state/controllers")
    disk: Path = if "{folder}" == "farm/state" { "farm/disk" } else { "farm/state/disk" }
    rename_path(folder, disk)
    make_link("disk", folder)
    expect status_of("D") == "D 950° never due"

    rename_path(disk, "away")
    for command in ["status", "plan", "history", "run", "inspect D --twist 0"] {
      expect untwist(command) == refusal("{folder}: no such file or folder")
    }
  })
}

type Obstacle = link_to_nothing | link_to_such_a_link | link_to_a_loop | plain_file

test "whatever is in the way of the records, a command gives the true answer or names the place"
    with scenarios {
  with_farm(TestFarm { turbines: [turbine("A", 0, log_of([("00:00", 0)]))] }, () => {
    _ = untwist("inspect A --twist 1950", "00:00")
    change_settings(settings => settings.yaw_rate = quick_yaw_rate)
    _ = untwist("run", "00:00")
    commands = ["status", "plan", "history"]
    answers = commands.map(command => untwist(command, "00:00"))

    place_in: (Path, Text) = each(
      ("farm", "state"),
      ("farm/state", "turbines"),
      ("farm/state/turbines", "A.json"),
      ("farm/state", "controllers"),
      ("farm/state/controllers", "A.json"),
    )
    (parent, name) = place_in
    place: Path = "{parent}/{name}"
    rename_path(place, "away")
    match each(Obstacle.all) {
      :link_to_nothing => make_link("nothing", place)
      :link_to_such_a_link => {
        make_link("nothing", "{parent}/link")
        make_link("link", place)
      }
      :link_to_a_loop => {
        make_link("link", "{parent}/link")
        make_link("link", place)
      }
      :plain_file => write_file("{place}", "")
    }

    for i, command in commands {
      outcome = untwist(command, "00:00")
      expect outcome == answers[i]
        or (outcome.exit_code == 2 and outcome.stdout == "" and outcome.stderr.contains("{place}"))
    }
  })
}
