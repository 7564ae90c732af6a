// Recording an inspection, and when that's refused.
import server/scenarios {
  CommandResult, check_all_or_nothing, check_concurrent, move_clock, read_file, remove_file,
  run_command, start_command, write_file,
}
import ./helpers {
  at, refusal, rows_of, start_slow_run, status_of, too_early, unsure_lines, untwist,
}
import ./test_farm {
  TestFarm, change_listing, four_turbines, gappy_farm, log_of, quick_yaw_rate, set_winds, still_log,
  turbine, turning_log, with_farm,
}

test "an inspection replaces an unsure turbine's twist, and a run goes by it" with scenarios {
  with_farm(gappy_farm, () => {
    _ = untwist("run", "04:00")
    expect untwist("inspect A --twist -1130", "02:30") == CommandResult {
      stdout: "2027-01-07T02:30:00Z  A  inspected: twist was -820°, and is now -1130°\n",
    }

    expect untwist("run", "04:00") == CommandResult {
      exit_code: 1,
      stdout: """
        2027-01-07T05:24:00Z  A  started: 720° clockwise
        2027-01-07T05:48:00Z  A  completed: turned 720°, twist is now -380°
        {unsure_lines(["C", "D"])}
        """,
    }

    expect untwist("inspect B --twist 0", "05:23") == too_early("B", "05:24")
    expect untwist("history") == CommandResult {
      stdout: """
        start                 turbine  before  turned   after  outcome
        2027-01-07T02:30:00Z  A         -820°       -  -1130°  inspected
        2027-01-07T05:00:00Z  B          770°    720°     50°  completed
        2027-01-07T05:24:00Z  A        -1100°    720°   -380°  completed

        """,
    }
  })
}

fn saved_records() -> List<Text?> {
  ["A", "B", "C", "D"].map(name => read_file("farm/state/turbines/{name}.json"))
}

test "an inspection counts and saves just its own turbine, and moves the farm's time"
    with scenarios {
  with_farm(four_turbines, () => {
    expect untwist("inspect A --twist 1000000", "09:30").stdout.contains("was 800°")
    expect saved_records().map(record => record is not none) == [true, false, false, false]
    expect status_of("A") == "A 1000000° 2027-01-07T07:50:00Z due"
    expect untwist("plan").stdout.lines()[1].starts_with(at("09:30"))

    // A row from before the inspection arrives late.
    write_file("farm/yaw/A.csv", log_of([("09:29", 200), ("09:40", 300), ("09:50", 295)]))
    expect status_of("A", "09:39") == "A 1000000° 2027-01-07T07:50:00Z due"
    expect status_of("A", "09:50") == "A 999995° 2027-01-07T09:50:00Z due"
  })
}

test "an inspection may be as early as its turbine's record has got, and no earlier"
    with scenarios {
  with_farm(four_turbines, () => {
    set_winds([("09:10", "09:20", 9.0)])
    write_file("farm/yaw/D.csv", turning_log)
    _ = untwist("run")
    expect untwist("inspect C --twist 5", "11:00").exit_code == 0

    // These are an abandoned maneuver's planned end, an inspection and a reading.
    (name, before, earliest) =
      each(("A", "09:23", "09:24"), ("C", "10:59", "11:00"), ("D", "07:49", "07:50"))
    kept = saved_records()
    expect untwist("inspect {name} --twist 0", each(before, "00:00")) == too_early(name, earliest)
    expect saved_records() == kept
    expect untwist("inspect {name} --twist 0", earliest).exit_code == 0
  })
}

test "an inspection needs a listed turbine, and whole degrees up to a million" with scenarios {
  with_farm(four_turbines, () => {
    expect untwist("inspect a --twist 0")
      == refusal("can't inspect a: it isn't listed in farm/farm.json")
    for operands in ["A", "--twist 0", "A --twist 1000001", "A --twist -1000001", "A --twist 1.5"] {
      expect untwist("inspect {operands}").exit_code == 2
    }

    expect saved_records().all(record => record is none)
    expect untwist("inspect A --twist -1000000").exit_code == 0
  })
}

test "an unconfirmed turbine can't be inspected, but the others can" with scenarios {
  with_farm(four_turbines, () => {
    start_slow_run(minutes: 5).signal(:kill)
    kept = saved_records()
    expect untwist("inspect A --twist 0", "12:00")
      == refusal("can't inspect A: it has an unconfirmed maneuver, which a run has to end")
    expect saved_records() == kept
    expect untwist("inspect C --twist 0", "12:00").exit_code == 0
    expect saved_records()[..2] == kept[..2]
  })
}

type Damage = bad_log | no_log | bad_record | no_record | name_in_other_case

test "what status refuses of a turbine stops its inspection, and no other's" with scenarios {
  with_farm(four_turbines, () => {
    _ = untwist("run")
    damage = each(Damage.all)
    match damage {
      :bad_log => write_file("farm/yaw/A.csv", "damaged\n")
      :no_log => remove_file("farm/yaw/A.csv")
      :bad_record => write_file("farm/state/turbines/A.json", "damaged")
      :no_record => remove_file("farm/state/turbines/A.json")
      :name_in_other_case => change_listing("A", listing => listing.name = "a")
    }

    name = if damage is :name_in_other_case { "a" } else { "A" }
    kept = saved_records()
    outcome = untwist("inspect {name} --twist 0", "12:00")
    expect outcome.exit_code == 2 and outcome == untwist("status") and saved_records() == kept
    expect untwist("inspect B --twist 0", "12:00").exit_code == 0
  })
}

fn inspect_at(time: Str) -> CommandResult { run_command("farm inspect A --twist 590 --now {time}") }

fn too_far_ahead(time: Str) -> CommandResult {
  refusal(
    "can't inspect A: {time} is too far ahead: more than 7 days after both the clock and its log"
  )
}

const future_log = "time,heading\n2127-01-07T07:00:00Z,10\n2127-01-07T08:00:00Z,40\n"

test "an inspection may be 7 days after its log's last row, and no more" with scenarios {
  with_farm(TestFarm { turbines: [turbine("A", 200, future_log)] }, () => {
    expect inspect_at("2127-01-14T08:00:01Z") == too_far_ahead("2127-01-14T08:00:01Z")
    expect saved_records().all(record => record is none)
    expect inspect_at("2127-01-14T08:00:00Z") == CommandResult {
      stdout: "2127-01-14T08:00:00Z  A  inspected: twist was 230°, and is now 590°\n",
    }

    // One inspection doesn't make room for a later one.
    kept = saved_records()
    expect inspect_at("2127-01-14T08:00:01Z") == too_far_ahead("2127-01-14T08:00:01Z")
    expect saved_records() == kept
  })
}

test "an inspection may be 7 days after the clock, if its own log has no later row" with scenarios {
  log: Text = each(log_of([]), still_log, log_of([]) + "2127-01-07T08:00:00Z,4")
  with_farm(TestFarm { turbines: [turbine("A", 0, log), turbine("B", 0, future_log)] }, () => {
    move_clock(Moment.from_seconds(1_893_456_000) - Clock.now())  // 2030-01-01

    // This is a whole minute over, since the clock moves on while a command runs.
    expect inspect_at("2030-01-08T00:01:00Z").stderr.contains("too far ahead")
    expect inspect_at("2030-01-08T00:00:00Z").exit_code == 0
  })
}

test "a row that's past a gap still makes room for an inspection, and a deleted one doesn't"
    with scenarios {
  with_farm(TestFarm { max_gap: 59, turbines: [turbine("A", 200, future_log)] }, () => {
    expect inspect_at("2127-01-14T08:00:00Z").stdout.contains("twist was 200°")
    write_file("farm/yaw/A.csv", log_of([]))
    expect inspect_at("2127-01-14T08:00:00Z") == too_far_ahead("2127-01-14T08:00:00Z")
  })
}

test "any other reason to refuse an inspection comes before being too far ahead" with scenarios {
  with_farm(four_turbines, () => {
    far = "2127-01-07T08:00:00Z"
    expect run_command("farm inspect Z --twist 0 --now {far}").stderr.contains("isn't listed")

    start_slow_run(minutes: 5).signal(:kill)
    expect inspect_at(far).stderr.contains("unconfirmed")

    _ = untwist("run")
    write_file("farm/yaw/A.csv", "damaged\n")
    expect inspect_at(far) == untwist("status")

    write_file("farm/yaw/A.csv", future_log)
    expect inspect_at("2127-01-08T00:00:00Z").exit_code == 0
    write_file("farm/yaw/A.csv", still_log)
    expect inspect_at(far).stderr.contains("The earliest allowed is 2127-01-08T00:00:00Z")
  })
}

test "history keeps a turbine's rows at the same time in the order they happened" with scenarios {
  with_farm(TestFarm { turbines: [turbine("A", 0, log_of([]))] }, () => {
    for command in ["inspect A --twist 900", "inspect A --twist -1500", "run"] {
      expect untwist(command, "03:00").exit_code == 0
    }

    for command in ["inspect A --twist 730", "run"] {
      expect untwist(command, "03:24").exit_code == 0
    }

    expect rows_of("history") == [
      "2027-01-07T03:00:00Z A 0° - 900° inspected",
      "2027-01-07T03:00:00Z A 900° - -1500° inspected",
      "2027-01-07T03:00:00Z A -1500° 720° -780° completed",
      "2027-01-07T03:24:00Z A -780° - 730° inspected",
      "2027-01-07T03:24:00Z A 730° 720° 10° completed",
    ]
  })
}

const inspect_a = "farm inspect A --twist -1000 --now 2027-01-07T08:00:00Z"
const state_reads: List<Text> = ["farm history", "farm status --now 2027-01-07T08:00:00Z"]

test "whatever fails, an inspection is recorded wholly or not at all" with scenarios {
  with_farm(four_turbines, () => {
    has_record = each(false, true)
    if has_record { _ = untwist("inspect A --twist 5", "07:00") }
    check_all_or_nothing(inspect_a, reads: state_reads)
  })
}

test "an inspection takes turns with a run, or with another inspection" with scenarios {
  set_time_limit(120s)
  with_farm(TestFarm { ..four_turbines, yaw_rate: quick_yaw_rate }, () => {
    other = "farm {each("run", "inspect A --twist 5")} --now 2027-01-07T08:00:00Z"
    (first, second) = each((inspect_a[..], other[..]), (other[..], inspect_a[..]))
    check_concurrent(first, second, reads: state_reads)
  })
}

test "an inspection waits for a run to end" with scenarios {
  with_farm(four_turbines, () => {
    process = start_slow_run(minutes: 5)
    inspection = start_command("farm inspect C --twist 0 --now {at("10:00")}")
    expect inspection.wait_for_exit(30m) is none
    expect process.wait_for_exit(1h) == 0 and inspection.wait_for_exit(5s) == 0
    expect inspection.stdout().contains("twist was 30°")
  })
}
