// Runs that a signal, a kill or a failing machine cuts short.
import server/scenarios { remove_file, start_command, wait, write_file }
import ./helpers {
  controller_of_a, recorded_turns, rows_of, saved, start_slow_run, status_of, untwist,
}
import ./test_farm { TestFarm, forecast_of, four_turbines, quick_yaw_rate, two_due, with_farm }

test "a signal abandons the maneuvers under way, and starts no more" with scenarios {
  with_farm(four_turbines, () => {
    process = start_slow_run(minutes: 5)
    process.signal(:int)
    expect process.wait_for_exit(5s) == 130 and process.stderr() == ""
    expect untwist("history").stdout.lines()[1..] == [
      "2027-01-07T09:00:00Z  A          800°    150°   650°  abandoned (the run was interrupted)",
      "2027-01-07T09:00:00Z  B         -900°    150°  -750°  abandoned (the run was interrupted)",
    ]
  })
}

test "a signal guesses no twist for a maneuver that its controller has lost" with scenarios {
  with_farm(two_due, () => {
    process = start_slow_run(minutes: 5)
    remove_file(controller_of_a)
    process.signal(:int)
    expect process.wait_for_exit(5s) == 130
    expect rows_of("history")
      == ["2027-01-07T09:00:00Z A 800° ? ? abandoned (its controller lost it)"]
  })
}

test "a reader that goes away leaves no maneuver unconfirmed" with scenarios {
  with_farm(four_turbines, () => {
    process = start_slow_run(minutes: 5)
    process.close_output()
    expect process.wait_for_exit(1h) == 141
    expect not untwist("history").stdout.contains("unconfirmed")
  })
}

test "after a kill, the next run finds out where the nacelles stopped" with scenarios {
  with_farm(four_turbines, () => {
    start_slow_run(minutes: 5).signal(:kill)
    expect status_of("B") == "B -900° 2027-01-07T07:00:00Z unconfirmed"

    expect untwist("run").exit_code == 1
    expect untwist("history").stdout.lines()[1..] == [
      "2027-01-07T09:00:00Z  A          800°    150°   650°  abandoned (the run was interrupted)",
      "2027-01-07T09:00:00Z  B         -900°    150°  -750°  abandoned (the run was interrupted)",
      "2027-01-07T09:24:00Z  B         -750°    720°   -30°  completed",
      "2027-01-07T09:24:00Z  C          750°    720°    30°  completed",
    ]
  })
}

test "whatever fails, the next run records all that the controllers did" with scenarios {
  with_farm(TestFarm { ..four_turbines, yaw_rate: quick_yaw_rate }, () => {
    _ = simulate(() => untwist("run"))

    // With no forecast, this run starts nothing, and each controller still has its only maneuver.
    write_file("farm/forecast.csv", forecast_of([]))
    _ = untwist("run")
    expect not untwist("history").stdout.contains("unconfirmed")
    for (name, twist) in [("A", 800), ("B", -900), ("C", 750)] {
      turns: List<Int> = if saved("controllers/{name}") is some(controller)
          and controller.at("number").int() > 0 {
        [controller.at("turned").int()]
      } else {
        []
      }

      expect recorded_turns(name) == turns
      expect status_of(name).starts_with("{name} {twist - twist.sign() * turns.sum()}° ")
    }
  })
}

type Delay = Int where 0 <= it <= 400

test "a signal in the middle of a save isn't taken for a controller's failure" (delay: Delay)
    with scenarios {
  with_farm(TestFarm { ..four_turbines, yaw_rate: quick_yaw_rate }, () => {
    process = start_command("farm run --now 2027-01-07T08:00:00Z --pace 0s")
    wait(1ms * delay)
    process.signal(:term)
    expect process.wait_for_exit(5s) is not none
    expect not process.stderr().contains("is down")
    history = untwist("history").stdout
    expect not history.contains("unconfirmed") and not history.contains("stopped answering")
  })
}
