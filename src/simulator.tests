import system { FakeDisk }
import ./maneuver { Period }
import ./state_files { Saves }

with Fs, Disk, FileInfo, FileControl = FakeDisk.new(), Saves = state_files.new_limit()

fn at(minute: Int) -> Moment { Moment.epoch() + 1m * minute }

fn simulator_with(take conditions: Conditions) -> Simulator {
  farm = Farm {
    outage_cap: 1,
    wind_threshold: 6.0,
    twist_limit: 720,
    turn_back: 100,
    yaw_rate: 30,
    turbines: [],
  }

  Simulator { farm, conditions, folder: "." }
}

fn new_controller(take conditions: Conditions) -> Simulator {
  io.remove("A.json")
  simulator = simulator_with(conditions)
  simulator.set_up("A")
  simulator
}

fn order(number: Size) -> Order {
  period = Period { start: at(10), end: at(14) }
  Order { turbine: "A", number, direction: :clockwise, degrees: 100, period }
}

fn stop_under(take conditions: Conditions) -> Stop {
  with Controllers = new_controller(conditions) {
    expect Controllers.turn(order(1), at(14)) == :halted
    :ended(:stopped(stop)) = Controllers.stop(order(1)) else panic("the controller is down")
    stop
  }
}

test "high wind or a fault stops the nacelle where it is" {
  expect stop_under(Conditions { winds: [Wind { start: at(12), end: at(13), speed: 6.1 }] })
    == Stop { turned: 60, time: at(12), cause: :high_wind }
  expect stop_under(Conditions { faults: [Fault { start: at(0), end: at(11), turbine: "A" }] })
    == Stop { turned: 0, time: at(10), cause: :fault }
}

test "trouble stops the nacelle at the start of the first minute that it touches" {
  // The order runs from minute 10 to minute 14.
  (start, end, turned) = each(
    (at(9), at(10), 100),
    (at(9), at(10) + 1s, 0),
    (at(12) + 20s, at(12) + 40s, 60),
    (at(14) - 1s, at(15), 90),
    (at(14), at(15), 100),
  )
  expect stop_under(Conditions { winds: [Wind { start, end, speed: 9.0 }] }).turned == turned
  expect stop_under(Conditions { faults: [Fault { start, end, turbine: "A" }] }).turned == turned
}

test "nothing else does, and it turns no further than it was told to" {
  stop = stop_under(Conditions {
    winds: [
      Wind { start: at(0), end: at(10), speed: 20.0 },
      Wind { start: at(10), end: at(14), speed: 6.0 },
      Wind { start: at(14), end: at(20), speed: 20.0 },
    ],
    faults: [Fault { start: at(0), end: at(20), turbine: "B" }],
  })

  expect stop.turned == 100 and stop.time == at(14)
}

test "a repeated or late call moves nothing" with Controllers = new_controller(Conditions {}) {
  expect Controllers.turn(order(1), at(11)) == :turning
  expect Controllers.turn(order(1), at(11)) == :turning
  stopped = Controllers.stop(order(1))
  expect stopped == :ended(:stopped(Stop { turned: 30, time: at(11), cause: :interrupted }))

  expect Controllers.turn(order(1), at(12)) == :halted
  expect Controllers.stop(order(1)) == stopped

  expect Controllers.stop(order(2)) is :ended(:stopped(stop)) and stop.turned == 0
  expect Controllers.turn(order(1), at(13)) == :down
}

test "a controller whose state is damaged is down, and doesn't guess"
    with Controllers = simulator_with(Conditions {}) {
  io.save("A.json", "\{")
  expect Controllers.stop(order(1)) == :down
}

test "a controller whose state is gone has lost the order, and doesn't begin it again"
    with Controllers = new_controller(Conditions {}) {
  expect Controllers.turn(order(1), at(11)) == :turning
  io.remove("A.json")
  if each(false, true) { expect Controllers.turn(order(1), at(12)) == :halted }
  for _ in 0..2 { expect Controllers.stop(order(1)) == :ended(:lost) }

  expect Controllers.turn(order(2), at(11)) == :turning
}
