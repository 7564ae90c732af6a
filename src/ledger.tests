import ./maneuver { Stop }

const period = Period { start: Moment.epoch(), end: Moment.epoch() + 24m }
const fault = Ending.stopped(Stop { turned: 300, time: Moment.epoch() + 10m, cause: :fault })

fn three_turbines(cap: Size) -> Ledger {
  Ledger.new(cap, Map.of(["A", "B", "C"], name => (name, Turbine.new(800))))
}

fn Ledger.claim_and_start(edit self, name: Str) -> Maneuver {
  expect @claim_slot(name)
  @start(name, 720, period)
}

test "a slot is taken until its maneuver ends" {
  var ledger = three_turbines(2)
  first = ledger.claim_and_start("A")
  expect not ledger.claim_slot("A")
  second = ledger.claim_and_start("B")
  expect not ledger.claim_slot("C")

  expect ledger.finish(take first, fault).turn()?.twist_left == 500
  expect ledger.claim_slot("C")
  second.leave_unconfirmed()
  expect ledger.free_slots() == 0
}

test "an unconfirmed maneuver keeps its slot in the next run, which can end it" {
  var earlier = three_turbines(1)
  earlier.claim_and_start("A").leave_unconfirmed()

  cap: Size = each(0, 1)
  var ledger = Ledger.new(cap, earlier.turbines)
  expect ledger.slots.keys() == ["A"] and not ledger.claim_slot("B")
  resumed = ledger.resume("A") else panic("A is under way")
  expect ledger.finish(take resumed, fault).outcome == :abandoned(:fault)
  expect ledger.free_slots() == cap
}

test "a resumed maneuver has its turbine's new name, and the old one unless another has taken it" {
  var earlier = three_turbines(1)
  earlier.claim_and_start("A").leave_unconfirmed()

  other = each("B", "A")
  ledger = Ledger.new(1, Map.of_pairs([("N", earlier.record("A")), (other, earlier.record("B"))]))
  resumed = ledger.resume("N") else panic("N is under way")
  expect resumed.order.turbine == "N"
  expect resumed.under_old_name?.turbine == if other == "A" { none } else { "A" }
  resumed.leave_unconfirmed()
}

test "the farm's time never goes back over a maneuver or a reading" {
  var ledger = three_turbines(1)
  now = period.start - 1h
  expect ledger.farm_time(now) == now

  _ = ledger.follow_log("B", [Reading { time: now + 5m, heading: 0 }], now + 5m, none)
  expect ledger.farm_time(now) == now + 5m

  started = ledger.claim_and_start("A")
  expect ledger.farm_time(now) == period.end
  _ = ledger.finish(take started, fault)
  expect ledger.farm_time(now) == period.end
  expect ledger.farm_time(now + 9h) == now + 9h
}
