// Makes a farm's plan from its records: who is offered to the planner, and for what time.
import ./farm { Farm, is_due, is_limit_of }
import ./forecast { Forecast }
import ./inputs
import ./ledger { Ledger }
import ./maneuver { Period }
import ./planner { Candidate, Plan, Wave, are_one_at_a_time, is_calm, queue }
import ./turbine { Doubt, is_held_back, is_over_by }

// The farm's time never goes back, so a mistyped year would hold up every plan. Maneuvers and
// inspections share this limit, so that a turbine can be inspected as of its maneuver's end.
pub const max_days_ahead = 7

pub data FarmPlan {
  waves: List<Wave>,
  left_out: List<LeftOut>,  // in the order of Reason's cases
}

// A turbine that needs attention, and gets no maneuver.
pub data LeftOut { turbine: Text, reason: Reason }

pub type Reason =
  | no_calm_time(twist: Int, is_cut_short: Bool)  // If it's cut short, the forecast goes on longer.
  | yaw_fault(twist: Int, until: Moment)
  | unconfirmed
  | unsure(Doubt)

pub fn make_plan(
  folder: Path,
  farm: Farm,
  ledger: Ledger,
  unsure: Map<Text, Doubt>,
  now: Moment,
) -> FarmPlan {
  claim if succeeds {
    any inputs.read_forecast(_) returned forecast {
      every wave in result.waves { is_safe(wave.period, farm, forecast) }
    }
  }

  // The waves only use the slots that unconfirmed maneuvers have left, one wave at a time.
  claim if succeeds {
    every wave in result.waves { wave.turbines.size + ledger.slots.size <= ledger.cap }
  }

  claim if succeeds { are_one_at_a_time(result.waves) }

  // Each maneuver has its turbine's limit, to check at its start.
  claim if succeeds {
    every wave in result.waves {
      every due in wave.turbines { is_limit_of(due.turbine, due.limit, farm) }
    }
  }

  // It's the planner's own plan, from the free slots, the recorded twists and the farm's time.
  claim if succeeds {
    any planner.plan(_, _, _, _, _, _) returned made {
      made.waves == result.waves and begins_with_waiting(result.left_out, made)
    }
  }

  claim before planner.plan(settings, forecast, offered, free_slots, from, to) {
    identical(settings, farm)
      and (any inputs.read_forecast(_) returned given { identical(given, forecast) })
      and (every each in offered { each.twist == ledger.turbines[each.turbine].twist })
      and free_slots == max(ledger.cap - ledger.slots.size, 0)
      and from == ledger.farm_time(now)
      and to == now + 7 * 24h
  }

  // No wave goes back over the time that the clock or a record has passed.
  claim if succeeds {
    every wave in result.waves {
      now <= wave.period.start
        and every _, record in ledger.turbines { is_over_by(record, wave.period.start) }
    }
  }

  // However far ahead the forecast or the farm's time is, no maneuver ends over 7 days from now.
  claim if succeeds {
    every wave in result.waves { wave.period.end - now <= 7 * 24h }
  }

  // A turbine is in the plan once if it's on the farm, is due, and isn't unsure, out already or
  // held back by a fault. Else it isn't.
  claim if succeeds {
    every name: Text {
      places_in(result, name) == if needs_maneuver(name, farm, ledger, unsure, now) { 1 } else { 0 }
    }
  }

  (candidates, held) = sift(farm, ledger, unsure, now)
  earliest = ledger.farm_time(now)
  latest = now + 24h * max_days_ahead
  planned = planner.plan(
    farm,
    inputs.read_forecast(folder),
    candidates,
    ledger.free_slots(),
    earliest,
    latest,
  )

  prove every wave in planned.waves {
    every due in wave.turbines { is_limit_of(due.turbine, due.limit, farm) }
  } by {
    // The planner only reorders the candidates, so each keeps the limit that it came with.
    prove every each in queue(planned) { candidates.has(each) }
    prove queue(planned).has(due)
  }

  prove every name: Text {
    queue(planned).count(each => each.turbine == name) == times_due(candidates, name)
  }

  FarmPlan { waves: planned.waves, left_out: list_left_out(planned, held, ledger, unsure) }
}

fn list_left_out(
  planned: Plan,
  held: [LeftOut],
  ledger: Ledger,
  unsure: Map<Text, Doubt>,
) -> List<LeftOut> {
  proved require every each in held { each.reason is :yaw_fault(_, _) }
  claim begins_with_waiting(result, planned)
  claim every name: Text {
    times_waiting(result, name) == planned.waiting.count(each => each.turbine == name)
  }

  waiting = planned.waiting.map(due => LeftOut {
    turbine: due.turbine,
    reason: :no_calm_time(due.twist, planned.is_cut_short),
  })

  unconfirmed = ledger.turbines_out().map(turbine => LeftOut { turbine, reason: :unconfirmed })
  in_doubt = unsure.map((turbine, doubt) => LeftOut { turbine, reason: :unsure(doubt) })
  waiting + held + unconfirmed + in_doubt
}

// Of the turbines that are neither out nor unsure, returns those that the planner may choose from,
// and those that are due but held back by a yaw fault. Both are in the farm's order.
fn sift(
  farm: Farm,
  ledger: Ledger,
  unsure: Map<Text, Doubt>,
  now: Moment,
) -> (List<Candidate>, List<LeftOut>) {
  claim every each in result.0 {
    ledger.turbines.get(each.turbine)?.twist == each.twist
      and is_limit_of(each.turbine, each.limit, farm)
  }

  claim every name: Text {
    times_due(result.0, name) == if needs_maneuver(name, farm, ledger, unsure, now) { 1 } else { 0 }
  }

  claim every each in result.1 { each.reason is :yaw_fault(_, _) }

  var candidates = List<Candidate>(), held = List<LeftOut>()
  for i, listing in farm.turbines {
    invariant every each in candidates {
      ledger.turbines.get(each.turbine)?.twist == each.twist
        and is_limit_of(each.turbine, each.limit, farm)
    }

    invariant every name: Text {
      is_done = farm.turbines[..i].any(done => done.name == name)
      times_due(candidates, name)
        == if is_done and needs_maneuver(name, farm, ledger, unsure, now) { 1 } else { 0 }
    }

    name = listing.name
    if ledger.slots.has(name) or unsure.has(name) { continue }

    record = ledger.turbines[name]
    limit = farm.limit_for(listing)
    if record.held_until(now) is some(until) {
      if is_due(record.twist, limit) {
        held.push(LeftOut { turbine: name, reason: :yaw_fault(record.twist, until) })
      }
    } else {
      candidates.push(Candidate { turbine: name, twist: record.twist, limit })
    }
  }

  (candidates, held)
}

spec fn begins_with_waiting(left_out: [LeftOut], planned: Plan) -> Bool {
  every i, due in planned.waiting {
    left_out.get(i) is some(each)
      and each.turbine == due.turbine
      and each.reason == :no_calm_time(due.twist, planned.is_cut_short)
  }
}

spec fn times_due(candidates: [Candidate], name: Str) -> Int {
  candidates.filter(each => each.twist.abs() >= each.limit).count(each => each.turbine == name)
}

// How many times this turbine is in a wave, or is waiting for calm time.
spec fn places_in(planned: FarmPlan, name: Str) -> Int {
  planned.waves.flat_map(wave => wave.turbines).count(each => each.turbine == name)
    + times_waiting(planned.left_out, name)
}

spec fn times_waiting(left_out: [LeftOut], name: Str) -> Int {
  left_out.count(each => each.turbine == name and each.reason is :no_calm_time(_, _))
}

// The period is as long as a maneuver takes, and all of it is forecast to be calm.
pub spec fn is_safe(period: Period, farm: Farm, forecast: Forecast) -> Bool {
  period.end - period.start == farm.maneuver_time()
    and is_calm(period, forecast, farm.wind_threshold)
}

spec fn needs_maneuver(
  name: Str,
  farm: Farm,
  ledger: Ledger,
  unsure: Map<Text, Doubt>,
  now: Moment,
) -> Bool {
  record = ledger.turbines.get(name) else return false
  farm.turbines.any(
    listing => listing.name == name and record.twist.abs() >= farm.limit_for(listing)
  )
    and not ledger.slots.has(name)
    and not unsure.has(name)
    and not is_held_back(record, now)
}
