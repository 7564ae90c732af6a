// Makes a farm's plan from its records: who is offered to the planner, and for what time.
import ./farm { Farm, is_due, is_limit_of }
import ./forecast { Forecast }
import ./inputs
import ./ledger { Ledger }
import ./maneuver { Period }
import ./planner { Candidate, Plan, are_one_at_a_time, is_calm, queue }
import ./turbine { Doubt, is_held_back, is_over_by }

// The farm's time never goes back, so a mistyped year would hold up every plan. Maneuvers and
// inspections share this limit, so that a turbine can be inspected as of its maneuver's end.
pub const max_days_ahead = 7

// A turbine that's due, but isn't a candidate yet because a yaw fault kept it from turning.
pub data Held { turbine: Text, twist: Int, until: Moment }

pub fn make_plan(
  folder: Path,
  farm: Farm,
  ledger: Ledger,
  unsure: Map<Text, Doubt>,
  now: Moment,
) -> Plan {
  claim if succeeds {
    any inputs.read_forecast(_) returned forecast {
      every wave in result.waves { is_safe(wave.period, farm, forecast) }
    }
  }

  // The waves only use the slots that unconfirmed maneuvers have left, one wave at a time.
  claim if succeeds {
    every wave in result.waves { wave.turbines.size + ledger.slots.size <= ledger.cap }
  }

  claim if succeeds { are_one_at_a_time(result.waves) }

  // Each maneuver has its turbine's limit, to check at its start.
  claim if succeeds {
    every wave in result.waves {
      every due in wave.turbines { is_limit_of(due.turbine, due.limit, farm) }
    }
  }

  // It's the planner's own plan, from the free slots, the recorded twists and the farm's time.
  claim if succeeds {
    any planner.plan(_, _, _, _, _, _) returned made { identical(made, result) }
  }

  claim before planner.plan(settings, forecast, offered, free_slots, from, to) {
    identical(settings, farm)
      and (any inputs.read_forecast(_) returned given { identical(given, forecast) })
      and (every each in offered { each.twist == ledger.turbines[each.turbine].twist })
      and free_slots == max(ledger.cap - ledger.slots.size, 0)
      and from == ledger.farm_time(now)
      and to == now + 7 * 24h
  }

  // No wave goes back over the time that the clock or a record has passed.
  claim if succeeds {
    every wave in result.waves {
      now <= wave.period.start
        and every _, record in ledger.turbines { is_over_by(record, wave.period.start) }
    }
  }

  // However far ahead the forecast or the farm's time is, no maneuver ends over 7 days from now.
  claim if succeeds {
    every wave in result.waves { wave.period.end - now <= 7 * 24h }
  }

  // A turbine is in the plan once if it's on the farm, is due, and isn't unsure, out already or
  // held back by a fault. Else it isn't.
  claim if succeeds {
    every name: Text {
      queue(result).count(each => each.turbine == name)
        == if needs_maneuver(name, farm, ledger, unsure, now) { 1 } else { 0 }
    }
  }

  candidates = farm.turbines
    .filter(listing => {
      not ledger.slots.has(listing.name)
        and not unsure.has(listing.name)
        and ledger.turbines[listing.name].held_until(now) is none
    })
    .map(listing => Candidate {
      turbine: listing.name,
      twist: ledger.turbines[listing.name].twist,
      limit: farm.limit_for(listing),
    })

  earliest = ledger.farm_time(now)
  latest = now + 24h * max_days_ahead
  planned = planner.plan(
    farm,
    inputs.read_forecast(folder),
    candidates,
    ledger.free_slots(),
    earliest,
    latest,
  )

  prove every wave in planned.waves {
    every due in wave.turbines { is_limit_of(due.turbine, due.limit, farm) }
  } by {
    prove every each in candidates { is_limit_of(each.turbine, each.limit, farm) }

    // The planner only reorders the candidates, so each keeps the limit that it came with.
    prove every each in queue(planned) { candidates.has(each) }
    prove queue(planned).has(due)
  }

  // The plan has the candidates that are due, and no two candidates have the same name.
  prove every name: Text {
    queue(planned).count(each => each.turbine == name)
      == if needs_maneuver(name, farm, ledger, unsure, now) { 1 } else { 0 }
  } by {
    spec due = candidates.filter(each => each.twist.abs() >= each.limit)
    prove every j in 0..candidates.size {
      every i in 0..j { candidates[i].turbine != candidates[j].turbine }
    }

    is_named_once(candidates, name)
    prove due.any(each => each.turbine == name) == needs_maneuver(name, farm, ledger, unsure, now)
  }

  planned
}

// Returns the turbines that would be in the plan but for a yaw fault, in the farm's order.
pub fn held_by_faults(
  farm: Farm,
  ledger: Ledger,
  unsure: Map<Text, Doubt>,
  now: Moment,
) -> List<Held> {
  farm.turbines.filter_map(listing => {
    record = ledger.turbines[listing.name]
    if unsure.has(listing.name) or not is_due(record.twist, farm.limit_for(listing)) { return none }
    Held { turbine: listing.name, twist: record.twist, until: try record.held_until(now) }
  })
}

proof fn is_named_once(candidates: [Candidate], name: Str) {
  require every j in 0..candidates.size {
    every i in 0..j { candidates[i].turbine != candidates[j].turbine }
  }

  claim candidates
      .filter(each => each.twist.abs() >= each.limit)
      .count(each => each.turbine == name)
    <= 1
}

// The period is as long as a maneuver takes, and all of it is forecast to be calm.
pub spec fn is_safe(period: Period, farm: Farm, forecast: Forecast) -> Bool {
  period.end - period.start == farm.maneuver_time()
    and is_calm(period, forecast, farm.wind_threshold)
}

spec fn needs_maneuver(
  name: Str,
  farm: Farm,
  ledger: Ledger,
  unsure: Map<Text, Doubt>,
  now: Moment,
) -> Bool {
  record = ledger.turbines.get(name) else return false
  farm.turbines.any(
    listing => listing.name == name and record.twist.abs() >= farm.limit_for(listing)
  )
    and not ledger.slots.has(name)
    and not unsure.has(name)
    and not is_held_back(record, now)
}
