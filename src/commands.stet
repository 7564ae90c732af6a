// What each command does with a farm's folder. Only `run` and `inspect` change anything, and only
// in state/.
import io
import tasks
import ./controllers { Controllers }
import ./counting { Count, counted, later_than, up_to }
import ./farm { Farm, GivenTwist, is_due, is_limit_of }
import ./forecast { Forecast }
import ./inputs
import ./ledger { Ledger, max_days_ahead }
import ./maneuver { Period }
import ./output
import ./planner { Candidate, Held, Plan, are_one_at_a_time, is_calm, queue }
import ./records
import ./report
import ./runner { Books, RestOfLog, Runner }
import ./simulator { Simulator }
import ./state_files { Saves }
import ./state_folder {
  between_runs, controllers_folder, load, load_checked, load_one_checked, lock_to_change,
  records_folder,
}
import ./turbine { Inspection, Turbine, count_of, is_held_back, is_over_by }
import ./yaw_log

pub fn status(folder: Path, now: Moment) {
  farm = inputs.read_farm(folder)
  var ledger = between_runs(folder, farm, () => load_checked(folder, farm))
  logs = follow_logs(folder, farm, edit ledger, now, keeps_later: false)
  io.write_stdout(report.status(farm, ledger, logs.unsure))
}

// Returns whether every turbine that needs a maneuver has one, and none is unsure.
pub fn plan(folder: Path, now: Moment) -> Bool {
  farm = inputs.read_farm(folder)
  var ledger = between_runs(folder, farm, () => load_checked(folder, farm))
  logs = follow_logs(folder, farm, edit ledger, now, keeps_later: false)
  planned = make_plan(folder, farm, ledger, logs.unsure, now)
  held = held_by_faults(farm, ledger, logs.unsure, now)
  io.write_stdout(
    report.plan(farm, planned, held, ledger.turbines_out()) + report.unsure(ledger, logs.unsure)
  )
  planned.waiting.is_empty()
    and held.is_empty()
    and ledger.slots.is_empty()
    and logs.unsure.is_empty()
}

// Returns whether every turbine that needed a maneuver completed it, and none was unsure.
pub fn run(folder: Path, now: Moment, pace: Duration) -> Bool {
  // The runner is given the farm's own settings, and waves that keep within its cap.
  claim before Runner.run(_, settings, waves, _) {
    (any inputs.read_farm(_) returned farm { identical(farm, settings) })
      and (any make_plan(_, _, _, _, _) returned planned { planned.waves == waves })
      and are_one_at_a_time(waves)
      and every wave in waves { wave.turbines.size <= settings.outage_cap }
  }

  claim if succeeds { Runner.run.calls.size == 1 }

  // It plays nothing that would take the farm's time more than 7 days ahead.
  claim before Runner.run(_, _, waves, _) {
    every wave in waves { wave.period.end - now <= 7 * 24h }
  }

  // The plan is made as of now, and takes as unsure just the turbines that were found to be.
  claim before make_plan(_, _, _, unsure, time) {
    last follow_logs(_, _, _, _, _) returned logs and identical(logs.unsure, unsure) and time == now
  }

  // Its readings for a turbine are just those of that turbine's log which were too new to count.
  claim before Runner.run(_, _, _, logs) {
    every name, later in logs { is_rest_of_log(name, later, now) }
  }

  // No other way of printing may hold up the maneuvers.
  claim never uses Console.print except [output.print]

  farm = inputs.read_farm(folder)
  conditions = inputs.read_conditions(folder, farm)
  simulator = Simulator { farm, conditions, folder: controllers_folder(folder) }
  runner = Runner { folder: records_folder(folder), pace }
  _lock = lock_to_change(folder, [simulator.folder, runner.folder])
  with Saves = state_files.new_limit(), Controllers = simulator {
    // This comes first, so that the plan starts from the true positions.
    is_settled = with Books = load(folder, farm) { runner.settle() }

    var ledger = load_checked(folder, farm)
    logs = follow_logs(folder, farm, edit ledger, now, keeps_later: true)
    planned = make_plan(folder, farm, ledger, logs.unsure, now)
    tasks.map(farm.turbines, listing => {
      records.save(runner.folder, listing.name, ledger.record(listing.name))
    })

    for wave in planned.waves {
      tasks.map(wave.turbines, due => simulator.set_up(due.turbine))
    }

    held = held_by_faults(farm, ledger, logs.unsure, now)
    last_lines = report.left_out(planned, held) + report.unsure(ledger, logs.unsure)
    is_completed = with Books = ledger { runner.run(farm, planned.waves, logs.later) }
    output.print(last_lines)
    is_settled
      and is_completed
      and planned.waiting.is_empty()
      and held.is_empty()
      and logs.unsure.is_empty()
  }
}

spec fn is_rest_of_log(name: Str, later: RestOfLog, now: Moment) -> Bool {
  any Ledger.follow_log(_, followed, log, until, _) returned _ {
    followed == name
      and later.readings == later_than(log, until)
      and later.happened_until == yaw_log.happened_until(log, now)
  }
}

pub data CannotInspect { name: Text, reason: Text }

pub fn inspect(folder: Path, name: Str, twist: GivenTwist, now: Moment) {
  inspection = record_inspection(folder, name, twist, now)

  // It's saved by now, so losing this line mustn't look like a refusal.
  output.print(report.inspected(name, inspection))
}

fn record_inspection(folder: Path, name: Str, twist: GivenTwist, now: Moment) -> Inspection {
  // It saves one record, which is this turbine's, and has the twist that was seen at this time.
  claim records.save.calls.size <= 1 and if succeeds { records.save returned _ }
  claim before records.save(_, saving, saved) {
    saving == name
      and saved.twist == twist
      and saved.inspections.last() is some(last)
      and last.time == now
      and last.twist_seen == twist
  }

  // That's the record which was loaded, with no maneuver under way and nothing later than this
  // time. Its log is counted up to this time, and it gains the one inspection.
  claim before records.save(_, _, saved) {
    any load_one_checked(_, listed) returned loaded {
      listed.name == name
        and loaded.under_way is none
        and is_over_by(loaded, now)
        and saved.history == loaded.history
        and saved.inspections.size == loaded.inspections.size + 1
        and saved.inspections[..loaded.inspections.size] == loaded.inspections
    }
  }

  claim before records.save(_, _, saved) {
    any load_one_checked(_, _) returned loaded {
      any inputs.read_yaw_log(_, logged) returned rows {
        any inputs.read_farm(_) returned settings {
          logged == name
            and is_counted_to_inspection(
              saved,
              counted(count_of(loaded), loaded.history, up_to(rows, now), settings.gap_limit()),
            )
        }
      }
    }
  }

  // Its time is within 7 days of the real clock, or of a row in this turbine's log.
  claim before records.save(_, _, _) {
    (any Clock.now() returned clock { now - clock <= 7 * 24h })
      or any inputs.read_yaw_log(_, logged) returned rows {
        logged == name and any row in rows { now - row.time <= 7 * 24h }
      }
  }

  // Once its log has been read, only being further ahead than that keeps it from being saved.
  claim after inputs.read_yaw_log(_, _) returned rows {
    records.save called
      or ((any Clock.now() returned clock { now - clock > 7 * 24h })
        and every row in rows { now - row.time > 7 * 24h })
  }

  farm = inputs.read_farm(folder)
  listing = farm.turbines.first_where(each => each.name == name)
    else fail CannotInspect { name, reason: "it isn't listed in {folder}/farm.json" }
  _lock = lock_to_change(folder, [records_folder(folder)])
  var record = load_one_checked(folder, listing)
  if record.under_way is not none {
    fail CannotInspect { name, reason: "it has an unconfirmed maneuver, which a run has to end" }
  }

  earliest = record.own_time(now)
  if earliest > now {
    reason =
      "its record goes on past that time. The earliest allowed is {report.timestamp(earliest)}"
    fail CannotInspect { name, reason }
  }

  log = inputs.read_yaw_log(folder, name)

  if now - yaw_log.happened_until(log, Clock.now()) > 24h * max_days_ahead {
    reason = "{report.timestamp(now)} is too far ahead: more than {max_days_ahead} days after both the clock and its log"
    fail CannotInspect { name, reason }
  }

  record.follow_log(log.filter(reading => reading.time <= now), farm.gap_limit())
  inspection = record.inspect(now, twist)
  with Saves = state_files.new_limit() { records.save(records_folder(folder), name, record) }
  inspection
}

spec fn is_counted_to_inspection(record: Turbine, count: Count) -> Bool {
  record.last_reading == count.last and record.inspections.last()?.twist_before == count.twist
}

pub fn history(folder: Path) {
  farm = inputs.read_farm(folder)
  io.write_stdout(report.history(between_runs(folder, farm, () => load(folder, farm))))
}

// What the logs show at the farm's time, beyond the twists.
data Followed {
  unsure: Set<Text>,  // in the farm's order
  later: Map<Text, RestOfLog>,
}

// Counts the logs up to the farm's time. With `keeps_later`, returns the later readings of each
// turbine that then needs a maneuver.
fn follow_logs(
  folder: Path,
  farm: Farm,
  edit ledger: Ledger,
  now: Moment,
  keeps_later: Bool,
) -> Followed {
  // Each turbine is counted from its own log, and none is left out.
  claim before Ledger.follow_log(_, name, log, until, max_gap) {
    until == (old ledger).farm_time(now)
      and max_gap == farm.gap_limit()
      and last inputs.read_yaw_log(_, logged) returned rows
      and logged == name
      and rows == log
  }

  claim if succeeds {
    every listing in farm.turbines { Ledger.follow_log(name: listing.name) returned _ }
  }

  claim if succeeds {
    every name, later in result.later { is_rest_of_log(name, later, now) }
  }

  // Each is judged once its log is counted, at the farm's time or as much of it as has happened.
  claim before Ledger.is_unsure(_, name, time, max_gap) {
    last Ledger.follow_log(_, followed, log, until, _) returned _
      and followed == name
      and time == min(until, yaw_log.happened_until(log, now))
      and max_gap == farm.gap_limit()
  }

  claim if succeeds {
    every listing in farm.turbines { Ledger.is_unsure(name: listing.name) returned _ }
  }

  claim if succeeds {
    every name: Text {
      result.unsure.has(name) == (Ledger.is_unsure(name: name) returned true)
    }
  }

  until = ledger.farm_time(now)
  var logs = Followed { unsure: Set(), later: Map() }
  for listing in farm.turbines {
    log = inputs.read_yaw_log(folder, listing.name)
    ledger.add_if_new(listing.name, listing.starting_twist)
    twist = ledger.follow_log(listing.name, log, until, farm.gap_limit())
    happened_until = yaw_log.happened_until(log, now)
    if ledger.is_unsure(listing.name, min(until, happened_until), farm.gap_limit()) {
      logs.unsure.add(listing.name)
    } else if keeps_later and is_due(twist, farm.limit_for(listing)) {
      var later = log.filter(reading => reading.time > until)
      later.shrink_to_fit()  // It's held for the whole run.
      logs.later[listing.name] = RestOfLog { readings: later, happened_until }
    }
  }

  logs
}

fn make_plan(folder: Path, farm: Farm, ledger: Ledger, unsure: Set<Text>, now: Moment) -> Plan {
  claim if succeeds {
    any inputs.read_forecast(_) returned forecast {
      every wave in result.waves { is_safe(wave.period, farm, forecast) }
    }
  }

  // The waves only use the slots that unconfirmed maneuvers have left, one wave at a time.
  claim if succeeds {
    every wave in result.waves { wave.turbines.size + ledger.slots.size <= ledger.cap }
  }

  claim if succeeds { are_one_at_a_time(result.waves) }

  // Each maneuver has its turbine's limit, to check at its start.
  claim if succeeds {
    every wave in result.waves {
      every due in wave.turbines { is_limit_of(due.turbine, due.limit, farm) }
    }
  }

  // It's the planner's own plan, from the free slots, the recorded twists and the farm's time.
  claim if succeeds {
    any planner.plan(_, _, _, _, _, _) returned made { identical(made, result) }
  }

  claim before planner.plan(settings, forecast, offered, free_slots, from, to) {
    identical(settings, farm)
      and (any inputs.read_forecast(_) returned given { identical(given, forecast) })
      and (every each in offered { each.twist == ledger.turbines[each.turbine].twist })
      and free_slots == max(ledger.cap - ledger.slots.size, 0)
      and from == ledger.farm_time(now)
      and to == now + 7 * 24h
  }

  // No wave goes back over the time that the clock or a record has passed.
  claim if succeeds {
    every wave in result.waves {
      now <= wave.period.start
        and every _, record in ledger.turbines { is_over_by(record, wave.period.start) }
    }
  }

  // However far ahead the forecast or the farm's time is, no maneuver ends over 7 days from now.
  claim if succeeds {
    every wave in result.waves { wave.period.end - now <= 7 * 24h }
  }

  // A turbine is in the plan once if it's on the farm, is due, and isn't unsure, out already or
  // held back by a fault. Else it isn't.
  claim if succeeds {
    every name: Text {
      queue(result).count(each => each.turbine == name)
        == if needs_maneuver(name, farm, ledger, unsure, now) { 1 } else { 0 }
    }
  }

  candidates = farm.turbines
    .filter(listing => {
      not ledger.slots.has(listing.name)
        and not unsure.has(listing.name)
        and ledger.turbines[listing.name].held_until(now) is none
    })
    .map(listing => Candidate {
      turbine: listing.name,
      twist: ledger.turbines[listing.name].twist,
      limit: farm.limit_for(listing),
    })

  earliest = ledger.farm_time(now)
  latest = now + 24h * max_days_ahead
  planned = planner.plan(
    farm,
    inputs.read_forecast(folder),
    candidates,
    ledger.free_slots(),
    earliest,
    latest,
  )

  prove every wave in planned.waves {
    every due in wave.turbines { is_limit_of(due.turbine, due.limit, farm) }
  } by {
    prove every each in candidates { is_limit_of(each.turbine, each.limit, farm) }

    // The planner only reorders the candidates, so each keeps the limit that it came with.
    prove every each in queue(planned) { candidates.has(each) }
    prove queue(planned).has(due)
  }

  // The plan has the candidates that are due, and no two candidates have the same name.
  prove every name: Text {
    queue(planned).count(each => each.turbine == name)
      == if needs_maneuver(name, farm, ledger, unsure, now) { 1 } else { 0 }
  } by {
    spec due = candidates.filter(each => each.twist.abs() >= each.limit)
    prove every j in 0..candidates.size {
      every i in 0..j { candidates[i].turbine != candidates[j].turbine }
    }

    is_named_once(candidates, name)
    prove due.any(each => each.turbine == name) == needs_maneuver(name, farm, ledger, unsure, now)
  }

  planned
}

// Returns the turbines that would be in the plan but for a yaw fault, in the farm's order.
fn held_by_faults(farm: Farm, ledger: Ledger, unsure: Set<Text>, now: Moment) -> List<Held> {
  farm.turbines.filter_map(listing => {
    record = ledger.turbines[listing.name]
    if unsure.has(listing.name) or not is_due(record.twist, farm.limit_for(listing)) { return none }
    Held { turbine: listing.name, twist: record.twist, until: try record.held_until(now) }
  })
}

proof fn is_named_once(candidates: [Candidate], name: Str) {
  require every j in 0..candidates.size {
    every i in 0..j { candidates[i].turbine != candidates[j].turbine }
  }

  claim candidates
      .filter(each => each.twist.abs() >= each.limit)
      .count(each => each.turbine == name)
    <= 1
}

// The period is as long as a maneuver takes, and all of it is forecast to be calm.
pub spec fn is_safe(period: Period, farm: Farm, forecast: Forecast) -> Bool {
  period.end - period.start == farm.maneuver_time()
    and is_calm(period, forecast, farm.wind_threshold)
}

spec fn needs_maneuver(
  name: Str,
  farm: Farm,
  ledger: Ledger,
  unsure: Set<Text>,
  now: Moment,
) -> Bool {
  record = ledger.turbines.get(name) else return false
  farm.turbines.any(
    listing => listing.name == name and record.twist.abs() >= farm.limit_for(listing)
  )
    and not ledger.slots.has(name)
    and not unsure.has(name)
    and not is_held_back(record, now)
}
