// What each command does with a farm's folder. Only `run` and `inspect` change anything, and only
// in state/.
import io
import tasks
import ./controllers { Controllers }
import ./counting { Count, counted, up_to }
import ./farm { GivenTwist }
import ./farm_logs { follow_logs, is_rest_of_log }
import ./farm_plan { make_plan, max_days_ahead }
import ./inputs
import ./output
import ./planner { are_one_at_a_time }
import ./records
import ./report
import ./runner { Books, Runner }
import ./simulator { Simulator }
import ./state_files { Saves }
import ./state_folder {
  between_runs, controllers_folder, load, load_checked, load_one_checked, lock_to_change,
  records_folder,
}
import ./turbine { Inspection, Turbine, count_of, is_over_by }
import ./yaw_log

pub fn status(folder: Path, now: Moment) {
  farm = inputs.read_farm(folder)
  var ledger = between_runs(folder, farm, () => load_checked(folder, farm))
  logs = follow_logs(folder, farm, edit ledger, now, keeps_later: false)
  io.write_stdout(report.status(farm, ledger, logs.unsure))
}

// Returns whether no turbine is left out.
pub fn plan(folder: Path, now: Moment) -> Bool {
  farm = inputs.read_farm(folder)
  var ledger = between_runs(folder, farm, () => load_checked(folder, farm))
  logs = follow_logs(folder, farm, edit ledger, now, keeps_later: false)
  planned = make_plan(folder, farm, ledger, logs.unsure, now)
  io.write_stdout(report.plan(farm, planned))
  planned.left_out.is_empty()
}

// Returns whether no turbine was left out, and each that needed its maneuver completed it.
pub fn run(folder: Path, now: Moment, pace: Duration) -> Bool {
  // The runner is given the farm's own settings, and waves that keep within its cap.
  claim before Runner.run(_, settings, waves, _) {
    (any inputs.read_farm(_) returned farm { identical(farm, settings) })
      and (any make_plan(_, _, _, _, _) returned planned { planned.waves == waves })
      and are_one_at_a_time(waves)
      and every wave in waves { wave.turbines.size <= settings.outage_cap }
  }

  claim if succeeds { Runner.run.calls.size == 1 }

  // It plays nothing that would take the farm's time more than 7 days ahead.
  claim before Runner.run(_, _, waves, _) {
    every wave in waves { wave.period.end - now <= 7 * 24h }
  }

  // The plan is made as of now, and takes as unsure just the turbines that were found to be.
  claim before make_plan(_, _, _, unsure, time) {
    last follow_logs(_, _, _, _, _) returned logs and identical(logs.unsure, unsure) and time == now
  }

  // Its readings for a turbine are just those of that turbine's log which were too new to count.
  claim before Runner.run(_, _, _, logs) {
    every name, later in logs { is_rest_of_log(name, later, now) }
  }

  // No other way of printing may hold up the maneuvers.
  claim never uses Console.print except [output.print]

  farm = inputs.read_farm(folder)
  conditions = inputs.read_conditions(folder, farm)
  simulator = Simulator { farm, conditions, folder: controllers_folder(folder) }
  runner = Runner { folder: records_folder(folder), pace }
  _lock = lock_to_change(folder, [simulator.folder, runner.folder])
  with Saves = state_files.new_limit(), Controllers = simulator {
    // This comes first, so that the plan starts from the true positions.
    is_settled = with Books = load(folder, farm) { runner.settle() }

    var ledger = load_checked(folder, farm)
    logs = follow_logs(folder, farm, edit ledger, now, keeps_later: true)
    var planned = make_plan(folder, farm, ledger, logs.unsure, now)
    tasks.map(farm.turbines, listing => {
      records.save(runner.folder, listing.name, ledger.record(listing.name))
    })

    for wave in planned.waves {
      tasks.map(wave.turbines, due => simulator.set_up(due.turbine))
    }

    is_completed = with Books = ledger { runner.run(farm, planned.waves, logs.later) }

    // Settling has already named each maneuver that stays unconfirmed.
    planned.left_out.retain(each => each.reason is not :unconfirmed)
    output.print(report.last_lines(planned))
    is_settled and is_completed and planned.left_out.is_empty()
  }
}

pub data CannotInspect { name: Text, reason: Text }

pub fn inspect(folder: Path, name: Str, twist: GivenTwist, now: Moment) {
  inspection = record_inspection(folder, name, twist, now)

  // It's saved by now, so losing this line mustn't look like a refusal.
  output.print(report.inspected(name, inspection))
}

fn record_inspection(folder: Path, name: Str, twist: GivenTwist, now: Moment) -> Inspection {
  // It saves one record, which is this turbine's, and has the twist that was seen at this time.
  claim records.save.calls.size <= 1 and if succeeds { records.save returned _ }
  claim before records.save(_, saving, saved) {
    saving == name
      and saved.twist == twist
      and saved.inspections.last() is some(last)
      and last.time == now
      and last.twist_seen == twist
  }

  // That's the record which was loaded, with no maneuver under way and nothing later than this
  // time. Its log is counted up to this time, and it gains the one inspection.
  claim before records.save(_, _, saved) {
    any load_one_checked(_, listed) returned loaded {
      listed.name == name
        and loaded.under_way is none
        and is_over_by(loaded, now)
        and saved.history == loaded.history
        and saved.inspections.size == loaded.inspections.size + 1
        and saved.inspections[..loaded.inspections.size] == loaded.inspections
    }
  }

  claim before records.save(_, _, saved) {
    any load_one_checked(_, _) returned loaded {
      any inputs.read_yaw_log(_, logged) returned rows {
        any inputs.read_farm(_) returned settings {
          logged == name
            and is_counted_to_inspection(
              saved,
              counted(count_of(loaded), loaded.history, up_to(rows, now), settings.gap_limit()),
            )
        }
      }
    }
  }

  // Its time is within 7 days of the real clock, or of a row in this turbine's log.
  claim before records.save(_, _, _) {
    (any Clock.now() returned clock { now - clock <= 7 * 24h })
      or any inputs.read_yaw_log(_, logged) returned rows {
        logged == name and any row in rows { now - row.time <= 7 * 24h }
      }
  }

  // Once its log has been read, only being further ahead than that keeps it from being saved.
  claim after inputs.read_yaw_log(_, _) returned rows {
    records.save called
      or ((any Clock.now() returned clock { now - clock > 7 * 24h })
        and every row in rows { now - row.time > 7 * 24h })
  }

  farm = inputs.read_farm(folder)
  listing = farm.turbines.first_where(each => each.name == name)
    else fail CannotInspect { name, reason: "it isn't listed in {folder}/farm.json" }
  _lock = lock_to_change(folder, [records_folder(folder)])
  var record = load_one_checked(folder, listing)
  if record.under_way is not none {
    fail CannotInspect { name, reason: "it has an unconfirmed maneuver, which a run has to end" }
  }

  earliest = record.own_time(now)
  if earliest > now {
    reason =
      "its record goes on past that time. The earliest allowed is {report.timestamp(earliest)}"
    fail CannotInspect { name, reason }
  }

  log = inputs.read_yaw_log(folder, name)

  if now - yaw_log.happened_until(log, Clock.now()) > 24h * max_days_ahead {
    reason = "{report.timestamp(now)} is too far ahead: more than {max_days_ahead} days after both the clock and its log"
    fail CannotInspect { name, reason }
  }

  record.follow_log(log.filter(reading => reading.time <= now), farm.gap_limit())
  inspection = record.inspect(now, twist)
  with Saves = state_files.new_limit() { records.save(records_folder(folder), name, record) }
  inspection
}

spec fn is_counted_to_inspection(record: Turbine, count: Count) -> Bool {
  record.last_reading == count.last and record.inspections.last()?.twist_before == count.twist
}

pub fn history(folder: Path) {
  farm = inputs.read_farm(folder)
  io.write_stdout(report.history(between_runs(folder, farm, () => load(folder, farm))))
}
