// Counts all of a farm's yaw logs into its ledger.
import ./counting { later_than }
import ./farm { Farm, is_due }
import ./inputs
import ./ledger { Ledger }
import ./turbine { Doubt, Reading }
import ./yaw_log

// What a turbine's log has past the farm's time.
pub data RestOfLog {
  readings: List<Reading>,
  happened_until: Moment,  // The log isn't silent in any later time.
}

// What the logs show at the farm's time, beyond the twists.
pub data Followed {
  unsure: Map<Text, Doubt>,  // in the farm's order
  later: Map<Text, RestOfLog>,
}

// Counts the logs up to the farm's time. With `keeps_later`, returns the later readings of each
// turbine that then needs a maneuver.
pub fn follow_logs(
  folder: Path,
  farm: Farm,
  edit ledger: Ledger,
  now: Moment,
  keeps_later: Bool,
) -> Followed {
  // Each turbine is counted from its own log, and none is left out.
  claim before Ledger.follow_log(_, name, log, until, max_gap) {
    until == (old ledger).farm_time(now)
      and max_gap == farm.gap_limit()
      and last inputs.read_yaw_log(_, logged) returned rows
      and logged == name
      and rows == log
  }

  claim if succeeds {
    every listing in farm.turbines { Ledger.follow_log(name: listing.name) returned _ }
  }

  claim if succeeds {
    every name, later in result.later { is_rest_of_log(name, later, now) }
  }

  // Each is judged once its log is counted, at the farm's time or as much of it as has happened.
  claim before Ledger.why_unsure(_, name, time, max_gap) {
    last Ledger.follow_log(_, followed, log, until, _) returned _
      and followed == name
      and time == min(until, yaw_log.happened_until(log, now))
      and max_gap == farm.gap_limit()
  }

  claim if succeeds {
    every listing in farm.turbines { Ledger.why_unsure(name: listing.name) returned _ }
  }

  claim if succeeds {
    every name: Text {
      result.unsure.has(name) == (Ledger.why_unsure(name: name) returned some(_))
    }
  }

  until = ledger.farm_time(now)
  var logs = Followed { unsure: Map(), later: Map() }
  for listing in farm.turbines {
    log = inputs.read_yaw_log(folder, listing.name)
    ledger.add_if_new(listing.name, listing.starting_twist)
    twist = ledger.follow_log(listing.name, log, until, farm.gap_limit())
    happened_until = yaw_log.happened_until(log, now)
    if ledger.why_unsure(listing.name, min(until, happened_until), farm.gap_limit())
        is some(doubt) {
      logs.unsure[listing.name] = doubt
    } else if keeps_later and is_due(twist, farm.limit_for(listing)) {
      var later = log.filter(reading => reading.time > until)
      later.shrink_to_fit()  // It's held for the whole run.
      logs.later[listing.name] = RestOfLog { readings: later, happened_until }
    }
  }

  logs
}

pub spec fn is_rest_of_log(name: Str, later: RestOfLog, now: Moment) -> Bool {
  any Ledger.follow_log(_, followed, log, until, _) returned _ {
    followed == name
      and later.readings == later_than(log, until)
      and later.happened_until == yaw_log.happened_until(log, now)
  }
}
