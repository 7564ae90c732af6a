// Decides which turbines untwist, and when.
import ./farm { Angle, Farm, WindSpeed, is_due }
import ./forecast { Forecast }
import ./maneuver { Period }

pub data Candidate { turbine: Text, twist: Int, limit: Angle }

// Maneuvers that run at the same time. Each takes as long as any other.
pub data Wave { period: Period, turbines: List<Candidate> }

pub data Plan {
  waves: List<Wave>,
  waiting: List<Candidate>,  // These are due, but there's no calm time or no slot for them.
  is_cut_short: Bool,        // The forecast goes on past the time that was planned for.
}

// Plans a maneuver for each candidate that's due, the most twisted first, from `earliest` to
// `latest`.
pub fn plan(
  farm: Farm,
  forecast: Forecast,
  candidates: [Candidate],
  free_slots: Size,
  earliest: Moment,
  latest: Moment,
) -> Plan {
  claim every wave in result.waves {
    earliest <= wave.period.start and wave.period.end - wave.period.start == farm.maneuver_time()
  }

  claim every wave in result.waves { wave.period.end <= latest }
  claim every wave in result.waves { is_whole_minute(wave.period.start) }

  // No maneuver touches an hour whose wind is at the threshold or above it, or one that the
  // forecast leaves out.
  claim every wave in result.waves { is_calm(wave.period, forecast, farm.wind_threshold) }

  // No wave needs more slots than are free, and each is over before any later one begins.
  claim every wave in result.waves { wave.turbines.size <= free_slots }
  claim are_one_at_a_time(result.waves)

  // Each candidate that's due is in exactly one wave or is waiting, and no other is in the plan.
  claim is_permutation(queue(result), candidates.filter(each => each.twist.abs() >= each.limit))
  claim every later in 0..queue(result).size {
    every earlier in 0..later {
      queue(result)[earlier].twist.abs() >= queue(result)[later].twist.abs()
    }
  }

  // No wave is empty, and a slot is only left unused if nobody is left to use it.
  claim every i, wave in result.waves {
    wave.turbines.size > 0
      and (wave.turbines.size == free_slots
        or (i == result.waves.size - 1 and result.waiting.is_empty()))
  }

  // No calm time is passed over. If a maneuver could start at some time, then either a wave is
  // under way by then, or everyone has already had a turn.
  claim every time: Moment {
    if free_slots > 0
        and time >= earliest
        and time + farm.maneuver_time() <= latest
        and could_start(time, farm.maneuver_time(), forecast, farm.wind_threshold) {
      (any wave in result.waves { wave.period.start <= time < wave.period.end })
        or (result.waiting.is_empty() and every wave in result.waves { wave.period.end <= time })
    }
  }

  var due = candidates.filter(candidate => is_due(candidate.twist, candidate.limit))
  due.sort_by(candidate => -candidate.twist.abs())

  wanted = if free_slots == 0 { 0 } else { due.size.ceil_div(free_slots) }
  periods = calm_periods(forecast, farm.wind_threshold, earliest, farm.maneuver_time(), wanted)
  var waves = List<Wave>(), placed = 0
  for i, period in periods {
    invariant waves.size == i and every j in 0..i { waves[j].period == periods[j] }
    invariant placed == min(i * free_slots, due.size)
    invariant waves.flat_map(wave => wave.turbines) == due[..placed]
    invariant every j, wave in waves {
      wave.turbines.size > 0
        and (wave.turbines.size == free_slots or (j == i - 1 and placed == due.size))
    }

    if period.end > latest { break }
    next = min(placed + free_slots, due.size)
    waves.push(Wave { period, turbines: due[placed..next] })
    placed = next
  }

  is_cut_short = forecast.hours.last() is some(last) and last.end() > latest
  Plan { waves, waiting: due[placed..], is_cut_short }
}

pub spec fn are_one_at_a_time(waves: [Wave]) -> Bool {
  every later in 0..waves.size {
    every earlier in 0..later { waves[earlier].period.end <= waves[later].period.start }
  }
}

// Everyone in the plan, in the order that they go.
pub spec fn queue(planned: Plan) -> [Candidate] {
  planned.waves.flat_map(wave => wave.turbines) + planned.waiting
}

spec fn is_whole_minute(time: Moment) -> Bool { (time - Moment.epoch()) % 1m == 0s }

// Each moment of the period is in an hour that's forecast to be calm.
pub spec fn is_calm(period: Period, forecast: Forecast, threshold: F64) -> Bool {
  every time: Moment {
    if period.start <= time < period.end {
      any hour in forecast.hours {
        hour.start <= time < hour.start + 1h and hour.wind < threshold
      }
    }
  }
}

// It's a whole minute, and the forecast is calm for `length` from then on.
spec fn could_start(time: Moment, length: Duration, forecast: Forecast, threshold: F64) -> Bool {
  period = Period { start: time, end: time + length }
  is_whole_minute(time) and period.end - time == length and is_calm(period, forecast, threshold)
}

// One of the periods has this time in it, or all that were wanted are over by then.
spec fn is_used_or_spare(time: Moment, periods: [Period], wanted: Int) -> Bool {
  (any period in periods { period.start <= time < period.end })
    or (periods.size >= wanted and every period in periods { period.end <= time })
}

// Returns the first periods of this length that lie wholly in calm hours, up to `wanted` of them.
// An hour that the forecast leaves out isn't known to be calm.
fn calm_periods(
  forecast: Forecast,
  threshold: WindSpeed,
  earliest: Moment,
  length: Duration,
  wanted: Int,
) -> List<Period> {
  require length > 0s, length % 1m == 0s
  claim result.size <= max(wanted, 0)
  claim every period in result { is_whole_minute(period.start) }
  claim every period in result {
    earliest <= period.start and period.end - period.start == length
  }

  claim every period in result { is_calm(period, forecast, threshold) }
  claim every later in 0..result.size {
    every earlier in 0..later { result[earlier].end <= result[later].start }
  }

  claim every time: Moment {
    if time >= earliest and could_start(time, length, forecast, threshold) {
      is_used_or_spare(time, result, wanted)
    }
  }

  var periods = List<Period>(), start = earliest
  for i, hour in forecast.hours {
    invariant every period in periods { period.end <= start }
    invariant i == 0
      or is_calm(Period { start, end: forecast.hours[i - 1].end() }, forecast, threshold)

    invariant every time: Moment {
      if earliest <= time < start and could_start(time, length, forecast, threshold) {
        is_used_or_spare(time, periods, wanted)
      }
    }

    invariant i == 0 or periods.size >= wanted or length > forecast.hours[i - 1].end() - start

    follows_gap = i == 0 or forecast.hours[i - 1].end() < hour.start
    if follows_gap {
      // Any period that this passes over would run into the gap.
      prove every time: Moment {
        if start <= time < hour.start and periods.size < wanted {
          not could_start(time, length, forecast, threshold)
        }
      } by {
        spec missed = if i == 0 { time } else { max(time, forecast.hours[i - 1].end()) }
        prove not any other in forecast.hours { other.start <= missed < other.start + 1h }
      }

      start = max(start, hour.start)
    }

    if hour.wind >= threshold {
      // Any period that this passes over would run into this hour.
      prove every time: Moment {
        if start <= time < hour.end() and periods.size < wanted {
          not could_start(time, length, forecast, threshold)
        }
      } by {
        spec windy = max(time, hour.start)
        prove not any other in forecast.hours {
          other.start <= windy < other.start + 1h and other.wind < threshold
        }
      }

      start = max(start, hour.end())
      continue
    }

    start = start.round_up(1m)
    while periods.size < wanted and length <= hour.end() - start {
      periods.push(Period { start, end: start + length })
      start += length
    }
  }

  // Any later period would run past the end of the forecast.
  prove every time: Moment {
    if start <= time and periods.size < wanted {
      not could_start(time, length, forecast, threshold)
    }
  }

  periods
}
