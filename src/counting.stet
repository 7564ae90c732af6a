// How a yaw log should be counted, written plainly for claims to use. None of this runs.
import ./maneuver { Entry, turned_clockwise }
import ./turbine { Reading }

// A cable's twist, the reading that it's counted up to, and when it was last inspected.
pub spec data Count { twist: Int, last: Reading?, inspected: Moment? }

// Where these readings leave a count, for a turbine that has made these maneuvers.
pub spec fn counted(
  start: Count,
  history: [Entry],
  readings: [Reading],
  max_gap: Duration?,
) -> Count {
  reading = readings.last() else return start
  count = counted(start, history, readings[..readings.size - 1], max_gap)
  if is_gap(count, history, reading.time, max_gap) {
    count
  } else {
    count_one(count, history, reading)
  }
}

spec fn count_one(count: Count, history: [Entry], reading: Reading) -> Count {
  if is_ignored(count, history, reading) { return count }
  last = measured_from(count) else return Count { ..count, last: reading }
  step = reading.heading - last.heading - turned_between(history, last.time, reading.time)
  Count { ..count, twist: count.twist + short_way(step, count.twist), last: reading }
}

// The reading that the next is measured from. After an inspection, there's none until a reading at
// that time or later.
pub spec fn measured_from(count: Count) -> Reading? {
  last = count.last else return none
  if count.inspected is some(time) and last.time < time { none } else { last }
}

// The log is already counted as far as this reading, or else it was taken before an inspection or
// during a maneuver.
pub spec fn is_ignored(count: Count, history: [Entry], reading: Reading) -> Bool {
  (count.last is some(last) and reading.time <= last.time)
    or (count.inspected is some(time) and reading.time < time)
    or any entry in history { entry.order.period.start < reading.time < entry.stopped_at }
}

// By this time, the turbine has been silent for longer than `max_gap`.
pub spec fn is_gap(count: Count, history: [Entry], time: Moment, max_gap: Duration?) -> Bool {
  limit = max_gap else return false
  since = (measured_from(count)?.time else count.inspected) else return false
  silent_between(history, since, time) > limit
}

// The farm has a `max_gap`, and by this time there's a gap or there's nothing to count from.
pub spec fn is_in_doubt(count: Count, history: [Entry], time: Moment, max_gap: Duration?) -> Bool {
  is_gap(count, history, time, max_gap)
    or (max_gap is not none and count.last is none and count.inspected is none)
}

// The time from `from` to `to` that's after the last maneuver, and so on for the time before it.
pub spec fn silent_between(history: [Entry], from: Moment, to: Moment) -> Duration {
  claim result >= 0s and if to <= from { result == 0s }

  entry = history.last() else return max(to - from, 0s)
  max(to - max(from, entry.stopped_at), 0s)
    + silent_between(history[..history.size - 1], from, min(to, entry.order.period.start))
}

// The clockwise movement of the maneuvers that ended after `from`, and by `to`.
pub spec fn turned_between(history: [Entry], from: Moment, to: Moment) -> Int {
  history.sum(entry => if from < entry.stopped_at <= to { turned_clockwise(entry) } else { 0 })
}

// The smallest turn that changes a heading by `step`. Half a turn goes the way that adds twist.
pub spec fn short_way(step: Int, twist: Int) -> Int {
  turn = (step + 180).floor_mod(360) - 180
  if turn == -180 and twist >= 0 { 180 } else { turn }
}

// Counting a log in two pieces is the same as counting it at once.
pub proof fn pieces_add_up(
  start: Count,
  history: [Entry],
  first: [Reading],
  rest: [Reading],
  max_gap: Duration?,
) {
  claim counted(counted(start, history, first, max_gap), history, rest, max_gap)
    == counted(start, history, first + rest, max_gap)
}

// A run counts a log up to the farm's time, and the later rows up to a maneuver's start. That's the
// same as counting the whole log up to that start.
pub proof fn two_passes_miss_nothing(
  start: Count,
  history: [Entry],
  log: [Reading],
  now: Moment,
  then: Moment,
  max_gap: Duration?,
) {
  require is_in_order(log), now <= then

  spec first_pass = counted(start, history, up_to(log, now), max_gap)
  claim counted(first_pass, history, up_to(later_than(log, now), then), max_gap)
    == counted(start, history, up_to(log, then), max_gap)

  splits_in_two(log, now, then)
  pieces_add_up(start, history, up_to(log, now), up_to(later_than(log, now), then), max_gap)
}

pub spec fn is_in_order(log: [Reading]) -> Bool {
  every later in 0..log.size {
    every earlier in 0..later { log[earlier].time < log[later].time }
  }
}

pub spec fn up_to(log: [Reading], time: Moment) -> [Reading] {
  log.filter(reading => reading.time <= time)
}

pub spec fn later_than(log: [Reading], time: Moment) -> [Reading] {
  log.filter(reading => reading.time > time)
}

proof fn splits_in_two(log: [Reading], now: Moment, then: Moment) {
  require is_in_order(log), now <= then
  claim up_to(log, now) + up_to(later_than(log, now), then) == up_to(log, then)

  reading = log.last() else return
  earlier = log[..log.size - 1]
  splits_in_two(earlier, now, then)
  prove log == earlier + [reading]
  prove if reading.time <= now { later_than(earlier, now).is_empty() }
}

// Rows that have been read once change nothing when they're read again, in any order, and whatever
// has been counted or turned since. `later` is any count that has got at least as far.
pub proof fn rereading_changes_nothing(
  start: Count,
  history: [Entry],
  log: [Reading],
  later: Count,
  new_maneuvers: [Entry],
  again: [Reading],
  max_gap: Duration?,
) {
  require is_as_far(later, counted(start, history, log, none))
  require every reading in again { log.has(reading) }
  claim counted(later, history + new_maneuvers, again, max_gap) == later

  all_are_ignored_after(start, history, log)
}

pub spec fn is_as_far(later: Count, earlier: Count) -> Bool {
  (if earlier.last is some(reached) { later.last is some(last) and last.time >= reached.time })
    and if earlier.inspected is some(seen) { later.inspected is some(time) and time >= seen }
}

proof fn all_are_ignored_after(start: Count, history: [Entry], log: [Reading]) {
  claim every reading in log {
    is_ignored(counted(start, history, log, none), history, reading)
  }
}

// After an inspection, the twist is that of a new turbine which starts from the twist that was
// seen, and has only the readings and maneuvers since. Of the old count, at most a reading from
// that very moment is left.
pub proof fn inspection_starts_afresh(
  last: Reading?,
  earlier: [Entry],
  time: Moment,
  seen: Int,
  since: [Entry],
  log: [Reading],
) {
  require every entry in earlier { entry.stopped_at <= time }

  spec inspected = Count { twist: seen, last, inspected: time }
  spec fresh = Count { twist: seen, last: measured_from(inspected), inspected: none }
  spec end = counted(inspected, earlier + since, log, none)
  spec fresh_end = counted(fresh, since, log.filter(reading => reading.time >= time), none)
  claim end.twist == fresh_end.twist and measured_from(end) == fresh_end.last
  claim end.inspected == time and fresh_end.inspected is none

  reading = log.last() else return
  before = log[..log.size - 1]
  inspection_starts_afresh(last, earlier, time, seen, since, before)
  if measured_from(counted(inspected, earlier + since, before, none)) is some(from) {
    prove turned_between(earlier, from.time, reading.time) == 0
    prove turned_between(earlier + since, from.time, reading.time)
      == turned_between(since, from.time, reading.time)
  }
}

// Say that `cable` is the true twist at each time, and that the nacelle faces `center` when that's
// 0. If the log is true and frequent enough, then counting it adds just what the cable really
// moved, less the maneuvers, whose movement was recorded as they ended.
pub proof fn count_is_true(
  start: Count,
  history: [Entry],
  log: [Reading],
  cable: fn(Moment) -> Int,
  center: Int,
) {
  require is_true_log(used_readings(start, history, log), history, cable, center)

  spec used = used_readings(start, history, log)
  spec end = counted(start, history, log, none)
  claim measured_from(end) == used.last()
  claim if used.first() is some(first) and used.last() is some(last) {
    end.twist - start.twist
      == cable(last.time) - cable(first.time) - turned_between(history, first.time, last.time)
  } else {
    end.twist == start.twist
  }

  reading = log.last() else return
  earlier = log[..log.size - 1]
  spec before = used_readings(start, history, earlier)
  count_is_true(start, history, earlier, cable, center)
  if not is_ignored(start, history, reading)
      and before.first() is some(first)
      and before.last() is some(last) {
    prove used[before.size - 1] == last and used[before.size] == reading
    prove last.time < reading.time
    turns_add_up(history, first.time, last.time, reading.time)
    spec drift =
      cable(reading.time) - cable(last.time) - turned_between(history, last.time, reading.time)
    prove -180 < drift < 180
    prove short_way(
      reading.heading - last.heading - turned_between(history, last.time, reading.time),
      counted(start, history, earlier, none).twist,
    ) == drift
  }
}

// The reading that the count is measured from, and then those that aren't ignored.
pub spec fn used_readings(start: Count, history: [Entry], log: [Reading]) -> [Reading] {
  fresh = log.filter(reading => not is_ignored(start, history, reading))
  if measured_from(start) is some(last) { [last] + fresh } else { fresh }
}

// The readings are in order and show where the nacelle really faced. Maneuvers aside, it turned
// less than 180° between one and the next.
pub spec fn is_true_log(
  log: [Reading],
  history: [Entry],
  cable: fn(Moment) -> Int,
  center: Int,
) -> Bool {
  (every reading in log {
    reading.heading == (center + cable(reading.time)).floor_mod(360)
  })
    and every i in 1..log.size {
      from = log[i - 1].time
      to = log[i].time
      from < to and (cable(to) - cable(from) - turned_between(history, from, to)).abs() < 180
    }
}

proof fn turns_add_up(history: [Entry], a: Moment, b: Moment, c: Moment) {
  require a <= b <= c
  claim turned_between(history, a, b) + turned_between(history, b, c)
    == turned_between(history, a, c)
}
