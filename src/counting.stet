// How a yaw log should be counted, written plainly for claims to use. None of this runs.
import ./maneuver { Entry }
import ./turbine { Reading }

// A cable's twist, and the reading that it's counted up to.
pub spec data Count { twist: Int, last: Reading? }

// Where these readings leave a count, for a turbine that has made these maneuvers.
pub spec fn counted(start: Count, history: [Entry], readings: [Reading]) -> Count {
  reading = readings.last() else return start
  count_one(counted(start, history, readings[..readings.size - 1]), history, reading)
}

spec fn count_one(count: Count, history: [Entry], reading: Reading) -> Count {
  if is_ignored(count, history, reading) { return count }
  last = count.last else return Count { twist: count.twist, last: reading }
  step = reading.heading - last.heading - turned_between(history, last.time, reading.time)
  Count { twist: count.twist + short_way(step, count.twist), last: reading }
}

// The log is already counted as far as this reading, or else it was taken during a maneuver.
pub spec fn is_ignored(count: Count, history: [Entry], reading: Reading) -> Bool {
  (count.last is some(last) and reading.time <= last.time)
    or any entry in history { entry.order.period.start < reading.time < entry.stopped_at }
}

// The clockwise movement of the maneuvers that ended after `from`, and by `to`.
pub spec fn turned_between(history: [Entry], from: Moment, to: Moment) -> Int {
  history.sum(entry => if from < entry.stopped_at <= to { turned_clockwise(entry) } else { 0 })
}

pub spec fn turned_clockwise(entry: Entry) -> Int {
  if entry.order.direction is :clockwise { entry.turned } else { -entry.turned }
}

// The smallest turn that changes a heading by `step`. Half a turn goes the way that adds twist.
pub spec fn short_way(step: Int, twist: Int) -> Int {
  turn = (step + 180).floor_mod(360) - 180
  if turn == -180 and twist >= 0 { 180 } else { turn }
}
