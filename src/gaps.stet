// What follows from the way that counting.stet treats a gap. None of this runs.
import ./counting { Count, counted, is_gap, is_in_order, silent_between }
import ./maneuver { Entry }
import ./turbine { Reading }

// A silence is the time that passed, less the part of each maneuver that fell in it.
pub proof fn silence_leaves_out_maneuvers(history: [Entry], from: Moment, to: Moment) {
  require from <= to, follow_one_another(history)
  claim silent_between(history, from, to).micros()
    == (to - from).micros() - history.sum(entry => overlap(entry, from, to))
}

spec fn follow_one_another(history: [Entry]) -> Bool {
  every i, entry in history {
    entry.order.period.start <= entry.stopped_at
      and every earlier in history[..i] { earlier.stopped_at <= entry.order.period.start }
  }
}

spec fn overlap(entry: Entry, from: Moment, to: Moment) -> Int {
  max((min(entry.stopped_at, to) - max(entry.order.period.start, from)).micros(), 0)
}

proof fn silence_only_grows(history: [Entry], from: Moment, to: Moment, later: Moment) {
  require to <= later
  claim silent_between(history, from, to) <= silent_between(history, from, later)

  entry = history.last() else return
  start = entry.order.period.start
  silence_only_grows(history[..history.size - 1], from, min(to, start), min(later, start))
}

// Once there's a gap, no reading from then on is counted.
pub proof fn nothing_counts_after_a_gap(
  count: Count,
  history: [Entry],
  time: Moment,
  rest: [Reading],
  max_gap: Duration?,
) {
  require is_gap(count, history, time, max_gap), every reading in rest { reading.time >= time }
  claim counted(count, history, rest, max_gap) == count

  reading = rest.last() else return
  nothing_counts_after_a_gap(count, history, time, rest[..rest.size - 1], max_gap)
  gap_stays(count, history, time, reading.time, max_gap)
}

proof fn gap_stays(
  count: Count,
  history: [Entry],
  time: Moment,
  later: Moment,
  max_gap: Duration?,
) {
  require time <= later
  claim if is_gap(count, history, time, max_gap) { is_gap(count, history, later, max_gap) }

  if count.last is some(last) { silence_only_grows(history, last.time, time, later) }
  if count.inspected is some(seen) { silence_only_grows(history, seen, time, later) }
}

// No row is held back without the turbine being unsure. If it's sure at a time that all of these
// rows have reached, then its count is the one that it would have with no `max_gap`.
pub proof fn sure_count_misses_nothing(
  start: Count,
  history: [Entry],
  log: [Reading],
  time: Moment,
  max_gap: Duration?,
) {
  require is_in_order(log), every reading in log { reading.time <= time }
  require not is_gap(counted(start, history, log, max_gap), history, time, max_gap)
  claim counted(start, history, log, max_gap) == counted(start, history, log, none)

  reading = log.last() else return
  earlier = log[..log.size - 1]
  gap_stays(counted(start, history, earlier, max_gap), history, reading.time, time, max_gap)
  sure_count_misses_nothing(start, history, earlier, reading.time, max_gap)
}
