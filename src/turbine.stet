// What's on record for one turbine: how twisted its cables are, and how that came about.
import json { Json }
import ./counting {
  Count, counted, is_as_far, is_in_doubt, short_way, silent_between, turned_between,
}
import ./maneuver { Arc, Degrees, Direction, Entry, Order, Period, Stop, Turn }

// A compass bearing, in whole degrees.
pub type Heading = Int where 0 <= it < 360

pub data Reading { time: Moment, heading: Heading }

// Someone saw how twisted the cable was, and that replaced the twist on record.
pub data Inspection { time: Moment, twist_before: Degrees, twist_seen: Degrees }

// Why a turbine is unsure, and what would make it sure again.
pub table Doubt | remedy: Str {
  silent_log    | "its log or an inspection"
  lost_maneuver | "an inspection"
}

pub type Turbine {
  pub readonly twist: Degrees,
  pub readonly last_reading: Reading? = none,  // The log is counted up to here.
  pub readonly under_way: Order? = none,
  pub readonly history: List<Entry> = [],
  pub readonly inspections: List<Inspection> = [],
  // Its controller has lost a maneuver, and nobody has seen the cable since.
  pub readonly needs_inspection: Bool = false,
}
  // A maneuver that's under way leads toward center, and doesn't pass it.
  claim if @under_way is some(order) {
    if order.direction is :clockwise { @twist <= -order.degrees } else { @twist >= order.degrees }
  }
  claim every method { loses_no_maneuver(old self, self) }
  claim every method { loses_no_inspection(old self, self) }
  // Only an inspection makes up for a lost maneuver, and no other starts until then.
  claim every method {
    if old @needs_inspection and @inspections == old @inspections {
      @needs_inspection and (@under_way is none or @under_way == old @under_way)
    }
  }
  // The count never goes back. Only a newer reading, a maneuver's end or an inspection changes the
  // twist.
  claim every method { is_as_far(count_of(self), count_of(old self)) }
  claim every method {
    @twist == old @twist
      or not is_as_far(count_of(old self), count_of(self))
      or @history.size > (old @history).size
      or @inspections.size > (old @inspections).size
  }

// The history is only added to. A maneuver that was under way either still is, with the twist that
// it started from, or has gone into the history with the twist that remains.
pub spec fn loses_no_maneuver(before: Turbine, after: Turbine) -> Bool {
  ended = before.history.size
  if after.history.size < ended or after.history[..ended] != before.history { return false }
  order = before.under_way else return true
  if after.history.size == ended {
    return after.under_way == order and after.twist == before.twist
  }

  after.history[ended].order == order and maneuver.twist_after(after.history[ended]) == after.twist
}

spec fn loses_no_inspection(before: Turbine, after: Turbine) -> Bool {
  made = before.inspections.size
  after.inspections.size >= made and after.inspections[..made] == before.inspections
}

// No reading that this turbine has counted is later, and nor is its last inspection or its last
// maneuver's planned end.
pub spec fn is_over_by(record: Turbine, time: Moment) -> Bool {
  (if record.last_reading is some(reading) { reading.time <= time })
    and (if record.inspections.last() is some(inspection) { inspection.time <= time })
    and (if record.history.last() is some(entry) { entry.order.period.end <= time })
    and (if record.under_way is some(order) { order.period.end <= time })
}

// Its last maneuver turned 0° because of a yaw fault, and was planned to end after this time.
pub spec fn is_held_back(record: Turbine, time: Moment) -> Bool {
  last = record.history.last() else return false
  record.under_way is none
    and last.outcome == :abandoned(:fault)
    and last.turn()?.degrees == 0
    and time < last.order.period.end
}

pub spec fn count_of(record: Turbine) -> Count {
  Count {
    twist: record.twist,
    last: record.last_reading,
    inspected: record.inspections.last()?.time,
  }
}

pub Turbine is Json { is_saved = true }

pub fn Turbine.new(twist: Degrees) -> Turbine {
  claim result.twist == twist and result.last_reading is none
  claim result.under_way is none and result.history.is_empty() and result.inspections.is_empty()
  claim not result.needs_inspection

  Turbine { twist }
}

pub fn Turbine.maneuvers_started(self) -> Int {
  @history.size + (if @under_way is none { 0 } else { 1 })
}

// Returns `now`, or the latest time that this record has used if that's later.
pub fn Turbine.own_time(self, now: Moment) -> Moment {
  claim result >= now and is_over_by(self, result)
  claim every time: Moment {
    if time >= now and is_over_by(self, time) { result <= time }
  }

  var time = now
  if @known_at() is some(known) { time = max(time, known) }
  if @history.last() is some(entry) { time = max(time, entry.order.period.end) }
  if @under_way is some(order) { time = max(time, order.period.end) }
  time
}

// Returns when the turbine may be planned again, if that's after `now`. A try uses up its period
// even if a fault keeps it from turning, so frequent runs could otherwise use up the forecast.
pub fn Turbine.held_until(self, now: Moment) -> Moment? {
  claim (result is not none) == is_held_back(self, now)
  claim if result is some(time) { @history.last()?.order.period.end == time }

  last = try @history.last()
  was_stuck =
    @under_way is none and last.outcome is :abandoned(:fault) and last.turn()?.degrees == 0
  if was_stuck and now < last.order.period.end { last.order.period.end } else { none }
}

// Returns the time of the last counted reading or inspection.
fn Turbine.known_at(self) -> Moment? {
  inspection = @inspections.last() else return @last_reading?.time
  if @last_reading is some(last) { max(last.time, inspection.time) } else { inspection.time }
}

// Replaces the twist with the one that was seen on the cable at this time.
pub fn Turbine.inspect(edit self, time: Moment, twist: Degrees) -> Inspection {
  require @under_way is none, @own_time(time) == time
  claim result == Inspection { time, twist_before: old @twist, twist_seen: twist }
  claim @twist == twist and @inspections == old @inspections + [result]
  claim @last_reading == old @last_reading and @history == old @history and @under_way is none
  claim not @needs_inspection

  inspection = Inspection { time, twist_before: @twist, twist_seen: twist }
  @inspections.push(inspection)
  @twist = twist
  @needs_inspection = false
  inspection
}

// Puts a maneuver on record as under way, and returns the order for the controller.
pub fn Turbine.start(edit self, name: Str, degrees: Arc, period: Period) -> Order {
  require @under_way is none, not @needs_inspection, degrees <= @twist.abs()
  claim @under_way == result and @twist == old @twist
  claim result.turbine == name and result.number == @history.size + 1
  claim result.degrees == degrees and result.period == period

  direction = Direction.toward_center(@twist)
  order = Order { turbine: name, number: @history.size + 1, direction, degrees, period }
  @under_way = order
  order
}

// Ends the maneuver that's under way, where its controller says that it stopped.
pub fn Turbine.finish(edit self, stop: Stop) -> Entry {
  require @under_way is not none
  claim @under_way is none and @history == old @history + [result]
  claim result.order == old @under_way and result.twist_before == old @twist
  claim result.stopped_at == stop.time and @last_reading == old @last_reading
  claim @inspections == old @inspections
  claim result.turn() == Turn { degrees: stop.turned, twist_left: @twist }
  claim (result.outcome is :completed) == (stop.turned >= result.order.degrees)
  claim @needs_inspection == old @needs_inspection
  claim @twist == match result.order.direction {
    :clockwise => old @twist + stop.turned
    :counterclockwise => old @twist - stop.turned
  }

  // Unless the controller turned further than it was told to, the cables are that much less
  // twisted.
  claim if stop.turned <= result.order.degrees { @twist.abs() == (old @twist).abs() - stop.turned }

  order = @under_way.take() else panic("a maneuver is under way")
  twist_before = @twist
  @twist += order.direction.sign * stop.turned
  entry = Entry.stopped(order, stop, twist_before, @twist)
  @history.push(entry)
  entry
}

// Ends the maneuver that's under way, which its controller has lost. The twist goes on from what it
// was, until an inspection gives the true one.
pub fn Turbine.write_off(edit self) -> Entry {
  require @under_way is not none
  claim @needs_inspection and result.outcome == :abandoned(:lost)
  claim @under_way is none and @history == old @history + [result]
  claim result.order == old @under_way and result.stopped_at == result.order.period.start
  claim @last_reading == old @last_reading and @inspections == old @inspections
  claim @twist == old @twist and result.twist_before == @twist
  claim maneuver.turned_clockwise(result) == 0 and maneuver.twist_after(result) == @twist

  order = @under_way.take() else panic("a maneuver is under way")
  entry = Entry.lost(order, @twist)
  @needs_inspection = true
  @history.push(entry)
  entry
}

// Adds the nacelle's movement to its twist, apart from its maneuvers, which are in the twist
// already. The readings have to be in order of time, and those that were counted before are
// skipped. It stops at a silence that's longer than `max_gap`.
pub fn Turbine.follow_log(edit self, readings: [Reading], max_gap: Duration?) {
  claim @under_way == old @under_way and @history == old @history
  claim @inspections == old @inspections and @needs_inspection == old @needs_inspection
  claim @last_reading == old @last_reading or (@last_reading is some(last) and readings.has(last))
  claim count_of(self)
    == if @under_way is none {
      counted(count_of(old self), @history, readings, max_gap)
    } else {
      count_of(old self)
    }

  // Until a maneuver has ended, there's no telling which part of the movement was its own.
  if @under_way is not none { return }

  unlogged = @history.filter(entry => {
    if @last_reading is some(last) { entry.stopped_at > last.time } else { true }
  })

  spec start = count_of(self)
  for i, reading in readings {
    invariant count_of(self) == counted(start, @history, readings[..i], max_gap)
    invariant if start.last is some(first) {
      @last_reading is some(last) and first.time <= last.time
    }

    if @is_inspected_after(reading) { continue }
    if unlogged.any(entry => entry.was_turning_at(reading.time)) { continue }

    // A silence only grows, so the readings after this one aren't counted either.
    if max_gap is some(limit) and @is_silent_too_long(reading.time, limit) { continue }

    // The first reading since an inspection only gives the heading to measure from.
    if @last_reading is some(last) and not @is_inspected_after(last) {
      if reading.time <= last.time { continue }
      maneuvered = unlogged.sum(entry => {
        if last.time < entry.stopped_at <= reading.time { entry.movement() } else { 0 }
      })

      prove maneuvered == turned_between(@history, last.time, reading.time)
      @twist += shortest_turn((last.heading + maneuvered).floor_mod(360), reading.heading, @twist)
    }

    @last_reading = reading
  }
}

fn Turbine.is_inspected_after(self, reading: Reading) -> Bool {
  @inspections.last() is some(inspection) and reading.time < inspection.time
}

// Returns why the twist can't be trusted at this time, which has to be one that has happened. A
// turbine with a maneuver under way is only unconfirmed.
pub fn Turbine.why_unsure(self, time: Moment, max_gap: Duration?) -> Doubt? {
  claim (result is not none)
    == (@under_way is none
      and (@needs_inspection or is_in_doubt(count_of(self), @history, time, max_gap)))
  claim if result is some(doubt) { (doubt is :lost_maneuver) == @needs_inspection }

  if @under_way is not none { return none }
  if @needs_inspection { return :lost_maneuver }
  limit = try max_gap
  if @known_at() is none or @is_silent_too_long(time, limit) { :silent_log } else { none }
}

fn Turbine.is_silent_too_long(self, until: Moment, max_gap: Duration) -> Bool {
  @known_at() is some(since) and silence(@history, since, until) > max_gap
}

// Returns the time from `since` to `until`, less any that was spent in these maneuvers.
fn silence(history: [Entry], since: Moment, until: Moment) -> Duration {
  claim result == silent_between(history, since, until)

  // This goes from the latest maneuver back, so that it needn't look at the older ones.
  var silent = 0s, end = until
  for i, entry in reverse history {
    invariant silent >= 0s
      and silent + silent_between(history[..i], since, end) == silent_between(history, since, until)

    if end <= since { break }
    silent += max(end - max(since, entry.stopped_at), 0s)
    end = min(end, entry.order.period.start)
  }

  silent + max(end - since, 0s)
}

// A log has only bearings, so the nacelle is taken to have gone the short way around. Half a turn
// could have gone either way, and it's safer to overstate the twist than to understate it.
fn shortest_turn(from: Heading, to: Heading, twist: Degrees) -> Int {
  claim -180 <= result <= 180 and (from + result).floor_mod(360) == to
  claim result == short_way(to - from, twist)

  clockwise = (to - from).floor_mod(360)
  if clockwise < 180 or (clockwise == 180 and twist >= 0) { clockwise } else { clockwise - 360 }
}
