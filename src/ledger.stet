// The records of all of a farm's turbines, and the outage slots that they hold.
import ./counting { counted, up_to }
import ./maneuver { Arc, Degrees, Ending, Entry, Order, Period, turned_clockwise, twist_after }
import ./turbine { Doubt, Reading, Turbine, count_of, is_over_by }

pub type Ledger {
  pub readonly cap: Size,
  pub readonly turbines: Map<Text, Turbine>,
  pub readonly slots: Set<Text>,  // the turbines that are out
}
  // No maneuver is under way without a slot, and no slot is given out beyond the cap.
  claim every name, record in @turbines { record.under_way is none or @slots.has(name) }
  claim every method {
    @cap == old @cap and @slots.size <= max(@cap, (old @slots).size)
  }
  claim every method {
    every name, record in old @turbines {
      @turbines.get(name) is some(now) and turbine.loses_no_maneuver(record, now)
    }
  }
  // Nothing that a run does makes up for a lost maneuver.
  claim every method {
    every name, record in old @turbines {
      if record.needs_inspection { @turbines.get(name) is some(now) and now.needs_inspection }
    }
  }

// Every other turbine has the record that it had, and has a slot just if it had one.
spec fn changes_only(name: Str, before: Ledger, after: Ledger) -> Bool {
  every other: Text {
    other == name
      or (after.turbines.get(other) == before.turbines.get(other)
        and after.slots.has(other) == before.slots.has(other))
  }
}

// A maneuver that's under way. It can't be dropped: whoever holds one has to hand it back to
// `finish`, or to `leave_unconfirmed`, which keeps it on record.
pub unique type Maneuver {
  pub readonly order: Order,  // under the name that the turbine has now
  // If the turbine has been renamed since the start, the order as it was first given. Its
  // controller may still go by the old name.
  pub readonly under_old_name: Order?,
} must finish
  claim if @under_old_name is some(first) { first.turbine != @order.turbine }

// A maneuver that an earlier run left under way keeps its slot, even if the cap is lower now.
pub fn Ledger.new(cap: Size, take turbines: Map<Text, Turbine>) -> Ledger {
  claim result.cap == cap and result.turbines == old turbines
  claim every name in result.slots {
    result.turbines.get(name) is some(record) and record.under_way is not none
  }

  var slots = Set<Text>()
  for name, record in turbines {
    if record.under_way is not none { slots.add(name) }
  }

  Ledger { cap, turbines, slots }
}

pub fn Ledger.record(self, name: Str) -> Turbine { @turbines[name] }

pub fn Ledger.turbines_out(self) -> List<Text> { @slots.keys() }

pub fn Ledger.free_slots(self) -> Size { max(@cap - @slots.size, 0) }

// Returns the farm's time. A simulated run gets ahead of the clock, and what comes next mustn't go
// back over the time that it has used.
pub fn Ledger.farm_time(self, now: Moment) -> Moment {
  claim result >= now and every _, record in @turbines { is_over_by(record, result) }
  claim every time: Moment {
    if time >= now and every _, record in @turbines { is_over_by(record, time) } { result <= time }
  }

  var time = now
  for _, record in @turbines { time = record.own_time(time) }
  time
}

pub fn Ledger.add_if_new(edit self, name: Str, starting_twist: Degrees) {
  claim @turbines.get(name) == ((old @turbines).get(name) else Turbine.new(starting_twist))
  claim changes_only(name, old self, self) and identical(@slots, old @slots)

  if not @turbines.has(name) { @turbines[name] = Turbine.new(starting_twist) }
}

// Counts a turbine's new readings up to and including `until`, and returns its twist.
pub fn Ledger.follow_log(
  edit self,
  name: Str,
  log: [Reading],
  until: Moment,
  max_gap: Duration?,
) -> Degrees {
  claim result == @turbines[name].twist

  // No reading is counted before its time.
  claim @turbines[name].last_reading == (old @turbines)[name].last_reading
    or (@turbines[name].last_reading is some(last) and last.time <= until)

  // The twist is just what those readings make it, and nothing else changes.
  spec before = (old @turbines)[name]
  claim count_of(@turbines[name])
    == if before.under_way is none {
      counted(count_of(before), before.history, up_to(log, until), max_gap)
    } else {
      count_of(before)
    }

  claim @turbines[name].under_way == before.under_way and @turbines[name].history == before.history
  claim changes_only(name, old self, self) and identical(@slots, old @slots)

  @turbines[name].follow_log(log.filter(reading => reading.time <= until), max_gap)
  @turbines[name].twist
}

pub fn Ledger.why_unsure(self, name: Str, time: Moment, max_gap: Duration?) -> Doubt? {
  claim result == @turbines[name].why_unsure(time, max_gap)

  @turbines[name].why_unsure(time, max_gap)
}

// Returns false if every slot is taken, or this turbine has one already.
pub fn Ledger.claim_slot(edit self, name: Str) -> Bool {
  claim result == ((old @slots).size < @cap and not (old @slots).has(name))
  claim @slots.has(name) == (result or (old @slots).has(name))
  claim changes_only(name, old self, self) and identical(@turbines, old @turbines)

  @free_slots() > 0 and @slots.add(name)
}

pub fn Ledger.start(edit self, name: Str, degrees: Arc, period: Period) -> Maneuver {
  require @slots.has(name)
  claim result.order.turbine == name and result.under_old_name is none
  claim result.order.degrees == degrees and result.order.period == period
  claim @turbines[name].under_way == result.order
  claim count_of(@turbines[name]) == count_of((old @turbines)[name])
  claim changes_only(name, old self, self) and identical(@slots, old @slots)

  Maneuver { order: @turbines[name].start(name, degrees, period), under_old_name: none }
}

// Takes over the maneuver that an earlier run left under way, if there is one.
pub fn Ledger.resume(self, name: Str) -> Maneuver? {
  claim (result is none) == (@turbines[name].under_way is none)
  claim if result is some(resumed) and @turbines[name].under_way is some(saved) {
    is_renamed = saved.turbine != name
    resumed.order == Order { ..saved, turbine: name }
      and resumed.under_old_name
        == if is_renamed and not @turbines.has(saved.turbine) { saved } else { none }
  }

  saved = try @turbines[name].under_way
  Maneuver {
    order: Order { ..saved, turbine: name },
    // A name that's on record is this turbine's still, or else another's, whose controller it is.
    under_old_name: if @turbines.has(saved.turbine) { none } else { saved },
  }
}

// Records how a maneuver ended, and frees its slot.
pub fn Ledger.finish(edit self, take under_way: Maneuver, ending: Ending) -> Entry {
  spec name = old under_way.order.turbine
  claim match ending {
    :stopped(stop) => result.turn()?.degrees == stop.turned and result.stopped_at == stop.time
    :lost => @turbines[name].needs_inspection
      and turned_clockwise(result) == 0
      and result.stopped_at == result.order.period.start
  }

  claim result.twist_before == (old @turbines)[name].twist
  claim twist_after(result) == @turbines[name].twist
  claim twist_after(result) == result.twist_before + turned_clockwise(result)

  // The maneuver goes into its turbine's history, and that's the only slot that's freed.
  spec before = (old @turbines)[name]
  claim result.order == before.under_way
  claim @turbines[name].history == before.history + [result]
  claim @turbines[name].last_reading == before.last_reading
  claim @turbines[name].inspections == before.inspections
  claim not @slots.has(name) and changes_only(name, old self, self)

  Maneuver { order, .. } = take under_way
  entry = match ending {
    :stopped(stop) => @turbines[order.turbine].finish(stop)
    :lost => @turbines[order.turbine].write_off()
  }

  @slots.swap_remove(order.turbine)
  entry
}

// For when the controller won't say where it stopped. The maneuver stays on record as under way,
// and keeps its slot, until a later run resumes it.
pub fn Maneuver.leave_unconfirmed(take self) { Maneuver { .. } = take self }
