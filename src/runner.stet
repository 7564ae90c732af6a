// Carries out maneuvers, several at once, each in a task of its own.
import backoff
import tasks
import ./controllers { Controllers }
import ./farm { Angle, Farm, is_due }
import ./farm_logs { RestOfLog }
import ./ledger { Ledger, Maneuver }
import ./maneuver { Arc, Ending, Order, Period }
import ./output
import ./planner { Wave }
import ./records
import ./report

pub shared port Books = Ledger {
  follow_log,
  why_unsure,
  claim_slot,
  start,
  resume,
  finish,
  record,
  turbines_out,
}

pub data Runner {
  folder: Path,    // where the records are saved
  pace: Duration,  // the real time that a minute of turning takes
}

// Ctrl-C or another task's failure mustn't keep a maneuver's end from being recorded, so that work
// ignores a cancel. It has this long.
pub const time_to_finish = 3m

data NoAnswer {}

// Runs the waves one after another, and returns whether every maneuver that was still needed was
// completed. `logs` has each planned turbine's readings that aren't counted yet. Fails if a record
// can't be saved, once the other maneuvers have been stopped.
pub fn Runner.run(self, farm: Farm, waves: [Wave], logs: Map<Text, RestOfLog>) -> Bool {
  // A maneuver only starts for a turbine in a wave, in that wave's period, and from its own limit
  // and log.
  claim before Runner.untwist(_, settings, name, limit, log, period) {
    identical(settings, farm) and logs.get(name) == log and is_planned(name, limit, period, waves)
  }

  // No planned turbine is left out.
  claim if succeeds {
    every wave in waves {
      every due in wave.turbines {
        Runner.untwist(name: due.turbine, period: wave.period) returned _
      }
    }
  }

  var all_completed = true
  for wave in waves {
    completed = tasks.map(wave.turbines, due => {
      @untwist(farm, due.turbine, due.limit, logs[due.turbine], wave.period)
    })

    if completed.has(false) { all_completed = false }
  }

  all_completed
}

pub spec fn is_planned(name: Str, limit: Angle, period: Period, waves: [Wave]) -> Bool {
  any wave in waves {
    wave.period == period
      and any due in wave.turbines { due.turbine == name and due.limit == limit }
  }
}

// Ends the maneuvers that earlier runs left under way, and returns whether all had been completed.
pub fn Runner.settle(self) -> Bool {
  completed = tasks.map(Books.turbines_out(), name => {
    left = Books.resume(name) else panic("between runs, only a maneuver holds a slot")
    @conclude(take left, is_answering: true)
  })

  not completed.has(false)
}

// Runs one maneuver if its turbine is still sure and due, and returns whether it was completed or
// not needed.
fn Runner.untwist(
  self,
  farm: Farm,
  name: Str,
  limit: Angle,
  log: RestOfLog,
  period: Period,
) -> Bool {
  // It only starts once the log has been followed to its start, and has left the turbine due.
  claim before Books.start(starting, _, planned) {
    last Books.follow_log(followed, readings, until, max_gap) returned found
      and followed == starting
      and readings == log.readings
      and until == planned.start
      and max_gap == farm.gap_limit()
      and found.abs() >= limit
  }

  // Nor does it start if the turbine is unsure at that time, with its log counted that far.
  claim before Books.start(starting, _, planned) {
    last Books.why_unsure(asked, time, max_gap) returned none
      and asked == starting
      and time == min(planned.start, log.happened_until)
      and max_gap == farm.gap_limit()
  }

  claim before Books.why_unsure(_, _, _) { Books.follow_log(name: name) returned _ }
  claim Books.follow_log.calls.size <= 1

  // It puts one maneuver on record, of this turbine, in this period and by `turn_back`. The order
  // that `Ledger.start` makes from those is the only one that's sent.
  claim Books.start.calls.size <= 1
  claim before Books.start(starting, degrees, planned) {
    starting == name and degrees == farm.turn_back and planned == period
  }

  claim before Controllers.turn(order, _) {
    any Books.start(_, _, _) returned started { started.order == order }
  }

  // The start is saved before the nacelle moves, so that no crash can lose the maneuver.
  claim before Controllers.turn(_, _) {
    after Books.start(_, _, _) returned _ { records.save(name: name) returned _ }
  }

  // It does start, unless the run is canceled, the turbine is unsure or no longer due, or it gets
  // no slot.
  claim if succeeds { is_interrupted returned true or Books.follow_log called }
  claim if succeeds {
    after Books.follow_log(_, _, _, _) returned found {
      Books.why_unsure(name: name) returned some(_)
        or found.abs() < limit
        or Books.claim_slot(name) called
    }
  }

  claim after Books.claim_slot(_) returned true { Books.start called }

  // The readings that it counts are saved, even if it then skips the maneuver.
  claim if succeeds {
    after Books.follow_log(_, _, _, _) returned _ { records.save(name: name) returned _ }
  }

  if is_interrupted() { return false }

  // The nacelle has gone on following the wind since the plan was made.
  twist = Books.follow_log(name, log.readings, period.start, farm.gap_limit())
  if Books.why_unsure(name, min(period.start, log.happened_until), farm.gap_limit()) is not none {
    @save(name)
    output.print(report.unsure_at_start(name, period))
    return false
  }

  if not is_due(twist, limit) {
    @save(name)
    output.print(report.no_longer_due(name, period, twist))
    return true
  }

  // The plan leaves room for everyone, but an unconfirmed maneuver may have kept its slot since.
  started = claim_slot_and_start(name, farm.turn_back, period) else {
    @save(name)
    output.print(report.no_slot(name, period))
    return false
  }

  @save(name) catch e {
    started.leave_unconfirmed()
    fail e
  }

  output.print(report.started(started.order))
  is_answering = @drive(started.order)
  @conclude(take started, is_answering)
}

// A claim can name this, and can't name `tasks.is_canceled`.
fn is_interrupted() -> Bool { tasks.is_canceled() }

// These are one step, so that a slot is never held without a maneuver whose end will free it.
fn claim_slot_and_start(name: Str, degrees: Arc, period: Period) -> Maneuver? {
  atomic Books {
    if Books.claim_slot(name) { Books.start(name, degrees, period) } else { none }
  }
}

// Turns the nacelle a minute at a time, until it halts or the task is canceled. Returns false if
// the controller stopped answering.
fn Runner.drive(self, order: Order) -> Bool {
  claim before Controllers.turn(ordered, until) {
    ordered == order and order.period.start < until <= order.period.end
  }

  var time = order.period.start
  while time < order.period.end and tasks.sleep(@pace) is :woke {
    time = min(time + 1m, order.period.end)
    match Controllers.turn(order, time) {
      :turning => {}
      :halted => break
      :down | :timed_out | :canceled | :malformed | :cut_short(_) => return tasks.is_canceled()
    }
  }

  true
}

// Stops a maneuver, records how far it got, and returns whether it was completed. Only the answer
// to `stop` is trusted for that, since a `turn` may have taken effect without an answer.
fn Runner.conclude(self, take under_way: Maneuver, is_answering: Bool) -> Bool {
  claim if succeeds { confirm_stop called }

  spec ordered = old under_way.order
  spec first_ordered = old under_way.under_old_name

  // The controller is asked under the turbine's name. If it answers that it doesn't have the order,
  // and only then, it's asked under any old name before the maneuver is ended.
  claim before Controllers.stop(stopping) {
    stopping == ordered
      or (stopping == first_ordered and Controllers.stop(ordered) returned :ended(:lost))
  }

  claim before Books.finish(_, _) {
    if first_ordered is some(first) and Controllers.stop(ordered) returned :ended(:lost) {
      last Controllers.stop(stopping) returned _ and stopping == first
    }
  }

  // What goes on record is the controller's last answer, and a slot isn't freed without one.
  claim before Books.finish(_, ending) {
    last Controllers.stop(_) returned :ended(answer) and has_same_turn(ending, answer)
  }

  // Its last answer ends the maneuver.
  claim if succeeds {
    Books.finish called or not last Controllers.stop returned :ended(_)
  }

  // An answer is the last, unless it's that the new name doesn't have the order.
  claim if succeeds {
    after Controllers.stop(stopping) returned :ended(answer) {
      if answer is :lost and stopping == ordered and first_ordered is some(first) {
        Controllers.stop(first) called
      } else {
        Books.finish called and Controllers.stop never called
      }
    }
  }

  claim if succeeds {
    after Books.finish(_, _) returned _ { records.save(name: ordered.turbine) returned _ }
  }

  order = copy under_way.order
  under_old_name = copy under_way.under_old_name
  var ending = tasks.uncanceled(
    time_to_finish,
    () => find_ending(order, under_old_name),
  ) catch NoAnswer(_) {
    under_way.leave_unconfirmed()
    output.print(report.unconfirmed(order))
    return false
  }

  // The controller only knows that it was told to stop, and not why.
  if not is_answering and edit ending is :stopped(stop) and stop.cause is :interrupted {
    stop.cause = :no_answer
  }

  entry = Books.finish(take under_way, ending)
  @save(order.turbine)
  output.print(report.ended(order.turbine, entry))
  entry.outcome is :completed
}

spec fn has_same_turn(ending: Ending, answer: Ending) -> Bool {
  :stopped(stop) = ending else return answer is :lost
  answer is :stopped(reported) and reported.turned == stop.turned and reported.time == stop.time
}

fn find_ending(order: Order, under_old_name: Order?) -> Ending {
  ending = confirm_stop(order)
  if ending is :lost and under_old_name is some(first) { confirm_stop(first) } else { ending }
}

fn confirm_stop(order: Order) -> Ending {
  backoff.retry_any_failure(() => {
    :ended(ending) = Controllers.stop(order) else fail NoAnswer {}
    ending
  })
}

fn Runner.save(self, name: Str) {
  claim before records.save(_, saving, record) {
    saving == name and last Books.record(name) returned current and current == record
  }

  tasks.uncanceled(time_to_finish, () => records.save(@folder, name, Books.record(name)))
}
