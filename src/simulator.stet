// Simulated yaw controllers. Each keeps its state in a file, because a real one would still know
// how far it had turned after the tool was killed.
import io
import json { Json }
import tasks
import ./controllers { Controllers }
import ./farm { Farm, WindSpeed }
import ./maneuver { Arc, Cause, Ending, Order, Stop }
import ./state_files

// What really happens on the farm, whatever the forecast said.
pub data Conditions { winds: List<Wind> = [], faults: List<Fault> = [] }
pub Conditions is Json

pub data Wind { start: Moment, end: Moment, speed: WindSpeed }
  where start < end, "end must be after start"

pub data Fault { start: Moment, end: Moment, turbine: Text }
  where start < end, "end must be after start"

pub data Simulator { farm: Farm, conditions: Conditions, folder: Path }

// One controller's progress with the latest order that it has heard of.
data Progress { number: Size, time: Moment, turned: Arc = 0, halt: Cause? = none }
Progress is Json { is_saved = true }

// A controller's file has its latest progress, or none before its first order. That's saved as
// order 0, since real ones are numbered from 1.
fn save(path: Path, latest: Progress?) {
  state_files.save(path, json.encode(latest else Progress { number: 0, time: Moment.epoch() }))
}

fn decode(saved: [u8]) -> Progress? {
  progress = json.decode_saved<Progress>(saved)
  if progress.number == 0 { none } else { progress }
}

// The order is older than one that the controller has had since.
data Superseded {}

Superseded is Shown {
  fn text(self) -> LogLine { "it has had a later order" }
}

pub Simulator is Controllers {
  fn turn(self, order: Order, until: Moment) -> Controllers.turn {
    progress = try_update(@folder, order, progress => @advance(edit progress, order, until))
      else return :down
    if progress.is_turning(order) { :turning } else { :halted }
  }

  fn stop(self, order: Order) -> Controllers.stop {
    progress =
      try_update(@folder, order, progress => progress.halt = progress.cause()) else return :down
    :ended(progress.ending())
  }
}

fn Progress.is_turning(self, order: Order) -> Bool { @halt is none and @turned < order.degrees }

fn Progress.cause(self) -> Cause { @halt else :interrupted }

fn Progress.ending(self) -> Ending {
  match @cause() {
    :lost => :lost
    cause => :stopped(Stop { turned: @turned, time: @time, cause })
  }
}

fn Simulator.advance(self, edit progress: Progress, order: Order, until: Moment) {
  while progress.is_turning(order) and progress.time < until {
    progress.halt = @trouble(order.turbine, progress.time)
    if progress.halt is none {
      progress.turned = min(progress.turned + @farm.yaw_rate, order.degrees)
      progress.time += 1m
    }
  }
}

// Returns what would stop this turbine in the minute that begins at `time`.
fn Simulator.trouble(self, turbine: Str, time: Moment) -> Cause? {
  for fault in @conditions.faults {
    if fault.turbine == turbine and fault.start < time + 1m and time < fault.end { return :fault }
  }

  for wind in @conditions.winds {
    is_high = wind.speed > @farm.wind_threshold
    if is_high and wind.start < time + 1m and time < wind.end { return :high_wind }
  }

  none
}

pub fn file_of(folder: Path, name: Str) -> Path { "{folder}/{name}.json" }

// Returns the number of the latest order that a turbine's controller has had, if it has had one. A
// controller whose state is damaged can't say, but nor does it answer any order.
pub fn latest_order(folder: Path, name: Str) -> Size? {
  saved = io.read(file_of(folder, name)) catch io.Error { reason: :missing, .. } { return none }
  latest = decode(saved) catch _ { return none }
  latest?.number
}

// Gives a controller its file, if it has none. This has to come before a maneuver is put on record,
// so that a missing file always means a lost one. It mustn't be done while one is unconfirmed.
pub fn Simulator.set_up(self, name: Str) {
  path = file_of(@folder, name)
  if not io.exists(path) { save(path, none) }
}

// A controller that can't keep its state is down, and the log says why.
fn try_update(folder: Path, order: Order, change: fn(edit Progress)) -> Progress? {
  update(file_of(folder, order.turbine), order, change) catch e {
    if tasks.cancel_reason() is none | :timed_out {
      Log.line("untwist: the simulated controller of {order.turbine} is down: {e}")
    }

    none
  }
}

fn update(path: Path, order: Order, change: fn(edit Progress)) -> Progress {
  var progress = progress_with(path, order)
  change(edit progress)
  save(path, progress)
  progress
}

fn progress_with(path: Path, order: Order) -> Progress {
  not_begun = Progress { number: order.number, time: order.period.start }

  // `set_up` made the file before this order could start. Without it, there's no telling how far
  // the nacelle has turned, so it mustn't turn again or be taken not to have moved.
  if not io.exists(path) { return Progress { ..not_begun, halt: :lost } }

  latest = decode(io.read(path)) else return not_begun
  if latest.number > order.number { fail Superseded {} }
  if latest.number == order.number { latest } else { not_begun }
}
