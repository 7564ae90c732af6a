// What's on record for one turbine: how twisted its cables are, and how that came about.

// Clockwise is positive, as seen from above. The bounds only keep the arithmetic from overflowing.
pub type Degrees = Int where -(1 << 60) <= it <= 1 << 60

// A compass bearing, in whole degrees.
pub type Heading = Int where 0 <= it < 360

pub table Direction | sign: Int {
  clockwise         | 1
  counterclockwise  | -1
}

pub fn Direction.toward_center(twist: Int) -> Direction {
  if twist > 0 { :counterclockwise } else { :clockwise }
}

pub data Reading { time: Moment, heading: Heading }

pub type Turbine {
  pub readonly twist: Degrees,
  pub readonly last_reading: Reading? = none,  // The log is counted up to here.
}

pub fn Turbine.new(twist: Degrees) -> Turbine { Turbine { twist } }

// Adds the nacelle's movement to its twist. The readings have to be in order of time, and those
// that have been counted before are skipped.
pub fn Turbine.follow_log(edit self, readings: [Reading]) {
  for reading in readings {
    if @last_reading is some(last) {
      if reading.time <= last.time { continue }
      @twist += shortest_turn(last.heading, reading.heading, @twist)
    }

    @last_reading = reading
  }
}

// A log has only bearings, so the nacelle is taken to have gone the short way around. Half a turn
// could have gone either way, and it's safer to overstate the twist than to understate it.
fn shortest_turn(from: Heading, to: Heading, twist: Degrees) -> Int {
  claim -180 <= result <= 180 and (from + result).floor_mod(360) == to

  clockwise = (to - from).floor_mod(360)
  if clockwise < 180 or (clockwise == 180 and twist >= 0) { clockwise } else { clockwise - 360 }
}
