// What a maneuver is asked to do, and how it can end.

// Clockwise is positive, as seen from above. The bounds only keep the arithmetic from overflowing.
pub type Degrees = Int where -(1 << 60) <= it <= 1 << 60

// A turn in a direction that's given separately.
pub type Arc = Degrees where it >= 0

pub table Direction | sign: Int {
  clockwise         | 1
  counterclockwise  | -1
}

pub fn Direction.toward_center(twist: Int) -> Direction {
  if twist > 0 { :counterclockwise } else { :clockwise }
}

pub data Period { start: Moment, end: Moment }

pub data Order {
  turbine: Text,  // On record, this stays the name that it had at the start.
  number: Size,   // A turbine's maneuvers are numbered from 1.
  direction: Direction,
  degrees: Arc,
  period: Period,
}

// Why a maneuver was abandoned.
pub table Cause | text: Str {
  high_wind     | "the wind rose"
  fault         | "a yaw fault"
  no_answer     | "the controller stopped answering"
  interrupted   | "the run was interrupted"
  lost          | "its controller lost it"
}

// Where a nacelle came to rest. `cause` only counts if that was short of the order.
pub data Stop { turned: Arc, time: Moment, cause: Cause } where cause is not :lost

// What a controller says of an order that has ended. If it's lost, nobody knows how far it turned.
pub type Ending = stopped(Stop) | lost

pub type Outcome = completed | abandoned(Cause)

// The record of a maneuver that has ended.
pub data Entry {
  order: Order,
  outcome: Outcome,
  stopped_at: Moment,
  twist_before: Degrees,
  turned: Arc,
  twist_left: Degrees,
}

// If so, `turned` and `twist_left` leave out whatever the nacelle turned.
pub fn Entry.is_lost(self) -> Bool { @outcome is :abandoned(:lost) }

// The change in the nacelle's heading.
pub fn Entry.movement(self) -> Int { @order.direction.sign * @turned }

pub fn Entry.was_turning_at(self, time: Moment) -> Bool { @order.period.start < time < @stopped_at }
