// What a maneuver is asked to do, and how it can end.
import json { Json }

// Clockwise is positive, as seen from above. The bounds only keep the arithmetic from overflowing.
pub type Degrees = Int where -(1 << 60) <= it <= 1 << 60

// A turn in a direction that's given separately.
pub type Arc = Degrees where it >= 0

pub table Direction | sign: Int {
  clockwise         | 1
  counterclockwise  | -1
}

pub fn Direction.toward_center(twist: Int) -> Direction {
  if twist > 0 { :counterclockwise } else { :clockwise }
}

pub data Period { start: Moment, end: Moment }

pub data Order {
  turbine: Text,  // On record, this stays the name that it had at the start.
  number: Size,   // A turbine's maneuvers are numbered from 1.
  direction: Direction,
  degrees: Arc,
  period: Period,
}

// Why a maneuver was abandoned.
pub table Cause | text: Str {
  high_wind     | "the wind rose"
  fault         | "a yaw fault"
  no_answer     | "the controller stopped answering"
  interrupted   | "the run was interrupted"
  lost          | "its controller lost it"
}

// Where a nacelle came to rest. `cause` only counts if that was short of the order.
pub data Stop { turned: Arc, time: Moment, cause: Cause } where cause is not :lost

// What a controller says of an order that has ended. If it's lost, nobody knows how far it turned.
pub type Ending = stopped(Stop) | lost

pub type Outcome = completed | abandoned(Cause)

// The record of a maneuver that has ended.
pub type Entry {
  pub readonly order: Order,
  pub readonly outcome: Outcome,
  pub readonly stopped_at: Moment,
  pub readonly twist_before: Degrees,
  // A lost maneuver is saved with these too, though nobody knows them. So they're read by `turn`.
  turned: Arc,
  twist_left: Degrees,
}

pub Entry is Json

// How far a maneuver turned, and the twist that remained.
pub data Turn { degrees: Arc, twist_left: Degrees }

pub fn Entry.stopped(
  order: Order,
  stop: Stop,
  twist_before: Degrees,
  twist_left: Degrees,
) -> Entry {
  Entry {
    order,
    outcome: if stop.turned >= order.degrees { :completed } else { :abandoned(stop.cause) },
    stopped_at: stop.time,
    twist_before,
    turned: stop.turned,
    twist_left,
  }
}

// It counts as having stopped at its start.
pub fn Entry.lost(order: Order, twist_before: Degrees) -> Entry {
  Entry {
    order,
    outcome: :abandoned(:lost),
    stopped_at: order.period.start,
    twist_before,
    turned: 0,
    twist_left: twist_before,
  }
}

// Returns none if its controller lost it.
pub fn Entry.turn(self) -> Turn? {
  claim (result is none) == (@outcome is :abandoned(:lost))
  claim if result is some(turn) { turn.degrees == @turned and turn.twist_left == @twist_left }

  if @outcome is :abandoned(:lost) {
    none
  } else {
    Turn { degrees: @turned, twist_left: @twist_left }
  }
}

// The twist that the record goes on from, even if the maneuver was lost.
pub spec fn twist_after(entry: Entry) -> Int { entry.twist_left }

pub spec fn turned_clockwise(entry: Entry) -> Int {
  if entry.order.direction is :clockwise { entry.turned } else { -entry.turned }
}

// The change in the nacelle's heading, as far as it's on record.
pub fn Entry.movement(self) -> Int { @order.direction.sign * @turned }

pub fn Entry.was_turning_at(self, time: Moment) -> Bool { @order.period.start < time < @stopped_at }
