// The records of all of a farm's turbines.
import ./maneuver { Degrees }
import ./turbine { Reading, Turbine }

pub type Ledger { pub readonly turbines: Map<Text, Turbine> }

pub fn Ledger.new(take turbines: Map<Text, Turbine>) -> Ledger { Ledger { turbines } }

// Counts a turbine's new readings. If it has no record yet, it gets one with `starting_twist`.
pub fn Ledger.follow_log(edit self, name: Str, starting_twist: Degrees, readings: [Reading]) {
  @turbines.get_or_insert(name, Turbine.new(starting_twist)).follow_log(readings)
}
