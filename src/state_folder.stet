// A farm's state/ folder: what's in it, how commands take turns with it, and when its records can
// be trusted. Throughout, `folder` is the farm's own.
import io
import ./farm { Farm, Listing }
import ./inputs { BadFile }
import ./ledger { Ledger }
import ./records
import ./simulator
import ./turbine { Turbine }

pub fn records_folder(folder: Path) -> Path { "{folder}/state/turbines" }

pub fn controllers_folder(folder: Path) -> Path { "{folder}/state/controllers" }

// Makes the folders that a command will save in, and waits until it has state/ to itself. Two runs
// at once could each fill the cap, and a run would save its own copy of a record over an
// inspection.
pub fn lock_to_change(folder: Path, saves_in: [Path]) -> io.Lock {
  check_reachable(folder)
  for path in saves_in { io.make_folders(path) }
  io.lock("{folder}/state/")
}

// Waits for any run to end, so a maneuver that's under way in the result is an unconfirmed one.
pub fn between_runs<E>(folder: Path, farm: Farm, read_records: fn() -> Ledger fails E) -> Ledger {
  check_reachable(folder)
  _lock = io.lock("{folder}/state/", shared: true) catch io.Error { reason: :missing, .. } {
    return Ledger.new(farm.outage_cap, Map())
  }

  read_records()
}

pub fn load(folder: Path, farm: Farm) -> Ledger {
  claim if succeeds { result.cap == farm.outage_cap }

  Ledger.new(farm.outage_cap, records.load_all(records_folder(folder)))
}

// Returns the records, if they're safe to count and plan from.
pub fn load_checked(folder: Path, farm: Farm) -> Ledger {
  claim if succeeds { result.cap == farm.outage_cap }

  // No turbine starts afresh while there's a record that could be its own, under another name.
  claim if succeeds {
    (every listing in farm.turbines { result.turbines.has(listing.name) })
      or every name, _ in result.turbines {
        any listing in farm.turbines { listing.name == name }
      }
  }

  ledger = load(folder, farm)
  check_case_of_names(folder, farm.turbines, ledger.turbines)
  check_not_renamed(folder, farm.turbines, ledger.turbines)
  check_up_to_date(folder, farm.turbines, ledger.turbines)
  ledger
}

// Returns one turbine's record, if it's safe to count from, whatever state the others are in.
pub fn load_one_checked(folder: Path, listing: Listing) -> Turbine {
  found =
    records.load_where(records_folder(folder), name => name.equals_no_case_ascii(listing.name))
  check_case_of_names(folder, [listing], found)
  check_up_to_date(folder, [listing], found)
  found.get(listing.name) else Turbine.new(listing.starting_twist)
}

// A link to nothing, such as a disk that isn't mounted, would pass for a new farm's missing folder.
fn check_reachable(folder: Path) {
  paths: List<Path> = ["{folder}/state", controllers_folder(folder), records_folder(folder)]
  for path in paths {
    if io.exists(path) and io.stat(path) is none { fail io.error(path, :missing) }
  }
}

// Some file systems ignore case, and there a new turbine's record could replace an old one's.
fn check_case_of_names(folder: Path, listings: [Listing], turbines: Map<Text, Turbine>) {
  recorded = Map.of(turbines.keys(), name => (name.lower_ascii(), name))
  for listing in listings {
    if turbines.has(listing.name) { continue }
    other = recorded.get(listing.name.lower_ascii()) else continue
    fail BadFile {
      path: "{folder}/farm.json",
      problem: "{listing.name} is on record as {other}, and two names can't differ only in case",
    }
  }
}

// A renamed turbine would go back to its starting twist, and make its maneuvers again.
fn check_not_renamed(folder: Path, listings: [Listing], turbines: Map<Text, Turbine>) {
  names: List<Text> = listings.map(listing => listing.name)
  listed = Set.of(names)
  new = names.filter(name => not turbines.has(name))
  unlisted = turbines.keys().filter(name => not listed.has(name))
  if new.is_empty() or unlisted.is_empty() { return }

  problem =
    "listed with no record: {new.join(", ")}. On record but not listed: {unlisted.join(", ")}"
  files = "its record in {records_folder(folder)} and its controller's file in {controllers_folder(folder)}"
  advice = "If a turbine was renamed, rename {files}. Or else inspect each new one"
  fail BadFile { path: "{folder}/farm.json", problem: "{problem}. {advice}" }
}

// A record that lacks a maneuver has the wrong twist. Its next order would also have a number that
// the controller has had, and the answer would be the old order's.
fn check_up_to_date(folder: Path, listings: [Listing], turbines: Map<Text, Turbine>) {
  for listing in listings {
    name = listing.name
    latest = simulator.latest_order(controllers_folder(folder), name) else continue
    if turbines.get(name) is some(record) and record.maneuvers_started() >= latest { continue }

    problem = "it's missing or out of date, since {name}'s controller has had maneuver {latest}"
    controller_file = simulator.file_of(controllers_folder(folder), name)
    advice = "Restore it, or delete {controller_file} to go on without that maneuver"
    fail BadFile {
      path: "{records.file_of(records_folder(folder), name)}",
      problem: "{problem}. {advice}",
    }
  }
}
