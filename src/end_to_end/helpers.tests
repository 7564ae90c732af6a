// How the tests in this folder give commands, and look at what those print and save.
import io
import json
import server/scenarios {
  CommandResult, HostProcess, main_host, read_file, run_command, start_command, wait,
}

// A time of day on the tests' date.
pub fn at(time: Str) -> Text { "2027-01-07T{time}:00Z" }

// The time of day that's this many minutes past midnight.
pub fn time_of(minute: Int) -> Text { "{(minute / 60).zero_pad(2)}:{(minute % 60).zero_pad(2)}" }

pub fn untwist(command: Str, now: Str = "08:00") -> CommandResult {
  run_command("farm {command} --now {at(now)}")
}

// Starts a run in which a minute of turning takes a minute, and returns once its first wave has
// turned for this many.
pub fn start_slow_run(minutes: Int, now: Str = "08:00") -> HostProcess {
  process = start_command("farm run --now {at(now)} --pace 1m")
  wait(1m * minutes + 30s)
  process
}

pub fn refusal(message: Str) -> CommandResult {
  CommandResult { exit_code: 2, stderr: "untwist: {message}\n" }
}

// Returns a turbine's row of `status`, with one space between its columns.
pub fn status_of(name: Str, now: Str = "08:00") -> Text {
  listing = untwist("status", now).stdout
  row = listing.lines().first_where(line => line.starts_with("{name} ")) else panic("no such row")
  row.words().list().join(" ")
}

// Returns the rows that `history` or `plan` prints, with one space between their columns.
pub fn rows_of(command: Str) -> List<Text> {
  untwist(command, "00:00").stdout.lines()[1..].map(row => row.words().list().join(" "))
}

// Maneuvers that run at once may report in any order.
pub fn sorted_lines(outcome: CommandResult) -> List<Str> { outcome.stdout.lines().sorted() }

pub fn saved(path: Str) -> json.Doc? {
  json.parse(try read_file("farm/state/{path}.json")) catch _ { panic("a saved file is whole") }
}

// Returns how far each of this turbine's maneuvers turned, according to its saved record.
pub fn recorded_turns(name: Str) -> List<Int> {
  record = saved("turbines/{name}") else return []
  record.at("history").items().map(entry => entry.at("turned").int())
}

pub fn is_under_way(name: Str) -> Bool {
  read_file("farm/state/turbines/{name}.json") is some(record) and record.contains("under_way")
}

pub fn rename_path(from: Path, to: Path) { main_host().run_function(() => io.rename(from, to)) }

pub const controller_of_a = "farm/state/controllers/A.json"

// The file of a controller that has had no order.
pub const idle_controller = `{"number":0,"time":"1970-01-01T00:00:00.000Z","turned":0}`

// The file of a controller that has turned 360° of its first order, which began at 09:00.
pub const halfway_controller = `{"number":1,"time":"2027-01-07T09:12:00.000Z","turned":360}`

// The record of a turbine that has made no maneuver, and whose log is counted up to 07:00.
pub fn unturned_record(twist: Int) -> Text {
  reading = `"last_reading":{"time":"2027-01-07T07:00:00.000Z","heading":0}`
  "\{\"twist\":{twist},{reading},\"history\":[],\"inspections\":[]}"
}

pub const no_calm_time = "but the forecast has no calm time with a free outage slot"

pub fn unsure_lines(names: [Str]) -> Text {
  names.map(name => "{name} is unsure, and needs its log or an inspection\n").join("")
}

pub fn too_early(name: Str, earliest: Str) -> CommandResult {
  refusal(
    "can't inspect {name}: its record goes on past that time. The earliest allowed is {at(earliest)}"
  )
}
