// Reads the files that the operator keeps in a farm's folder.
import io
import json
import ./counting { is_in_order }
import ./farm { Farm }
import ./forecast { Forecast }
import ./simulator { Conditions }
import ./turbine { Reading }
import ./yaw_log

pub data BadFile { path: Text, problem: Text }

pub fn read_farm(folder: Path) -> Farm {
  path: Path = "{folder}/farm.json"
  text = io.read_text(path)
  json.decode_strict<Farm>(text) catch e { fail BadFile { path: "{path}", problem: "{e}" } }
}

pub fn read_forecast(folder: Path) -> Forecast {
  path: Path = "{folder}/forecast.csv"
  text = read_whole_rows(path)
  forecast.parse(text) catch e { fail BadFile { path: "{path}", problem: "{e}" } }
}

// With no simulation.json, nothing goes wrong.
pub fn read_conditions(folder: Path, farm: Farm) -> Conditions {
  path: Path = "{folder}/simulation.json"
  text = io.read_text(path) catch io.Error { reason: :missing, .. } { return Conditions {} }
  conditions = json.decode_strict<Conditions>(text) catch e {
    fail BadFile { path: "{path}", problem: "{e}" }
  }

  for fault in conditions.faults {
    if not farm.turbines.any(listing => listing.name == fault.turbine) {
      fail BadFile {
        path: "{path}",
        problem: "the farm has no turbine {json.quote(fault.turbine)}",
      }
    }
  }

  conditions
}

pub fn read_yaw_log(folder: Path, name: Str) -> List<Reading> {
  claim if succeeds { is_in_order(result) }

  path: Path = "{folder}/yaw/{name}.csv"
  text = read_whole_rows(path)
  yaw_log.parse(text) catch e { fail BadFile { path: "{path}", problem: "{e}" } }
}

// Whatever writes the file may be partway through its last row. A heading of 27 in place of 271
// could cost a whole turn, and a wind of 2 in place of 25 would make a storm look calm.
fn read_whole_rows(path: Path) -> Text {
  var contents = io.read(path)
  if contents.find_last('\n') is some(end) and end + 1 < contents.size {
    Log.line("untwist: {path}: the last row has no line ending, so it isn't counted yet")
    contents.truncate(end + 1)
  }

  contents.into_text() else fail io.error(path, :not_utf8)
}
