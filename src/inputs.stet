// Reads the files that the operator keeps in a farm's folder.
import io
import json
import ./counting { is_in_order }
import ./farm { Farm }
import ./forecast { Forecast }
import ./simulator { Conditions }
import ./turbine { Reading }
import ./yaw_log

pub data BadFile { path: Text, problem: Text }

pub fn read_farm(folder: Path) -> Farm {
  path: Path = "{folder}/farm.json"
  text = io.read_text(path)
  json.decode_strict<Farm>(text) catch e { fail BadFile { path: "{path}", problem: "{e}" } }
}

pub fn read_forecast(folder: Path) -> Forecast {
  path: Path = "{folder}/forecast.csv"
  text = io.read_text(path)
  forecast.parse(text) catch e { fail BadFile { path: "{path}", problem: "{e}" } }
}

// With no simulation.json, nothing goes wrong.
pub fn read_conditions(folder: Path, farm: Farm) -> Conditions {
  path: Path = "{folder}/simulation.json"
  text = io.read_text(path) catch io.Error { reason: :missing, .. } { return Conditions {} }
  conditions = json.decode_strict<Conditions>(text) catch e {
    fail BadFile { path: "{path}", problem: "{e}" }
  }

  for fault in conditions.faults {
    if not farm.turbines.any(listing => listing.name == fault.turbine) {
      fail BadFile {
        path: "{path}",
        problem: "the farm has no turbine {json.quote(fault.turbine)}",
      }
    }
  }

  conditions
}

pub fn read_yaw_log(folder: Path, name: Str) -> List<Reading> {
  claim if succeeds { is_in_order(result) }

  path: Path = "{folder}/yaw/{name}.csv"
  var text = io.read_text(path)

  // The logger may be partway through its last row, and 27 in place of 271 could cost a whole turn.
  if text.find_last('\n') is some(end) and end + 1 < text.size {
    Log.line("untwist: {path}: the last row has no line ending, so it isn't counted yet")
    text.truncate(end + 1)
  }

  yaw_log.parse(text) catch e { fail BadFile { path: "{path}", problem: "{e}" } }
}
