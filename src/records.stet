// Keeps the turbines' records on disk. Each has a file to itself, so maneuvers that run at once
// never write to the same one.
import io
import json
import ./inputs { BadFile }
import ./state_files
import ./turbine { Turbine }

pub fn file_of(folder: Path, name: Str) -> Path { "{folder}/{name}.json" }

// Returns every record in the folder, even that of a turbine which the farm no longer lists.
pub fn load_all(folder: Path) -> Map<Text, Turbine> { load_where(folder, _ => true) }

// Doesn't read the other records, so they may be damaged.
pub fn load_where(folder: Path, is_wanted: fn(Str) -> Bool) -> Map<Text, Turbine> {
  var turbines = Map<Text, Turbine>()
  files = io.list_names(folder) catch io.Error { reason: :missing, .. } { return turbines }
  for file in files {
    name = file.strip_suffix(".json") else continue
    if name.starts_with(".") { continue }  // A save that was cut off can leave a hidden file.
    if not is_wanted(name) { continue }
    path: Path = "{folder}/{file}"
    saved = io.read(path)
    turbines[name] = json.decode_saved<Turbine>(saved) catch e {
      fail BadFile { path: "{path}", problem: "{e}" }
    }
  }

  turbines
}

pub fn save(folder: Path, name: Str, record: Turbine) {
  state_files.save(file_of(folder, name), json.encode(record))
}
