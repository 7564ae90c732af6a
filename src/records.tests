import system { FakeDisk }
import ./maneuver { Period, Stop }
import ./state_files { Saves }
import ./turbine { Reading }

with Fs, Disk, FileInfo, FileControl = FakeDisk.new(), Saves = state_files.new_limit()

test "a record reads back as it was saved" {
  start = Moment.epoch() + 1h
  var record = Turbine.new(-1500)
  record.follow_log([Reading { time: start - 1500us, heading: 12 }], none)
  _ = record.inspect(start - 7us, -1860)
  _ = record.start("A", 720, Period { start, end: start + 24m })
  _ = record.finish(Stop { turned: 30, time: start + 1m, cause: :fault })
  _ = record.start("A", 720, Period { start: start + 24m, end: start + 48m })

  expect load_all("turbines").is_empty()
  io.make_folders("turbines")
  save("turbines", "A", record)
  io.save("turbines/.A.json", "half of a sa")
  expect load_all("turbines") == Map.of_pairs([("A", record)])
}

test "a damaged record is refused, and not taken for a new turbine" {
  io.make_folders("turbines")
  io.save("turbines/A.json", each("", "\{}", `{"twist": 5, "twits": 6}`))
  expect load_all("turbines") fails BadFile { path: "turbines/A.json", .. }
}

test "a record from before there were inspections still opens" {
  io.make_folders("turbines")
  io.save(
    "turbines/A.json",
    `{"twist":80,"last_reading":{"time":"1970-01-01T00:00:00.000Z","heading":90},"history":[]}`,
  )
  var record = Turbine.new(80)
  record.follow_log([Reading { time: Moment.epoch(), heading: 90 }], none)
  expect load_all("turbines") == Map.of_pairs([("A", record)])
}
