import ./turbine { Turbine }

fn problem(rows: Str) -> Text {
  _ = parse("time,heading\n{rows}") catch e { return "{e}" }
  "none"
}

test "bearings are rounded to whole degrees, and other columns are ignored" {
  readings = parse("""
    time,power,heading
    1970-01-01T00:00:00Z,1200,271.4
    1970-01-01T01:10:00+01:00,900,359.7
    """)
  expect readings == [
    Reading { time: Moment.epoch(), heading: 271 },
    Reading { time: Moment.epoch() + 10m, heading: 0 },
  ]
}

test problem {
  ""                         => "none"
  "2027-01-07T08:00:00Z,361" => "heading: must be 0 to 360, on line 2"
  "2027-01-07T08:00:00Z,NaN" => "heading: must be 0 to 360, on line 2"
  "2027-01-07T08:00:00Z,"    => "heading: is empty, but must be a number, on line 2"
  "yesterday,10"             => "time: must be a date and time, such as 2026-01-02T03:04:05Z, on line 2"
  "2027-01-07T08:00:00Z,10\n2027-01-07T08:00:00Z,20" => "time: must be later than the row above, on line 3"
}

// In tenths of a degree. A swing of over 179° can be rounded to 180°, which could be either way.
type Swing = Int where -1790 <= it <= 1790

test "rounding never puts the twist out by a degree" (first: u16, swings: List<Swing>) {
  var rows = "time,heading\n"
  for i in 0..=swings.size {
    tenths = (Int(first) + swings[..i].sum()).floor_mod(3600)
    rows.add("{Moment.epoch() + 1m * i},{tenths / 10}.{tenths % 10}\n")
  }

  var turbine = Turbine.new(0)
  turbine.follow_log(parse(rows), none)
  expect (10 * turbine.twist - swings.sum()).abs() < 10
}
