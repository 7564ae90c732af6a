fn at(minute: Int) -> Moment { Moment.epoch() + 1m * minute }

fn every_ten_minutes(headings: [Heading]) -> List<Reading> {
  List.filled_by(headings.size, i => Reading { time: at(10 * i), heading: headings[i] })
}

fn twist_after(twist: Degrees, headings: [Heading]) -> Int {
  var turbine = Turbine.new(twist)
  turbine.follow_log(every_ten_minutes(headings))
  turbine.twist
}

test twist_after {
  40, []                   => 40
  40, [270]                => 40
  0, [350, 10]             => 20
  0, [10, 350]             => -20
  0, [0, 120, 240, 0, 120] => 480
  0, [0, 240, 120, 0, 240] => -480
  100, [0, 90, 170, 90, 0] => 100
  10, [90, 270]            => 190
  -10, [90, 270]           => -190
}

type Swing = Int where -180 < it < 180

test "the twist is the nacelle's net movement, however the log is split, repeated or trimmed" (
  first: Heading,
  swings: List<Swing>,
  split: u8,
  trim: u8,
) {
  var headings: List<Heading> = [first], bearing: Int = first
  for swing in swings {
    bearing += swing
    headings.push(bearing.floor_mod(360))
  }

  log = every_ten_minutes(headings)
  read_first = Int(split) % (log.size + 1)
  var turbine = Turbine.new(0)
  turbine.follow_log(log[..read_first])
  turbine.follow_log(log[Int(trim) % (read_first + 1)..])
  turbine.follow_log(log)
  expect turbine.twist == swings.sum()
}
