import ./maneuver { Outcome }

fn at(minute: Int) -> Moment { Moment.epoch() + 1m * minute }

fn every_ten_minutes(headings: [Heading]) -> List<Reading> {
  List.filled_by(headings.size, i => Reading { time: at(10 * i), heading: headings[i] })
}

fn twist_after(twist: Degrees, headings: [Heading]) -> Int {
  var turbine = Turbine.new(twist)
  turbine.follow_log(every_ten_minutes(headings), none)
  turbine.twist
}

test twist_after {
  40, []                   => 40
  40, [270]                => 40
  0, [350, 10]             => 20
  0, [10, 350]             => -20
  0, [0, 120, 240, 0, 120] => 480
  0, [0, 240, 120, 0, 240] => -480
  100, [0, 90, 170, 90, 0] => 100
  10, [90, 270]            => 190
  -10, [90, 270]           => -190
}

type Swing = Int where -180 < it < 180

test "the twist is the nacelle's net movement, however the log is split, repeated or trimmed" (
  first: Heading,
  swings: List<Swing>,
  split: u8,
  trim: u8,
) {
  var headings: List<Heading> = [first], bearing: Int = first
  for swing in swings {
    bearing += swing
    headings.push(bearing.floor_mod(360))
  }

  log = every_ten_minutes(headings)
  read_first = Int(split) % (log.size + 1)
  var turbine = Turbine.new(0)
  turbine.follow_log(log[..read_first], none)
  turbine.follow_log(log[Int(trim) % (read_first + 1)..], none)
  turbine.follow_log(log, none)
  expect turbine.twist == swings.sum()
}

fn Turbine.start_at(edit self, minute: Int, degrees: Arc) -> Order {
  @start("A", degrees, Period { start: at(minute), end: at(minute + 30) })
}

fn ending(twist: Degrees, turned: Arc) -> (Outcome, Int) {
  var turbine = Turbine.new(twist)
  _ = turbine.start_at(0, 720)
  entry = turbine.finish(Stop { turned, time: at(24), cause: :high_wind })
  expect turbine.history == [entry] and entry.turn()?.twist_left == turbine.twist
  (entry.outcome, turbine.twist)
}

test ending {
  800, 720  => (:completed, 80)
  -720, 720 => (:completed, 0)
  800, 719  => (:abandoned(:high_wind), 81)
  -800, 300 => (:abandoned(:high_wind), -500)
  800, 0    => (:abandoned(:high_wind), 800)
}

test "the log waits until a maneuver has ended" {
  log = every_ten_minutes([0, 100, 0, 260, 270])
  var turbine = Turbine.new(800)
  turbine.follow_log(log[..1], none)
  _ = turbine.start_at(10, 720)
  turbine.follow_log(log, none)
  expect turbine.twist == 800

  _ = turbine.finish(Stop { turned: 200, time: at(30), cause: :fault })
  turbine.follow_log(log, none)
  expect turbine.twist == 800 + 100 - 200 + 10
}

// Each reading is 10° past the one before. Returns the minute that an hour's gap stops the count
// at.
fn counted_until(minutes: [Int], maneuvers: [(Int, Int)]) -> Int {
  var turbine = Turbine.new(800)
  for (start, stop) in maneuvers {
    _ = turbine.start_at(start, 720)
    _ = turbine.finish(Stop { turned: 0, time: at(stop), cause: :fault })
  }

  turbine.follow_log(
    List.filled_by(minutes.size, i => Reading { time: at(minutes[i]), heading: 10 * i }),
    1h,
  )
  last = turbine.last_reading else panic("the first reading always counts")
  expect turbine.twist == 800 + last.heading
  (last.time - at(0)) / 1m
}

test counted_until {
  [500, 560, 620], []            => 620
  [0, 60, 121, 122], []          => 60
  [0, 84], [(30, 54)]            => 84
  [0, 85], [(30, 54)]            => 0
  [0, 71], [(30, 40)]            => 0  // The rest of an abandoned maneuver's period is silence.
  [0, 100], [(10, 30), (40, 60)] => 100
  [0, 101], [(10, 30), (40, 60)] => 0
  [0, 60, 91], [(50, 80)]        => 0  // A row from during a maneuver doesn't end a silence.
  [30, 91], [(0, 30), (91, 120)] => 30
}

// Counts the first two rows, takes an inspection of 500°, and then counts them all.
fn twist_after_inspection(minute: Int) -> Int {
  log = every_ten_minutes([0, 100, 130, 137])
  var turbine = Turbine.new(0)
  turbine.follow_log(log[..2], none)
  expect turbine.inspect(at(minute), 500).twist_before == 100
  turbine.follow_log(log, none)
  turbine.twist
}

test twist_after_inspection {
  10 => 537  // The row at that time has been counted, and is still the one to measure from.
  11 => 507
  20 => 507
  21 => 500
  31 => 500
}

test "the first reading since an inspection adds nothing, even after a maneuver" {
  log = every_ten_minutes([0, 10, 20, 30, 40])
  var turbine = Turbine.new(0)
  turbine.follow_log(log[..1], none)
  _ = turbine.inspect(at(5), 800)
  _ = turbine.start_at(5, 720)
  _ = turbine.finish(Stop { turned: 200, time: at(25), cause: :fault })
  turbine.follow_log(log, none)
  expect turbine.twist == 800 - 200 + 10
}

test "an inspection ends a silence, and starts the next" {
  var turbine = Turbine.new(0)
  expect turbine.why_unsure(at(0), 1h) == :silent_log
  _ = turbine.inspect(at(100), 800)
  expect turbine.why_unsure(at(160), 1h) is none
  expect turbine.why_unsure(at(161), 1h) == :silent_log

  minute = each(160, 161)
  turbine.follow_log([Reading { time: at(minute), heading: 0 }], 1h)
  expect (turbine.last_reading is none) == (minute == 161)
}

type Step =
  | swing(Swing)  // The nacelle follows the wind, and that's logged.
  | untwist(turned: Turned, is_logged: Bool)
  | read_log

type Turned = Int where 0 <= it <= 720

// The log is read only now and then, so readings from before a maneuver often arrive after it.
test "the recorded twist is the true one, through any mix of readings and maneuvers" (
  steps: List<Step>,
) {
  start = each(-1_000_000, 1_000_000)
  var turbine = Turbine.new(start), truth = start, minute = 0
  var log: List<Reading> = [Reading { time: at(0), heading: truth.floor_mod(360) }]
  for step in steps {
    match step {
      :swing(swing) => {
        truth += swing
        minute += 10
        log.push(Reading { time: at(minute), heading: truth.floor_mod(360) })
      }
      :untwist(turned, is_logged) => {
        _ = turbine.start_at(minute, 720)
        _ = turbine.finish(Stop { turned, time: at(minute + 20), cause: :fault })
        for part in [turned / 2, turned - turned / 2] {
          truth -= start.sign() * part
          minute += 10
          if is_logged {
            log.push(Reading { time: at(minute), heading: truth.floor_mod(360) })
          }
        }
      }
      :read_log => {
        turbine.follow_log(log, none)
        expect turbine.twist == truth
      }
    }
  }

  turbine.follow_log(log, none)
  expect turbine.twist == truth
}
