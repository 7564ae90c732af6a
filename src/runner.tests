// These tests run whole waves against a fake farm, which knows where each nacelle really is.
import io
import sim
import system { FakeDisk, FakeStdout }
import ./maneuver { Outcome, Stop }
import ./planner { Candidate }
import ./state_files { Saves }
import ./turbine { Reading, Turbine }

const cap = 2
const starting_twists = Map<Text, Int>.of_pairs([("A", 100), ("B", -200), ("C", 300), ("D", -90)])
const degrees = 90

const settings = Farm {
  outage_cap: cap,
  wind_threshold: 6.0,
  twist_limit: degrees,
  turn_back: degrees,
  yaw_rate: 30,
  turbines: [],
}

// Each nacelle turns 30 degrees a minute, and the wind stops B after its first minute.
shared type FakeFarm {
  twists: Map<Text, Int> = starting_twists,
  turned: Map<(Text, Int), Int> = Map(),  // for each order that it has heard of
  stopped: Set<(Text, Int)> = Set(),
  out: Set<Text> = Set(),  // the turbines that are producing no power
  most_out: Int = 0,
  silent: Set<Text> = Set(),  // These controllers act, but their answers are lost.
}

FakeFarm is Controllers {
  fn turn(edit self, order: Order, until: Moment) -> Controllers.turn {
    key = (order.turbine, Int(order.number))
    if @stopped.has(key) { return :halted }
    @out.add(order.turbine)
    @most_out = max(@most_out, @out.size)

    reach = if order.turbine == "B" { 30 } else { order.degrees }
    before = @turned.get(key) else 0
    after = max(before, min(30 * ((until - order.period.start) / 1m), reach))
    @turned[key] = after
    @twists[order.turbine] += order.direction.sign * (after - before)
    if @silent.has(order.turbine) { :down } else if after == reach { :halted } else { :turning }
  }

  fn stop(edit self, order: Order) -> Controllers.stop {
    if @silent.has(order.turbine) or sim.should_fail("stop") { return :down }
    if not @twists.has(order.turbine) { return :ended(:lost) }

    key = (order.turbine, Int(order.number))
    if @stopped.add(key) { @out.swap_remove(order.turbine) }
    turned = @turned.get(key) else 0
    is_windy = order.turbine == "B" and turned == 30
    stop = Stop {
      turned,
      time: order.period.start + 1m * (turned / 30),
      cause: if is_windy { :high_wind } else { :interrupted },
    }

    :ended(:stopped(stop))
  }
}

with Controllers = FakeFarm {},
  Fs, Disk, FileInfo, FileControl = FakeDisk.new(),
  Saves = state_files.new_limit(),
  Stdout, Console = FakeStdout.new()

fn runner() -> Runner { Runner { folder: "turbines", pace: 10ms } }

fn save_new_records() {
  io.make_folders("turbines")
  for name, twist in starting_twists { records.save("turbines", name, Turbine.new(twist)) }
}

fn saved_ledger() -> Ledger { Ledger.new(cap, records.load_all("turbines")) }

// Each of `groups` has a letter for each turbine in a wave.
fn waves_of(groups: [Str]) -> List<Wave> {
  List.filled_by(groups.size, i => {
    start = Moment.epoch() + 3m * i
    turbines = groups[i].char_list().map(letter => {
      Candidate { turbine: "{letter}", twist: starting_twists["{letter}"], limit: degrees }
    })

    Wave { period: Period { start, end: start + 3m }, turbines }
  })
}

fn empty_logs() -> Map<Text, RestOfLog> {
  Map.of(
    starting_twists.keys(),
    name => (name, RestOfLog { readings: [], happened_until: Moment.epoch() }),
  )
}

fn run_waves(groups: [Str], logs: Map<Text, RestOfLog> = empty_logs()) -> Bool {
  with Books = saved_ledger() { runner().run(settings, waves_of(groups), logs) }
}

fn settle() -> Bool {
  with Books = saved_ledger() { runner().settle() }
}

fn outcomes(name: Str) -> List<Outcome> {
  saved_ledger().record(name).history.map(entry => entry.outcome)
}

fn is_within_cap() -> Bool { Controllers.out.size <= cap }

// Every maneuver that a controller heard of has ended on record, and every saved twist is true.
fn expect_true_records() {
  saved = saved_ledger()
  expect saved.slots.is_empty() and Controllers.out.is_empty()
  for name, record in saved.turbines { expect record.twist == Controllers.twists[name] }
  for (name, number), turned in Controllers.turned {
    entry = saved.record(name).history[number - 1]
    turn = entry.turn() else panic("no controller here loses an order that it has had")
    expect turn.degrees == turned and (entry.outcome is :completed) == (turned == degrees)
    expect turn.twist_left.abs() == entry.twist_before.abs() - turned
  }
}

test "a wave's maneuvers run at once, and one that's abandoned doesn't stop the others" {
  save_new_records()
  expect not always(is_within_cap, () => run_waves(["AB", "CD"]))
  expect Controllers.most_out == 2
  expect Controllers.twists.values() == [10, -170, 210, 0]
  expect outcomes("A") == [:completed] and outcomes("B") == [:abandoned(:high_wind)]
  expect_true_records()
}

test "in any order of tasks, a wave that's too large is held to the cap" {
  save_new_records()
  _ = always(is_within_cap, () => simulate(only: [], () => run_waves(["ABCD"])))
  expect_true_records()
}

test "a controller that goes silent keeps its slot, until a later run hears from it" {
  save_new_records()
  Controllers.silent.add("A")
  expect not always(is_within_cap, () => run_waves(["A", "CD"]))
  expect outcomes("C").size + outcomes("D").size == 1
  expect not settle() and saved_ledger().turbines_out() == ["A"]

  Controllers.silent.clear()
  _ = settle()
  expect saved_ledger().record("A").twist == 70
  expect_true_records()
}

test "with no slot free, readings are still counted, and only a due turbine is a failure" {
  save_new_records()
  Controllers.silent.extend(["A", "B"])
  _ = run_waves(["AB"])

  (heading, twist, is_due) = each((340, 280, true), (120, 60, false))
  var logs = empty_logs()
  logs["C"].readings = List.filled_by(3, i => {
    Reading { time: Moment.epoch() + 1m * (i - 2), heading: [0, 240, heading][i] }
  })

  expect run_waves(["C"], logs) == not is_due
  expect saved_ledger().record("C").twist == twist and outcomes("C").is_empty()
}

test "a record that was renamed while unconfirmed is ended under its new name" {
  save_new_records()
  Controllers.silent.add("A")
  _ = run_waves(["A"])
  io.rename("turbines/A.json", "turbines/E.json")

  Controllers.silent.clear()
  _ = settle()
  expect saved_ledger().record("E").twist == 70 and not io.exists("turbines/A.json")
}

test "a turn that gets no answer abandons the maneuver" {
  save_new_records()
  Controllers.turn.answer_next(each(:down, :timed_out, :malformed))
  expect not run_waves(["A"])
  expect outcomes("A") == [:abandoned(:no_answer)]
}

test "nothing turns if its start can't be saved" {
  save_new_records()
  Fs.free_bytes = 0
  expect run_waves(["AC"]) fails io.Error { reason: :full, .. }
  expect Controllers.turn never called
}

type Delay = Int where 0 <= it <= 300

test "a cancel at any time leaves every maneuver ended and saved" (delay: Delay) {
  save_new_records()
  with Books = saved_ledger() {
    _ = tasks.limit_waits(
      1ms * delay,
      () => runner().run(settings, waves_of(["AB", "CD"]), empty_logs()),
    )
  }

  expect_true_records()
}

test "whatever is lost, late or fails, the cap holds and no maneuver is lost" {
  save_new_records()
  always(is_within_cap, () => {
    simulate(() => {
      _ = run_waves(["AB", "CD"]) catch _ { false }
    })

    _ = settle()
  })

  expect_true_records()
}

fn expect_to_survive_restarts(faults: [sim.FaultKind]) {
  save_new_records()
  always(is_within_cap, () => {
    simulate(only: faults, () => sim.with_crashes(() => {
      {
        _ = settle()
        if saved_ledger().turbines.all((_, record) => record.history.is_empty()) {
          _ = run_waves(["AB", "CD"])
        }
      } catch _ {}
    }))

    _ = settle()
  })

  expect_true_records()
}

test "the same holds if the tool crashes, and starts again" {
  expect_to_survive_restarts(sim.FaultKind.all)
}

// The test above has too many faults for a thorough run to try each one.
test "the same holds for a crash at every step" { expect_to_survive_restarts([:crash]) }
