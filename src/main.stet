import cli
import io
import sockets
import system
import ./commands { CannotInspect }
import ./controllers { Controllers }
import ./farm { GivenTwist, is_limit_of }
import ./farm_plan { is_safe }
import ./inputs { BadFile }
import ./ledger { Ledger }
import ./runner { Runner }
import ./turbine { Turbine }

// Every maneuver takes its settings from farm.json, and its period is calm in forecast.csv.
claim before Runner.untwist(_, settings, _, _, _, period) {
  (any inputs.read_farm(_) returned farm { identical(farm, settings) })
    and any inputs.read_forecast(_) returned forecast { is_safe(period, settings, forecast) }
}

// Whether a turbine is still due goes by its own limit, or by the farm's if it has none.
claim before Runner.untwist(_, settings, name, limit, _, _) { is_limit_of(name, limit, settings) }

// Whatever its limit, a turbine that's due has at least as much twist as a maneuver takes out.
claim before Runner.untwist(_, settings, _, limit, _, _) { settings.turn_back <= limit }

// The runner's claims cover every maneuver, since there's no other way to start, drive or end one.
claim never uses Turbine.start except [Ledger.start]
claim never uses Ledger.start except [Runner.untwist]
claim never uses Controllers.turn except [Runner.untwist]
claim never uses Controllers.stop except [Runner.conclude]
claim never uses Turbine.finish except [Ledger.finish]
claim never uses Turbine.write_off except [Ledger.finish]
claim never uses Ledger.finish except [Runner.conclude]

// No other command can replace a twist.
claim never uses Turbine.inspect except [commands.inspect]

// Tracks the cable twist of a wind farm's turbines, and untwists them when the wind is low.
data Options {
  folder: cli.File,  // the farm's folder, which has farm.json
  now: Moment?,      // act as if it were this time
  command: Command,
}

type Command =
  | status                               // show each turbine's twist
  | plan                                 // show the maneuvers that are due, and when they'd run
  | run(RunOptions)                      // carry out the plan on simulated controllers
  | inspect(name: Text, InspectOptions)  // record the twist that was seen on a turbine's cable
  | history                              // list every maneuver and inspection

data RunOptions {
  pace: Duration = 10ms,  // the real time that a minute of turning takes
} where pace >= 0s, "--pace can't be negative"

data InspectOptions {
  twist: GivenTwist,  // degrees from center, and clockwise is positive
}

Options is cli.Cli { folder as "FARM", now as "--now TIME", command as "COMMAND" }
RunOptions is cli.Cli
InspectOptions is cli.Cli { twist as "--twist DEGREES" }

// A signal cancels the run, which then stops its maneuvers and records where they got to.
fn run_until_signal(folder: Path, now: Moment, pace: Duration) -> Bool {
  (is_all_well, received) = sockets.until_signal([:int, :term, :hup], runner.time_to_finish, () => {
    commands.run(folder, now, pace)
  })

  if received is some(signal) { Signals.exit_with_signal(signal) }
  is_all_well
}

// Returns false if a turbine needs attention.
fn execute(folder: Path, command: Command, now: Moment) -> Bool {
  match command {
    :status => commands.status(folder, now)
    :plan => return commands.plan(folder, now)
    :run(run) => return run_until_signal(folder, now, run.pace)
    :inspect(name, seen) => commands.inspect(folder, name, seen.twist, now)
    :history => commands.history(folder)
  }

  true
}

fn main() -> u8 {
  options = cli.read<Options>("untwist") catch e { return cli.report(e) }
  now = options.now else Clock.now()
  is_all_well = execute(options.folder.path(), options.command, now) catch failure {
    message = match failure {
      BadFile(file) => "{file.path}: {file.problem}"
      CannotInspect(refused) => "can't inspect {refused.name}: {refused.reason}"
      io.Error(error) => "{error.unquoted()}"
    }

    return io.report(2, "untwist: {system.unquoted_line(message)}")
  }

  if is_all_well { 0 } else { 1 }
}
