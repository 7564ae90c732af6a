import cli
import io
import system
import ./farm { Farm }
import ./forecast { Forecast }
import ./inputs { BadFile }
import ./ledger { Ledger }
import ./planner { Candidate, Plan }
import ./report

// Tracks the cable twist of a wind farm's turbines, and untwists them when the wind is low.
data Options {
  folder: cli.File,  // the farm's folder, which has farm.json
  now: Moment?,      // act as if it were this time
  command: Command,
}

type Command =
  | status  // show each turbine's twist
  | plan    // show the maneuvers that are due, and when they'd run

Options is cli.Cli { folder as "FARM", now as "--now TIME", command as "COMMAND" }

fn load_ledger(folder: Path, farm: Farm, now: Moment) -> Ledger {
  var ledger = Ledger.new(farm.outage_cap, Map())
  for listing in farm.turbines {
    readings = inputs.read_yaw_log(folder, listing.name, now)
    ledger.follow_log(listing.name, listing.starting_twist, readings)
  }

  ledger
}

fn make_plan(farm: Farm, wind: Forecast, ledger: Ledger, now: Moment) -> Plan {
  candidates = farm.turbines.map(listing => {
    Candidate { turbine: listing.name, twist: ledger.turbines[listing.name].twist }
  })

  planner.plan(farm, wind, candidates, ledger.free_slots(), now.round_up(1m))
}

fn execute(folder: Path, command: Command, now: Moment) -> u8 {
  farm = inputs.read_farm(folder)
  match command {
    :status => io.write_stdout(report.status(farm, load_ledger(folder, farm, now)))
    :plan => {
      plan = make_plan(farm, inputs.read_forecast(folder), load_ledger(folder, farm, now), now)
      io.write_stdout(report.plan(farm, plan))
      if not plan.waiting.is_empty() { return 1 }
    }
  }

  0
}

fn main() -> u8 {
  options = cli.read<Options>("untwist") catch e { return cli.report(e) }
  execute(options.folder.path(), options.command, options.now else Clock.now()) catch failure {
    message = match failure {
      BadFile(file) => "{file.path}: {file.problem}"
      io.Error(error) => "{error.unquoted()}"
    }

    io.report(2, "untwist: {system.unquoted_line(message)}")
  }
}
