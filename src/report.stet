// The text that the commands print.
import time
import unicode
import ./farm { Farm, is_due }
import ./farm_plan { FarmPlan, Reason, max_days_ahead }
import ./ledger { Ledger }
import ./maneuver { Direction, Entry, Order, Outcome, Period }
import ./turbine { Doubt, Inspection }

pub fn status(farm: Farm, ledger: Ledger, unsure: Map<Text, Doubt>) -> Text {
  var rows: List<List<Text>> = [["turbine", "twist", "logged until", "state"]]
  for listing in farm.turbines {
    record = ledger.turbines[listing.name]
    logged_until = if record.last_reading is some(last) { timestamp(last.time) } else { "never" }
    state = if record.under_way is not none {
      "unconfirmed"
    } else if unsure.has(listing.name) {
      "unsure"
    } else if is_due(record.twist, farm.limit_for(listing)) {
      "due"
    } else {
      "ok"
    }

    rows.push([listing.name, "{record.twist}°", logged_until, state])
  }

  unicode.format_table(rows, [:left, :right])
}

pub fn plan(farm: Farm, planned: FarmPlan) -> Text {
  if planned.waves.is_empty() { return last_lines(planned) }

  var rows: List<List<Text>> = [["start", "end", "turbine", "twist", "turn"]]
  for wave in planned.waves {
    for candidate in wave.turbines {
      rows.push([
        timestamp(wave.period.start),
        timestamp(wave.period.end),
        candidate.turbine,
        "{candidate.twist}°",
        "{farm.turn_back}° {Direction.toward_center(candidate.twist).name}",
      ])
    }
  }

  unicode.format_table(rows, [:left, :left, :left, :right]) + last_lines(planned)
}

// What `plan` and `run` print after the maneuvers.
pub fn last_lines(planned: FarmPlan) -> Text {
  var text = if planned.waves.is_empty() { "no maneuvers are planned\n" } else { "" }
  for each in planned.left_out { text.add("{each.turbine} {explain(each.reason)}\n") }
  text
}

fn explain(reason: Reason) -> Text {
  match reason {
    :no_calm_time(twist, is_cut_short) => {
      ending = if is_cut_short { " in the next {max_days_ahead} days" } else { "" }
      "is due at {twist}°, but the forecast has no calm time with a free outage slot{ending}"
    }
    :yaw_fault(twist, until) =>
      "is due at {twist}°, but waits until {timestamp(until)} after a yaw fault"
    :unconfirmed => "has an unconfirmed maneuver, which keeps its outage slot until a run ends it"
    :unsure(doubt) => "is unsure, and needs {doubt.remedy}"
  }
}

// Lists every maneuver and inspection on record, in the order that they started.
pub fn history(ledger: Ledger) -> Text {
  var events = List<(Moment, List<Text>)>()
  for name, record in ledger.turbines {
    // These go first, since an inspection at a maneuver's start can only have come before it.
    for seen in record.inspections {
      events.push(
        (seen.time, [name, "{seen.twist_before}°", "-", "{seen.twist_seen}°", "inspected"])
      )
    }

    for entry in record.history {
      turned = entry.turn().map(turn => "{turn.degrees}°") else "?"
      after = entry.turn().map(turn => "{turn.twist_left}°") else "?"
      events.push(
        (
          entry.order.period.start,
          [name, "{entry.twist_before}°", turned, after, describe(entry.outcome)],
        )
      )
    }

    if record.under_way is some(order) {
      events.push((order.period.start, [name, "{record.twist}°", "?", "?", "unconfirmed"]))
    }
  }

  events.sort_by(((start, _)) => start)
  var rows: List<List<Text>> = [["start", "turbine", "before", "turned", "after", "outcome"]]
  for (start, cells) in events { rows.push([timestamp(start)] + cells) }
  unicode.format_table(rows, [:left, :left, :right, :right, :right])
}

pub fn started(order: Order) -> Text {
  event(order.period.start, order.turbine, "started: {order.degrees}° {order.direction.name}")
}

pub fn unsure_at_start(name: Str, period: Period) -> Text {
  event(period.start, name, "skipped: twist is unsure")
}

pub fn no_longer_due(name: Str, period: Period, twist: Int) -> Text {
  event(period.start, name, "skipped: no longer due at {twist}°")
}

pub fn no_slot(name: Str, period: Period) -> Text {
  event(period.start, name, "skipped: no outage slot is free")
}

pub fn unconfirmed(order: Order) -> Text {
  event(order.period.end, order.turbine, "unconfirmed: no answer, so it keeps its outage slot")
}

pub fn ended(name: Str, entry: Entry) -> Text {
  result = if entry.turn() is some(turn) {
    "turned {turn.degrees}°, twist is now {turn.twist_left}°"
  } else {
    "twist is unsure"
  }

  event(entry.stopped_at, name, "{describe(entry.outcome)}: {result}")
}

pub fn inspected(name: Str, inspection: Inspection) -> Text {
  change = "twist was {inspection.twist_before}°, and is now {inspection.twist_seen}°"
  event(inspection.time, name, "inspected: {change}")
}

fn event(moment: Moment, name: Str, text: Str) -> Text { "{timestamp(moment)}  {name}  {text}\n" }

fn describe(outcome: Outcome) -> Text {
  match outcome {
    :completed => "completed"
    :abandoned(cause) => "abandoned ({cause.text})"
  }
}

// Unlike a Moment's own text, this has no fraction on a whole second.
pub fn timestamp(moment: Moment) -> Text { "{time.Timestamp.of(moment)}" }
