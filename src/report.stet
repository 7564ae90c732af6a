// The text that the commands print.
import time
import unicode
import ./farm { Farm }
import ./ledger { Ledger }

pub fn status(farm: Farm, ledger: Ledger) -> Text {
  var rows: List<List<Text>> = [["turbine", "twist", "logged until", "state"]]
  for listing in farm.turbines {
    turbine = ledger.turbines[listing.name]
    logged_until = if turbine.last_reading is some(last) { timestamp(last.time) } else { "never" }
    state = if farm.is_due(turbine.twist) { "due" } else { "ok" }
    rows.push([listing.name, "{turbine.twist}°", logged_until, state])
  }

  unicode.format_table(rows, [:left, :right])
}

// Unlike a Moment's own text, this has no fraction on a whole second.
fn timestamp(moment: Moment) -> Text { "{time.Timestamp.of(moment)}" }
