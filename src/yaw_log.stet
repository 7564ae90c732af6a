// Reads a turbine's yaw log, which is CSV with the columns `time` and `heading`.
import csv
import ./counting { is_in_order }
import ./csv_files
import ./turbine { Reading }

type Bearing = F64 where 0.0 <= it <= 360.0, "must be 0 to 360"

data Row { time: Moment, heading: Bearing }
Row is csv.Csv

// Returns the readings, in order of time. It's the bearings that are rounded and not the steps
// between them, so the error doesn't build up.
pub fn parse(text: Str) -> List<Reading> {
  claim if succeeds { is_in_order(result) }

  var readings = List<Reading>(), reader = csv_files.reader<Row>(text)
  while reader.next() {
    row = reader.decode<Row>(csv.RecordOptions { trim_cells: true })
    if readings.last() is some(previous) and row.time <= previous.time {
      fail csv.RecordError {
        column: "time",
        line: reader.line,
        message: "must be later than the row above",
      }
    }

    degrees = row.heading.round().to_int(0, 360) else panic("a bearing is 0 to 360")
    readings.push(Reading { time: row.time, heading: degrees % 360 })
  }

  readings
}

// Time past both `now` and a log's last row hasn't happened yet, so the log isn't silent in it.
pub fn happened_until(log: [Reading], now: Moment) -> Moment {
  claim result == now or any reading in log { reading.time == result }
  claim result >= now
    and if is_in_order(log) {
      every reading in log { reading.time <= result }
    }

  if log.last() is some(last) { max(last.time, now) } else { now }
}
