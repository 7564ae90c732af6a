// The wind forecast, which is CSV with the columns `hour` and `wind`.
import csv
import ./csv_files
import ./farm { WindSpeed }

pub data Hour { start: Moment, wind: WindSpeed }
Hour is csv.Csv { start as "hour" }

pub fn Hour.end(self) -> Moment { @start + 1h }

// The hours are in order and don't overlap, but there may be gaps between them.
pub data Forecast { hours: List<Hour> }
  where every i in 1..hours.size { hours[i - 1].end() <= hours[i].start }

pub fn parse(text: Str) -> Forecast {
  var hours = List<Hour>(), reader = csv_files.reader<Hour>(text)
  while reader.next() {
    hour = reader.decode<Hour>(csv.RecordOptions { trim_cells: true })
    if hours.last() is some(previous) and hour.start < previous.end() {
      fail csv.RecordError {
        column: "hour",
        line: reader.line,
        message: "must be at least an hour after the row above",
      }
    }

    hours.push(hour)
  }

  Forecast { hours }
}
