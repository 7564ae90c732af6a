import system { FakeDisk }

with Fs, Disk, FileInfo, FileControl = FakeDisk.new()

// Each kind of CSV file that a farm has.
table Sheet | time_column: Str | number_column: Str {
  yaw_log   | "time"           | "heading"
  forecast  | "hour"           | "wind"
}

// Returns the number in each row, or none if a file with these contents is refused.
fn Sheet.numbers_in(self, contents: [u8]) -> List<F64>? {
  io.make_folders("farm/yaw")
  io.save("farm/yaw/A.csv", contents)
  io.save("farm/forecast.csv", contents)
  numbers = {
    match self {
      :yaw_log => read_yaw_log("farm", "A").map(reading => F64(reading.heading))
      :forecast => read_forecast("farm").hours.map(hour => F64(hour.wind))
    }
  } catch _ {
    return none
  }

  numbers
}

type Column = time | number | other(Text)

test "a file of one line is read just if that line names the columns" (columns: List<Column>) {
  sheet = each(Sheet.all)
  names = columns.map(column => match column {
    :time => "{sheet.time_column}"
    :number => "{sheet.number_column}"
    :other(text) => "x{text.percent_encode()}"
  })

  is_header = columns.has(:time) and columns.has(:number) and Set.of(names).size == names.size
  expect (sheet.numbers_in("{names.join(",")}\n") == []) == (is_header or columns.is_empty())
}

type Number = Int where 0 <= it < 360
type Numbers = List<Number> where it.size <= 3

test "wherever a file's rows are cut off, just those that have ended are read" (numbers: Numbers) {
  sheet = each(Sheet.all)
  line_ending = each("\n", "\r\n")
  header = "{sheet.time_column},sky,{sheet.number_column}{line_ending}"
  rows = List.filled_by(numbers.size, i => "{Moment.epoch() + 1h * i},☂,{numbers[i]}{line_ending}")
  text = header + rows.join("")
  for size in header.size..=text.size {
    written = text.bytes[..size]
    ended = written.count(byte => byte == '\n') - 1
    expect sheet.numbers_in(written) == numbers[..ended].map(number => F64(number))
  }
}
