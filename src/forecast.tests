fn problem(rows: Str) -> Text {
  _ = parse("hour,wind\n{rows}") catch e { return "{e}" }
  "none"
}

test "a forecast may have gaps" {
  expect parse("hour,wind\n1970-01-01T00:00:00Z,4.5\n1970-01-01T05:00:00Z, 12\n").hours
    == [Hour { start: Moment.epoch(), wind: 4.5 }, Hour { start: Moment.epoch() + 5h, wind: 12.0 }]
}

test problem {
  ""                         => "none"
  "2027-01-07T08:00:00Z,-1"  => "wind: must be a number from 0 up, on line 2"
  "2027-01-07T08:00:00Z,NaN" => "wind: must be a number from 0 up, on line 2"
  "2027-01-07T08:00:00Z,"    => "wind: is empty, but must be a number, on line 2"
  "2027-01-07T08:00:00Z,1\n2027-01-07T08:30:00Z,20" =>
    "hour: must be at least an hour after the row above, on line 3"
  "2027-01-07T08:00:00Z,1\n2027-01-07T06:00:00Z,20" =>
    "hour: must be at least an hour after the row above, on line 3"
}
