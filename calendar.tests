fn at(text: Str) -> Time { parse_time(text) else panic("the test's time is valid") }

test "a time reads back as it's written" (minute: Time) {
  if minute < end_of_time { expect parse_time(format_time(minute)) == minute }
}

test "the first and last times can be written" {
  expect format_time(0) == "0000-01-01 00:00"
  expect format_time(end_of_time - 1) == "9999-12-31 23:59"
  expect format_time(end_of_time) == "9999-12-31 24:00"
}

test "a time needs a real date, and hours and minutes alone" {
  text = each("", "2027-03-06", "2027-02-29 01:00", "2027-03-06 24:00", "2027-03-06 23:00:30")
  expect parse_time(text) is none
}

test "every year runs from one New Year to the next" {
  for year in 0..=9999 {
    span = year_span(year)
    expect span.start == at("{year.zero_pad(4)}-01-01 00:00")
    expect span.end == at("{year.zero_pad(4)}-12-31 23:59") + 1
    expect span.years() == [year]
  }
}

test "a night over New Year is in both years" {
  night = Span { start: at("2027-12-31 23:00"), end: at("2028-01-01 04:00") }
  expect night.years() == [2027, 2028]
  expect night.shared_minutes(year_span(2027)) == 60
  expect night.shared_minutes(year_span(2028)) == 240
  expect night.shared_minutes(year_span(2029)) == 0
}

test "spans that are back to back touch, but don't overlap" {
  early = Span { start: 0, end: 10 }
  expect early.touches(Span { start: 10, end: 20 })
  expect not early.overlaps(Span { start: 10, end: 20 })
  expect not early.touches(Span { start: 11, end: 20 })
}

test "joined spans are in order and apart" (pieces: List<(u8, u8)>) {
  joined = join_spans(pieces.map(((start, extra)) => Span { start, end: Int(start) + 1 + extra }))
  for i in 1..joined.size { expect joined[i - 1].end < joined[i].start }
}
