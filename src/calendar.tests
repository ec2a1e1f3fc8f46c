// Reads a span as a neighbor would. An end with no date is the next time that the clock shows it.
fn read_span(first_day: FirstDay, printed: Str) -> (Int, Int) {
  match printed.words().list() {
    [_, day, from, "to", _, last_day, until] =>
      (read_time(first_day, day, from), read_time(first_day, last_day, until))
    [_, day, clocks] => {
      start = read_time(first_day, day, clocks[..5])
      until = read_time(first_day, day, clocks[6..])
      (start, start + (until - start).floor_mod(1440))
    }
    else => panic("not a span")
  }
}

fn read_time(first_day: FirstDay, day: Str, clock: Str) -> Int {
  date = time.Date.parse(day) else panic("not a date")
  of_day = time.TimeOfDay.parse(clock) else panic("not a time")
  time.days_between(first_day, date) * 1440 + (of_day.hour - 6) * 60 + of_day.minute
}

test "a printed span reads back as the same minutes" (start: Minute, other: Minute) {
  first_day = time.Date { year: 2027, month: 12, day: 27 }
  end = min(start + each(Int(other), 1439, 1440), last_minute)
  expect read_span(first_day, span_text(first_day, start, end)) == (Int(start), end)
}
