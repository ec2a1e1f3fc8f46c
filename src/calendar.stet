// Times within a week of turns. A week begins at 06:00 on its first day, so that it has seven whole
// days and seven whole nights. Times are local, and Bolivia doesn't change its clocks.
import time

pub const day_minutes = 24 * 60
pub const week_minutes = 7 * day_minutes

// Nothing is planned after the week's end, but a valve may be reported up to a day late.
pub const last_minute = week_minutes + day_minutes

// The number of minutes since the week began.
pub type Minute = Int where 0 <= it <= last_minute

pub type FirstDay = time.Date where 2000 <= it.year <= 2999

const first_hour = 6
const day_names: [Str; 7] = ["Mon", "Tue", "Wed", "Thu", "Fri", "Sat", "Sun"]

pub data LocalTime { day: time.Date, hour: time.Hour, minute: time.MinuteOrSecond }

// Returns none if the time is before the week, or more than a day after it.
pub fn minute_of(first_day: FirstDay, when: LocalTime) -> Minute? {
  days = time.days_between(first_day, when.day)
  Minute.of(days * day_minutes + (when.hour - first_hour) * 60 + when.minute)
}

// Returns the first day of the week that's so many weeks later, or earlier if that's negative.
pub fn plus_weeks(first_day: FirstDay, weeks: i8) -> time.Date {
  claim time.days_between(first_day, result) == 7 * weeks

  first_day.plus_days(7 * Int(weeks)) else panic("a week is far from the years 0 and 9999")
}

// Writes a time as "Mon 2027-01-11 06:00".
pub fn text(first_day: FirstDay, minute: Minute) -> Text {
  day = first_day.plus_days((first_hour * 60 + minute) / day_minutes)
    else panic("a week ends long before the year 9999")

  "{day_names[day.weekday() - 1]} {day} {clock_text(minute)}"
}

// The end's day is left out only if the span is shorter than a day.
pub fn span_text(first_day: FirstDay, start: Minute, end: Minute) -> Text {
  if end - start >= day_minutes { return "{text(first_day, start)} to {text(first_day, end)}" }
  "{text(first_day, start)}-{clock_text(end)}"
}

fn clock_text(minute: Minute) -> Text {
  "{((first_hour + minute / 60) % 24).zero_pad(2)}:{(minute % 60).zero_pad(2)}"
}

expect span_text(time.Date { year: 2027, month: 12, day: 31 }, 18 * 60 + 5, 20 * 60)
  == "Sat 2028-01-01 00:05-02:00"

pub const whole_night = 8 * 60  // Night is from 22:00 to 06:00.
const daytime_minutes = day_minutes - whole_night

// Returns how many of the minutes from `start` until `end` are at night.
pub fn night_minutes(start: Minute, end: Minute) -> Int {
  night_minutes_before(end) - night_minutes_before(start)
}

fn night_minutes_before(minute: Minute) -> Int {
  whole_nights = minute / day_minutes
  whole_nights * whole_night + max(minute % day_minutes - daytime_minutes, 0)
}

expect night_minutes(0, 16 * 60) == 0
expect night_minutes(15 * 60, 25 * 60) == 8 * 60
expect night_minutes(0, week_minutes) == 7 * 8 * 60
