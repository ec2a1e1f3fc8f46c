// Times within a week of turns. A week begins at 06:00 on its first day, so that it has seven whole
// days and seven whole nights. Times are local, and Bolivia doesn't change its clocks.

pub const day_minutes = 24 * 60
pub const week_minutes = 7 * day_minutes

// Nothing is planned after the week's end, but a valve may be reported up to a day late.
pub const last_minute = week_minutes + day_minutes

// The number of minutes since the week began.
pub type Minute = Int where 0 <= it <= last_minute

const daytime_minutes = 16 * 60  // Night is from 22:00 to 06:00.

// Returns how many of the minutes from `start` until `end` are at night.
pub fn night_minutes(start: Minute, end: Minute) -> Int {
  night_minutes_before(end) - night_minutes_before(start)
}

fn night_minutes_before(minute: Minute) -> Int {
  whole_nights = minute / day_minutes
  whole_nights * (day_minutes - daytime_minutes) + max(minute % day_minutes - daytime_minutes, 0)
}

expect night_minutes(0, 16 * 60) == 0
expect night_minutes(15 * 60, 25 * 60) == 8 * 60
expect night_minutes(0, week_minutes) == 7 * 8 * 60
