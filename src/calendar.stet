// Times within a week of turns. A week begins at 06:00 on its first day, so that it has seven whole
// days and seven whole nights. Times are local, and Bolivia doesn't change its clocks.

pub const day_minutes = 24 * 60
pub const week_minutes = 7 * day_minutes

// Nothing is planned after the week's end, but a valve may be reported up to a day late.
pub const last_minute = week_minutes + day_minutes

// The number of minutes since the week began.
pub type Minute = Int where 0 <= it <= last_minute
