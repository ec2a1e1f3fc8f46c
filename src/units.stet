// The quantities and names that the operator enters. Each range is part of its type, so it's
// checked once, where it's read. The ranges are generous for a neighborhood.
import unicode

pub type Liters = Int where 0 <= it <= 1_000_000_000
pub type Households = Int where 1 <= it <= 100_000
pub type Flow = Int where 1 <= it <= 100_000    // In liters per minute.
pub type Inflow = Int where 0 <= it <= 100_000  // In liters per minute.
pub type FillMinutes = Int where 0 <= it <= 240
pub type TapMinutes = Int where 15 <= it <= 720
pub type ValveCount = Int where 1 <= it <= 16

pub const max_share = 1_000_000
pub type Share = Int where 0 <= it <= max_share  // In liters per household, for one week.

// A run is a turn as it really happened. They're numbered from 1, across all weeks.
pub type RunNumber = Int

pub type Name = Text where is_name(it)
pub type Reason = Text where not it.is_blank() and not it.chars.any(c => c.is_unsafe_to_print())

fn is_name(text: Str) -> Bool {
  1 <= text.char_count() <= 32
    and text.chars.all(c => unicode.is_letter(c) or c is '0'..='9' | '-' | '\'')
}
