// One week of turns.
import ./calendar { FirstDay, Minute }
import ./plan { Outlook, Turn }
import ./units { Inflow, Liters, Share }

// What a sector was owed from earlier weeks, and what this week added.
pub data Grant { carried: Int = 0, added: Int = 0 }

pub fn Grant.total(self) -> Int { @carried + @added }

// The level on the tank's gauge, and the inflow that was expected from then on.
pub data Reading { at: Minute, level: Liters, inflow: Inflow }

pub data Week {
  first_day: FirstDay,
  share: Share,
  grants: List<Grant>,  // One for each sector that existed when the week was drafted.
  reading: Reading,
  turns: List<Turn>,  // The plan, in the order of the turns' starts.
}

pub fn Week.outlook(self) -> Outlook {
  Outlook { now: @reading.at, level: @reading.level, inflow: @reading.inflow }
}
