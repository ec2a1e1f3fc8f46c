// A run is a turn as it really happened. The console calls both of them turns.
import time
import ./calendar { day_minutes, Minute, week_minutes }
import ./network { Sector, SectorId }

pub type Valve = open(due: Minute) | closed(at: Minute)

pub data Run {
  week: time.Date,
  sector: SectorId,
  as_opened: Sector,  // Later changes to the sector don't change what this run delivered.
  opened: Minute,
  valve: Valve,
  dry: Size = 0,  // How many households reported that they got nothing.
} where dry <= as_opened.households

pub fn Run.closed(self) -> Minute? {
  if @valve is :closed(at) { at } else { none }
}

// A run counts as delivered only once its valve has closed.
pub fn Run.delivered(self) -> Size {
  claim if @valve is :closed(at) {
    result == @as_opened.delivered(at - @opened, @dry)
  } else {
    result == 0
  }

  closed = @closed() else return 0
  @as_opened.delivered(closed - @opened, @dry)
}

// Like its liters, a run's night hours count once it has closed.
pub fn Run.night_minutes(self) -> Int { calendar.night_minutes(@opened, @closed() else @opened) }

// ## A run as another week sees it
// A run's times are minutes of the week that it was reported in. These give them as minutes of the
// week from `first_day`, which are negative if they're before it.

fn Run.minute_in(self, first_day: time.Date, minute: Minute) -> Int {
  time.days_between(first_day, @week) * day_minutes + minute
}

pub fn Run.opened_in(self, first_day: time.Date) -> Int { @minute_in(first_day, @opened) }

pub fn Run.closed_in(self, first_day: time.Date) -> Int? { @minute_in(first_day, try @closed()) }

// The part of the run that came after its week ended, in the next week's minutes.
pub fn Run.overrun(self, first_day: time.Date) -> Run? {
  require time.days_between(first_day, @week) == -7
  claim (result is not none) == (@valve is :closed(at) and at > week_minutes)
  claim if result is some(overrun) and @valve is :closed(at) {
    overrun.sector == @sector
      and overrun.as_opened == @as_opened
      and overrun.opened == 0
      and overrun.valve is :closed(shifted)
      and shifted == at - week_minutes
  }

  closed = try @closed_in(first_day)
  if closed <= 0 { return none }
  Run { ..self, opened: 0, valve: :closed(closed) }
}
