// A run is a turn as it really happened. The console calls both of them turns.
import time
import ./calendar { Minute, week_minutes }
import ./network { Sector, SectorId }

pub type Valve = open(due: Minute) | closed(at: Minute)

pub data Run {
  week: time.Date,
  sector: SectorId,
  as_opened: Sector,  // Later changes to the sector don't change what this run delivered.
  opened: Minute,
  valve: Valve,
  dry: Size = 0,  // How many households reported that they got nothing.
} where dry <= as_opened.households

pub fn Run.closed(self) -> Minute? {
  if @valve is :closed(at) { at } else { none }
}

// A run counts as delivered only once its valve has closed.
pub fn Run.delivered(self) -> Size {
  claim if @valve is :closed(at) {
    result == @as_opened.delivered(at - @opened, @dry)
  } else {
    result == 0
  }

  closed = @closed() else return 0
  @as_opened.delivered(closed - @opened, @dry)
}

// Like its liters, a run's night hours count once it has closed.
pub fn Run.night_minutes(self) -> Int { calendar.night_minutes(@opened, @closed() else @opened) }

// The part of the run that came after its week ended, in the next week's minutes.
pub fn Run.overrun(self) -> Run? {
  claim (result is not none) == (@valve is :closed(at) and at > week_minutes)
  claim if result is some(overrun) and @valve is :closed(at) {
    overrun.sector == @sector
      and overrun.as_opened == @as_opened
      and overrun.opened == 0
      and overrun.valve is :closed(shifted)
      and shifted == at - week_minutes
  }

  closed = try @closed()
  if closed <= week_minutes { return none }
  Run { ..self, opened: 0, valve: :closed(closed - week_minutes) }
}
