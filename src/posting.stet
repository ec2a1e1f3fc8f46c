// Which of the posted turns still stand, and how the plan differs from them.
import ./calendar { Minute }
import ./network { SectorId }
import ./plan { Turn }
import ./week { Week }

pub const early_minutes = 60  // A valve that's opened earlier than this is out of turn.

// When a reported turn began. That's negative if it was before the week.
pub data Opening { sector: SectorId, at: Int }

// A posted turn stands until its hours are over, or its sector's valve has been opened for it.
pub fn standing(posted: [Turn], now: Minute, openings: Set<Opening>) -> List<Turn> {
  claim every turn: Turn {
    result.has(turn) == (posted.has(turn) and turn.end > now and not is_replaced(turn, openings))
  }

  posted.filter(turn => turn.end > now and not was_opened(turn, openings))
}

pub spec fn is_replaced(turn: Turn, openings: Set<Opening>) -> Bool {
  any opening: Opening {
    openings.has(opening)
      and opening.sector == turn.sector
      and turn.start - 60 <= opening.at < turn.end
  }
}

pub fn was_opened(turn: Turn, openings: Set<Opening>) -> Bool {
  claim result == is_replaced(turn, openings)

  any at in turn.start - early_minutes..turn.end {
    openings.has(Opening { sector: turn.sector, at })
  }
}

// Each list is in the order of the turns' starts.
pub data Changes {
  was: List<Turn>,  // The standing turns that aren't planned exactly so.
  now: List<Turn>,  // The planned turns, not yet open, that weren't posted exactly so.
}

pub fn Changes.new(week: Week, standing: [Turn]) -> Changes {
  // **Changes.** No difference is missed, and none is made up.
  claim every turn: Turn {
    result.was.has(turn) == (standing.has(turn) and not week.turns.has(turn))
  }

  claim every turn: Turn {
    result.now.has(turn)
      == (week.turns.has(turn) and not turn.is_under_way and not week.posted.has(turn))
  }

  planned = Set.of(week.turns)
  posted = Set.of(week.posted)
  Changes {
    was: standing.filter(turn => not planned.has(turn)),
    now: week.turns.filter(turn => not turn.is_under_way and not posted.has(turn)),
  }
}

// Returns the sectors that have any, in the order that they were entered.
pub fn Changes.sectors(self) -> List<SectorId> {
  claim every sector: SectorId {
    result.has(sector)
      == (@was.any(turn => turn.sector == sector) or @now.any(turn => turn.sector == sector))
  }

  Set.of((@was + @now).map(turn => turn.sector)).keys().sorted()
}
