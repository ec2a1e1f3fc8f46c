// Matches the report of a valve to its turn.
import ./calendar { Minute }
import ./network { SectorId }
import ./plan { Turn }
import ./posting { early_minutes, is_replaced, Opening, was_opened }
import ./state { State }
import ./week { Week }

// Returns the turn that a sector's valve was opened for, or none if it's out of turn. The plan has
// nothing from before now, so an opening that's reported late is looked for among the posted turns
// first.
pub fn turn_opened_for(state: State, week: Week, sector: SectorId, at: Minute) -> Turn? {
  claim every turn in week.posted {
    if turn.sector == sector and turn.start == at < min(turn.end, state.outlook(week).now) {
      (result is some(due) and due.start == at and due.end >= turn.end)
        or state.has_opened_for(week, turn)
    }
  }

  now = state.outlook(week).now
  opening = Opening { sector, at }
  if at < now and posted_turn(week.posted, opening, state.openings(week.first_day)) is some(turn) {
    return turn
  }

  planned_turn(week, opening, now)
}

// Returns the posted turn whose place an opening takes, if there's one that no other has taken.
fn posted_turn(posted: [Turn], opening: Opening, others: Set<Opening>) -> Turn? {
  // One that opened to the minute gets at least the hours that were posted.
  claim every turn in posted {
    if turn.sector == opening.sector and turn.start == opening.at < turn.end {
      (result is some(taken) and taken.start == turn.start and taken.end >= turn.end)
        or is_replaced(turn, others)
    }
  }

  own = Set.of([opening])
  nearest(posted.filter(turn => was_opened(turn, own) and not was_opened(turn, others)), opening.at)
}

// Returns the sector's nearest planned turn, of those that the opening isn't too early for.
fn planned_turn(week: Week, opening: Opening, now: Minute) -> Turn? {
  own = week.turns.filter(turn => turn.sector == opening.sector)
  nearest(own.filter(turn => not is_too_early(week, opening, turn, now)), opening.at)
}

fn is_too_early(week: Week, opening: Opening, turn: Turn, now: Minute) -> Bool {
  earliest = turn.start - early_minutes
  if week.posted.has(turn) { return opening.at < earliest }

  // A turn that isn't as posted may have been put off by later reports, so it's enough that its
  // valve could be opened now.
  max(opening.at, now) < earliest
}

// Returns the turn that starts nearest to a time. In a tie it's the earlier, and then the longer.
fn nearest(turns: [Turn], at: Int) -> Turn? {
  turns.min_by(turn => ((turn.start - at).abs(), turn.start, -turn.end))
}

// ## Reports that match the plan to the minute

// Returns false, and leaves the plan alone, unless it has the valve opening at just that time.
pub fn tick_off_opening(edit week: Week, sector: SectorId, at: Minute) -> Bool {
  index =
    week.turns.find_where(turn => turn.sector == sector and turn.start == at) else return false
  week.turns[index].is_under_way = true
  true
}

// Returns false, and leaves the plan alone, unless it has the valve closing at just that time.
pub fn tick_off_closing(edit week: Week, sector: SectorId, at: Minute) -> Bool {
  index = week.turns.find_where(
    turn => turn.sector == sector and turn.is_under_way and turn.end == at
  ) else return false

  _ = week.turns.remove(index)
  true
}
