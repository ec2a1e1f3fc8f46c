// What each command does to the debts. `commands.run` is proved to do just this.
import ./calendar { LocalTime }
import ./ledger { balance }
import ./network { SectorId }
import ./protocol { Command }
import ./run { Run }
import ./state { State }
import ./units { RunNumber }

// Only a share, a reported turn or a cancellation changes a debt, and by exactly its liters.
pub spec fn move_as_told(before: State, after: State, command: Command) -> Bool {
  match command {
    :set_up(_) | :draft(_, _, _, _) | :finish(_) | :reopen(_) => none_moves(before, after)
    :open(_, _) | :reading(_, _, _, _) | :now(_) => none_moves(before, after)
    :post | :replan | :move(_, _, _) => none_moves(before, after)
    :approve(_) => adds_shares(before, after)
    :close(name, when) => before.network.find(name) is some(sector)
      and any number: RunNumber { closes(before, after, sector, when, number) }
    :dry(number, households) => before.runs.row(number) is some(was)
      and after.runs.row(number) is some(now)
      and now.dry == households
      and is_same_turn(was, now)
      and now.valve == was.valve
      and one_moves(before, after, was.sector, was.delivered() - now.delivered())
    :void(number) => before.runs.row(number) is some(was)
      and after.runs.row(number) is none
      and one_moves(before, after, was.sector, was.delivered())
    :cancel(name, liters, _, _) =>
      before.network.find(name) is some(sector) and one_moves(before, after, sector, -liters)
  }
}

// Each sector gets the share that the draft showed for it.
pub spec fn adds_shares(before: State, after: State) -> Bool {
  before.phase is :drafted(week) and every sector: SectorId {
    rise(before, after, sector) == max(week.grants.get(sector)?.added else 0, 0)
  }
}

// The sector's open run is closed at that time, and what it delivered comes off the sector's debt.
pub spec fn closes(
  before: State,
  after: State,
  sector: SectorId,
  when: LocalTime,
  number: RunNumber,
) -> Bool {
  before.runs.row(number) is some(was)
    and was.sector == sector
    and was.valve is :open(_)
    and after.runs.row(number) is some(now)
    and is_same_turn(was, now)
    and now.dry == was.dry
    and before.phase is :running(week)
    and was.week == week.first_day
    and now.valve is :closed(at)
    and calendar.minute_of(week.first_day, when) == at
    and one_moves(before, after, sector, -now.delivered())
}

spec fn is_same_turn(a: Run, b: Run) -> Bool {
  a.week == b.week and a.sector == b.sector and a.as_opened == b.as_opened and a.opened == b.opened
}

spec fn rise(before: State, after: State, sector: SectorId) -> Int {
  balance(after.ledger, sector) - balance(before.ledger, sector)
}

spec fn none_moves(before: State, after: State) -> Bool {
  every sector: SectorId { rise(before, after, sector) == 0 }
}

spec fn one_moves(before: State, after: State, sector: SectorId, liters: Int) -> Bool {
  every other: SectorId {
    rise(before, after, other) == if other == sector { liters } else { 0 }
  }
}
