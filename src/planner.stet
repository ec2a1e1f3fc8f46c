// Decides who gets each turn. The neediest sector picks first, its turn is taken off what it's
// owed, and then the neediest picks again, until nobody who's owed water can be served. A sector
// tries its posted turns before it picks a new one.
import ./calendar { Minute }
import ./network { Network, Sector, SectorId }
import ./plan { Outlook, Turn }
import ./timetable { deadline, Timetable }
import ./units { Households }

// A turn has to give this many minutes of water to be worth another walk to the valve.
const worthwhile_minutes = 15

pub type OpenTurn = Turn where it.is_under_way

// Where a sector stands as planning begins.
pub data Need {
  sector: SectorId,
  households: Households,
  owed: Int,
  is_watered: Bool = false,     // Some turn this week gives it at least a liter.
  night_minutes: Int = 0,       // How much of its recent turns was at night.
  last_closed: Int? = none,     // This is negative if it was before the week began.
  under_way: OpenTurn? = none,  // If its valve is open, the turn that it was opened for.
}

// Reports may come in any order, and the latest closing is the one that counts.
pub fn Need.note_closing(edit self, at: Int) { @last_closed = max(at, @last_closed else at) }

// Takes one of the sector's turns off what it's owed, and adds it to its nights.
fn Need.count_in(edit self, network: Network, turn: Turn) {
  @owed -= turn.liters(network)
  if turn.liters(network) > 0 { @is_watered = true }
  @night_minutes += turn.night_minutes()
}

// The sectors that nights rotate among, which are all those that take turns, even once they've had
// this week's. Each is in just one of the lists.
data Rota {
  waiting: List<Need> = [],  // In the order that they were entered, which settles a tie.
  done: List<Need> = [],
}

// `booked` has the turns of the valves that are open.
fn Rota.new(network: Network, needs: [Need], booked: [Turn]) -> Rota {
  var rota = Rota {}
  for before in needs {
    takes_turns = network.sectors[before.sector].status is :active or is_waiting(network, before)
    if not takes_turns { continue }

    var need = before
    if booked.first_where(turn => turn.sector == before.sector) is some(turn) {
      need.count_in(network, turn)
    }

    if is_waiting(network, need) { rota.waiting.push(need) } else { rota.done.push(need) }
  }

  rota
}

fn Rota.has_fewer_nights_than(self, need: Need) -> Bool {
  @waiting.any(other => other.night_minutes < need.night_minutes)
    or @done.any(other => other.night_minutes < need.night_minutes)
}

fn Rota.stop_waiting(edit self, at: Size, edit timetable: Timetable) {
  need = @waiting.remove(at)
  timetable.drop_untried(need.sector)
  @done.push(need)
}

// A turn isn't new if it was kept from what's posted.
data Pick { turn: Turn, is_new: Bool }

// The plan that comes of one round of picking. It's too late to spare anybody a night that's
// posted, or one whose valve is open, so those aren't new nights.
data Round { turns: List<Turn>, has_new_night: Bool }

// Returns the turns in the order of their starts, which `standing` has to be in too. Valves that
// are open keep their place.
pub fn allot(
  network: Network,
  outlook: Outlook,
  needs: [Need],
  standing: [Turn] = [],
) -> List<Turn> {
  claim every turn in result { turn.is_under_way or turn.end <= deadline(network, outlook) }

  rotated = pick_turns(network, outlook, needs, standing, spares_all: false)
  if not rotated.has_new_night { return rotated.turns }

  // Sectors pick in much the same order every week, so a needless night would keep falling to the
  // same one. But if some are needed, sparing everybody would leave them all to the last to pick.
  spared = pick_turns(network, outlook, needs, standing, spares_all: true)
  is_enough = needs.all(need => {
    plan.liters_for(network, spared.turns, need.sector)
      >= plan.liters_for(network, rotated.turns, need.sector)
  })

  if not spared.has_new_night and is_enough { spared.turns } else { rotated.turns }
}

// A sector keeps to the days if another has had fewer nights. With `spares_all` they all do, and
// the round ends at its first new night, since it's then of no use.
fn pick_turns(
  network: Network,
  outlook: Outlook,
  needs: [Need],
  standing: [Turn],
  spares_all: Bool,
) -> Round {
  claim every turn in result.turns { turn.is_under_way or turn.end <= deadline(network, outlook) }

  var timetable = timetable_so_far(network, outlook, needs)
  var rota = Rota(network, needs, timetable.turns), has_new_night = false
  pencil_in_standing(edit timetable, standing, rota.waiting)

  while neediest(rota.waiting) is some(at) {
    invariant every turn in timetable.turns { turn.is_under_way or turn.end <= timetable.last_end }

    need = rota.waiting[at]
    avoids_night = spares_all or rota.has_fewer_nights_than(need)

    // Bookings only ever take room away, so a sector that doesn't fit now never will.
    pick = choose_turn(network, edit timetable, need, rota.waiting, avoids_night) else {
      rota.stop_waiting(at, edit timetable)
      continue
    }

    if pick.is_new and pick.turn.night_minutes() > 0 { has_new_night = true }
    timetable.book(pick.turn)
    if spares_all and has_new_night { break }

    rota.waiting[at].count_in(network, pick.turn)
    if not is_waiting(network, rota.waiting[at]) { rota.stop_waiting(at, edit timetable) }
  }

  Round { turns: timetable.turns.sorted_by(turn => (turn.start, turn.sector)), has_new_night }
}

// What's settled before anybody picks: open valves go on, the neediest first, and a sector whose
// valve has closed gets its rest.
fn timetable_so_far(network: Network, outlook: Outlook, needs: [Need]) -> Timetable {
  var timetable = Timetable(network, outlook)
  var open = needs.filter(need => need.under_way is not none)
  while neediest(open) is some(at) {
    timetable.book(rest_of_turn(network, timetable, outlook.now, open.remove(at)))
  }

  for need in needs {
    if need.last_closed is some(closed) { timetable.rest(need.sector, closed) }
  }

  timetable
}

// Only a sector that's waiting will try its standing turns.
fn pencil_in_standing(edit timetable: Timetable, standing: [Turn], waiting: [Need]) {
  sectors = Set.of(waiting.map(need => need.sector))
  for turn in standing {
    if sectors.has(turn.sector) { timetable.pencil_in(turn) }
  }
}

// Returns the sectors that could get some water this week, if they had the hillside to themselves.
pub fn servable(network: Network, outlook: Outlook, needs: [Need]) -> List<Need> {
  timetable = Timetable(network, outlook)
  needs.filter(need => {
    sector = network.sectors[need.sector]
    sector.status.gets_turns
      and timetable.offer(need.sector, sector.fill + 1, avoids_night: false) is some(turn)
      and turn.liters(network) > 0
  })
}

fn is_waiting(network: Network, need: Need) -> Bool {
  need.owed > 0 and network.sectors[need.sector].status.gets_turns
}

// Whether a sector has had water, and is owed too little to have its pipes filled again. An even
// split leaves at least half of the longest turn, which is never too little.
pub fn is_owed_too_little(network: Network, need: Need) -> Bool {
  sector = network.sectors[need.sector]
  minutes = need.owed.ceil_div(sector.flow)
  need.is_watered and minutes < least_minutes(sector) and 2 * minutes < network.longest_turn
}

fn least_minutes(sector: Sector) -> Int { max(sector.fill, worthwhile_minutes) }

// Returns the position of the sector that picks next.
fn neediest(waiting: [Need]) -> Size? {
  // **Priority.** Somebody is chosen, and nobody else is owed more per household, however slightly.
  claim (result is none) == waiting.is_empty()
  claim if result is some(at) {
    at < waiting.size and every other in waiting {
      other.owed * waiting[at].households <= waiting[at].owed * other.households
    }
  }

  if waiting.is_empty() { return none }
  var best: Size = 0
  for at, need in waiting {
    if picks_before(need, waiting[best]) { best = at }
  }

  best
}

// Shortfalls are compared as exact fractions. In a tie, whoever has had more nights picks first.
fn picks_before(a: Need, b: Need) -> Bool {
  lead = i128(a.owed) * b.households - i128(b.owed) * a.households
  lead > 0 or (lead == 0 and a.night_minutes > b.night_minutes)
}

// An open valve stays open for as much of its turn as is still owed and still safe. If that's none
// of it, the turn ends now.
fn rest_of_turn(network: Network, timetable: Timetable, now: Minute, need: Need) -> Turn {
  turn = need.under_way else panic("the sector's valve is open")
  sector = network.sectors[need.sector]
  if not is_waiting(network, need) { return Turn { ..turn, end: now } }

  filled = turn.start + sector.fill
  wanted_end = min(turn.end, filled + need.owed.ceil_div(sector.flow))
  end = now + timetable.room(need.sector, now, wanted_end - now)
  Turn { ..turn, end: if end > filled { end } else { now } }
}

// Returns none if the sector can't be served in what's left of the week.
fn choose_turn(
  network: Network,
  edit timetable: Timetable,
  need: Need,
  waiting: [Need],
  avoids_night: Bool,
) -> Pick? {
  // **Priority.** No sector chooses while one that's owed more per household is waiting.
  proved require every other in waiting {
    other.owed * need.households <= need.owed * other.households
  }

  if is_owed_too_little(network, need) { return none }
  while timetable.take_untried(need.sector) is some(posted) {
    if kept_turn(network, timetable, need, posted) is some(turn) {
      return Pick { turn, is_new: false }
    }
  }

  Pick { turn: try new_turn(network, timetable, need, avoids_night), is_new: true }
}

// Returns none if too little of the posted turn fits, or if it would now only fill the pipes.
fn kept_turn(network: Network, timetable: Timetable, need: Need, posted: Turn) -> Turn? {
  // **Posted turns.** Nobody has to be home outside the posted hours.
  claim if result is some(turn) {
    turn.sector == posted.sector and posted.start <= turn.start and turn.end <= posted.end
  }

  // One that's still owed, and still fits in full, is kept exactly.
  spec water = posted.end - posted.start - network.sectors[need.sector].fill
  claim if 0 < water <= network.longest_turn
      and (water - 1) * network.sectors[need.sector].flow < need.owed
      and timetable.fits(posted) {
    result is some(turn) and turn.start == posted.start and turn.end == posted.end
  }

  sector = network.sectors[need.sector]
  most = min(network.longest_turn, need.owed.ceil_div(sector.flow))
  wanted = min(posted.end - posted.start - sector.fill, most)
  if wanted <= 0 { return none }
  timetable.keep(posted, sector.fill + wanted, shortest_turn(sector, need, wanted))
}

fn new_turn(network: Network, timetable: Timetable, need: Need, avoids_night: Bool) -> Turn? {
  sector = network.sectors[need.sector]
  wanted = tap_minutes(need.owed.ceil_div(sector.flow), network.longest_turn)
  turn = try timetable.offer(need.sector, sector.fill + wanted, avoids_night)
  if turn.end - turn.start >= shortest_turn(sector, need, wanted) { turn } else { none }
}

// How short a turn for `wanted` minutes of water may be cut, including the filling of its pipes. A
// sector that would otherwise get nothing this week takes its turn however short it is.
fn shortest_turn(sector: Sector, need: Need, wanted: Int) -> Int {
  sector.fill + if need.is_watered { min(wanted, least_minutes(sector)) } else { 1 }
}

// Splits the minutes of water that a sector needs into as few turns as will do, of about equal
// length, and returns the first one's. So 250 minutes are two turns of 125, and not 240 and 10.
fn tap_minutes(needed: Int, longest: Int) -> Int { needed.ceil_div(needed.ceil_div(longest)) }
