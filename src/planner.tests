import ./calendar { week_minutes }
import ./console { state_after }
import ./network { Sector, Tank }
import ./plan { turn }
import ./units { Inflow, Liters }

const capacity = 1_000_000

fn network_of(script: Str) -> Network { state_after("TANK {capacity} 1000\n{script}").network }

fn needs_of(network: Network, owed: [Int]) -> List<Need> {
  List.filled_by(owed.size, sector => Need {
    sector,
    households: network.sectors[sector].households,
    owed: owed[sector],
  })
}

fn turns_for(network: Network, level: Liters, inflow: Inflow, owed: [Int]) -> List<Turn> {
  allot(network, Outlook { now: 0, level, inflow, capacity }, needs_of(network, owed))
}

test "the shortfall per household decides, and not the total" {
  network = network_of("SECTOR big 100 100 10\nSECTOR small 10 100 5")
  expect turns_for(network, 100_000, 0, [5_000, 600]) == [turn(1, 0, 11), turn(0, 15, 75)]
}

test "a difference of less than a liter per household still decides" {
  network = network_of("SECTOR a 1000 100 0\nSECTOR b 999 100 0")
  expect turns_for(network, 100_000, 0, [1_000, 1_000])[0].sector == 1
}

test "a sector with a small flow can't drink the water that a needier one is waiting for" {
  network = network_of("VALVES 2\nSECTOR needy 1 100 0\nSECTOR sipper 1000 1 0")
  turns = turns_for(network, 1_000, 1, [9_000, 100_000])
  expect turns.filter(turn => turn.sector == 0).sum(turn => turn.end - turn.start) == 90
}

test "a sector that can't be served doesn't hold up the others" {
  network =
    network_of("SECTOR broken 1 10 0\nSUSPEND broken\nSECTOR far 1 100 60\nSECTOR near 9 10 5")
  expect turns_for(network, 2_000, 0, [9_000, 9_000, 100]) == [turn(2, 0, 15)]
}

test "what a sector needs is split into even turns, each with its own pipe filling" {
  network = network_of("SECTOR a 1 10 20")
  expect turns_for(network, 100_000, 0, [2_500]) == [turn(0, 0, 145), turn(0, 210, 355)]
}

test "six equal sectors on one valve share the nights equally" {
  var script = ""
  for name in "abcdef".chars { script.add("SECTOR {name} 10 10 0\n") }

  turns = turns_for(network_of(script), 500_000, 0, [6 * 2_400; 6])
  expect turns.size == 36
  for sector in 0..6 {
    own = turns.filter(turn => turn.sector == sector)
    expect own.sum(turn => calendar.night_minutes(turn.start, turn.end)) == 2 * 240
  }
}

test "whoever had last week's nights is spared this week's" {
  network = network_of("LONGEST 720\nSECTOR a 10 10 0\nSECTOR b 10 10 0")
  var needs = needs_of(network, [6_000, 4_000])
  needs[0].night_minutes = 60

  // It's 22:00 on Saturday, and Sunday hasn't room for both.
  outlook = Outlook { now: 8_160, level: 90_000, inflow: 0, capacity }
  expect allot(network, outlook, needs) == [turn(1, 8_160, 8_560), turn(0, 8_640, 9_240)]

  // If it has, neither gets the night.
  needs[1].owed = 3_600
  expect allot(network, outlook, needs) == [turn(0, 8_640, 9_240), turn(1, 9_240, 9_600)]
}

// Both valves were opened at minute 0, for an hour, and it's now minute 10.
fn ends_of_open_turns(script: Str, level: Liters, owed: [Int]) -> List<Int> {
  network = network_of("VALVES 2\nSECTOR a 10 10 20\nSECTOR b 10 10 20\n{script}")
  needs = needs_of(network, owed).map(need => Need {
    ..need,
    under_way: Turn { sector: need.sector, start: 0, end: 60, is_under_way: true },
  })

  outlook = Outlook { now: 10, level, inflow: 0, capacity }
  turns = allot(network, outlook, needs)
  expect plan.is_safe(network, outlook, turns)
  turns.filter(turn => turn.is_under_way).map(turn => Int(turn.end))
}

test "an open valve finishes its turn, unless it's no longer owed or allowed" {
  expect ends_of_open_turns("", 9_000, [400, 900]) == [60, 60]
  expect ends_of_open_turns("", 9_000, [100, 0]) == [30, 10]
  expect ends_of_open_turns("SUSPEND a", 9_000, [400, 400]) == [10, 60]
}

test "if two open valves can't both go on, the needier one does" {
  expect ends_of_open_turns("CLASH a b", 9_000, [400, 401]) == [10, 60]
  expect ends_of_open_turns("VALVES 1", 9_000, [401, 400]) == [60, 10]
  expect ends_of_open_turns("", 1_700, [400, 401]) == [30, 60]
}

test "an open valve is closed if the water left would only fill its pipes" {
  expect ends_of_open_turns("", 1_600, [400, 401]) == [10, 60]
}

// ## Generated hillsides

type Few = Int where 1 <= it <= 3
type Dozens = Int where 0 <= it <= 40
data Plot { households: Few, flow: Few, fill: Dozens, owed: Dozens, nights: Few, is_broken: Bool }

// What has been reported of a sector's valve. Times are in minutes.
type Report =
  | nothing
  | closed(ago: Dozens, was_dry: Bool)
  | open(ago: Dozens, length: Dozens, dry: Few)

data Hillside {
  plots: [Plot; 4],
  clashes: [Bool; 6],
  valves: Few,
  reserve: Dozens,
  room: Dozens,
  level: Dozens,
  inflow: Dozens,
  hours_left: Dozens,
}

fn Hillside.network(self) -> Network {
  var network = Network {
    tank: Tank { capacity: (@reserve + @room) * 200, reserve: @reserve * 200 },
    max_open: @valves,
    longest_turn: 120,
  }

  for plot in @plots {
    network.sectors.push(Sector {
      name: "s",
      households: plot.households,
      flow: plot.flow * 13,
      fill: plot.fill,
      status: if plot.is_broken and plot.nights == 3 { :suspended } else { :active },
    })
  }

  for at, pair in [(0, 1), (2, 0), (0, 3), (2, 1), (1, 3), (3, 2)] {
    if @clashes[at] { network.clashes.add(pair) }
  }

  network
}

fn Hillside.outlook(self) -> Outlook {
  Outlook {
    now: week_minutes - @hours_left * 61,
    level: @level * 400,
    inflow: @inflow,
    capacity: @network().tank.capacity,
  }
}

fn Hillside.needs(self) -> List<Need> {
  List.filled_by(4, sector => Need {
    sector,
    households: @plots[sector].households,
    owed: @plots[sector].owed * 250 - 250,
    night_minutes: @plots[sector].nights * 60,
  })
}

fn Hillside.needs_after(self, reports: [Report]) -> List<Need> {
  now = @outlook().now
  @needs().map(need => match reports[need.sector] {
    :nothing => need
    :closed(ago, was_dry) => Need { ..need, last_closed: now - 2 * ago, is_watered: not was_dry }
    :open(ago, length, dry) => Need {
      ..need,
      under_way: Turn {
        sector: need.sector,
        start: now - ago,
        end: min(now - ago + 4 * length, week_minutes),
        is_under_way: true,
        dry: min(dry - 1, need.households),
      },
    }
  })
}

// Each test runs on the hillside that was drawn, and on its opposite, which has a large tank and
// much of the week left where the drawn one has little.
fn Hillside.variants(self) -> List<Hillside> {
  [self, Hillside { ..self, room: 40 - @room, level: 40 - @level, hours_left: 40 - @hours_left }]
}

test "every plan is safe, wastes no turn, and leaves out nobody who could be served" (
  drawn: Hillside,
) {
  for hillside in drawn.variants() {
    network = hillside.network()
    outlook = hillside.outlook()
    turns = allot(network, outlook, hillside.needs())
    expect plan.is_safe(network, outlook, turns)

    for need in hillside.needs() {
      sector = network.sectors[need.sector]
      own = turns.filter(turn => turn.sector == need.sector)
      expect own.all(turn => turn.start >= outlook.now and turn.end - turn.start > sector.fill)
      if need.owed <= 0 or sector.status is :suspended {
        expect own.is_empty()
      } else if own.is_empty() {
        for start in outlook.now.round_up(15)..model_end(network, outlook) - sector.fill by 15 {
          least = turn(need.sector, start, start + sector.fill + 1)
          expect not plan.is_safe(network, outlook, turns + [least])
        }
      } else {
        liters = own.sum(turn => (turn.end - turn.start - sector.fill) * sector.flow)
        expect liters < need.owed + sector.flow
      }
    }
  }
}

test "the neediest sector's first turn is as good as if it had the hillside to itself" (
  drawn: Hillside,
) {
  for hillside in drawn.variants() {
    network = hillside.network()
    needs = hillside.needs().map(need => Need { ..need, night_minutes: 0 })
    top = needs.min_by(need => -F64(need.owed) / F64(need.households)) else panic("there are four")
    for spares_all in [false, true] {
      alone = pick_turns(network, hillside.outlook(), [top], [], spares_all).turns
      shared = pick_turns(network, hillside.outlook(), needs, [], spares_all).turns
      expect alone.is_empty() or alone.any(turn => shared.has(turn))
    }
  }
}

// ## A slow model
// It follows the README's words, looks at every sector for every turn, and tries each length and
// time against the safety check. It shares nothing with the planner or the timetable.

fn model_nights(turn: Turn) -> Int {
  var count = 0
  for minute in turn.start..turn.end {
    hour = (6 + minute / 60) % 24
    if hour >= 22 or hour < 6 { count += 1 }
  }

  count
}

fn nights_after(need: Need, turns: [Turn]) -> Int {
  need.night_minutes + turns.filter(turn => turn.sector == need.sector).sum(model_nights)
}

// Planned turns end by 22:00 on the seventh day, if the tank can hold that night's inflow.
fn model_end(network: Network, outlook: Outlook) -> Int {
  can_hold = network.tank.reserve + 480 * outlook.inflow <= outlook.capacity
  if can_hold { 6 * 1440 + (22 - 6) * 60 } else { 7 * 1440 }
}

fn model_fits(network: Network, outlook: Outlook, booked: List<Turn>, new: Turn) -> Bool {
  is_rested = booked.all(other => {
    other.sector != new.sector or new.start >= other.end + 60 or other.start >= new.end + 60
  })

  new.end <= model_end(network, outlook)
    and is_rested
    and plan.is_safe(network, outlook, booked + [new])
}

fn model_is_watered(network: Network, booked: List<Turn>, need: Need) -> Bool {
  need.is_watered
    or booked.any(other => other.sector == need.sector and model_liters(network, other) >= 1)
}

fn model_is_owed_too_little(network: Network, booked: List<Turn>, need: Need) -> Bool {
  sector = network.sectors[need.sector]
  var needed = 1
  while needed * sector.flow < need.owed { needed += 1 }
  model_is_watered(network, booked, need)
    and (needed < 15 or needed < sector.fill)
    and needed + needed < network.longest_turn
}

// Returns what a sector keeps of a standing turn, if any minute will do.
fn model_kept(
  network: Network,
  outlook: Outlook,
  booked: List<Turn>,
  need: Need,
  posted: Turn,
) -> Turn? {
  sector = network.sectors[need.sector]
  var asked = posted.end - posted.start
  while asked > sector.fill + network.longest_turn
      or (asked - 1 - sector.fill) * sector.flow >= need.owed {
    asked -= 1
  }

  first = max(outlook.now, (need.last_closed else -60) + 60)
  var longest = 0
  for start in first.round_up(15)..week_minutes by 15 {
    while longest < asked
        and model_fits(network, outlook, booked, turn(need.sector, start, start + longest + 1)) {
      longest += 1
    }
  }

  for start in max(first, posted.start)..posted.end {
    var length = max(longest - 30, 1)
    if start + length > posted.end { break }
    if not model_fits(network, outlook, booked, turn(need.sector, start, start + length)) {
      continue
    }

    while length < asked
        and start + length < posted.end
        and model_fits(network, outlook, booked, turn(need.sector, start, start + length + 1)) {
      length += 1
    }

    water = length - sector.fill
    is_tiny = length < asked and (water < 15 or water < sector.fill)
    if water > 0 and not (is_tiny and model_is_watered(network, booked, need)) {
      return turn(need.sector, start, start + length)
    }
  }

  none
}

// Returns all of the longest turns that a sector could have, in the order of their starts.
fn model_choices(network: Network, outlook: Outlook, booked: List<Turn>, need: Need) -> List<Turn> {
  sector = network.sectors[need.sector]
  var pieces = 1, wanted = 1
  while pieces * network.longest_turn * sector.flow < need.owed { pieces += 1 }
  while pieces * wanted * sector.flow < need.owed { wanted += 1 }

  is_watered = model_is_watered(network, booked, need)
  var water = if is_watered { min(wanted, max(sector.fill, 15)) } else { 1 }, found = List<Turn>()
  for start in outlook.now..week_minutes {
    if start % 15 != 0 or (need.last_closed is some(closed) and start < closed + 60) { continue }
    var candidate = turn(need.sector, start, start + sector.fill + water)
    if not model_fits(network, outlook, booked, candidate) { continue }

    while water < wanted {
      longer = turn(need.sector, start, candidate.end + 1)
      if not model_fits(network, outlook, booked, longer) { break }
      candidate = longer
      water += 1
      found.clear()
    }

    found.push(candidate)
  }

  found
}

// An open valve goes on a minute at a time, while that's in its turn, owed and safe.
fn model_open_turn(network: Network, outlook: Outlook, booked: List<Turn>, need: Need) -> Turn {
  sector = network.sectors[need.sector]
  whole = need.under_way else panic("its valve is open")
  var kept = Turn { ..whole, end: outlook.now }
  while sector.status is :active and need.owed > 0 and kept.end < whole.end {
    if (kept.end - kept.start - sector.fill) * sector.flow >= need.owed { break }
    if not plan.is_safe(network, outlook, booked + [Turn { ..kept, end: kept.end + 1 }]) { break }
    kept.end += 1
  }

  if kept.end - kept.start > sector.fill { kept } else { Turn { ..kept, end: outlook.now } }
}

fn model_liters(network: Network, turn: Turn) -> Int {
  sector = network.sectors[turn.sector]
  liters = max(turn.end - turn.start - sector.fill, 0) * sector.flow
  liters - (liters * turn.dry).ceil_div(sector.households)
}

fn model_count_in(edit need: Need, network: Network, turn: Turn) {
  need.owed -= model_liters(network, turn)
  need.night_minutes += model_nights(turn)
}

fn model_sort(edit needs: List<Need>) {
  needs.sort_by(need => (-need.owed * 6 / need.households, -need.night_minutes, need.sector))
}

// Returns the plan, and those of its turns that are new.
fn model_picks(
  network: Network,
  outlook: Outlook,
  first_needs: [Need],
  standing: [Turn],
  spares_all: Bool,
) -> (List<Turn>, List<Turn>) {
  var needs = copy first_needs, booked = List<Turn>(), new = List<Turn>(), untried = copy standing
  model_sort(edit needs)
  for edit need in needs {
    if need.under_way is none { continue }
    kept = model_open_turn(network, outlook, booked, need)
    model_count_in(edit need, network, kept)
    booked.push(kept)
  }

  loop {
    needs.retain(need => need.owed > 0 and network.sectors[need.sector].status is :active)
    model_sort(edit needs)
    if needs.is_empty() {
      return (booked.sorted_by(turn => (turn.start, turn.sector)), new)
    }

    if model_is_owed_too_little(network, booked, needs[0]) {
      _ = needs.remove(0)
      continue
    }

    // If it keeps nothing of this one, it's still the neediest.
    if untried.filter(turn => turn.sector == needs[0].sector).min_by(turn => turn.start)
        is some(posted) {
      untried.retain(turn => turn != posted)
      kept = model_kept(network, outlook, booked, needs[0], posted) else continue
      model_count_in(edit needs[0], network, kept)
      booked.push(kept)
      continue
    }

    choices = model_choices(network, outlook, booked, needs[0])
    if choices.is_empty() {
      _ = needs.remove(0)
      continue
    }

    is_spared = spares_all or first_needs.any(other => {
      network.sectors[other.sector].status is :active
        and nights_after(other, booked) < needs[0].night_minutes
    })

    by_day = choices.filter(turn => model_nights(turn) == 0)
    good = if is_spared and not by_day.is_empty() { by_day } else { choices }
    in_the_way = untried.filter(turn => needs.any(need => need.sector == turn.sector))
    chosen = good.first_where(
      turn => in_the_way.all(other => other.end <= turn.start or turn.end <= other.start)
    ) else good[0]

    model_count_in(edit needs[0], network, chosen)
    booked.push(chosen)
    new.push(chosen)
  }
}

fn model_plan(
  network: Network,
  outlook: Outlook,
  needs: [Need],
  standing: [Turn] = [],
) -> List<Turn> {
  (first, new_in_first) = model_picks(network, outlook, needs, standing, spares_all: false)
  if not new_in_first.any(turn => model_nights(turn) > 0) { return first }

  (second, new_in_second) = model_picks(network, outlook, needs, standing, spares_all: true)
  if new_in_second.any(turn => model_nights(turn) > 0) { return first }

  var gains = List.filled(network.sectors.size, 0)
  for turn in second { gains[turn.sector] += model_liters(network, turn) }

  for turn in first { gains[turn.sector] -= model_liters(network, turn) }

  if gains.any(gain => gain < 0) { first } else { second }
}

test "the planner agrees with the slow model" (drawn: Hillside) {
  set_time_limit(120s)
  for hillside in drawn.variants() {
    network = hillside.network()
    expect allot(network, hillside.outlook(), hillside.needs())
      == model_plan(network, hillside.outlook(), hillside.needs())
  }
}

test "the planner agrees with the slow model when valves are open or resting" (
  drawn: Hillside,
  reports: [Report; 4],
) {
  set_time_limit(120s)
  for hillside in drawn.variants() {
    network = hillside.network()
    needs = hillside.needs_after(reports)
    turns = allot(network, hillside.outlook(), needs)
    expect plan.is_safe(network, hillside.outlook(), turns)
    expect turns == model_plan(network, hillside.outlook(), needs)
  }
}

test "the planner agrees with the slow model when turns are short and little is owed" (
  drawn: Hillside,
  reports: [Report; 4],
  longest: Dozens,
) {
  set_time_limit(120s)
  hillside = Hillside { ..drawn, room: 40 - drawn.room, level: 40 - drawn.level, hours_left: 12 }
  network = Network { ..hillside.network(), longest_turn: 15 + longest }
  needs = hillside.needs_after(reports).map(need => Need { ..need, owed: need.owed / 7 })
  expect allot(network, hillside.outlook(), needs) == model_plan(network, hillside.outlook(), needs)
}

// ## Posted turns

// The turns that were planned a little earlier, when the tank and the pipes weren't quite the same.
fn Hillside.notice(self, ago: Dozens, level: Dozens, fill: Dozens) -> List<Turn> {
  var network = @network()
  network.sectors[0].fill = fill
  now = @outlook().now
  posted = allot(network, Outlook { ..@outlook(), now: now - ago, level: level * 400 }, @needs())
  posted.filter(turn => turn.end > now)
}

test "the planner agrees with the slow model when an earlier plan is posted" (
  drawn: Hillside,
  reports: [Report; 4],
  ago: Dozens,
  level: Dozens,
  fill: Dozens,
) {
  set_time_limit(120s)
  for hillside in drawn.variants() {
    network = hillside.network()
    needs = hillside.needs_after(reports)
    standing = hillside.notice(ago, 40 - level, fill)
    turns = allot(network, hillside.outlook(), needs, standing)
    expect plan.is_safe(network, hillside.outlook(), turns)
    expect turns == model_plan(network, hillside.outlook(), needs, standing)
  }
}

// This doesn't ask the slow model what's right.
test "if nothing has changed, a posted plan gives way only to a sector that it left short" (
  drawn: Hillside,
) {
  for hillside in drawn.variants() {
    network = hillside.network()
    posted = allot(network, hillside.outlook(), hillside.needs())
    turns = allot(network, hillside.outlook(), hillside.needs(), posted)
    expect turns == posted or turns.any(turn => {
      owed = hillside.needs()[turn.sector].owed
      not posted.has(turn) and plan.liters_for(network, posted, turn.sector) < owed
    })
  }
}

// Sector 1 picked its last turn early, as the longest that fitted. Now it tries them in time order.
test "a needier sector that was left short may displace a posted turn, though nothing has changed" {
  network = network_of("TANK 0 0\nLONGEST 120\nSECTOR a 2 13 29\nSECTOR b 3 13 0")
  outlook = Outlook { now: 9_287, level: 0, inflow: 13, capacity: 0 }
  needs = needs_of(network, [4_750, 3_250])
  posted = allot(network, outlook, needs)
  expect posted.last() == turn(1, 9_960, 10_043)
  expect allot(network, outlook, needs, posted)
    == posted[..posted.size - 1] + [turn(1, 9_960, 10_020), turn(0, 10_020, 10_080)]
}

// These can clash, run into the last night, or be too long or too short for their sectors.
test "the planner agrees with the slow model whatever is posted" (
  drawn: Hillside,
  reports: [Report; 4],
  hours: [(Dozens, Dozens); 8],
  longest: Dozens,
) {
  set_time_limit(120s)
  hillside = Hillside { ..drawn, room: 40 - drawn.room, level: 40 - drawn.level, hours_left: 18 }
  network = Network { ..hillside.network(), longest_turn: 135 - 3 * longest }
  outlook = hillside.outlook()
  needs = hillside.needs_after(reports).map(need => Need { ..need, owed: need.owed / 3 })
  var standing = List<Turn>()
  for at, (delay, length) in hours {
    end = outlook.now + at / 4 * 560 + 1 + delay * 9
    standing.push(turn(at % 4, end - 121 + length * 3, end))
  }

  standing.sort_by(turn => turn.start)
  turns = allot(network, outlook, needs, standing)
  expect plan.is_safe(network, outlook, turns)
  expect turns == model_plan(network, outlook, needs, standing)
}

// ## Nights, from a neighbor's side
// These look at the finished plan, and don't ask who picked when.

test "whoever has had more nights than a neighbor gets no night turn that could be by day" (
  drawn: Hillside,
) {
  for hillside in drawn.variants() {
    network = hillside.network()
    outlook = hillside.outlook()
    needs = hillside.needs()
    turns = allot(network, outlook, needs)
    neighbors = needs.filter(need => network.sectors[need.sector].status is :active)

    for night in turns.filter(turn => model_nights(turn) > 0) {
      had = needs[night.sector].night_minutes
      if neighbors.all(other => nights_after(other, turns) >= had) { continue }

      others = turns.filter(turn => turn != night)
      length = night.end - night.start
      for start in outlook.now.round_up(15)..=week_minutes - length by 15 {
        moved = turn(night.sector, start, start + length)
        expect model_nights(moved) > 0 or not model_fits(network, outlook, others, moved)
      }
    }
  }
}

test "if the days have room for everybody, nobody gets a night" (plots: [Plot; 8], hour: Dozens) {
  var script = ""
  for at, plot in plots {
    script.add("SECTOR s{at} {plot.households} {plot.flow * 13} {plot.fill}\n")
  }

  // Each sector needs one turn of 3 to 5 hours, and at least five days are left.
  network = network_of(script)
  needs = List.filled_by(plots.size, sector => Need {
    sector,
    households: plots[sector].households,
    owed: (240 - plots[sector].owed) * network.sectors[sector].flow,
    night_minutes: (plots[sector].nights - 1) * 60,
  })

  turns = allot(network, Outlook { now: hour * 60, level: capacity, inflow: 0, capacity }, needs)
  expect turns.size == plots.size
  expect turns.all(turn => model_nights(turn) == 0)
}
