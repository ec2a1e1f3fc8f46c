import time
import ./console { enter, send, state_after }
import ./network { Sector }
import ./state { State }
import ./units { Inflow, Liters }

fn share_of(script: Str, level: Liters, inflow: Inflow, owed: [Int] = [0, 0]) -> Share {
  network = state_after("TANK 100000 1000\nSECTOR a 30 10 0\nSECTOR b 10 10 0\n{script}").network
  needs = List.filled_by(2, sector => Need {
    sector,
    households: network.sectors[sector].households,
    owed: owed[sector],
  })

  fair_share(network, Outlook { now: 0, level, inflow, capacity: 100_000 }, needs)
}

test "the water above the reserve is divided by households" {
  expect share_of("", 5_000, 0) == 100
  expect share_of("", 1_000, 0) == 0
  expect share_of("", 0, 0) == 0
}

test "pipe filling and old shortfalls come out first" {
  expect share_of("SECTOR b 10 10 40", 5_000, 0) == 90
  expect share_of("", 5_000, 0, [0, 2_000]) == 50
  expect share_of("", 5_000, 0, [0, 9_000]) == 0
}

test "water that no valve has time for isn't promised" {
  // One valve at 10 L a minute passes 100,800 L in a week, which is 2,520 L a household.
  expect 2_000 < share_of("", 100_000, 1_000) <= 2_520
}

test "a suspended sector's share is set aside, and so is its old shortfall" {
  expect share_of("SUSPEND b", 5_000, 0) == 100
  expect share_of("SUSPEND b", 5_000, 0, [0, 2_000]) == 50
  expect share_of("SUSPEND b", 5_000, 0, [0, 1_000_000]) == 0
  expect share_of("SUSPEND a\nSUSPEND b", 5_000, 0) == 0
}

test "nothing is set aside for a dormant sector, or for a suspended one that's ahead" {
  expect share_of("SUSPEND b\nRETIRE b", 4_000, 0, [0, 2_000]) == 100
  expect share_of("SUSPEND b", 5_000, 0, [0, -2_000]) == 100
}

test "a suspended sector's old shortfall takes none of the inflow, even if the tank is low" {
  // The inflow is 9,600 L by the last night, and first has to make up the reserve.
  (level, share) = each((5_000, 240), (1_000, 240), (0, 215))
  expect share_of("SUSPEND b", level, 1, [0, 1_000_000]) == share
}

test "a retired sector gets no share, but its old shortfall is still set aside" {
  expect share_of("RETIRE b", 4_000, 0) == 100
  expect share_of("RETIRE b", 4_000, 0, [0, 1_500]) == 50
}

test "old shortfalls come out first, even if one sector's turn could take all the water" {
  fast = "SECTOR a 20 50 0\nSECTOR b 20 50 0"
  expect share_of(fast, 7_000, 0, [5_000, 5_000]) == 0
  expect share_of(fast, 15_000, 0, [5_000, 5_000]) == 100
}

test "a shortfall that's more than its pipe can carry starves nobody" {
  // In a week's turns, b can take about 8,100 L of the 99,000.
  expect share_of("VALVES 2\nSECTOR a 30 50 0\nSECTOR b 10 1 0", 100_000, 0, [0, 1_000_000]) > 1_600
}

test "the end of an old shortfall comes out first, even if it's too little for a turn of its own" {
  // A full tank gives 101,000 L in one turn. The last 4,000 L can go with the sector's share.
  fast = "SECTOR a 30 1000 0\nRETIRE b"
  without_end = share_of(fast, 100_000, 20, [101_000, 0])
  expect share_of(fast, 100_000, 20, [105_000, 0]) <= without_end - 4_000 / 30
}

test "a sector that no turn fits doesn't shrink the others' share" {
  // Filling a's pipes takes 6,000 L, and the tank can spare 4,000.
  expect share_of("SECTOR a 30 100 60", 5_000, 0) == 100
}

// ## Skimped sectors

// Filling each sector's pipes once takes 4,000 L.
const long_pipes = """
  TANK 60000 5000
  SECTOR Alto 60 70 10
  SECTOR Bajo 30 60 20
  SECTOR Cerro 10 70 30
  """

test "a share is lowered until no sector is skimped" {
  var state = state_after(long_pipes)
  expect send(edit state, "DRAFT 2027-01-11 20000 0").starts_with("""
      Water turns for the week of 2027-01-11: 110 L per household.
      sector  carried in  share  owed  planned  left over
      Alto             0   6600  6600     6650        -50
      Bajo             0   3300  3300     3300          0
      Cerro            0   1100  1100     1050         50
    """)
}

test "a share that skimps a sector stays if it's named, or if half of it would too" {
  (terms, share) = each(("20000 0 130", 130), ("9000 0", 24))
  var state = state_after(long_pipes)
  notice = send(edit state, "DRAFT 2027-01-11 {terms}")
  expect notice.contains(": {share} L per household")
  expect notice.contains("Cerro:\n    no turn fits")
}

test "a sector is skimped by one turn of less than nine tenths, but not by two, or if none could fit" {
  (script, level, is_skimped) = each(
    ("", 3_700, false),
    ("", 3_699, true),
    ("LONGEST 100", 2_149, true),
    ("LONGEST 100", 2_150, false),
    ("", 1_010, true),
    ("", 1_009, false),
    ("SUSPEND a", 3_699, false),
  )

  network = state_after("TANK 100000 1000\nLONGEST 300\nSECTOR a 30 10 0\n{script}").network
  outlook = Outlook { now: 0, level, inflow: 0, capacity: 100_000 }
  expect skimps(network, outlook, [Need { sector: 0, households: 30, owed: 0 }], 100) == is_skimped
}

// ## Generated hillsides

type Dozens = Int where 0 <= it <= 40
data Plot { households: Dozens, flow: Dozens, fill: Dozens, owed: Dozens, is_retired: Bool }

fn network_of(plots: [Plot], capacity: Liters) -> Network {
  var script = "TANK {capacity} 0\nVALVES 2\n"
  for at, plot in plots {
    script.add("SECTOR s{at} {plot.households + 10} {plot.flow + 20} {plot.fill / 4}\n")
    if plot.is_retired { script.add("RETIRE s{at}\n") }
  }

  state_after(script).network
}

// Some of the sectors are ahead.
fn needs_of(plots: [Plot]) -> List<Need> {
  List.filled_by(plots.size, sector => Need {
    sector,
    households: plots[sector].households + 10,
    owed: (plots[sector].owed + 10) % 41 * 250 - 2_500,
  })
}

test "a share promises no more than old shortfalls leave in the tank" (
  plots: [Plot; 3],
  thousands: Dozens,
) {
  network = network_of(plots, 100_000)
  needs = needs_of(plots)
  level = thousands * 1_000
  share = fair_share(network, Outlook { now: 0, level, inflow: 0, capacity: 100_000 }, needs)

  owed_before = needs.sum(need => max(need.owed, 0))
  owed_after = needs.sum(need => max(need.owed + network.sectors[need.sector].grant(share), 0))

  // Water that's too little for a worthwhile turn is of no use to an old shortfall.
  dregs = network.sectors.map(sector => (sector.fill + 15) * sector.flow).max() else 0
  expect owed_after - owed_before <= max(level - owed_before, dregs)
}

test "a share is an equal part of the tank, even if some sector can't be reached" (
  plots: [Plot; 3],
  thousands: Dozens,
  is_suspended: Bool,
) {
  var network = network_of(plots, 100_000)
  level = thousands * 1_000

  // Either it's suspended, or the tank can't fill its pipes.
  network.sectors[0] = if is_suspended {
    Sector { ..network.sectors[0], status: :suspended }
  } else {
    Sector { ..network.sectors[0], flow: 1_000, fill: 60 }
  }

  for at in 1..3 { network.sectors[at].status = :active }

  needs = needs_of(plots).map(need => Need { ..need, owed: 0 })
  share = fair_share(network, Outlook { now: 0, level, inflow: 0, capacity: 100_000 }, needs)

  // Pipes take at most 10 minutes for each turn, and only a sector's last turn is under 2 hours.
  served = network.sectors[1..]
  lost = level / 12 + served.sum(sector => (sector.fill + 15) * sector.flow)
  equal_part = level / network.sectors.sum(sector => sector.grant(1))
  expect equal_part - lost / served.sum(sector => sector.households) - 1 <= share <= equal_part
}

test "a share leaves out the last night's inflow, even from the part that's set aside" (
  plots: [Plot; 3],
  thousands: Dozens,
  inflow: Dozens,
  is_suspended: Bool,
) {
  var network = network_of(plots, 100_000)
  if is_suspended { network.sectors[0].status = :suspended }

  level = thousands * 1_000
  needs = needs_of(plots).map(need => Need { ..need, owed: 0 })
  share = fair_share(network, Outlook { now: 0, level, inflow, capacity: 100_000 }, needs)
  expect network.sectors.sum(sector => sector.grant(share)) <= level + inflow * (7 * 24 - 8) * 60
}

// ## Generated drafts
// These go by what DRAFT prints, on hillsides whose pipes take much of the water.

type Few = Int where 0 <= it <= 3
type Past = nothing | owed | ahead | suspended | retired | dormant

data Slope { households: Dozens, flow: Dozens, fill: Dozens, past: Past }

// A week has gone by, and has left each sector as its `past` says.
fn after_a_week(slopes: [Slope], valves: Few, old_share: Dozens) -> State {
  var state = state_after("TANK 60000 5000\nVALVES {valves + 1}")
  for at, slope in slopes {
    enter(edit state, "SECTOR s{at} {slope.households + 10} {slope.flow + 40} {40 - slope.fill}")
  }

  enter(edit state, "DRAFT 2027-01-04 60000 0 {old_share * 2 + 1}\nAPPROVE 1")
  for at, slope in slopes {
    owed = state.owed()[at]
    enter(edit state, match slope.past {
      :nothing => "CANCEL s{at} {owed} OF {owed} by vote"
      :owed => ""
      :ahead => "OPEN s{at} 2027-01-04 06:00\nCLOSE s{at} 2027-01-04 08:30"
      :suspended => "SUSPEND s{at}"
      :retired => "RETIRE s{at}"
      :dormant => "SUSPEND s{at}\nRETIRE s{at}"
    })
  }

  enter(edit state, "FINISH 2027-01-04")
  state
}

// Small numbers are drawn most often, and give a level that's in the middle of the range.
fn scarce_level(thousands: Dozens) -> Liters { (thousands + 15) % 41 * 1_000 + 4_000 }

data Row { owed: Int, planned: Int, turns: Size }
data Notice { share: Int, rows: List<Row> }

fn number_in(line: Str, position: Size) -> Int {
  line.words().get(position)?.to_int() else panic("the notice has a number there")
}

fn drafted(before: State, terms: Str) -> Notice {
  var state = copy before
  lines = send(edit state, "DRAFT 2027-01-11 {terms}").lines()
  var rows = List.filled_by(state.network.sectors.size, at => Row {
    owed: number_in(lines[at + 2], 3),
    planned: number_in(lines[at + 2], 4),
    turns: 0,
  })

  var sector = 0
  for line in lines[rows.size + 2..] {
    if line.strip_prefix("  s") is some(rest) { sector = number_in(rest.trim_suffix(":"), 0) }
    if line.contains(" 2027-01-") { rows[sector].turns += 1 }
  }

  Notice { share: number_in(lines[0], 7), rows }
}

// Whether a sector would get a turn if it had the hillside to itself.
fn can_be_served(before: State, sector: Size, terms: Str) -> Bool {
  var state = copy before
  for other in 0..state.network.sectors.size {
    if other != sector { enter(edit state, "SUSPEND s{other}") }
  }

  drafted(state, terms).rows[sector].turns > 0
}

// Whether the draft skimps somebody if the operator names this share.
fn is_skimpy(state: State, terms: Str, share: Int) -> Bool {
  named = "{terms} {share}"
  for sector, row in drafted(state, named).rows {
    is_short = row.turns <= 1 and 10 * row.planned < 9 * row.owed
    if is_short and can_be_served(state, sector, named) { return true }
  }

  false
}

test "a drafted share skimps nobody if half of it wouldn't" (
  slopes: [Slope; 4],
  valves: Few,
  old_share: Dozens,
  thousands: Dozens,
  inflow: Few,
) {
  state = after_a_week(slopes, valves, old_share)
  terms = "{scarce_level(thousands)} {inflow / 2}"
  share = drafted(state, terms).share
  expect not is_skimpy(state, terms, share) or is_skimpy(state, terms, share.ceil_div(2))
}

// The claims on a share are in terms of `skimps`, so they rely on this.
test "the trial of a share finds just the skimping that its draft would show" (
  slopes: [Slope; 4],
  valves: Few,
  old_share: Dozens,
  thousands: Dozens,
  inflow: Few,
  tens: Dozens,
) {
  state = after_a_week(slopes, valves, old_share)
  outlook = Outlook { now: 0, level: scarce_level(thousands), inflow: inflow / 2, capacity: 60_000 }
  needs = state.needs(time.Date { year: 2027, month: 1, day: 11 })
  expect skimps(state.network, outlook, needs, tens * 10)
    == is_skimpy(state, "{outlook.level} {outlook.inflow}", tens * 10)
}

test "a share is what it would be if the suspended sectors' water had been taken from the tank" (
  slopes: [Slope; 3],
  valves: Few,
  old_share: Dozens,
  thousands: Dozens,
  inflow: Few,
) {
  suspended = Slope { ..slopes[0], past: :suspended }
  state = after_a_week([suspended, slopes[0], slopes[1], slopes[2]], valves, old_share)

  var repaid = copy state, level = scarce_level(thousands)
  for at, owed in state.owed() {
    if owed <= 0 or state.network.sectors[at].status is not :suspended { continue }
    enter(edit repaid, "CANCEL s{at} {owed} OF {owed} by truck")
    if level > 5_000 { level = max(level - owed, 5_000) }
  }

  // The two tanks differ, so one draft may have to lower its share for a sector that it skimps.
  terms = "{scarce_level(thousands)} {inflow}"
  share = drafted(state, terms).share
  without = drafted(repaid, "{level} {inflow}").share
  expect share == without
    or (share < without and is_skimpy(state, terms, share + 1))
    or (without < share and is_skimpy(repaid, "{level} {inflow}", without + 1))
}
