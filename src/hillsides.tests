// The hillsides that tests start from. Each week begins on Monday 2027-01-11.
import ./console { enter, state_after }
import ./state { State }

// ## One valve, for Alto, Bajo and Cerro

const one_valve_settings = """
  TANK 60000 5000
  SECTOR Alto 40 50 20
  SECTOR Bajo 20 60 5
  SECTOR Cerro 30 40 10
  """

pub const one_valve_draft = "DRAFT 2027-01-11 60000 0 200"
pub const one_valve_week_script = "{one_valve_settings}\n{one_valve_draft}\nAPPROVE 1"

// That week's turns, as `console.turns_in` gives them.
pub const alto_as_posted = "Alto 06:00-09:00, 8000 L"
pub const bajo_as_posted = "Bajo 09:00-10:12, 4020 L"
pub const cerro_as_posted = "Cerro 10:15-12:55, 6000 L"

// Enters the settings, and then a script.
pub fn one_valve_hillside(script: Str = "") -> State {
  state_after("{one_valve_settings}\n{script}")
}

// Approves the week, and then enters a script.
pub fn one_valve_week(script: Str = "") -> State {
  state_after("{one_valve_week_script}\n{script}")
}

// ## Two valves, for alto, bajo and loma

pub fn two_valve_hillside() -> State {
  state_after("""
    TANK 60000 5000
    VALVES 2
    SECTOR alto 40 50 20
    SECTOR bajo 20 60 5
    SECTOR loma 10 25 10
    CLASH alto bajo
    """)
}

// The approved plan is alto 06:00-09:00, loma 06:00-07:30 and bajo 09:00-10:12, all on Monday.
pub fn two_valve_week() -> State {
  var state = two_valve_hillside()
  enter(edit state, "DRAFT 2027-01-11 40000 0 200\nAPPROVE 1")
  state
}

// Reports Alto's turn just as it's posted, in either of those weeks.
pub const alto_turn = "OPEN Alto 2027-01-11 06:00\nCLOSE Alto 2027-01-11 09:00"

// ## Alto alone

// `terms` are the draft's level, its inflow and any share.
pub fn alto_only_week(terms: Str) -> State {
  state_after("TANK 60000 5000\nSECTOR Alto 40 50 20\nDRAFT 2027-01-11 {terms}\nAPPROVE 1")
}
