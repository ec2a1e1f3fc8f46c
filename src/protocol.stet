// Parses a line into a request.
import time
import unicode
import ./calendar { FirstDay, LocalTime }
import ./network { Sector, Status, Tank }
import ./rejection { Rejection }
import ./units {
  FillMinutes, Flow, Households, Inflow, Liters, Name, Reason, RunNumber, Share, TapMinutes,
  ValveCount,
}

// HELP prints this table.
pub table Verb | arguments: Str                     | purpose: Str {
  tank         | "capacity reserve"                 | "set the tank's size and reserve, in liters"
  valves       | "count"                            | "set how many sectors can run at once"
  longest      | "minutes"                          | "set the longest turn, not counting pipe filling"
  sector       | "name households flow fill"        | "add or change a sector (L/min, minutes)"
  clash        | "sector sector"                    | "keep two sectors from running together"
  unclash      | "sector sector"                    | "let them run together again"
  suspend      | "sector"                           | "stop its turns, and keep adding its share"
  retire       | "sector"                           | "stop its share, and deliver what it's owed"
  resume       | "sector"                           | "undo SUSPEND and RETIRE"
  sectors      | ""                                 | "show the tank and the sectors"
  draft        | "date level inflow [share]"        | "draft the week that starts at 06:00 that day"
  notice       | ""                                 | "show the notice for the neighbors"
  approve      | "draft"                            | "promise a draft's shares, and begin its week"
  plan         | ""                                 | "show the remaining turns in order"
  changes      | ""                                 | "show whose turns differ from what's posted"
  post         | ""                                 | "post the turns that are planned now"
  replan       | ""                                 | "plan afresh, show the changes and post them"
  move         | "sector date time TO date time"    | "move a planned turn, and post its new hours"
  open         | "sector date time"                 | "report that a valve was opened"
  close        | "sector date time"                 | "report that it was closed"
  dry          | "turn households"                  | "report how many got no water in a turn"
  reading      | "level inflow date time [INSTEAD]" | "report the gauge and the expected inflow"
  now          | "date time"                        | "move on, and replan turns that were missed"
  void         | "turn"                             | "strike out a turn that was reported wrongly"
  turns        | "[date]"                           | "show a week's reported turns"
  finish       | "date"                             | "end the week, and carry what's owed forward"
  reopen       | "date"                             | "go back to a finished week, to correct it"
  ledger       | "sector [entry]"                   | "show a sector's entries, up to that one"
  cancel       | "sector liters OF owed reason"     | "give up part of what a sector is owed"
  help         | ""                                 | "show this list"
  quit         | ""                                 | "hang up"
}

pub fn Verb.usage(self) -> Text { "{@name.upper_ascii()} {@arguments}".trim_end() }

pub type Request = query(Query) | command(Command) | quit

pub type Query =
  | help
  | sectors
  | notice
  | plan
  | changes
  | turns(week: FirstDay?)
  | ledger(sector: Name, last: Int?)

pub type Command =
  | set_up(Setting)
  | draft(first_day: FirstDay, level: Liters, inflow: Inflow, share: Share?)
  | approve(draft: Int)
  | post
  | replan
  | move(sector: Name, from: LocalTime, to: LocalTime)
  | open(sector: Name, at: LocalTime)
  | close(sector: Name, at: LocalTime)
  | dry(run: RunNumber, households: Int)
  | reading(level: Liters, inflow: Inflow, at: LocalTime, is_instead: Bool)
  | now(LocalTime)
  | void(run: RunNumber)
  | finish(FirstDay)
  | reopen(FirstDay)
  | cancel(sector: Name, liters: Int, of: Int, reason: Reason)

pub type Setting =
  | tank(Tank)
  | valves(ValveCount)
  | longest(TapMinutes)
  | sector(Sector)
  | clash(a: Name, b: Name, is_clash: Bool)
  | status(sector: Name, status: Status)

pub fn parse(line: [u8]) -> Request {
  text = unicode.nfc(line.utf8() else fail Rejection(:unknown, "the console reads UTF-8"))
  words = text.words().list()
  verb = Verb.from_name((words.first() else "").lower_ascii())
    else fail Rejection(:unknown, "HELP lists the commands")

  match (verb, words[1..]) {
    (:tank, [capacity, reserve]) => set_up(:tank(parse_tank(capacity, reserve)))
    (:valves, [count]) => set_up(:valves(parse_valve_count(count)))
    (:longest, [minutes]) => set_up(:longest(parse_tap_minutes(minutes)))
    (:sector, [name, households, flow, fill]) =>
      set_up(:sector(parse_sector(name, households, flow, fill)))
    (:clash, [a, b]) => set_up(:clash(parse_name(a), parse_name(b), true))
    (:unclash, [a, b]) => set_up(:clash(parse_name(a), parse_name(b), false))
    (:suspend, [name]) => set_up(:status(parse_name(name), :suspended))
    (:retire, [name]) => set_up(:status(parse_name(name), :retired))
    (:resume, [name]) => set_up(:status(parse_name(name), :active))
    (:draft, [day, level, inflow]) => draft(day, level, inflow, none)
    (:draft, [day, level, inflow, share]) => draft(day, level, inflow, parse_share(share))
    (:notice, []) => :query(:notice)
    (:approve, [number]) => :command(:approve(parse_number(number)))
    (:plan, []) => :query(:plan)
    (:changes, []) => :query(:changes)
    (:post, []) => :command(:post)
    (:replan, []) => :command(:replan)
    (:move, [name, day, clock, to, new_day, new_clock]) if to.equals_no_case_ascii("to") =>
      :command(:move(parse_name(name), parse_time(day, clock), parse_time(new_day, new_clock)))
    (:open, [name, day, clock]) => :command(:open(parse_name(name), parse_time(day, clock)))
    (:close, [name, day, clock]) => :command(:close(parse_name(name), parse_time(day, clock)))
    (:dry, [run, households]) => :command(:dry(parse_number(run), parse_number(households)))
    (:reading, [level, inflow, day, clock]) => reading(level, inflow, day, clock, is_instead: false)
    (:reading, [level, inflow, day, clock, word]) if word.equals_no_case_ascii("instead") =>
      reading(level, inflow, day, clock, is_instead: true)
    (:now, [day, clock]) => :command(:now(parse_time(day, clock)))
    (:void, [run]) => :command(:void(parse_number(run)))
    (:turns, []) => :query(:turns(none))
    (:turns, [day]) => :query(:turns(parse_first_day(day)))
    (:finish, [day]) => :command(:finish(parse_first_day(day)))
    (:reopen, [day]) => :command(:reopen(parse_first_day(day)))
    (:ledger, [name]) => :query(:ledger(parse_name(name), none))
    (:ledger, [name, last]) => :query(:ledger(parse_name(name), parse_number(last)))
    (:cancel, [name, liters, of, owed, _, ..]) if of.equals_no_case_ascii("of") => :command(
      :cancel(parse_name(name), parse_number(liters), parse_number(owed), parse_reason(words[5..]))
    )
    (:sectors, []) => :query(:sectors)
    (:help, []) => :query(:help)
    (:quit, []) => :quit
    else => fail Rejection(:usage, verb.usage())
  }
}

fn set_up(take setting: Setting) -> Request { :command(:set_up(setting)) }

fn draft(day: Str, level: Str, inflow: Str, share: Share?) -> Request {
  :command(:draft(parse_first_day(day), parse_liters(level), parse_inflow(inflow), share))
}

fn reading(level: Str, inflow: Str, day: Str, clock: Str, is_instead: Bool) -> Request {
  :command(:reading(parse_liters(level), parse_inflow(inflow), parse_time(day, clock), is_instead))
}

fn bad(message: Str) -> Rejection { Rejection(:bad, message) }

fn parse_number(word: Str) -> Int {
  word.parse_digits(10) else fail bad("a number is written in digits alone, such as 1500")
}

fn parse_name(word: Str) -> Name {
  Name.of(word) else fail bad("a name has 1 to 32 letters, digits, hyphens or apostrophes")
}

fn parse_liters(word: Str) -> Liters {
  Liters.of(parse_number(word)) else fail bad("that's over 1000000000 liters")
}

fn parse_valve_count(word: Str) -> ValveCount {
  ValveCount.of(parse_number(word)) else fail bad("1 to 16 sectors can run at once")
}

fn parse_tap_minutes(word: Str) -> TapMinutes {
  TapMinutes.of(parse_number(word)) else fail bad("the longest turn is 15 to 720 minutes")
}

fn parse_tank(capacity_word: Str, reserve_word: Str) -> Tank {
  capacity = parse_liters(capacity_word)
  reserve = parse_liters(reserve_word)
  if reserve > capacity { fail bad("the reserve can't be more than the tank holds") }
  Tank { capacity, reserve }
}

fn parse_sector(name: Str, households: Str, flow: Str, fill: Str) -> Sector {
  Sector {
    name: parse_name(name),
    households: Households.of(parse_number(households))
      else fail bad("a sector has 1 to 100000 households"),
    flow: Flow.of(parse_number(flow)) else fail bad("a flow is 1 to 100000 liters a minute"),
    fill: FillMinutes.of(parse_number(fill)) else fail bad("pipes fill in 0 to 240 minutes"),
  }
}

fn parse_inflow(word: Str) -> Inflow {
  Inflow.of(parse_number(word)) else fail bad("the inflow is 0 to 100000 liters a minute")
}

fn parse_share(word: Str) -> Share {
  Share.of(parse_number(word)) else fail bad("a share is 0 to 1000000 liters per household")
}

fn parse_date(word: Str) -> time.Date {
  time.Date.parse(word) else fail bad("a date is written as 2027-01-11")
}

fn parse_first_day(word: Str) -> FirstDay {
  FirstDay.of(parse_date(word)) else fail bad("a week starts in the years 2000 to 2999")
}

fn parse_time(day: Str, clock: Str) -> LocalTime {
  if clock.size == 5 and time.TimeOfDay.parse(clock) is some(parsed) {
    return LocalTime { day: parse_date(day), hour: parsed.hour, minute: parsed.minute }
  }

  fail bad("a time is written as 06:30")
}

fn parse_reason(words: [Str]) -> Reason {
  Reason.of(words.join(" ")) else fail bad("a reason can't have control characters")
}
