// Writes out a week's turns for the neighbors.
import ./calendar
import ./network { Network }
import ./plan { Outlook, Turn }
import ./planner { Need }
import ./posting { Changes }
import ./reply { Reply }
import ./week { Grant, Week }

// `needs` has where each sector stands now, including this week's share.
pub fn write(edit reply: Reply, network: Network, week: Week, needs: [Need]) {
  reply.add_line("Water turns for the week of {week.first_day}: {week.share} L per household.")

  var rows: List<List<Text>> = [["sector", "carried in", "share", "owed", "planned", "left over"]]
  for id, sector in network.sectors {
    grant = week.grants.get(id) else Grant {}  // A sector that's added midweek has none.
    planned = plan.liters_for(network, week.turns, id)
    rows.push([
      sector.name,
      "{grant.carried}",
      "{grant.added}",
      "{needs[id].owed}",
      "{planned}",
      "{needs[id].owed - planned}",
    ])
  }

  reply.add_table(rows, [:left, :right, :right, :right, :right, :right])
  for id, sector in network.sectors {
    turns = week.turns.filter(turn => turn.sector == id)
    if turns.is_empty() and needs[id].owed <= 0 { continue }

    reply.add_line("{sector.name}:")
    for turn in turns { reply.add_line("  {describe(network, week, turn)}") }

    if turns.is_empty() {
      reply.add_line("  {why_no_turn(network, needs[id])}, so its {needs[id].owed} L carry forward")
    }
  }
}

fn why_no_turn(network: Network, need: Need) -> Str {
  if not network.sectors[need.sector].status.gets_turns { return "suspended" }
  if planner.is_owed_too_little(network, need) { "too little for a turn" } else { "no turn fits" }
}

pub fn write_shortfalls(edit reply: Reply, network: Network, owed: [Int]) {
  reply.add_line("Liters carried into the next week:")

  var rows = List<List<Text>>()
  for id, sector in network.sectors { rows.push([sector.name, "{owed[id]}"]) }

  reply.add_table(rows, [:left, :right])
}

pub fn write_revision(edit reply: Reply, network: Network, changes: Changes) {
  reply.add_line("The remaining turns have been revised.")
  names = changes.sectors().map(id => network.sectors[id].name)
  if not names.is_empty() {
    reply.add_line("Changed from the notice: {names.join(", ")}.")
  }
}

pub fn write_changes(edit reply: Reply, network: Network, week: Week, changes: Changes) {
  for id in changes.sectors() {
    reply.add_line("{network.sectors[id].name}:")
    for turn in changes.was.filter(turn => turn.sector == id) {
      reply.add_line("  was {calendar.span_text(week.first_day, turn.start, turn.end)}")
    }

    for turn in changes.now.filter(turn => turn.sector == id) {
      reply.add_line("  now {calendar.span_text(week.first_day, turn.start, turn.end)}")
    }
  }
}

// Tells the operator what needs attention.
pub fn write_advice(edit reply: Reply, network: Network, week: Week, outlook: Outlook) {
  if outlook.level < network.tank.reserve {
    reply.add_line("WARNING: the tank is below its reserve, at about {outlook.level} L.")
  }

  if outlook.capacity < network.tank.capacity {
    reply.add_line("Until a READING, the plan counts on a tank of only {outlook.capacity} L.")
  }

  for turn in week.turns {
    if not turn.is_under_way { continue }
    when = if turn.end <= outlook.now {
      "now"
    } else {
      "on {calendar.text(week.first_day, turn.end)}"
    }

    reply.add_line("Close {network.sectors[turn.sector].name} {when}.")
  }
}

pub fn describe(network: Network, week: Week, turn: Turn) -> Text {
  span = calendar.span_text(week.first_day, turn.start, turn.end)
  night = if calendar.night_minutes(turn.start, turn.end) > 0 { ", night" } else { "" }
  under_way = if turn.is_under_way { ", open now" } else { "" }
  "{span}, {turn.liters(network)} L{night}{under_way}"
}
