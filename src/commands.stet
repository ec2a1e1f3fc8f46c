// The commands that write. Each one edits a copy of the State, which is discarded if the command is
// rejected, so a command doesn't have to undo its earlier edits.
import ./debts
import ./moving
import ./network { Network }
import ./protocol { Command, Setting }
import ./rejection { Rejection }
import ./reply { Reply }
import ./reports
import ./state { spares_last_night, State }
import ./units { Name }
import ./week { Reading }
import ./weeks

// Returns the reply.
pub fn run(edit state: State, command: Command) -> Text {
  // **Debts.** The store discards the edits of a command that fails.
  claim if succeeds { debts.move_as_told(old state, state, command) }

  // **Readings.** No command puts an older reading in force, unless the operator says INSTEAD.
  claim if succeeds and (old state).phase is :running(was) and state.phase is :running(week) {
    week.reading.at >= was.reading.at or command is :reading(_, _, _, true)
  }

  // **The last night.** No command plans a turn in it while the tank can hold its inflow.
  claim if succeeds and spares_last_night(old state) { spares_last_night(state) }

  // **What's posted.** While a week runs, only POST, REPLAN and MOVE alter it, and POST changes no
  // turn.
  claim if succeeds and (old state).phase is :running(was) and state.phase is :running(week) {
    (week.posted == was.posted or command is :post | :replan | :move(_, _, _))
      and (week.turns == was.turns or command is not :post)
  }

  claim if succeeds and command is :approve(_) | :post | :replan { weeks.has_posted_plan(state) }

  var reply = Reply()
  summary = match command {
    :set_up(setting) => {
      if setting is :sector(sector) { check_valve_is_closed(state, sector.name) }
      before = state.network
      set_up(edit state.network, edit reply, setting)
      if state.network != before { weeks.revise(edit state, edit reply) }
      ""
    }
    :draft(first_day, level, inflow, share) => {
      reading = Reading(state.network.tank, 0, level, inflow)
      weeks.draft(edit state, edit reply, first_day, reading, share)
    }
    :approve(number) => weeks.approve(edit state, number)
    :post => weeks.post(edit state)
    :replan => weeks.replan(edit state, edit reply)
    :move(name, from, to) => moving.move_turn(edit state, edit reply, name, from, to)
    :open(name, when) => reports.open(edit state, edit reply, state.network.id_of(name), when)
    :close(name, when) => reports.close(edit state, edit reply, state.network.id_of(name), when)
    :dry(run, households) => reports.dry_taps(edit state, edit reply, run, households)
    :reading(level, inflow, when, is_instead) =>
      reports.reading(edit state, edit reply, level, inflow, when, is_instead)
    :now(when) => reports.move_clock(edit state, edit reply, when)
    :void(run) => reports.void(edit state, edit reply, run)
    :finish(first_day) => weeks.finish(edit state, edit reply, first_day)
    :reopen(first_day) => weeks.reopen(edit state, edit reply, first_day)
    :cancel(name, liters, of, reason) => {
      sector = state.network.id_of(name)
      state.ledger.cancel(sector, liters, of, reason)
      weeks.revise(edit state, edit reply)
      "owed {state.ledger.owed(sector)} L"
    }
  }

  // It's quicker to take the commands that don't revise the plan by themselves.
  prove if command is :draft(_, _, _, _) { spares_last_night(state) }
  prove if command is :approve(_) | :post and spares_last_night(old state) {
    spares_last_night(state)
  }

  // Likewise, it's quicker to show that the other commands leave the reading's time alone.
  prove if (old state).phase is :running(was) and state.phase is :running(week) {
    week.reading.at == was.reading.at or command is :reading(_, _, _, _)
  }

  reply.ok(summary)
}

// A plan and a run have to agree on an open valve's flow.
fn check_valve_is_closed(state: State, name: Name) {
  if state.phase is :running(week) and state.network.find(name) is some(id) and week.is_open(id) {
    fail Rejection(:state, "CLOSE {name} before you change it")
  }
}

fn set_up(edit network: Network, edit reply: Reply, setting: Setting) {
  match setting {
    :tank(tank) => network.tank = tank
    :valves(count) => network.max_open = count
    :longest(minutes) => network.longest_turn = minutes
    :sector(sector) => network.describe(sector)
    :clash(a, b, is_clash) => network.set_clash(network.id_of(a), network.id_of(b), is_clash)
    :status(name, status) => {
      id = network.id_of(name)
      edit sector = network.sectors[id]
      if sector.status is :dormant and status is :active {
        reply.add_line("{sector.name} was both suspended and retired, and is now neither.")
      }

      sector.status = sector.status.followed_by(status)
    }
  }
}
