// The stored data, and the rules that every change to it has to follow.
import time
import server/saved_state
import server/store
import ./ledger { Ledger }
import ./network { Network }
import ./plan
import ./planner { Need }
import ./rejection { Rejection }
import ./week { Week }

pub type Phase = between_weeks | drafted(Week) | running(Week)

pub type State {
  pub network: Network = Network {},
  pub ledger: Ledger = Ledger(),
  pub phase: Phase = :between_weeks,
  pub finished: store.Table<time.Date, Week> = store.Table(),
  pub last_draft: Int = 0,  // Drafts are numbered from 1.
}

pub State is store.Tables

pub const database = saved_state.Database<State>.new()

pub fn State.new() -> State { State {} }

pub State is saved_state.Stored {
  // This runs after every change, and nothing is saved if a rule is broken.
  fn rules(before: State, after: State, edit tx: saved_state.Tx) {
    sectors_are_kept = after.network.sectors.size >= before.network.sectors.size
    tx.guard_rule("a sector is never removed", sectors_are_kept)

    ledger.guard_rules(before.ledger, after.ledger, edit tx)

    tx.guard_rule("the plan keeps the reserve, and keeps clashes apart", after.has_safe_plan())
  }
}

fn State.has_safe_plan(self) -> Bool {
  match @phase {
    :between_weeks => true
    :drafted(week) | :running(week) => plan.is_safe(@network, week.outlook(), week.turns)
  }
}

pub fn State.running_week(self) -> Week {
  :running(week) = @phase else fail Rejection(:state, "no approved week is running")
  week
}

// What the ledger says that each sector is owed.
pub fn State.owed(self) -> List<Int> {
  List.filled_by(@network.sectors.size, sector => @ledger.owed(sector))
}

pub fn State.needs(self) -> List<Need> {
  List.filled_by(@network.sectors.size, sector => Need {
    sector,
    households: @network.sectors[sector].households,
    owed: @ledger.owed(sector),
  })
}
