// The stored data, and the rules that every change to it has to follow.
import server/saved_state
import server/store
import ./ledger { Ledger }
import ./network { Network }

pub type State { pub network: Network = Network {}, pub ledger: Ledger = Ledger() }

pub State is store.Tables

pub const database = saved_state.Database<State>.new()

pub fn State.new() -> State { State {} }

pub State is saved_state.Stored {
  // This runs after every change, and nothing is saved if a rule is broken.
  fn rules(before: State, after: State, edit tx: saved_state.Tx) {
    sectors_are_kept = after.network.sectors.size >= before.network.sectors.size
    tx.guard_rule("a sector is never removed", sectors_are_kept)

    ledger.guard_rules(before.ledger, after.ledger, edit tx)
  }
}
