// What each sector is owed, with an entry for every change. Other modules can't write either.
import time
import server/saved_state
import server/store
import ./network { SectorId }
import ./rejection { Rejection }
import ./units { Reason, RunNumber }

// These are running totals, in liters.
pub data Account { promised: Int = 0, delivered: Int = 0, canceled: Int = 0 }

// This is negative if the sector is ahead.
pub fn Account.owed(self) -> Int { @promised - @delivered - @canceled }

pub type Cause =
  | share(week: time.Date)
  | delivery(run: RunNumber)
  | dry_taps(run: RunNumber)
  | voided(run: RunNumber)
  | canceled(reason: Reason)

pub data Entry { sector: SectorId, cause: Cause, change: Int, owed_after: Int }

pub type Ledger {
  pub readonly accounts: store.Table<SectorId, Account> = store.Table(),

  // Each sector's entries are numbered from 1.
  pub readonly entries: store.Table<(SectorId, Int), Entry> = store.Table(),
}

pub Ledger is store.Tables

pub fn Ledger.new() -> Ledger { Ledger {} }

pub fn Ledger.account(self, sector: SectorId) -> Account { @accounts.get(sector) else Account {} }

pub fn Ledger.owed(self, sector: SectorId) -> Int { @account(sector).owed() }

pub spec fn balance(ledger: Ledger, sector: SectorId) -> Int {
  account = ledger.accounts.row(sector) else return 0
  account.promised - account.delivered - account.canceled
}

// Changes what a sector is owed. It's the only function that does.
pub fn Ledger.post(edit self, sector: SectorId, take cause: Cause, change: Int) {
  // **Carrying forward.** The sector's balance moves by exactly that much, and no other moves.
  claim balance(self, sector) == balance(old self, sector) + change
  claim every other: SectorId {
    if other != sector { balance(self, other) == balance(old self, other) }
  }

  var account = @account(sector)
  match cause {
    :share(_) => account.promised += change
    :delivery(_) | :dry_taps(_) | :voided(_) => account.delivered -= change
    :canceled(_) => account.canceled -= change
  }

  number = @entries.count_under(sector) + 1
  @entries.insert((sector, number), Entry { sector, cause, change, owed_after: account.owed() })
  @accounts.put(sector, account)
}

// The operator has to name what's owed now, so that a cancellation that's sent twice, or by two
// people, only happens once.
pub fn Ledger.cancel(edit self, sector: SectorId, liters: Int, of: Int, take reason: Reason) {
  // **Canceling.** It takes away exactly what was named, and never more than is owed.
  claim succeeds == (of == balance(old self, sector) and 0 < liters <= of)
  claim balance(self, sector) == balance(old self, sector) - if succeeds { liters } else { 0 }

  owed = @owed(sector)
  if of != owed {
    fail Rejection(:stale, "the sector is owed {owed} L, and not {of} L")
  }

  if not (0 < liters <= owed) {
    fail Rejection(:bad, "cancel at least 1 L, and at most what's owed")
  }

  @post(sector, :canceled(reason), -liters)
}

// The store runs these after every change.
pub fn guard_rules(before: Ledger, after: Ledger, edit tx: saved_state.Tx) {
  entries_are_fixed = after.entries.all_old_rows(before.entries, _ => false)
  tx.guard_rule("a ledger entry is never changed or removed", entries_are_fixed)

  owed_adds_up = after.entries.totals_match(
    before.entries,
    entry => entry.sector,
    entry => entry.change,
    after.accounts,
    before.accounts,
    account => account.owed(),
  )
  tx.guard_rule("what a sector is owed is the sum of its entries", owed_adds_up)

  promises_are_kept = after.accounts.all_changes(before.accounts, (sector, _, _) => {
    after.account(sector).promised >= before.account(sector).promised
  })

  tx.guard_rule("a share is never taken back", promises_are_kept)
}
