const monday = time.Date { year: 2027, month: 1, day: 11 }

fn owing_500() -> Ledger {
  var ledger = Ledger()
  ledger.post(0, :share(monday), 800)
  ledger.post(0, :delivery(1), -300)
  ledger
}

fn is_allowed(make_edit: fn(edit Ledger)) -> Bool {
  before = owing_500()
  var after = copy before, tx = saved_state.fake_tx("", Moment.epoch())
  make_edit(edit after)
  guard_rules(before, after, edit tx)
  tx.broken_rule is none
}

test "a cancellation that's sent twice happens once" {
  var ledger = owing_500()
  ledger.cancel(0, 200, 500, "truck")
  expect ledger.cancel(0, 200, 500, "truck") fails Rejection { code: :stale, .. }
  expect ledger.cancel(0, 301, 300, "truck") fails Rejection { code: :bad, .. }
  expect ledger.account(0) == Account { promised: 800, delivered: 300, canceled: 200 }
  expect ledger.entries.all().values().map(entry => entry.owed_after) == [800, 500, 300]
}

test "the rules refuse a debt that's quietly lost, and history that's rewritten" {
  expect is_allowed(ledger => ledger.post(0, :dry_taps(1), 100))
  expect not is_allowed(ledger => ledger.accounts.put(0, Account { promised: 800, delivered: 301 }))
  expect not is_allowed(ledger => ledger.accounts.remove(0))
  expect not is_allowed(ledger => ledger.post(0, :share(monday), -1))
  expect not is_allowed(ledger => {
    _ = ledger.entries.update((0, 2), entry => { entry.cause = :canceled("oops") })
  })
}
