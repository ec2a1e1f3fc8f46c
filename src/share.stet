// Works out how much each household can be promised for a week, and the draft that comes of it.
import ./calendar { week_minutes }
import ./network { Network }
import ./plan { Outlook, Turn }
import ./planner { Need }
import ./timetable { deadline }
import ./units { Liters, max_share, Share }

// What each sector would be owed if a share were approved, and the turns that are planned for that.
pub data Draft { needs: List<Need>, turns: List<Turn> }

// `carried` has what each sector is owed from earlier weeks.
pub fn draft(network: Network, outlook: Outlook, carried: [Need], share: Share) -> Draft {
  needs = with_share(network, carried, share)
  turns = planner.allot(network, outlook, needs)
  Draft { needs, turns }
}

// A draft's shares aren't in the ledger yet, so this adds them to the needs that it carries in.
pub fn with_share(network: Network, carried: [Need], share: Share) -> List<Need> {
  carried.map(need => Need { ..need, owed: need.owed + network.sectors[need.sector].grant(share) })
}

// Each need is what a sector is owed from earlier weeks.
pub fn fair_share(network: Network, outlook: Outlook, needs: [Need]) -> Share {
  // **Skimping.** It skimps nobody if half of it wouldn't.
  claim not skimps(network, outlook, needs, result)
    or skimps(network, outlook, needs, result.ceil_div(2))

  // **No liter is promised twice.** The shares come out of the week's inflow, and of what the tank
  // holds beyond its reserve and the water that's waiting for suspended sectors.
  claim result * sharing_households(network, needs)
    <= unclaimed(network, outlook, needs) + outlook.inflow * week_minutes

  free = Outlook { ..outlook, level: level_to_share(network, outlook, needs) }
  lowered(network, outlook, needs, covered_share(network, free, needs))
}

spec fn sharing_households(network: Network, needs: [Need]) -> Int {
  needs
    .filter(need => network.sectors.get(need.sector)?.status is some(:active | :suspended))
    .sum(need => need.households)
}

spec fn unclaimed(network: Network, outlook: Outlook, needs: [Need]) -> Int {
  waiting = needs
    .filter(need => network.sectors.get(need.sector)?.status is some(:suspended))
    .sum(need => max(need.owed, 0))

  max(outlook.level - network.tank.reserve - waiting, 0)
}

// What suspended sectors are owed waits in the tank, as far as it's there. A dormant sector has
// left the scheme, so none is held for it.
fn level_to_share(network: Network, outlook: Outlook, needs: [Need]) -> Liters {
  suspended = needs.filter(need => network.sectors[need.sector].status is :suspended)
  spare = max(outlook.level - network.tank.reserve, 0)
  outlook.level - min(total_owed(suspended), spare)
}

// The trial behind a share may fill fewer pipes than the draft has to, which leaves the last
// sectors to pick without water. Lower shares don't always skimp less, so this finds a point at
// which they begin to, and not the highest.
fn lowered(network: Network, outlook: Outlook, needs: [Need], share: Share) -> Share {
  spec half = share.ceil_div(2)
  claim if skimps(network, outlook, needs, share) and not skimps(network, outlook, needs, half) {
    half <= result < share
      and not skimps(network, outlook, needs, result)
      and skimps(network, outlook, needs, result + 1)
  } else {
    result == share
  }

  var low: Share = share.ceil_div(2), high = share
  if not skimps(network, outlook, needs, high) or skimps(network, outlook, needs, low) {
    return share
  }

  while high - low > 1 {
    invariant not skimps(network, outlook, needs, low) and skimps(network, outlook, needs, high)

    middle = (low + high) / 2
    if skimps(network, outlook, needs, middle) { high = middle } else { low = middle }
  }

  low
}

// Whether a draft with this share gives some sector that can be served at most one turn, and less
// than nine tenths of what it's owed.
fn skimps(network: Network, outlook: Outlook, needs: [Need], share: Share) -> Bool {
  trial = draft(network, outlook, needs, share)
  short = trial.needs.filter(need => {
    trial.turns.count(turn => turn.sector == need.sector) <= 1
      and 10 * plan.liters_for(network, trial.turns, need.sector) < 9 * need.owed
  })

  not planner.servable(network, outlook, short).is_empty()
}

// The tank and the inflow give only an upper limit, since some water fills pipes, overflows or
// finds no free valve. So this plans a trial week at that limit, and finds the largest share that
// its water covers beside the old shortfalls.
fn covered_share(network: Network, outlook: Outlook, needs: [Need]) -> Share {
  claim result * sharing_households(network, needs)
    <= max(outlook.level - network.tank.reserve, 0) + outlook.inflow * week_minutes

  // The part of a sector that can't be served is set aside, and left out of the trial.
  servable = planner.servable(network, outlook, needs)
  if not servable.any(need => network.sectors[need.sector].status.gets_share) { return 0 }

  shortfalls = repayable(network, outlook, servable)
  limit = upper_limit(network, outlook, needs, total_owed(shortfalls))
  delivered = draft(network, outlook, servable, limit).turns.sum(turn => turn.liters(network))
  largest_within(network, shortfalls, delivered, limit)
}

// Cuts each shortfall down to what a week with no share would repay. One that's more than its pipe
// can carry would otherwise starve everybody else. But an end that's too little for a turn of its
// own stays in, since it can be delivered along with a share.
fn repayable(network: Network, outlook: Outlook, needs: [Need]) -> List<Need> {
  turns = planner.allot(network, outlook, needs)
  needs.map(need => {
    repaid = plan.liters_for(network, turns, need.sector)
    left = Need { ..need, owed: need.owed - repaid, is_watered: repaid > 0 }
    if planner.is_owed_too_little(network, left) { return need }
    Need { ..need, owed: min(need.owed, repaid) }
  })
}

// What the share would be if all the water reached the taps, and `repaid` liters of it went to old
// shortfalls. Some sector has to get a share.
fn upper_limit(network: Network, outlook: Outlook, needs: [Need], repaid: Int) -> Share {
  claim if repaid >= 0 {
    result * sharing_households(network, needs)
      <= max(outlook.level - network.tank.reserve, 0) + outlook.inflow * week_minutes
  }

  water = outlook.level + outlook.inflow * deadline(network, outlook) - network.tank.reserve
  households = needs
    .filter(need => network.sectors[need.sector].status.gets_share)
    .sum(need => need.households)

  prove households == sharing_households(network, needs)
  ((water - repaid) / households).clamp(0, max_share)
}

// Returns the largest share, up to `limit`, that leaves these sectors owed no more than `liters` in
// all. If none does, it's 0.
fn largest_within(network: Network, needs: [Need], liters: Int, limit: Share) -> Share {
  var low: Share = 0, high = limit
  while low < high {
    invariant low <= limit and high <= limit

    middle = (low + high + 1) / 2
    if total_owed(with_share(network, needs, middle)) <= liters {
      low = middle
    } else {
      high = middle - 1
    }
  }

  low
}

// A sector that's ahead gives no water back.
fn total_owed(needs: [Need]) -> Int { needs.sum(need => max(need.owed, 0)) }
