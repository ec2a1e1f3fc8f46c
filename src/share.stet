// Works out how much each household can be promised for a week.
import ./network { Network }
import ./plan { Outlook }
import ./planner { Need }
import ./timetable { deadline }
import ./units { max_share, Share }

// Each need is what a sector is owed from earlier weeks. The tank and the inflow give only an upper
// limit, since some water fills pipes, overflows or finds no free valve. So this plans a trial week
// at that limit, and finds the largest share that its water covers beside the old shortfalls.
pub fn fair_share(network: Network, outlook: Outlook, needs: [Need]) -> Share {
  // The part of a sector that can't be served is set aside, and left out of the trial.
  sharing = needs.filter(need => network.sectors[need.sector].status.gets_share)
  served = planner.servable(network, outlook, needs)
  if not served.any(need => network.sectors[need.sector].status.gets_share) { return 0 }

  old_shortfalls = repayable(network, outlook, served)
  water = outlook.level + outlook.inflow * deadline(network, outlook) - network.tank.reserve
  spare = water - liters_due(network, old_shortfalls, 0)
  limit = (spare / sharing.sum(need => need.households)).clamp(0, max_share)
  trial_needs =
    served.map(need => Need { ..need, owed: need.owed + network.sectors[need.sector].grant(limit) })

  delivered = planner.allot(network, outlook, trial_needs).sum(turn => turn.liters(network))
  var low: Share = 0, high: Share = limit
  while low < high {
    middle = (low + high + 1) / 2
    if liters_due(network, old_shortfalls, middle) <= delivered {
      low = middle
    } else {
      high = middle - 1
    }
  }

  low
}

// Cuts each shortfall down to what a week with no share would repay. One that's more than its pipe
// can carry would otherwise starve everybody else. But an end that's too little for a turn of its
// own stays in, since it can be delivered along with a share.
fn repayable(network: Network, outlook: Outlook, needs: [Need]) -> List<Need> {
  turns = planner.allot(network, outlook, needs)
  needs.map(need => {
    repaid = plan.liters_for(network, turns, need.sector)
    left = Need { ..need, owed: need.owed - repaid, is_watered: repaid > 0 }
    if planner.is_owed_too_little(network, left) { return need }
    Need { ..need, owed: min(need.owed, repaid) }
  })
}

// The liters that these sectors would be waiting for. One that's ahead gives no water back.
fn liters_due(network: Network, needs: [Need], share: Share) -> Int {
  needs.sum(need => max(need.owed + network.sectors[need.sector].grant(share), 0))
}
