// Works out how much each household can be promised for a week.
import ./calendar { week_minutes }
import ./network { Network }
import ./plan { Outlook }
import ./planner { Need }
import ./units { max_share, Share }

// Each need is what a sector is owed from earlier weeks. The tank and the inflow give only an upper
// limit, since some water fills pipes, overflows or finds no free valve. So this plans a trial week
// at that limit, and divides what the trial delivers beyond the old shortfalls.
pub fn fair_share(network: Network, outlook: Outlook, needs: [Need]) -> Share {
  sharing = needs.filter(need => network.sectors[need.sector].status.gets_share)
  served = sharing.filter(need => network.sectors[need.sector].status.gets_turns)
  if served.is_empty() { return 0 }

  water = outlook.level + outlook.inflow * week_minutes - network.tank.reserve
  limit = (water / sharing.sum(need => need.households)).clamp(0, max_share)
  trial_needs =
    needs.map(need => Need { ..need, owed: need.owed + network.sectors[need.sector].grant(limit) })

  trial = planner.allot(network, outlook, trial_needs)
  new_water = served.sum(need => {
    (plan.liters_for(network, trial, need.sector) - need.owed).clamp(0, limit * need.households)
  })

  new_water / served.sum(need => need.households)
}
