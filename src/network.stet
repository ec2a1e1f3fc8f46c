// The waterworks, as the operator has described them.
import unicode
import ./calendar { Minute }
import ./rejection { Rejection }
import ./units { FillMinutes, Flow, Households, Liters, Name, Share, TapMinutes, ValveCount }

pub const max_sectors = 200

// A sector's position in `Network.sectors`. Sectors are never removed, so it stays valid.
pub type SectorId = Size

pub table Status | gets_share: Bool | gets_turns: Bool {
  active         | true             | true
  suspended      | true             | false  // Its pipe is broken, say, so what it's owed builds up.
  retired        | false            | true  // It has left the scheme, but still gets what it was owed.
  dormant        | false            | false  // It's both suspended and retired.
}

// Suspending and retiring add up, and only going back to active undoes them.
pub fn Status.followed_by(self, next: Status) -> Status {
  claim result.gets_share == (next is :active or (@gets_share and next.gets_share))
  claim result.gets_turns == (next is :active or (@gets_turns and next.gets_turns))

  if self is :active or next is :active or self == next { next } else { :dormant }
}

// While its valve is open, a sector draws `flow` from the tank. For the first `fill` minutes that
// only fills the pipes.
pub data Sector {
  name: Name,
  households: Households,
  flow: Flow,
  fill: FillMinutes,
  status: Status = :active,
}

// The liters that a week's share adds to what the sector is owed.
pub fn Sector.grant(self, share: Share) -> Size {
  if @status.gets_share { share * @households } else { 0 }
}

// The liters that reach the taps in one turn, in which `dry` of the households got nothing. It's
// rounded down, so that a fraction of a liter stays owed.
pub fn Sector.delivered(self, open_minutes: Minute, dry: Size = 0) -> Size {
  require dry <= @households

  // **Deliveries.** Filling the pipes delivers nothing, and nor does the dry households' part.
  claim if open_minutes <= @fill or dry == @households { result == 0 }
  claim if open_minutes > @fill {
    0 <= @flow * (open_minutes - @fill) * (@households - dry) - result * @households < @households
  }

  @flow * max(open_minutes - @fill, 0) * (@households - dry) / @households
}

pub data Tank { capacity: Liters, reserve: Liters } where reserve <= capacity

pub data Network {
  tank: Tank = Tank { capacity: 0, reserve: 0 },
  max_open: ValveCount = 1,        // How many sectors can be supplied at once.
  longest_turn: TapMinutes = 240,  // This doesn't count filling the pipes.
  sectors: List<Sector> = [],
  clashes: Set<(SectorId, SectorId)> = Set(),  // The pairs that can't run together.
}

pub fn Network.find(self, name: Name) -> SectorId? {
  key = unicode.name_key(name)
  @sectors.find_where(sector => unicode.name_key(sector.name) == key)
}

pub fn Network.id_of(self, name: Name) -> SectorId {
  @find(name) else fail Rejection(:missing, "there's no sector called {name}")
}

// Adds a sector, or changes the one that has its name, which keeps its status.
pub fn Network.describe(edit self, take sector: Sector) {
  if @find(sector.name) is some(id) {
    @sectors[id] = Sector { ..sector, status: @sectors[id].status }
    return
  }

  if @sectors.size >= max_sectors {
    fail Rejection(:full, "there can be at most {max_sectors} sectors")
  }

  @sectors.push(sector)
}

// Whether two sectors are incompatible, in whichever order the operator named them.
pub fn Network.clash(self, a: SectorId, b: SectorId) -> Bool {
  @clashes.has((a, b)) or @clashes.has((b, a))
}

pub fn Network.set_clash(edit self, a: SectorId, b: SectorId, is_clash: Bool) {
  claim if succeeds { @clash(a, b) == is_clash and @clash(b, a) == is_clash }

  // A draft is dropped if the network differs, so what's already known has to leave it as it is.
  claim if (old self).clash(a, b) == is_clash { self == old self }

  // No other pair is affected.
  claim every c: SectorId, d: SectorId {
    if (c, d) != (a, b) and (c, d) != (b, a) { @clash(c, d) == (old self).clash(c, d) }
  }

  if a == b { fail Rejection(:bad, "name two different sectors") }
  if @clash(a, b) == is_clash { return }
  @clashes.swap_remove((a, b))
  @clashes.swap_remove((b, a))
  if is_clash { @clashes.add((a, b)) }
}
