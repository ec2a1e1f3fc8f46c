// The waterworks, as the operator has described them.
import unicode
import ./rejection { Rejection }
import ./units { FillMinutes, Flow, Households, Name }

pub const max_sectors = 200

// A sector's position in `Network.sectors`. Sectors are never removed, so it stays valid.
pub type SectorId = Size

// While its valve is open, a sector draws `flow` from the tank. For the first `fill` minutes that
// only fills the pipes.
pub data Sector { name: Name, households: Households, flow: Flow, fill: FillMinutes }

pub data Network { sectors: List<Sector> = [] }

pub fn Network.find(self, name: Name) -> SectorId? {
  key = unicode.name_key(name)
  @sectors.find_where(sector => unicode.name_key(sector.name) == key)
}

// Adds a sector, or changes the one that has its name.
pub fn Network.describe(edit self, take sector: Sector) {
  if @find(sector.name) is some(id) {
    @sectors[id] = sector
    return
  }

  if @sectors.size >= max_sectors {
    fail Rejection(:full, "there can be at most {max_sectors} sectors")
  }

  @sectors.push(sector)
}
