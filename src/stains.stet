// Lets the dye into the cracks.
//
// A crack grows from its root as the silence goes on. Each bath dyes all the bare cloth that the
// crack has laid open by then, so a stain is a stretch of the crack, and none covers another.
import ./baths { Bath, Baths }
import ./cracks { Crack, Days }

// Returns the baths whose dye entered the crack, in order of date.
pub fn entering(crack: Crack, baths: Baths) -> List<Bath> {
  claim every bath in result { baths.has(bath) and was_open_during(crack, bath) }
  claim every bath in baths {
    if was_open_during(crack, bath) { result.has(bath) }
  }

  start = baths.partition_point(bath => bath.last < crack.opened)
  stop = baths.partition_point(bath => bath.first <= crack.last)
  baths[start..stop]
}

spec fn was_open_during(crack: Crack, bath: Bath) -> Bool {
  max(crack.opened, bath.first) <= min(crack.last, bath.last)
}

// Whether the crack has grown or been sealed since, it has every stain that it had before.
pub proof fn stains_stay(earlier: Crack, later: Crack, baths: Baths, later_baths: Baths) {
  require later.opened == earlier.opened, later.last >= earlier.last
  require every bath in baths { later_baths.has(bath) }

  claim every bath in entering(earlier, baths) { entering(later, later_baths).has(bath) }
}

// A stretch of a crack, which ends where the crack had got to after `until` days of silence, and
// starts where the stretch before it ends. It has no dye if only clear water reached it.
pub data Stretch { dye: Size?, until: Days }

// Divides a crack among its stains, from the root to the tip.
pub fn stretches(crack: Crack, baths: Baths) -> List<Stretch> {
  var found = entering(crack, baths).map(bath => {
    Stretch { dye: bath.dye, until: min(bath.last, crack.last) - crack.first + 1 }
  })

  if found.last()?.until != crack.days() { found.push(Stretch { dye: none, until: crack.days() }) }

  found
}
