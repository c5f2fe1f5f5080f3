// Lets the dye into the cracks.
//
// A crack grows from its root as the silence goes on. Each bath dyes all the bare cloth that the
// crack has laid open by then, so a stain is a stretch of the crack, and none covers another.
// That a stain stays as the log grows is promised by `batik.later_mentions_keep_stains`.
import ./baths { Bath, Baths }
import ./cracks { Crack, Days }

// Returns the baths whose dye entered the crack, in order of date.
pub fn entering(crack: Crack, baths: Baths) -> List<Bath> {
  claim every bath in result { baths.has(bath) and was_open_during(crack, bath) }
  claim every bath in baths {
    if was_open_during(crack, bath) { result.has(bath) }
  }

  claim every i in 1..result.size { result[i - 1].last < result[i].first }

  start = baths.partition_point(bath => bath.last < crack.opened)
  stop = baths.partition_point(bath => bath.first <= crack.last)
  baths[start..stop]
}

spec fn was_open_during(crack: Crack, bath: Bath) -> Bool {
  max(crack.opened, bath.first) <= min(crack.last, bath.last)
}

// A stretch of a crack, which ends where the crack had got to after `until` days of silence, and
// starts where the stretch before it ends. It has no dye if only clear water reached it.
pub data Stretch { dye: Size?, until: Days }

// Divides a crack among its stains, from the root to the tip.
pub fn stretches(crack: Crack, baths: Baths) -> List<Stretch> {
  // Each bath that found the crack open leaves its stain.
  claim every bath in baths {
    if was_open_during(crack, bath) {
      any stretch in result { is_stain(stretch, crack, bath) }
    }
  }

  // Any other stretch is a bare tip, which opened in clear water.
  claim every stretch in result {
    (any bath in baths { is_stain(stretch, crack, bath) }) or is_bare_tip(stretch, crack, baths)
  }

  // The harm: no stain hides another or has no length, and the crack is drawn to its very end.
  claim every i in 1..result.size { result[i - 1].until < result[i].until }
  claim result.last()?.until == crack.last - crack.first + 1

  var found = entering(crack, baths).map(bath => {
    Stretch { dye: bath.dye, until: min(bath.last, crack.last) - crack.first + 1 }
  })

  if found.last()?.until != crack.days() { found.push(Stretch { dye: none, until: crack.days() }) }

  found
}

// Whether the stretch has the bath's dye, and ends on the last day that the crack lay open in it.
pub spec fn is_stain(stretch: Stretch, crack: Crack, bath: Bath) -> Bool {
  was_open_during(crack, bath)
    and stretch.dye == bath.dye
    and crack.first + stretch.until - 1 == min(crack.last, bath.last)
}

spec fn is_bare_tip(stretch: Stretch, crack: Crack, baths: [Bath]) -> Bool {
  stretch.dye is none
    and crack.first + stretch.until - 1 == crack.last
    and every bath in baths { crack.last < bath.first or bath.last < crack.last }
}
