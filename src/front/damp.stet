// What a change of moisture does to the lines of run.stet.
//
// A line sets out in the past, so the moisture may have changed since. If it hasn't, there's
// nothing to allow for: wet fuel that stopped the fire stops the line too, and a minute was worth
// as much ground then as now. If it has, a line could go wrong in two ways, and each has a function
// here.

import ../fuel { Fuel }
import ../grid { Cell }
import ../ground { Ground }
import ./spells { Spell }

// Returns whether a line that set out at a minute has to allow for either.
pub fn has_moisture_changed_since(spells: [Spell], set_out: F64) -> Bool {
  set_out < spells[spells.size - 1].moisture_since
}

// **A line mustn't bring back a fire that was put out.** A tracer waits at wet fuel and goes on
// when it dries, but the real fire may have died meanwhile. This returns whether it died between
// two neighboring cells.
//
// A cell stays alight while it has a neighbor to light, unless that neighbor is too wet. So if
// `from` went out before `to` had caught, the fire never got from one to the other.
pub fn was_put_out_between(ground: Ground, from: Cell, to: Cell) -> Bool {
  if ground.state(from) != :burned { return false }
  ignition = ground.ignition_of(to) else return true
  ignition.at > ground.went_out_at[ground.grid.index(from)]
}

// **Two starts for a line have to be compared at the same speed.** The guess of which is quicker
// uses the present moisture, but the fire may have been faster or slower since each set out. This
// returns the minute at which it would have had to set out, to have come as far at the present
// speed.
//
// For example, if the fire was twice as fast until the moisture rose at minute 10, then a start at
// minute 7 is as good as one at minute 4. The fuel has to be dry enough to burn now.
pub fn at_present_moisture(spells: [Spell], fuel: Fuel, set_out: F64) -> F64 {
  if not has_moisture_changed_since(spells, set_out) { return set_out }

  present = spells[spells.size - 1]
  var dry_minutes = 0.0, end = present.since
  for _, spell in reverse spells {
    dry_minutes += fuel.dryness(spell.air.moisture) * (end - max(spell.since, set_out))
    if spell.since <= set_out { break }
    end = spell.since
  }

  present.since - dry_minutes / fuel.dryness(present.air.moisture)
}
