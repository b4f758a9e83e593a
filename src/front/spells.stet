// The history of the weather, which a line has to be traced through.

import vectors { Vec2 }
import ../weather { Air }

// The weather from one change to the next. Its times are in minutes since the exercise began.
pub data Spell {
  air: Air,
  since: F64,
  // When the moisture last changed. It's for damp.stet.
  moisture_since: F64 = 0.0,
}

// Returns the spell that follows this one, if the weather changes at a minute.
pub fn Spell.followed_by(self, air: Air, since: F64) -> Spell {
  moisture_since = if air.moisture == @air.moisture { @moisture_since } else { since }
  Spell { air, since, moisture_since }
}

// Returns the average wind from a minute in the first of some spells to a later one in the last.
pub fn mean_wind(spells: [Spell], from: F64, until: F64) -> Vec2<F64> {
  var total = Vec2<F64>.zero(), end = until
  for _, spell in reverse spells {
    total += spell.air.wind.scale(end - max(spell.since, from))
    end = spell.since
  }

  total.scale(1.0 / (until - from))
}
