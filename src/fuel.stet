// The kinds of vegetation, and how each burns. The numbers are made up, to give speeds near those
// of the standard grass and shrub fuel models.

// What grows in a cell. Pavement, rock and water are `bare`.
pub type Fuel = bare | short_grass | tall_grass | brush | chaparral

pub data Traits {
  // Meters a minute, on the flat, with no wind and no moisture.
  calm_speed: F64,
  // The percentage of moisture at which it stops carrying a fire.
  too_wet: Int,
  // The least time for which a cell of it burns.
  flame_minutes: Int,
}

pub table traits(fuel: Fuel) -> Traits {
  :bare        => Traits { calm_speed: 0.0, too_wet: 0, flame_minutes: 0 }
  :short_grass => Traits { calm_speed: 2.0, too_wet: 15, flame_minutes: 1 }
  :tall_grass  => Traits { calm_speed: 2.4, too_wet: 25, flame_minutes: 2 }
  :brush       => Traits { calm_speed: 0.6, too_wet: 20, flame_minutes: 5 }
  :chaparral   => Traits { calm_speed: 1.4, too_wet: 20, flame_minutes: 10 }
}

// Returns 1 for fuel that's bone dry, falling to 0 for fuel that's too wet to burn.
pub fn Fuel.dryness(self, moisture: Int) -> F64 {
  too_wet = traits(self).too_wet
  if moisture >= too_wet { 0.0 } else { F64(too_wet - moisture) / F64(too_wet) }
}
