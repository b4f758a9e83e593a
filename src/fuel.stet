// The kinds of vegetation, and how each burns. The numbers are made up, to give speeds near those
// of the standard grass and shrub fuel models.

// What grows in a cell. Pavement, rock and water are `bare`.
pub type Fuel = bare | short_grass | tall_grass | brush | chaparral

pub data Traits {
  // Meters a minute, on the flat, with no wind and no moisture.
  calm_speed: F64,
  // The percentage of moisture at which it stops carrying a fire.
  too_wet: Int,
  // The least time for which a cell of it burns.
  flame_minutes: Int,
  // How many live embers it throws in a wind of 30 km/h, and how long they fly on average.
  embers_per_hectare: F64,
  minutes_aloft: F64,
}

pub fn traits(fuel: Fuel) -> Traits {
  (calm_speed, too_wet, flame_minutes, embers_per_hectare, minutes_aloft) = match fuel {
    :bare => (0.0, 0, 0, 0.0, 0.0)
    :short_grass => (2.0, 15, 1, 0.0, 0.0)
    :tall_grass => (2.4, 25, 2, 0.02, 0.1)
    :brush => (0.6, 20, 5, 0.1, 0.2)
    :chaparral => (1.4, 20, 10, 0.2, 0.35)
  }

  Traits { calm_speed, too_wet, flame_minutes, embers_per_hectare, minutes_aloft }
}

// Returns 1 for fuel that's bone dry, falling to 0 for fuel that's too wet to burn.
pub fn Fuel.dryness(self, moisture: Int) -> F64 {
  too_wet = traits(self).too_wet
  if moisture >= too_wet { 0.0 } else { F64(too_wet - moisture) / F64(too_wet) }
}
