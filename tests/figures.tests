// The tests' own figures for each fuel. They're written out here, and not read from the library's
// table, so that a slip in that table shows.

import /src/fuel { Fuel }

// In meters a minute, on the flat, with no wind and no moisture.
pub table calm_speed(fuel: Fuel) -> F64 {
  :bare        => 0.0
  :short_grass => 2.0
  :tall_grass  => 2.4
  :brush       => 0.6
  :chaparral   => 1.4
}

// The percentage of moisture that stops it.
pub table too_wet(fuel: Fuel) -> Int {
  :bare                => 0
  :short_grass         => 15
  :tall_grass          => 25
  :brush or :chaparral => 20
}

// Returns the share of its speed that a fuel keeps at a moisture.
pub fn dryness(fuel: Fuel, moisture: Int) -> F64 {
  if moisture >= too_wet(fuel) { 0.0 } else { 1.0 - F64(moisture) / F64(too_wet(fuel)) }
}

// Returns a fuel's speed at a moisture, as a share of bone-dry short grass's.
pub fn pace_of(fuel: Fuel, moisture: Int) -> F64 {
  calm_speed(fuel) / calm_speed(:short_grass) * dryness(fuel, moisture)
}
