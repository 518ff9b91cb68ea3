// The fitness and fatigue model: two exponentially weighted averages of daily training stress.
must only panic explicitly

pub type Ratio = Decimal(2)

// The highest ratio of fatigue to fitness that a workout may lead to.
pub type Cap = Ratio where 0 < it <= 100

// Training stress in whole points, where an hour at threshold power is 100.
pub type Stress = Int where 0 <= it <= 100_000

// Fitness is the chronic load, and fatigue is the acute load.
pub data Load { fitness: F64, fatigue: F64 }

pub Load is vector

// In days. Each day, fitness moves 1/42 of the way toward that day's stress, and fatigue 1/7.
const time_constants = Load { fitness: 42.0, fatigue: 7.0 }

// This is `*` for two loads. A vector's operator calls it by this name.
pub fn Load.times(self, other: Load) -> Load {
  Load { fitness: @fitness * other.fitness, fatigue: @fatigue * other.fatigue }
}

// This is `/` for two loads, in the same way.
pub fn Load.over(self, other: Load) -> Load {
  Load { fitness: @fitness / other.fitness, fatigue: @fatigue / other.fatigue }
}

// What a ride adds to the load of its own day.
pub fn Load.of_ride(stress: Int) -> Load {
  claim identical(result, Load { fitness: F64(stress) / 42.0, fatigue: F64(stress) / 7.0 })

  Load { fitness: F64(stress), fatigue: F64(stress) } / time_constants
}

// What's left of this load after some days without a ride.
pub fn Load.decayed(self, days: Int) -> Load {
  require days >= 0

  claim identical(result.fitness, @fitness * (41.0 / 42.0).powi(days))
  claim identical(result.fatigue, @fatigue * (6.0 / 7.0).powi(days))

  kept_daily = (time_constants - 1.0) / time_constants
  self * Load { fitness: kept_daily.fitness.powi(days), fatigue: kept_daily.fatigue.powi(days) }
}

// Whether the ratio would be within the cap after a ride on the day that has this load.
pub fn Load.has_room_for(self, stress: Int, cap: Cap) -> Bool {
  // **The cap.** The acute load is a 7-day average, and the chronic load a 42-day one.
  spec acute = @fatigue + F64(stress) / 7.0
  spec chronic = @fitness + F64(stress) / 42.0

  claim result == (acute / chronic <= F64(cap.units) / 100.0)

  after = self + Load.of_ride(stress)
  after.fatigue / after.fitness <= F64(cap.units) / 100.0
}
