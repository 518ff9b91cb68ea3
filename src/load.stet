// The fitness and fatigue model: two exponentially weighted averages of daily training stress.

pub type Ratio = Decimal(2)

// The highest ratio of fatigue to fitness that a workout may lead to.
pub type Cap = Ratio where 0 < it <= 100

// Training stress in whole points, where an hour at threshold power is 100.
pub type Stress = Int where 0 <= it <= 25_000

// Fitness is the chronic load, and fatigue is the acute load.
pub data Load { fitness: F64, fatigue: F64 }
