// A small glass furnace. Burners heat the crown, the crown heats the glass, a feeder adds cold
// batch, and the forming machines pull glass out. It reacts in seconds where a real one takes
// hours, so that a controller has something to do during a migration.
import random

pub const full_power = 10_000
const room_celsius = 25.0

pub type Power = Int where 0 <= it <= full_power

// The time from one control tick to the next. The physics is stable for steps of up to a second.
pub type Tick = Duration where 1ms <= it <= 1s, "has to be from 1ms to 1s"

pub data Command { burner: Power, feeder: Power }

// The glass's temperature in thousandths of a degree, and its height above the working level.
pub data Reading { millidegrees: Int, level_microns: Int }

pub type Furnace {
  crown_celsius: F64 = 1550.0,
  pub readonly glass_celsius: F64 = 1448.0,
  level_mm: F64 = 0.0,
  age: Duration = 0s,
  sensor_noise: random.Rng,
}

pub fn Furnace.new(seed: u64) -> Furnace { Furnace { sensor_noise: random.new(seed) } }

pub fn Furnace.read_sensors(edit self) -> Reading {
  Reading {
    millidegrees: thousandths(@glass_celsius) + @sensor_noise.between(-20, 20),
    level_microns: thousandths(@level_mm) + @sensor_noise.between(-5, 5),
  }
}

// Like any sensor, these have a full scale.
fn thousandths(value: F64) -> Int { (value * 1000.0).to_int_clamped(-2_000_000, 2_000_000) }

// Holds the command for one tick.
pub fn Furnace.obey(edit self, command: Command, tick: Tick) {
  // The flame sinks for one second in 20 while the regenerators reverse, and the pull comes and
  // goes with the forming machines' cycle.
  is_reversing = @age.seconds() % 20 == 19
  flame = F64(command.burner) / F64(full_power) * if is_reversing { 0.5 } else { 1.0 }
  feed = F64(command.feeder) / F64(full_power)
  pull = if @age.seconds() % 4 < 2 { 1.3 } else { 0.7 }

  radiated = @crown_celsius - @glass_celsius
  wall_loss = 0.00656 * (@crown_celsius - room_celsius)
  batch_chill = 0.0028 * feed * (@glass_celsius - room_celsius)

  seconds = tick.float_seconds()
  @crown_celsius += seconds * (50.0 * flame - 0.2 * radiated - wall_loss)
  @glass_celsius += seconds * (0.02 * radiated - batch_chill)
  @level_mm += seconds * (2.0 * feed - pull)
  @age += tick
}
