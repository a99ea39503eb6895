// The energy of many seconds. Only each second's energy is rounded. The sum is exact, so it doesn't
// depend on the order.

import ./energy { Energy, Side, UnitsPerDecibel, energy_at, full_energy, rounded_energy }
import ./grid { max_level }

// A level, or one that's somewhat past the range of levels.
pub type Reach = Int where -2 * max_level <= it <= 2 * max_level

// None of the seconds is louder than `top`, and the sum is on this side of the truth.
pub type Exposure {
  pub readonly top: Reach,
  pub readonly units: UnitsPerDecibel,
  pub readonly side: Side,
  pub readonly seconds: u64 = 0,
  sum: Wide = Wide {},
}
  claim @sum.value() <= @seconds * full_energy

pub spec fn Exposure.energy(self) -> Int { @sum.value() }

// The energy of some seconds at a level, on the same scale as `energy`.
pub spec fn Exposure.energy_for(self, seconds: Int, level: Int, side: Side) -> Int {
  seconds * rounded_energy(@top - level, @units, side)
}

pub spec fn Exposure.has_the_scale_of(self, other: Exposure) -> Bool {
  @top == other.top and @units == other.units and @side == other.side
}

pub fn Exposure.new(top: Reach, units: UnitsPerDecibel, side: Side) -> Exposure {
  Exposure { top, units, side }
}

// The exposure with more seconds at a level.
pub inline fn Exposure.plus(self, seconds: u64, level: Reach) -> Exposure {
  require level <= @top, seconds <= u64.max_value() - @seconds
  claim never panics
  claim result.has_the_scale_of(self) and result.seconds == @seconds + seconds
  claim result.energy() == @energy() + @energy_for(seconds, level, @side)

  sum = @sum.plus(seconds, energy_at(@top - level, @units, @side))
  Exposure { ..self, seconds: @seconds + seconds, sum }
}

// Whether a lower exposure surely has as much energy as these seconds at this level.
pub fn Exposure.is_at_least(self, seconds: u64, level: Reach) -> Bool {
  require level <= @top
  claim never panics
  claim result == (@energy() >= @energy_for(seconds, level, :upper))

  Wide {}.plus(seconds, energy_at(@top - level, @units, :upper)).is_at_most(@sum)
}

// Whether an upper exposure surely has no more energy than these seconds at this level.
pub fn Exposure.is_at_most(self, seconds: u64, level: Reach) -> Bool {
  require level <= @top
  claim never panics
  claim result == (@energy() <= @energy_for(seconds, level, :lower))

  @sum.is_at_most(Wide {}.plus(seconds, energy_at(@top - level, @units, :lower)))
}

// The number `high * split + low`, which has room for a 64-bit count of any energy.
type Wide { high: i128 = 0, low: i128 = 0 } where high >= 0 and 0 <= low < split

const low_bits = 62
const split = 1 << low_bits

spec fn Wide.value(self) -> Int { @high * split + @low }

inline fn Wide.plus(self, seconds: u64, each: Energy) -> Wide {
  proved require @value() + seconds * each <= u64.max_value() * full_energy
  claim never panics
  claim result.value() == @value() + seconds * each

  // Dividing an i128 is slow, even by a power of two.
  low = @low + seconds * (each & (split - 1))
  Wide { high: @high + seconds * (each >> low_bits) + (low >> low_bits), low: low & (split - 1) }
}

fn Wide.is_at_most(self, other: Wide) -> Bool { (@high, @low) <= (other.high, other.low) }
