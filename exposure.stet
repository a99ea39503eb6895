// The energy of many seconds. Only each second's energy is rounded. The sum is exact, so it doesn't
// depend on the order.

import ./energy { Energy, Side, UnitsPerDecibel, energy_at }

// None of the seconds is louder than `top`, and the sum is on this side of the truth.
pub type Exposure {
  pub readonly top: Int,
  pub readonly units: UnitsPerDecibel,
  pub readonly side: Side,
  pub readonly seconds: u64 = 0,
  sum: Wide = Wide {},
}

pub fn Exposure.new(top: Int, units: UnitsPerDecibel, side: Side) -> Exposure {
  Exposure { top, units, side }
}

// The exposure with more seconds at a level.
pub inline fn Exposure.plus(self, seconds: u64, level: Int) -> Exposure {
  sum = @sum.plus(seconds, energy_at(@top - level, @units, @side))
  Exposure { ..self, seconds: @seconds + seconds, sum }
}

// Whether a lower exposure surely has as much energy as these seconds at this level.
pub fn Exposure.is_at_least(self, seconds: u64, level: Int) -> Bool {
  Wide {}.plus(seconds, energy_at(@top - level, @units, :upper)).is_at_most(@sum)
}

// Whether an upper exposure surely has no more energy than these seconds at this level.
pub fn Exposure.is_at_most(self, seconds: u64, level: Int) -> Bool {
  @sum.is_at_most(Wide {}.plus(seconds, energy_at(@top - level, @units, :lower)))
}

// The number `high * split + low`, which has room for a 64-bit count of any energy.
type Wide { high: i128 = 0, low: i128 = 0 } where high >= 0 and 0 <= low < split

const low_bits = 62
const split = 1 << low_bits

inline fn Wide.plus(self, seconds: u64, each: Energy) -> Wide {
  // Dividing an i128 is slow, even by a power of two.
  low = @low + seconds * (each & (split - 1))
  Wide { high: @high + seconds * (each >> low_bits) + (low >> low_bits), low: low & (split - 1) }
}

fn Wide.is_at_most(self, other: Wide) -> Bool { (@high, @low) <= (other.high, other.low) }
