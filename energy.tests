test "whole decades are exact" (units: UnitsPerDecibel) {
  side = each(Side.all)
  var expected: i128 = full_energy
  for decades in 0..=max_decades {
    expect energy_at(decades * 10 * units, units, side) == expected
    expected /= 10
  }
}

test "each level's energy is on its side of the truth, and within 4 parts in 10^8" {
  units = each(1, 2, 3, 10, 64, 999, 1000)
  for depth in 0..10 * units {
    // In the last decade, an energy is just its fraction times ten.
    deep = depth + (max_decades - 1) * 10 * units
    truth = 10.0.pow(1.0 - F64(depth) / F64(10 * units)) * F64(one)
    lower = F64(Int(energy_at(deep, units, :lower)))
    upper = F64(Int(energy_at(deep, units, :upper)))
    expect truth * (1.0 - 4e-8) <= lower <= truth <= upper <= truth * (1.0 + 4e-8)
  }
}

test "each decade leaves a tenth" (units: UnitsPerDecibel, near: u16) {
  side = each(Side.all)
  depth = Int(near) % ((max_decades - 1) * 10 * units)
  expect energy_at(depth, units, side) == 10 * energy_at(depth + 10 * units, units, side)
}

test "past the last decade, a second has from no energy to the last decade's" {
  depth = each(281, 1_000_000, Int.max_value())
  expect energy_at(depth, 1, :lower) == 0
  expect energy_at(depth, 1, :upper) == energy_at(280, 1, :upper)
}
