fn one_second(power: F32) -> List<F32> {
  var crackle = Crackle(48_000.0), samples = List.filled(48_000, F32(0))
  crackle.power = power
  crackle.fill(edit samples)
  samples
}

fn audible_in(samples: [F32]) -> Int { samples.count(sample => sample.abs() > 0.005) }

test "the crackle is silent without a current, thickens with one, and is never loud" {
  expect one_second(0).all(sample => sample == 0)
  expect 0 < audible_in(one_second(0.2)) < audible_in(one_second(1)) / 5
  expect one_second(1).all(sample => sample.abs() <= 0.3)
}
