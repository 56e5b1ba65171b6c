expect of_too_many([], 0) == 0
expect of_too_many([1, 1], 2) == 0
expect of_too_many([1, 1, 1], 2) == 1
expect of_too_many([0.5, 0.5, 0.5], 1) == 0.5
expect of_too_many([0.5, 0.5, 0.5], 2) == 0.125
expect of_too_many([0.9, 0.5, 0.2], 1) == 0.55

// In floating point this is a little over 0.01, and a limit of 1% would refuse it.
expect of_too_many([0.1, 0.1], 1) == 0.01

// However small a risk is, it's over a limit of 0.
expect of_too_many([0.000000001, 0.000000001], 1) == 0.000000001

// Adds up every way that the visitors could come or stay away.
fn by_listing_outcomes(chances: [Chance], guides: Int) -> F64 {
  var total = 0.0
  for outcome in 0..(1 << chances.size) {
    var likelihood = 1.0, arrivals = 0
    for visitor, chance in chances {
      comes = F64(chance.units) / 1e9
      if ((outcome >> visitor) & 1) == 1 {
        likelihood *= comes
        arrivals += 1
      } else {
        likelihood *= 1.0 - comes
      }
    }

    if arrivals > guides { total += likelihood }
  }

  total
}

type FewGuides = Int where 0 <= it <= 5

test "the risk agrees with a list of every outcome" (chances: List<Chance>, guides: FewGuides) {
  few = chances.first_items(10)
  excess = F64(of_too_many(few, guides).units) - by_listing_outcomes(few, guides) * 1e9
  float_error = 0.001
  expect -float_error <= excess <= F64(few.size) + float_error
}

test "another visitor never lowers the risk" (
  chances: List<Chance>,
  extra: Chance,
  guides: FewGuides,
) {
  expect of_too_many(chances + [extra], guides) >= of_too_many(chances, guides)
}
