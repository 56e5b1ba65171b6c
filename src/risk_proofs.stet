// What the calculated risk means, and proofs that it does.
part of risk

// The chance that `count` or more visitors arrive, in billionths, rounded up after each visitor.
pub spec fn rounded(chances: [Chance], count: Int) -> Int {
  claim 0 <= result <= one

  if count <= 0 { return one }
  last = chances.last() else return 0
  others = chances[..chances.size - 1]
  (last.units * rounded(others, count - 1) + (one - last.units) * rounded(others, count)).ceil_div(
    one
  )
}

// For the exact chance, suppose that each visitor rolls a die with a billion sides, and comes if it
// shows one of their `units`. This is how many ways the dice can fall.
spec fn all_rolls(visitors: Int) -> Int {
  claim result >= 1

  if visitors <= 0 { 1 } else { one * all_rolls(visitors - 1) }
}

// This is how many of those ways bring `count` or more visitors.
spec fn rolls_bringing(chances: [Chance], count: Int) -> Int {
  if count <= 0 { return all_rolls(chances.size) }
  last = chances.last() else return 0
  others = chances[..chances.size - 1]
  last.units * rolls_bringing(others, count - 1)
    + (one - last.units) * rolls_bringing(others, count)
}

// Whether `risk` is the exact chance that too many arrive, or at most a billionth for each visitor
// above it.
pub spec fn is_risk_of(risk: Chance, chances: [Chance], guides: Size) -> Bool {
  rolls = all_rolls(chances.size)
  exact = rolls_bringing(chances, guides + 1) * one
  exact <= risk.units * rolls <= exact + chances.size * rolls
}

// The risk is never below the exact chance, and at most a billionth for each visitor above it.
pub proof fn is_exact_but_for_rounding_up(chances: [Chance], guides: Size) {
  claim is_risk_of(of_too_many(chances, guides), chances, guides)

  rounding_is_bounded(chances, guides + 1)
}

proof fn rounding_is_bounded(chances: [Chance], count: Int) {
  claim rolls_bringing(chances, count) * one <= rounded(chances, count) * all_rolls(chances.size)
  claim (rounded(chances, count) - chances.size) * all_rolls(chances.size)
    <= rolls_bringing(chances, count) * one

  if count > 0 and chances.size > 0 {
    others = chances[..chances.size - 1]
    rounding_is_bounded(others, count - 1)
    rounding_is_bounded(others, count)
    spec comes = chances[chances.size - 1].units
    spec rolls = all_rolls(others.size)
    spec (if_comes, if_not) = (rounded(others, count - 1), rounded(others, count))
    spec (exact_if_comes, exact_if_not) =
      (rolls_bringing(others, count - 1) * one, rolls_bringing(others, count) * one)
    blending_keeps_order(comes, exact_if_comes, exact_if_not, if_comes * rolls, if_not * rolls)
    blending_keeps_order(
      comes,
      (if_comes - others.size) * rolls,
      (if_not - others.size) * rolls,
      exact_if_comes,
      exact_if_not,
    )
    spec blended = comes * if_comes + (one - comes) * if_not
    scaling_keeps_order(rolls, blended, rounded(chances, count) * one)
    scaling_keeps_order(rolls, (rounded(chances, count) - 1) * one, blended)
  }
}

proof fn blending_keeps_order(comes: Int, a: Int, b: Int, higher_a: Int, higher_b: Int) {
  require 0 <= comes <= one and a <= higher_a and b <= higher_b
  claim comes * a + (one - comes) * b <= comes * higher_a + (one - comes) * higher_b
}

proof fn scaling_keeps_order(factor: Int, low: Int, high: Int) {
  require factor >= 0 and low <= high
  claim low * factor <= high * factor
}

// A slot that isn't overbooked has no risk.
pub proof fn is_zero_with_enough_guides(chances: [Chance], guides: Size) {
  require chances.size <= guides
  claim of_too_many(chances, guides) == 0

  too_few_to_reach(chances, guides + 1)
}

proof fn too_few_to_reach(chances: [Chance], count: Int) {
  require chances.size < count
  claim rounded(chances, count) == 0

  if chances.size > 0 {
    too_few_to_reach(chances[..chances.size - 1], count - 1)
    too_few_to_reach(chances[..chances.size - 1], count)
  }
}

// Overbooking visitors who always come is sure to leave one unattended.
pub proof fn is_certain_if_too_many_always_come(chances: [Chance], guides: Size) {
  require chances.count(chance => chance == 1) > guides
  claim of_too_many(chances, guides) == 1

  enough_always_come(chances, guides + 1)
}

proof fn enough_always_come(chances: [Chance], count: Int) {
  require chances.count(chance => chance == 1) >= count
  claim rounded(chances, count) == one

  if count > 0 {
    others = chances[..chances.size - 1]
    enough_always_come(others, count - 1)
    if chances[chances.size - 1] != 1 { enough_always_come(others, count) }
  }
}

// So a slot that's over the limit has no room.
pub proof fn another_visitor_never_lowers_it(chances: [Chance], extra: Chance, count: Int) {
  claim rounded(chances + [extra], count) >= rounded(chances, count)

  fewer_is_likelier(chances, count)
}

proof fn fewer_is_likelier(chances: [Chance], count: Int) {
  claim rounded(chances, count - 1) >= rounded(chances, count)

  if count > 1 and chances.size > 0 {
    others = chances[..chances.size - 1]
    fewer_is_likelier(others, count - 1)
    fewer_is_likelier(others, count)
  }
}

pub proof fn another_visitor_keeps_order(low: [Chance], high: [Chance], extra: Chance, count: Int) {
  require rounded(low, count) <= rounded(high, count)
  require rounded(low, count - 1) <= rounded(high, count - 1)
  claim rounded(low + [extra], count) <= rounded(high + [extra], count)

  blending_keeps_order(
    extra.units,
    rounded(low, count - 1),
    rounded(low, count),
    rounded(high, count - 1),
    rounded(high, count),
  )
}
