// The chance that more visitors arrive than there are guides, if each comes independently.
//
// It's worked out in whole billionths, and always rounded up. So it's the same on every machine,
// and rounding can close a slot but never open one.
part risk_proofs

pub type Fraction = Decimal(9)
pub type Chance = Fraction where 0 <= it <= 1

const one = 1_000_000_000

type Billionths = Int where 0 <= it <= one

// `chances` has each visitor's chance of coming.
pub fn of_too_many(chances: [Chance], guides: Size) -> Chance {
  claim result.units == rounded(chances, guides + 1)

  // at_least[count] is the chance that `count` or more of the visitors so far arrive.
  var at_least = List<Billionths>.filled(guides + 2, 0)
  at_least[0] = one
  for done, chance in chances {
    invariant every n in 0..at_least.size { at_least[n] == rounded(chances[..done], n) }

    // Going downward, at_least[count - 1] still has its value from before this visitor.
    for count in reverse 1..at_least.size {
      at_least[count] = blend(chance.units, at_least[count - 1], at_least[count])
    }
  }

  Chance.units(at_least[guides + 1])
}

// Returns the chance of something, from its chances if one visitor comes and if they stay away.
fn blend(comes: Billionths, if_comes: Billionths, if_not: Billionths) -> Billionths {
  (comes * if_comes + (one - comes) * if_not).ceil_div(one)
}
