import random

fn guest(turnout: Chance, reconfirmed: Bool = false, is_kept: Bool = false) -> Guest {
  Guest { turnout, reconfirmed, is_kept }
}

expect leavers([], 0, 0) == []
expect leavers([guest(0.5), guest(0.5)], 1, 0.25) == []
expect leavers([guest(0.5), guest(0.5)], 1, 0.249999999) == [1]
expect leavers([guest(0.5), guest(1), guest(0.5)], 0, 0) == [1, 2, 0]

// One who has reconfirmed is asked only if that makes the list shorter.
expect leavers([guest(0.5), guest(0.8, true), guest(0.8, true)], 2, 0.25) == [0]
expect leavers([guest(0.8, true), guest(0.5), guest(0.5)], 1, 0.25) == [0]
expect leavers([guest(0.8, true), guest(0.5)], 0, 0.25) == [1, 0]

// If nothing will do, it's everyone who isn't kept.
expect leavers([guest(1, is_kept: true), guest(0.8, true), guest(0.5)], 0, 0.25) == [2, 1]

// Tries every choice, in the order that they're preferred.
fn by_trying_all(guests: [Guest], guides: Size, limit: Chance) -> List<Int> {
  var rankings = [List<Int>(), List<Int>()]
  for at, newest in guests {
    if newest.is_kept { continue }
    edit ranked = rankings[if newest.reconfirmed { 1 } else { 0 }]
    ranked.insert(ranked.count(other => guests[other].turnout > newest.turnout), at)
  }

  for total in 0..=guests.size {
    for reconfirmed in 0..=total {
      chosen = rankings[0].first_items(total - reconfirmed) + rankings[1].first_items(reconfirmed)
      staying = List.filled_by(guests.size, at => at).filter(at => not chosen.has(at))
      left = risk.of_too_many(staying.map(at => guests[at].turnout), guides)
      if chosen.size == total and left <= limit { return chosen }
    }
  }

  rankings[0] + rankings[1]
}

test "the choice is the best of all that could be made" {
  var rng = random.new(1)
  for _ in 0..2000 {
    // A few turnouts are shared, as a category's is, so there are ties.
    turnouts = List.filled_by(4, _ => Chance.units(min(rng.below(1_200_000_000), 1_000_000_000)))
    guests = List.filled_by(rng.below(14), _ => {
      guest(turnouts[rng.below(4)], rng.below(2) == 0, rng.below(5) == 0)
    })

    (guides, limit) = (rng.below(5), Chance.units(rng.below(11) * 100_000_000))
    expect leavers(guests, guides, limit) == by_trying_all(guests, guides, limit)
  }
}
