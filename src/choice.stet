// Chooses whom to ask to leave a slot that's over the limit.
part choice_proofs

import ./risk { Chance }

// What the choice knows of a booking. A slot's are in the order they were made, and each is named
// by its position.
pub data Guest { turnout: Chance, reconfirmed: Bool, is_kept: Bool }

// Returns those who may be asked, of one kind, by highest turnout and then newest booking.
fn ranking(guests: [Guest], reconfirmed: Bool) -> List<Int> {
  claim every at in result { 0 <= at < guests.size }
  claim every at, guest in guests {
    result.has(at) == (guest.reconfirmed == reconfirmed and not guest.is_kept)
  }

  claim every i in 1..result.size { is_ahead(guests, result[i - 1], result[i]) }

  List
    .filled_by(guests.size, at => at)
    .filter(at => guests[at].reconfirmed == reconfirmed and not guests[at].is_kept)
    .sorted_by(at => (-guests[at].turnout.units, -at))
}

// Rounding depends on the visitors' order. Those who stay keep theirs, so this is exactly the risk
// that the slot will show.
pub fn risk_without(guests: [Guest], leaving: [Int], guides: Size) -> Chance {
  claim result.units == risk.rounded(staying(guests, leaving), guides + 1)

  gone = Set.of(leaving)
  var turnouts = List<Chance>()
  for at, guest in guests {
    if not gone.has(at) { turnouts.push(guest.turnout) }
  }

  risk.of_too_many(turnouts, guides)
}

// Returns as few as will do from the tops of the two rankings, and of those choices, the one with
// the fewest who have reconfirmed. If none will do, it returns everyone who isn't kept.
pub fn leavers(guests: [Guest], guides: Size, limit: Chance) -> List<Int> {
  claim every at in result { 0 <= at < guests.size and not guests[at].is_kept }
  claim will_do(guests, result, guides, limit)
    or every at, guest in guests { guest.is_kept or result.has(at) }
  claim is_best(guests, ranking(guests, false), ranking(guests, true), guides, limit, result)

  (unconfirmed, reconfirmed) = (ranking(guests, false), ranking(guests, true))
  var best = unconfirmed + reconfirmed

  // Taking more of one ranking never needs more of the other, so `needed` only goes down.
  var needed = unconfirmed.size
  spec var best_taken = reconfirmed.size
  for taken in 0..reconfirmed.size + 1 {
    invariant 0 <= needed <= unconfirmed.size and 0 <= best_taken <= reconfirmed.size
    invariant 0 <= best.size - best_taken <= unconfirmed.size
    invariant identical(best, tops(unconfirmed, reconfirmed, best.size - best_taken, best_taken))
    invariant best.size == unconfirmed.size + reconfirmed.size
      or (best_taken < taken and will_do(guests, best, guides, limit))
    invariant needed == unconfirmed.size or best.size < needed + taken

    // `best` beats every choice that will do, of those with fewer than `taken` who have
    // reconfirmed.
    invariant every r in 0..taken {
      every u in 0..unconfirmed.size + 1 {
        if will_do(guests, tops(unconfirmed, reconfirmed, u, r), guides, limit) {
          best.size < u + r or (best.size == u + r and best_taken <= r)
        }
      }
    }

    top = reconfirmed[..taken]
    if risk_without(guests, unconfirmed[..needed] + top, guides) > limit {
      proof fewer_will_not_do(guests, unconfirmed, reconfirmed, guides, limit, needed, taken)
      continue
    }

    while needed > 0 and risk_without(guests, unconfirmed[..needed - 1] + top, guides) <= limit {
      needed -= 1
    }

    proof fewer_will_not_do(guests, unconfirmed, reconfirmed, guides, limit, needed - 1, taken)
    if needed + taken < best.size {
      best = unconfirmed[..needed] + top
      spec best_taken = taken
    }
  }

  best
}
