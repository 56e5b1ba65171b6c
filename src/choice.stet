// Chooses whom to ask to leave a slot that's over the limit.
import ./risk { Chance }

// What the choice knows of a booking. A slot's are in the order they were made, and each is named
// by its position.
pub data Guest { turnout: Chance, reconfirmed: Bool, is_kept: Bool }

// Returns those who may be asked, of one kind, by highest turnout and then newest booking.
fn ranking(guests: [Guest], reconfirmed: Bool) -> List<Int> {
  List
    .filled_by(guests.size, at => at)
    .filter(at => guests[at].reconfirmed == reconfirmed and not guests[at].is_kept)
    .sorted_by(at => (-guests[at].turnout.units, -at))
}

// Rounding depends on the visitors' order. Those who stay keep theirs, so this is exactly the risk
// that the slot will show.
pub fn risk_without(guests: [Guest], leaving: [Int], guides: Size) -> Chance {
  gone = Set.of(leaving)
  var turnouts = List<Chance>()
  for at, guest in guests {
    if not gone.has(at) { turnouts.push(guest.turnout) }
  }

  risk.of_too_many(turnouts, guides)
}

// Returns as few as will do from the tops of the two rankings, and of those choices, the one with
// the fewest who have reconfirmed. If none will do, it returns everyone who isn't kept.
pub fn leavers(guests: [Guest], guides: Size, limit: Chance) -> List<Int> {
  (unconfirmed, reconfirmed) = (ranking(guests, false), ranking(guests, true))
  var best = unconfirmed + reconfirmed

  // Taking more of one ranking never needs more of the other, so `needed` only goes down.
  var needed = unconfirmed.size
  for taken in 0..reconfirmed.size + 1 {
    top = reconfirmed[..taken]
    if risk_without(guests, unconfirmed[..needed] + top, guides) > limit { continue }
    while needed > 0 and risk_without(guests, unconfirmed[..needed - 1] + top, guides) <= limit {
      needed -= 1
    }

    if needed + taken < best.size { best = unconfirmed[..needed] + top }
  }

  best
}
