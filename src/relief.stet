// Shows staff how to bring a slot within the limit: how many guides would do, or whom to move
// where.
import json { Json }
import server/http { Request }
import server/verbs { Verbs }
import ./accounts { Employee }
import ./bookings { BookingView }
import ./choice { Guest }
import ./estimates
import ./overbooking
import ./risk { Chance }
import ./state { database, Identity, Slot, State, Visitor }

pub fn add_routes(edit router: http.Router<Text>) {
  router.read("GET /slots/:slot_id/relief", show)
}

// Nobody is offered a slot that starts more than this long after their own.
const max_delay = 168h

data Offer { slot_id: Text, starts: Moment }

// Whether the slot has a booking with this name and contact.
spec fn is_in(state: State, identity: Identity?, slot_id: Str) -> Bool {
  identity is not none and any key: (Text, Text) {
    key.0 == slot_id
      and state.bookings.row(key) is some(booking)
      and booking.visitor.identity() == identity
  }
}

spec fn has_every_slot(state: State, identity: Identity?, slot_ids: Set<Text>) -> Bool {
  every slot_id: Text {
    if is_in(state, identity, slot_id) { slot_ids.has(slot_id) }
  }
}

// Returns the ids of the slots in which this visitor has a booking.
fn slots_holding(state: State, identity: Identity) -> Set<Text> {
  claim every key: (Text, Text) {
    if state.bookings.row(key) is some(booking) and booking.visitor.identity() == identity {
      result.has(key.0)
    }
  }

  Set.of(state.bookings.all_with_key(it => it.identity, identity).keys().map(key => copy key.0))
}

// Returns the slots that each visitor is already in. Many may be the same person, who is looked up
// only once.
fn slots_held(state: State, visitors: [Visitor]) -> List<Frozen<Set<Text>>> {
  claim result.size == visitors.size
  claim every at, visitor in visitors { has_every_slot(state, visitor.identity(), result[at]) }

  var known = Map<Identity, Frozen<Set<Text>>>(), held = List<Frozen<Set<Text>>>()
  for done, visitor in visitors {
    invariant held.size == done
    invariant every identity, slots in known { has_every_slot(state, identity, slots) }
    invariant every at in 0..done { has_every_slot(state, visitors[at].identity(), held[at]) }

    identity = visitor.identity() else {
      held.push(Frozen.of(Set<Text>()))
      continue
    }

    if not known.has(identity) { known[identity] = Frozen.of(slots_holding(state, identity)) }
    held.push(known[identity])
  }

  held
}

// Returns each visitor's earliest later place, if there is one, in a slot that they aren't already
// in. A move is a new booking whoever makes it, so a slot's places go to the first who can use
// them.
fn offers(state: State, own_start: Moment, visitors: [Visitor], now: Moment) -> List<Offer?> {
  claim result.size == visitors.size
  claim every at, visitor in visitors {
    if result[at] is some(offer) { not is_in(state, visitor.identity(), offer.slot_id) }
  }

  held = slots_held(state, visitors)
  var found = List<Offer?>.filled(visitors.size, none)
  var waiting = List.filled_by(visitors.size, at => at)
  for row in state.slots.all_by(it => it.starts).after(own_start).through(own_start + max_delay) {
    invariant every at, offer in found {
      if offer is some(it) { not held[at].has(it.slot_id) }
    }

    if waiting.is_empty() { break }
    (slot_id, slot) = (row.key(), row.value())

    // Counting places is slow, so it stops at as many as would be taken.
    takers = waiting.filter(at => not held[at].has(slot_id))
    places = overbooking.places_left(state, slot_id, slot, now, takers.size)
    for at in takers[..places] { found[at] = Offer { slot_id, starts: slot.starts } }
    waiting.retain(at => found[at] is none)
  }

  found
}

data Move { booking: BookingView, to: Text?, to_starts: Moment? }
Move is Json { writes_null = true }

data Plan { risk: Chance, guides_needed: Int?, moves: List<Move>, risk_after: Chance }
Plan is Json { writes_null = true }

fn plan(state: State, slot_id: Str, kept: Set<Text>, clock: Moment) -> Plan {
  // A move is timed to the millisecond, and the plan has to give it the same lead.
  now = clock.round_down(1ms)
  slot = overbooking.upcoming_slot(state, slot_id, now)
  rows = state.bookings.all().under(slot_id).to_list()
  guests = rows.map((((_, id), booking)) => Guest {
    turnout: estimates.for_upcoming_tour(state, booking.category),
    reconfirmed: booking.category.reconfirmed,
    is_kept: kept.has(id),
  })

  leaving = choice.leavers(guests, slot.guides, state.policy.max_risk)
  offered = offers(state, slot.starts, leaving.map(at => copy rows[at].1.visitor), now)
  moves = List.filled_by(leaving.size, i => {
    ((_, id), booking) = rows[leaving[i]]
    offer = offered[i]
    Move { booking: bookings.view(id, booking), to: offer?.slot_id, to_starts: offer?.starts }
  })

  Plan {
    risk: overbooking.risk_of(state, slot_id, slot),
    guides_needed: overbooking.guides_needed(state, slot_id),
    moves,
    risk_after: choice.risk_without(guests, leaving, slot.guides),
  }
}

// Each `keep` has booking ids, separated by commas.
data Wanted is http.Query { keep: List<Text> = [] }

fn show(_: Employee, request: Request, slot_id: Str, wanted: Wanted) -> Plan {
  kept = Set.of(wanted.keep.join(",").split(',').map(id => copy id.trim()))
  now = Clock.now()
  database.read(request, state => plan(state, slot_id, kept, now))
}
