// Shows staff how to bring a slot within the limit: how many guides would do, or whom to move
// where.
import json { Json }
import server/http { Request }
import server/verbs { Verbs }
import ./accounts { Employee }
import ./bookings { BookingView }
import ./choice { Guest }
import ./overbooking
import ./risk { Chance }
import ./state { database, Slot, State }

pub fn add_routes(edit router: http.Router<Text>) {
  router.read("GET /slots/:slot_id/relief", show)
}

// Nobody is offered a slot that starts more than this long after their own.
const max_delay = 168h

data Offer { slot_id: Text, starts: Moment }

// Returns the earliest later place for each of `wanted` visitors, until there are none left. A
// move is a new booking whoever makes it, so a slot that refuses one visitor refuses the rest.
fn offers(state: State, own_start: Moment, wanted: Size, now: Moment) -> List<Offer> {
  var found = List<Offer>()
  for row in state.slots.all_by(it => it.starts).after(own_start).through(own_start + max_delay) {
    if found.size == wanted { break }
    (slot_id, slot) = (row.key(), row.value())
    places = overbooking.places_left(state, slot_id, slot, now, wanted - found.size)
    found.grow_by(places, Offer { slot_id, starts: slot.starts })
  }

  found
}

data Move { booking: BookingView, to: Text?, to_starts: Moment? }
Move is Json { writes_null = true }

data Plan { risk: Chance, guides_needed: Int?, moves: List<Move>, risk_after: Chance }
Plan is Json { writes_null = true }

fn plan(state: State, slot_id: Str, kept: Set<Text>, clock: Moment) -> Plan {
  // A move is timed to the millisecond, and the plan has to give it the same lead.
  now = clock.round_down(1ms)
  slot = overbooking.upcoming_slot(state, slot_id, now)
  rows = state.bookings.all().under(slot_id).to_list()
  guests = rows.map((((_, id), booking)) => Guest {
    turnout: overbooking.chance_ahead(state, booking.category),
    reconfirmed: booking.category.reconfirmed,
    is_kept: kept.has(id),
  })

  leaving = choice.leavers(guests, slot.guides, state.policy.max_risk)
  offered = offers(state, slot.starts, leaving.size, now)
  moves = List.filled_by(leaving.size, i => {
    ((_, id), booking) = rows[leaving[i]]
    offer = offered.get(i)
    Move { booking: bookings.view(id, booking), to: offer?.slot_id, to_starts: offer?.starts }
  })

  Plan {
    risk: overbooking.risk_of(state, slot_id, slot),
    guides_needed: overbooking.guides_needed(state, slot_id),
    moves,
    risk_after: choice.risk_without(guests, leaving, slot.guides),
  }
}

// Each `keep` has booking ids, separated by commas.
data Wanted is http.Query { keep: List<Text> = [] }

fn show(_: Employee, request: Request, slot_id: Str, wanted: Wanted) -> Plan {
  kept = Set.of(wanted.keep.join(",").split(',').map(id => copy id.trim()))
  now = Clock.now()
  database.read(request, state => plan(state, slot_id, kept, now))
}
