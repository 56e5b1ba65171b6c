// The stored data, and the rules that every change to it has to pass.
part state_lookups

import sha256
import server/saved_state { Tx }
import server/store
import ./basis
import ./overbooking
import ./predictions
import ./risk { Chance }
import ./spelling
import ./turnout { Category, MinHistory, Tally }

// Staff have role 0, and anyone with this role or a higher one is a manager.
pub const manager_role = 1

// The manager's choices. Nothing is overbooked until they've said what risk they accept.
pub data Policy { max_risk: Chance = 0, min_history: MinHistory = 20 }

// Each guide looks after one visitor.
pub type Guides = Int where 0 <= it <= 100

// What a tour is predicted from: the policy and the figures as they stood just before it began.
pub data Basis { policy: Policy, tallies: Map<Category, Tally> }

// What was expected of a tour, and the limit, just before it began.
pub data Prediction { risk: Chance, max_risk: Chance, turnout: Map<Category, Chance> }

// A time at which tours are given. Its prediction is saved when its first attendance is recorded.
pub data Slot { starts: Moment, guides: Guides, prediction: Prediction? = none }

// A tour with a prediction stays begun, even if the clock is set back.
pub fn Slot.has_begun(self, now: Moment) -> Bool { now >= @starts or @prediction is not none }

pub data SlotIndexes { starts: store.Index<Moment> }

pub SlotIndexes is store.Indexes<Text, Slot> {
  // Two slots at one time would count the same guides twice.
  fn add_keys(edit self, _id: Text, slot: Slot) { @starts.add_unique(slot.starts) }
}

pub type Name = Text where not it.is_blank(), it.char_count() <= 200
pub type Contact = Text where it.char_count() <= 300

pub data Visitor { name: Name, contact: Contact }

// Stands for a name together with a contact, however they were typed. It's a hash so that an index
// needn't keep another copy of every booking's details.
pub type Identity = [u8; 32]

// Someone with no contact can't be told from others of that name, so has no identity.
pub fn Visitor.identity(self) -> Identity? {
  contact = spelling.key(@contact)
  if contact.is_empty() { return none }
  identity_of(spelling.key(@name), contact)
}

fn identity_of(name_key: Str, contact_key: Str) -> Identity {
  sha256.sha256("{name_key}\n{contact_key}")  // No key has a line break.
}

// A booking is a completed appointment once `attended` says whether the visitor came.
pub data Booking { visitor: Visitor, booked_at: Moment, category: Category, attended: Bool? = none }

pub data BookingIndexes { contact: store.Index<Text>, identity: store.Index<Identity> }

pub BookingIndexes is store.Indexes<(Text, Text), Booking> {
  // Bookings are kept for good, so a removal can't read them all while other changes wait for it.
  fn add_keys(edit self, _key: (Text, Text), booking: Booking) {
    contact = spelling.key(booking.visitor.contact)
    if contact.is_empty() { return }
    @contact.add(contact)

    // Nor has a plan the time to compare the details of everyone in the following week.
    @identity.add(identity_of(spelling.key(booking.visitor.name), contact))
  }
}

pub type State {
  pub policy: Policy = Policy {},
  pub slots: store.Table<Text, Slot, store.InMemory, SlotIndexes> = store.Table(),
  // The key is the slot's id and the booking's own, so a slot's are in the order they were made.
  pub bookings: store.Table<(Text, Text), Booking, store.InMemory, BookingIndexes> = store.Table(),
  // The attendance figures, under `tally_key`.
  pub tallies: store.Table<(Text, Text), Tally> = store.Table(),
  // A row is the basis of the tours that start after the previous key, up to and including its own.
  // Tours after the last key have today's policy and figures.
  pub bases: store.Table<Moment, Basis> = store.Table(),
}

pub State is store.Tables

pub fn tally_key(category: Category) -> (Text, Text) {
  (category.lead.name, if category.reconfirmed { "reconfirmed" } else { "unconfirmed" })
}

pub proof fn categories_are_tallied_apart(a: Category, b: Category) {
  claim (tally_key(a) == tally_key(b)) == (a == b)
}

pub fn State.tally(self, category: Category) -> Tally {
  @tallies.get(tally_key(category)) else Tally {}
}

pub const database = saved_state.Database<State>.new()

pub State is saved_state.Stored {
  keeps_members = true

  fn add_to_change(before: State, edit after: State, edit tx: Tx) {
    // No route edits the bases itself.
    proved require identical(after.bases, before.bases)
    basis.keep(before, edit after, tx.now)
  }

  // If a change breaks one of these, nothing is saved, whichever route made it.
  fn rules(before: State, after: State, edit tx: Tx) {
    // A new table won't compile until it's listed here.
    State { policy, slots, bookings, tallies, bases: _ } = after

    policy_is_managers = policy == before.policy or tx.role >= manager_role
    kept_policy_is_managers =
      tx.keeps_rule("only the manager changes the policy", policy_is_managers)
    proved require kept_policy_is_managers

    // Whoever can add guides can get round the limit. Staff only give a slot its prediction.
    schedule_is_managers = slots.all_changes(before.slots, (_, old_slot, slot) => {
      tx.role >= manager_role
        or (slot?.starts == old_slot?.starts and slot?.guides == old_slot?.guides)
    })

    kept_schedule_is_managers =
      tx.keeps_rule("only the manager changes the schedule", schedule_is_managers)
    proved require kept_schedule_is_managers

    within_limit = bookings.all_changes(before.bookings, ((slot_id, _), old_booking, _) => {
      old_booking is not none
        or (slots.get(slot_id) is some(slot)
          and overbooking.risk_of(after, slot_id, slot) <= policy.max_risk)
    })

    kept_within_limit =
      tx.keeps_rule("a new booking leaves its slot within the limit", within_limit)
    proved require kept_within_limit

    none_stranded =
      slots.all_changes(before.slots, (id, _, _) => slots.has(id) or bookings.count_under(id) == 0)
    kept_none_stranded = tx.keeps_rule("a slot that has bookings isn't removed", none_stranded)
    proved require kept_none_stranded

    attended_add_up = bookings.totals_match(
      before.bookings,
      key: booking => tally_key(booking.category),
      amount: booking => if booking.attended == true { 1 } else { 0 },
      totals: tallies,
      totals_before: before.tallies,
      total: tally => tally.attended,
    )
    kept_attended_add_up = tx.keeps_rule("each visitor who came counts once", attended_add_up)
    proved require kept_attended_add_up

    missed_add_up = bookings.totals_match(
      before.bookings,
      key: booking => tally_key(booking.category),
      amount: booking => if booking.attended == false { 1 } else { 0 },
      totals: tallies,
      totals_before: before.tallies,
      total: tally => tally.missed,
    )
    kept_missed_add_up = tx.keeps_rule("each visitor who didn't come counts once", missed_add_up)
    proved require kept_missed_add_up

    // The totals above would still match if an appointment were dropped along with its count.
    completed_stay = bookings.all_changes(before.bookings, (_, old_booking, booking) => {
      old_booking?.attended is none
        or (booking?.attended is not none and booking?.category == old_booking?.category)
    })

    kept_completed_stay =
      tx.keeps_rule("a completed appointment stays completed, in its category", completed_stay)
    proved require kept_completed_stay

    // Otherwise a no-show could be kept out of its category's figures before it's recorded.
    begun_is_settled = bookings.all_changes(
      before.bookings,
      ((slot_id, _), old_booking, booking) => {
        booking?.category == old_booking?.category
          or not (before.slots.get(slot_id) is some(slot) and slot.has_begun(tx.now))
      },
    )

    kept_begun_is_settled = tx.keeps_rule(
      "a tour that has begun keeps its bookings and their categories",
      begun_is_settled,
    )
    proved require kept_begun_is_settled

    // A later start would reopen the tour, and other guides would change whether it overflowed.
    begun_is_fixed = slots.all_changes(before.slots, (_, old_slot, new_slot) => {
      (some(earlier), some(slot)) = (old_slot, new_slot) else return true
      not earlier.has_begun(tx.now)
        or (slot.starts, slot.guides) == (earlier.starts, earlier.guides)
    })

    kept_begun_is_fixed =
      tx.keeps_rule("a tour that has begun keeps its time and guides", begun_is_fixed)
    proved require kept_begun_is_fixed

    lead_is_fixed = bookings.all_changes(
      before.bookings,
      ((slot_id, _), old_booking, new_booking) => {
        booking = new_booking else return true
        if old_booking is some(earlier) { return booking.category.lead == earlier.category.lead }
        slots.get(slot_id) is some(slot)
          and booking.category.lead == turnout.lead_of(slot.starts - tx.now)
      },
    )

    kept_lead_is_fixed =
      tx.keeps_rule("a booking's lead is how far ahead it was made", lead_is_fixed)
    proved require kept_lead_is_fixed

    // Otherwise its bookings' leads would no longer be how far ahead of it they were made.
    booked_stay_put = slots.all_changes(before.slots, (id, old_slot, new_slot) => {
      (some(earlier), some(slot)) = (old_slot, new_slot) else return true
      slot.starts == earlier.starts or before.bookings.count_under(id) == 0
    })

    kept_booked_stay_put = tx.keeps_rule("a slot that has bookings keeps its time", booked_stay_put)
    proved require kept_booked_stay_put

    predicted_first = bookings.all_changes(before.bookings, ((slot_id, _), _, booking) => {
      booking?.attended is none or slots.get(slot_id)?.prediction is not none
    })

    kept_predicted_first =
      tx.keeps_rule("a tour that has attendance has a prediction", predicted_first)
    proved require kept_predicted_first

    prediction_is_final = slots.all_old_rows(before.slots, slot => slot.prediction is none)
    kept_prediction_is_final =
      tx.keeps_rule("a slot doesn't change once it has a prediction", prediction_is_final)
    proved require kept_prediction_is_final

    // `before` has none of this change's attendance, so no tour is predicted from its own outcome.
    predicted_blind = slots.all_changes(before.slots, (id, old_slot, new_slot) => {
      saved = new_slot?.prediction else return true
      old_slot is some(slot)
        and slot.has_begun(tx.now)
        and saved == predictions.for_tour(before, id, slot)
    })

    kept_predicted_blind = tx.keeps_rule(
      "a tour is predicted once it has begun, from the earlier figures",
      predicted_blind,
    )
    proved require kept_predicted_blind
  }
}
