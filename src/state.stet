// The stored data, and the list of rules that every change to it has to pass.
part state_lookups

import sha256
import server/saved_state { Tx }
import server/store
import ./basis
import ./risk { Chance }
import ./rules
import ./spelling
import ./turnout { Category, MinHistory, Tally }

// Staff have role 0, and anyone with this role or a higher one is a manager.
pub const manager_role = 1

// The manager's choices. Nothing is overbooked until they've said what risk they accept.
pub data Policy { max_risk: Chance = 0, min_history: MinHistory = 20 }

// Each guide looks after one visitor.
pub type Guides = Int where 0 <= it <= 100

// What a tour is predicted from: the policy and the figures as they stood just before it began.
pub data Basis { policy: Policy, tallies: Map<Category, Tally> }

// What was expected of a tour, and the limit, just before it began.
pub data Prediction { risk: Chance, max_risk: Chance, turnout: Map<Category, Chance> }

// A time at which tours are given. Its prediction is saved when its first attendance is recorded.
pub data Slot { starts: Moment, guides: Guides, prediction: Prediction? = none }

// A tour with a prediction stays begun, even if the clock is set back.
pub fn Slot.has_begun(self, now: Moment) -> Bool { now >= @starts or @prediction is not none }

pub data SlotIndexes { starts: store.Index<Moment> }

pub SlotIndexes is store.Indexes<Text, Slot> {
  // Two slots at one time would count the same guides twice.
  fn add_keys(edit self, _id: Text, slot: Slot) { @starts.add_unique(slot.starts) }
}

pub type Name = Text where not it.is_blank(), it.char_count() <= 200
pub type Contact = Text where it.char_count() <= 300

pub data Visitor { name: Name, contact: Contact }

// Stands for a name together with a contact, however they were typed. It's a hash so that an index
// needn't keep another copy of every booking's details.
pub type Identity = [u8; 32]

// What a visitor's bookings are looked up by. The two are worked out together because the identity
// needs the contact, and folding each contact twice adds seconds to a start with many bookings.
data Lookup { contact: Text, identity: Identity }

// Someone with no contact can't be told from others of that name, so can't be looked up.
fn Visitor.lookup(self) -> Lookup? {
  contact = spelling.comparable(@contact)
  if contact.is_empty() { return none }

  // Neither part can have a line break, so no other name and contact join to the same text.
  identity = sha256.sha256("{spelling.comparable(@name)}\n{contact}")
  Lookup { contact, identity }
}

pub fn Visitor.identity(self) -> Identity? { @lookup()?.identity }

// A booking is a completed appointment once `attended` says whether the visitor came.
pub data Booking { visitor: Visitor, booked_at: Moment, category: Category, attended: Bool? = none }

pub data BookingIndexes {
  // A removal finds a contact's bookings by this. Bookings are kept for good, so it can't read them
  // all while other changes wait for it.
  contact: store.Index<Text>,
  // A plan finds the slots that a visitor is already in by this. It hasn't the time to compare the
  // details of everyone in the following week.
  identity: store.Index<Identity>,
}

pub BookingIndexes is store.Indexes<(Text, Text), Booking> {
  fn add_keys(edit self, _key: (Text, Text), booking: Booking) {
    lookup = booking.visitor.lookup() else return
    @contact.add(lookup.contact)
    @identity.add(lookup.identity)
  }
}

pub type State {
  pub policy: Policy = Policy {},
  pub slots: store.Table<Text, Slot, store.InMemory, SlotIndexes> = store.Table(),
  // The key is the slot's id and the booking's own, so a slot's are in the order they were made.
  pub bookings: store.Table<(Text, Text), Booking, store.InMemory, BookingIndexes> = store.Table(),
  // The attendance figures, under `tally_key`.
  pub tallies: store.Table<(Text, Text), Tally> = store.Table(),
  // A row is the basis of the tours that start after the previous key, up to and including its own.
  // Tours after the last key have today's policy and figures.
  pub bases: store.Table<Moment, Basis> = store.Table(),
}

pub State is store.Tables

pub fn tally_key(category: Category) -> (Text, Text) {
  (category.lead.name, if category.reconfirmed { "reconfirmed" } else { "unconfirmed" })
}

pub proof fn categories_are_tallied_apart(a: Category, b: Category) {
  claim (tally_key(a) == tally_key(b)) == (a == b)
}

pub fn State.tally(self, category: Category) -> Tally {
  @tallies.get(tally_key(category)) else Tally {}
}

pub const database = saved_state.Database<State>.new()

pub State is saved_state.Stored {
  keeps_members = true

  fn add_to_change(before: State, edit after: State, edit tx: Tx) {
    // No route edits the bases itself.
    proved require identical(after.bases, before.bases)
    basis.keep(before, edit after, tx.now)
  }

  // If a change breaks one of these, nothing is saved, whichever route made it.
  fn rules(before: State, after: State, edit tx: Tx) {
    // A new table won't compile until it's listed here.
    State { policy: _, slots: _, bookings: _, tallies: _, bases: _ } = after

    // Rule 6 in NOTES.md, "Access".
    kept_policy_is_managers = tx.keeps_rule(
      "only the manager changes the policy",
      rules.policy_is_managers(before, after, tx.role),
    )
    proved require kept_policy_is_managers

    kept_schedule_is_managers = tx.keeps_rule(
      "only the manager changes the schedule",
      rules.schedule_is_managers(before, after, tx.role),
    )
    proved require kept_schedule_is_managers

    // Rule 1 in NOTES.md, "The limit".
    kept_new_booking_is_within_limit = tx.keeps_rule(
      "a new booking leaves its slot within the limit",
      rules.new_booking_is_within_limit(before, after),
    )
    proved require kept_new_booking_is_within_limit

    // Rule 7 in NOTES.md, "Accepted bookings".
    kept_booked_slot_stays = tx.keeps_rule(
      "a slot that has bookings isn't removed",
      rules.booked_slot_stays(before, after),
    )
    proved require kept_booked_slot_stays

    // Rule 4 in NOTES.md, "Attendance".
    kept_attended_add_up =
      tx.keeps_rule("each visitor who came counts once", rules.attended_add_up(before, after))
    proved require kept_attended_add_up

    kept_missed_add_up =
      tx.keeps_rule("each visitor who didn't come counts once", rules.missed_add_up(before, after))
    proved require kept_missed_add_up

    kept_completed_stay_completed = tx.keeps_rule(
      "a completed appointment stays completed, in its category",
      rules.completed_stay_completed(before, after),
    )
    proved require kept_completed_stay_completed

    // Rule 8 in NOTES.md, "Begun tours".
    kept_begun_tour_keeps_bookings = tx.keeps_rule(
      "a tour that has begun keeps its bookings and their categories",
      rules.begun_tour_keeps_bookings(before, after, tx.now),
    )
    proved require kept_begun_tour_keeps_bookings

    kept_begun_tour_keeps_schedule = tx.keeps_rule(
      "a tour that has begun keeps its time and guides",
      rules.begun_tour_keeps_schedule(before, after, tx.now),
    )
    proved require kept_begun_tour_keeps_schedule

    // Rule 9 in NOTES.md, "Leads".
    kept_lead_is_fixed = tx.keeps_rule(
      "a booking's lead is how far ahead it was made",
      rules.lead_is_fixed(before, after, tx.now),
    )
    proved require kept_lead_is_fixed

    kept_booked_slot_keeps_time = tx.keeps_rule(
      "a slot that has bookings keeps its time",
      rules.booked_slot_keeps_time(before, after),
    )
    proved require kept_booked_slot_keeps_time

    // Rule 5 in NOTES.md, "Predictions".
    kept_attendance_has_prediction = tx.keeps_rule(
      "a tour that has attendance has a prediction",
      rules.attendance_has_prediction(before, after),
    )
    proved require kept_attendance_has_prediction

    kept_prediction_is_final = tx.keeps_rule(
      "a slot doesn't change once it has a prediction",
      rules.prediction_is_final(before, after),
    )
    proved require kept_prediction_is_final

    kept_prediction_is_blind = tx.keeps_rule(
      "a tour is predicted once it has begun, from the earlier figures",
      rules.prediction_is_blind(before, after, tx.now),
    )
    proved require kept_prediction_is_blind
  }
}
