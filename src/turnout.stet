// Estimates how likely a visitor is to come, from what became of bookings like theirs.
import ./risk { Chance, Fraction }

// How far ahead of its tour a booking was made.
pub type Lead = under_a_day | under_three_days | under_a_week | a_week_or_more

pub fn lead_of(notice: Duration) -> Lead {
  claim Int(result) == [1, 3, 7].count(days => notice >= 24h * days)

  if notice < 24h {
    :under_a_day
  } else if notice < 72h {
    :under_three_days
  } else if notice < 168h {
    :under_a_week
  } else {
    :a_week_or_more
  }
}

pub data Category { lead: Lead, reconfirmed: Bool }

pub const categories: List<Category> = Lead.all.flat_map(lead => {
  [false, true].map(reconfirmed => Category { lead, reconfirmed })
})

// What became of a category's completed appointments.
pub data Tally { attended: Size = 0, missed: Size = 0 }

pub fn Tally.completed(self) -> Int { @attended + @missed }

pub fn Tally.add(edit self, attended: Bool) {
  if attended { @attended += 1 } else { @missed += 1 }
}

pub fn Tally.remove(edit self, attended: Bool) {
  if attended { @attended -= 1 } else { @missed -= 1 }
}

// How many completed appointments a category needs before its history is believed.
pub type MinHistory = Int where it >= 1

pub fn Tally.is_enough(self, min_history: MinHistory) -> Bool { @completed() >= min_history }

// What an estimate should be, for claims.
pub spec fn share_who_came(attended: Int, missed: Int, min_history: MinHistory) -> Chance {
  require attended >= 0 and missed >= 0

  if attended + missed < min_history { return 1 }
  Chance.units((max(attended, 1) * 1_000_000_000).ceil_div(attended + missed))
}

// Returns the share of a category's visitors who came, rounded up.
pub fn estimate(tally: Tally, min_history: MinHistory) -> Chance {
  claim result == share_who_came(tally.attended, tally.missed, min_history)
  spec completed = tally.attended + tally.missed
  claim if completed < min_history { result == 1 }
  claim if completed >= min_history {
    (result.units - 1) * completed
      < max(tally.attended, 1) * 1_000_000_000
      <= result.units * completed
  }

  // A chance of 0 would let a slot take any number of these visitors at no risk.
  claim result > 0

  if not tally.is_enough(min_history) { return 1 }
  Fraction.from_ratio(max(tally.attended, 1), tally.completed(), :up)
    else panic("a share is at most 1")
}

// Estimates a visitor who hasn't reconfirmed, but still may. The tally of those who never did would
// understate them, so they count for at least as much as everyone who booked as far ahead.
pub fn estimate_undecided(
  unconfirmed: Tally,
  reconfirmed: Tally,
  min_history: MinHistory,
) -> Chance {
  claim result >= estimate(unconfirmed, min_history)

  everyone = Tally {
    attended: unconfirmed.attended + reconfirmed.attended,
    missed: unconfirmed.missed + reconfirmed.missed,
  }

  max(estimate(unconfirmed, min_history), estimate(everyone, min_history))
}
