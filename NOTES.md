# Notes

## Open questions

- **Should a tour's prediction be fixed when it starts?** Today it's fixed when its first attendance
  is recorded, so whatever changes in between is in it. A tour that began with a risk of 25%, within
  the limit, is reported as 100% and over the limit if `min_history` is raised before it's recorded.
  The alternative is to save every begun tour's prediction before the figures or the policy change.
  But a saved prediction is final, so a clock that ran ahead could then close future tours for good.
- **Should the risk allow for an estimate being wrong?** Today a turnout is taken as exact once it
  has `min_history` appointments. Suppose that half really come, with four guides and a limit of 5%.
  One history of 20 in four is low enough to fill slots to a true risk of over 10%, and one of 100
  in 23 is. The alternatives are a higher `min_history`, or the top of a confidence interval, and
  both leave more guides idle.
- **What turnout does a booking have while it may still be reconfirmed?** The history of "not
  reconfirmed" is of people who never did, and they come less often than a new booking will. In a
  simulated season with a limit of 10%, using it for new bookings left someone unattended on 59% of
  tours. So until its tour begins, a booking that isn't reconfirmed gets its own category's turnout
  or that of everyone who booked as far ahead, whichever is higher. The figures show that as
  `turnout_before_tour`. It errs toward idle guides.
- **What should happen to a slot that goes over the limit without a new booking?** A
  reconfirmation, fewer guides, newer figures or a lower limit can each do that. The change is
  saved, since it's a fact or the manager's choice. The slot shows as `over_limit` and takes no
  bookings, and nobody's tour is canceled for them. So staff can get a refused booking in, by taking
  a reconfirmation back, booking, and reconfirming again. The alternative is to refuse that
  reconfirmation, which would hide real ones.
- **Should the manager be able to close a slot by hand?** Today only setting its guides to 0 does
  that. If it has bookings and the guides aren't put back before the tour, the report counts all who
  came as unattended, for good. The alternative is a flag that only stops new bookings.
- **How long is a tour?** Slots have no length, so two may start a second apart, and it's for the
  manager not to give the same guides to both. With a length, an overlap could be refused.
- **Do visitors book for themselves?** The spec doesn't say. Here staff book for them, and every
  route about tours needs a sign-in.
- **How long should visitors' names and contacts be kept?** Today they're kept for good, unless the
  booking is canceled. Even then they stay in the store's files for a day or two, and a retry with
  the booking's key gets its first reply for a day.

## Rules that must always hold

1. No booking is accepted if it takes a slot's calculated risk above the manager's limit.
2. At the estimated turnouts, the calculated risk never understates the chance that more visitors
   arrive than there are guides.
3. A category with too little history is assumed always to show up.
4. Each completed appointment counts exactly once in the attendance figures. Its attendance can be
   corrected, but it's never deleted, cleared or moved to another category.
5. A tour's prediction isn't changed once any of its attendance is known, and is never made from
   that attendance.
6. Only the manager sets the limit and the slots' times and guides, and only staff see visitors'
   details.
7. A booking that was accepted is never lost, and a retry with its key, from the same account
   within a day, doesn't make a second one.
8. Once a tour has begun, its time and guides don't change, and no booking is added to it, removed
   or moved to another category.
9. A booking's lead is how far ahead it was made, and never changes.

## Other rules

- A category in which nobody has come counts as if one had, or a slot could take any number of them.
- All history counts equally, however old it is.
- A booking is for one visitor. In its lead, a day is 24 hours.
- A name has up to 200 characters and can't be blank, and a contact has up to 300. Two bookings may
  have the same name or contact.
- A canceled booking is deleted, and isn't a completed appointment. Nor is one whose attendance is
  never recorded, so a tour that didn't take place can be left unrecorded.
- A new slot has to start in the future, by the end of 9999 in UTC, and no two start at the same
  moment.
- A slot with no guides takes no bookings at any limit. No slot takes more than 500.
- A `cursor` that the server didn't give gets the first page of slots.
- A tour's prediction is saved when its first attendance is recorded, from the figures and the
  policy as they are just before that. Each visitor then has their own category's turnout. From then
  on the tour counts as begun, even if the clock is set back.
- The report covers tours that had bookings and are fully recorded. It only counts the others that
  have begun with bookings, as `tours_awaiting_attendance`.
- Each `MANAGER_NAME` is used once, so a restart doesn't reset a manager's password, bring one back
  or promote staff. Staff who forget their password are removed and added again.
