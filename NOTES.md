# Notes

## Open questions

- **What turnout does a booking have while it may still be reconfirmed?** The history of "not
  reconfirmed" is of people who never did, and they come less often than a new booking will. Using
  it for new bookings would overbook well past the limit. So until its tour begins, a booking that
  isn't reconfirmed gets its own category's turnout or that of everyone who booked as far ahead,
  whichever is higher. This errs toward idle guides.
- **What should happen to a slot that goes over the limit without a new booking?** A
  reconfirmation, fewer guides, newer figures or a lower limit can each do that. The change is
  saved, since it's a fact or the manager's choice. The slot shows as `over_limit` and takes no
  bookings, and nobody's tour is canceled for them.
- **Do visitors book for themselves?** The spec doesn't say. Here staff book for them, and every
  route about tours needs a sign-in.
- **How long should visitors' names and contacts be kept?** Today they're kept for good, unless the
  booking is canceled.

## Rules that must always hold

1. No booking is accepted if it takes a slot's calculated risk above the manager's limit.
2. The calculated risk never understates the chance that more visitors arrive than there are guides.
3. A category with too little history is assumed always to show up.
4. Each completed appointment counts exactly once in the attendance figures.
5. A tour's prediction isn't changed once any of its attendance is known.
6. Only the manager sets the limit, and only staff see visitors' details.
7. A booking that was accepted is never lost, and a retry doesn't make a second one.
