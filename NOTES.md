# Notes

## Open questions

None.

## Rules that must always hold

1. **The limit.** No booking or move is accepted if it takes the calculated risk of the slot that
   receives it above the manager's limit.
2. **Risk.** At the estimated turnouts, the calculated risk never understates the chance that more
   visitors arrive than there are guides.
3. **Short history.** A category with too little history is assumed always to show up.
4. **Attendance.** Each completed appointment counts exactly once in the attendance figures. Its
   attendance can be corrected, but it's never deleted, cleared or moved to another category.
5. **Predictions.** Nothing that happens after a tour begins changes what was predicted for it, or
   the limit that it's judged by. So it's never predicted from its own attendance.
6. **Access.** Only the manager sets the limit and the slots' times and guides, and only staff see
   visitors' details.
7. **Accepted bookings.** A booking that was accepted is never lost, unless the data is restored or
   replaced while the server is running. A retry with its key, from the same account within a day,
   doesn't make a second one. A move leaves the visitor with exactly one of the two bookings, even
   after a refusal, a retry, a crash or two staff moving them at once.
8. **Begun tours.** Once a tour has begun, its time and guides don't change, and no booking is added
   to it, removed or moved to another category.
9. **Leads.** A booking's lead is how far ahead it was made, and never changes. So a slot that has
   bookings keeps its time.
10. **Plans.** If a plan's moves are made in order at that moment, each is accepted, and once all
    those listed have left, the slot's risk is `risk_after`. A plan never offers a visitor a slot
    that they're already in.
11. **Removals.** A removal takes every booking whose contact matches in the ways that README.md
    allows, whoever it's for, and changes no other, so it doesn't reach a name with no contact.
    Afterwards no list of bookings, search or plan shows those bookings' names or contacts. Where a
    tour has begun, it erases just the name and the contact, and counts that booking in `removed`.
    It happens wholly or not at all, even after a crash.
12. **Overflows.** Every tour in the report's period with more recorded arrivals than guides counts
    exactly once, in `actual_overflows` or in `overflows_awaiting_attendance`.
13. **The clock.** Every time in these notes goes by the machine's clock, even if that's wrong. So a
    lead that was taken under a wrong clock stays wrong. A tour with no attendance is upcoming
    whenever the clock shows a time before its start, so setting the clock back can change its
    prediction and its limit, and putting a fast clock right never leaves it closed. Attendance
    closes a tour for good, even if it was recorded under a fast clock.

## Other rules

These are the ones that neither SPEC.md nor README.md gives.

Turnouts and the report:

- All history counts equally, however old it is.
- A canceled booking is deleted, and isn't a completed appointment. That goes for a move's old
  booking too, and for one that a removal deletes. Nor is a booking completed if its attendance is
  never recorded, so a tour that didn't take place can be left unrecorded.
- The report leaves out a tour that had no bookings.
- In data from an earlier release, a tour that has begun and has no attendance takes that data's
  figures and policy.

Slots:

- A new slot has to start in the future, by the end of 9999 in UTC, and no two start at the same
  moment.
- Slots have no length. It's for the manager to keep apart those that need the same guides.
- If a tour begins with its guides at 0, the report counts all who came as unattended, even if that
  was only meant to stop bookings.

Bookings:

- A booking is for one visitor. In its lead, a day is 24 hours.
- A name has up to 200 characters and can't be blank, and a contact has up to 300. Two bookings may
  have the same name or contact.
- Names and contacts are kept for good unless the booking is canceled or its contact is removed. A
  canceled booking's details linger in the files and in a retry's reply, as a removed one's do.
- A move whose body has no `to` gets 400 before any other refusal.

Searches and removals:

- A `cursor` that the server didn't give gets the first page of a search, or of slots.
- In a search, accents count, so "emile" doesn't find "Émile", but not whether one was typed as one
  character or two. Case follows Unicode's default rules, so "STRAUSS" finds "Strauß", except that
  i, I, ı and İ are one letter. The apostrophes ', ‘, ’ and ʼ are one character.
- A search treats invisible marks and white space as a removal does, except that a space at either
  end counts. One that's blank without its invisible marks gets 400.
- A contact that has only white space and invisible marks counts as no contact.
- In a contact, the Greek iota below a letter is an accent, so "ᾳ" doesn't match "αι".

Plans:

- `guides_needed` counts kept visitors too, and can be below the slot's guides. It's 0 for an empty
  slot, and at a limit of 1.
- A plan holds no places. A later change can make one of its moves be refused, and so can time
  passing, since a move's lead is counted from when it's made.

The clock:

- Changes are timed to the millisecond, so one in the same millisecond as a tour's start isn't in
  its prediction.
- While the clock makes up a step back of a minute or less, the time of changes stands still. A plan
  reads the clock itself, so its moves then count as made up to a minute after it.
- In a plan, the newest booking is the one that was made last, even if the clock was set back.
- If a fast clock made a tour seem begun at a removal, its `(removed)` booking holds a place once
  the clock is put right, until staff cancel it.

Accounts:

- Each `MANAGER_NAME` is used once, so a restart doesn't reset a manager's password, bring one back
  or promote staff. Staff who forget their password are removed and added again.
