# Notes

## Open questions

None.

## Rules that must always hold

1. No booking is accepted if it takes a slot's calculated risk above the manager's limit.
2. At the estimated turnouts, the calculated risk never understates the chance that more visitors
   arrive than there are guides.
3. A category with too little history is assumed always to show up.
4. Each completed appointment counts exactly once in the attendance figures. Its attendance can be
   corrected, but it's never deleted, cleared or moved to another category.
5. Nothing that happens after a tour begins changes what was predicted for it, or the limit that
   it's judged by. So it's never predicted from its own attendance. This goes by the machine's
   clock, so setting that back to before the start can change them, until attendance is recorded.
6. Only the manager sets the limit and the slots' times and guides, and only staff see visitors'
   details.
7. A booking that was accepted is never lost, and a retry with its key, from the same account
   within a day, doesn't make a second one. That day goes by the machine's clock. A booking can be
   lost if the data is restored or replaced while the server is running.
8. Once a tour has begun, its time and guides don't change, and no booking is added to it, removed
   or moved to another category.
9. A booking's lead is how far ahead it was made, by the machine's clock, and never changes, even if
   that clock was wrong.
10. A clock that was wrong never leaves a future tour with no attendance closed, once it's put right.
    Attendance recorded under a fast clock closes that tour for good.
11. A slot that has bookings keeps its time.
12. A move leaves the visitor with exactly one of the two bookings, even after a refusal, a retry, a
    crash or two staff moving them at once.
13. No move takes the slot that receives it over the limit.
14. A plan works: made in order at that moment, every move that it offers is accepted, and once all
    those listed have left, the slot's risk is `risk_after`.
15. After a removal, no list of bookings, search or plan shows the name or the contact from any
    booking that had that contact. It reaches every booking whose contact differs only in the ways
    that README.md allows. It doesn't reach a name with no contact, which stays in a tour that has
    begun.
16. A removal doesn't remove or change anybody else's booking, which is one whose contact differs
    in any other way. It does take everyone who shares the contact.
17. A removal happens wholly or not at all, even after a crash.
18. Every tour in the report's period with more recorded arrivals than guides counts exactly once,
    in `actual_overflows` or in `overflows_awaiting_attendance`.
19. A plan never offers a visitor a slot that they're already in.
20. Where a tour has begun, a removal erases just the booking's name and contact, and counts it in
    `removed`.

## Other rules

- A category in which nobody has come counts as if one had, or a slot could take any number of them.
- All history counts equally, however old it is.
- A turnout is taken as exact once it has `min_history` appointments.
- Until its tour begins, a booking that isn't reconfirmed gets its own category's turnout or that of
  everyone who booked as far ahead, whichever is higher, since it may still be reconfirmed. The
  figures show that as `turnout_before_tour`.
- A reconfirmation, fewer guides, newer figures or a lower limit is saved even if it takes a slot
  over the limit. The slot then shows as `over_limit` and takes no bookings, and nobody is canceled
  automatically.
- There's no way to close a slot by hand yet. Setting its guides to 0 stops bookings, but if it
  begins that way, the report counts all who came as unattended.
- Slots have no length. It's for the manager to keep apart those that need the same guides.
- Staff book for visitors, whose names and contacts are kept for good unless the booking is
  canceled or its contact is removed. Even then they stay in the store's files for a day or two, and
  a retry with the booking's key gets its first reply for a day. Both go by the machine's clock.
- A booking is for one visitor. In its lead, a day is 24 hours.
- A name has up to 200 characters and can't be blank, and a contact has up to 300. Two bookings may
  have the same name or contact.
- A canceled booking is deleted, and isn't a completed appointment. Nor is one whose attendance is
  never recorded, so a tour that didn't take place can be left unrecorded.
- A new slot has to start in the future, by the end of 9999 in UTC, and no two start at the same
  moment.
- A slot with no guides takes no bookings at any limit. No slot takes more than 500.
- A `cursor` that the server didn't give gets the first page of slots, or of a search.
- A search looks for its text in the name or in the contact. Accents count, so "emile" doesn't find
  "Émile", but not whether one was typed as one character or two. Case follows Unicode's default
  rules, so "STRAUSS" finds "Strauß", except that i, I, ı and İ are one letter. The apostrophes
  ', ‘, ’ and ʼ are one character.
- A search treats invisible marks and white space as a removal does, except that a space at either
  end counts. One that's blank without its invisible marks gets 400.
- A booking that a removal deletes counts as canceled.
- A contact that has only white space and invisible marks counts as no contact.
- In a contact, the Greek iota below a letter is an accent, so "ᾳ" doesn't match "αι".
- If a clock that was fast made a tour seem begun at a removal, its `(removed)` booking holds a place
  once the clock is put right, until staff cancel it.
- A move's old booking counts as canceled. A body with no `to` gets 400 before any other refusal.
- In a plan, the newest booking is the one that was made last, even if the clock was set back.
- `guides_needed` counts kept visitors too, and can be below the slot's guides. It's 0 for an empty
  slot, and at a limit of 1.
- A plan holds no places. A later change can make one of its moves be refused, and so can time
  passing, since a move's lead is counted from when it's made. A plan goes by the machine's clock,
  so while that makes up a small step back, moves count as made up to a minute after it.
- Changes are timed to the millisecond, so one in the same millisecond as a tour's start isn't in its
  prediction. Their time stands still while the clock makes up a step back of a minute or less.
- In data from an earlier release, saved predictions stay. A tour there that has begun and has no
  attendance takes that data's figures and policy.
- The report leaves out a tour that had no bookings.
- Each `MANAGER_NAME` is used once, so a restart doesn't reset a manager's password, bring one back
  or promote staff. Staff who forget their password are removed and added again.
