# Reviews

## 2027-01-07, at 1afc2bc

**No bug found.**

### What was tried

On the built server:

- Odd limits, times, filters, cursors, ids and bodies, and removals of contacts with accents, other
  scripts, control characters and the greatest length.
- 240 random plans, compared with a search in exact fractions, and then carried out.
- 64 bookings for the last places, and 64 with one key, 32 at a time. Also 100 races of two moves,
  two removals and a reconfirmation.
- 100,000 bookings in 200 full slots. A plan, a search and a page of slots each took under 0.1 s.
  A removal of 50,000 was all or nothing when the server was killed during it.
- Data from the build at 0d006f9, a second server on one folder, and replacing a manager.
- A data file cut short. After a clean stop, the server refuses to start. After a kill, the store
  takes it for an unfinished write, logs that, and starts with what's left.

In scenes: fast and slow clocks, and late retries. Removed details left the files within two days,
even with a torn write, or with the server stopped every night.

### For the owner to decide

Each of these follows from what README.md or NOTES.md says, but could hurt someone.

1. **A visitor's details can outlast their removal, with no sign of it.** Ann was in a tour that has
   begun as "555 0100 ", with a stray space, and in an upcoming one as "555 0100". Removing
   "555 0100" gave `removed` 1, and a search for her then found nobody, since it skips begun tours.
   That tour still listed her name and number. A no-break space, or an invisible mark pasted in
   with a number, also stops a match. Should a removal ignore those, and spaces at the ends?
2. **A name with no contact can never be erased once its tour has begun.** A removal doesn't reach
   it, and canceling gets `tour_begun`. Should staff be able to erase one booking by its id?
3. **A shared contact removes everyone who has it, with no preview or undo.** With "n/a" as the
   contact of 50,000 different visitors, removing "N/A" canceled them all. A family's phone would
   do the same. Should staff see the matches first?
4. **A slow clock can change what was predicted for a tour that has begun.** One began with a risk of
   0.04 and wasn't yet recorded, and `min_history` was then raised. The clock went back to before
   its start, staff booked another slot, and the clock was put right. The tour then showed a risk
   of 1. Adding a member of staff, or a removal that matches nothing, does the same, though
   README.md doesn't list those as changes. Rule 5 in NOTES.md names no such exception. Is it one?
5. **A fast clock can cost a future slot its places.** With the clock three hours fast, a removal
   left a `(removed)` booking that kept a slot `closed` once the clock was put right. Staff can
   cancel that. But one attendance recorded meanwhile left another future slot `completed`, and
   nothing reopens it. Should the manager be able to?
6. **A late retry puts a removed visitor back.** After a removal, a retry of the booking with its key
   booked nothing at 23 hours, but booked her again at 25. That matters only if a client keeps
   retrying for over a day.

Two gaps that the owner has already settled are still as they were. Staff can get a refused booking
in by taking a reconfirmation back for a moment, which left a slot at 0.4 under a limit of 0.25. And
a tour that begins with its guides at 0 is reported as leaving all who came unattended.
