# Reviews

## 2027-01-07, at 1afc2bc

**No bug found.**

### What was tried

On the built server:

- Odd limits, times, filters, cursors, ids and bodies, and removals of contacts with accents, other
  scripts, control characters and the greatest length.
- 240 random plans, compared with a search in exact fractions, and then carried out.
- 64 bookings for the last places, and 64 with one key, 32 at a time. Also 100 races of two moves,
  two removals and a reconfirmation.
- 100,000 bookings in 200 full slots. A plan, a search and a page of slots each took under 0.1 s.
  A removal of 50,000 was all or nothing when the server was killed during it.
- Data from the build at 0d006f9, a second server on one folder, and replacing a manager.
- A data file cut short. After a clean stop, the server refuses to start. After a kill, the store
  takes it for an unfinished write, logs that, and starts with what's left.

In scenes: fast and slow clocks, and late retries. Removed details left the files within two days,
even with a torn write, or with the server stopped every night.

### For the owner to decide

Each of these follows from what README.md or NOTES.md says, but could hurt someone.

1. **A visitor's details can outlast their removal, with no sign of it.** Ann was in a tour that has
   begun as "555 0100 ", with a stray space, and in an upcoming one as "555 0100". Removing
   "555 0100" gave `removed` 1, and a search for her then found nobody, since it skips begun tours.
   That tour still listed her name and number. A no-break space, or an invisible mark pasted in
   with a number, also stops a match. Should a removal ignore those, and spaces at the ends?
2. **A name with no contact can never be erased once its tour has begun.** A removal doesn't reach
   it, and canceling gets `tour_begun`. Should staff be able to erase one booking by its id?
3. **A shared contact removes everyone who has it, with no preview or undo.** With "n/a" as the
   contact of 50,000 different visitors, removing "N/A" canceled them all. A family's phone would
   do the same. Should staff see the matches first?
4. **A slow clock can change what was predicted for a tour that has begun.** One began with a risk of
   0.04 and wasn't yet recorded, and `min_history` was then raised. The clock went back to before
   its start, staff booked another slot, and the clock was put right. The tour then showed a risk
   of 1. Adding a member of staff, or a removal that matches nothing, does the same, though
   README.md doesn't list those as changes. Rule 5 in NOTES.md names no such exception. Is it one?
5. **A fast clock can cost a future slot its places.** With the clock three hours fast, a removal
   left a `(removed)` booking that kept a slot `closed` once the clock was put right. Staff can
   cancel that. But one attendance recorded meanwhile left another future slot `completed`, and
   nothing reopens it. Should the manager be able to?
6. **A late retry puts a removed visitor back.** After a removal, a retry of the booking with its key
   booked nothing at 23 hours, but booked her again at 25. That matters only if a client keeps
   retrying for over a day.

Two gaps that the owner has already settled are still as they were. Staff can get a refused booking
in by taking a reconfirmation back for a moment, which left a slot at 0.4 under a limit of 0.25. And
a tour that begins with its guides at 0 is reported as leaving all who came unattended.

## 2027-01-07, at c243db4

**No bug found.** This review looked where the one above didn't.

### What was tried

On the built server:

- 143,000 random requests while tours began in real time, with 286 kills. Refusals, risks, bookings,
  the figures and the report all agreed with a separate model in exact fractions.
- A long history, of 40,000 tours and 160,000 recorded appointments. The report, the filters on
  slots and a restart each took under a second, and 48 such reads at a time were all answered.
- Accounts: odd staff names, used manager names, a sign-out before a kill, and a write whose sender
  was removed partway through its body.
- Idempotency keys: empty, long, on other routes, and after a new password or sign-in.
- Starts a microsecond apart, at a leap second and at the end of 9999, with pages across them. Also
  odd methods and paths, and the commands in README.md.
- Data reached through a link, or with one byte changed, which stops the server from starting.
- Memory filled to a limit of 128 MB, with 22,000 bookings of the greatest length. New ones got 507,
  attendance and removals still worked, and a kill lost nothing. A search then often got 500
  `over_cpu`, but not with 256 MB.

In scenes: keys and leads under wrong clocks, a removal on a full disk, which got 507 and removed
nothing, and erasure after a week's stop.

### For the owner to decide

These are in addition to the six above.

1. **A removal can cancel a different person's booking, by "ß".** With bookings for
   "groß@example.de" and "gross@example.de", removing the second gave `removed` 2. That's the
   ticket's rule, that case is treated as in a search, but those can be two people's addresses.
   Should a removal keep them apart?
2. **One unrecorded visitor hides an overflow from the report.** A tour had one guide and four
   bookings. Three were recorded as having come, and the fourth was left. The report had
   `actual_overflows` 0 and `unattended_visitors` 0, and only counted the tour as waiting. If staff
   tend to skip no-shows, the manager won't see such tours. Should a known overflow count at once?
3. **A key's day goes by the machine's clock,** though README.md and rule 7 in NOTES.md just say a
   day. A booking was made with the clock two days slow. It was put right, and a retry five seconds
   later made a second booking. So did a retry after the clock was two days fast for ten minutes.
   A booking made with the clock 14 days fast was removed once it was right. A retry still showed
   its details three days later, and they were still in the files after 15 days, but not after 18.
   Is that acceptable?
4. **A lead that was taken under a wrong clock stays wrong.** With the clock nearly eight days fast,
   a slot with one guide took two bookings as `under_a_day`. Once it was put right, the slot showed
   a risk of 0.25, though bookings really made that far ahead had no history, which gives 1.
5. **A search misses some ordinary spellings.** "YILMAZ" doesn't find "Yılmaz", nor "İBRAHİM"
   "İbrahim", since case follows Unicode's default rules and not Turkish ones. Removing
   "YILMAZ@X.TR" likewise left "yılmaz@x.tr". And "O'Brien" doesn't find "O’Brien", with the
   apostrophe that phones type. Should those match?
6. **A plan can offer a visitor a slot that they're already in.** Ann was in A and B with one
   contact. A's plan offered her B, the move got 201, and she then held both of B's places. Should
   a plan pass over such a slot?
7. **`GET /healthz` says "ok" while nothing can be saved.** After a data file was replaced or deleted
   under the running server, every booking got 503, and the check still passed. When the whole
   folder was swapped for a copy, one more booking first got 201, and wasn't in the copy at the next
   start. Should the check fail then, and should README.md say to stop the server before a restore?
