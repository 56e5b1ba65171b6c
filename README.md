# Carefully Overbooked Gym Tours

Many people who book a tour of a gym never come, which leaves its sales staff idle. This HTTP
service lets a gym book more visitors than it has guides, but only as far as its own attendance
records make that safe.

The manager adds time slots, and says what chance they'll accept that a visitor is left without a
guide. Staff book visitors and record who came. The service learns from that how many tend to come,
and refuses any booking that would take a slot past the manager's limit. A report then compares what
it predicted with what happened. Its three main promises are proved, as
[the last section](#whats-proved-and-whats-only-tested) explains.

## Running it

Build the server, and start it on an empty folder of data. The first start creates the manager's
account.

    stet build
    DATA=$(mktemp -d) MANAGER_NAME=meg MANAGER_PASSWORD='a long password' tmp/main

It listens on `HOST` and `PORT`, which are 127.0.0.1 and 8080 unless you set them. Without `DATA`,
it keeps its data in data/.

The example below overbooks a slot. Attendance can only be recorded once a tour has begun, so its
tours start a few seconds ahead, and you should paste each block whole. In another shell, sign in
and define some helpers:

    field() { sed -E "s/.*\"$1\":\"([^\"]*)\".*/\1/"; }
    token=$(curl -s 127.0.0.1:8080/login --json '{"name":"meg","password":"a long password"}' | field token)
    api() { curl -s -w '\n' -H "Authorization: Bearer $token" "127.0.0.1:8080$@"; }
    soon() { date -u -d '+5 seconds' +%FT%TZ 2>/dev/null || date -u -v+5S +%FT%TZ; }
    book() { api /slots/$slot/bookings --json "{\"name\":\"$1\"}"; }
    record() { api /slots/$slot/bookings/$1/attendance -X PUT --json "{\"attended\":$2}"; }

Accept a risk of one in four, and trust the figures after just two appointments. A real gym should
wait for many more. Then hold a tour with two guides, to which only one of two visitors comes:

    api /policy -X PATCH --json '{"max_risk":0.25,"min_history":2}'
    slot=$(api /slots --json "{\"starts\":\"$(soon)\",\"guides\":2}" | field id)
    bo=$(book Bo | field id)
    cy=$(book Cy | field id)
    book Di    # too_risky, since with no history everyone is expected to come
    sleep 5
    record $bo true
    record $cy false

The service now expects half of such visitors to come. So a slot with one guide takes two bookings,
since the chance that both come is one in four. This time, they both do:

    slot=$(api /slots --json "{\"starts\":\"$(soon)\",\"guides\":1}" | field id)
    di=$(book Di | field id)
    ed=$(book Ed | field id)
    api /slots/$slot    # "guides":1,"booked":2,"arrived":0,"risk":0.250000000,"status":"closed"
    book Flo            # too_risky, since a third would make the risk one in two
    sleep 5
    record $di true
    record $ed true
    api /report

The report shows the first tour's idle guide, and the second one's unattended visitor:

    {"tours":2,…,"tours_over_limit":0,"predicted_overflows":0.250000000,"actual_overflows":1,
     "unattended_visitors":1,"idle_guides":1,"categories":[…]}

## How it decides

Each guide looks after one visitor. A slot's *risk* is the chance that more visitors arrive than it
has guides, if each comes independently. A slot is open while one more booking would keep that at or
below the manager's limit, `max_risk`. At any limit, it takes no bookings without a guide, and never
more than 500.

A visitor's chance of coming depends on their booking's *category*. That's made of its *lead*, which
is how far ahead it was made (under a day, under three days, under a week, or more), and whether it
was reconfirmed. A category's *turnout* is the share of its completed appointments to which the
visitor came, or 100% until it has `min_history` of them. If nobody came, it's as if one had, or a
slot could take any number of them.

Until a tour begins, a visitor who hasn't reconfirmed still may. So they count for their own
category's turnout or that of everyone who booked as far ahead, whichever is higher. The figures
show that as `turnout_before_tour`.

Only bookings and moves are refused for their risk. A reconfirmation, fewer guides, newer figures or
a lower limit is saved even if it takes a slot over the limit. The slot then shows as `over_limit`
and takes no bookings, and nobody is canceled automatically. NOTES.md has the finer rules.

**A short history can understate the true risk.** A turnout is taken as exact once it has
`min_history` appointments, and the first 20 may by chance have had fewer visitors than usual. Slots
are then filled past the risk that the manager meant to accept. The remedy is a higher
`min_history`, which leaves more guides idle until that much history has built up.

## Routes

| Route | Who | What it does |
|-|-|-|
| `POST /login` | anyone | Takes `name` and `password`, and returns a bearer `token` |
| `GET /healthz` | anyone | Says that the server is up |
| `POST /logout` | staff | Ends the session |
| `POST /password` | staff | Takes `old_password` and `new_password`, and returns a new `token` |
| `GET /staff`, `POST /staff`, `DELETE /staff/:id` | manager | Lists, adds (`name`, `password`) and removes staff |
| `GET /policy` | staff | Shows `max_risk` and `min_history`, which start at 0 and 20 |
| `PATCH /policy` | manager | Sets `max_risk` (0 to 1, up to 9 places) or `min_history` (1 or more) |
| `POST /slots` | manager | Adds a slot, with `starts` and `guides` (0 to 100) |
| `PATCH /slots/:slot` | manager | Sets `guides`, until the tour begins |
| `DELETE /slots/:slot` | manager | Removes a slot that has no bookings |
| `GET /slots/:slot` | staff | Shows its `guides`, `booked`, `arrived`, `risk` and `status` |
| `GET /slots` | staff | Lists slots by time. Takes `from`, `before`, `status`, `limit` (up to 200), and the last page's `next` as `cursor` |
| `GET /slots/:slot/bookings` | staff | Lists its bookings |
| `POST /slots/:slot/bookings` | staff | Books a visitor, with `name` and an optional `contact` |
| `PATCH /slots/:slot/bookings/:id` | staff | Sets `reconfirmed`, until the tour begins |
| `DELETE /slots/:slot/bookings/:id` | staff | Cancels it, until the tour begins |
| `POST /slots/:slot/bookings/:id/move` | staff | Cancels it and books the visitor in the slot `to`, in one step. Returns the new booking, as a search shows it |
| `PUT /slots/:slot/bookings/:id/attendance` | staff | Records or corrects `attended`, once the tour has begun |
| `GET /bookings` | staff | Finds upcoming bookings whose name or contact contains `search`, in any case, each with its `slot` and `starts`. Takes `limit` and `cursor`, as for slots |
| `POST /bookings/remove` | staff | Takes a visitor off the books, by their whole `contact`, and returns how many bookings were `removed` |
| `GET /slots/:slot/relief` | staff | Shows how to bring it within the limit, until the tour begins. Takes `keep` |
| `GET /figures` | staff | Shows each category's attendance and turnout |
| `GET /report` | manager | Compares predictions with what happened. Takes `from` and `before` |

The manager can use the staff's routes too. Times are RFC 3339. A refusal has a code and a message,
as in `{"error":"too_risky","message":"…"}`. To retry a booking, a move or a removal safely, send it
with an `Idempotency-Key` header, which is remembered for a day, for the account that sent it.

To replace a manager who has left or lost their password, start it with a new `MANAGER_NAME` and
`MANAGER_PASSWORD`. A manager can remove those who came before them, by `DELETE /staff/:id`, and
until then both are managers.

A slot's `status` is `open`, `closed` (the next booking would be refused), `over_limit`,
`awaiting_attendance` or `completed`.

The report sets `predicted_overflows`, which is the sum of the tours' risks, beside
`actual_overflows`, which counts the tours where more came than there were guides. For each category
it sets `predicted_arrivals` beside `actual_arrivals`. It also counts `unattended_visitors`,
`idle_guides`, and `tours_over_limit`, whose prediction was above the limit.

Those figures cover the `tours` that are fully recorded, so that predictions and outcomes are of the
same tours. The others that have begun are `tours_awaiting_attendance`. Of these,
`overflows_awaiting_attendance` counts the ones that already have more recorded arrivals than
guides, and `unattended_awaiting_attendance` adds up their arrivals beyond their guides.

## Relieving a slot

When a slot is `over_limit`, ask for its plan, which changes nothing. To go on from the example
above, say that Ann has booked a tour whose guide falls ill, and there's another the next day:

    slot=$(api /slots --json '{"starts":"2040-05-01T18:00:00Z","guides":1}' | field id)
    api /slots/$slot/bookings --json '{"name":"Ann","contact":"555 0100"}'
    later=$(api /slots --json '{"starts":"2040-05-02T18:00:00Z","guides":1}' | field id)
    api /slots/$slot -X PATCH --json '{"guides":0}'    # over_limit
    api /slots/$slot/relief

    {"risk":1.000000000,"guides_needed":1,
     "moves":[{"booking":{"id":"…","name":"Ann","contact":"555 0100",…},
               "to":"…","to_starts":"2040-05-02T18:00:00.000Z"}],
     "risk_after":0.000000000}

Either the manager gives the slot `guides_needed` guides (null means that 100 wouldn't do), or staff
call the visitors in `moves`, from the top, and offer each the slot `to`. The plan has each
booking's id, and so does a search:

    ann=$(api '/bookings?search=ann' | field id)
    api "/slots/$slot/relief?keep=$ann"                                  # if she says no
    api /slots/$slot/bookings/$ann/move --json "{\"to\":\"$later\"}"    # if she says yes

- **Who is listed.** Those who have reconfirmed and those who haven't are ranked apart, by highest
  turnout and then newest booking. The plan takes as few from the tops as bring the slot within the
  limit, and of those choices, the one with the fewest who have reconfirmed. They're listed last.
- **If someone says no,** ask again with `keep`, which takes the ids of all who are staying,
  separated by commas. If moving everyone else wouldn't do, they're all listed, and `risk_after` is
  still over the limit.
- **What they're offered.** It's the earliest later slot, within 168 hours of their own, that would
  accept them once the moves above are made. If there's none, `to` and `to_starts` are null.
  `risk_after` supposes that everyone listed leaves, so move them somewhere else or cancel them.
- **They're never offered a slot that they're already in,** which is one that has a booking with
  both their name and their contact, each compared as a removal compares contacts. Its place goes to
  someone further down. The plan's own moves don't count for this, and someone with no contact is
  never matched. Staff can still make such a move or booking by hand.
- **A move is a new booking,** with a new id and a lead from that moment, and isn't reconfirmed. It's
  refused with 404 for an unknown booking or slot, then `same_slot`, then `tour_begun` if their own
  tour has begun, and then as any booking would be. The visitor then stays where they were.

## Taking a visitor off the books

When someone asks you to get rid of their name and number, send their contact:

    api /bookings/remove --json '{"contact":"555 0100"}'    # {"removed":1}

That covers every booking with that contact, in any slot and under any name, and can't be undone.
Their upcoming bookings are canceled, and those places can be booked at once. Nobody is barred, so
the same contact can be booked again.

The whole contact has to match, so if they also gave "5550100" or an email address, send each.
Details are stored and shown as they were typed, but in comparing them:

- Invisible marks (Unicode's default ignorable characters) are ignored. Then each run of white space
  counts as one space, and as nothing at either end. If that leaves nothing, the removal gets 400.
- Case doesn't count, one letter for one letter, by Unicode's simple folding. So "ß" doesn't match
  "SS", nor "ı" "I".
- Accents count, but not whether one was typed as one character or two.

What's left afterwards:

- **A nameless booking in each tour that had begun.** The figures and the report rest on those, so
  each keeps its id, its times, its category and its attendance, which can still be recorded. Its
  name becomes `(removed)`, and its contact is empty. These count in `removed` too.
- **Any booking of theirs that has no contact,** since names play no part. A search finds the
  upcoming ones, which can be canceled.
- **For a day, the replies to requests that had an `Idempotency-Key`.** A retry of their booking
  still gets its first reply, with their details, and books nothing.
- **For a day or two, their details in the stored files.** Any backup that you've made keeps them.

## What a tour is judged by

A tour's prediction is its risk, its turnouts and its limit. It comes from the figures and the
policy as they stood just before its `starts`, with each visitor at their own category's turnout.
That holds however late its attendance is recorded, and in whatever order, even if the server was
stopped when it began. A slot that has begun shows that `risk`. Upcoming slots and `GET /figures`
follow each change at once.

If the clock is set back to before its start, a tour with no attendance is upcoming again, and is
later predicted for the bookings and guides that it really begins with. A tour with any attendance
stays begun, and keeps its prediction.

**If the clock passes a tour's start more than once,** the tour takes the figures and the policy as
they were left by the last change that was saved while the clock showed a time before that start.
Any change to the policy, a slot, a booking or attendance counts, and so do adding a member of staff
and a removal that matches nothing. So after putting a fast clock right, save one, and upcoming
tours will also take whatever was changed while it was fast.

## Limits

- **Staff can get a refused booking in by taking a reconfirmation back for a moment.** The booking
  is accepted at the lower risk, and the slot is `over_limit` once the reconfirmation is put back.
- **Predictions, leads, a key's day and erasure from the files all go by the machine's clock.** A
  lead that was taken under a wrong clock stays wrong, and can understate a slot's risk. After a
  jump of over a day, a retry can book twice. Details saved under a fast clock can stay in the files
  for that much longer.
- **Attendance recorded under a fast clock closes that tour for good.**
- **A removal takes everyone who shares the contact, so search first.** A search only shows upcoming
  bookings.
- **A name with no contact stays in a tour that has begun.** No removal reaches it, and it can't be
  canceled.
- **The health check doesn't show whether changes can be saved.**
- **Stop the server before restoring its data.** Otherwise a booking that it accepts may be lost.

## What's proved, and what's only tested

SPEC.md makes three promises.

1. **No booking is accepted if it takes a slot's calculated risk above the limit.** This is proved.
   Each booking is checked as it's made, and no route can get round that check. A later change, such
   as a reconfirmation, can still take the slot over.
2. **A category with too little history is assumed always to show up.** This is proved of the
   turnout, and of the risk that bookings are checked against. That the replies show those numbers
   is only tested.
3. **Each completed appointment counts exactly once in the attendance figures.** This is proved for
   every change that any route can make. That the figures survive a crash, and that `GET /figures`
   shows them, is only tested.

`stet prove` checks the proofs, and `stet test --scripts` runs the tests. The rest of this section
has the finer points.

The proofs take the server library's word for what it saves, for who is calling, and that a new id
sorts after the earlier ones. They don't rule out a panic, which fails its request and saves
nothing.

### Proved for every route

These are the rules that src/state.stet lists and src/rules.stet spells out, and each is also
checked before a change is saved. They're about changes, so they say nothing of data that was saved
some other way.

- No new booking is saved that leaves its slot's calculated risk above the limit. Each is checked
  against the limit as it's made, and the proof is that nothing gets round that check. A later
  change, such as a reconfirmation, can still take the slot over. This covers moves too.
- A booking's lead is how far ahead of its slot it was made, and never changes.
- Every change moves each category's figures by exactly the appointments that it records or
  corrects. A completed appointment is never deleted, cleared or moved to another category. So each
  counts once.
- A tour that has begun keeps its time, its guides, its bookings and their categories, though a
  removal can erase a name and a contact. Until its first attendance is recorded, the machine's
  clock says whether it has begun.
- A slot that has bookings keeps its time, and isn't removed.
- A tour that has any attendance has a saved prediction. It's made once the tour has begun, from the
  figures before that attendance, and is never changed or removed.
- Only the manager changes the policy, adds or removes a slot, or changes its time or guides.

### Proved of the calculations

These are about the functions that do the work. That a route gives them what was sent, and replies
with their answer, is only tested.

- A category with too little history has a turnout of 100%. Overbooking a slot with only such
  visitors has a risk of 100%, so no lower limit allows it.
- With enough history, a category's turnout is the share who came, rounded up. If nobody came, it's
  as if one had. Before a tour, a booking that isn't reconfirmed gets the higher of that and the
  turnout of everyone who booked as far ahead.
- A slot's risk is that of its own bookings, each counted once at those turnouts, and its own
  guides. It's never below the exact chance that too many arrive, and is at most a billionth per
  visitor above it.
- A tour's predicted risk is just as exact, with each visitor at their own category's turnout. Its
  turnouts and its limit come from the figures and the policy that are kept for that tour.
- A change leaves those alone for each tour whose start the clock has reached, and brings them up to
  date for each later one. So with the clock set back, it can alter the prediction of a tour that
  has really begun, if that has no attendance yet. That every change takes this step is only tested.
- A slot is `open`, and accepts a booking, exactly when it hasn't begun, has a guide and under 500
  bookings, and would still be within the limit. The other statuses are proved too.
- A new booking holds the visitor that it was given, and isn't reconfirmed. Attendance is accepted
  exactly when the booking exists and its tour has begun, and is recorded as given. Neither changes
  another booking.
- A move is accepted exactly when the booking exists, its tour hasn't begun, and it's to another
  slot that's open. It removes the old booking, adds a new one for the same visitor, and changes no
  other.
- A removal deletes each upcoming booking whose contact matches, erases just the name and the
  contact from the other matches, and returns how many there were in all. It leaves no match, and
  changes no other booking, no slot and no figure. Which contacts match is only tested, so it isn't
  proved that other people's bookings are spared.
- `guides_needed` is the fewest that bring the slot's calculated risk within the limit, and is null
  only if 100 wouldn't.
- A plan chooses nobody who is kept. It takes the fewest from the tops of the two rankings that
  bring the calculated risk within the limit, and of those choices, the one with the fewest who have
  reconfirmed. If none would do, it takes everyone who isn't kept. The risk of those who stay, and
  how many more bookings a later slot would accept, are calculated rightly too. Putting these parts
  together into the plan that staff see is only tested.
- No visitor is offered a slot that has a booking with their name and contact. Which names and
  contacts match is only tested, and so is that no other slot is passed over.
- Adding a tour to the report moves each total, and each category's row, by that tour's own amount.
  One that's only partly recorded moves just the three totals that await attendance. Either way, if
  more are recorded as having come than it had guides, it counts as an overflow exactly once.

### Proved of the routes

- Every route but `POST /login` and `GET /healthz` needs a sign-in.
- Every route is the manager's alone, except those that the table above gives to staff or to anyone.
  That covers the report, the list of staff and any route that's added later.

### Only tested

- What the replies show. A plain model is compared with the slots, the figures and the report, over
  runs of random requests.
- That every change goes through the step that keeps a tour's figures and policy, with the right
  time, and that they survive a restart. Also that old data opens, with its predictions.
- That a plan works as a whole: that it chooses from the slot's own visitors and follows `keep`,
  that it offers the earliest slots that they aren't in, and that its moves are accepted and leave
  `risk_after`. Random plans are compared with the model and carried out. A script carries out one
  for 500 bookings and 200 later slots, which has to be made in under two seconds.
- What a search finds, however it's typed, and its order and its pages.
- That a removal matches the whole contact, however it's typed, and no other. That's tried with
  random white space and invisible marks, with every letter that has cases, and on old data. Also
  that it happens wholly or not at all, whatever fails, and that the details leave the stored files
  within two days.
- That `GET /slots` applies all of its filters together.
- That the report starts from zero, and adds each tour that has begun in its period once.
- That reconfirming, canceling and the manager's changes are accepted and saved as sent, and which
  refusal a request gets.
- That over a simulated thousand full tours, fewer overflow than the limit allows.
- That the server is set up to tell a manager from staff, and who can remove whom.
- That no reply to a stranger, or to someone who was removed, depends on a visitor's booking.
- That nothing accepted is lost or doubled by a crash, a retry or staff acting at the same time,
  and that a move which is refused changes nothing.

Nothing can check that visitors really come independently, or behave as earlier ones did. The
report is where that would show.
