# Carefully Overbooked Gym Tours

An HTTP service that overbooks a gym's sales tours according to past attendance, while keeping the
chance of an unattended visitor below the manager's limit.

Each guide looks after one visitor. A booking's *category* is how far ahead it was made (under a
day, under three days, under a week, or more) and whether it was reconfirmed. A category's *turnout*
is the share of its completed appointments to which the visitor came, or 100% until it has
`min_history` of them. A slot's *risk* is the chance that more visitors arrive than it has guides,
if each comes independently. A slot is open while one more booking would keep that at or below
`max_risk`. NOTES.md has the finer rules and the open questions.

## Running it

    stet build
    MANAGER_NAME=meg MANAGER_PASSWORD='a long password' tmp/main

It listens on `HOST` and `PORT` (127.0.0.1:8080), and keeps its data in the folder `DATA` (data/).
The first start creates the manager's account. In another shell:

    field() { sed -E "s/.*\"$1\":\"([^\"]*)\".*/\1/"; }
    token=$(curl -s 127.0.0.1:8080/login --json '{"name":"meg","password":"a long password"}' | field token)
    api() { curl -s -w '\n' -H "Authorization: Bearer $token" "127.0.0.1:8080$@"; }

    api /policy -X PATCH --json '{"max_risk":0.05}'
    slot=$(api /slots --json '{"starts":"2040-05-01T18:00:00Z","guides":1}' | field id)
    api /slots/$slot/bookings --json '{"name":"Ann","contact":"555 0100"}'
    api /slots/$slot/bookings --json '{"name":"Bo"}'    # too_risky, since there's no history yet
    api /slots

## Routes

| Route | Who | What it does |
|-|-|-|
| `POST /login` | anyone | Takes `name` and `password`, and returns a bearer `token` |
| `GET /healthz` | anyone | Says that the server is up |
| `POST /logout` | staff | Ends the session |
| `POST /password` | staff | Takes `old_password` and `new_password`, and returns a new `token` |
| `GET /staff`, `POST /staff`, `DELETE /staff/:id` | manager | Lists, adds (`name`, `password`) and removes staff |
| `GET /policy` | staff | Shows `max_risk` and `min_history`, which start at 0 and 20 |
| `PATCH /policy` | manager | Sets `max_risk` (0 to 1, up to 9 places) or `min_history` (1 or more) |
| `POST /slots` | manager | Adds a slot, with `starts` and `guides` (0 to 100) |
| `PATCH /slots/:slot` | manager | Sets `guides`, until the tour begins |
| `DELETE /slots/:slot` | manager | Removes a slot that has no bookings |
| `GET /slots/:slot` | staff | Shows its `guides`, `booked`, `arrived`, `risk` and `status` |
| `GET /slots` | staff | Lists slots by time. Takes `from`, `before`, `status`, `limit` (up to 200), and the last page's `next` as `cursor` |
| `GET /slots/:slot/bookings` | staff | Lists its bookings |
| `POST /slots/:slot/bookings` | staff | Books a visitor, with `name` and an optional `contact` |
| `PATCH /slots/:slot/bookings/:id` | staff | Sets `reconfirmed`, until the tour begins |
| `DELETE /slots/:slot/bookings/:id` | staff | Cancels it, until the tour begins |
| `PUT /slots/:slot/bookings/:id/attendance` | staff | Records or corrects `attended`, once the tour has begun |
| `GET /figures` | staff | Shows each category's attendance and turnout |
| `GET /report` | manager | Compares predictions with what happened. Takes `from` and `before` |

The manager can use the staff's routes too. Times are RFC 3339. A refusal has a code and a message,
as in `{"error":"too_risky","message":"…"}`. To retry a booking safely, send it with an
`Idempotency-Key` header, which is remembered for a day.

A slot's `status` is `open`, `closed` (the next booking would be refused), `over_limit`,
`awaiting_attendance` or `completed`.

The report sets `predicted_overflows`, which is the sum of the tours' risks, beside
`actual_overflows`, which counts the tours where more came than there were guides. For each category
it sets `predicted_arrivals` beside `actual_arrivals`. It also counts `unattended_visitors`,
`idle_guides`, and the `tours_over_limit` that went ahead.

## What's proved, and what isn't

Proved, taking the store library's word for what it saves:

- No route saves a booking that leaves its slot's calculated risk above the limit. Each booking is
  checked against the limit as it's made, and the proof is that nothing gets round that check.
- Given each visitor's chance of coming, the calculated risk is never below the exact chance that
  too many arrive, and is at most a billionth per visitor above it.
- A category with too little history has a turnout of 100%. Overbooking a slot with only such
  visitors has a risk of 100%, so no lower limit allows it.
- With enough history, a category's turnout is the share who came, rounded up, and counting at least
  one. Before a tour, no booking is given less than its category's turnout.
- Every change moves each category's figures by exactly the appointments that it records or
  corrects, so each completed appointment counts once.
- A tour that has any attendance has a saved prediction, which no route changes or removes.

The first and the last two are also checked before each change is saved. That only the manager
changes the policy is checked then too, but isn't proved.

Only tested:

- That a booking gets the right category, that a slot's risk uses the right chances and guides, that
  a booking within the limit is accepted, and that `status` agrees. These are compared with a plain
  model.
- That over a simulated thousand full tours, fewer overflow than the limit allows.
- That attendance is saved as it was sent, what a prediction holds, and the report's sums.
- Who may use each route.
- That nothing accepted is lost or doubled by a crash, a retry or staff acting at the same time.

Nothing can check that visitors really come independently, or behave as earlier ones did. The
report is where that would show.
