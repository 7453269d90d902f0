# Two Weeks Away

An HTTP service that suspends a settlement clerk for their yearly absence, lends their duties to
colleagues, and checks that the absence was real.

Each customer account has one clerk who enters its payments and another who checks them. When an
officer sends a clerk away, the clerk's rights go to qualified stand-ins until the officer records
their return. The absence counts if it has ten working days in a row with no action by the clerk.
Auditors can list the accounts that no fresh eyes have handled. Officers can book absences ahead, and
see who would stand in. They can also hand a stand-in's accounts to someone else. NOTES.md has the rules
in full, and the open questions.

## Running it

Build it with `stet build`, and start it with tokens of your own:

    OFFICER_TOKENS=mori:example-officer-token \
    AUDITOR_TOKENS=hara:example-auditor-token \
    FEED_TOKENS=doors:example-doors-token \
    tmp/main

Each setting is a list of `name:token` pairs, with commas between them. A *feed* is another system
that reports what clerks did, such as the doors, the mail or the ledger. `HOST` (127.0.0.1), `PORT`
(8080) and `DATA` (data) say where the service listens and stores its data.

This registers three clerks and an account, and sends Sato away. Abe then holds Sato's right.

    call() { curl -s -w '\n' -H "Authorization: Bearer $1" -X "$2" "127.0.0.1:8080$3" ${4:+--json "$4"}; }
    officer=example-officer-token
    for clerk in sato ito abe; do
      call $officer PUT /clerks/$clerk '{"name": "'$clerk'", "qualifications": ["yen"]}'
    done
    call $officer PUT /accounts/acme '{"customer": "Acme", "qualification": "yen", "enterer": "sato", "checker": "ito"}'
    call $officer POST /clerks/sato/absences
    call $officer GET /clerks/abe/rights

The account is on the auditors' list until Abe has worked on it:

    call example-auditor-token GET /audit/$(date +%Y)/accounts
    abe=$(call $officer POST /clerks/abe/key | sed 's/.*"key":"\([^"]*\)".*/\1/')
    call $abe POST /accounts/acme/payments '{"reference": "Invoice 7", "yen": 120000}'
    call example-auditor-token GET /audit/$(date +%Y)/accounts

If Sato comes to the office, the count restarts:

    now=$(date -u +%FT%TZ)
    call example-doors-token POST /activity '{"records": [{"id": "1", "clerk": "sato", "at": "'$now'", "action": "came in"}], "complete_through": "'$now'"}'
    call $officer GET /clerks/sato/absences

This books Ito for June of next year, and shows who would stand in:

    call $officer POST /clerks/ito/bookings '{"leaves_on": "'$(($(date +%Y) + 1))'-06-01"}'

## Routes

A `?` marks a field that may be left out. Officers and auditors may also call every GET.

| Route | Who | What it takes or does |
|-|-|-|
| `PUT /clerks/:id` | officer | `name`, `qualifications`, `has_left?`. Leaving ends their absence, and cancels their booking |
| `POST`, `DELETE /clerks/:id/key` | officer | Issues or revokes the clerk's bearer token |
| `GET /clerks` | | The register, with who is away |
| `GET /clerks/:id/rights` | feed, that clerk | The rights that they hold now |
| `PUT /accounts/:id` | officer | `customer`, `qualification`, `enterer`, `checker` |
| `GET /accounts`, `/accounts/:id` | | Each right's owner and holder |
| `GET /accounts/:id/past-rights` | | Who held them before, and when |
| `PUT /calendar/:date` | officer | `is_working`, `note` |
| `GET /calendar` | | The exceptions to Monday to Friday |
| `POST /clerks/:id/absences` | officer | Starts an absence now |
| `POST /absences/:id/return` | officer | Ends it. If it's too short, that takes `?early=true` |
| `POST /absences/:id/handover` | officer | `to`, and 1 to 1,000 `accounts`. Answers with how many rights `moved` |
| `GET /clerks/:id/absences`, `/absences/:id` | | The count of `working_days`, the `verdict`, the `missing_feeds` and `back_on` |
| `GET /absences/:id/actions` | | What the clerk did while away |
| `POST /clerks/:id/bookings` | officer | `leaves_on`, `back_on?`, each between today and the end of next year |
| `POST /bookings/:id/cancel` | officer | `reason` |
| `GET /bookings`, `/bookings/:id` | | Each booking with its forecast, by `leaves_on` and then clerk |
| `POST /activity` | feed | `complete_through?`, and up to 1,000 `records` of `id`, `clerk`, `at`, `action`, `account?` |
| `GET /feeds` | | Every feed, with its `complete_through`, `has_token` and `retired` |
| `POST /feeds/:id/retire` | officer | `reason`. The id is as in `/feeds`, such as `feed:mail` |
| `POST /accounts/:id/payments` | its enterer or stand-in | `reference`, `yen` |
| `POST /accounts/:id/payments/:payment_id/check` | its checker or stand-in | `is_approved` |
| `GET /accounts/:id/payments` | either holder | All of them, or `?unchecked=true` |
| `GET /audit/:year/accounts` | | The accounts that no fresh eyes have handled, and why |
| `GET /audit/:year/clerks` | | The clerks whom no absence has cleared for that year, with `booked_for` |
| `GET /healthz` | anyone | Whether it's up |

A verdict is `in_progress`, `awaiting_records`, `counted` or `did_not_count`. An absence that's long
enough awaits records until every feed's `complete_through` has reached the end of its tenth day.
Once it's long enough, its `missing_feeds` lists those that haven't, and those that haven't vouched for
the ten days that would clear a later year. A running absence's `back_on` is the first working day after
its ten are complete, if the clerk does nothing more, or the one asked for in its booking if that's later.

To stop waiting for a feed, restart without its token, and then have an officer retire it. `/feeds`
shows that as `retired`, with `at`, `by` (such as `officer:mori`) and `reason`. An absence that had begun
by then still lists the feed if it hadn't vouched. The service won't start with a retired feed's token.

### Small offices
Two clerks can't cover for each other in the same year, so a small office can run out of stand-ins. Count
the clerks who share a qualification, however large the rest of the office is.

**Plan on at least five, who go one at a time.** With four, or with five of whom two are away at once, a
late absence is often refused with 409 `no_stand_in`. With two away at once all year, that also happens
to six, and rarely to seven. Five have little to spare, since a handover, an unchecked payment or an account
that has changed owners may call for another stand-in. Book the whole year first, and the forecast will
show who would be refused.

### Handovers
A handover lends the absent clerk's right on each listed account to the clerk `to`, at once. They needn't
be in the usual team, or have fresh eyes. It's a new loan like any other, and the old one goes into the
account's past rights. A right that `to` already holds is left as it is, and isn't counted in `moved`.

An absence that has ended gets 409 `already_back`, and then a `to` who is away gets 409 `already_away`.
The accounts are then checked in order. The first that can't be handed over refuses them all, with a 409
whose `field` is like `accounts/acme`, and the first of these errors that applies:

| `error` | Meaning |
|-|-|
| `not_lent` | The account is unknown, or the absent clerk owns neither of its rights |
| `not_qualified` | `to` isn't a current clerk with its qualification |
| `same_clerk` | `to` holds its other right |
| `own_payment` | `to` would be its checker, and entered a payment that's still unchecked |
| `mutual_cover` | The absent clerk has covered for `to` this year |

### Bookings
A booking starts nothing, so an officer still starts and ends the absence. Its `back_on` is the eleventh
working day after `leaves_on`, or a later one that was asked for. A clerk may have one that's open.

| `status` | Meaning |
|-|-|
| `ready` | Open, and its start would be accepted. `stand_ins` lists who would be given a right |
| `blocked` | Open, and its start would be refused. `problem` has that `error`, and its `account` or null |
| `started` | An absence began on `leaves_on`. `absence` has its id |
| `missed` | That day ended first |
| `cancelled` | By an officer, or by leaving the firm. `cancelled` has `at`, `by` and `reason` |

An absence that starts on another day doesn't use up the booking. If a clerk goes early, or will go late,
cancel the booking and say why in its `reason`. Do that before `leaves_on` is over, or it stays `missed`.

A year's list of clerks has `leaves_on` as `booked_for` only if the open booking would clear that year,
and otherwise null. That supposes that the clerk leaves and returns as booked and does nothing meanwhile,
that the calendar stays as it is, and that the feeds vouch. The booking may be ready or blocked.

The forecast is worked out for each request. It supposes that every open booking starts on its day, that
everyone returns on their `back_on` unless that's already past, and that nothing else changes. A day's
steps are at 09:00, or now if that's later, with returns before departures, each in order of clerk code.

A new booking gets 409 `has_left`, `already_booked` or `too_short`, or the refusal that its start would.
One that would block a ready booking gets 409 `blocks_booking`, with a `field` such as `clerks/sato`.

### Lists and errors
Lists other than `/feeds` come as `{"items": […], "next": …}`, and take `?limit=` (up to 1,000) and
`?from=` (the last page's `next`). An error has an `error` code and a `message`. Times are in UTC, with
three or six digits after the point, so they don't sort as text.

A write that repeats an `Idempotency-Key` header within 31 days is done only once, and a different request
under that key gets 409 `key_reused`. After that, the key is forgotten. Each caller has their own keys,
and may use any number. A key that an earlier version of the service saved still lasts only a day.

## How sure it is

The proofs trust the store library and the machine's clock. They say nothing of a request that runs out
of CPU time or disk space, which is refused whole.

**Proved of every route,** including any that's added later:
- A clerk who is away holds no right. Each holder is qualified and still with the firm, and a right
  is on loan exactly while its owner is away.
- Two clerks never cover for each other in the same year.
- A payment is entered by the clerk who holds that right. It's checked at most once, by the clerk who
  holds the other, and never by the one who entered it. This is proved of the names that are saved, and
  it's only tested that each is the caller's.
- No clerk, account, absence or feed is removed. No activity record, past right, finished absence or
  feed's retirement is removed or altered. A right that ends goes into its account's history.
- A feed's retirement has the caller's name and the time of the request. It's only tested that a feed
  with a token can't be retired.
- Leaving the firm ends a clerk's absence and closes their booking. A leaver can't be sent away or booked.
- No booking is removed or moved to another clerk or day, and one that's no longer open never changes.
  A cancellation has the caller's name and the time of the request. A booking is `started` only if its
  clerk's absence began on its day. It's only tested that such an absence always starts it.
- Each change has a later time than the one before, unless the clock was set back by over a minute. That's
  within the store's millisecond, or else a microsecond after the one before, and it's what "the time of the
  request" means here. An action that the service records itself has that time. It's only tested that
  an absence then lists the right actions, and that a feed's time which has passed is accepted.
- An absence or a right begins and ends at the time of the request, and its start is never moved.
  Nor is the day that a clerk joined or an account was opened, and a clerk who is hired again keeps
  the day that they left. No activity record is dated in the future.
- A day that's over is never made a working day. A feed can't vouch for the future or for another feed,
  or take its word back.

Data that earlier versions saved isn't checked again, so it may break these rules. For example, a clerk
who left back then may still be away. The first two rules are proved only of a store that's new, or in
which they already hold. A server that refused everything would keep every rule, so it's only tested
that a proper request is accepted, such as an owner's return.

**Proved of the functions that the routes call.** It's only tested that a route gives them what was
asked, saves nothing else, and replies with their answer.
- An absence is `counted` exactly when it has ten whole working days with no action on or between them,
  and every feed that isn't retired has vouched to the end of the tenth. The other verdicts are proved
  too, as are `working_days`, `restarted_on`, `completed_on` and `missing_feeds`.
- An absence clears the year of its tenth day, and each later year with ten such days of its own, once
  the feeds have vouched for them. It clears no other year.
- A running absence will be long enough by its earliest day back, unless there's a new action or closure.
  It's only tested that this is the first working day that will do, and that `back_on` is the later of
  that day and any that was booked.
- An accepted handover leaves the absent clerk's right on each listed account with the named colleague.
  Every other right stays as it was, and so does one that the colleague already held. It's only tested
  which handovers are refused, that a refused one saves nothing, and that `moved` is right.
- Adding or cancelling a booking changes nothing but the bookings, and a forecast changes nothing.
- An account leaves a year's list only if a stand-in with fresh eyes is on record as working on it in that
  year. Their eyes are fresh for the loan's first 365 days, if they owned neither of its duties in the
  365 before it. The record is checked on every call, and the `reason` on an account's line is proved.
  It's only tested that such a record is always found, and that the pages have every line.
- If any two clerks may hold an account's rights, two who may are chosen. The choice moves as few loans
  as it can, and then brings as many fresh eyes as it can. Who has fresh eyes is proved too. It's only
  tested that the choice is given those facts, and that nobody at work is overlooked or wrongly ruled out.
- With three or more qualified colleagues at work, a team's size is set at under half of them.
- Registering feeds at a start only adds them, and changes nothing else. It's only tested that a start
  registers the right ones, and refuses a retired feed's token.

The first three are proved of the actions that were found in the activity records. Finding them is only
tested, against a scan of all the records.

**Checked on every change,** which saves nothing if a check fails:
- Nobody is given their own payment to check. Finding their unchecked payments is only tested.
- Nothing goes into an account's history but a right that has just ended.
- A clerk has at most one open booking.
- The rules that are proved of every route are checked too.

**Only tested:**
- that an absent clerk's attempt is recorded, and that each activity record is one that a feed sent or
  a clerk caused
- the list of clerks who owe an absence, the rights that other systems read, and how work is shared
  among stand-ins
- that a team is of its size, and that all of five clerks get away, which is tried in every order in
  generated offices with no payments waiting
- that the forecast is true, a booking's dates, which new bookings are refused, and which years' lists
  show a booking
- that a write which is repeated under its key is done once
- who may call what, and that a payment's details don't reach a feed or a clerk with no right on its
  account
- that piles of payments or records don't slow the moving of a right
- recovery from crashes and a failing disk

Generated histories are compared with a plain model of the rules. They have two qualifications, hires,
leavers, holidays, late records, handovers, absences that last for years, and feeds that lag, lose their
tokens or are retired. After every step, the model checks the holders and that the service had none better
to pick, each clerk's rights, every verdict, every booking, and both of the auditors' lists for this year
and the last. Each history ends by taking the forecast's steps on the server, and checking that they go as
it said. For speed, the forecast shares the routes' choice of stand-ins but keeps its own books, so it's
also compared with the routes' own functions in generated offices of up to 16 clerks.

The built server is tried with 1,000 clerks, one of whom has 2,000 accounts, with the return of a clerk
who has 20,000, with a handover of 1,000, and with a forecast for 200 booked clerks and 5,000 accounts.
It's also tried with a feed that uses 102,000 idempotency keys, one that sends the time to the microsecond,
and rights that move as soon as a clerk's request is answered.
slow/backlog.stet, which is run by hand, tries it with 300,000 unchecked payments.

Starting an absence gets three seconds of CPU time, a return or a forecast gets 20, and any other change
gets one. By hand, lending 35,000 accounts at once took 1.3 seconds and 60,000 ran out of time, so a
clerk with that many can't be sent away until some are given to others. The forecast doesn't foresee
that refusal. Handing over 1,000 accounts took 0.05 seconds, or 0.2 with 20 clerks' payments waiting on each.

With 200 booked clerks and 5,000 accounts, a request for a forecast took 0.1 to 0.8 seconds by hand. The
slowest case found was 2.6 seconds, with two clerks owning every account and everyone leaving on one day.
Other changes wait while a new booking is checked.
