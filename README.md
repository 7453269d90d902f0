# Two Weeks Away

A clerk who handles payments could hide a fraud for as long as nobody else sees their books. So the firm
has each clerk stay away for ten working days in a row every year. This HTTP service runs that scheme. It
suspends the absent clerk, lends their duties to colleagues, and checks that the absence was real.

## How it works

Each customer account belongs to two **clerks**. One owns the **right** to enter its payments, and the other
owns the right to check them. An **officer** runs the scheme, and an **auditor** can read everything.

When an officer starts a clerk's absence, the service lends each of that clerk's rights to a qualified
colleague, called a **stand-in**. The loans end when the officer records the clerk's return. An officer can
also **hand over** a loan to another colleague, or **book** an absence ahead to see who would stand in.

A **feed** is another system that reports what clerks did, such as the doors or the mail. Any action by an
absent clerk restarts their count of days, even a refused attempt to use an account. A feed's silence proves
nothing, so each feed also has to **vouch**, which means saying that it has sent every record up to some time.
An absence counts once it has ten clear working days, and every feed has vouched for them. It then **clears**
the year of its tenth day, so that the clerk owes no other absence for that year. Days and years are Japan's.

A stand-in has **fresh eyes** for an account if they owned neither of its rights in the 365 days before the
loan. Their eyes stay fresh for the loan's first 365 days. For each year, auditors get a list of the accounts
that no fresh eyes have worked on, and a list of the clerks who still owe an absence.

NOTES.md has the finer rules.

## Running it

Build the service, and start it with tokens of your own:

    stet build
    OFFICER_TOKENS=mori:example-officer-token \
    AUDITOR_TOKENS=hara:example-auditor-token \
    FEED_TOKENS=doors:example-doors-token \
    tmp/main

Each of those settings is a list of `name:token` pairs, with commas between them. The service listens on
127.0.0.1:8080 and stores its data in data/, unless you set `HOST`, `PORT` or `DATA`.

In another shell, register three clerks and an account, and send Sato away. Abe then holds Sato's right.

    call() { curl -s -w '\n' -H "Authorization: Bearer $1" -X "$2" "127.0.0.1:8080$3" ${4:+--json "$4"}; }
    field() { sed 's/.*"'$1'":"\([^"]*\)".*/\1/'; }
    officer=example-officer-token
    for clerk in sato ito abe; do
      call $officer PUT /clerks/$clerk '{"name": "'$clerk'", "qualifications": ["yen"]}'
    done
    call $officer PUT /accounts/acme '{"customer": "Acme", "qualification": "yen", "enterer": "sato", "checker": "ito"}'
    absence=$(call $officer POST /clerks/sato/absences | field id)
    call $officer GET /clerks/abe/rights

The account is on the auditors' list until Abe has worked on it. Abe enters a payment, and Ito checks it.

    year=$(TZ=JST-9 date +%Y)
    call example-auditor-token GET /audit/$year/accounts
    abe=$(call $officer POST /clerks/abe/key | field key)
    ito=$(call $officer POST /clerks/ito/key | field key)
    payment=$(call $abe POST /accounts/acme/payments '{"reference": "Invoice 7", "yen": 120000}' | field id)
    call $ito POST /accounts/acme/payments/$payment/check '{"is_approved": true}'
    call example-auditor-token GET /audit/$year/accounts

A second later, the doors report that Sato came in. The absence's `restarted_on` is then today.

    sleep 1; now=$(date -u +%FT%TZ)
    call example-doors-token POST /activity '{"records": [{"id": "1", "clerk": "sato", "at": "'$now'", "action": "came in"}], "complete_through": "'$now'"}'
    call $officer GET /absences/$absence

Bring Sato back early, so that the absence doesn't count. Then book Ito for next June, with Abe to stand in.

    call $officer POST "/absences/$absence/return?early=true"
    call $officer POST /clerks/ito/bookings '{"leaves_on": "'$((year + 1))'-06-01"}'

## Routes

A `?` marks a field that may be left out. Officers and auditors may also call every GET.

| Route | Who | What it takes or does |
|-|-|-|
| `PUT /clerks/:id` | officer | `name`, `qualifications`, `has_left?` |
| `POST`, `DELETE /clerks/:id/key` | officer | Issues or revokes the clerk's bearer token |
| `GET /clerks` | | The register, with who is away |
| `GET /clerks/:id/rights` | feed, that clerk | The rights that they hold now |
| `PUT /accounts/:id` | officer | `customer`, `qualification`, `enterer`, `checker` |
| `GET /accounts`, `/accounts/:id` | | Each right's owner and holder |
| `GET /accounts/:id/past-rights` | | Who held them before, and when |
| `PUT /calendar/:date` | officer | `is_working`, `note` |
| `GET /calendar` | | The exceptions to Monday to Friday. No holidays are built in |
| `POST /clerks/:id/absences` | officer | Starts an absence now |
| `POST /absences/:id/return` | officer | Ends it. If it's too short, that takes `?early=true` |
| `POST /absences/:id/handover` | officer | `to`, and 1 to 1,000 `accounts`. Answers with how many rights `moved` |
| `GET /clerks/:id/absences`, `/absences/:id` | | The count of `working_days`, the `verdict`, the `missing_feeds` and `back_on` |
| `GET /absences/:id/actions` | | What the clerk did while away |
| `POST /clerks/:id/bookings` | officer | `leaves_on`, `back_on?` |
| `POST /bookings/:id/cancel` | officer | `reason` |
| `GET /bookings`, `/bookings/:id` | | Each booking with its `status`, by `leaves_on` and then clerk |
| `POST /activity` | feed | Up to 1,000 `records` of `id`, `clerk`, `at`, `action`, `account?`. It vouches by `complete_through?` |
| `GET /feeds` | | Every feed, with its `complete_through`, `has_token` and `retired` |
| `POST /feeds/:id/retire` | officer | `reason`. The id is as in `/feeds`, such as `feed:mail` |
| `POST /accounts/:id/payments` | its enterer or stand-in | `reference`, `yen` |
| `POST /accounts/:id/payments/:payment_id/check` | its checker or stand-in | `is_approved` |
| `GET /accounts/:id/payments` | either holder | All of them, or `?unchecked=true` |
| `GET /audit/:year/accounts` | | The accounts that no fresh eyes have handled, and why |
| `GET /audit/:year/clerks` | | The clerks who owe an absence, with `booked_for` |
| `GET /healthz` | anyone | Whether it's up |

Lists other than `/feeds` come as `{"items": […], "next": …}`. They take `?limit=`, up to 1,000, and `?from=`,
which is the last page's `next`. A write that repeats an `Idempotency-Key` header within 31 days is done once.

An absence's `verdict` is `in_progress` until it's long enough, then `awaiting_records` until the feeds have
vouched, and then `counted`. One that ends too soon is `did_not_count`. To stop waiting for a feed, restart
the service without its token, and have an officer **retire** it.

A booking starts nothing, so an officer still starts and ends the absence. While it's open, the service
**forecasts** what that start would do. It's `ready` with its `stand_ins`, or `blocked` with a `problem`. It
ends as `started` if its clerk's absence begins on its day, and otherwise as `missed` or `cancelled`.

### Errors
An error has an `error` code and a `message`, and often a `field` such as `accounts/acme`. Besides the
usual 400, 401 and 404, there are these:

| Status | `error` | Meaning |
|-|-|-|
| 400 | `unknown_clerk`, `in_the_future` | A feed's batch names an unknown clerk, or a time that hasn't come |
| 400 | `out_of_range` | A booking's date isn't between today and the end of next year |
| 403 | `wrong_role`, `no_right` | The caller may not use this route, or this account |
| 403 | `suspended` | The clerk is away, and this attempt has restarted their count |
| 409 | `no_stand_in` | Nobody may stand in on the account |
| 409 | `not_lent` | The account to hand over isn't one of the absent clerk's |
| 409 | `not_qualified` | An owner or a stand-in wouldn't be a current clerk with the account's qualification |
| 409 | `same_clerk` | One clerk would have both of the account's rights |
| 409 | `own_payment` | The account's checker would have their own payment to check |
| 409 | `mutual_cover` | Two clerks would cover for each other in the same year |
| 409 | `already_away`, `already_back`, `has_left` | The clerk is away, the absence has ended, or the clerk has left the firm |
| 409 | `too_early`, `too_short` | The return, or the booked day back, comes before ten days are complete |
| 409 | `already_booked`, `not_open` | The clerk has an open booking, or the one to cancel isn't open |
| 409 | `blocks_booking` | The new booking would block another clerk's ready one |
| 409 | `already_checked` | The payment has been approved or rejected |
| 409 | `day_is_over` | A past day can't be made a working day |
| 409 | `has_token`, `already_retired` | The feed can't be retired yet, or has been |
| 409 | `id_reused`, `key_reused` | The record's id, or the idempotency key, was used for something else |

## Limits

### Small offices
Two clerks can't cover for each other in the same year, so a small office can run out of stand-ins. Count
the clerks who share a qualification, however large the rest of the office is.

**Plan on at least five, who go one at a time.** With four, or with five of whom two are away at once, a
late absence is often refused with 409 `no_stand_in`. With two away at once all year, that also happens
to six, and rarely to seven. Five have little to spare, since a handover, an unchecked payment or an account
that has changed owners may call for another stand-in. Book the whole year first, and the forecast will
show who would be refused.

### Large offices
A change that takes too long is refused whole, with 422 `over_cpu`. Lending 35,000 accounts at once takes
about a second, but 60,000 have run out of time, and the forecast doesn't foresee that. A forecast for 200
booked clerks and 5,000 accounts takes from 0.1 to a few seconds. Other changes wait while a new booking
is checked.

### Other limits
- A feed with `.` or `..` as a part of its name, such as `mail/../old`, can't be retired.
- Any record that names an account counts as work on it, even one that says "access denied".
- A feed's wrong record, or a past day's wrong closure, can't be taken back.
- An attempt with a revoked key isn't recorded.
- A handover and back starts a fresh loan, which makes a long-standing stand-in's eyes fresh again.
- Officers are trusted with the calendar and with clerks' keys.
- What's evened out is a stand-in's whole load, not each absent clerk's share of it.

## What is proved, and what is only tested

`stet prove` checks the proofs, and `stet test --scripts` runs the tests. The proofs trust the store library
and the machine's clock. They don't cover data that an earlier version saved, which may break these rules.

**These are proved of every route,** including any that's added later:
- A clerk who is away holds no right. Each holder is qualified and still with the firm, and a right is on
  loan exactly while its owner is away.
- Two clerks never cover for each other in the same year.
- A payment is entered in the name of one right's holder. It's checked at most once, in the name of the
  other's, and never by the clerk who entered it.
- No clerk, account, absence, booking or feed is removed. No activity record, past right, finished absence,
  closed booking or retirement is altered or removed, and a right that ends goes into its account's history.
- The dates of absences, rights, hirings and the service's own records are those of their requests, and
  are never moved. Each change is later than the one before, unless the clock is set back by over a minute.
- Leaving the firm ends a clerk's absence and closes their booking. A booking is never moved to another
  day or clerk, and is `started` only if its clerk's absence began on its day.
- A day that's over is never made a working day. A feed can't report or vouch for the future, vouch for
  another feed, or take its word back.

**These are proved of the functions that the routes call.** It's only tested that the routes give them the
right facts and reply with their answers.
- An absence's verdict, its count, its missing feeds and the years that it clears all follow the rules. A
  clerk who does nothing more will have been away long enough by their earliest day back. Finding the
  clerk's actions among the records is only tested.
- An account leaves a year's list only if there's a record of fresh eyes working on it in that year. That
  record is checked on every call, and it's only tested that one is always found.
- If any two clerks may hold an account's rights, two who may are chosen. The choice moves as few loans as
  it can, and then brings as many fresh eyes as it can.
- An accepted handover leaves each listed right with the named colleague, and moves no other.
- Adding or cancelling a booking changes nothing but the bookings.

**These are checked on every change,** which saves nothing if a check fails. Nobody is left with their own
payment to check, a clerk has at most one open booking, and only a right that has just ended goes into a
history.

**Everything else is only tested.** In particular, the tests show:
- that a proper request is accepted, and that an improper one gets the right error
- who may call what, that a saved name is the caller's, and that an absent clerk's attempt is recorded
- how many stand-ins share the work and how evenly, and that five clerks can all get away
- that the forecast comes true, and that the list of clerks who owe an absence is right
- that a repeated write is done once, and that the data survives crashes and a failing disk
- that piles of payments or records don't slow the moving of a right

The tests compare the service with a plain model of the rules over generated histories. The scripts in test/
try the built server with large offices, and slow/backlog.stet, which is run by hand, with 300,000 payments.
