# Two Weeks Away

An HTTP service that suspends a settlement clerk for their yearly absence, lends their duties to
colleagues, and checks that the absence was real.

Each customer account has one clerk who enters its payments and another who checks them. When an
officer sends a clerk away, the clerk's rights go to qualified stand-ins until the officer records
their return. The absence counts if it has ten working days in a row with no action by the clerk.
Auditors can list the accounts that no fresh eyes have handled. NOTES.md has the rules in full, and
the open questions.

## Running it

Build it with `stet build`, and start it with tokens of your own:

    OFFICER_TOKENS=mori:example-officer-token \
    AUDITOR_TOKENS=hara:example-auditor-token \
    FEED_TOKENS=doors:example-doors-token \
    tmp/main

Each setting is a list of `name:token` pairs, with commas between them. A *feed* is another system
that reports what clerks did, such as the doors, the mail or the ledger. `HOST` (127.0.0.1), `PORT`
(8080) and `DATA` (data) say where the service listens and stores its data.

This registers three clerks and an account, and sends Sato away. Abe then holds Sato's right.

    call() { curl -s -w '\n' -H "Authorization: Bearer $1" -X "$2" "127.0.0.1:8080$3" ${4:+--json "$4"}; }
    officer=example-officer-token
    for clerk in sato ito abe; do
      call $officer PUT /clerks/$clerk '{"name": "'$clerk'", "qualifications": ["yen"]}'
    done
    call $officer PUT /accounts/acme '{"customer": "Acme", "qualification": "yen", "enterer": "sato", "checker": "ito"}'
    call $officer POST /clerks/sato/absences
    call $officer GET /clerks/abe/rights

The account is on the auditors' list until Abe has worked on it:

    call example-auditor-token GET /audit/$(date +%Y)/accounts
    abe=$(call $officer POST /clerks/abe/key | sed 's/.*"key":"\([^"]*\)".*/\1/')
    call $abe POST /accounts/acme/payments '{"reference": "Invoice 7", "yen": 120000}'
    call example-auditor-token GET /audit/$(date +%Y)/accounts

If Sato comes to the office, the count restarts:

    now=$(date -u +%FT%TZ)
    call example-doors-token POST /activity '{"records": [{"id": "1", "clerk": "sato", "at": "'$now'", "action": "came in"}], "complete_through": "'$now'"}'
    call $officer GET /clerks/sato/absences

## Routes

A `?` marks a field that may be left out. Officers and auditors may also call every GET.

| Route | Who | What it takes or does |
|-|-|-|
| `PUT /clerks/:id` | officer | `name`, `qualifications`, `has_left?` |
| `POST`, `DELETE /clerks/:id/key` | officer | Issues or revokes the clerk's bearer token |
| `GET /clerks` | | The register, with who is away |
| `GET /clerks/:id/rights` | feed, that clerk | The rights that they hold now |
| `PUT /accounts/:id` | officer | `customer`, `qualification`, `enterer`, `checker` |
| `GET /accounts`, `/accounts/:id` | | Each right's owner and holder |
| `GET /accounts/:id/past-rights` | | Who held them before, and when |
| `PUT /calendar/:date` | officer | `is_working`, `note` |
| `GET /calendar` | | The exceptions to Monday to Friday |
| `POST /clerks/:id/absences` | officer | Starts an absence now |
| `POST /absences/:id/return` | officer | Ends it. If it's too short, that takes `?early=true` |
| `GET /clerks/:id/absences`, `/absences/:id` | | The count of `working_days`, and the `verdict` |
| `GET /absences/:id/actions` | | What the clerk did while away |
| `POST /activity` | feed | `complete_through?`, and up to 1,000 `records` of `id`, `clerk`, `at`, `action`, `account?` |
| `GET /feeds` | | How far each feed's records are complete |
| `POST /accounts/:id/payments` | its enterer or stand-in | `reference`, `yen` |
| `POST /accounts/:id/payments/:payment_id/check` | its checker or stand-in | `is_approved` |
| `GET /accounts/:id/payments` | either holder | All of them, or `?unchecked=true` |
| `GET /audit/:year/accounts` | | The accounts that no fresh eyes have handled, and why |
| `GET /audit/:year/clerks` | | The clerks with no absence that counted |
| `GET /healthz` | anyone | Whether it's up |

A verdict is `in_progress`, `awaiting_records`, `counted` or `did_not_count`. An absence that's long
enough awaits records until every feed's `complete_through` has reached the end of its tenth day.

Lists other than `/feeds` come as `{"items": […], "next": …}`, and take `?limit=` (up to 1,000) and
`?from=` (the last page's `next`). An error has an `error` code and a `message`. A write that repeats
an `Idempotency-Key` header is done only once.

## How sure it is

**Proved,** taking the store library's word for what it saves:
- No route saves a payment whose checker is the clerk who entered it.
- A payment is saved as entered by the holder of that right, and then checked at most once, by the
  holder of the other. That the name saved is the caller's is only tested.
- Given the kind of each day, any action restarts the count, and a stretch is complete exactly when
  it has ten quiet working days with no action among them. Reading those days from the records and
  the calendar, and turning the stretch into a verdict, are only tested.
- Given the clerks who are at work, an account's rights go to two different, qualified clerks. Neither
  returns a favor, has their own payment to check, or holds a right whose owner is back. Such a pair
  is found whenever there is one. Gathering those facts and saving the choice aren't proved.

**Checked on every change,** which saves nothing if it fails: an absent clerk holds no right, every
holder is qualified, a right is on loan exactly while its owner is away, no two clerks cover for each
other in a year, nobody is given their own payment to check, and no activity record or past right is
altered.

**Only tested:** the auditors' lists, how work is shared among stand-ins, who may call what, and
recovery from crashes and a failing disk. Generated histories are compared with a plain model of the
rules. The built server is tried with 1,000 clerks, one of whom has 2,000 accounts. By hand, lending
5,000 accounts at once took under half a second.
