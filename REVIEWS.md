# Reviews
Bugs 1, 2, 4 and 5 below have since been fixed, and a booking now shows only on the lists of the years that
it would clear. The rest stands.

## 2027-01-08, of 4047d51
Three bugs, none of them in a proved rule.

### Bugs
**1. A payment that's retried after a day is entered twice.**
- Input: Sato sends `POST /accounts/acme/payments` with `Idempotency-Key: invoice-7` and
  `{"reference":"Invoice 7","yen":120000}`, and sends the same request 25 hours later, as a client might
  that lost Friday's reply and retries on Monday. Seen in a scene, with `move_clock`.
- Right answer: one payment. README.md says, with no time limit, "A write that repeats an
  `Idempotency-Key` header is done only once."
- What it did: 201 with a new id, and acme then has two unchecked payments of 120,000 yen. After 23
  hours and a restart, the repeat still got the first payment.

**2. A clerk who always works with one checker can get a stand-in too few, so their accounts aren't split.**
- Input: the clerks abe, doi, eto, ito and sato, all qualified in yen, and six yen accounts that sato
  enters and abe checks. Start Sato's absence.
- Right answer: two stand-ins with three accounts each. Four qualified colleagues are at work, and
  NOTES.md says that duties are shared evenly by "two if up to seven, and otherwise three". Doi, Eto and
  Ito may each hold any of them. SPEC.md has the accounts split among stand-ins.
- What it did: Doi got all six, as the forecast also said. With ito as the checker, Abe and Doi get three
  each. In an office of c00 to c39, 90 accounts that c00 enters go 45 and 45 if c01 checks them, but 30,
  30 and 30 if c39 does. In an office of c00 to c07, c02 gets all 90.

**3. README.md's last example is refused.**
- Input: the commands under "Running it", in order, on a new store.
- Right answer: the last one "books Ito for June of next year, and shows who would stand in".
- What it did: 409 `no_stand_in`, naming acme. The refusal is right by rule 4, so it's the example that
  misleads. It works if Abe's payment is left out.

### For the owner to decide
README.md or NOTES.md allows each of these, but each could hurt. All were seen.
- **Two handovers make stale eyes fresh.** Abe had held Sato's right for 23 months, and acme stayed on
  2029's list when Abe worked on it. An officer handed it to Doi and straight back, and Abe's next
  payment took it off the list.
- **An absence of a moment clears an account.** Start, one payment by the stand-in, and an early return
  took acme off the year's list, though the absence was `did_not_count`.
- **One officer can enter and approve a payment,** by issuing keys to its two clerks. The payment shows
  only the clerks' names.
- **An attempt during a full disk is forgotten.** Sato tried to enter a payment on the seventh working
  day away, and was refused since nothing could be saved. The absence was `counted` three working days
  later. A return is refused too while the disk is full.
- **A past day that's closed by mistake can't be reopened.** One wrong `PUT /calendar` turned a `counted`
  absence into `did_not_count` for good.
- **A relieved stand-in gets the accounts back.** All 45 of c02's were handed to c09. When c09 went away,
  all 45 went back to c02, in an office of 40. That's a problem if c02 is off sick.
- **Very large offices.** With 70,000 accounts, a booking was `ready` and its start got 422 `over_cpu`,
  which rule 14 doesn't allow for. With 1,000 clerks, a stand-in who held 10,000 rights couldn't be
  recorded as having left (422). With 1,000 booked clerks and 25,000 accounts, one new booking held up
  a payment for 8 seconds.

### What else was tried, with no bug found
- On the built server, 120 random offices with odd and 64-byte codes. Handovers were checked against
  the accounts before and after, and rules 1, 3, 4 and 5 against the lists, read a few lines at a time.
  Each office ended by following that day's forecast. A third also had eight callers at once, and a kill.
- 135 offices of 5 to 40 clerks, with up to four away at once. Everyone got away.
- Extreme dates, years and amounts, odd record ids, overlong paths, another list's cursor, reused
  idempotency keys, an absent clerk's malformed attempts, and a body that ends after its clerk goes away.
- Moving rights after 600,000 checked payments, and opening data that 171ce74 saved.
- In scenes, actions and vouching a microsecond from midnight, New Year, and bookings on closed days.

## 2027-01-08, of 2879d52
A second review of the same code, so the bugs above are still open. It found three more, all narrow.

### Bugs
**4. An action just before a right moves is put on the wrong side of the move.**
- Input: on the built server, Sato enters a payment on acme. As soon as the 201 arrives, an officer
  starts Sato's absence. Then read `GET /absences/:id/actions`.
- Right answer: an empty list, and a null `restarted_on`. The payment was saved before the absence was
  asked for, and README.md says that the list is "what the clerk did while away".
- What it did: in 20 of 200 tries, the list had "entering a payment" on acme. In the one that was looked
  at, `restarted_on` was set, and `entered_at` equalled `started_at`. So auditors see a suspended clerk
  entering a payment, in records that can't be removed. No working day is lost.
- The other end goes wrong too. A stand-in entered a payment and the account was then handed over, and
  in 6 of 200 tries it stayed on the auditors' list as `lent_but_not_handled`. An absent clerk's attempt
  got 403 and they were then brought back, and in 20 of 200 the attempt wasn't among their actions.

**5. A feed's batch is refused as being in the future when it isn't.**
- Input: a feed on the service's own machine reads the clock to the microsecond, as Python's
  `datetime.now(timezone.utc).isoformat()` does. It then sends `{"records":[],"complete_through":…}`
  with that time, or a record with that `at`.
- Right answer: 200. The time was past before the request was sent, and NOTES.md refuses only the future.
- What it did: 400 `in_the_future` for 249 of 300 such vouchings, and 222 of 300 such records. A feed that
  doesn't retry a 400 loses the whole batch. Times that were a millisecond older were all accepted.

**6. A feed with `..` or `.` as a part of its name can never be retired.**
- Input: start once with a feed named `mail/../old` in `FEED_TOKENS`, restart without it, and send
  `POST /feeds/feed:mail%2F..%2Fold/retire` with a reason.
- Right answer: 200, since README.md gives that as the way to stop waiting for a feed. Or else the start
  should have refused the name.
- What it did: 400 `odd_path`, and no other spelling that was tried reached the feed. `a/.` did the same.
  The feed stays on the register, so every absence has to wait for it.

### For the owner to decide
All were seen. The ones that need days to pass were seen in scenes.
- **A booking in late December can be for the wrong year, with no warning.** Sato, booked for 20 December
  2027, was `ready` and had that `booked_for` on 2027's list. The absence went as booked and was `counted`,
  but it cleared 2028. Sato still owed 2027, which was then over.
- **One officer can shorten an absence.** At 23:59 on a Saturday, and again on the Sunday, they made that
  day a working day. The absence was `counted` after eight weekdays. `/calendar` doesn't say who or when.
- **A feed's mistake can't be taken back.** One record with the wrong clerk turned a `counted` absence into
  `did_not_count` for good. The correction got 409 `id_reused`.
- **Any record that names the account is work on it.** A stand-in's "access denied", from the doors, took
  acme off the auditors' list.
- **Revoking an absent clerk's key hides their attempts.** They get 401, and no action is recorded.
- **Duties aren't "shared evenly", as NOTES.md says, while two clerks are away.** What's evened out is each
  stand-in's whole load. In an office of 40, one clerk's 58 rights went 45, 7 and 6. That may be wanted.
- **A clock that's wrong for one request can make an absence count.** A return on the second day, with the
  clock a year ahead, wasn't `too_early`. With the clock put right, it was `counted` two weeks later, as no
  action had been reported. README.md does say that the clock is trusted.

### What else was tried, with no bug found
- Each data file cut short, emptied, removed or with a bit flipped, after a stop and after a kill. The
  service refused to start, or the lists that were read were as long as before. A linked folder works, and
  a second copy is refused. Replacing the folder in use was logged within a second, but an absence that
  was accepted in that second wasn't in the new folder.
- 20,000 accounts and 200 clerks with ten absences each. With every account handled, the auditors' list
  took 1.6 seconds, and a forecast for all 200 took 1.5. Twelve callers at once all got answers.
- A return and a start after 2,000,000 records, with `STET_MEMORY=128M`, and a batch of the longest texts.
- Misspelled and repeated JSON fields, odd numbers, other encodings, 13 spellings of a time, an absent
  clerk's attempts with odd headers, a repeated request for a key, and pages of tied actions and bookings.
- 2,505 payments that raced 200 absences. Each was dated within its clerk's hold on the right.
- 230 offices of 12 to 40 clerks, where only 4 to 10 had a second qualification. Everyone got away, except
  one clerk in each of two offices where just four had it. NOTES.md allows that in a very small office.
