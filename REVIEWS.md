# Reviews

## 2027-01-08, of 4047d51
Three bugs, none of them in a proved rule.

### Bugs
**1. A payment that's retried after a day is entered twice.**
- Input: Sato sends `POST /accounts/acme/payments` with `Idempotency-Key: invoice-7` and
  `{"reference":"Invoice 7","yen":120000}`, and sends the same request 25 hours later, as a client might
  that lost Friday's reply and retries on Monday. Seen in a scene, with `move_clock`.
- Right answer: one payment. README.md says, with no time limit, "A write that repeats an
  `Idempotency-Key` header is done only once."
- What it did: 201 with a new id, and acme then has two unchecked payments of 120,000 yen. After 23
  hours and a restart, the repeat still got the first payment.

**2. A clerk who always works with one checker can get a stand-in too few, so their accounts aren't split.**
- Input: the clerks abe, doi, eto, ito and sato, all qualified in yen, and six yen accounts that sato
  enters and abe checks. Start Sato's absence.
- Right answer: two stand-ins with three accounts each. Four qualified colleagues are at work, and
  NOTES.md says that duties are shared evenly by "two if up to seven, and otherwise three". Doi, Eto and
  Ito may each hold any of them. SPEC.md has the accounts split among stand-ins.
- What it did: Doi got all six, as the forecast also said. With ito as the checker, Abe and Doi get three
  each. In an office of c00 to c39, 90 accounts that c00 enters go 45 and 45 if c01 checks them, but 30,
  30 and 30 if c39 does. In an office of c00 to c07, c02 gets all 90.

**3. README.md's last example is refused.**
- Input: the commands under "Running it", in order, on a new store.
- Right answer: the last one "books Ito for June of next year, and shows who would stand in".
- What it did: 409 `no_stand_in`, naming acme. The refusal is right by rule 4, so it's the example that
  misleads. It works if Abe's payment is left out.

### For the owner to decide
README.md or NOTES.md allows each of these, but each could hurt. All were seen.
- **Two handovers make stale eyes fresh.** Abe had held Sato's right for 23 months, and acme stayed on
  2029's list when Abe worked on it. An officer handed it to Doi and straight back, and Abe's next
  payment took it off the list.
- **An absence of a moment clears an account.** Start, one payment by the stand-in, and an early return
  took acme off the year's list, though the absence was `did_not_count`.
- **One officer can enter and approve a payment,** by issuing keys to its two clerks. The payment shows
  only the clerks' names.
- **An attempt during a full disk is forgotten.** Sato tried to enter a payment on the seventh working
  day away, and was refused since nothing could be saved. The absence was `counted` three working days
  later. A return is refused too while the disk is full.
- **A past day that's closed by mistake can't be reopened.** One wrong `PUT /calendar` turned a `counted`
  absence into `did_not_count` for good.
- **A relieved stand-in gets the accounts back.** All 45 of c02's were handed to c09. When c09 went away,
  all 45 went back to c02, in an office of 40. That's a problem if c02 is off sick.
- **Very large offices.** With 70,000 accounts, a booking was `ready` and its start got 422 `over_cpu`,
  which rule 14 doesn't allow for. With 1,000 clerks, a stand-in who held 10,000 rights couldn't be
  recorded as having left (422). With 1,000 booked clerks and 25,000 accounts, one new booking held up
  a payment for 8 seconds.

### What else was tried, with no bug found
- On the built server, 120 random offices with odd and 64-byte codes. Handovers were checked against
  the accounts before and after, and rules 1, 3, 4 and 5 against the lists, read a few lines at a time.
  Each office ended by following that day's forecast. A third also had eight callers at once, and a kill.
- 135 offices of 5 to 40 clerks, with up to four away at once. Everyone got away.
- Extreme dates, years and amounts, odd record ids, overlong paths, another list's cursor, reused
  idempotency keys, an absent clerk's malformed attempts, and a body that ends after its clerk goes away.
- Moving rights after 600,000 checked payments, and opening data that 171ce74 saved.
- In scenes, actions and vouching a microsecond from midnight, New Year, and bookings on closed days.
