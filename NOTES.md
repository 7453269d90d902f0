# Notes

## Open questions
None.

## What must always hold
1. A clerk who is away can do nothing on any account. Each of their rights is with a qualified colleague
   who is at work, and every loan ends when its owner returns.
2. An absence counts, and clears a year, only by ten working days in a row with no action by the clerk,
   whose tenth falls in that year. Any action restarts the count.
3. Two clerks never cover for each other in the same year.
4. Nobody checks a payment that they entered, or is left with one to check.
5. An account stays on the auditors' list until fresh eyes have really handled it.
6. What auditors rely on is never removed, made up or given another date. That's absences, bookings,
   activity records, retirements, who held each right, and when clerks joined or left and accounts were
   opened. A retirement, or a booking that's no longer open, is never altered.
7. A day that's over is never opened. A feed vouches only for its own past, and is never set back.
8. No change of settings alone makes an absence count, and auditors can see which absences a retirement
   let through.
9. Nothing that a clerk or a feed piles up can stop a right from being moved.
10. Leaving the firm ends a clerk's absence at that moment, however short it is, and cancels their open
    booking. Any other clerk has at most one open.
11. An absence is never refused over an account that could be staffed, even without fresh eyes.
12. A clerk with up to four qualified colleagues at work gets one stand-in, unless an account needs another.
    So five who share a qualification all get away in one year, one at a time and in any order, whether one
    checks for the rest, they work in pairs or each works with all. README.md gives the limits.
13. A handover leaves each listed right with the named colleague and moves no other, or else it's refused
    and changes nothing.
14. The forecast is true. If its steps are taken as it supposes, each ready booking starts with exactly
    the stand-ins shown, and each blocked one is refused as shown.
15. A booking or a forecast never moves a right, counts as cover, or changes a verdict or who is on an
    auditors' list. Only a new booking can be refused for another's sake.
16. An owing clerk's open booking, ready or blocked, shows as `booked_for` on a year's list exactly when
    taking it as booked would clear that year.
17. A clerk who does nothing while away, and returns on the absence's `back_on`, is never `too_early`.
18. A payment that's repeated under its key within 30 days is entered once.
19. A clerk's request counts on the side of a start, handover or return where it really happened.

## Other rules
**Stand-ins**
- If one account has no possible stand-in, the whole absence is refused.
- A right goes to someone with fresh eyes if any may hold it, even from outside the team, unless that would
  move a loan or leave the account's other right with nobody.
- A clerk's team has two stand-ins if five to seven qualified colleagues are at work, and three if more are.
  Others join only where an account needs them. A team that's over its size keeps its rights and shares new ones.
- The team is drawn from those who hold a right of that clerk's, then those who have held one this year,
  then those who have already been covered this year, and then those who have covered for the fewest.
- A colleague who could take fewer than half of the rights that are being lent is drawn last, unless
  they already hold one of that clerk's. The further short they are, the later they come. Only rights that
  they're qualified for count, and they can't take one for which they lack fresh eyes.
- Accounts are taken in order of code, and each goes to the least busy member who can take it.
- Any loan is cover, however short, and one that runs over New Year is cover in both years.
- Taking over a borrowed right is cover for its owner alone. So if Abe has covered for Doi, and goes
  away while holding Sato's right, Doi may be given it.
- A stand-in who goes away, leaves or loses the qualification passes the right on. If nobody can take
  it, that change is refused. Their key can still be revoked.
- An account that's given to an absent clerk is lent out at once.
- A clerk's accounts have to be given to others before they leave or lose the qualification.

**Handovers**
- The colleague needn't be in the team or have fresh eyes. A right that they already hold is left as it is,
  and isn't counted in `moved`.
- A handover is checked for its codes' spelling (400), its absence (404, `already_back`) and a `to` who is
  away. Then each account in turn is checked for `not_lent`, `not_qualified`, `same_clerk`, `own_payment` and
  `mutual_cover`, in that order. An unknown account is `not_lent`.
- The clerk who is relieved has still covered for the owner that year, and may be picked again later.
- A handover is accepted even if it blocks a ready booking.

**The count**
- Only whole days count, from midnight to midnight, so the days of leaving and return don't.
- An action on a closed day restarts the count too. No action undoes ten days that were complete.
- An absent clerk's attempt to enter, check or read payments is an action. Looking at their own rights
  isn't. Nor is a request that's refused for its role or its size, or one that comes while nothing can be saved.
- A verdict is never final. A late record or closure can undo it, and a new feed has to vouch for it.
- A long absence also clears each later year that holds ten of its working days in a row, wholly inside
  that year and with no action, once the feeds have vouched for them.
- A clerk owes an absence for each year in which they were with the firm, however briefly.
- A running absence's `back_on` is the first working day after its ten are complete, or the one asked for
  in its booking if that's later. It stays in the past while its clerk is overdue.

**Bookings**
- A booking's `back_on` is the eleventh working day after `leaves_on`, or a later one that was asked for.
  Either date may be a closed day, and the default may fall after the end of next year.
- A new booking is checked for its dates (400), and then for `has_left`, `already_booked`, `too_short`,
  the refusal that its start would get and `blocks_booking`, in that order.
- A new booking may change a ready one's stand-ins, or the problem of one that's already blocked.
- The forecast supposes that every open booking starts on its day, that everyone returns on their `back_on`
  unless that day is over, and that nothing else changes. A day's steps are at 09:00, or now if that's later,
  with returns before departures, each in order of clerk code.
- A blocked booking is `started` too, if an absence does start on its day. It then has that `absence`'s id.
- An absence that starts on another day doesn't use up the booking, and ignores its `back_on`. The booking
  can be cancelled until `leaves_on` is over, and is then `missed` for good.
- A booking that's no longer open keeps the `back_on` that it had then.
- A cancellation, like a feed's retirement, shows its `at`, `by` and `reason`.

**Feeds**
- A batch is refused whole if one record is. A record that's sent again is ignored, and one may name an
  unknown account.
- An absence that's long enough lists the `missing_feeds` for its first ten days, and for the ten that
  would clear each later year. The verdict is about the first ten alone, so a `counted` absence may have some.
- Once the service has started with a feed, even in a start that then fails, that feed has to vouch until
  it's retired. An absence that had begun by then still lists it as missing if it hadn't vouched.
- A retired feed's records still count. The service won't start with a token for its name.

**Fresh eyes**
- They count even if the absence didn't, though its clerk still owes one.
- Each loan starts afresh, even to a clerk who has stood in before. A right that's given to another
  absent clerk is a new loan.
- A stand-in has handled an account in a year if, in that year and while their eyes were fresh, they entered
  or checked one of its payments, or a feed's record has them working on it.

**Time**
- Times are in UTC, with three or six digits after the point, so they don't sort as text.
- If the clock is set back by up to a minute, the service's time all but stands still until it has caught up.
  A larger step back is followed, since it may be a fast clock being put right. Rule 19 doesn't hold across one.
- A feed's time is in the future only if it's later than the service's when the batch is taken.
- A request that's in flight for the whole of its clerk's absence may get `no_right`, and not be listed.
- Starting an absence gets three seconds of CPU time, a return or a forecast gets 20, and any other change gets one.

**Codes and keys**
- The code of a clerk, an account or a qualification has 1 to 64 lower-case letters, digits, hyphens
  or underscores. Other texts have up to 400 bytes.
- A clerk has one key, which is shown once, and ends when they leave the firm.
- Each caller has their own idempotency keys, and may use any number.

**Data that earlier versions saved**
- An absence that's still running for a clerk who has left goes on until an officer ends it.
- A clerk who was hired again before gaps were recorded also owes the years in between.
- An idempotency key from before they lasted 31 days is forgotten after one.
- Every feed that has vouched or sent a record is registered at the next start. Such data has no trace of
  a silent feed, so keep that one's token for that start.
