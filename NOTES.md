# Notes

## Open questions
None.

## What must always hold
1. A clerk who is away can do nothing on any account, and each of their duties is with a qualified
   colleague who is at work.
2. An absence counts only if it has ten working days in a row with no action by the clerk. Any
   action restarts the count.
3. Two clerks never cover for each other in the same year.
4. Nobody checks a payment that they entered, or is left with one to check.
5. Every borrowed right ends when its owner returns.
6. An account stays on the auditors' list until fresh eyes have really handled it.
7. What auditors rely on is never removed, made up or given another date. That's absences, activity
   records, who held each right, and when clerks joined or left and accounts were opened.
8. A day that's over is never opened. A feed vouches only for its own past, and is never set back.
9. Nothing that a clerk or a feed piles up can stop a right from being moved.
10. No change of settings alone makes an absence count. A retirement is never removed or altered, and
    auditors can see which absences it let through.
11. A year is cleared for a clerk only by ten working days in a row with no action, whose tenth falls
    in that year.
12. An absence ends at the moment that its clerk is recorded as having left the firm, however short it
    is. One that older data has running for a past leaver goes on until an officer ends it.
13. Preferring fresh eyes never refuses an absence whose accounts could be staffed.
14. The forecast is true. If its steps are taken as it supposes, each ready booking starts with exactly
    the stand-ins shown, and each blocked one is refused as shown.
15. A booking or a forecast never moves a right, counts as cover, or changes a verdict or who is on an
    auditors' list. Only a new booking can be refused for another's sake.
16. A clerk who does nothing while away, and returns on the absence's `back_on`, is never `too_early`.
17. No booking is ever removed, and one that's no longer open is never altered. A clerk has at most one
    open, and a leaver has none.
18. An accepted handover leaves each listed right with the named colleague, and moves no other right.
19. A refused handover changes nothing.
20. A payment that's repeated under its key within 30 days is entered once.
21. An owing clerk's open booking shows on a year's list exactly when taking it as booked would clear
    that year.
22. A clerk's request counts on the side of a start, handover or return where it really happened.
23. A clerk with up to four qualified colleagues at work gets one stand-in, unless an account needs another.
24. Five clerks who share a qualification all get away in one year, one at a time and in any order, whether
    one checks for the rest, they work in pairs or each works with all. README.md gives the limits.

## Other rules
**Stand-ins**
- If an account has no possible stand-in, the whole absence is refused, and the reply names the account.
- When the service lends a right or passes it on, it goes to someone with fresh eyes for its account if
  any may hold it, even from outside the team, unless that leaves the account's other right with nobody.
- A right that's already lent isn't moved for that, even if it's given to another absent clerk.
- A clerk's duties are shared evenly in a small team: one stand-in if up to four qualified colleagues
  are at work, two if up to seven, and otherwise three. More join only where an account needs them.
  A wider spread would leave nobody who may cover for the last clerks to go.
- The team is drawn from those who hold a right of that clerk's, then those who have held one this year,
  then those who have already been covered this year, and then those who have covered for the fewest.
  A former stand-in doesn't rejoin a team that's full, unless an account needs them.
- A team that's over its size, such as one that an earlier version drew, keeps its rights and shares new ones.
- A colleague who could take fewer than half of the rights that are being lent is drawn last, unless
  they already hold one of that clerk's. The further short they are, the later they come. Only rights that
  they're qualified for count, and they can't take one for which they lack fresh eyes.
- Accounts are taken in order of code, and each goes to the least busy member who can take it. So a
  member who can't take some may end up with fewer.
- Any loan is cover, however short, and one that runs over New Year is cover in both years.
- Taking over a borrowed right is cover for its owner alone. So if Abe has covered for Doi, and goes
  away while holding Sato's right, Doi may be given it.
- A stand-in who goes away, leaves or loses the qualification passes the right on. If nobody can take
  it, that change is refused. Their key can still be revoked.
- Nobody holds both rights of an account, or becomes its checker while a payment of theirs is waiting.
- An account that's given to an absent clerk is lent out at once.
- A clerk's accounts have to be given to others before they leave or lose the qualification.

**Handovers**
- A handover may not break rule 3 or 4, so an officer can't always relieve a stand-in.
- A `to` or an account that isn't spelled as a code gets 400, before the absence is looked up.
- The clerk who is relieved has still covered for the owner that year, and may be picked again later.
- A handover is accepted even if it blocks a ready booking, as the next forecast shows.

**The count**
- A year is the calendar year in Japan.
- Only whole days count, from midnight to midnight in Japan, so the days of leaving and return don't.
- An action on a closed day restarts the count too. No action undoes ten days that were complete.
- An absent clerk's refused attempt to enter, check or read payments is an action, even by a screen that
  they left open. Looking at their own rights isn't. Nor is a request that's refused for its role or its
  size, such as trying to record their own return, or one that comes while nothing can be saved.
- No holidays are built in, so officers list them. A day that's over can be closed, but not opened.
- A verdict is never final. A late record or closure can undo it, and a new feed has to vouch for it.
- An absence clears the year of its tenth day, so nine days in December and one in January clear the
  new year. It also clears each later year that holds ten of its working days in a row, wholly inside
  that year and with no action, once the feeds have vouched to the end of those ten.
- A clerk owes an absence for each year in which they were with the firm, however briefly. One
  who was hired again before gaps were recorded also owes the years in between.
- A batch is refused whole if a record names an unknown clerk, is in the future or reuses an id for
  something else. A record that's sent again is ignored, and one may name an unknown account.

**Bookings**
- Either date may be a closed day. The default `back_on` may fall after the end of next year.
- A new booking is checked for its dates (400), and then for `has_left`, `already_booked`, `too_short`,
  its own refusal and `blocks_booking`, in that order.
- A new booking may change a ready one's stand-ins, or the problem of one that's already blocked.
- A blocked booking is `started` too, if an absence does start on its day.
- An absence that starts on another day doesn't use up the booking, and ignores its `back_on`.
- A booking that's no longer open keeps the `back_on` that it had then. Its absence's goes on moving.
- Being hired again doesn't bring back a booking that leaving cancelled.
- An absence's `back_on` stays in the past while its clerk is overdue. On the day itself, the forecast
  still expects them.

**Feeds**
- `missing_feeds` covers the first ten days, and the ten that would clear each later year once those
  are over. The verdict is about the first ten alone, so a `counted` absence may be waiting for a feed.
- Once the service has started with a feed, that feed has to vouch, with a token or without, until an
  officer retires it. In older data, that's every feed that has vouched or sent a record. It has
  no trace of a silent one, so keep that one's token for the first start of this version.
- A retired feed's records still count. Its name can't be used again.
- A feed is registered before the service listens, so a start that then fails still registers it.

**Fresh eyes**
- They belong to a stand-in who didn't own either of the account's duties in the 365 days before the
  loan, and they last for the loan's first 365 days. That also decides the reason on an account's line.
- They count even if the absence didn't, though its clerk still owes one.
- Each loan starts afresh, even to a clerk who has stood in before. A right that's given to another
  absent clerk is a new loan.
- The stand-in has handled the account if, while their eyes were fresh and in that year, they entered
  or checked one of its payments, or a feed's record has them working on it.

**Time**
- Times are to the microsecond, and each change's is later than the one before. If the clock is set back
  by up to a minute, the service's time all but stands still until it has caught up.
- A larger step back is followed, since it may be a fast clock being put right. Rule 22 doesn't hold
  across one.
- A feed's time is in the future only if it's later than the service's when the batch is taken.
- A request that's in flight for the whole of its clerk's absence may get `no_right`, and not be listed.
- A tie that an earlier version saved stays as it is, by rule 7.

**Codes and keys**
- The code of a clerk, an account or a qualification has 1 to 64 lower-case letters, digits, hyphens
  or underscores. Other texts have up to 400 bytes.
- A clerk has one key, which ends when they leave the firm. The officer who issues it sees it once,
  and is trusted not to use it.
