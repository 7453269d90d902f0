# Notes

## Open questions
The spec is silent on these. Each has the answer that the service gives today.

- **Which year is meant?** The calendar year in Japan, and not a fiscal year from April.
- **Does an action undo ten days that were already complete?** No. It restarts the count, but the
  finished stretch stands. Otherwise a clerk would lose it by walking in on the morning of their
  return, before an officer had recorded that.
- **What if an account has no possible stand-in?** The whole absence is refused, and the reply names
  the account. No rule is bent, and no account is left without a clerk.
- **Do fresh eyes count if the absence didn't?** Yes, since someone else did see the books. The clerk
  is still listed as owing an absence.

## What must always hold
1. A clerk who is away can do nothing on any account, and each of their duties is with a qualified
   colleague who is at work.
2. An absence counts only if it has ten working days in a row with no action by the clerk. Any
   action restarts the count.
3. Two clerks never cover for each other in the same year.
4. Nobody checks a payment that they entered, or is left with one to check.
5. Every borrowed right ends when its owner returns.
6. An account stays on the auditors' list until fresh eyes have really handled it.
