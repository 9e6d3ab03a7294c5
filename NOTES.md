# Notes

## Rules that must always hold
1. An entry whose amount is at least the interval is always selected.
2. An entry that covers cents c+1 to c+a holds exactly the sampling points start + k·interval in that range, and is selected if it holds any.
3. No entry is counted twice or skipped: each begins at the cent after the last one ended, and the running total is the exact sum of the amounts.
4. The selection depends only on the order in which entries were assigned, never on which server received them.
5. Nobody can change the interval, the start, the record of who set them, or an entry that has its place.
6. Only an engagement's team can see it or add to it, and an admin is no exception.
7. A new seat on a team goes only to someone who has already joined and isn't disabled, and only by the lead's choice.
8. An engagement always has exactly one lead, who is on its team, however requests interleave across servers.
9. A closed engagement's total is the control total that closed it, for good, however requests interleave across servers.
10. A saved finding is never changed or lost, so of two rival corrections only one is accepted.
11. An evaluation never says less than its sample shows, whatever the threshold (`trivial_cents`). Found ≤ projected ≤ upper limit, and the upper limit is never below what's projected with no threshold, cap included. Raising an audited amount or the threshold never raises the upper limit. The threshold never changes what's found or understated, and at 0 nothing is trivial.
12. Sending or reading a ledger takes about as long in an old database as in a new one, with no upkeep by hand. A batch's or a page's time doesn't grow with the ledger, and a download's grows only in step with its rows.

## Other rules
These are the ones that neither SPEC.md nor README.md gives.

### Engagements and entries
- The team sees the start, since the sample needn't resist its own auditors.
- A wrong plan or entry can't be corrected, so create another engagement.
- A credit is refused, so credits are sampled by their size, in an engagement of their own. An entry of zero gets a place, and is never selected.
- An entry is known by its reference, which is unique in its engagement, so the lines of one journal each need their own. References are compared exactly, so INV-1 and inv-1 are two entries.
- An entry that's sent again with the same amount and description gets its first place, marked `is_repeat`. If either differs, the batch gets 409 `reference_taken`.
- A batch of entries is placed in its own order, with no other entry in between.
- After closing, repeats are still answered, but a new entry gets 409 `closed`, even one of zero.
- A closing at any figure but the running total gets 409 `total_differs`, even a negative one. That, and the 403 for a teammate who isn't the lead, also hold once the ledger is closed. Closing again keeps the first `closed_by` and `closed_at`.

### Batches and text
- If any entry or finding in a batch is refused, none is saved, and the reply's `field` names the first that's refused. For a 409 or a duplicate, that's an entry's reference, or a finding's field, such as `findings[2].position` or `findings[2].revision`.
- A reference or a position that's in one batch twice gets 400, which names the first item to repeat an earlier one, and comes before any 409.
- Postgres can't store the character NUL. So one in a reference, a description, a note, an engagement's name or a new lead's name gets 400, with a `field` such as `entries[2].description`.

### Findings and the evaluation
- Findings may be recorded before or after closing, so an evaluation can change until the team stops correcting them.
- A finding for a position without a selected entry gets 409 `not_selected`, even one of 0 or less, and whatever its revision.
- Resending a saved revision with the same amount and note changes nothing, whoever sends it, and a note that's left out is the same as an empty one. Any other revision but the next gets 409 `wrong_revision`, even one of 0 or less.
- An evaluation gets the first of these 409s that applies: `not_closed`, `findings_missing`, `too_many_misstatements` (over 1,000 projections) and `total_too_large` (understatements past 2^63 − 1).
- A `trivial_cents` that's empty, or past 2^63 − 1, gets 400, which comes before any 409.

### The download
- A download is the selection as it was when the download began, and its file name says how many entries had been placed by then.
- A download that can't be finished gets an error status, or is cut off if it has begun. That happens if the database goes away, its auditor is removed from the team or disabled, its session ends, or its rows don't match the totals.
- A ' comes before a reference or a description that has a digit (unless it's a plain short number), and before any other text that a spreadsheet would run or change, even after a comma inside a cell. A number that's too long for a spreadsheet to hold gets one too. The JSON lists have the exact text.

### Teams and accounts
- An outsider always gets 404, and a teammate gets 403 for what only the lead may do. Both come before the 409s below.
- Adding a name that's invited but hasn't joined gets 409 `not_joined`, even if it's disabled, and reserves nothing. An upgrade drops the seats that such names hold. Adding any other disabled auditor gets 409 `is_disabled`, even if they have a seat already.
- The team can change after closing. Someone who's disabled keeps their seat until the lead removes them, and the lead can't leave (409 `is_lead`).
- A handover leaves the old lead as an ordinary teammate, and interrupts nobody's batch or download. A teammate who may name the new lead may name themselves. A name that isn't on the team gets 409 `not_on_team`, and a disabled teammate gets 409 `is_disabled`. But naming the current lead gets 204 for any teammate and changes nothing, even if that lead is disabled.
- An admin who tries to disable one of the same or a higher rank gets 403 `outranked`. Admins from before `ADMIN_RANK` have rank 1.
- An invitation's code works once, within a week, and inviting the same name again replaces it. Whoever holds it, including the admin, could use it first, so a lead should add someone once they say that they're in.
- There's no password reset, and a disabled account stays disabled. Invite the person under a new name.
- Auditors' names that differ only in case, or in how an accent is typed, are one name. It's shown as it was first invited.
