# Notes

## Rules that must always hold
1. An entry whose amount is at least the interval is always selected.
2. An entry that covers cents c+1 to c+a holds exactly the sampling points start + k·interval in that range, and is selected if it holds any.
3. No entry is counted twice or skipped: each begins at the cent after the last one ended, and the running total is the exact sum of the amounts.
4. The selection depends only on the order in which entries were assigned, never on which server received them.
5. Nobody can change the interval, the start, the record of who set them, or an entry that has its place.
6. Only an engagement's team can see it or add to it.
7. A new seat goes only to someone who has already joined and isn't disabled, and only by the lead's choice.
8. An engagement always has exactly one lead, who is on its team, however requests interleave across servers.
9. A closed engagement's total is the control total that closed it, for good, however requests interleave across servers.
10. A saved finding is never changed or lost, so of two rival corrections only one is accepted.
11. Found ≤ projected ≤ upper limit, so a projected figure that would be below `found_cents` is `found_cents`. Lowering an audited amount never lowers the upper limit, so raising one never raises it.
12. With `trivial_cents` left out or 0, nothing is trivial, so it changes no figure or refusal.
13. `trivial_cents` never changes `found_cents` or `understated_cents`.
14. Raising `trivial_cents` never raises the upper limit.
15. Sending or reading a ledger takes about as long in an old database as in a new one, with no upkeep by hand. A batch's or a page's time doesn't grow with the ledger, and a download's grows only in step with its rows.
16. The upper limit is never below what's projected with no threshold, cap included, however many overstatements are trivial.

## Other rules
- The start is from 1 to the interval, since a later one could miss a large first entry. The lead may give it, and otherwise the service draws it. The team sees it, since the sample needn't resist its own auditors.
- A credit is refused, so credits are sampled by their size, in an engagement of their own. An entry of zero gets a place, and is never selected.
- An entry is known by its reference, which is unique in its engagement. So the lines of one journal each need their own.
- A batch is placed in its own order, with no other entry in between. If any of its entries is refused, none is saved.
- An entry that's sent again with the same amount and description gets its first place, marked `is_repeat`. If either differs, the batch gets 409 `reference_taken`. A reference that's in one batch twice gets 400.
- References are compared exactly, so INV-1 and inv-1 are two entries. A reference has 1 to 200 bytes, a description up to 1,000, and an engagement's name 1 to 200 characters. Postgres can't store the character NUL, so one in any of these, or in a new lead's name, gets 400, with a `field` such as `entries[2].description`.
- A wrong plan or entry can't be corrected. Start another engagement. Engagements are never reopened or deleted.
- A running total can reach 2^63 − 1 cents, past which a batch gets 409 `total_too_large`. Amounts are JSON numbers, so a JavaScript client needs a BigInt parser past 2^53.
- A download is the selection as it was when the download began, and its file name says how many entries had been placed by then.
- A download that can't be finished gets an error status, or is cut off if it has begun. That happens if the database goes away, its auditor is removed from the team or disabled, its session ends, or its rows don't match the totals.
- In a download, a ' comes before a reference or a description that has a digit (unless it's a plain short number), and before any other text that a spreadsheet would run or change, even after a comma inside a cell. A number that's too long for a spreadsheet to hold gets one too. The JSON lists have the exact text.
- Only the lead closes an engagement, and a teammate gets 403 even if it's closed already. Any figure but the running total gets 409 `total_differs`, even a negative one, and even after closing. Closing again keeps the first `closed_by` and `closed_at`.
- After closing, a batch with a new entry, even of zero, gets 409 `closed`, and repeats are answered as before. If a batch also has a changed repeat, the earlier of the two decides the code. The team can still change.
- Any teammate may record findings, before or after closing, so an evaluation can change until the team stops correcting them.
- An entry's first finding is revision 1, each correction takes the next, and the latest counts. Resending a saved revision with the same amount and note changes nothing, whoever sends it. Anything else gets 409 `wrong_revision`, even a revision of 0 or less.
- A position without a selected entry gets 409 `not_selected`, even one of 0 or less. One that's in a batch twice gets 400, which comes before any 409. A refused batch saves nothing, and names its first bad field, such as `findings[2].position` or `findings[2].revision`.
- A finding's note is limited like a description, and one that's left out is the same as an empty one.
- An evaluation gets the first of these 409s that applies: `not_closed`, `findings_missing`, `too_many_misstatements` (over 1,000 overstatements that aren't trivial, in entries that aren't large) and `total_too_large` (understatements past 2^63 − 1). Its figures are exact, and come from the findings at one moment.
- Like any other amount, `trivial_cents` can reach 2^63 − 1. One that's larger, or empty, gets 400, which comes before any 409.
- Whoever creates an engagement is its first lead. The lead chooses the team, and can't leave it (409 `is_lead`).
- Adding a name that's invited but hasn't joined gets 409 `not_joined`, and reserves nothing. Only the lead is told that. An upgrade drops the seats that such names hold.
- Adding a disabled auditor gets 409 `is_disabled` and changes nothing, even if they have a seat already. Only the lead is told that, and a name that never joined still gets `not_joined`. Someone who's disabled keeps their seat until the lead removes them.
- The lead may hand over to a teammate. While the lead is disabled, any teammate may name the new one, themselves included. Otherwise a teammate gets 403, and an outsider always gets 404.
- Naming the current lead gets 204 for any teammate and changes nothing, even if that lead is disabled. For a caller who may name a lead, any name that isn't on the team gets 409 `not_on_team`, and a disabled teammate gets 409 `is_disabled`.
- The old lead stays as an ordinary teammate. A handover doesn't change `set_by` or `set_at`, or interrupt anyone's batch or download.
- An engagement whose whole team is disabled is out of everyone's reach.
- An admin sees only the engagements whose team they're on.
- An admin may disable an admin of lower rank, and otherwise gets 403 `outranked`. A rank is set by `ADMIN_RANK` as the account is created, and never changes. Admins from before that setting have rank 1.
- Whoever can write to the database is trusted with accounts and teams.
- An invitation's code works once, within a week, and inviting the same name again replaces it. Whoever holds it, including the admin, could use it first, so a lead should add someone once they say that they're in.
- A session lasts 30 days. An auditor can have 20, and signing in again ends the one whose use was noted longest ago. Use is noted at sign-in, and then at most once a minute, so one that's in use can end before others that went idle less than a minute before its last request. Senders under one name should share one token.
- There's no password reset, and a disabled account stays disabled. Invite the person under a new name.
- Auditors' names that differ only in case, or in how an accent is typed, are one name. It's shown as it was first invited.
