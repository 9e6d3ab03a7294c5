# Notes

## Open questions
- **May a lead add someone who hasn't joined yet?** Today they may, and the seat goes to whoever joins under that name, even on a later invitation. That could be the admin, or a new auditor of the same name. Refusing would stop that, but a team couldn't be set up ahead, and the admin could still use a code before its owner does.
- **Should a team be able to get a new lead?** Today it can't. If the lead is disabled or forgets their password, nobody can add or remove a teammate, and an engagement with no other teammate is out of everyone's reach. Letting the admin name a lead, or reset a password, would also let the admin in.
- **How should an admin be shut out?** Today no admin can be disabled, even by a second one who's added through `ADMIN_NAME`. So one who leaves can go on inviting and disabling auditors. A setting could give a new admin a higher rank.
- **Does the sample have to resist the auditors themselves?** Today it doesn't. A lead can create engagements until they like the start that's drawn, and the team knows the start, so it can order entries to keep a small one out. The alternative is to hide the start until the ledger is closed.
- **What should happen to a credit?** SPEC.md gives no stretch to a negative amount, and adding one to the running total would make stretches overlap. So it's refused, and credits have to be sampled by their size, in an engagement of their own. An entry of zero gets a place, and is never selected.
- **Who is "the team"?** Whoever creates an engagement is its lead, and chooses its team. No other auditor can see it.
- **Who picks the random start?** The lead may give one. If they don't, the service draws it. Either way it's from 1 to the interval, since a later start could miss a large first entry.
- **What makes two entries the same one?** Each has a reference from the ledger, which is unique in its engagement. So the lines of one journal each need their own.

## Rules that must always hold
1. An entry whose amount is at least the interval is always selected.
2. An entry that covers cents c+1 to c+a holds exactly the sampling points start + k·interval in that range, and is selected if it holds any.
3. No entry is counted twice or skipped: each begins at the cent after the last one ended, and the running total is the exact sum of the amounts.
4. The selection depends only on the order in which entries were assigned, never on which server received them.
5. Nobody can change the interval, the start, the record of who set them, or an entry that has its place.
6. Only an engagement's team can see it or add to it.

## Other rules
- A batch is placed in its own order, with no other entry in between. If any of its entries is refused, none is saved.
- An entry that's sent again with the same amount and description gets its first place, marked `is_repeat`. If either differs, the batch gets 409 `reference_taken`. A reference that's in one batch twice gets 400.
- References are compared exactly, so INV-1 and inv-1 are two entries. A reference has 1 to 200 bytes, a description up to 1,000, and an engagement's name 1 to 200 characters. Postgres can't store the character NUL, so a request that has one gets 400, which doesn't say where it was.
- A wrong plan or entry can't be corrected. Start another engagement. Engagements are never closed or deleted.
- A running total can reach 2^63 − 1 cents, past which a batch gets 409 `total_too_large`. Amounts are JSON numbers, so a JavaScript client needs a BigInt parser past 2^53.
- A download is the selection as it was when the download began, and its file name says how many entries had been placed by then.
- A download that can't be finished gets an error status, or is cut off if it has begun. That happens if the database goes away, its auditor is removed from the team or disabled, its session ends, or its rows don't match the totals.
- In a download, a ' comes before a reference or a description that has a digit (unless it's a plain short number), and before any other text that a spreadsheet would run or change, even after a comma inside a cell. A number that's too long for a spreadsheet to hold gets one too. The JSON lists have the exact text.
- An engagement's lead never changes and can't leave. If the lead is disabled, the team carries on as it is.
- The admin sees only the engagements whose team they're on.
- An invitation's code works once, within a week, and inviting the same name again replaces it. Whoever holds it, including the admin, could use it first, so a lead should add someone once they say that they're in.
- A session lasts 30 days. An auditor can have 20, and signing in again ends the one that was used longest ago.
- There's no password reset, and a disabled account stays disabled. Invite the person under a new name.
- Auditors' names that differ only in case, or in how an accent is typed, are one name. It's shown as it was first invited.
