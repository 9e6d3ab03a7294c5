# Notes

## Open questions
- **What should happen to a credit?** SPEC.md gives no stretch to a negative amount, and adding one to the running total would make stretches overlap. So it's refused, and credits have to be sampled by their size, in an engagement of their own. An entry of zero gets a place, and is never selected.
- **Who is "the team"?** Whoever creates an engagement is its lead, and chooses its team. No other auditor can see it.
- **Who picks the random start?** The lead may give one. If they don't, the service draws it. Either way it's from 1 to the interval, since a later start could miss a large first entry.
- **What makes two entries the same one?** Each has a reference from the ledger, which is unique in its engagement. So the lines of one journal each need their own.

## Rules that must always hold
1. An entry whose amount is at least the interval is always selected.
2. An entry that covers cents c+1 to c+a holds exactly the sampling points start + k·interval in that range, and is selected if it holds any.
3. No entry is counted twice or skipped: each begins at the cent after the last one ended, and the running total is the exact sum of the amounts.
4. The selection depends only on the order in which entries were assigned, never on which server received them.
5. Nobody can change the interval, the start, the record of who set them, or an entry that has its place.
6. Only an engagement's team can see it or add to it.
