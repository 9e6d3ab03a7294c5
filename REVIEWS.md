# Reviews

## 2027-01-07, at 4da7190
One bug, which is slowness. No wrong answer, lost data or panic was seen.

### Bug: a new ledger takes minutes to list, in a database that has earlier ones
**Input,** on Postgres 15 with its default settings and autovacuum on, with every entry sent through the API:
1. Load earlier engagements with about 8.6 million entries in all (ten of 600,000 or 1,000,000 each, and some small ones). Wait for autovacuum to analyze `entry`, or run `analyze entry`.
2. Create an engagement with interval 10,000 and start 1, and send it 700,000 entries of 1,000 cents, in batches of 1,000.
3. Read `GET …/entries?limit=1000`, and follow `next` to the end.

**Right answer:** the 700 pages in about 5 s. A page shouldn't cost more because many entries follow it. The same server read an earlier ledger of 600,000 in 3.8 s. Engagements are never deleted, so a database grows into this state.

**What it did:** took 231 s. The first page took 0.6 s, even with `limit=1`. The time grows with the square of the ledger: 150,000 new entries, after 2.5 million earlier ones, took 10 s. It was still slow minutes later, and only a manual `analyze entry` ended it.

The selection's list and the download slow down too:

| Request | As found | After `analyze entry` |
|-|-|-|
| All of `…/entries`, 700,000 entries | 231 s | 4.7 s |
| All of `…/selection`, 70,000 selected | 3.0 s | 0.5 s |
| `…/selection.csv`, 70,000 selected | 6.5 s | 1.5 s |
| `…/selection.csv`, the ledger of 150,000, all selected | 17 s | still 13 s, though its JSON list then took 3.4 s |

### For the owner to decide
README.md or NOTES.md names each of these gaps, so none is counted as a bug. Each was tried.
- **A threshold can make a wholly false ledger acceptable.** Take interval 100,000, start 1 and 20,000 entries of 500, with all 100 selected entries audited at 0. At 95% with 300,000 tolerable, the upper limit is the whole 10,000,000. With `trivial_cents=500` it's 300,000, and `is_acceptable` is true. That's what the ticket asks, and only `trivial_count` hints at it. Should a threshold be limited, or should the reply also give the limit without it?
- **A conclusion is never final.** After the closing, any teammate can correct another's finding. One such correction turned an unacceptable ledger into an acceptable one. The revisions are kept, but an evaluation doesn't say which it used. Should the lead be able to freeze the findings?
- **Whoever orders the entries can keep one out of the sample,** since the team sees the start. With interval 1,000 and a drawn start of 486, an entry of 999 was missed by sending one of 486 first. That matters if the audited client's staff ever send the ledger.
- **An admin can use an invitation's code first.** The real person then gets 403 `bad_code`, but the lead can still add the name, and the admin reads the engagement.
- **Disabling a team's only member puts its engagement out of reach for good,** with no warning. There's no password reset, so forgetting a password does the same.
- **Whoever can write to the database can join any team,** with one `insert` into `st_seat`.

### What else was tried
- 3,565 evaluations of 400 random ledgers, with corrections, against a separate model in exact arithmetic. They had intervals from 1 to 2^63 − 1, amounts next to the interval, and thresholds and tolerable amounts at their edges. All agreed, as did every entry's points.
- 30,000 entries in overlapping batches, each sent twice, by 24 callers through two servers. One server was killed and restarted, the database's connections were cut, and the lead was handed back and forth. Each entry was counted once, and kept the place that it was given.
- 40 evaluations of 150,000 findings at once, eight creations at once under one `Idempotency-Key`, and keys that were reused.
- Odd numbers, repeated and misspelled JSON fields, odd queries and page tokens, 49 odd texts through the lists and the download, and 31 odd auditors' names.
- An outsider, an admin and a stranger, on an engagement that exists and one that doesn't, and a removed teammate. The two 404s took about as long.
- By hand in SQL: truncating, deleting a finding, and reopening or adding to a closed ledger. Each was refused.

## 2027-01-07, second review, at de55210
One more bug, which is slowness that ends in refused batches. No wrong answer, lost data or panic was seen. The code hasn't changed since the first review, so its bug is still open.

### Bug: a new ledger takes minutes to send, and batches get 503, in a database that has earlier ones
The first review timed reading a new ledger. This is writing one, and it needs a far smaller database.

**Input,** on Postgres 15 with autovacuum on, and with no SQL by hand:
1. In an empty database, create four engagements with interval 10,000 and start 1. Send each 400,000 entries of 1,000 cents, named INV-0, INV-1 and so on, in batches of 1,000.
2. Wait two minutes, in which autovacuum analyzes `entry`.
3. Create a fifth like them, and send it 150,000 entries in the same way, one batch at a time.
4. Send it one more batch, and then eight at once, as a team would.

**Right answer:** about 0.3 s a batch, however many came before, as in step 1. So step 3 takes under a minute, and all of step 4 is accepted within 3 s. Streaming a large ledger from several senders is the job that SPEC.md describes.

**What it did:** each batch was slower than the last, so step 3 took 605 s. In step 4, five of the eight waited 30 s and got 503 "it can't be done now". Those saved nothing, and the totals stayed right.

| Request | As found | After a manual `analyze entry` |
|-|-|-|
| The first batch | 0.35 s | |
| A batch after 50,000 entries | 2.3 s | |
| A batch after 150,000 | 7.3 s | 0.36 s |
| Eight batches at once | three accepted, five 503 | all accepted in 2.5 s |

It was about five times worse in another database of 1.6 million entries, all selected and with findings, which had also been analyzed by hand. There a new ledger's first 36,000 entries took 205 s, and a batch took up to 11.6 s. It didn't show with 100,000 earlier entries or fewer, or in recording findings or evaluating.

### For the owner to decide
None of these is counted as a bug. Each was tried.
- **A disabled auditor can be added to a team, and is listed like anyone else.** The lead gets 204. So a lead can follow README.md's advice to have a second person, and still be the only one who can get in. Should that get 409 `is_disabled`, as a handover does, or should the list say who is disabled?
- **Whoever can write to the database can give a seat to someone who hasn't joined,** by changing an existing seat's `who`, though adding such a seat is refused. Whoever then joined under that name read the engagement. Renaming the auditor who set a plan isn't refused either.
- **A hugely understated ledger is acceptable,** as README.md warns. One of 10,000 cents had `understated_cents` of 9,999,999,000, and `is_acceptable` true.
- **A session that's in use can be the one that a 21st sign-in ends,** though NOTES.md says it's the one used longest ago. That happened when all 21 were seconds apart, and not after 75 s of use. It could stop a sender whose team's jobs all sign in under one name.

### What else was tried
- Starting five servers at once on an empty database, killing one at 20 moments of its first start, and restoring a `pg_dump`.
- Upgrading from 2678e68 while that build was taking entries. Each was counted once, and the old build couldn't add to a closed ledger.
- Nine other database settings, such as its time zone, date style, client encoding and default isolation. Only the C collation was tried.
- 200 senders on one engagement while a bystander read another, a server frozen with the lock held, and a lead retrying the closing while the team sent.
- Disabling an auditor during an upload and while their batch waited, and cutting off a download over HTTP/1.0 and 1.1.
- Races to invite, to join and to change a password, odd passwords, and a stranger guessing one.
- `Idempotency-Key` on team changes, and replayed after a handover or a removal.
- Empty batches and ledgers, paging through 450 engagements, and full pages of the longest text with 60 revisions of each finding. The log held no password, token or reference.
