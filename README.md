# Dollar Unit Audit Sampling

An HTTP service that draws a monetary-unit sample from a ledger as its entries arrive. A lead auditor sets an engagement's interval and random start, the team streams entries in through any number of servers that share one Postgres database, and the selection is downloaded for fieldwork. The lead then closes the ledger, the team records its findings, and the service says how far the ledger may be overstated. NOTES.md has the rules.

## Running it
It needs Postgres 14 or later. `stet build` writes the program to tmp/main. Start it with these settings:

| Setting | |
|-|-|
| `DATABASE_URL` | The database, whose tables it creates. Give every copy the same one. |
| `ADMIN_NAME`, `ADMIN_PASSWORD` | An admin, who invites the auditors. The account is created if the name is new. |
| `ADMIN_RANK` | The rank that this admin is created with, from 1 to 1,000, and 1 if it's unset or empty. It never changes an existing account. |
| `HOST`, `PORT`, `HOSTS` | Where it listens (127.0.0.1 and 8080 by default), and the host names that it answers to. |

With `ADMIN_NAME=admin` and `ADMIN_PASSWORD='a long admin password'`:

```sh
api=http://127.0.0.1:8080
field() { python3 -c "import json, sys; print(json.load(sys.stdin)['$1'])"; }

# The admin invites Ann, who chooses a password and signs in.
admin=$(curl -s $api/login --json '{"name": "admin", "password": "a long admin password"}' | field token)
code=$(curl -s $api/auditors --oauth2-bearer "$admin" --json '{"name": "ann"}' | field code)
curl -s $api/join --json '{"code": "'"$code"'", "password": "only ann knows this"}'
ann=$(curl -s $api/login --json '{"name": "ann", "password": "only ann knows this"}' | field token)

# She samples every $1,000, starting at $300.
id=$(curl -s $api/engagements --oauth2-bearer "$ann" \
  --json '{"name": "Payables", "interval_cents": 100000, "start_cents": 30000}' | field id)
curl -s $api/engagements/$id/entries --oauth2-bearer "$ann" --json '{"entries": [
  {"reference": "INV-1", "amount_cents": 12000},
  {"reference": "INV-2", "amount_cents": 250000, "description": "Rent"}]}'
curl -s $api/engagements/$id/selection.csv --oauth2-bearer "$ann"
```

The download has one row, for INV-2, which holds the points 30000, 130000 and 230000. The ' keeps a spreadsheet from taking a reference or a description for a number or a date.

```csv
position,reference,description,amount_cents,cents_before,points,first_point,last_point,interval_cents
"2","'INV-2","Rent","250000","12000","3","30000","230000","100000"
```

Ann closes the ledger at the books' total, finds that the rent should have been $2,400, and asks whether the ledger is overstated by no more than $250, at 95% confidence:

```sh
curl -s $api/engagements/$id/close --oauth2-bearer "$ann" --json '{"control_total_cents": 262000}'
curl -s $api/engagements/$id/findings --oauth2-bearer "$ann" --json '{"findings": [
  {"position": 2, "audited_cents": 240000, "note": "Billed above the lease"}]}'
curl -s "$api/engagements/$id/evaluation?confidence=95&tolerable_cents=25000" --oauth2-bearer "$ann"
```

```json
{"found_cents":10000,"projected_cents":10000,"upper_limit_cents":22000,"understated_cents":0,"trivial_count":0,"is_acceptable":true}
```

She concludes that it's overstated by at most $220, which is acceptable. That's the $100 that she found, and all $120 of INV-1, which nobody examined. In a larger ledger, sampling risk would set the limit instead, at $3,100.

## Routes
Bodies are JSON. Send the token from `/login` as a bearer token.

| Route | Who | What it does |
|-|-|-|
| `POST /auditors` | An admin | Takes a `name`, and returns a `code` to hand over. |
| `POST /auditors/:name/disable` | An admin | Shuts out an auditor, or an admin of lower rank. |
| `POST /join` | Anyone | Takes that `code` and a new `password`. |
| `POST /login` | Anyone | Takes a `name` and a `password`, and returns a `token`. |
| `POST /logout` | An auditor | Ends the session. |
| `POST /password` | An auditor | Takes `password` and `new_password`, and returns a new `token`. |
| `POST /engagements` | An auditor, who becomes its lead | Takes `name`, `interval_cents` and `start_cents`. Leave the start out to have it drawn. Send an `Idempotency-Key` header to make a retry safe. |
| `GET /engagements` | An auditor | Lists their engagements. |
| `GET /engagements/:id` | The team | Shows the plan, who set it and when, the running totals, and `closed_by` and `closed_at`, which are null while it's open. |
| `GET …/team` | The team | Lists the team, each with their `name`, `role` and `is_disabled`. |
| `PUT …/team/:name`, `DELETE …/team/:name` | The lead | Adds an auditor who has joined and isn't disabled, or removes a teammate. |
| `PUT …/lead` | The lead, or any teammate while the lead is disabled | Takes the `name` of a teammate, who becomes the lead. It's safe to send again. |
| `POST …/entries` | The team | Takes up to 1,000 `entries`, each with a `reference`, `amount_cents` and an optional `description`. Returns each one's `place`. It's always safe to send again. |
| `GET …/entries`, `GET …/selection` | The team | Lists all entries, or the selected ones, in the order they were placed. Each has its latest `finding`, or null. |
| `GET …/selection.csv` | The team | Downloads the selection. |
| `POST …/close` | The lead | Takes the books' `control_total_cents`, which has to be the running total. No new entry is taken after that. It's final, and safe to send again. |
| `POST …/findings` | The team | Takes up to 1,000 `findings`, each with a selected entry's `position`, its `audited_cents`, an optional `note`, and a `revision`. That's 1 if it's left out, and each correction takes the next. It's always safe to send again. |
| `GET …/findings` | The team | Lists every revision, by position and then revision, with `recorded_by` and `recorded_at`. |
| `GET …/evaluation` | The team | Needs `?confidence=`, a whole percent from 50 to 99, and `tolerable_cents`, and takes an optional `trivial_cents`. Evaluates a closed ledger, once every selected entry has a finding. |
| `GET /healthz` | Anyone | Says that the server is up. |

A place covers the cents from `cents_before` + 1 to `cents_before` + `amount_cents`. Its `points` are an interval apart, from `first_point` to `last_point`. Lists of engagements, entries and findings come in pages: pass a page's `next` as `?after=`, and optionally a `limit`.

### Sessions
**Have senders that work under one name share one token,** instead of each signing in. An auditor can have 20 sessions, and a 21st sign-in ends the one whose use was noted longest ago. Use is noted at sign-in, and then by a request at most once a minute, so it can be up to a minute behind.

A session that's in use can therefore be the one that ends, if the others signed in or were used within a minute of its last request. It outlasts an idle one once it has been used 61 s or more after that one was last used or signed in.

## The evaluation
An entry's overstatement is its amount less its latest audited amount, if that's positive. It's trivial if it's at most `trivial_cents`, a whole number of 0 or more that's 0 if it's left out, and applies to that request alone. A trivial overstatement is found, but isn't projected, even in a large entry.

Any other overstatement counts in full. An entry of at least the interval is large, and its overstatement counts once. Each of the rest has a projection, which is overstatement × interval ÷ amount, rounded up to a cent. Those are p1, p2 and so on, largest first, and there may be up to 1,000.

F(k) is the smallest multiple of 0.01 that, as a Poisson mean, makes k or fewer no likelier than (100 − confidence)%. At 95, F(0), F(1) and F(2) are 3.00, 4.75 and 6.30.

| Field | |
|-|-|
| `found_cents` | The sum of all overstatements, including trivial ones. |
| `projected_cents` | The large entries' overstatements that aren't trivial, plus the projections. |
| `upper_limit_cents` | The large entries' overstatements that aren't trivial, plus F(0) × interval, plus (F(k) − F(k−1)) × pk for each k, with the sum rounded up to a cent. |
| `understated_cents` | The sum of the amounts by which findings exceed their entries. |
| `trivial_count` | How many entries have a trivial overstatement. |
| `is_acceptable` | Whether the upper limit is at most `tolerable_cents`. |

Only unselected entries can hide more, so the projected figure and the upper limit are capped at `found_cents` plus those entries' amounts. Passing over trivial overstatements never takes the projected figure below `found_cents`, or the upper limit below what the projected figure would be with no threshold, cap included. If it would, the figure is raised to that, however many are trivial, and `is_acceptable` goes by the raised limit.

**The upper limit still allows nothing for sampling risk in trivial overstatements.** It covers what they project to, but the ledger may hold more of them than the sample suggests. So with a threshold, the limit may not have the confidence that was asked for. If many are trivial, evaluate without one too.

**Understatement isn't projected,** and offsets nothing. An entry that's too small is less likely to be selected, and one that's missing never is, so an acceptable result says nothing about how far the ledger is understated.

## When someone leaves
**Have a second person on every team,** and check in its list that they aren't disabled. An engagement whose whole team is disabled stays out of reach, even for an admin.

A lead who's leaving hands over with `PUT …/lead`. If they've already gone, or have forgotten their password, an admin disables them, and any teammate then names the new lead.

To shut out an admin:
1. Start a server with an `ADMIN_NAME` that has never been used or invited, a new `ADMIN_PASSWORD`, and an `ADMIN_RANK` above theirs, such as 2. Leave room above it, since an admin of rank 1,000 can never be disabled.
2. Sign in as the new admin, and send `POST /auditors/:name/disable` with the old one's name.
3. Invite again anyone who hasn't joined yet, which replaces the codes that the old admin has seen.

## What's proved, and what's tested
### Proved
**For each entry as it arrives,** given the engagement's plan and totals and any entry that already has its reference (src/sampling.stet and src/ledger.stet):
- A new entry whose amount is at least the interval is selected.
- It holds exactly as many points as there are numbers start + k·interval in its stretch, and is selected just when it holds one. Its first and last points are the right ones.
- It begins at the cent after the running total, which then grows by exactly its amount.
- A new entry is refused only if the ledger is closed or the total would overflow. One that's sent again is refused only if its amount or description differs.
- Its place depends only on the plan, the totals before it and its amount.
- An entry that already has a place is neither changed nor counted again, and no batch is placed that has a reference twice.
- The rows that are handed back to be saved have that place and those totals, with the amount and description that were sent.

**For a closing by the lead** (src/ledger.stet): it's accepted just when its figure is the running total. The first records who closed the ledger, and a repeat or a refusal changes nothing.

**For a whole ledger,** after any arrivals and closings in any order, including repeats and refusals (src/whole_ledger.stet): the totals are the sums of the entries, no two entries share a position or a cent, each holds its points, and every entry that was accepted still has the place that it was given. If a closing was accepted, the ledger is still closed, and its total is that control total. This runs the real placing and closing code on entries in memory, one at a time and not in batches.

**For a new engagement** (src/engagements.stet): a start that's given is kept, if it's within the interval. One that's left out is drawn once, and every start from 1 to the interval is as likely, if Stet's random numbers are fair. The row that's handed over to be saved has that plan, who set it and whether it was drawn.

**For an evaluation's arithmetic,** given the interval, the total, `trivial_cents`, `tolerable_cents`, and each selected entry's amount and audited amount (src/projection.stet and src/whole_sample.stet):
- Each figure is exactly what's defined above, for the factors that it's given. That those are the right F(k) is only tested.
- The arithmetic refuses just when there are over 1,000 projections, or the understatements pass 2^63 − 1.
- Found ≤ projected ≤ upper limit.
- The upper limit is never below what's projected with no threshold, however many overstatements are trivial. If every selected entry is worthless, it's at least an interval for each, or else the whole total.
- Lowering any audited amounts never lowers the upper limit, though it may lead to a refusal for too many projections. So raising them never raises it.
- With a `trivial_cents` of 0, nothing is trivial, so every overstatement counts in full.
- Raising `trivial_cents` never raises the upper limit, and never changes `found_cents` or `understated_cents`.

These proofs stop at the database, and at the request and the reply. They don't cover locking, loading or saving rows, any SQL, or reading and writing JSON and CSV.

### Checked as it runs
The database refuses a commit, from this service or any other program, that would:
- save an entry with the wrong points, first or last point, or `selected`
- leave a gap or an overlap, or use a reference or a position twice
- leave totals that aren't the sums of the entries
- change or delete an entry, delete an engagement, or change a plan or the record of who set it
- reopen a closed ledger, add to it, or change the record of who closed it and when
- change or delete a finding, save one for an entry that isn't selected, or repeat or skip a revision
- save a start that's outside the interval
- add a seat for someone who hasn't joined
- give a team a second lead, or take away its only one

These checks don't cover accounts or who is chosen for a team, so a program that can write to the database can join a team, or rename the auditor who set a plan. The tables' owner can turn the checks off. Entries from before the checks on points and totals were added aren't checked again one by one, but the upgrade stops if an engagement's count of entries, cents or points disagrees with its last entry.

A download or an evaluation counts its rows, and fails if they aren't as many as the engagement's `selected_count`.

### Only tested
- Locking, loading and saving, and so that valid entries get in across servers, crashes and retries, that a batch stays together, and that a refused batch saves nothing. That's tested with simulated faults, and with three real servers of which one is killed.
- That only the lead closes a ledger, that a closing and a batch take turns, and that of two rival corrections one is accepted and the other gets 409. The races are tested in simulation and across real servers.
- Which findings are accepted, repeated or refused.
- That an evaluation waits for the closing and for every finding, and reads each selected entry's latest one, all at one moment.
- That the proved arithmetic is handed each of those findings once, with the engagement's interval and total and the values in the request.
- That `trivial_cents` is 0 if it's left out, and which values get 400.
- The factors. All 50,050 are compared with those that slow/factors.py works out to 50 digits.
- That the database's checks refuse what's listed above.
- That only a team can see an engagement or add to it, and that no reply tells an outsider that it exists. How long a reply takes isn't tested.
- Who may add a teammate or name a new lead, that a disabled auditor is refused as either and is marked in the list, and that handovers take turns. That's tested against a model, with simulated races and faults, and across real servers.
- Which seats an upgrade drops.
- That the time to send or read a ledger doesn't depend on what came before it. test/rows_read.py counts the rows that Postgres reads after eight histories, and slow/new_ledgers.py times ledgers after millions of earlier entries. Both need psql, and have only been run on Postgres 15.
- Signing in, which session a 21st sign-in ends, invitations, admins' ranks, the limits on text, and comparing references exactly.
- What the lists and the download show, that a download is the selection as it was when it began, and that it outlasts a handover but is cut off when its auditor loses access.
