# Dollar Unit Audit Sampling

This is an HTTP service for auditors whose ledger is too long to check entry by entry. It chooses a sample of the entries for them to examine, and then works out from their findings how far the whole ledger may be overstated. Any number of servers can share its Postgres database, so a team can send one ledger from several places at once.

## How it works
The service draws a **monetary-unit sample**, which chooses cents instead of entries, so that a larger amount is more likely to be examined. It lays the entries end to end as they arrive, and each covers its own stretch of the running total.

Two numbers, together called the plan, say which cents are chosen. The **interval** is the distance from one chosen cent to the next. The **start** is the first of them, from 1 to the interval, and it should be random. The chosen cents are called **sampling points**, and an entry is **selected** if its stretch holds one. An entry of at least the interval always does.

For example, with an interval of 100 and a start of 30, the points are 30, 130, 230 and so on. Entries of 40, 5 and 100 cents cover the cents 1 to 40, 41 to 45, and 46 to 145. So the first and the third are selected.

The audit of one ledger is called an **engagement**, and it has five steps:
1. An auditor creates the engagement with its plan, becomes its **lead**, and chooses its team.
2. The team sends the ledger's entries, and downloads the selected ones to examine.
3. The lead **closes** the ledger, once its total agrees with the books.
4. The team records a **finding** for each selected entry, which says what it's really worth.
5. The service **evaluates** the findings, and gives an upper limit for the overstatement.

## A first audit
You need Stet, Postgres 14 or later, Python 3, and curl 7.82 or later. Run these commands in one shell, from the top of this project.

First build the program and start the server. The script kit/bin/with-database runs a Postgres for it, with a new database in the folder that `DATA` names, unless you've set `DATABASE_URL`.

```sh
stet build
DATA=$(mktemp -d) ADMIN_NAME=admin ADMIN_PASSWORD='a long admin password' \
  kit/bin/with-database tmp/main &
server=$!

# Wait until it answers.
api=http://127.0.0.1:8080
curl -s --retry 60 --retry-delay 1 --retry-connrefused $api/healthz
```

The admin invites Ann, who chooses a password and signs in.

```sh
field() { python3 -c "import json, sys; print(json.load(sys.stdin)['$1'])"; }
admin=$(curl -s $api/login --json '{"name": "admin", "password": "a long admin password"}' | field token)
code=$(curl -s $api/auditors --oauth2-bearer "$admin" --json '{"name": "ann"}' | field code)
curl -s $api/join --json '{"code": "'"$code"'", "password": "only ann knows this"}'
ann=$(curl -s $api/login --json '{"name": "ann", "password": "only ann knows this"}' | field token)
```

She creates an engagement with an interval of $1,000 and a start of $300, sends two entries, and downloads the selection. In a real audit she would leave the start out, and the service would draw one.

```sh
id=$(curl -s $api/engagements --oauth2-bearer "$ann" \
  --json '{"name": "Payables", "interval_cents": 100000, "start_cents": 30000}' | field id)
curl -s $api/engagements/$id/entries --oauth2-bearer "$ann" --json '{"entries": [
  {"reference": "INV-1", "amount_cents": 12000},
  {"reference": "INV-2", "amount_cents": 250000, "description": "Rent"}]}'
curl -s $api/engagements/$id/selection.csv --oauth2-bearer "$ann"
```

The download has one row, for INV-2, which holds the points 30000, 130000 and 230000. The ' keeps a spreadsheet from taking a reference or a description for a number or a date.

```csv
position,reference,description,amount_cents,cents_before,points,first_point,last_point,interval_cents
"2","'INV-2","Rent","250000","12000","3","30000","230000","100000"
```

Ann closes the ledger at the books' total, finds that the rent should have been $2,400, and asks whether the ledger is overstated by no more than $250, at 95% confidence:

```sh
curl -s $api/engagements/$id/close --oauth2-bearer "$ann" --json '{"control_total_cents": 262000}'
curl -s $api/engagements/$id/findings --oauth2-bearer "$ann" --json '{"findings": [
  {"position": 2, "audited_cents": 240000, "note": "Billed above the lease"}]}'
curl -s "$api/engagements/$id/evaluation?confidence=95&tolerable_cents=25000" --oauth2-bearer "$ann"
```

```json
{"found_cents":10000,"projected_cents":10000,"upper_limit_cents":22000,"understated_cents":0,"trivial_count":0,"is_acceptable":true}
```

She concludes that it's overstated by at most $220, which is acceptable. That's the $100 that she found, and all $120 of INV-1, which nobody examined. A larger ledger would have far more that nobody examined, and the same finding would give a limit of $3,100.

Stop the server when you're done.

```sh
kill $server
```

## Settings
To use a database of your own, run `tmp/main` directly. It reads these settings from its environment.

| Setting | What it means |
|-|-|
| `DATABASE_URL` | This is the address of the database, in which the server creates its tables. Give every server the same one. |
| `ADMIN_NAME`, `ADMIN_PASSWORD` | These are for an admin, who invites the auditors. The account is created if the name is new. |
| `ADMIN_RANK` | This is the rank that the admin is created with, from 1 to 1,000. It's 1 if it's unset or empty, and it never changes an existing account. |
| `HOST`, `PORT` | The server listens here, which is 127.0.0.1 and 8080 by default. |
| `HOSTS` | This lists the host names that the server answers to. |

## Routes
Bodies are JSON. Send the token from `/login` as a bearer token. In the table, `…` stands for `/engagements/:id`. NOTES.md has the finer rules, including why a request may be refused.

| Route | Who | What it does |
|-|-|-|
| `POST /auditors` | An admin | Takes a `name`, and returns a `code` to hand over. |
| `POST /auditors/:name/disable` | An admin | Shuts out an auditor, or an admin of lower rank. |
| `POST /join` | Anyone | Takes that `code` and a new `password`. |
| `POST /login` | Anyone | Takes a `name` and a `password`, and returns a `token`. |
| `POST /logout` | An auditor | Ends the session. |
| `POST /password` | An auditor | Takes `password` and `new_password`, and returns a new `token`. |
| `POST /engagements` | An auditor, who becomes its lead | Takes `name`, `interval_cents` and `start_cents`. Leave the start out to have it drawn. Send an `Idempotency-Key` header to make a retry safe. |
| `GET /engagements` | An auditor | Lists their engagements. |
| `GET /engagements/:id` | The team | Shows the plan, who set it and when, the running totals, and `closed_by` and `closed_at`, which are null while it's open. |
| `GET …/team` | The team | Lists the team, each with their `name`, `role` and `is_disabled`. |
| `PUT …/team/:name`, `DELETE …/team/:name` | The lead | Adds an auditor who has joined and isn't disabled, or removes a teammate. |
| `PUT …/lead` | The lead, or any teammate while the lead is disabled | Takes the `name` of a teammate, who becomes the lead. It's safe to send again. |
| `POST …/entries` | The team | Takes up to 1,000 `entries`, each with a `reference`, `amount_cents` and an optional `description`. Returns each one's `place`. It's always safe to send again. |
| `GET …/entries`, `GET …/selection` | The team | Lists all entries, or the selected ones, in the order they were placed. Each has its latest `finding`, or null. |
| `GET …/selection.csv` | The team | Downloads the selection. |
| `POST …/close` | The lead | Takes the books' `control_total_cents`, which has to be the running total. No new entry is taken after that. It's final, and safe to send again. |
| `POST …/findings` | The team | Takes up to 1,000 `findings`, each with a selected entry's `position`, its `audited_cents`, an optional `note`, and a `revision`. That's 1 if it's left out, and each correction takes the next. It's always safe to send again. |
| `GET …/findings` | The team | Lists every revision, by position and then revision, with `recorded_by` and `recorded_at`. |
| `GET …/evaluation` | The team | Needs `?confidence=`, a whole percent from 50 to 99, and `tolerable_cents`, and takes an optional `trivial_cents`. Evaluates a closed ledger, once every selected entry has a finding. |
| `GET /healthz` | Anyone | Says that the server is up. |

An entry's place gives its `position` in the ledger, from 1, and its stretch, which is the cents from `cents_before` + 1 to `cents_before` + `amount_cents`. Its `points` are an interval apart, from `first_point` to `last_point`.

### Limits
- A batch has up to 1,000 entries or findings, and a longer one gets 400.
- A batch's body has up to 8,000,000 bytes, and any other body up to 65,536. A longer one gets 413.
- Lists come in pages, apart from the team's. Pass a page's `next` as `?after=` to get the next one. A page has up to 1,000 entries or findings, or up to 100 engagements. You can ask for fewer with `limit`, and a `limit` of 0, or one above that size, gets 400.
- A reference has 1 to 200 bytes, and a description or a note has up to 1,000. An engagement's name has 1 to 200 characters.
- A running total can reach 2^63 − 1 cents, and a batch that would pass that gets 409 `total_too_large`. Amounts are JSON numbers, so a JavaScript client needs a BigInt parser past 2^53.

### Sessions
**Have senders that work under one name share one token,** instead of each signing in. A session lasts 30 days from its sign-in, however much it's used. An auditor can have 20 sessions, and a 21st sign-in ends the one whose use was noted longest ago. Use is noted at sign-in, and then by a request at most once a minute, so it can be up to a minute behind.

A session that's in use can therefore be the one that ends, if the others signed in or were used within a minute of its last request. It outlasts an idle one once it has been used 61 s or more after that one was last used or signed in.

## The evaluation
An entry's **overstatement** is its amount less its latest audited amount, if that's positive. It's **trivial** if it's at most the **threshold**, which is `trivial_cents`. That's a whole number of 0 or more, which is 0 if it's left out, and applies to that request alone. A trivial overstatement is found, but doesn't count toward the projected figure or the upper limit, except through the cap and the floors below.

Every other overstatement counts. An entry of at least the interval is **large**, and its overstatement counts as it is. A smaller entry stands for a whole interval of the ledger, so its overstatement counts as its **projection**, which is overstatement × interval ÷ amount, rounded up to a cent. The projections are called p1, p2 and so on, largest first, and there may be up to 1,000.

The upper limit also allows for **sampling risk**, which is the chance that the sample looks better than the ledger is. It does that with factors that depend on the `confidence`. The factor F(k) is the smallest multiple of 0.01 that, as a Poisson mean, makes k or fewer no likelier than (100 − confidence)%. At 95, F(0), F(1) and F(2) are 3.00, 4.75 and 6.30.

- `found_cents` is the sum of all overstatements, including trivial ones.
- `projected_cents` is the large entries' overstatements that aren't trivial, plus the projections.
- `upper_limit_cents` is the large entries' overstatements that aren't trivial, plus F(0) × interval, plus (F(k) − F(k−1)) × pk for each k, with the sum rounded up to a cent.
- `understated_cents` is the sum of the amounts by which findings exceed their entries.
- `trivial_count` is how many entries have a trivial overstatement.
- `is_acceptable` says whether the upper limit, after the cap and the floor below, is at most `tolerable_cents`.

Only unexamined entries, which are the unselected ones, can hide more than was found. So the projected figure and the upper limit share a **cap**, which is `found_cents` plus those entries' amounts.

Each of the two is then raised to its **floor**, if it's below it. The projected figure's floor is `found_cents`. The upper limit's floor is what the projected figure would be with no threshold, cap included, however many overstatements are trivial. The floors only make a difference if an overstatement is trivial.

**The upper limit allows nothing for sampling risk in trivial overstatements.** It covers what they project to, but the ledger may hold more of them than the sample suggests. So with a threshold, the limit may not have the confidence that was asked for. If many are trivial, evaluate without one too.

**Understatement isn't projected,** and offsets nothing. An entry that's too small is less likely to be selected, and one that's missing never is, so an acceptable result says nothing about how far the ledger is understated.

## When someone leaves
**Have a second person on every team,** and check in its list that they aren't disabled. An engagement whose whole team is disabled stays out of reach, even for an admin.

A lead who's leaving hands over with `PUT …/lead`. If they've already gone, or have forgotten their password, an admin disables them, and any teammate then names the new lead.

To shut out an admin:
1. Start a server with an `ADMIN_NAME` that has never been used or invited, a new `ADMIN_PASSWORD`, and an `ADMIN_RANK` above theirs, such as 2. Leave room above it, since an admin of rank 1,000 can never be disabled.
2. Sign in as the new admin, and send `POST /auditors/:name/disable` with the old one's name.
3. Invite again anyone who hasn't joined yet, which replaces the codes that the old admin has seen.

## What's proved, and what's tested
What's proved holds for every input, and `stet prove --thorough` checks it. What's only tested was tried on chosen and generated inputs, which `stet test --thorough --scripts` does again. AGENTS.md says where to find the code and the tests.

### Proved
**These hold for each entry as it arrives,** given the engagement's plan and totals and any entry that already has its reference (src/sampling.stet and src/ledger.stet):
- A new entry whose amount is at least the interval is selected.
- It holds exactly as many points as there are numbers start + k·interval in its stretch, and is selected just when it holds one. Its first and last points are the right ones.
- It begins at the cent after the running total, which then grows by exactly its amount.
- A new entry is refused only if the ledger is closed or the total would overflow. One that's sent again is refused only if its amount or description differs.
- Its place depends only on the plan, the totals before it and its amount.
- An entry that already has a place is neither changed nor counted again, and no batch is placed that has a reference twice.
- The rows that are handed back to be saved have that place and those totals, with the amount and description that were sent.

**A closing by the lead** is accepted just when its figure is the running total (src/ledger.stet). The first records who closed the ledger, and a repeat or a refusal changes nothing.

**A whole ledger stays sound** after any arrivals and closings in any order, including repeats and refusals (src/whole_ledger.stet). Its totals are the sums of the entries, no two entries share a position or a cent, each holds its points, and every entry that was accepted still has the place that it was given. If a closing was accepted, the ledger is still closed, and its total is that control total. This runs the real placing and closing code on entries in memory, one at a time and not in batches.

**A new engagement** keeps a start that's given, if it's within the interval (src/engagements.stet). One that's left out is drawn once, and every start from 1 to the interval is as likely, if Stet's random numbers are fair. The row that's handed over to be saved has that plan, who set it and whether it was drawn.

**These hold for an evaluation's arithmetic,** given the interval, the total, `trivial_cents`, `tolerable_cents`, and each selected entry's amount and audited amount (src/projection.stet and src/whole_sample.stet):
- Each figure is exactly what's defined above, for the factors that it's given. That those are the right F(k) is only tested.
- The arithmetic refuses just when there are over 1,000 projections, or the understatements pass 2^63 − 1.
- What's found is never more than what's projected, and that's never more than the upper limit.
- If no overstatement is trivial, the floors change nothing.
- The upper limit is never below what's projected with no threshold, however many overstatements are trivial. If every selected entry is worthless, it's at least an interval for each, or else the whole total.
- Lowering any audited amounts never lowers the upper limit, though it may lead to a refusal for too many projections. So raising them never raises it.
- With a `trivial_cents` of 0, nothing is trivial, so every overstatement counts.
- Raising `trivial_cents` never raises the upper limit, and never changes `found_cents` or `understated_cents`.

These proofs stop at the database, and at the request and the reply. They don't cover locking, loading or saving rows, any SQL, or reading and writing JSON and CSV.

### Checked as it runs
The database refuses a commit, from this service or any other program, that would:
- save an entry with the wrong points, first or last point, or `selected`
- leave a gap or an overlap, or use a reference or a position twice
- leave totals that aren't the sums of the entries
- change or delete an entry, delete an engagement, or change a plan or the record of who set it
- reopen a closed ledger, add to it, or change the record of who closed it and when
- change or delete a finding, save one for an entry that isn't selected, or repeat or skip a revision
- save a start that's outside the interval
- add a seat for someone who hasn't joined
- give a team a second lead, or take away its only one

These checks don't cover accounts or who is chosen for a team, so a program that can write to the database can join a team, or rename the auditor who set a plan. The tables' owner can turn the checks off. Entries from before the checks on points and totals were added aren't checked again one by one, but the upgrade stops if an engagement's count of entries, cents or points disagrees with its last entry.

A download or an evaluation counts its rows, and fails if they aren't as many as the engagement's `selected_count`.

### Only tested
- Valid entries get in across servers, crashes and retries, a batch stays together, and a refused batch saves nothing. These depend on locking, loading and saving, which are tested with simulated faults, and with three real servers of which one is killed.
- Only the lead closes a ledger, a closing and a batch take turns, and of two rival corrections one is accepted and the other gets 409. The races are tested in simulation and across real servers.
- Findings are accepted, repeated or refused as NOTES.md says.
- An evaluation waits for the closing and for every finding, and reads each selected entry's latest one, all at one moment.
- The proved arithmetic is handed each of those findings once, with the engagement's interval and total and the values in the request.
- `trivial_cents` is 0 if it's left out, and a value that isn't allowed gets 400.
- The factors are the right ones. All 50,050 are compared with those that slow/factors.py works out to 50 digits.
- The database's checks refuse what's listed above.
- Only a team can see an engagement or add to it, and no reply tells an outsider that it exists. How long a reply takes isn't tested.
- Only the right people can add a teammate or name a new lead, and handovers take turns. A disabled auditor can't be added or named, and is marked in the list. All that is tested against a model, with simulated races and faults, and across real servers.
- An upgrade drops the seats of those who haven't joined, and no others.
- The time to send or read a ledger doesn't depend on what came before it. test/rows_read.py counts the rows that Postgres reads after eight histories, and slow/new_ledgers.py times ledgers after millions of earlier entries. Both need psql, and have only been run on Postgres 15.
- Signing in, sessions, invitations and admins' ranks work as described. So do the limits on batches, bodies, pages and text, and references are compared exactly.
- The lists and the download show what was saved. A download is the selection as it was when it began, and it outlasts a handover but is cut off when its auditor loses access.
