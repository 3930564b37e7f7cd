# The Wait for a Garage

A tower block has far fewer garages and storage rooms than households. This service keeps the waiting lists for them, in an order that everyone can check. It's an HTTP service, and keeps its data in Postgres. Residents apply, and the secretary records tenancies, priorities and suspensions. When a space comes free, the service offers it to the eligible household with the most points, and keeps that day's whole ranking as a record. If a priority is recorded late, it names anyone who was passed over.

A household earns points for each day that it waits with a tenancy and no suspension: 1 normally, or 2, 3 or 5 with a `raised`, `high` or `urgent` priority. It has 14 days to answer an offer, which then lapses. While it has declined three different spaces in the last 365 days, or let their offers lapse, it rests: it keeps its place, but gets no offers from that list. NOTES.md has the other rules.

## Running it

You need Stet, Postgres 14 or later, curl 7.82 or later, and openssl. Run these commands in one shell, from the project's top. The first ones build the server, start it on a new development database, and wait until it answers.

    stet build
    export SECRETARY_TOKEN=$(openssl rand -hex 16)
    DATABASE_URL= DATA=$(mktemp -d) kit/bin/with-database tmp/main 2> tmp/server.log &
    curl -s -w '\n' --retry 60 --retry-delay 1 --retry-all-errors --fail 127.0.0.1:8080/healthz
    as() { token=$1 route=$2; shift 2; curl -s -w '\n' -H "Authorization: Bearer $token" "127.0.0.1:8080$route" "$@"; }

The secretary enters two households and their paper applications. Ada applied 60 days before Bo did, so she has 60 more points.

    as $SECRETARY_TOKEN /households --json '{"name": "The Okafors"}'
    as $SECRETARY_TOKEN /households/1/residents --json '{"name": "Ada", "joined_on": "2020-01-01"}'
    as $SECRETARY_TOKEN /residents/1/tenancies --json '{"flat": "12B", "starts_on": "2020-01-01"}'
    as $SECRETARY_TOKEN /households/1/applications --json '{"kind": "garage", "applied_on": "2024-01-01"}'

    as $SECRETARY_TOKEN /households --json '{"name": "The Lindqvists"}'
    as $SECRETARY_TOKEN /households/2/residents --json '{"name": "Bo", "joined_on": "2020-01-01"}'
    as $SECRETARY_TOKEN /residents/2/tenancies --json '{"flat": "3A", "starts_on": "2020-01-01"}'
    as $SECRETARY_TOKEN /households/2/applications --json '{"kind": "garage", "applied_on": "2024-03-01"}'
    as $SECRETARY_TOKEN /lists/garage

A garage comes free, and is offered to Ada's household. She gets a token of her own, looks at the offer and its ranking, and accepts it.

    as $SECRETARY_TOKEN /spaces --json '{"name": "G1", "kind": "garage"}'
    as $SECRETARY_TOKEN /vacancies --json '{"space_id": 1}'
    ADA=$(as $SECRETARY_TOKEN /residents/1/token -X POST | cut -d'"' -f4)
    as $ADA /offers/1
    as $ADA /offers/1/accept -X POST

Only then does the secretary learn that Bo had an urgent priority for the 31 days of January 2025.

    as $SECRETARY_TOKEN /residents/2/priorities --json '{"level": "urgent", "evidence": "A letter from the hospital", "starts_on": "2025-01-01", "ends_before": "2025-02-01"}'
    as $SECRETARY_TOKEN /passed-over

That last reply names household 2, with the cause `late_priority`. Its `points_due` are 124 more than its `points_counted`, and 64 more than the winner's. Ada keeps the garage, and Bo has those points for the next one. Stop the server when you're done.

    kill $!

In production, set `DATABASE_URL` and `SECRETARY_TOKEN`, and run the program by itself. `TZ` is the block's time zone, `HOST` and `PORT` default to 127.0.0.1 and 8080, and `HOSTS` lists the names that it answers to.

## Advice for the secretary

To take over a paper list, enter all of its applications first. Do that before any vacancy, since a vacancy is offered at once, and before any household combines or any resident leaves.

When a resident leaves the block, their household keeps its wait, but their tenancy stops counting that day. So **record a survivor's tenancy before you record the departure.** The household's open offers are decided again at once, and without a tenancy it loses them to the next in line. Backdating the tenancy doesn't bring them back.

If you record a circumstance under the wrong resident, strike it out, and they can no longer read its text. A correction or a move copies the text to a new record, so strike that out too. **Misfiled text stays in the database,** where the secretary can read it, and erasing the person that it's about doesn't remove it.

### Limits to work around

- **A vacancy that's recorded by mistake takes the holder's space.** Nothing cancels it or gives the space back, and revoking its offer only makes it again. Check the space first.
- **A wrong `joined_on` can't be corrected.** Check it before you add the resident.
- **Any resident can withdraw the whole household,** even one who joined that day. To undo that, enter a paper application with the old date, which only the secretary can do. It brings back the days that the present residents waited in that household, but not any that passed from a leaver, and a rest that the withdrawal ended stays ended.
- **A paper application that's entered after a departure loses the leaver's days.** Enter it before you record the departure, since nothing restores them.
- **Combining with a household that holds a garage ends the wait for one,** and its points, with no warning. The same goes for a storage room. If it was a mistake, separate them again, and enter a paper application with the old date.
- **A household can get two garages,** or two storage rooms. Its parts can separate, each accept one, and combine again, and it then keeps both. If the council wants one back, record its vacancy.
- **A suspended household can get a space** if a housemate with their own tenancy separates, accepts it, and combines again. To prevent that, record the suspension for each of its residents.
- **A resident who is recorded late gets the household's days, but not its refusals.** So they can separate and escape its rest. Record every resident promptly, since a refusal can't be added afterward.
- **A resident who is recorded late, after their household has joined another, may bring none of their priority.** Record them and their priority in the old, empty household, and then combine it with the other again.
- **A household with nobody in it can hold a space,** with no warning. When its last resident leaves, record a vacancy for each of its spaces. When you add a space that's already held, name the household that its holders are in now, and not one that has joined another.
- **A new tenant who is put in an emptied household takes over its past.** They hold its spaces, and can read the names and dates of those who left. Add a new household for them.

## Upgrading

The server migrates its database when it starts. **Stop the older copies first,** since they may count points wrongly or fail to save, and may not start again. If the old build had no deadlines, each open offer has until 14 days after the upgrade.

## Erasing someone who has left

When the council is asked to, the secretary can erase a resident who has left the block. Their stays then have the name `(erased)`, and their tenancies, priorities and suspensions are deleted, with every flat, evidence and reason. **It can't be undone,** so make any correction to their circumstances first.

- **A household's name isn't theirs, and stays,** even if it's their surname. So does anything that was recorded for someone else, such as a housemate's tenancy of the same flat.
- **No household loses a point or its place.** The dates on which their circumstances counted for a household, and a priority's level, stay in the database as that household's. They have no text and no resident's number, though the dates of the stays may show whose they were. Statements still show those days' rates.
- **Backups aren't touched.** If you restore one, erase again anyone who has been erased since it was taken. Postgres also keeps deleted text in its own files and statistics until it overwrites them. A request that had an `Idempotency-Key` leaves a hash, which expires after a day.

## Routes

Bodies are JSON, and `?` marks an optional field. A `kind` is `garage` or `storage`. *Dates* means `starts_on` and `ends_before?`, which is the first day that's not included. A reply with `items` is a page: pass its `next` as `?after=`. To retry a change safely, send an `Idempotency-Key` header.

| For the secretary | Body | What it does |
|-|-|-|
| `POST /households` | `name` | Adds a household |
| `POST /households/:id/residents` | `name`, `joined_on` | Adds a resident |
| `POST /households/:id/combine` | `joining_household_id` | Moves that household into this one |
| `POST /households/:id/separate` | `name`, `resident_ids`, `space_ids?` | Makes those residents a new household |
| `POST /residents/:id/token` | | Replaces their token |
| `POST /residents/:id/leave` | | Records that they've left the block, and passes their wait to someone who stays |
| `POST /residents/:id/erase` | | Erases a leaver's name and circumstances. Anyone else gives 409 `still_resident`. A new circumstance or token for them then gives 409 `erased` |
| `POST /residents/:id/tenancies` | `flat`, dates | Records a circumstance, as the next two do |
| `POST /residents/:id/priorities` | `level`, `evidence`, dates | |
| `POST /residents/:id/suspensions` | `reason`, dates | |
| `POST /circumstances/:id/move` | `flat`, `moved_on` | Moves a tenancy, which gets a new id |
| `POST /circumstances/:id/correct` | dates | Ends or redates one, which gets a new id |
| `DELETE /circumstances/:id` | | Strikes one out |
| `POST /spaces` | `name`, `kind`, `held_by?` | Adds a space, which a household may already hold |
| `POST /vacancies` | `space_id`, `given_up_by` if it's held | Frees a space, and offers it |
| `POST /offers/:id/revoke` | | Has an open offer decided again |
| `POST /offers/:id/extend` | `answer_by` | Gives an open offer a later last day, up to 60 days from today |
| `POST /offers/:id/excuse` | | Stops a declined or lapsed offer from counting toward a rest |

| For a household, or the secretary | What it does |
|-|-|
| `POST /households/:id/applications` | Applies for a `kind`. The secretary may add `applied_on` |
| `GET /households/:id/applications/:kind` | Shows how its points add up, its `refusals`, and during a rest, `rest_ends_before` |
| `DELETE /households/:id/applications/:kind` | Withdraws |
| `POST /offers/:id/accept`, `POST /offers/:id/decline` | Answers its offer, up to and including its `answer_by` |
| `GET /offers/:id/households/:household_id` | Shows how its points added up for that offer, to those who were in it then |
| `GET /passed-over` | Lists the offers that it was passed over for, to those who were in it then |
| `GET /households`, `GET /households/:id/stays` | Shows it, and who has lived in it |
| `GET /circumstances` | Lists the resident's own, with no `detail` in those that were struck out or replaced. The secretary sees everything. Filter by `resident_id` |

| For anyone who's signed in | What it shows |
|-|-|
| `GET /lists/:kind` | Today's ranking, by household number |
| `GET /offers/:id` | An offer, with the ranking that decided it |
| `GET /offers` | Offers. Filter by `household_id`, `vacancy_id` or `status`, which is `open`, `accepted`, `declined`, `revoked` or `lapsed` |
| `GET /spaces`, `GET /vacancies` | Who holds each space, and when each came free |

## Finding your way in src/

main.stet starts the server, database.stet has the tables, and access.stet says who may reach which rows. An application is saved as a wait for each resident, which waits.stet explains. register.stet reads the waiting households, points.stet and ranking.stet put them in order, and allocation.stet makes the offers, whose time limits are in deadlines.stet. The tests' shared steps are in scenes.tests and saved_rows.tests.

## How sure it is

`stet prove --thorough` checks the proofs, and `stet test --thorough --scripts` runs the tests. The numbers below are those of the rules in NOTES.md. A rule may be partly proved and partly tested.

### Proved

The proofs cover what's worked out from a household's facts. **Gathering those facts and saving the answers are only tested.** The facts include its waiting days, circumstances, application date, refusals and offers.

- A household's points are the sum of what its past waiting days earned, at the rates above. Its statement adds up to them, with one line for each run of days at the same rate, and none for days that earned nothing (src/points.stet, src/lists.stet).
- (1) The household that's chosen is eligible, and no eligible one has more points, or as many and an earlier application. One is chosen whenever any is eligible (src/ranking.stet).
- (1, 4, 5) A ranking lists each household once, in order, with its own points. It gives a true reason for each one that isn't eligible, and none for the others. An offer's record and today's list are copied from it unchanged (src/ranking.stet, src/allocation.stet, src/lists.stet).
- (2) A move splits a tenancy into two that have exactly its days, and that changes no points (src/circumstances.stet, src/points.stet).
- (3) When two households' waiting days are put together, each past day earns the better of its two rates, and never both (src/points.stet). That a combination or a departure brings along all of those days is only tested.
- (4) A household that's reviewed for an old offer is named as passed over exactly if it was eligible then, and today's record of priorities puts it ahead of the winner (src/hindsight.stet). Looking up those priorities, and choosing which offers and households to review, are only tested.
- (8) If anyone stays, the one who's chosen to have a leaver's days began waiting earliest (src/waits.stet). Finding who stays and when each began, and passing the wait on, are only tested.
- (8) An offer's deadline is 14 days after it's made, or the one that its household keeps through a departure, if that's later. It can be extended to just those later days that are at most 60 from today (src/deadlines.stet). Finding the kept deadline, and which offers have lapsed, is only tested.
- (10, 11) A household rests exactly when it carries refusals of three or more different spaces, from that day or the 364 before it. It's then never chosen, and the end of its rest is worked out correctly. Refusals play no part in its points, or its place in a tie (src/refusals.stet, src/ranking.stet). That refusals follow their residents is only tested.
- A request runs the step that saves lapses before it takes a resident out of a household, adds a newcomer to a wait, or ends or passes on a wait, in the same transaction (src/main.stet).

### Checked by the database

These aren't proved, but the database checks them at each commit (src/database.stet).

- (1, 5) An offer goes to the best eligible household in its saved ranking, which never changes. Everyone on an application has the same date for it.
- (6) A space has at most one open vacancy, and a vacancy at most one open or accepted offer. A space's holder changes only by an accepted offer, by a vacancy that names them, or along with one of their residents.
- (9) An offer that has a deadline is only answered or revoked under a date up to it, and only lapses under the day after. The server supplies those dates. A deadline never moves earlier, and the only change to a closed offer is to excuse a refusal.
- (12, 13) An erased resident is in no household, has no name, token or circumstances, and stays erased. Nobody else's circumstances can be deleted.

### Only tested

Everything else is only tested. That includes who may see and do what (7, 14), what a household keeps through a departure (3, 8), that the order of entry settles no tie (1), that offers lapse at the block's midnight (9), and what an erasure takes and leaves (12, 13).

- src/main.tests compares the whole server with the day-by-day model in src/model.tests. Its runs draw up to 30 actions among eight residents, so they're too short for a refusal to stop counting.
- The other .tests files each have cases for one subject, including callers who act at the same time, and data that earlier builds saved.
- src/access.tests tries routes as another household. It also plays scenes twice with different secrets, and no reply to an outsider may differ.
- test/large_block.py runs the built program with 300 households. slow/largest_block.sh, which the two commands above leave out, runs it with 500, and has 100 offers lapse while the secretary keeps working.
