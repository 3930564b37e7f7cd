# The Wait for a Garage

A tower block has far fewer garages and storage rooms than households. This service keeps the waiting lists for them, in an order that everyone can check. It's an HTTP service, and keeps its data in Postgres. Residents apply, and the secretary records tenancies, priorities and suspensions. When a space comes free, the service offers it to the eligible household with the most points, and keeps that day's whole ranking as a record. If a priority is recorded late, it names anyone who was passed over.

A household earns points for each day that it waits with a tenancy and no suspension: 1 normally, or 2, 3 or 5 with a `raised`, `high` or `urgent` priority. It has 14 days to answer an offer, which then lapses. While it has declined three different spaces in the last 365 days, or let their offers lapse, it rests: it keeps its place, but gets no offers from that list. NOTES.md has the other rules.

## Running it

You need Stet, Postgres 14 or later, curl 7.82 or later, and openssl. Run these commands in one shell, from the project's top. The first ones build the server, start it on a new development database, and wait until it answers.

    stet build
    export SECRETARY_TOKEN=$(openssl rand -hex 16)
    DATABASE_URL= DATA=$(mktemp -d) kit/bin/with-database tmp/main 2> tmp/server.log &
    curl -s -w '\n' --retry 60 --retry-delay 1 --retry-all-errors --fail 127.0.0.1:8080/healthz
    as() { token=$1 route=$2; shift 2; curl -s -w '\n' -H "Authorization: Bearer $token" "127.0.0.1:8080$route" "$@"; }

The secretary enters two households and their paper applications. Ada applied 60 days before Bo did, so she has 60 more points.

    as $SECRETARY_TOKEN /households --json '{"name": "The Okafors"}'
    as $SECRETARY_TOKEN /households/1/residents --json '{"name": "Ada", "joined_on": "2020-01-01"}'
    as $SECRETARY_TOKEN /residents/1/tenancies --json '{"flat": "12B", "starts_on": "2020-01-01"}'
    as $SECRETARY_TOKEN /households/1/applications --json '{"kind": "garage", "applied_on": "2024-01-01"}'

    as $SECRETARY_TOKEN /households --json '{"name": "The Lindqvists"}'
    as $SECRETARY_TOKEN /households/2/residents --json '{"name": "Bo", "joined_on": "2020-01-01"}'
    as $SECRETARY_TOKEN /residents/2/tenancies --json '{"flat": "3A", "starts_on": "2020-01-01"}'
    as $SECRETARY_TOKEN /households/2/applications --json '{"kind": "garage", "applied_on": "2024-03-01"}'
    as $SECRETARY_TOKEN /lists/garage

A garage comes free, and is offered to Ada's household. She gets a token of her own, looks at the offer and its ranking, and accepts it.

    as $SECRETARY_TOKEN /spaces --json '{"name": "G1", "kind": "garage"}'
    as $SECRETARY_TOKEN /vacancies --json '{"space_id": 1}'
    ADA=$(as $SECRETARY_TOKEN /residents/1/token -X POST | cut -d'"' -f4)
    as $ADA /offers/1
    as $ADA /offers/1/accept -X POST

Only then does the secretary learn that Bo had an urgent priority for the 31 days of January 2025.

    as $SECRETARY_TOKEN /residents/2/priorities --json '{"level": "urgent", "evidence": "A letter from the hospital", "starts_on": "2025-01-01", "ends_before": "2025-02-01"}'
    as $SECRETARY_TOKEN /passed-over

That last reply names household 2, with the cause `late_priority`. Its `points_due` are 124 more than its `points_counted`, and 64 more than the winner's. Ada keeps the garage, and Bo has those points for the next one. Stop the server when you're done.

    kill $!

In production, set `DATABASE_URL` and `SECRETARY_TOKEN`, and run the program by itself. `TZ` is the block's time zone, `HOST` and `PORT` default to 127.0.0.1 and 8080, and `HOSTS` lists the names that it answers to.

## Advice for the secretary

To take over a paper list, enter all of its applications first. Do that before any vacancy, since a vacancy is offered at once, and before any household combines or any resident leaves.

When a resident leaves the block, their household keeps its wait, but their tenancy stops counting that day. So **record a survivor's tenancy before you record the departure.** The household's open offers are decided again at once, and without a tenancy it loses them to the next in line. Backdating the tenancy doesn't bring them back.

If you record a circumstance under the wrong resident, strike it out, and they can no longer read its text. A correction or a move copies the text to a new record, so strike that out too. **Misfiled text stays in the database,** where the secretary can read it, and erasing the person that it's about doesn't remove it.

### Limits to work around

- **A vacancy that's recorded by mistake takes the holder's space.** Nothing cancels it or gives the space back, and revoking its offer only makes it again. Check the space first.
- **A wrong `joined_on` can't be corrected.** Check it before you add the resident.
- **Any resident can withdraw the whole household,** even one who joined that day. To undo that, enter a paper application with the old date, which only the secretary can do. It brings back the days that the present residents waited in that household, but not any that passed from a leaver, and a rest that the withdrawal ended stays ended.
- **A paper application that's entered after a departure loses the leaver's days.** Enter it before you record the departure, since nothing restores them.
- **Combining with a household that holds a garage ends the wait for one,** and its points, with no warning. The same goes for a storage room. If it was a mistake, separate them again, and enter a paper application with the old date.
- **A household can get two garages,** or two storage rooms. Its parts can separate, each accept one, and combine again, and it then keeps both. If the council wants one back, record its vacancy.
- **A suspended household can get a space** if a housemate with their own tenancy separates, accepts it, and combines again. To prevent that, record the suspension for each of its residents.
- **A resident who is recorded late gets the household's days, but not its refusals.** So they can separate and escape its rest. Record every resident promptly, since a refusal can't be added afterward.
- **A resident who is recorded late, after their household has joined another, may bring none of their priority.** Record them and their priority in the old, empty household, and then combine it with the other again.
- **A household with nobody in it can hold a space,** with no warning. When its last resident leaves, record a vacancy for each of its spaces. When you add a space that's already held, name the household that its holders are in now, and not one that has joined another.
- **A new tenant who is put in an emptied household takes over its past.** They hold its spaces, and can read the names and dates of those who left. Add a new household for them.

## Upgrading

When you upgrade from a build without deadlines, each open offer has until 14 days after that day. Stop the older copies first, since they can't close an offer that has a deadline, and won't start again. Stop any copy of a build without erasure too, since it would count points without an erased resident's days. The same goes for a build that gave each resident their own application date, since it can't save an application any more.

## Erasing someone who has left

When the council is asked to, the secretary can erase a resident who has left the block. Their stays then have the name `(erased)`, and their tenancies, priorities and suspensions are deleted, with every flat, evidence and reason. **It can't be undone,** so make any correction to their circumstances first.

- **A household's name isn't theirs, and stays,** even if it's their surname. So does anything that was recorded for someone else, such as a housemate's tenancy of the same flat.
- **No household loses a point or its place.** The dates on which their circumstances counted for a household, and a priority's level, stay in the database as that household's. They have no text and no resident's number, though the dates of the stays may show whose they were. Statements still show those days' rates.
- **Backups aren't touched.** If you restore one, erase again anyone who has been erased since it was taken. Postgres also keeps deleted text in its own files and statistics until it overwrites them. A request that had an `Idempotency-Key` leaves a hash, which expires after a day.

## Routes

Bodies are JSON, and `?` marks an optional field. A `kind` is `garage` or `storage`. *Dates* means `starts_on` and `ends_before?`, which is the first day that's not included. A reply with `items` is a page: pass its `next` as `?after=`. To retry a change safely, send an `Idempotency-Key` header.

| For the secretary | Body | What it does |
|-|-|-|
| `POST /households` | `name` | Adds a household |
| `POST /households/:id/residents` | `name`, `joined_on` | Adds a resident |
| `POST /households/:id/combine` | `joining_household_id` | Moves that household into this one |
| `POST /households/:id/separate` | `name`, `resident_ids`, `space_ids?` | Makes those residents a new household |
| `POST /residents/:id/token` | | Replaces their token |
| `POST /residents/:id/leave` | | Records that they've left the block, and passes their wait to someone who stays |
| `POST /residents/:id/erase` | | Erases a leaver's name and circumstances. Anyone else gives 409 `still_resident`. A new circumstance or token for them then gives 409 `erased` |
| `POST /residents/:id/tenancies` | `flat`, dates | Records a circumstance, as the next two do |
| `POST /residents/:id/priorities` | `level`, `evidence`, dates | |
| `POST /residents/:id/suspensions` | `reason`, dates | |
| `POST /circumstances/:id/move` | `flat`, `moved_on` | Moves a tenancy, which gets a new id |
| `POST /circumstances/:id/correct` | dates | Ends or redates one, which gets a new id |
| `DELETE /circumstances/:id` | | Strikes one out |
| `POST /spaces` | `name`, `kind`, `held_by?` | Adds a space, which a household may already hold |
| `POST /vacancies` | `space_id`, `given_up_by` if it's held | Frees a space, and offers it |
| `POST /offers/:id/revoke` | | Has an open offer decided again |
| `POST /offers/:id/extend` | `answer_by` | Gives an open offer a later last day, up to 60 days from today |
| `POST /offers/:id/excuse` | | Stops a declined or lapsed offer from counting toward a rest |

| For a household, or the secretary | What it does |
|-|-|
| `POST /households/:id/applications` | Applies for a `kind`. The secretary may add `applied_on` |
| `GET /households/:id/applications/:kind` | Shows how its points add up, its `refusals`, and during a rest, `rest_ends_before` |
| `DELETE /households/:id/applications/:kind` | Withdraws |
| `POST /offers/:id/accept`, `POST /offers/:id/decline` | Answers its offer, up to and including its `answer_by` |
| `GET /offers/:id/households/:household_id` | Shows how its points added up for that offer, to those who were in it then |
| `GET /passed-over` | Lists the offers that it was passed over for, to those who were in it then |
| `GET /households`, `GET /households/:id/stays` | Shows it, and who has lived in it |
| `GET /circumstances` | Lists the resident's own, with no `detail` in those that were struck out or replaced. The secretary sees everything. Filter by `resident_id` |

| For anyone who's signed in | What it shows |
|-|-|
| `GET /lists/:kind` | Today's ranking, by household number |
| `GET /offers/:id` | An offer, with the ranking that decided it |
| `GET /offers` | Offers. Filter by `household_id`, `vacancy_id` or `status`, which is `open`, `accepted`, `declined`, `revoked` or `lapsed` |
| `GET /spaces`, `GET /vacancies` | Who holds each space, and when each came free |

## How sure it is

A number says which rule in NOTES.md a line supports. A rule may be partly proved and partly tested.

**Proved.** The proofs cover what's worked out from a household's facts. Gathering those facts and saving the answers aren't proved. So it's only tested that a household gets the right waiting days, circumstances, application date and refusals, and that its open and declined offers are noticed.
- A household's points are the sum of what its past waiting days earned. A day earns only with a tenancy and no suspension: 1 point, or the best priority's 2, 3 or 5. A period includes its first day, and not the one that it ends before (src/points.stet).
- A statement's lines show each past day that earned something, once, in order and at its own rate, and add up to those points. A line starts and ends only where the rate changes, or ends on the statement's day (src/points.stet, src/lists.stet).
- (1) The household that's chosen is eligible, and no eligible one has more points, or as many and an earlier application. One is chosen whenever any is eligible (src/ranking.stet).
- (1, 4, 5) A ranking lists each household once, in order, with its own points, application and history. It gives a true reason, or `bar`, for each one that isn't eligible, and none for the others. An offer's record and today's list are copied from it unchanged (src/ranking.stet, src/allocation.stet, src/lists.stet).
- The `bar` that's worked out for today's statement is a true one, and there's one exactly if the household isn't eligible. A suspension or the lack of a tenancy comes before any other (src/ranking.stet).
- No time is spent counting points for a vacancy that nobody is eligible for (src/allocation.stet).
- (2) A move splits a tenancy into two for the same resident, which together have exactly its days. Splitting a tenancy changes no points (src/circumstances.stet, src/points.stet).
- (3) When two households' waiting days are put together, each past day earns the better of its two rates, and never both (src/points.stet). That a combination or a departure brings along all of those days is only tested.
- (8) Of the residents who stay, the one who's chosen to have a leaver's days began waiting earliest, and among equals has the lowest number. One is always chosen, if there are any (src/waits.stet). Finding those residents and when each began, and passing the wait on, are only tested.
- (4) When a household is reviewed for an old offer, it's named as passed over exactly if it was eligible then, and is ahead of the winner by today's record of priorities. One that lost fairly isn't named unless its priorities or the winner's have changed for days before the offer (src/hindsight.stet). Looking up those priorities, and choosing which offers and households to review, are only tested.
- (8) An offer's deadline is 14 days after it's made, or the deadline that its household keeps through a departure, if that's later. It may be extended to any later day that's at most 60 from today, and to no other (src/deadlines.stet). Finding that kept deadline, and which offers have lapsed, is only tested.
- (11) A household rests exactly when it carries refusals of three or more different spaces, from that day or the 364 before it. It's then never chosen, and its bar is `resting` only if no other applies. The day that's given for the end of a rest is the first on which it doesn't rest (src/refusals.stet, src/ranking.stet). That refusals follow their residents is only tested.
- (10) Refusals play no part in working out a household's points, or its place in a tie (src/ranking.stet).
- A request runs the step that saves overdue offers as lapsed before it takes a resident out of a household, adds a newcomer to a wait, or ends or passes on a wait. Both are in one transaction (src/main.stet).

**Checked by the database** at each commit, and not proved (src/database.stet):
- (1, 5) An offer goes to the best eligible household in its saved ranking, and that ranking never changes.
- (6) A space has at most one open vacancy, and a vacancy at most one open or accepted offer. An open offer's vacancy is open, and an accepted one's is closed. A space that has ever come free has either a holder or an open vacancy, and never both.
- (6) Accepting an offer makes that household the holder. Once a space has been added, its holder changes only in that way, by a vacancy that names them, or to the household that one of their residents goes to in the same transaction.
- (1) Everyone on an application has the same date for it.
- Only a wait that was closed by a departure can pass to someone else.
- (9) An offer that has a deadline is only accepted, declined or revoked under a date up to its `answer_by`, and only lapses under the day after. The server supplies those dates. A deadline never moves earlier.
- The only change to a closed offer is to excuse it, and only if it was declined or lapsed.
- (12) An erased resident has the name `(erased)`, no token and no circumstances, and stays erased.
- (13) An erased resident is in no household, and only an erased resident's circumstances can be deleted.

**Only tested:**
- (1 to 5) Reading histories and today's priorities from the database, saving and showing offers, saving applications, moves and changes of household, and finding which offers to review. src/main.tests compares the whole server with a day-by-day model, on generated runs of up to 30 actions and eight residents. Those draw every kind of change to circumstances, applications, residents, spaces and offers, on both lists. It compares the lists, the offers and their saved rankings, who holds each space, who was passed over, and what each resident is shown. It also expects a new vacancy's offer to have just the ranking that today's list showed. Shorter runs draw only changes of household, among applications that tie, before paper ones are entered, or after a departure. Others draw refusals, lapses and excuses among households that are resting or close to it, or any action after an erasure. src/regrouping.tests checks that an application earns the same whether it's entered on the day or later, as guests move in and out.
- (1) That everyone on an application has its date, and that the order of entry settles no tie. src/ties.tests has the council's cases, drawn arrivals before and after a paper is entered, and applications that an earlier build saved. The model's runs compare each date that a ranking shows.
- (3, 8) That a household keeps its wait when a resident leaves. After each generated departure where someone stays, src/main.tests expects the same order, points and applications on both lists, and the same lines in that household's statements. src/departures.tests has the council's cases, ties, and a departure that an earlier build recorded.
- (9) That an offer lapses at the block's midnight, even while the service is stopped, and is passed on with no request. src/deadlines.tests also has extensions, and offers that an earlier build made.
- (8) That a household keeps its deadline through a departure, and nobody else gets it. src/deadlines.tests has the council's cases, and the model's runs compare each open offer's deadline after each action.
- (10, 11) That refusals are saved, go with waiting days, and cost no points. src/refusals.tests has the council's cases, excuses, and changes of household just after a lapse. The model's runs compare each household's refusals and rest, but are too short for a refusal to stop counting.
- (12, 13) That an erasure leaves no name, flat, evidence or reason in any table, takes nobody else's, and changes no points, offers or findings. src/erasure.tests has the council's cases, requests that race with an erasure, and someone who left under an earlier build. The model's runs compare everyone's name and which of their circumstances are listed.
- (7) Who may see and do what. src/access.tests tries routes as another household, and before and after a change of household. It also plays one scene with two different suspensions, and no reply to a neighbor or a former housemate may differ.
- (14) That a resident isn't shown the text of a record that was struck out or replaced. src/access.tests plays one scene with two different texts, and no reply to that resident may differ. The model's runs compare which details each resident is shown.
- That many lapsed offers are passed on while the secretary keeps working. src/backlog.tests checks their order, and that no request or job makes more than a few in one transaction. slow/lapsed_offers.py has 100 lapse among 500 households in the built program, beside the secretary's requests.
- Callers who act at the same time, and the built program with 300 households, 120 departures and erasures, five rests, and 90 spaces that nobody is eligible for (test/large_block.py). slow/largest_block.sh, which the gate leaves out, does the same with 500 households, and runs slow/lapsed_offers.py.
