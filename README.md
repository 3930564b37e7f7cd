# The Wait for a Garage

A tower block's waiting list for garages and storage rooms, as an HTTP service on Postgres. Residents apply, and the secretary records tenancies, priorities and suspensions. When a space comes free, the service offers it to the eligible household with the most points, and keeps that day's whole ranking as a record. If a priority is recorded late, it names anyone who was passed over.

A household earns points for each day that it waits with a tenancy and no suspension: 1 normally, or 2, 3 or 5 with a `raised`, `high` or `urgent` priority. NOTES.md has the other rules, and the questions that the council should settle.

## Running it

Build it with `stet build`. It needs Postgres 14 or later, and a token for the secretary:

    export SECRETARY_TOKEN=$(openssl rand -hex 16)
    kit/bin/with-database tmp/main &

That uses a development database. In production, set `DATABASE_URL` and run the program by itself. `TZ` is the block's time zone, `HOST` and `PORT` default to 127.0.0.1 and 8080, and `HOSTS` lists the names that it answers to.

    as() { token=$1 route=$2; shift 2; curl -s -w '\n' -H "Authorization: Bearer $token" "127.0.0.1:8080$route" "$@"; }
    as $SECRETARY_TOKEN /households --json '{"name": "The Okafors"}'
    as $SECRETARY_TOKEN /households/1/residents --json '{"name": "Ada", "joined_on": "2020-01-01"}'
    as $SECRETARY_TOKEN /residents/1/tenancies --json '{"flat": "12B", "starts_on": "2020-01-01"}'
    ADA=$(as $SECRETARY_TOKEN /residents/1/token -X POST | cut -d'"' -f4)
    as $ADA /households/1/applications --json '{"kind": "garage"}'
    as $SECRETARY_TOKEN /spaces --json '{"name": "G1", "kind": "garage"}'
    as $SECRETARY_TOKEN /vacancies --json '{"space_id": 1}'
    as $ADA /offers/1
    as $ADA /offers/1/accept -X POST

To take over a paper list, enter all of its applications before any vacancy, since a vacancy is offered at once.

## Routes

Bodies are JSON, and `?` marks an optional field. A `kind` is `garage` or `storage`. *Dates* means `starts_on` and `ends_before?`, which is the first day that's not included. A reply with `items` is a page: pass its `next` as `?after=`. To retry a change safely, send an `Idempotency-Key` header.

| For the secretary | Body | What it does |
|-|-|-|
| `POST /households` | `name` | Adds a household |
| `POST /households/:id/residents` | `name`, `joined_on` | Adds a resident |
| `POST /households/:id/combine` | `joining_household_id` | Moves that household into this one |
| `POST /households/:id/separate` | `name`, `resident_ids`, `space_ids?` | Makes those residents a new household |
| `POST /residents/:id/token` | | Replaces their token |
| `POST /residents/:id/leave` | | Records that they've left the block |
| `POST /residents/:id/tenancies` | `flat`, dates | Records a circumstance, as the next two do |
| `POST /residents/:id/priorities` | `level`, `evidence`, dates | |
| `POST /residents/:id/suspensions` | `reason`, dates | |
| `POST /circumstances/:id/move` | `flat`, `moved_on` | Moves a tenancy, which gets a new id |
| `POST /circumstances/:id/correct` | dates | Ends or redates one, which gets a new id |
| `DELETE /circumstances/:id` | | Strikes one out |
| `POST /spaces` | `name`, `kind`, `held_by?` | Adds a space, which a household may already hold |
| `POST /vacancies` | `space_id`, `given_up_by` if it's held | Frees a space, and offers it |
| `POST /offers/:id/revoke` | | Has an open offer decided again |

| For a household, or the secretary | What it does |
|-|-|
| `POST /households/:id/applications` | Applies for a `kind`. The secretary may add `applied_on` |
| `GET /households/:id/applications/:kind` | Shows how its points add up |
| `DELETE /households/:id/applications/:kind` | Withdraws |
| `POST /offers/:id/accept`, `POST /offers/:id/decline` | Answers its offer |
| `GET /offers/:id/households/:household_id` | Shows how its points added up for that offer |
| `GET /passed-over` | Lists the offers that it was passed over for |
| `GET /households`, `GET /households/:id/stays` | Shows it, and who has lived in it |
| `GET /circumstances` | Lists the resident's own. Filter by `resident_id` |

| For anyone who's signed in | What it shows |
|-|-|
| `GET /lists/:kind` | Today's ranking, by household number |
| `GET /offers/:id` | An offer, with the ranking that decided it |
| `GET /offers` | Offers. Filter by `household_id`, `vacancy_id` or `status` |
| `GET /spaces`, `GET /vacancies` | Who holds each space, and when each came free |

## How sure it is

**Proved,** for any history that the rules are given:
- A household's points are the sum of its past days' rates. A day earns only with a tenancy and no suspension, at the best priority's rate (src/points.stet).
- The household that's chosen is eligible, and no eligible one has more points, or as many and an earlier application. One is chosen whenever any is eligible (src/ranking.stet).
- Splitting a tenancy at a move changes no day's circumstances, and the same circumstances give the same points.
- When two histories are combined, each past day earns the better of its two rates, and never both.
- In a review of an old offer, a household is named exactly if it was eligible then, and comes before the winner once the priorities are brought up to date (src/hindsight.stet).

**Checked by the database** at each commit: an offer goes to the best eligible household in its saved ranking, that ranking never changes, a vacancy has at most one open or accepted offer, and a space has at most one open vacancy.

**Only tested:** the rates and the edges of periods, reading histories from the database, saving moves and changes of household, finding which offers to review, and who may see and do what. The tests compare the whole server with a day-by-day model, race callers against each other, and try routes as another household. test/large_block.py runs the built program with 500 households.
