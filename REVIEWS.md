# Reviews

The three bugs below have been fixed. So have the lost extension in gap 4, and the neighbor's reading of struck-out evidence in gap 6. The owner has left the rest as they are.

## 2027-01-08, of 132649e

One bug was found. Days are counted from the day of the run, which is day 0.

### Bug: who wins a tie after a separation depends on the order in which the same facts were entered

**Input,** on an empty database:
1. Ann is in household 1, with a tenancy, from day -2,000.
2. Enter these two in either order:
   - household 1's paper application for a garage, with `applied_on` day -1,000
   - Bea, in household 1, with `joined_on` and a tenancy from day -100
3. Cy is in household 2, with a tenancy, from day -4,000. Its paper application is dated day -200, and Cy is suspended from day -150 until before day -50.
4. Ann separates from household 1, and forms household 3.
5. Two garages come free. Household 3 is offered the first, with 1,000 points. Households 1 and 2 tie for the second, with 100 each.

**Right answer:** the same household either way, since every date is the same. It should be household 1. A tie goes to the earlier application (SPEC.md, rule 1), and "a resident who joins later goes on the one that was already made" (NOTES.md), which is that of day -1,000.

**What it did:**

| Entered first | Household 1 in `GET /lists/garage` | The second garage is offered to |
|-|-|-|
| Bea | application 1, `applied_on` day -1,000 | household 1 |
| The application | application 1, `applied_on` day -100 | household 2 |

The second row is the everyday order, in which someone moves in after their household has applied. A test in src/regrouping.tests ("several residents separate together") expects the day of joining there. If the owner wants that day, then the first row is the wrong one, and NOTES.md should say so.

### Gaps for the owner to decide

Each was seen, and none breaks a written rule, but each could hurt someone.
1. **A household can get two garages.** A couple with 1,000 points separated, each accepted a garage, and they combined again that day with both. A neighbor with 999 points got none.
2. **A resident who is recorded late gets the days but not the rest.** A resting household with 1,000 points had a long-standing tenant recorded, who then separated. The new household had 1,000 points and no refusals, and was offered a garage that the old one had declined.
3. **A paper application that's entered after a departure loses the leaver's days.** One dated day -1,000 gave 100 points, since the survivor came on day -100. It gave 1,000 when it was entered before the departure. README.md's advice on paper lists doesn't mention departures. Undoing that survivor's mistaken withdrawal also brought back only 100 of the 1,000.
4. **Any resident's departure ends an extension.** An offer that ran to day 60 was replaced by one to the same household that ran to day 14. When the tenant left, the offer went to the next household, and backdating the survivor's tenancy neither brought it back nor named them as passed over.
5. **An offer that a household can't accept can still rest it.** One with two refusals was suspended during its third offer, was refused when it accepted, and rested once that offer lapsed.
6. **Evidence that's recorded under the wrong resident can't be taken away while they live in the block.** That neighbor could still read it after it was struck out, and after the person that it was about was erased.
7. **Someone who joins just after an offer, on the same day, sees the household's statement for it,** including `bar: suspended`. A `joined_on` has no time, so they count as having been there.
8. **A household with nobody in it can hold a space.** It kept its garages when its last resident left, with no warning. `POST /spaces` also took as `held_by` a household that had joined another, and those residents went on waiting for a garage.
9. **An erased resident's dates and priority level stay in `kept_period`,** which is the open question in NOTES.md. Where they lived alone on those days, the stays show whose they were.

### Tried, with nothing wrong

- **Input:** NUL, half a surrogate pair, quotes, overlong names, unknown fields, dates from 1899 to 10000, bad ids and cursors, and each edge of an extension.
- **Callers:** a stranger and a neighbor on 16 routes, repeated and reused `Idempotency-Key`s, 12 answers to one offer at once across two copies, a kill and a restart, and far or misspelled time zones.
- **Erasure:** the list was unchanged, and a `pg_dump` had no name, evidence or reason of theirs.
- **On a simulated clock:** a lapse while the service was stopped, a rest that passed to a survivor and ended on day 365, and the expiry of a request's hash.
- **Size,** with 500 households: with 30 tenancies and eight residents each, the list took 0.1 s and a vacancy 0.6 s. With 30 tenancies and two residents each, 200 vacancies that could all be offered at once took 40 s. Correcting a late priority after 1,000 offers took 2.4 s.

## 2027-01-08, of 1ba7366

A second review of the same code, which looked where the first didn't. It found two more bugs, and the one above is still open. Days were made to pass by moving every date in the database back.

### Bug: many lapsed offers aren't passed on for as long as the secretary keeps working

**Input,** on an empty database:
1. 500 households wait for a garage. Each has two residents, and either one tenancy or 30 yearly ones.
2. Some garages come free on one day, and each is offered at once. Nobody answers, so those offers all lapse 15 days later.
3. From just after the lapse, the secretary records residents at a steady pace, with `POST /households/:id/residents`.

**Right answer:** each vacancy "is offered afresh within about a minute" (NOTES.md), since hundreds of households are eligible.

**What it did:**

| Tenancies each | Offers that lapsed | A resident is recorded | Offered afresh |
|-|-|-|-|
| 1 | 30 | every 2 s | all, after 14 s |
| 1 | 100 | every 2 s | **none in 250 s** |
| 30 | 30 | every 10 s | all, after 55 s |
| 30 | 30 | every 2 s | **none in 250 s** |
| 30 | 100 | never | all, after 39 s |
| 30 | 100 | every 10 s | **none in 250 s** |

Each of the secretary's requests succeeded, and the only warning was in the log: `"offer vacancies" is stuck`. All were offered within 7 s once the requests stopped, so nothing was lost. It takes a large block, and a lapse that isn't passed on before the secretary starts, as after the service has been stopped overnight.

### Bug: today's list calls a household eligible while it has an open offer

**Input,** on an empty database:
1. Households 1 and 2 have tenancies, and applied for a garage on days -1,000 and -500.
2. G1 comes free, and is offered to household 1.
3. Read `GET /lists/garage` and `GET /households/1/applications/garage`.
4. G2 comes free.

**Right answer:** in step 3, household 1 has `is_eligible` false, and the `bar` `has_offer`. A household is eligible only if it "has no open offer of that kind" (NOTES.md), and README.md says that today's list is copied from a ranking with a bar for each one that isn't.

**What it did:** the list had household 1 first with `is_eligible` true, and its statement had no `bar`. G2 then went, rightly, to household 2, and that offer's record has household 1 as not eligible, with `has_offer`. So to anyone who read the list, the first eligible household seems to have been skipped. The model in src/model.tests expects the same list. If the owner wants that, NOTES.md should say that today's list leaves offers out.

### More gaps for the owner to decide

Each was seen. They're numbered on from the first review's.

10. **A vacancy that's recorded by mistake takes the holder's space, and can't be undone.** Revoking the offer only made it again, to the same neighbor. No route cancels a vacancy, or gives the space back.
11. **A suspended household can get a garage.** Its tenant was suspended, and a housemate with a tenancy of their own separated, accepted a garage, and combined again, all on one day.
12. **After a combination, a resident who is recorded late may bring none of their priority.** Household 1 had waited 1,000 days, and joined household 2. Someone with an urgent priority for all of those days left it at 1,000 points when recorded in household 2, where they'd now live. Recorded in the empty household 1, they gave it 5,000. README.md doesn't say to do that.
13. **Any resident can end the whole household's wait.** Someone who had joined that day, with no tenancy, withdrew 1,000 points. A paper application can bring them back, but by NOTES.md not those that passed from a leaver.
14. **Combining with a household that holds a garage ends the wait with no warning.** The answer was 204, and separating again that day didn't bring back the 1,000 points. A paper application did.
15. **A neighbor can learn that the winner's priority was taken away.** `GET /passed-over` showed them `winners_priority_corrected`, with the winner's number and corrected points. NOTES.md doesn't list that among what neighbors see.
16. **A new tenant who is put in an emptied household takes over its past.** They held its garage without waiting, and could read the name and dates of the stranger who had left.

### Tried, with nothing wrong

- **Years at a time:** 32 random runs of 150 actions, over about eight years each, matched a separate model that was written from NOTES.md. It compared points, refusals, rests and their ends, and each offer's ranking, through 600 offers, 212 lapses, 123 departures and 45 erasures. It left out paper applications and the dates that settle ties.
- **A real midnight:** 16 answers raced their deadline. Each was either saved under the last day, or refused and lapsed, with one refusal for each decline or lapse.
- **Eight changes at once,** 25 times: opposite combinations, two departures, an erasure, a newcomer, a priority and a vacancy. No points were lost or doubled.
- **The database:** an upgrade from the real build of 600eb66 with an offer open, a dump and restore after an erasure, and all connections cut just before a lapse.
- **Pages and retries:** 120 findings for one offer, seven to a page, and a combination and a separation that moved a space, each repeated with its `Idempotency-Key`.
- **Size,** with 500 households of 30 tenancies: correcting the priority of one that had won 60 offers took 4 s. An application that came just after 100 lapses took 13 s.
