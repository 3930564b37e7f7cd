# Reviews

## 2027-01-08, of 132649e

One bug was found. Days are counted from the day of the run, which is day 0.

### Bug: who wins a tie after a separation depends on the order in which the same facts were entered

**Input,** on an empty database:
1. Ann is in household 1, with a tenancy, from day -2,000.
2. Enter these two in either order:
   - household 1's paper application for a garage, with `applied_on` day -1,000
   - Bea, in household 1, with `joined_on` and a tenancy from day -100
3. Cy is in household 2, with a tenancy, from day -4,000. Its paper application is dated day -200, and Cy is suspended from day -150 until before day -50.
4. Ann separates from household 1, and forms household 3.
5. Two garages come free. Household 3 is offered the first, with 1,000 points. Households 1 and 2 tie for the second, with 100 each.

**Right answer:** the same household either way, since every date is the same. It should be household 1. A tie goes to the earlier application (SPEC.md, rule 1), and "a resident who joins later goes on the one that was already made" (NOTES.md), which is that of day -1,000.

**What it did:**

| Entered first | Household 1 in `GET /lists/garage` | The second garage is offered to |
|-|-|-|
| Bea | application 1, `applied_on` day -1,000 | household 1 |
| The application | application 1, `applied_on` day -100 | household 2 |

The second row is the everyday order, in which someone moves in after their household has applied. A test in src/regrouping.tests ("several residents separate together") expects the day of joining there. If the owner wants that day, then the first row is the wrong one, and NOTES.md should say so.

### Gaps for the owner to decide

Each was seen, and none breaks a written rule, but each could hurt someone.
1. **A household can get two garages.** A couple with 1,000 points separated, each accepted a garage, and they combined again that day with both. A neighbor with 999 points got none.
2. **A resident who is recorded late gets the days but not the rest.** A resting household with 1,000 points had a long-standing tenant recorded, who then separated. The new household had 1,000 points and no refusals, and was offered a garage that the old one had declined.
3. **A paper application that's entered after a departure loses the leaver's days.** One dated day -1,000 gave 100 points, since the survivor came on day -100. It gave 1,000 when it was entered before the departure. README.md's advice on paper lists doesn't mention departures. Undoing that survivor's mistaken withdrawal also brought back only 100 of the 1,000.
4. **Any resident's departure ends an extension.** An offer that ran to day 60 was replaced by one to the same household that ran to day 14. When the tenant left, the offer went to the next household, and backdating the survivor's tenancy neither brought it back nor named them as passed over.
5. **An offer that a household can't accept can still rest it.** One with two refusals was suspended during its third offer, was refused when it accepted, and rested once that offer lapsed.
6. **Evidence that's recorded under the wrong resident can't be taken away while they live in the block.** That neighbor could still read it after it was struck out, and after the person that it was about was erased.
7. **Someone who joins just after an offer, on the same day, sees the household's statement for it,** including `bar: suspended`. A `joined_on` has no time, so they count as having been there.
8. **A household with nobody in it can hold a space.** It kept its garages when its last resident left, with no warning. `POST /spaces` also took as `held_by` a household that had joined another, and those residents went on waiting for a garage.
9. **An erased resident's dates and priority level stay in `kept_period`,** which is the open question in NOTES.md. Where they lived alone on those days, the stays show whose they were.

### Tried, with nothing wrong

- **Input:** NUL, half a surrogate pair, quotes, overlong names, unknown fields, dates from 1899 to 10000, bad ids and cursors, and each edge of an extension.
- **Callers:** a stranger and a neighbor on 16 routes, repeated and reused `Idempotency-Key`s, 12 answers to one offer at once across two copies, a kill and a restart, and far or misspelled time zones.
- **Erasure:** the list was unchanged, and a `pg_dump` had no name, evidence or reason of theirs.
- **On a simulated clock:** a lapse while the service was stopped, a rest that passed to a survivor and ended on day 365, and the expiry of a request's hash.
- **Size,** with 500 households: with 30 tenancies and eight residents each, the list took 0.1 s and a vacancy 0.6 s. With 30 tenancies and two residents each, 200 vacancies that could all be offered at once took 40 s. Correcting a late priority after 1,000 offers took 2.4 s.
