# Notes

## Rules that must always hold
1. A vacancy goes to the eligible household with the most points that day, and a tie goes to the earlier application.
2. Moving within the block loses no points.
3. When households combine, each past day earns points only once, and neither loses a day while they go on waiting.
4. Anyone who was passed over because a priority was recorded late is identified, and nobody else is.
5. The record of who was first for an offer never changes.
6. A space is never offered to two households at once, or given to two.
7. Only the secretary records circumstances, and a resident can't see or act for another household, beyond seeing its place in the list, and its record for offers that were made while they were in it.
8. While anyone stays in a household, a resident's leaving the block changes neither its points nor its place in a tie.
9. A day that has passed to another resident still earns only once in any household.
10. No offer is accepted after its last day, and none lapses before that day is over.
11. A refusal or a rest never costs a household a point, or its place in a tie.
12. A resting household gets no offer from that list, and no separation, combination or departure parts a resident's waiting days from their refusals.
13. Once someone is erased, no reply shows their name, or any flat, evidence or reason that was recorded for them.
14. Nobody who still lives in the block can be erased, and erasing one person erases nobody else's details.
15. A household's place in a tie is the same whether a resident was recorded before its application was entered, or after.
16. A household that's given a new offer because a resident left never has less time to answer than it had.
17. No resident is shown the `detail` of a record that's been struck out or replaced.
18. Erasing changes no points, place, offer or finding.

## An offer's deadline
- `answer_by` is the last day on which an offer can be answered. It starts as 14 days after `made_on`, also for an offer that follows the secretary's revoking.
- If a departure has a household's offer decided again, and that gives it a new one on the same list, of any space, its `answer_by` is the later of the old offer's and 14 days from today. Another household gets 14 days. So does that one, if it gets no offer then and one later.
- From the block's next midnight the offer is `lapsed`, even if the service was stopped then. It can't be accepted, declined, revoked or extended, and it holds nothing up. Nobody closed it, so it has no `closed_at` or `closed_by_secretary`.
- For that vacancy, a lapse counts as a decline. The vacancy is offered afresh within about a minute.
- The secretary may extend an open offer, any number of times, to a later day that's at most 60 days from today.
- An offer that was open when the service first had deadlines has until 14 days after that day. Those that were already closed have no `answer_by`, and don't count toward a rest.

## Refusals and rests
- A decline is a refusal on its day, whoever enters it. A lapse is one on the day after `answer_by`, even if the household was suspended. A revoked offer is none.
- A refusal counts on its day and the 364 after it, on that list alone.
- A household rests on any day when it has refusals of three or more different spaces. It keeps its place and goes on earning, but isn't eligible. Its `bar` is `resting`, unless another bar applies.
- Today's statement shows `refusals`, the number of those different spaces. During a rest it also shows `rest_ends_before`, whatever the bar. A statement for an offer shows neither.
- Everyone who's recorded in a household when it refuses carries that refusal. Someone who is recorded afterward doesn't, even if they joined earlier. A household has all that its present residents carry.
- Refusals follow a resident through a separation or a combination, pass with a leaver's days to the same resident, and end when that wait ends. A paper application that brings back days from before a withdrawal doesn't bring back refusals.
- The secretary may excuse a declined or lapsed offer, for good. It then shows `is_excused` as true, to neighbors too, and no longer counts toward a rest. That gives no other chance at its vacancy, and changes no other offer, record or finding of who was passed over.

## When a resident leaves the block
- If someone stays, the household keeps its points, its statement, its application date and its place in a tie, on both lists. That includes days that the leaver waited in earlier households. If nobody stays, the wait ends.
- On each list, the leaver's days and application pass to one resident: of those who stay, the one whose wait on that list began on the earliest day, and among equals the one with the lowest number. Days that have already passed to a resident count toward that. Days before they came to the block don't, even if a paper application is dated then.
- From then on they count as that resident's own. They follow that resident through a separation or a combination, pass on again if that resident leaves the block, and end whenever that resident's wait ends. But they don't lengthen the wait of a resident who is recorded late.
- Those days still earn by the circumstances of the household that they were waited in. So a circumstance that's recorded or corrected later changes them, even one that names a leaver who hasn't been erased, and a late priority can show that the household was passed over.
- The leaver's tenancy, priorities and suspensions stop counting on the day that they go, and the household's open offers are decided again.
- A departure that was recorded before the service had these rules passed nothing on, and stays that way.

## Erasing a resident
- The secretary may erase someone who has left the block, from the day that they leave. It can't be undone, and doing it again changes nothing.
- Each of their stays then has the name `(erased)`, and keeps its numbers and dates. Any token of theirs stops working.
- All of their circumstances are deleted, including those that were corrected, moved or struck out. No new one can be recorded for them, and they can't be given a token.
- The dates on which their circumstances counted for a household, and a priority's level, stay as that household's, with no text and no resident's number. They go on counting in its statement, also for a resident or a paper application that's recorded later. Those days can no longer be corrected.
- Someone who came back to the block has a second number, and each number is erased by itself.

## Other rules
- A waiting day earns 1 point, or 2, 3 or 5 with a raised, high or urgent priority. These rates are for good. Priorities don't add up: the best one counts.
- A day earns its points once it's over, so a household has none on the day that it applies.
- A statement has one line for each run of days at the same rate, and none for days that earned nothing.
- Garages and storage rooms have separate lists and separate points.
- Applications that were made on the same day rank in the order that they were entered. A combined household has its earliest one, and a resident who joins later goes on the one that was already made.
- Everyone who goes on an application has its date and number, however and whenever they joined, and keeps them through a separation. That date is shown as `applied_on`, and settles ties. An application that was saved before the service had this rule has the earliest date that was recorded for anyone on it, and past offers' records keep the dates that they had.
- When a household separates, both parts keep points. Each resident takes just their own days, so joining a household and moving out again copies none of its earlier points.
- If the parts of a separated household tie, the one with the resident who was put on the application first wins. Residents go on it in the order that they were recorded in the household, so those who came by a combination follow their hosts. A leaver's turn in that passes on with their days.
- A household can't wait for a second garage, or a second storage room. So combining with a household that holds one ends the wait, and its points. Two that each hold one keep both.
- A household is eligible if it has a tenancy that day, isn't suspended, isn't resting, has no open offer of that kind, and hasn't declined that vacancy or let its offer lapse. So while it considers one garage, another goes to the next household.
- While a household's offer is open, it has `is_eligible` false on that list, and the `bar` `has_offer`. If it's also suspended or has no tenancy, today's statement gives that bar, though its statement for another's offer gives `has_offer`. A lapsed offer is no bar on today's list, from midnight.
- A household can't accept while it's suspended or has no tenancy. Its offer stays open until its deadline.
- A suspension, or a gap between tenancies, earns nothing and takes nothing away. A pause is recorded as a suspension, with its reason.
- Accepting or withdrawing ends a household's points on that list.
- A circumstance names a resident, and counts for whichever household they're in on the day. So a household that loses its named tenant needs a new tenancy, which can be backdated.
- A resident who joins a waiting household waits with it from that day. If they're recorded late, that goes back no further than one of its present residents has waited there in person without a break.
- A paper application is that of the household that it's entered for. Someone who has come from another household since its date waits from the day that they came. A household that was formed by a separation is traced back through whichever of its first residents was recorded first. So to enter the paper of a household that has since joined another, separate its residents, enter it, and combine them again.
- Only the secretary can date a paper application. To undo a mistake, it may be dated before a withdrawal, or before a space that has been given up, and the household's present residents then earn those days again. Days that passed from a leaver end for good with a withdrawal, even a mistaken one.
- A vacancy, a combination, a separation or a departure takes effect on the day that it's recorded, and can't be backdated. Until then the old households go on earning, each at its own rate.
- The list is ranked afresh for each offer, so after a decline it's the points on the day of the next offer that count.
- A household has to answer its open offer before it combines, separates or withdraws from that list.
- The bar on a vacancy that was declined belongs to the household's number. Unlike the refusal, it doesn't follow residents into another household.
- If many vacancies are due at once, they're offered a few at a time, in the usual order: garages before storage rooms, and the oldest first. With 500 on the list that's two at a time, and with 50 it's 20. A request that leads to an offer may then be answered before that offer is made.
- A vacancy that nobody is eligible for is offered within about a minute of someone becoming so. Recording it again gives those who declined it another chance.
- A household was passed over if it was eligible for an offer, and today's record of priorities puts it ahead of that offer's winner, whatever the winner answered. That includes when the winner's priority has been shortened or struck out. Tenancies, suspensions and applications that are recorded late change today's points, but aren't reviewed.
- A household that was passed over is named, and has its points for the next vacancy. The secretary may revoke an offer that's still open, but nobody loses a space that they've accepted.
- Everyone in a household may see all of today's statement, even for days before they joined.
- How a household's points added up for an offer, and whether it was passed over, are shown to those who were in it when the offer was made, whichever household they're in now. Someone who joined later sees that offer only as a neighbor does.
- Neighbors see a household's number, points, application date, whether it's eligible, and its offers and spaces. They could work out its rate from those. A circumstance's details are shown only to the secretary and the resident that it names.
- A record that's been struck out, or replaced by a correction or a move, is still listed for its resident, but with no `detail`. The secretary sees it whole.
- A household may apply 20 times in 24 hours. A name has up to 200 characters, and evidence or a reason up to 2,000.
