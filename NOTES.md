# Notes

## Rules that must always hold
1. A vacancy goes to the eligible household with the most points that day, and a tie goes to the earlier application. A household's place in a tie is the same whether a resident was recorded before its application was entered, or after.
2. Moving within the block loses no points.
3. Each past day earns points only once in any household, whether it came by a combination or passed from a leaver. When households combine, neither loses a day while they go on waiting.
4. Anyone who was passed over because a priority was recorded late is identified, and nobody else is.
5. The record of who was first for an offer never changes.
6. A space is never offered to two households at once, or given to two.
7. Only the secretary records circumstances, and a resident can't see or act for another household, beyond seeing its place in the list, and its record for offers that were made while they were in it.
8. While anyone stays in a household, a resident's leaving the block changes none of its points, its statement's lines, its application date or its place in a tie, on either list. If that gives it a new offer, it never has less time to answer than it had.
9. No offer is accepted after its last day, and none lapses before that day is over.
10. A refusal or a rest never costs a household a point, or its place in a tie.
11. A resting household gets no offer from that list, and no separation, combination or departure parts a resident's waiting days from their refusals.
12. Once someone is erased, no reply shows their name, or any flat, evidence or reason that was recorded for them.
13. Nobody who still lives in the block can be erased. Erasing one person erases nobody else's details, and changes no points, place, offer or finding.
14. No resident is shown the `detail` of a record that's been struck out or replaced.

## Points
- The rates are for good. Priorities don't add up: the best one counts.
- A day earns its points once it's over, so a household has none on the day that it applies.
- A suspension, or a gap between tenancies, takes nothing away. A pause is recorded as a suspension, with its reason.
- A circumstance names a resident, and counts for whichever household they're in on the day. So a household that loses its named tenant needs a new tenancy, which can be backdated.
- Garages and storage rooms have separate lists and separate points. Accepting or withdrawing ends a household's points on that list.

## Applications and ties
- A household that holds a garage can't apply for a second, and the same goes for a storage room.
- Applications that were made on the same day rank in the order that they were entered. A combined household has its earliest one.
- A resident who joins a waiting household goes on the application that was already made, and waits with it from that day. If they're recorded late, that goes back no further than one of its present residents has waited there in person without a break.
- Everyone who goes on an application has its date and number, however and whenever they joined, and keeps them through a separation. That date is shown as `applied_on`, and settles ties.
- If the parts of a separated household tie, the one with the resident who was put on the application first wins. A leaver's turn in that passes on with their days.
- Residents go on a new application in the order that they were recorded in the household, so those who came by a combination follow their hosts. When a combination puts residents on one that's already made, they follow those who are on it, in order of their numbers.
- A paper application is that of the household that it's entered for. Someone who has come from another household since its date waits from the day that they came. A household that was formed by a separation is traced back through whichever of its first residents was recorded first. So to enter the paper of a household that has since joined another, separate its residents, enter it, and combine them again.
- A paper application may be dated before a space that has been given up, and the household's present residents then earn those days again, as after a withdrawal.

## Combining, separating and leaving
- A vacancy, a combination, a separation or a departure takes effect on the day that it's recorded, and can't be backdated. Until then the old households go on earning, each at its own rate.
- A household has to answer its open offer before it combines, separates or withdraws from that list.
- When a household separates, both parts keep points. Each resident takes just their own days, so joining a household and moving out again copies none of its earlier points.
- When a resident leaves the block, their days and application on each list pass to one resident, along with days that they waited in earlier households. If nobody stays, the wait ends.
- That resident is the one who stays whose wait on that list began on the earliest day, and among equals the one with the lowest number. Days that have already passed to a resident count toward that. Days before they came to the block don't, even if a paper application is dated then.
- From then on the days count as that resident's own. They follow that resident through a separation or a combination, pass on again if that resident leaves the block, and end whenever that resident's wait ends. But they don't lengthen the wait of a resident who is recorded late.
- Those days still earn by the circumstances of the household that they were waited in. So a circumstance that's recorded or corrected later changes them, even one that names a leaver who hasn't been erased, and a late priority can show that the household was passed over.
- A leaver's priorities and suspensions stop counting on the day that they go, as their tenancy does.

## Offers
- A household is eligible if it has a tenancy that day, isn't suspended, isn't resting, has no open offer of that kind, and hasn't declined that vacancy or let its offer lapse. So while it considers one garage, another goes to the next household.
- While a household's offer is open, it has `is_eligible` false on that list, and the `bar` `has_offer`. If it's also suspended or has no tenancy, today's statement gives that bar, though its statement for another's offer gives `has_offer`.
- A household can't accept while it's suspended or has no tenancy. Its offer stays open until its deadline.
- The list is ranked afresh for each offer, so after a decline it's the points on the day of the next offer that count.
- The bar on a vacancy that was declined belongs to the household's number. Unlike the refusal, it doesn't follow residents into another household.
- A vacancy that nobody is eligible for is offered within about a minute of someone becoming so. Recording it again gives those who declined it another chance.
- If many vacancies are due at once, they're offered a few at a time, in the usual order: garages before storage rooms, and the oldest first. With 500 on the list that's two at a time, and with 50 it's 20. A request that leads to an offer may then be answered before that offer is made.

## Deadlines
- An offer's `answer_by` starts as 14 days after `made_on`, also if it follows the secretary's revoking. It may be extended any number of times.
- The exception is a new offer that a departure gives to the same household on the same list, of any space. That has the old offer's `answer_by`, if it's later. If the household gets no offer then and one later, it has 14 days.
- From the block's next midnight the offer is `lapsed`, even if the service was stopped then. It can't be accepted, declined, revoked or extended, it holds nothing up, and it's no bar on today's list. Nobody closed it, so it has no `closed_at` or `closed_by_secretary`.
- For that vacancy, a lapse counts as a decline. The vacancy is offered afresh within about a minute.

## Refusals and rests
- A decline is a refusal on its day, whoever enters it. A lapse is one on the day after `answer_by`, even if the household was suspended. A revoked offer is none.
- A refusal counts on its day and the 364 after it, on that list alone.
- A resting household's `bar` is `resting`, unless another bar applies.
- A statement's `refusals` is the number of different spaces whose refusals count today. During a rest it shows `rest_ends_before`, whatever the bar. A statement for an offer shows neither.
- Everyone who's recorded in a household when it refuses carries that refusal, until their wait ends. Someone who is recorded afterward doesn't, even if they joined earlier. A household has all that its present residents carry.
- An excuse is for good. The offer then shows `is_excused` as true, to neighbors too. That gives no other chance at its vacancy, and changes no other offer, record or finding of who was passed over.

## Being passed over
- A household was passed over if it was eligible for an offer, and today's record of priorities puts it ahead of that offer's winner, whatever the winner answered. That includes when the winner's priority has been shortened or struck out. Tenancies, suspensions and applications that are recorded late change today's points, but aren't reviewed.
- A household that was passed over has its points for the next vacancy, and nobody loses a space that they've accepted.

## Who sees what
- Neighbors see a household's number, points, application date, whether it's eligible, and its offers and spaces. They could work out its rate from those. A circumstance's details are shown only to the secretary and the resident that it names.
- Everyone in a household may see all of today's statement, even for days before they joined.
- How a household's points added up for an offer, and whether it was passed over, are shown to those who were in it when the offer was made, whichever household they're in now. Someone who joined later sees that offer only as a neighbor does.
- A `joined_on` has no time. So a new resident who joined on the day of an offer, even just after it, counts as having been there. They see the household's statement for it, including a `bar` such as `suspended`.
- A household that was passed over sees the winner's number and corrected points. If the cause is `winners_priority_corrected`, it learns that the winner's priority was shortened or struck out.

## Erasing
- A leaver may be erased from the day that they leave, and doing it again changes nothing.
- Their stays keep their numbers and dates, and any token of theirs stops working. Circumstances that were corrected, moved or struck out are deleted with the rest.
- The dates that a household keeps also count for a resident or a paper application that's recorded later.
- Someone who came back to the block has a second number, and each number is erased by itself.

## Limits on input
- A household may apply 20 times in 24 hours. A name has up to 200 characters, and evidence or a reason up to 2,000.

## Data from earlier builds
- An offer that was closed before the service had deadlines has no `answer_by`, and doesn't count toward a rest.
- An application that was saved with a date for each resident has the earliest of those.
