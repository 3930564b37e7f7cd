# Notes

## Open questions for the council
SPEC.md is silent on these. Each says what the service does until the council decides.

- **What are the rates?** A waiting day earns 1 point, or 2, 3 or 5 with a raised, high or urgent priority. Priorities don't add up: the best one counts. Settle this before the first offer: an offer's record keeps its points but not the rates, so new rates would change its statements' lines and who is named as passed over.
- **Who keeps the points when a household separates?** Both parts do, since both waited. Each resident takes just the days that they waited themselves, so joining a household and leaving it again copies none of its earlier points.
- **Does a household keep its points when a resident leaves the block?** Only the days that someone still in it waited too. If one applied 1,000 days ago, another joined 10 days ago and the first dies, it has 10 points, and a 10-day-old application. Recording a third resident who was there all along doesn't bring them back. The secretary can, by withdrawing the application and entering it again with its first date. The alternative is for the household to keep them.
- **May a paper application be dated before a withdrawal, or before a space that the household has since given up?** Yes, and it earns those days again. Only the secretary can date one. The alternative is to refuse that.
- **May a combination, separation or departure be backdated?** No, it takes effect on the day that it's recorded. Until then the old households go on earning, each at its own rate.
- **Which day is "that day" after a decline?** The day of the next offer. The list is ranked afresh for each offer, and the first is made on the day that the vacancy is recorded.
- **Does declining cost anything, and does an offer expire?** No to both. The secretary can decline for a household that doesn't answer.
- **What does a household get if it was passed over?** It's named, and has its points for the next vacancy. The secretary may revoke an offer that's still open, but nobody loses a space that they've accepted.
- **May a household wait for a second garage?** No, nor a second storage room. So combining with a household that holds one ends the wait, and its points. Two that each hold one keep both.
- **Is a pause the same as a suspension?** Yes. The secretary records either, with the reason.
- **May someone who joins a household see its earlier offers?** Only as a neighbor does. How its points added up for an offer, and whether it was passed over, are shown to those who were in it when the offer was made, whichever household they're in now. But today's statement shows everyone in a household its rate on each past day, including days before they joined.

## Rules that must always hold
1. A vacancy goes to the eligible household with the most points that day, and a tie goes to the earlier application.
2. Moving within the block loses no points.
3. When households combine, each past day earns points only once, and neither loses a day while they go on waiting.
4. Anyone who was passed over because a priority was recorded late is identified, and nobody else is.
5. The record of who was first for an offer never changes.
6. A space is never offered to two households at once, or given to two.
7. Only the secretary records circumstances, and a resident can't see or act for another household, beyond seeing its place in the list, and its record for offers that were made while they were in it.

## Other rules
- A day earns its points once it's over, so a household has none on the day that it applies.
- A statement has one line for each run of days at the same rate, and none for days that earned nothing.
- Garages and storage rooms have separate lists and separate points.
- Applications that were made on the same day rank in the order that they were entered. A combined household has its earliest one, and a resident who joins later goes on the one that was already made.
- If the parts of a separated household tie, the one with the resident who was put on the application first wins.
- A household is eligible if it has a tenancy that day, isn't suspended, has no open offer of that kind, and hasn't declined that vacancy. So while it considers one garage, another goes to the next household.
- A household can't accept while it's suspended or has no tenancy. Its offer stays open.
- A suspension, or a gap between tenancies, earns nothing and takes nothing away.
- Accepting or withdrawing ends a household's points on that list.
- A circumstance names a resident, and counts for whichever household they're in on the day. So a household that loses its named tenant needs a new tenancy, which can be backdated.
- A resident who joins a waiting household waits with it from that day. If they're recorded late, that goes back no further than one of its present residents has waited there without a break. One who leaves the block takes away any days that only they had waited.
- A paper application is that of the household that it's entered for. Someone who has come from another household since its date waits from the day that they came. A household that was formed by a separation is traced back through whichever of its first residents was recorded first. So to enter the paper of a household that has since joined another, separate its residents, enter it, and combine them again.
- A vacancy takes effect on the day that it's recorded.
- A household has to answer its offer before it combines, separates or withdraws from that list. If a resident leaves the block, its open offers are decided again.
- A decline belongs to the household's number, and doesn't follow residents into another household.
- A vacancy that nobody is eligible for is offered within about a minute of someone becoming so. Recording it again gives those who declined it another chance.
- A household was passed over if it was eligible for an offer, and today's record of priorities puts it ahead of that offer's winner, whatever the winner answered. That includes when the winner's priority has been shortened or struck out. Tenancies, suspensions and applications that are recorded late change today's points, but aren't reviewed.
- Neighbors see a household's number, points, application date, whether it's eligible, and its offers and spaces. They could work out its rate from those. A circumstance's details are shown only to the secretary and the resident that it names.
- A household may apply 20 times in 24 hours. A name has up to 200 characters, and evidence or a reason up to 2,000.
