# Notes

## Open questions for the council
SPEC.md is silent on these. Each says what the service does until the council decides.

- **What are the rates?** A waiting day earns 1 point, or 2, 3 or 5 with a raised, high or urgent priority. Priorities don't add up: the best one counts.
- **Who keeps the points when a household separates?** Both parts do, since both waited. Each resident takes just the days that they waited themselves, so joining a household and leaving it again copies none of its earlier points.
- **Which day is "that day" after a decline?** The day of the next offer. The list is ranked afresh for each offer, and the first is made on the day that the vacancy is recorded.
- **Does declining cost anything, and does an offer expire?** No to both. The secretary can decline for a household that doesn't answer.
- **What does a household get if it was passed over?** It's named, and has its points for the next vacancy. The secretary may revoke an offer that's still open, but nobody loses a space that they've accepted.
- **Is a pause the same as a suspension?** Yes. The secretary records either, with the reason.

## Rules that must always hold
1. A vacancy goes to the eligible household with the most points that day, and a tie goes to the earlier application.
2. Moving within the block loses no points.
3. When households combine, each past day earns points only once, and neither loses a day.
4. Anyone who was passed over because a priority was recorded late is identified, and nobody else is.
5. The record of who was first for an offer never changes.
6. A space is never offered to two households at once, or given to two.
7. Only the secretary records circumstances, and a resident can't see or act for another household, beyond seeing its place in the list.
