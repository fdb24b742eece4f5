# Notes

## Open questions about the spec

- **Is "the higher count" taken for each batter, or for the game?** For each batter. If one book has
  5 and 3 and the other has 3 and 5, the pitcher is charged 10 until those are settled, though both
  books add up to 8. That way, no choice between the books can show that he was cleared wrongly.
- **Whose limits apply to a player who pitches at two levels on one date?** The strictest. His whole
  count for the date is held against the daily limit and the rest table of each of those levels.
- **Does one scorer's word count before the other has reported?** Yes, in full.
- **Who settles a dispute?** An official does, by a ruling. It also ends if the scorers correct their
  books so that they agree.

## Rules that must always hold

1. Every pitch counts on the date it was thrown, whichever squad or game it was thrown for.
2. Until a dispute is settled, the higher count decides. No scorer can lower the other team's count,
   or an official's.
3. A pitcher who has reached the limit may finish the current batter, and is never cleared for
   another.
4. Nobody is cleared on a day of required rest, and more pitches never mean less rest.
5. A coach who keeps to the number of throws that's shown never costs a pitcher another rest day.
6. Only officials set limits, rosters and schedules, or settle disputes. Only a team's own scorers
   write in its book.
7. A report that was acknowledged is never lost, and one that's sent twice counts once.
