# Notes

There are no open questions about the spec. README.md explains the words used here, and lists the known limits.

## Rules that must always hold

1. Every pitch counts on the date it was thrown, whichever squad or game it was thrown for.
2. Until a dispute is settled, the higher count decides. No scorer can lower the other team's count, or an official's.
3. A pitcher who has reached the limit may finish the current batter, and is never cleared for another.
4. Nobody is cleared on a day of required rest, and more pitches never mean less rest.
5. A coach can plan by what's shown. Keeping to the number of throws never costs a pitcher another rest day. Unless he
   pitches again, he's cleared on his `available_on`, and on no date from the one that was asked about until then.
6. Only officials set limits, rosters and schedules, settle disputes or decide violations. Only a team's own scorers
   write in its book.
7. A report or a decision that was acknowledged is never lost, and an adoption is saved whole or not at all, even in
   a crash.
8. A report that's sent twice counts once. A repeat that comes after a correction downward needs its
   `Idempotency-Key` for that. A late report, withdrawal or adoption never lowers a count, or makes a finished batter
   unfinished.
9. A ruling holds until a scorer changes a count, and never hides a changed one. An adoption never changes a batter
   who has one.
10. A scorer never adopts an account that wasn't on the scoresheet that she saw, and an adoption never leaves her book
    with nothing of a half that it had.
11. Every pitch on a rest day, or to a batter begun at the limit, has its violation listed. The order of a game's
    places is its order of play, for this and for rule 3.
12. However the unsettled batters are settled, a `confirmed` violation stays `confirmed`.
13. No decision covers facts that its official didn't see, or changes a count or anyone's availability.
14. An upheld violation never leaves the officials' list unless an official dismisses it.
15. No start leaves a federation that had a chief without one.

## Other rules

### Limits and rest

- Rest is whole calendar days, beginning the day after the pitches, so a pitcher may throw in both games of a
  doubleheader, up to the daily limit. Rest periods that overlap run together, and aren't added.
- A player who pitches at two levels on one date has his whole count for it held against the daily limit and the rest
  table of each.
- Replacing the limits that took effect on a date judges that period's pitches again.
- Availability for a date ignores later pitches. But a batter is no longer current once his suspended game has gone on.
- An account that has an entry of his for the date is never merely behind, even if he left the batter and came back.
  So if home has Al, Cy and Al, away's unfinished Al and Cy makes him `at_limit` until she catches up. If she has only
  Cy, that is merely behind, since it comes before his last entry.
- An account is merely behind only if a single other one has all of its entries before his, including those that are
  overruled.

### Reports and rulings

- A report is refused if its pitcher has never been on the fielding squad's roster, or its date isn't one of the
  game's or hasn't come yet. An official has to mend the roster or the schedule first. A player who has left a squad
  can still be charged in its games, so that late reports count.
- Whatever either book has is charged until it's settled, even before the other scorer reports. If one book has 5 and
  3 and the other has 3 and 5, the pitcher is charged 10. If they name different pitchers or dates for a batter, each
  is charged. If they put one batter in different places, both count until one is withdrawn or voided.
- A ruling also overrules a count that a book left out. A count that's changed and then changed back is no longer
  overruled.
- An entry of 0 pitches is a count like any other. Leaving it out needs the batter's `version`, and one that neither
  the last report nor the ruling had is a new count.

### Adoptions

- The other book has changed once any of its accounts has, even outside the `half` or for a batter with a ruling, and
  even if it was changed back. A ruling, or a report that's sent again, doesn't change it.
- A repeat of an adoption gets `empty_book` if rulings have since left no batter to copy.

### Violations

- A decision is a repeat if its outcome and note are those of the one in force, whatever its `version`. The same
  outcome and note on other facts are a new decision, which makes earlier versions stale. Repeating the dismissal of
  a `lapsed` violation gets 404, since it's no longer listed.
- A `confirmed` violation's `pitches`, `daily_limit` and `rest_from` still go by every charged pitch, so settling a
  batter can change them, and reopen its decision.
- A game in which he has only entries of 0 pitches is among a violation's `games`, as in a history. It doesn't put
  the violation in that squad's list, but adding or removing it reopens a decision.

### The league and its members

- A game can only be scheduled once both squads' levels have limits. A squad's level is fixed once it has a game, and
  a game's squads are fixed once it has a batter.
- A coach loses a player's history when the player leaves the roster.
- Limits, squads, players, games and members are never deleted, and no route dismisses the chief. A chief who is
  replaced stays a member, and keeps any job as a coach or a scorer.
- `POST /password` refuses a new password that has a NUL in it, though `/join` doesn't.
