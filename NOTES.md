# Notes

There are no open questions about the spec.

## Rules that must always hold

1. Every pitch counts on the date it was thrown, whichever squad or game it was thrown for.
2. Until a dispute is settled, the higher count decides. No scorer can lower the other team's count,
   or an official's.
3. A pitcher who has reached the limit may finish the current batter, and is never cleared for
   another.
4. Nobody is cleared on a day of required rest, and more pitches never mean less rest.
5. A coach who keeps to the number of throws that's shown never costs a pitcher another rest day.
6. Only officials set limits, rosters and schedules, or settle disputes. Only a team's own scorers
   write in its book.
7. A report that was acknowledged is never lost, and one that's sent twice counts once. A repeat that
   comes after a correction downward needs its `Idempotency-Key` for that.
8. Unless he pitches again, a pitcher is cleared on his `available_on`. He's cleared on no date from
   the one that was asked about until then.
9. A late report, withdrawal or adoption never lowers a count, or makes a finished batter unfinished.
10. A ruling holds until a scorer changes a count, and never hides a changed one.
11. No start leaves a federation that had a chief without one.
12. Every pitch on a rest day, or to a batter begun at the limit, has its violation listed. The order of
    a game's places is its order of play, for this and for rule 3.
13. No decision covers facts that its official didn't see.
14. However the `disputed` and `one_sided` batters are settled, a `confirmed` violation stays `confirmed`.
15. An upheld violation never leaves the officials' list unless an official dismisses it.
16. Only officials decide violations. A decision that was acknowledged is never lost, and it changes no
    count and nobody's availability.
17. An adoption is saved whole or not at all, even in a crash.
18. A scorer never adopts an account that wasn't on the scoresheet that she saw.
19. An adoption never leaves her book with nothing of a half that it had.
20. An adoption never changes a batter who has a ruling.

## Other rules

- Rest is whole calendar days, beginning the day after the pitches. So a pitcher may throw in both
  games of a doubleheader, up to the daily limit.
- Rest periods that overlap run together, and aren't added.
- A player who pitches at two levels on one date has his whole count for it held against the daily limit
  and the rest table of each.
- A pitcher is cleared again if a correction, a ruling or a raised limit puts him back under the limit.
- Pitches are judged by the limits of their own date, at the level of the pitcher's squad. Replacing
  the limits that took effect on a date judges that period's pitches again.
- Pitches over a limit or on a rest day are accepted and counted. They're listed as violations, and the
  service gives no penalty, even for one that's upheld.
- A decision is a repeat if its outcome and note are those of the one in force, whatever its `version`.
  The same outcome and note on other facts are a new decision, which makes earlier versions stale.
- A `confirmed` violation's `pitches`, `daily_limit` and `rest_from` still go by every charged pitch, so
  settling a batter can change them, and reopen its decision.
- A game in which he has only entries of 0 pitches is among a violation's `games`, as in a history. It makes
  no violation, and doesn't put one in that squad's list. But adding or removing it reopens a decision.
- Repeating the dismissal of a `lapsed` violation gets 404, since it's no longer listed.
- A violation's old `version` works again once the facts and the decision are back as they were. So if it's
  upheld, dismissed, and upheld again with the same note, a late repeat of the dismissal is accepted, unless
  it has its `Idempotency-Key`.
- A cursor that can't be read gets the first page of violations, as in the other lists.
- The higher count is taken for each batter. If one book has 5 and 3 and the other has 3 and 5, the
  pitcher is charged 10 until those are settled. One scorer's word counts in full before the other reports.
- If the books name different pitchers or dates for a batter, each is charged until that's settled.
- If the scorers put one batter in different places, both are `one_sided` and both count, until a scorer
  withdraws one or an official voids it.
- A dispute ends by an official's ruling, or when the scorers correct the counts that stand so that they
  agree with each other, and with the ruling if there is one.
- Leaving out an entry of 0 pitches drops a count like any other, so it needs the batter's `version`.
- A ruling overrules both books' counts, including one that a book left out. A count that's changed and
  then changed back is no longer overruled. An entry of 0 that neither the last report nor the ruling
  had is a new count.
- Sending an overruled finished report again doesn't end a batter whom the ruling left open, since it can't
  be told from a late repeat. The report has to differ from the one that was overruled, or the scorer has
  to withdraw that first.
- A ruling can be replaced, but not removed, and is refused if the batter has changed since its `version`.
- A real batter in a voided place is `disputed` until an official rules again, and a pitcher who reaches
  the limit on him gets `at_limit`.
- The current batter is the last one reported, in playing order, in the pitcher's last game of the
  date. No standing account may call him finished, and only the squad in the field sees `finish_batter`.
  He's no longer current once either squad has a batter, on that date, in another game whose last
  session of the date begins at the same time or later. A pitcher's last game is the one whose sessions
  on that date all come after those of his others. So if two of his games took turns on one date, he gets
  `at_limit` in both.
- An account that has an entry of his for the date is never merely behind, even if he left the batter and came
  back. So if home has Al, Cy and Al, away's unfinished Al and Cy makes him `at_limit` until she catches up. If she has
  only Cy, that is merely behind, since it comes before his last entry.
- An account is merely behind only if a single other one has all of its entries before his, including those that
  are overruled.
- A session's time can be changed even once it has pitches. That reorders them, so an official who moves
  it, instead of adding a session, may cause `finish_batter` for the wrong batter, or remove a violation that isn't
  yet upheld. A session that's added before play resumes can give `finish_batter` while another game is played.
- Availability for a date goes by the pitches through that date, and ignores later ones, even in a
  past date's `available_on`. But a batter is no longer current once his suspended game has gone on.
- A report is refused if its pitcher has never been on the fielding squad's roster, or its date isn't
  one of the game's or hasn't come yet. An official has to mend the roster or the schedule first.
- For an adoption, the other book has changed once any of its accounts has, even outside the `half` or for a
  batter with a ruling, and even if it was changed back. A ruling, or a report that's sent again, doesn't change it.
- An adoption is stale if it would take back what she has reported since its version. That's anything of a batter
  whose report she has changed since. Other changes to her book don't matter.
- A repeat of an adoption gets `empty_book` if rulings have since left no batter to copy.
- A player who has left a squad can still be charged in its games, so that late reports count.
- A game can only be scheduled once both squads' levels have limits. A squad's level is fixed once it
  has a game, and a game's squads are fixed once it has a batter, even a voided one.
- A coach loses a player's history when the player leaves the roster.
- Limits, squads, players, games and accounts are never deleted, and no route dismisses the chief.
- `POST /password` also refuses a new password that has a NUL in it, though `/join` doesn't.
- A new password doesn't end the token that set it, so a copy of that very token works until its owner
  logs out with it.
- A chief who is replaced keeps his account, and any job as a coach or a scorer.
- Sizes: a limit is at most 999 pitches and a rest 30 days. A game has at most 20 sessions, 99 innings,
  99 trips through the order and 20 slots in it. A book has at most 500 batters, an account 8 entries
  of 99 pitches, and a history 366 days.
