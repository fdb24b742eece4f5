# Reviews

Both bugs below have since been mended, and so have gaps 1 and 2. For gap 8, README.md tells scorers how to number
batters. The owner keeps the other gaps as limits, which README.md and NOTES.md name.

## 8 January 2027, at e0d3ed1

All of this was tried on the built server:
- 13,000 random reports, withdrawals, rulings and late adoptions, against a model written for this review.
  It had two levels, changing limits and games that take turns. Scoresheets, counts, rest, and every page
  of disputes and violations matched, and the lists did again after a kill. It didn't judge `finish_batter`.
- Odd dates, times, names, JSON and cursors, repeats with and without a key, and 29 requests from each of a
  stranger, a new member, and the other team's scorer and coach. README.md's example, and replacing the chief.
- 150 races of an adoption with a report or another adoption, and 12 kills around a large one. Each was
  saved whole or not at all.
- A second server on the same data, a linked data folder, and a data file cut short. After a kill, a file
  that has lost its end opens without those writes, and logs that. One cut in half is refused.
- Four seasons, or a million batters. The officials' violations took 1.3 s, and a restart 3 s.

In the cases below the limit is 110, with a day of rest from 31 pitches. Batters are Al's, on 6 April 2026,
in order from `top-1-1-1`, and finished unless it says otherwise.

### Bug: a scorer adopts accounts that weren't on the scoresheet that she saw

**Input.** Home has 20, 7 and 4. Away has 20, 5 and 3. An official rules 6 for the second batter, so Al has
30 and is `cleared` on 7 April. Away reads `GET /games/:game/batters?unsettled=true`, which lists only the
third batter, and adopts with that reply's `version`.

**Right answer.** Home's 7 isn't copied, whether or not the call is refused, and Al stays at 30. The ticket
says that a scorer must never adopt an account that wasn't on the scoresheet that she saw (rule 18).

**What it did.** It gave 200, and copied the 7. The second batter is `disputed` again, and Al has 31 and is
`resting` on 7 April.

It needs no ruling, and can err the unsafe way too. Home has 55, 54 and an unfinished 3, and away has 55, 53
and 3. That list has only the second batter. Adopting with its version also reopens the third, and Al goes
from `at_limit` to `finish_batter` with 112.

NOTES.md has this as an open question. It's listed as a bug because the rule is one that must hold.

### Known gaps that could hurt, for the owner to decide

README.md or NOTES.md names each of these, and each happened when it was tried. The first two are new with
adoptions.

1. **An adoption brings back a count that an official threw out.** Home has 24 and 7, away has 24 and 5, and
   the ruling is 6. Away adopts, and Al goes from 30 to 31, `disputed` and `resting`. That happens even if the
   ruling came after she read the scoresheet. A voided batter comes back too: home has 28 and a voided 5, away
   has 28, and Al goes from 28 to 33. The ticket says that an adoption leaves nothing `disputed`.
2. **An adoption with no `half` erases a half that only she kept.** Home has one batter in the top. Away has
   him too, and 80 pitches by Bo in the bottom. She adopts, and Bo goes from `resting` until 10 April to
   `cleared`, with no pitches on the scoresheet. The ticket asks for this, but `"half": "bottom"` would have got
   `empty_book`. A `?half=top` that's put in the URL by mistake is ignored, and erases them too.
3. **A real violation can be impossible to uphold.** A game has sessions at 10:00 and 17:00, and another has
   one at 13:00. Al throws 50 and 50 in the first, 12 in the other, and then 3 back in the first. Every batter
   is `agreed`, but the `over_limit` stays `provisional`, and upholding it gets 409 `not_confirmed`.
4. **A pitcher's own scorer can reopen an upheld violation.** Both books have 55, 55 and 3, and it's upheld.
   She corrects her 3 to 2. It's `open` and `provisional`, though he still began that batter at 110.
5. **A late repeat with no `Idempotency-Key` undoes a correction.** Home has 24 and 7, and corrects the 7 to 6.
   The first report comes again, and Al is `resting` with 31. A repeated adoption likewise puts back a batter
   whom she has since withdrawn. A late dismissal undoes a violation that was upheld again with the same note.
6. **A real batter in a voided place can go uncharged.** Home has 28 and a voided 5, and then reports a real
   batter of 5 in that place. She gets 200, but Al stays at 28 and is `cleared` on 7 April, and that batter
   isn't among the disputes.
7. **Changing a password doesn't end the token that was used for it,** so a thief's copy of it still works.

## 8 January 2027, a second look, at deb43d1

The code hasn't changed since the review above, so its bug and gaps stand. This one looked where that one didn't,
on the built server:
- `finish_batter`, histories and violations against what really happened on the field, over 27,000 pitches that
  were sent one by one. There were relievers, doubleheaders, suspensions in the middle of a batter, players at two
  levels, and one scorer who lagged. Nobody was wrongly cleared or let finish, and no violation was missed.
- Data from the builds at 4ad37b2 and 34a934a. It opens unchanged, and those builds refuse the newer data.
- Misspelt and far-off time zones, and starts with a respelt, empty, taken or former `ADMIN_NAME`, or a bad password.
- 80 dismissals of a scorer or an official who was writing, a stop while busy, and a data file that can't grow.
- Idempotency keys across a new login, a new password, a kill and a dismissal. One scorer's thousands of keyed
  adoptions, with 280 KB replies and 512 MB of memory, didn't shut out another.
- Moving a game's pitches to another date, odd values of `half`, and a coach's list among 1,500 squads.

The cases below are written as those above are. Both books have each batter unless it says otherwise.

### Bug: a book that's merely behind stops a pitcher from finishing his batter

It's rare, and it errs on the safe side.

**Input.** Al throws 54 and 54 in a game at 10:00. In a game at 16:00, both books have an unfinished 2 by Cy at
`top-1-1-1`. Al relieves him, and home reports Cy 2 and Al 2, unfinished. Away hasn't sent anything more yet.

**Right answer.** `finish_batter`, with 110. He began that batter at 108, and SPEC.md lets him finish. README.md
ends the batter only once a report or the ruling "says that he's done", and away's doesn't. NOTES.md says that one
scorer's word counts in full before the other reports.

**What it did.** `at_limit`, until away caught up. With no report from away at all, it gave `finish_batter`.

The same happens when the 16:00 game is resumed from 4 April, and the earlier 2 are Al's own on that date. And if
an official has ruled on the earlier 2, leaving the batter unfinished, he stays `at_limit` even once both books have
Al's new pitches.

### More gaps that could hurt, for the owner to decide

Each happened when it was tried. README.md or NOTES.md names the last three, but not the first.

8. **Batting out of order can hide a violation, or confirm a false one.** The slots are taken for the order of
   play. Al throws 55 and 50, and then the fourth slot bats before the third. With 5 and then 4, he began a batter
   at 110 and nothing is listed, against rule 12. With 2 and then 6, he began his last at 107 and has a `confirmed`
   `over_limit`. Scorers could avoid it by numbering batters as they came up, but nothing tells them to.
9. **An official's slip in the schedule can give `finish_batter` wrongly.** Al has 55, 54 and an unfinished 3 at
   10:00, and the game is suspended. If its 17:00 session is added at once, he still has `finish_batter` while Oak
   plays another game at 13:00. Moving a session is worse. Al has 50, 50 and an unfinished 5 at 10:00, and then 5
   and 3 in a game at 13:00. The first game's time is changed to 17:00, so he goes from `at_limit` to
   `finish_batter`, and his `confirmed` `over_limit`, which nobody had yet upheld, leaves the list.
10. **A batter whom both books call finished can stay open.** After 55 and 54, home has 3 and away has 4, and the
    ruling is an unfinished 3. Both scorers send their finished reports again and get 200. Al keeps `finish_batter`.
11. **One report in a game with the wrong squads fixes them for good, if it's voided.** Even after the scorer has
    withdrawn it, swapping home and away gets 409 `has_pitches`. The official has to make another game, and the
    wrong one stays in both squads' lists.
