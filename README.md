# Pitch Counts and Rest

An HTTP service that meters high school pitchers' throws against daily limits and required rest.
Officials enter each level's limits, both teams' scorers report batter by batter, and coaches see who
may pitch on a date. Where the two books disagree, the higher count decides until that's settled.
Pitches on a rest day or past the limit are listed as violations, which officials uphold or dismiss.

## Running it

    stet build
    ADMIN_NAME=chief ADMIN_PASSWORD='a long password' TZ=America/Chicago tmp/main

| Setting | What it's for |
|-|-|
| `ADMIN_NAME`, `ADMIN_PASSWORD` | The chief official. If the name is new, the account is made with that password |
| `TZ` | The federation's time zone, which decides what today is. By default it's the machine's |
| `HOST`, `PORT`, `HOSTS` | Where it listens (127.0.0.1:8080 by default), and the host names that it answers to |
| `DATA` | The folder for its data, which is data/ by default |

**The operator decides who is chief.** At a start where `ADMIN_NAME` names a chief, new or old, every
other chief stops being a chief or an official, and their tokens stop working. What they entered stays.
If it's unset, or names a member who isn't a chief, nobody's role changes, so a former chief's name can't
be used again. If the chief's password is stolen, restart with a name that nobody has and a new password.
Then look through `GET /officials`, and each squad's staff, for anyone whom the thief appointed.

## An example

In another shell, set up a game, and have its scorers disagree:

```sh
url=http://127.0.0.1:8080
field() { sed "s/.*\"$1\":\"\([^\"]*\)\".*/\1/"; }
put() { curl -s -X PUT "$url$2" -H "Authorization: Bearer $1" --json "$3"; echo; }
get() { curl -s "$url$2" -H "Authorization: Bearer $1"; echo; }
chief=$(curl -s $url/login --json '{"name":"chief","password":"a long password"}' | field token)

put $chief /levels/varsity/limits/2026-01-01 '{"daily_limit":110,"rest":[
  {"from_pitches":31,"days":1},{"from_pitches":51,"days":2},{"from_pitches":76,"days":3}]}'
put $chief /squads/oak '{"name":"Oak Hill","level":"varsity"}'
put $chief /squads/elm '{"name":"Elm Park","level":"varsity"}'
put $chief /players/al '{"name":"Al Reyes"}'
put $chief /squads/oak/roster/al ''
put $chief /games/opener '{"home":"oak","away":"elm","sessions":[{"date":"2026-04-06","time":"16:00"}]}'

ann=$(curl -s $url/join --json '{"name":"ann","password":"oak keeps score"}')
bea=$(curl -s $url/join --json '{"name":"bea","password":"elm keeps score"}')
put $chief /squads/oak/staff/$(echo $ann | field id) '{"roles":["coach","scorer"]}'
put $chief /squads/elm/staff/$(echo $bea | field id) '{"roles":["scorer"]}'
ann=$(echo $ann | field token) bea=$(echo $bea | field token)

threw() { echo '{"throws":[{"pitcher":"al","date":"2026-04-06","pitches":'$1'}],"finished":true}'; }
for slot in 1 2 3 4; do
  put $ann /games/opener/batters/top-1-1-$slot/reports/home "$(threw 6)"
  put $bea /games/opener/batters/top-1-1-$slot/reports/away "$(threw 6)"
done
put $ann /games/opener/batters/top-1-1-5/reports/home "$(threw 6)"
put $bea /games/opener/batters/top-1-1-5/reports/away "$(threw 7)"
get $ann '/squads/oak/availability?date=2026-04-07'    # resting, since 31 counts

version=$(get $chief /disputes | field version)
put $chief /games/opener/batters/top-1-1-5/ruling '{"version":"'$version'","account":'"$(threw 6)"'}'
get $ann '/squads/oak/availability?date=2026-04-07'    # cleared, since it was 30
```

## Routes

Bodies are JSON. Officials choose the ids, from lower-case letters, digits and hyphens. A member's id
comes from `/join`. A squad's *staff* are its coaches and scorers, and officials can read all that
they can. Lists marked † come in pages: pass a page's `next` as `?cursor=`, and up to 200 as `?limit=`.

| Route | Who | What |
|-|-|-|
| `POST /join`, `/login`, `/logout` | anyone | `{name, password}` gives an `id` and a bearer `token` |
| `POST /password` | any member | `{password, new_password}` changes the caller's own, and gives 204. The token that sent it goes on working, and the account's others stop. A wrong password gets 403 |
| `GET /officials` | the chief | `{officials: [{id, name}]}`, including the chief |
| `PUT`, `DELETE /officials/:member` | the chief | Appoints or dismisses an official |
| `PUT /levels/:level/limits/:from` | officials | `{daily_limit, rest: [{from_pitches, days}]}`, from that date on |
| `GET /levels/:level/limits` | any member | The level's limits, by date |
| `PUT /squads/:squad` | officials | `{name, level}` |
| `GET /squads` † | any member | The squads that the caller may see |
| `PUT`, `DELETE /squads/:squad/staff/:member` | officials | `{roles}`, with `coach`, `scorer` or both |
| `PUT /players/:player`, `GET /players` † | officials | `{name}` |
| `PUT`, `DELETE /squads/:squad/roster/:player` | officials | A player joins or leaves |
| `GET /squads/:squad/staff`, `/roster`, `/games` † | its staff | |
| `PUT /games/:game` | officials | `{home, away, sessions: [{date, time}]}`. To resume a suspended game, send it again with another session, even on the same date |
| `GET /games/:game` | both staffs | The game and both rosters |
| `PUT`, `DELETE /games/:game/batters/:batter/reports/:side` | that side's scorers | An account of the batter. The side is `home` or `away`. Taking anything back needs a `version` |
| `GET /games/:game/batters?unsettled=` | both staffs | Both books side by side, each pitcher's totals, and the scoresheet's `version`. `unsettled=true` lists only `disputed` and `one_sided` batters, and has no `version` but theirs |
| `POST /games/:game/books/:side/adopt` | that side's scorers | `{version, half}` makes that book a copy of the other, and gives the whole scoresheet |
| `GET /disputes` † | officials | Every batter that's `disputed` or `one_sided` |
| `PUT /games/:game/batters/:batter/ruling` | officials | `{version, account, note}`, with the `version` that the official saw |
| `GET /squads/:squad/availability?date=` | its staff | Who may pitch, today by default |
| `GET /squads/:squad/roster/:player/days?from=&through=` | its coaches | His pitches and rest, for every squad |
| `GET /violations?state=` † | officials | Every violation, or those in one state |
| `GET /squads/:squad/violations?state=` † | its coaches | Those with a pitch for that squad. A coach sees only its current players' |
| `PUT /violations/:player/:date/:kind/decision` | officials | `{version, outcome, note}`, with the `version` that the official saw. It gives 204 |
| `GET /healthz` | anyone | |

**A game's sessions** put a date's pitches in order. If a game resumes on the date that it was suspended,
add the session when play resumes, and leave the first one's time as it was.

**A batter** is named by his place in the scorebook, which is how the books are aligned. `top-3-2-7`
is in the top of the third, on the second trip through the batting order, in the seventh slot. So a
batter whom one scorer misses doesn't shift the rest. He's `agreed`, `disputed`, `one_sided` (in only
one book) or `settled`.

**Scorers should number batters as they came up, even out of turn.** If the fourth in the lineup bats before
the third, he goes in slot 3, and the third in slot 4. Reports can't show who batted first, so the order of places
is taken as the order of play, and **`over_limit` and `finish_batter` depend on it.** Batters who are written in
their lineup slots instead can hide a violation, confirm a false one, or give `finish_batter` for the wrong batter.

**An account** is `{throws: [{pitcher, date, pitches}], finished}`. `throws` has a second entry if the
pitcher changes, or the game is suspended, in the middle of the batter. A new report replaces that
side's last one, so a scorer can send it pitch by pitch with `"finished": false`, or to correct it.

**A ruling** overrules both books' counts. Each stays overruled, for its pitcher and date, until that
scorer changes that very count or withdraws the report, and the ruling's count stands in for it. A new or
changed count is charged at once, and reopens the dispute if it differs from the ruling. A scorer who marks
the batter finished ends him, even if the ruling left him open. On the scoresheet, a report's `account` is
what the scorer sent, `overruled_throws` is its entries that are overruled, and `overruled` says whether
they all are.

A ruling with no throws voids the batter, who stays void until a count changes. **A scorer who needs a
voided place for a real batter should withdraw the old report first,** or a count that happens to be the
same stays overruled.

**Taking something back** needs the batter's current `version`, which is in the scoresheet and in the
reply to each report. Send it beside `throws` in a report, and as `?version=` in a withdrawal. A
withdrawal always takes something back. A report does if, against that side's last one, it lowers or
drops a pitcher's count for a date, or turns finished into unfinished. With no version such a write
gets 409 `needs_version`, with any other 409 `stale_version`, and nothing changes. Other reports are
accepted whatever version they have.

**An adoption** gives her the other book's account of each batter, and withdraws her reports of batters that
it doesn't have. An optional `half`, `top` or `bottom`, limits that to those batters, in every inning. It goes
in the body, and gets 400 in the URL. With no `half`, one in which the other book has no batters to copy is left
alone. It's a copy made once, and a batter whose account was already the same keeps his `version`. Send the
`version` of the whole scoresheet that she saw. The first of these that applies is the answer, and a refusal changes
nothing:

| If | She gets |
|-|-|
| The other book has no batters to copy in her `half`, or in either if she gave none | 409 `empty_book` |
| There's nothing to change | 200, whatever the version |
| The other book has changed since that version | 409 `stale_version` |
| It would take something back from a batter whose report she has changed since | 409 `stale_version` |
| A report of one of the accounts would be refused, or her book would have over 500 batters | That 409 |

Each account is saved as her own report would be, so its batter ends up `agreed` or gone. **A batter who has a
ruling is left alone,** even if he's `disputed`, or was ruled on after she read the scoresheet. His reports and
`version` stay as they are, and he isn't a batter to copy. She can still report or withdraw him by hand.

**A write that gets no answer** can be sent again, and counts once. A withdrawal that had already been
saved then gets 404. However late a repeat comes, it can't lower a count or reopen a finished batter.
But it can still raise a count that was corrected downward or withdrawn, or finish a batter who was
reopened. To stop that for a day, send one batter's writes in order, each with its own
`Idempotency-Key` header.

**Availability** gives these for each player:

| Field | Meaning |
|-|-|
| `status` | `cleared`, `finish_batter` (at the limit, and may only finish this batter), `at_limit` or `resting` |
| `pitches`, `daily_limit` | His count on that date, for every squad, and the lowest limit that applies |
| `pitches_left` | Throws until that limit, or 0 unless he's cleared |
| `pitches_before_more_rest` | How many of those he can throw without needing another day of rest |
| `available_on` | The first date, from that one on, when he can face a new batter, going by his pitches through that date |

**An account that's merely behind doesn't end his batter,** as when he has relieved someone or resumed a suspended
game, and the other book hasn't caught up. That's an unfinished report or ruling that lacks his entry for the date,
and whose entries, by pitcher and date, all come before his in an account where his count stands. A void always
ends the batter.

**Violations** go by the charged counts, limits and schedule as they now stand, and entries of 0 pitches
play no part. The newest date comes first, then they go by player id, with `over_limit` before `rest_day`.

| Field | Meaning |
|-|-|
| `player`, `date`, `kind` | `rest_day` if he pitched on a day of required rest. `over_limit` if his count, less that date's pitches to his last batter, is at least the limit |
| `evidence` | `confirmed` if it also holds counting only `agreed` and `settled` batters, and otherwise `provisional`. `lapsed` if it was upheld and no longer holds |
| `pitches`, `games` | That date's, as a history shows them |
| `rest_from` | For a `rest_day`, the dates whose rest covers it, oldest first |
| `daily_limit` | For an `over_limit`, the lowest of the levels that he pitched at that date |
| `decision` | The latest `{outcome, note}`, which is left out if there's none |
| `state` | `upheld` or `dismissed` while that decision is in force, and otherwise `open` |
| `version` | What a decision has to give. It changes with the facts or the decision |

**The schedule can't always tell which game was his last.** Any of his games may have been, unless another
of them has all its sessions of that date later. An `over_limit` is listed if it holds for any possible last
game, and `confirmed` only if it holds for them all. So when his games begin together or take turns, one
can be listed though he began no batter at the limit, and a real one can stay `provisional`, and so can't be
upheld, though every batter is agreed.

**A decision** is in force just while the facts are those that the official saw. They're `evidence`,
`pitches`, `games`, and `rest_from` or `daily_limit`. It gets 404 if the violation isn't listed, then 409
`stale_version`, and then 409 `not_confirmed` for upholding one that isn't `confirmed`. Repeating the one in
force gets 204. An upheld violation that no longer holds stays listed, `open` and `lapsed`, with the facts
that were upheld, until it's dismissed or holds again. No decision changes a count or anyone's availability.

## What's proved, and what's tested

**Proved,** for every input and whatever is stored. Only the rules under "Who may write" cover whole routes.
For the others, it's only tested that a route passes on what was sent, applies the rule and shows the answer.
The proofs trust the store and the server library's sign-in, and don't rule out a request that fails with 500.

*Counts and disputes*
- A batter is charged at the highest count among the two reports and the ruling, leaving out counts
  that are overruled. A ruling sets the count. No scorer's report takes it below the ruling's, or below
  a count in the other book that isn't overruled.
- A count that's the same as in that side's last report is charged as before. If they all are, the batter
  keeps his status, and a voided one stays void unless the report names another pitcher or date.
- A new or changed count is charged at once, and is disputed if the ruling differs. A changed report that
  calls the batter finished ends him.
- A batter is `disputed` exactly when two of the books and the ruling differ on some pitcher's count for
  some date, with the ruling's count standing in for an overruled one. Otherwise he's `settled` if he has a
  ruling, `agreed` if he's in both books, and `one_sided` if not.
- Repeating the last report, withdrawal or ruling leaves a batter as it was, and so does repeating a
  report that has just been overruled. Saving a batter changes no other.
- A report or a withdrawal that takes something back needs the batter's current version, and changes nothing
  without it. Other reports need none. A report that's accepted without it lowers nobody's charge, and leaves
  a finished batter finished.

*Adoptions*
- In each half that it copies, an adoption does to each batter with no ruling just what her own report of the other
  book's account, or her withdrawal, would. A batter whose accounts were the same keeps his version, and no other
  batter changes. The halves are those that she asked for, in which the other book has a batter to copy.
- An adopted batter ends up `agreed` or gone, and is charged what the other book has.
- An adoption never changes a batter who has a ruling, or leaves her book with nothing of a half that it had.
- A scoresheet that has a `version` shows both books' accounts of every batter in the game.
- An adoption is refused if the other book has nothing to copy. One that would change something is refused if
  the other book has changed since its version, or if it would take something back from a batter who has
  changed since. Nothing else makes it empty or stale. That it's otherwise accepted, and which code a refusal
  has, are only tested.
- A late adoption never lowers the charge for a batter who has changed since its version, or makes him unfinished.

  In these last two, "changed since" goes by versions. It's only tested that a scoresheet's version is written
  and read back rightly, and that a batter who changes gets a later one.

*Availability*
- A player's count for a date is what he's charged on that date for every stored batter, in any game,
  inning or squad. It's judged by the limits in force on that date, at the level of each squad that he
  threw a pitch for.
- He's cleared exactly when it's not a rest day and his count is under every limit that applies.
  Under the same limits, higher counts never clear someone whom lower ones wouldn't.
- He gets `finish_batter` exactly when he's at the limit, isn't resting, and began the current batter
  under it, for the squad that asks. The current batter is the last one who isn't void, in playing order, of his
  last game of the date, going by the schedule. There's none if that batter's ruling has no throws, or if the ruling,
  or a report that isn't overruled, calls him finished. Nor is there if one of those has a count that stands for
  another pitcher or date with no entry of his after it, unless it's merely behind. Nor is there once either squad
  has a batter on that date in another game that last began or resumed at the same time or later.
- If he's cleared, throwing `pitches_before_more_rest` for that squad adds no rest day. One more pitch does, or
  goes over the limit.
- He's cleared on `available_on`, unless he has pitches after the date that was asked about. He isn't cleared
  on any earlier date, back to the one that was asked about.

*Violations*
- Given the dates on which a player pitched, each kind of violation is found on one exactly when it holds,
  with the right `evidence`, `pitches` and `daily_limit`, and the right dates in `rest_from`.
- A confirmed violation stays confirmed after any adoption, and after any report, withdrawal or ruling on a new,
  `disputed` or `one_sided` batter. One on an `agreed` or `settled` batter can undo it, even if just one scorer
  sends it, unless he's left `agreed` or `settled` with the same counts.
- A violation whose latest decision is `upheld` is always found for its player, even once it no longer holds.
- A violation is `upheld` or `dismissed` exactly when that's its latest decision, and that was saved with the
  present facts. A decision on a listed violation is accepted exactly when it has the current version or
  repeats the one in force, and doesn't uphold what isn't confirmed.

*Who may write*
- No route lets anyone but an official change limits, squads, staff, players, rosters, games, rulings
  or decisions, or anyone but a team's own scorers change the accounts in its book. None removes a decision.
- Only an official can overrule a count, and the batter then has a ruling. The count stays overruled in that
  book until its scorer changes it or withdraws the report. If the other scorer changes her own count to
  the same number, hers is charged.

**Checked at every write:** pitches belong to a game's dates and to the squad in the field, a game
keeps the squads and dates of its pitches, a book stays within its quota, and a book gets a later version
whenever one of its accounts changes.

**Only tested:**
- That a route saves the account that was sent, and that availability and history ask about the right
  players, date and limits, and show the answer. The whole server is compared with a plain model, with
  home and visiting pitchers, later innings and trips, doubleheaders, and limits that change.
- That `finish_batter` is only for the batter on whom he really reached the limit, when games take turns
  on one date and the schedule and the book are kept truly. That true accounts which lag never stop a reliever
  who's new to the batter, or a pitcher who resumes one on a later date.
- Finding the dates on which a player pitched, and gathering his violations from them with their `games`,
  which is compared with the plain model. That any batter begun at the limit has his violation listed, even
  when games take turns.
- The lists of violations, with their order, pages and filters, and a `lapsed` one's facts. That a decision is
  saved on the violation that it names and changes no availability, and that a `version`, which is a hash,
  changes with the facts and the decision.
- That a scorer adopts only accounts that were on the scoresheet that she saw, and that a `half` in the URL is
  refused. Adoptions of any lateness are compared with the plain model.
- The list of disputes, the scoresheet's totals and overruled entries, the replies' JSON, who may read
  what, and who may list and appoint officials.
- That a new password or a new chief ends the right tokens, and that a start which names a chief leaves
  him the only one, even after a crash. It's proved only that a start picks nobody to depose unless the
  member whom it found for `ADMIN_NAME` is a chief, and never picks him.
- That acknowledged reports, corrections, withdrawals, rulings and decisions survive crashes, power cuts,
  disk faults and people who write at once. The counts are checked before any retry, and again after it.
  The same goes for an adoption, and that it's saved whole or not at all.
- The largest game that's allowed, on the built server.

A season of 300 squads and 250,000 batters took under 100 MB of memory when it was measured by hand,
and a squad's availability took about 3 ms. A page of a squad's violations took about 2 ms. A page of the
officials' took about 0.25 s, or 0.6 s with a new pitcher for every two batters and every outing a violation.
That list reads every stored batter, so its time grows with each season that's kept.
The largest adoption, which changes 1,000 batters, took 0.1 to 0.2 s.
