# Pitch Counts and Rest

This HTTP service tells a high school baseball coach who may pitch on a date, and how many throws each player has
left. A state federation protects young pitchers with a daily limit, and by requiring more days of rest after more
pitches. Its officials enter those limits, and both teams' scorers report each game batter by batter. Where the
scorers disagree, the higher count decides until that's settled.

Pitches on a rest day or past the limit are accepted and counted like any others. They're listed as violations,
which officials uphold or dismiss. The service itself gives no penalty.

## Finding out who may pitch

Build the server, and start it with a name and a password for the chief official. It keeps its data in data/.

```sh
stet build
ADMIN_NAME=chief ADMIN_PASSWORD='a long password' TZ=America/Chicago tmp/main
```

Then run this in another shell. It needs curl 7.82 or later, and a server that began with no data.

```sh
url=http://127.0.0.1:8080
field() { sed "s/.*\"$1\":\"\([^\"]*\)\".*/\1/"; }
put() { curl -fsS -o /dev/null -X PUT "$url$2" -H "Authorization: Bearer $1" --json "$3"; }
get() { curl -fsS "$url$2" -H "Authorization: Bearer $1"; echo; }

# The chief sets the limits, and enters two squads, a pitcher and a game.
chief=$(curl -s $url/login --json '{"name":"chief","password":"a long password"}' | field token)
put $chief /levels/varsity/limits/2026-01-01 '{"daily_limit":110,"rest":[
  {"from_pitches":31,"days":1},{"from_pitches":51,"days":2},{"from_pitches":76,"days":3}]}'
put $chief /squads/oak '{"name":"Oak Hill","level":"varsity"}'
put $chief /squads/elm '{"name":"Elm Park","level":"varsity"}'
put $chief /players/al '{"name":"Al Reyes"}'
put $chief /squads/oak/roster/al ''
put $chief /games/opener '{"home":"oak","away":"elm","sessions":[{"date":"2026-04-06","time":"16:00"}]}'

# Ann and Bea sign up. The chief makes Ann Oak's coach and scorer, and Bea Elm's scorer.
ann=$(curl -s $url/join --json '{"name":"ann","password":"oak keeps score"}')
bea=$(curl -s $url/join --json '{"name":"bea","password":"elm keeps score"}')
put $chief /squads/oak/staff/$(echo $ann | field id) '{"roles":["coach","scorer"]}'
put $chief /squads/elm/staff/$(echo $bea | field id) '{"roles":["scorer"]}'
ann=$(echo $ann | field token) bea=$(echo $bea | field token)

# They agree that Al threw 6 pitches to each of four batters. For the fifth, Ann has 6 and Bea has 7.
threw() { echo '{"throws":[{"pitcher":"al","date":"2026-04-06","pitches":'$1'}],"finished":true}'; }
for slot in 1 2 3 4; do
  put $ann /games/opener/batters/top-1-1-$slot/reports/home "$(threw 6)"
  put $bea /games/opener/batters/top-1-1-$slot/reports/away "$(threw 6)"
done
put $ann /games/opener/batters/top-1-1-5/reports/home "$(threw 6)"
put $bea /games/opener/batters/top-1-1-5/reports/away "$(threw 7)"
get $ann '/squads/oak/availability?date=2026-04-07'

# The chief rules that it was 6, and Ann asks again.
version=$(get $chief /disputes | field version)
put $chief /games/opener/batters/top-1-1-5/ruling '{"version":"'$version'","account":'"$(threw 6)"'}'
get $ann '/squads/oak/availability?date=2026-04-07'
```

It prints two answers. In the first, the higher count gives Al 31 pitches, so he has to rest on the next day. In the
second, the ruling has made it 30, so he's cleared, and can throw 30 more before he would need a day of rest.

```json
{"date":"2026-04-07","players":[{"id":"al","name":"Al Reyes","status":"resting","pitches":0,"daily_limit":110,"pitches_left":0,"pitches_before_more_rest":0,"available_on":"2026-04-08"}]}
{"date":"2026-04-07","players":[{"id":"al","name":"Al Reyes","status":"cleared","pitches":0,"daily_limit":110,"pitches_left":110,"pitches_before_more_rest":30,"available_on":"2026-04-07"}]}
```

## The words that this page uses

- A **squad** is one of a school's teams, and plays at a **level**, such as varsity. Each level has its own limits.
  A squad's **staff** are its coaches and scorers. This page calls a scorer "she", and a pitcher or a batter "he".
- A **batter** is one turn at the plate. An **account** says what happened in it: who pitched, on what date, how many
  pitches, and whether the batter is finished. It has an **entry** for each stretch by one pitcher on one date.
  A **count** is all that an account gives one pitcher on one date.
- A **report** is a scorer's account. A team's **book** is its reports of one game, and the **scoresheet** shows the
  game's two books side by side.
- A **ruling** is an official's account. It **overrules** the counts that the books had then. A count **stands** if
  it's the ruling's, or if it's in a report and isn't overruled.
- For each batter, a pitcher is **charged** the highest of his counts that stand. His limit and his rest go by what
  he's charged.
- A batter is `disputed` if the counts that stand differ. Otherwise he's `settled` if he has a ruling, `agreed` if
  he's in both books, and `one_sided` if he's in only one. `disputed` and `one_sided` batters are **unsettled**.

## Settings

| Setting | What it's for |
|-|-|
| `ADMIN_NAME`, `ADMIN_PASSWORD` | The chief official. If the name is new, the account is made with that password |
| `TZ` | The federation's time zone, which decides what today is. By default it's the machine's |
| `HOST`, `PORT`, `HOSTS` | Where it listens (127.0.0.1:8080 by default), and the host names that it answers to |
| `DATA` | The folder for its data, which is data/ by default |

**The operator decides who is chief.** At a start where `ADMIN_NAME` names a chief, new or old, every
other chief stops being a chief or an official, and their tokens stop working. What they entered stays.
If it's unset, or names a member who isn't a chief, nobody's role changes, so a former chief's name can't
be used again. If the chief's password is stolen, restart with a name that nobody has and a new password.
Then look through `GET /officials`, and each squad's staff, for anyone whom the thief appointed.

## Routes

Bodies are JSON. Officials choose the ids, from lower-case letters, digits and hyphens. A member's id comes from
`/join`. Officials can read all that a squad's staff can. Lists marked † come in pages: pass a page's `next` as
`?cursor=`, and up to 200 as `?limit=`. A cursor that can't be read gets the first page.

| Route | Who | What |
|-|-|-|
| `POST /join`, `/login`, `/logout` | anyone | `{name, password}` gives an `id` and a bearer `token` |
| `POST /password` | any member | `{password, new_password}` changes the caller's own, and gives 204. The token that sent it goes on working, and the account's others stop. A wrong password gets 403 |
| `GET /officials` | the chief | `{officials: [{id, name}]}`, including the chief |
| `PUT`, `DELETE /officials/:member` | the chief | Appoints or dismisses an official |
| `PUT /levels/:level/limits/:from` | officials | `{daily_limit, rest: [{from_pitches, days}]}`, from that date on |
| `GET /levels/:level/limits` | any member | The level's limits, by date |
| `PUT /squads/:squad` | officials | `{name, level}` |
| `GET /squads` † | any member | The squads that the caller may see |
| `PUT`, `DELETE /squads/:squad/staff/:member` | officials | `{roles}`, with `coach`, `scorer` or both |
| `PUT /players/:player`, `GET /players` † | officials | `{name}` |
| `PUT`, `DELETE /squads/:squad/roster/:player` | officials | A player joins or leaves |
| `GET /squads/:squad/staff`, `/roster`, `/games` † | its staff | |
| `PUT /games/:game` | officials | `{home, away, sessions: [{date, time}]}`. To resume a suspended game, send it again with another session, even on the same date |
| `GET /games/:game` | both staffs | The game and both rosters |
| `PUT`, `DELETE /games/:game/batters/:batter/reports/:side` | that side's scorers | An account of the batter. The side is `home` or `away`. Taking anything back needs a `version` |
| `GET /games/:game/batters?unsettled=` | both staffs | Both books side by side, each pitcher's totals, and the scoresheet's `version`. `unsettled=true` lists only `disputed` and `one_sided` batters, and has no `version` but theirs |
| `POST /games/:game/books/:side/adopt` | that side's scorers | `{version, half}` makes that book a copy of the other, and gives the whole scoresheet |
| `GET /disputes` † | officials | Every batter that's `disputed` or `one_sided` |
| `PUT /games/:game/batters/:batter/ruling` | officials | `{version, account, note}`, with the `version` that the official saw |
| `GET /squads/:squad/availability?date=` | its staff | Who may pitch, today by default |
| `GET /squads/:squad/roster/:player/days?from=&through=` | its coaches | His pitches and rest, for every squad |
| `GET /violations?state=` † | officials | Every violation, or those in one state |
| `GET /squads/:squad/violations?state=` † | its coaches | Those with a pitch for that squad. A coach sees only its current players' |
| `PUT /violations/:player/:date/:kind/decision` | officials | `{version, outcome, note}`, with the `version` that the official saw. It gives 204 |
| `GET /healthz` | anyone | |

## Keeping a book

**A game's sessions** are the times at which play begins or resumes, and they put a date's pitches in order. If a game
resumes on the date that it was suspended, add the session when play resumes, and leave the first one's time as it was.

**A batter is named by his place in the scorebook,** which is how the books are aligned. `top-3-2-7` is in the top of
the third, on the second trip through the batting order, in the seventh slot. So a batter whom one scorer misses
doesn't shift the rest.

**Scorers should number batters as they came up, even out of turn.** If the fourth in the lineup bats before the
third, he goes in slot 3, and the third in slot 4. The order of places is taken as the order of play.

**An account** is written as `{throws: [{pitcher, date, pitches}], finished}`. `throws` has a second entry if the
pitcher changes, or the game is suspended, in the middle of the batter. A new report replaces that side's last one,
so a scorer can send it pitch by pitch with `"finished": false`, or to correct it.

**Taking something back** needs the batter's current `version`, which is in the scoresheet and in the
reply to each report. Send it beside `throws` in a report, and as `?version=` in a withdrawal. A
withdrawal always takes something back. A report does if, against that side's last one, it lowers or
drops a pitcher's count for a date, or turns finished into unfinished. With no version such a write
gets 409 `needs_version`, with any other 409 `stale_version`, and nothing changes. Other reports are
accepted whatever version they have.

**A write that gets no answer** can be sent again, and counts once. A withdrawal that had already been saved then
gets 404. However late a repeat comes, it can't lower a count or reopen a finished batter. To have it change nothing
at all for a day, send one batter's writes in order, each with its own `Idempotency-Key` header.

## Settling a dispute

A dispute ends when the scorers correct the counts that stand so that they agree, with each other and with any
ruling. It also ends when an official rules, or when one scorer adopts the other's book.

**A ruling** overrules both books' counts. It's refused if the batter has changed since its `version`, and it can be
replaced but not removed. Each count stays overruled, for its pitcher and date, until its scorer changes that very
count or withdraws the report, and the ruling's count stands in for it. A new or changed count is charged at once,
and reopens the dispute if it differs from the ruling. A scorer who changes her report to call the batter finished
ends him, even if the ruling left him open. A ruling with no throws **voids** the batter, who stays void until a count
changes.

On the scoresheet, a report's `account` is what the scorer sent, `overruled_throws` is its entries that are
overruled, and `overruled` says whether they all are.

**An adoption** lets a scorer make her book a copy of the other team's, as when she has fallen a slot behind. It
gives her book the other's account of each batter, and withdraws her reports of batters that the other doesn't have.
An optional `half`, `top` or `bottom`, limits that to those batters, in every inning. It goes in the body, and gets
400 in the URL. If she gives no `half`, one in which the other book has no batters to copy is left alone. The copy is
made once, and a batter whose account was already the same keeps his `version`.

She sends the `version` of the whole scoresheet that she saw. The first of these that applies is the answer, and a
refusal changes nothing:

| If | She gets |
|-|-|
| The other book has no batters to copy in her `half`, or in either if she gave none | 409 `empty_book` |
| There's nothing to change | 200, whatever the version |
| The other book has changed since that version | 409 `stale_version` |
| It would take something back from a batter whose report she has changed since | 409 `stale_version` |
| A report of one of the accounts would be refused, or her book would have over 500 batters | That 409 |

Each account is saved as her own report would be, so its batter ends up `agreed` or gone. **A batter who has a
ruling is left alone,** even if he's `disputed`, or was ruled on after she read the scoresheet. His reports and
`version` stay as they are, and he isn't a batter to copy. She can still report or withdraw him by hand.

## Availability

A squad's availability gives these fields for each player:

| Field | Meaning |
|-|-|
| `status` | `cleared`, `finish_batter` (at the limit, and may only finish this batter), `at_limit` or `resting` |
| `pitches`, `daily_limit` | His count on that date, for every squad, and the lowest limit that applies |
| `pitches_left` | Throws until that limit, or 0 unless he's cleared |
| `pitches_before_more_rest` | How many of those he can throw without needing another day of rest |
| `available_on` | The first date, from that one on, when he can face a new batter, going by his pitches through that date |

**The current batter** is the only one whom a pitcher at the limit may finish, and only for the squad in the field.
It's the last batter who isn't void, in playing order, of the pitcher's last game of the date. That's the game whose
sessions on that date all come after those of his others. A count of his has to stand for that batter on that date,
and he has no current batter if any of these is true:
- The batter's ruling has no throws.
- The ruling calls the batter finished, or a report does that has been made or changed since any ruling.
- One of those accounts has a count that stands for another pitcher or date, with no entry of his after it, and it
  isn't merely behind.
- Either squad has a batter on that date in another game, which last began or resumed at the same time or later.

An account is **merely behind** if it just hasn't caught up, as when he has relieved someone or resumed a suspended
game. That's an unfinished report or ruling that lacks his entry for the date, and whose entries, by pitcher and date,
all come before his in an account where his count stands.

## Violations

Violations go by the charged counts, limits and schedule as they are now, and entries of 0 pitches play no part. The
newest date comes first, then they go by player id, with `over_limit` before `rest_day`.

| Field | Meaning |
|-|-|
| `player`, `date`, `kind` | `rest_day` if he pitched on a day of required rest. `over_limit` if his count, less that date's pitches to his last batter, is at least the limit |
| `evidence` | `confirmed` if it also holds counting only `agreed` and `settled` batters, and otherwise `provisional`. `lapsed` if it was upheld and no longer holds |
| `pitches`, `games` | That date's, as a history shows them |
| `rest_from` | For a `rest_day`, the dates whose rest covers it, oldest first |
| `daily_limit` | For an `over_limit`, the lowest of the levels that he pitched at that date |
| `decision` | The latest `{outcome, note}`, which is left out if there's none |
| `state` | `upheld` or `dismissed` while that decision is in force, and otherwise `open` |
| `version` | What a decision has to give. It changes with the facts or the decision |

The schedule can't always tell which game was his last. Any of his games may have been, unless another of them has
all its sessions of that date later. An `over_limit` is listed if it holds for any possible last game, and `confirmed`
only if it holds for them all.

**A decision** is in force just while the facts are those that the official saw. They're `evidence`,
`pitches`, `games`, and `rest_from` or `daily_limit`. It gets 404 if the violation isn't listed, then 409
`stale_version`, and then 409 `not_confirmed` for upholding one that isn't `confirmed`. Repeating the one in
force gets 204. An upheld violation that no longer holds stays listed, `open` and `lapsed`, with the facts
that were upheld, until it's dismissed or holds again. No decision changes a count or anyone's availability.

## Known limits

*The order of play*
- **Batters who are written in their lineup slots, when they batted out of turn,** can hide an `over_limit`, confirm
  a false one, or give `finish_batter` for the wrong batter. Reports can't show who batted first.
- **A real violation can be impossible to uphold.** If a pitcher's games begin together or take turns on one date, an
  `over_limit` can stay `provisional` though every batter is agreed. One can also be listed though he began no batter
  at the limit, and at the limit he gets `at_limit` in both games, even in the middle of a batter.
- **An official's slip in the schedule can give `finish_batter` wrongly.** A session that's added before play resumes
  can give it while another game is played. A session's time can be changed even once it has pitches, and that
  reorders them. So moving one, instead of adding another, can give `finish_batter` for the wrong batter, or remove
  a violation that isn't yet upheld.

*Rulings*
- **A real batter in a voided place can go uncharged,** if his count happens to be the one that was overruled. So the
  scorer should withdraw the old report first. He's then `disputed` until an official rules again, and a pitcher who
  reaches the limit on him gets `at_limit`.
- **A batter whom both books call finished can stay open,** if the ruling left him unfinished. Sending the same
  report again doesn't end him, since it can't be told from a late repeat. The scorer has to change the report, or
  withdraw it first.
- **One report in a game with the wrong squads fixes them for good, if it's voided.** Even once it's withdrawn,
  changing the squads gets 409 `has_pitches`. The official has to make another game, and the wrong one stays in both
  squads' lists.

*Later writes*
- **A pitcher's own scorer can reopen an upheld violation.** Correcting one of her counts can change its facts, so
  it's `open` again, and may be `provisional`, even if he still began that batter at the limit.
- **A late repeat with no `Idempotency-Key` can undo a correction.** A report or an adoption can raise a count that was
  corrected downward, put back a batter who was withdrawn, or finish one who was reopened. A violation's old `version`
  works again once its facts and its decision are back as they were. So if it's upheld, dismissed, and upheld again
  with the same note, a late repeat of the dismissal is accepted.

*The service*
- **Changing a password doesn't end the token that was used for it.** A thief's copy of that very token works until
  its owner logs out with it.
- **The officials' list of violations slows with each season that's kept,** since it reads every stored batter.
- **Sizes are limited.** A daily limit is at most 999 pitches, and a rest 30 days. A game has at most 20 sessions, 99
  innings, 99 trips through the order and 20 slots in it. A book has at most 500 batters, an account 8 entries of 99
  pitches, and a history 366 days.

## What's proved, and what's tested

**These rules are proved,** for every input and whatever is stored. Only those under "Who may write" cover whole
routes. For the others, it's only tested that a route passes on what was sent, applies the rule and shows the
answer. The proofs trust the store and the server library's sign-in, and don't rule out a request that fails with 500.

*Counts and disputes*
- A batter is charged at the highest count among the two reports and the ruling, leaving out counts
  that are overruled. A ruling sets the count. No scorer's report takes it below the ruling's, or below
  a count in the other book that isn't overruled.
- A count that's the same as in that side's last report is charged as before. If they all are, the batter
  keeps his status, and a voided one stays void unless the report names another pitcher or date.
- A new or changed count is charged at once, and is disputed if the ruling differs. A changed report that
  calls the batter finished ends him.
- A batter is `disputed` exactly when two of the books and the ruling differ on some pitcher's count for
  some date, with the ruling's count standing in for an overruled one. Otherwise he's `settled` if he has a
  ruling, `agreed` if he's in both books, and `one_sided` if not.
- Repeating the last report, withdrawal or ruling leaves a batter as it was, and so does repeating a
  report that has just been overruled. Saving a batter changes no other.
- A report or a withdrawal that takes something back needs the batter's current version, and changes nothing
  without it. Other reports need none. A report that's accepted without it lowers nobody's charge, and leaves
  a finished batter finished.

*Adoptions*
- In each half that it copies, an adoption does to each batter with no ruling just what the scorer's own report of
  the other book's account, or her withdrawal, would. A batter whose accounts were the same keeps his version, and
  no other batter changes. The halves are those that she asked for, in which the other book has a batter to copy.
- An adopted batter ends up `agreed` or gone, and is charged what the other book has. That assumes that nothing is
  overruled in a batter with no ruling, which no route allows.
- An adoption never changes a batter who has a ruling, or leaves her book with nothing of a half that it had.
- A scoresheet that has a `version` shows both books' accounts of every batter in the game.
- An adoption is refused if the other book has nothing to copy. One that would change something is refused if
  the other book has changed since its version, or if it would take something back from a batter who has
  changed since. Nothing else makes it empty or stale. That it's otherwise accepted, and which code a refusal
  has, are only tested.
- A late adoption never lowers the charge for a batter who has changed since its version, or makes him unfinished.

  In these last two, "changed since" goes by versions. It's only tested that a scoresheet's version is written
  and read back rightly, and that a batter who changes gets a later one.

*Availability*
- A player's count for a date is what he's charged on that date for every stored batter, in any game,
  inning or squad. It's judged by the limits in force on that date, at the level of each squad that he
  threw a pitch for.
- He's cleared exactly when it's not a rest day and his count is under every limit that applies.
  Under the same limits, higher counts never clear someone whom lower ones wouldn't.
- He gets `finish_batter` exactly when he's at the limit, isn't resting, and began the current batter
  under it, for the squad that asks. The current batter is the one that's defined under "Availability" above.
- If he's cleared, throwing `pitches_before_more_rest` for that squad adds no rest day. One more pitch does, or
  goes over the limit.
- He's cleared on `available_on`, unless he has pitches after the date that was asked about. He isn't cleared
  on any earlier date, back to the one that was asked about.

*Violations*
- Given the dates on which a player pitched, each kind of violation is found on one exactly when it holds,
  with the right `evidence`, `pitches` and `daily_limit`, and the right dates in `rest_from`.
- A confirmed violation stays confirmed after any adoption, and after any report, withdrawal or ruling on a new,
  `disputed` or `one_sided` batter. One on an `agreed` or `settled` batter can undo it, even if just one scorer
  sends it, unless he's left `agreed` or `settled` with the same counts.
- A violation whose latest decision is `upheld` is always found for its player, even once it no longer holds.
- A violation is `upheld` or `dismissed` exactly when that's its latest decision, and that was saved with the
  present facts. A decision on a listed violation is accepted exactly when it has the current version or
  repeats the one in force, and doesn't uphold what isn't confirmed.

*Who may write*
- No route lets anyone but an official change limits, squads, staff, players, rosters, games, rulings
  or decisions, or anyone but a team's own scorers change the accounts in its book. None removes a decision.
- Only an official can overrule a count, and the batter then has a ruling. The count stays overruled in that
  book until its scorer changes it or withdraws the report. If the other scorer changes her own count to
  the same number, hers is charged.

**These rules are checked at every write.** Pitches belong to a game's dates and to the squad in the field. A game
keeps the squads and dates of its pitches. A book has at most 500 batters, and gets a later version whenever one
of its accounts changes.

**The rest is only tested.** The tests check these things:
- A route saves the account that was sent, and availability and history ask about the right players, date and
  limits, and show the answer. The whole server is compared with a plain model, with home and visiting pitchers,
  later innings and trips, doubleheaders, and limits that change.
- `finish_batter` is only for the batter on whom he really reached the limit, when games take turns on one date
  and the schedule and the book are kept truly. True accounts that lag never stop a reliever who's new to the
  batter, or a pitcher who resumes one on a later date.
- The dates on which a player pitched are all found, and his violations are gathered from them with their `games`,
  as in the plain model. Any batter begun at the limit has his violation listed, even when games take turns.
- The lists of violations have the right order, pages and filters, and a `lapsed` one has the right facts. A
  decision is saved on the violation that it names, and changes no availability. A violation's `version`, which
  is a hash, changes with the facts and the decision.
- A scorer adopts only accounts that were on the scoresheet that she saw, and a `half` in the URL is refused.
  Adoptions of any lateness are compared with the plain model.
- The list of disputes, the scoresheet's totals and overruled entries, and the replies' JSON are right. Only the
  right people can read each thing, or list and appoint officials.
- Logging out, a new password or a new chief ends the right tokens, and a start that names a chief leaves him the
  only one, even after a crash. It's proved only that a start picks nobody to depose unless the member whom it
  found for `ADMIN_NAME` is a chief, and never picks him.
- Acknowledged reports, corrections, withdrawals, rulings, adoptions and decisions survive crashes, power cuts,
  disk faults and people who write at once. The counts are checked before any retry, and again after it. An
  adoption is saved whole or not at all.
- The built server handles the largest game that's allowed.

To run the proofs and the tests, use `stet prove --thorough` and then `stet test --thorough --scripts`.

## Speed

These were measured by hand. A season of 300 squads and 250,000 batters took under 100 MB of memory, and a squad's
availability took about 3 ms. A page of a squad's violations took about 2 ms. A page of the officials' took about
0.25 s, or 0.6 s with a new pitcher for every two batters and every outing a violation. The largest adoption, which
changes 1,000 batters, took 0.1 to 0.2 s.
