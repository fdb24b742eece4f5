// A slow model of a small league, which is written from the spec and NOTES.md, and calls none of
// the code.

pub type Level = varsity | junior

pub table Edition | limit: Int | one_day_from: Int | three_days_from: Int {
  standard        | 9          | 4                 | 8
  cautious        | 6          | 2                 | 9
  strict          | 3          | 1                 | 3
  no_rest         | 4          | 98                | 99
}

pub table first_edition(level: Level) -> Edition {
  :varsity => :standard
  :junior  => :cautious
}

// Both pitchers are on every roster.
pub type Pitcher = al | bo

pub table Team | level: Level {
  oak          | :varsity
  elm          | :varsity
  ash          | :junior
  fir          | :junior
}

// Each is played on all three days. They're in another order after the first, and two of them then
// begin together.
pub table Contest | home: Team | away: Team | first_hour: Int | later_hour: Int {
  opener          | :oak       | :elm       | 10              | 16
  juniors         | :ash       | :fir       | 13              | 13
  mixed           | :fir       | :oak       | 16              | 13
  nightcap        | :elm       | :ash       | 19              | 9
}

pub fn Contest.hour(self, day: Int) -> Int {
  if day == 1 { @first_hour } else { @later_hour }
}

// These are in playing order, which isn't the order of their texts, or of any one of their parts.
pub table Place | cell: Str       | is_home_pitching: Bool {
  second_slot   | "top-1-1-2"     | true
  tenth_slot    | "top-1-1-10"    | true
  second_trip   | "top-1-2-1"     | true
  home_half     | "bottom-1-1-2"  | false
  next_inning   | "top-2-2-2"     | true
  extra_inning  | "bottom-10-1-3" | false
}

fn Contest.in_field(self, place: Place) -> Team {
  if place.is_home_pitching { @home } else { @away }
}

pub const last_day_of_play = 3

pub type Author = home | away | official
pub type DayOfPlay = Int where 1 <= it <= last_day_of_play
pub type DayOfChange = Int where 1 <= it <= 5
pub type Count = Int where 0 <= it <= 6

pub data Part { pitcher: Pitcher, day: DayOfPlay, count: Count }

fn Part.is_by(self, pitcher: Pitcher, day: Int) -> Bool { @pitcher == pitcher and @day == day }

pub data Said { first: Part, second: Part?, finished: Bool }

// If `said` is none, a scorer withdraws a report, or an official voids the batter.
pub data Voice { author: Author, said: Said? }

// One step has several voices, or they would seldom meet on a batter.
pub type Voices = List<Voice> where 1 <= it.size <= 4
pub type Step = batter(Contest, Place, Voices) | limits(Level, DayOfChange, Edition)

pub fn Voice.parts(self) -> List<Part> {
  said = @said else return []
  if said.second is some(second) { [said.first, second] } else { [said.first] }
}

// Returns none if it doesn't name that pitcher on that day.
fn Voice.count(self, pitcher: Pitcher, day: Int) -> Int? {
  parts = @parts().filter(part => part.is_by(pitcher, day))
  if parts.is_empty() { none } else { parts.sum(part => Int(part.count)) }
}

// `heard` is the last ruling, and each scorer's latest change since.
data Line {
  books: Map<Author, Said?> = Map(),
  heard: List<Voice> = [],
  overruled: Set<(Author, Pitcher, Int)> = Set(),
}

fn Line.book(self, author: Author) -> Voice { Voice { author, said: @books.get(author) else none } }
fn Line.ruling(self) -> Voice? { @heard.first_where(voice => voice.author is :official) }

fn Line.stands(self, author: Author, part: Part) -> Bool {
  not @overruled.has((author, part.pitcher, part.day))
}

fn Line.standing(self, voice: Voice) -> List<Part> {
  voice.parts().filter(part => @stands(voice.author, part))
}

fn Line.hear_ruling(edit self, ruling: Voice) {
  @heard = [ruling]
  for author in [Author.home, :away] {
    if @book(author).said is none { continue }
    for pitcher in Pitcher.all {
      for day in 1..=last_day_of_play { @overruled.add((author, pitcher, day)) }
    }
  }
}

fn Line.hear_scorer(edit self, voice: Voice) {
  last = @book(voice.author)
  if last == voice { return }
  ruling = @ruling()
  @overruled.retain(((author, pitcher, day)) => {
    // Even an entry of 0 is a new count, if neither the last report nor the ruling had one.
    is_new = last.count(pitcher, day) is none and ruling?.count(pitcher, day) is none
    is_same = (voice.count(pitcher, day) else 0) == (last.count(pitcher, day) else 0)
    author != voice.author or (voice.said is not none and is_same and not is_new)
  })

  @books[voice.author] = voice.said
  @heard.retain(other => other.author != voice.author)
  if voice.said is not none { @heard.push(voice) }
}

pub type Season {
  lines: Map<(Contest, Place), Line> = Map(),
  editions: Map<(Level, Int), Edition> = Map(),
}

pub fn Season.new() -> Season { Season {} }

pub fn Season.set_limits(edit self, level: Level, from: Int, edition: Edition) {
  @editions[(level, from)] = edition
}

pub fn Season.hear(edit self, contest: Contest, place: Place, voice: Voice) {
  edit line = @lines.get_or_insert((contest, place), Line {})
  if voice.author is :official { line.hear_ruling(voice) } else { line.hear_scorer(voice) }
}

fn Season.line(self, contest: Contest, place: Place) -> Line {
  @lines.get((contest, place)) else Line {}
}

// Returns the batter's status on the scoresheet.
pub fn Season.agreement(self, contest: Contest, place: Place) -> Text {
  line = @line(contest, place)
  for pitcher in Pitcher.all {
    for day in 1..=last_day_of_play {
      counts = line.heard
        .filter(voice => not line.overruled.has((voice.author, pitcher, day)))
        .map(voice => voice.count(pitcher, day) else 0)
      if counts.min() != counts.max() { return "disputed" }
    }
  }

  if line.ruling() is not none { return "settled" }
  if line.heard.size == 2 { "agreed" } else { "one_sided" }
}

// Whether a scorer's write needs the batter's version.
pub fn Season.takes_back(self, contest: Contest, place: Place, voice: Voice) -> Bool {
  last = @line(contest, place).book(voice.author)
  (last.said?.finished == true and voice.said?.finished != true) or last.parts().any(part => {
    (voice.count(part.pitcher, part.day) else -1) < (last.count(part.pitcher, part.day) else 0)
  })
}

// Returns the HTTP status that's due. There has to be a batter to rule on, or a report to withdraw.
pub fn Season.status_for(self, contest: Contest, place: Place, voice: Voice) -> Int {
  line = @line(contest, place)
  if voice.author is :official {
    return if line.heard.is_empty() { 404 } else { 200 }
  }

  if voice.said is not none { return 200 }
  if line.book(voice.author).said is none { 404 } else { 204 }
}

pub fn Season.edition_on(self, level: Level, day: Int) -> Edition {
  for from in reverse 1..=day {
    if @editions.get((level, from)) is some(edition) { return edition }
  }

  first_edition(level)
}

fn Line.has_part(self, is_wanted: fn(Part) -> Bool) -> Bool {
  @heard.any(voice => @standing(voice).any(is_wanted))
}

fn Season.has_part(self, contest: Contest, is_wanted: fn(Part) -> Bool) -> Bool {
  Place.all.any(place => @line(contest, place).has_part(is_wanted))
}

fn Line.charge(self, pitcher: Pitcher, day: Int) -> Int {
  counts = @heard.map(voice => {
    @standing(voice).filter(part => part.is_by(pitcher, day)).sum(part => Int(part.count))
  })

  counts.max() else 0
}

fn Line.is_behind(self, voice: Voice, pitcher: Pitcher, day: Int) -> Bool {
  voice.count(pitcher, day) is none and @heard.any(other => {
    // An account here has at most two entries.
    [first, second] = other.parts() else return false
    second.is_by(pitcher, day)
      and @stands(other.author, second)
      and voice.parts().all(part => part.is_by(first.pitcher, first.day))
  })
}

fn Line.is_open(self, pitcher: Pitcher, day: Int) -> Bool {
  @has_part(part => part.is_by(pitcher, day)) and @heard.all(voice => {
    last = voice.parts().last_where(part => part.is_by(pitcher, day) or @stands(voice.author, part))
    voice.said?.finished == false
      and (last?.is_by(pitcher, day) != false or @is_behind(voice, pitcher, day))
  })
}

pub data Day { total: Int = 0, editions: List<Edition> = [] }

pub fn Season.day_of(self, pitcher: Pitcher, day: Int) -> Day {
  var found = Day {}
  for (contest, place), line in @lines {
    count = line.charge(pitcher, day)
    found.total += count
    if count > 0 {
      found.editions.push(@edition_on(contest.in_field(place).level, day))
    }
  }

  found
}

pub fn Day.rest(self) -> Int {
  if @editions.any(edition => @total >= edition.three_days_from) { return 3 }
  if @editions.any(edition => @total >= edition.one_day_from) { 1 } else { 0 }
}

fn Season.has_moved_on(self, contest: Contest, pitcher: Pitcher, day: Int) -> Bool {
  Contest.all.any(other => {
    shares_team = [other.home, other.away].any(team => team == contest.home or team == contest.away)
    other != contest
      and other.hour(day) >= contest.hour(day)
      and @has_part(other, part => part.day == day and (shares_team or part.pitcher == pitcher))
  })
}

pub fn Season.to_open_batter(self, pitcher: Pitcher, team: Team, day: Int) -> Int? {
  for contest in Contest.all {
    place = Place.all.last_where(place => @line(contest, place).has_part(_ => true)) else continue
    line = @line(contest, place)
    if line.is_open(pitcher, day)
        and contest.in_field(place) == team
        and not @has_moved_on(contest, pitcher, day) {
      return line.charge(pitcher, day)
    }
  }

  none
}

pub data Answer {
  status: Text,
  pitches: Int,
  daily_limit: Int,
  pitches_left: Int,
  pitches_before_more_rest: Int,
  rest_days_left: Int,
  available_on: Int,
}

pub fn Season.answer(self, pitcher: Pitcher, team: Team, day: Int) -> Answer {
  today = @day_of(pitcher, day)
  editions = today.editions + [@edition_on(team.level, day)]
  limit = editions.map(it => it.limit).min() else panic("it has at least one edition")

  // Cross off each day of rest on a calendar.
  var rest_days = Set<Int>()
  for pitched in 1..=min(day, last_day_of_play) {
    for after in 1..=@day_of(pitcher, pitched).rest() { rest_days.add(pitched + after) }
  }

  status = if rest_days.has(day) {
    "resting"
  } else if today.total < limit {
    "cleared"
  } else if @to_open_batter(pitcher, team, day) is some(count) and today.total - count < limit {
    "finish_batter"
  } else {
    "at_limit"
  }

  // Throw one more pitch at a time, and see what it costs.
  var left = 0, free = 0
  while status == "cleared" and today.total + left < limit {
    left += 1
    if (Day { total: today.total + left, editions }).rest() == today.rest() { free = left }
  }

  var available_on = if today.total < limit { day } else { day + 1 }
  while rest_days.has(available_on) { available_on += 1 }

  Answer {
    status,
    pitches: today.total,
    daily_limit: limit,
    pitches_left: left,
    pitches_before_more_rest: free,
    rest_days_left: rest_days.count(it => it > day),
    available_on,
  }
}

// ## Adoptions

// Has a scorer adopt the other book, or just its top or bottom halves. Returns the code of a
// refusal. `since` is the season as she read it, and after each later write.
pub fn Season.adopt(
  edit self,
  contest: Contest,
  author: Author,
  is_top: Bool?,
  since: [Season],
) -> Text? {
  other: Author = if author is :home { :away } else { :home }
  var copies = List<(Place, Voice)>()
  for in_top in [true, false] {
    half = Place.all
      .filter(place => place.is_home_pitching == in_top and @line(contest, place).ruling() is none)
      .map(place => (place, Voice { author, said: @line(contest, place).book(other).said }))
    if (is_top else in_top) == in_top and half.any(((_, voice)) => voice.said is not none) {
      copies.append(half)
    }
  }

  if copies.is_empty() { return "empty_book" }
  if copies.all(((place, voice)) => @line(contest, place).book(author) == voice) { return none }

  for earlier in since {
    for place in Place.all {
      if earlier.line(contest, place).book(other) != @line(contest, place).book(other) {
        return "stale_version"
      }
    }

    for (place, voice) in copies {
      if @takes_back(contest, place, voice)
          and earlier.line(contest, place) != @line(contest, place) {
        return "stale_version"
      }
    }
  }

  for (place, voice) in copies { @hear(contest, place, voice) }
  none
}

// ## Violations

// `games` has his count for each game and team that names him on that day.
pub data Finding {
  evidence: Text,
  pitches: Int,
  games: Map<(Text, Text), Int>,
  rest_from: List<Int>? = none,
  daily_limit: Int? = none,
}

// The season without its disputed and one-sided batters.
fn Season.without_unsettled(self) -> Season {
  var lines = copy @lines
  lines.retain(((contest, place), _) => @agreement(contest, place) is "agreed" | "settled")
  Season { ..self, lines }
}

fn Season.broken_rest(self, pitcher: Pitcher, day: Int) -> List<Int> {
  if @day_of(pitcher, day).total == 0 { return [] }
  List.filled_by(day - 1, at => at + 1).filter(from => from + @day_of(pitcher, from).rest() >= day)
}

// Whether he began his last batter at the limit, for each game that may have been his last.
fn Season.endings(self, pitcher: Pitcher, day: Int) -> List<Bool> {
  var to_last = Map<Contest, Int>()
  for contest in Contest.all {
    for place in Place.all {
      count = @line(contest, place).charge(pitcher, day)
      if count > 0 { to_last[contest] = count }
    }
  }

  today = @day_of(pitcher, day)
  latest = to_last.keys().map(contest => contest.hour(day)).max()
  to_last.retain((contest, _) => contest.hour(day) == latest)
  to_last.values().map(count => today.editions.any(it => today.total - count >= it.limit))
}

pub fn Season.finding(self, pitcher: Pitcher, day: Int, kind: Str) -> Finding? {
  today = @day_of(pitcher, day)
  var found = Finding { evidence: "provisional", pitches: today.total, games: Map() }
  for (contest, place), line in @lines {
    if not line.has_part(part => part.is_by(pitcher, day)) { continue }
    key: (Text, Text) = (contest.name, contest.in_field(place).name)
    found.games.get_or_insert(key, 0) += line.charge(pitcher, day)
  }

  if kind == "rest_day" {
    if @broken_rest(pitcher, day).is_empty() { return none }
    found.rest_from = @broken_rest(pitcher, day)
    if not @without_unsettled().broken_rest(pitcher, day).is_empty() {
      found.evidence = "confirmed"
    }
  } else {
    if not @endings(pitcher, day).has(true) { return none }
    found.daily_limit = today.editions.map(it => it.limit).min()
    endings = @without_unsettled().endings(pitcher, day)
    if endings.has(true) and not endings.has(false) { found.evidence = "confirmed" }
  }

  found
}
