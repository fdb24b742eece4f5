// The ways in which games and batters are found, other than by their keys.
part of state

pub data GameIndexes {
  squad: store.Index<Text>,
  schedule: store.Index<(Text, Moment)>,  // by squad, and when the game begins
}

pub GameIndexes is store.Indexes<Text, Game> {
  fn add_keys(edit self, _id: Text, game: Game) {
    start = game.sessions[0].date.at(game.sessions[0].time)
    @squad.add(game.home)
    @squad.add(game.away)
    @schedule.add((game.home, start))
    @schedule.add((game.away, start))
  }
}

// `GET /disputes` goes in the order of `unsettled`, and its cursors hold those keys. So renaming a
// case of Agreement could reorder that list.
claim Agreement.disputed.name < Agreement.one_sided.name

pub data BatterIndexes {
  book: store.Index<(Text, Text)>,     // by game, and each side that has a report
  unsettled: store.Index<Text>,        // by the name of its Agreement, if he's unsettled
  pitcher: store.Index<(Text, Date)>,  // by each pitcher and date in an account that stands
}

pub BatterIndexes is store.Indexes<(Text, Cell), StoredBatter> {
  fn add_keys(edit self, key: (Text, Cell), stored: StoredBatter) {
    claim every pitcher: Text, date: Date {
      @pitcher.has((pitcher, date))
        == ((old @pitcher).has((pitcher, date)) or stored.batter.names(pitcher, date))
    }

    for side in Side.all {
      if stored.batter.report_of(side) is not none { @book.add((key.0, side.name)) }
    }

    if stored.batter.is_unsettled() { @unsettled.add(stored.batter.agreement().name) }
    accounts = stored.batter.standing()
    for done, account in accounts {
      invariant every pitcher: Text, date: Date {
        @pitcher.has((pitcher, date))
          == ((old @pitcher).has((pitcher, date))
            or any at in 0..done { accounts[at].names(pitcher, date) })
      }

      add_pitchers(edit @pitcher, account)
    }
  }
}

fn add_pitchers(edit index: store.Index<(Text, Date)>, account: Account) {
  claim every pitcher: Text, date: Date {
    index.has((pitcher, date)) == ((old index).has((pitcher, date)) or account.names(pitcher, date))
  }

  for done, throws in account.throws {
    invariant every pitcher: Text, date: Date {
      index.has((pitcher, date))
        == ((old index).has((pitcher, date)) or any at in 0..done {
          account.throws[at].pitcher == pitcher and account.throws[at].date == date
        })
    }

    index.add((throws.pitcher, throws.date))
  }
}
