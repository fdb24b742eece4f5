// The version of a whole scoresheet. It's in parts, so that it shows what has changed since.
import ./batter { Side }
import ./state { StoredBatter, State }

// `home` and `away` are the books' versions, and `latest` is the last of the batters'. The game is
// named too, since books that are older than their versions all have the same one.
pub data SheetVersion { latest: Text, home: Text, away: Text, game: Text }

pub SheetVersion is Shown {
  fn text(self) -> Text { "{@latest}.{@home}.{@away}.{@game}" }
}

pub SheetVersion is FromText {
  fn read(text: Str) -> SheetVersion? {
    [latest, home, away, game] = text.split('.').list() else return none
    SheetVersion { latest, home, away, game }
  }
}

pub fn SheetVersion.of(state: State, game: Str) -> SheetVersion {
  SheetVersion {
    latest: state.batters.all().under(game).map(row => row.value().version).max() else "",
    home: state.book_version(game, :home),
    away: state.book_version(game, :away),
    game,
  }
}

// Whether this is a version of that game's scoresheet, since which the side's book hasn't changed.
pub fn SheetVersion.has_current_book(self, state: State, game: Str, side: Side) -> Bool {
  @game == game and state.book_version(game, side) == if side is :home { @home } else { @away }
}

// Whether the batter has changed since this version. A later id from the store always sorts later.
pub fn SheetVersion.is_before(self, stored: StoredBatter) -> Bool { @latest < stored.version }
