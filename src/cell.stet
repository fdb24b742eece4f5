// A batter's place in a scorebook, which is how the two books are aligned. Since it isn't a count
// of the batters before, one that a scorer misses or adds doesn't shift the rest.
import ./batter { Side }

pub type Inning = Int where 1 <= it <= 99
pub type Trip = Int where 1 <= it <= 99
pub type Slot = Int where 1 <= it <= 20

// "top-3-2-7" is in the top of the third, on the second trip through the batting order, for the
// seventh slot in it. The fields are in this order so that cells sort as the game was played.
pub data Cell { inning: Inning, is_bottom: Bool, trip: Trip, slot: Slot }
pub Cell is Ordered

pub Cell is Shown {
  fn text(self) -> Text {
    half = if @is_bottom { "bottom" } else { "top" }
    "{half}-{@inning}-{@trip}-{@slot}"
  }
}

pub Cell is FromText {
  fn read(text: Str) -> Cell? {
    [half, inning, trip, slot] = text.split('-').list() else return none
    if half != "top" and half != "bottom" { return none }
    Cell {
      inning: try Inning.of(try inning.to_int()),
      is_bottom: half == "bottom",
      trip: try Trip.of(try trip.to_int()),
      slot: try Slot.of(try slot.to_int()),
    }
  }
}

// The home team is in the field in the top of an inning.
pub fn Cell.pitching_side(self) -> Side {
  if @is_bottom { :away } else { :home }
}

// Playing order as the claims state it, which doesn't depend on the order of the fields.
pub spec fn Cell.is_after(self, other: Cell) -> Bool {
  if @inning != other.inning { return @inning > other.inning }
  if @is_bottom != other.is_bottom { return @is_bottom }
  if @trip != other.trip { return @trip > other.trip }
  @slot > other.slot
}

test "a cell reads back from its text" (cell: Cell) { expect Cell.read("{cell}") == cell }

test "other texts aren't cells" {
  expect Cell.read(
    each("", "top-1-1", "top-1-1-1-1", "mid-1-1-1", "top-0-1-1", "top-1-1-21", "top-1-x-1")
  ) is none
}
