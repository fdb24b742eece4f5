// What one scorer or official says of a batter.
part of batter

pub type Pitches = Int where 0 <= it <= 99

// Pitches that one pitcher threw to the batter on one date.
pub data Throws is Json { pitcher: Id, date: Date, pitches: Pitches }

fn Throws.is_by(self, pitcher: Str, date: Date) -> Bool { @pitcher == pitcher and @date == date }

// Usually there's one. A change of pitcher or a suspension in the middle of the batter adds
// another.
pub type ThrowsInOrder = List<Throws> where it.size <= 8, "must have at most 8 entries"

// What a scorer or an official says happened.
pub data Account is Json { throws: ThrowsInOrder, finished: Bool }

pub fn Account.pitches(self, pitcher: Str, date: Date) -> Int {
  claim result == pitches_in(self, pitcher, date)
  claim result >= 0

  @throws.sum(throws => if throws.pitcher == pitcher and throws.date == date {
    Int(throws.pitches)
  } else {
    0
  })
}

// An entry may be of 0 pitches.
fn Account.has_entry(self, pitcher: Str, date: Date) -> Bool {
  @throws.any(it => it.is_by(pitcher, date))
}

fn Account.has_same_counts(self, other: Account) -> Bool {
  claim result == not differ(self, other)

  // Most books agree entry for entry, and this is asked of every batter that a pitcher has faced.
  @throws == other.throws or (@throws + other.throws).all(throws => {
    @pitches(throws.pitcher, throws.date) == other.pitches(throws.pitcher, throws.date)
  })
}

// ## The rules as the claims state them

spec fn pitches_in(account: Account, pitcher: Str, date: Date) -> Int {
  account.throws.sum(throws => if throws.pitcher == pitcher and throws.date == date {
    Int(throws.pitches)
  } else {
    0
  })
}

pub spec fn Account.names(self, pitcher: Str, date: Date) -> Bool {
  any throws in @throws { throws.pitcher == pitcher and throws.date == date }
}

spec fn differ(one: Account, other: Account) -> Bool {
  any pitcher: Text, date: Date {
    pitches_in(one, pitcher, date) != pitches_in(other, pitcher, date)
  }
}
