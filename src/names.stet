// The texts that identify and label things.

const id_characters = ascii_set("abcdefghijklmnopqrstuvwxyz0123456789-")

// Officials choose the id of each level, squad, player and game, so a request that's sent twice
// can't make two of anything. An id has only one spelling, since it can't have capitals.
pub type Id = Text
  where 1 <= it.size <= 64 and it.bytes.all(byte => id_characters.has(byte)),
    "must be 1 to 64 lower-case letters, digits and hyphens"

pub type Note = Text where it.char_count() <= 500, "must be at most 500 characters"

pub type Name = Text
  where not it.is_blank() and it.char_count() <= 100, "must be 1 to 100 characters"
