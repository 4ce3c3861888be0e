// The names of people, stations, sections and checklist items.

const name_letters = ascii_set("abcdefghijklmnopqrstuvwxyz0123456789-")

// A name has one spelling, so that "Ann" and "ann" can't sign as two people.
pub type Name = Text
  where 1 <= it.size <= 40 and it.bytes.all(letter => name_letters.has(letter)),
    "must be 1 to 40 lower-case letters, digits or hyphens"

expect Name.of("top-2") is not none
expect Name.of(each("", "Ann", "ann ", "a/b", "a".repeat(41))) is none
