// How the page speaks of people, numbers and builds. Pass it names as they were typed, since it
// isolates each one.
import ../../share/bidi { isolate }
import ../../src/board { Move, Plot }

// ## People

pub fn you_or_name(is_me: Bool, name: Str) -> Text {
  if is_me { "You" } else { isolate(name) }
}

pub fn builder(plot: Plot) -> Text { you_or_name(plot.is_mine, plot.name) }

// As in "Ann, Bo, Cy".
pub fn with_commas(names: [Text]) -> Text { names.map(name => isolate(name)).join(", ") }

// As in "Ann, Bo and Cy".
pub fn listed(names: [Text]) -> Text {
  require not names.is_empty()

  (others, last) = (names[..names.size - 1], isolate(names[names.size - 1]))
  if others.is_empty() { last } else { "{with_commas(others)} and {last}" }
}

// ## Numbers
// These count a match's seasons, from 1 to 7.

data Spelling { word: Text, ordinal: Text, ordinal_word: Text }

const spellings: List<Spelling> = [
  Spelling { word: "one", ordinal: "1st", ordinal_word: "first" },
  Spelling { word: "two", ordinal: "2nd", ordinal_word: "second" },
  Spelling { word: "three", ordinal: "3rd", ordinal_word: "third" },
  Spelling { word: "four", ordinal: "4th", ordinal_word: "fourth" },
  Spelling { word: "five", ordinal: "5th", ordinal_word: "fifth" },
  Spelling { word: "six", ordinal: "6th", ordinal_word: "sixth" },
  Spelling { word: "seven", ordinal: "7th", ordinal_word: "seventh" },
]

pub fn spelled(number: Int) -> Text { spellings[number - 1].word }
pub fn ordinal(number: Int) -> Text { spellings[number - 1].ordinal }
pub fn spelled_ordinal(number: Int) -> Text { spellings[number - 1].ordinal_word }

// ## Builds

pub fn rooms(count: Int) -> Text { count.with_noun("room", "rooms") }

pub fn build(stilts: Int, room_count: Int) -> Text {
  if room_count == 0 { return "{stilts} ft of stilts" }
  if stilts == 0 { return rooms(room_count) }
  "{stilts} ft of stilts and {rooms(room_count)}"
}

pub fn move(plot: Plot, made: Move) -> Text { "{builder(plot)} {outcome(made)}." }

// Everything that one player has built so far.
pub fn history(plot: Plot, moves: [Move]) -> Text {
  rounds = moves.map(made => "Round {made.round}: {outcome(made)}.")
  "{isolate(plot.name)}'s house. {if rounds.is_empty() { "Nothing built yet." } else { rounds.join(" ") }}"
}

fn outcome(made: Move) -> Text {
  verb = if made.is_late { "ran out of time, and got" } else { "built" }
  "{verb} {build(made.stilts, made.rooms)}"
}
