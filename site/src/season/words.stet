// How the page speaks of players and what they've built.
import ../../../share/bidi { isolate }
import ../../../src/board { Move, Plot }

pub fn name(plot: Plot) -> Text {
  if plot.is_mine { "You" } else { isolate(plot.name) }
}

pub fn names(plots: [Plot]) -> Text { listed(plots.map(plot => plot.name)) }

// As in "Ann, Bo and Cy".
pub fn listed(typed_names: [Text]) -> Text {
  require not typed_names.is_empty()

  items = typed_names.map(typed => isolate(typed))
  (others, last) = (items[..items.size - 1], items[items.size - 1])
  if others.is_empty() { last } else { "{others.join(", ")} and {last}" }
}

pub fn rooms(count: Int) -> Text { count.with_noun("room", "rooms") }

pub fn build(stilts: Int, room_count: Int) -> Text {
  if room_count == 0 { return "{stilts} ft of stilts" }
  if stilts == 0 { return rooms(room_count) }
  "{stilts} ft of stilts and {rooms(room_count)}"
}

pub fn move(plot: Plot, made: Move) -> Text { "{name(plot)} {outcome(made)}." }

// Everything that one player has built so far.
pub fn history(plot: Plot, moves: [Move]) -> Text {
  rounds = moves.map(made => "Round {made.round}: {outcome(made)}.")
  "{isolate(plot.name)}'s house. {if rounds.is_empty() { "Nothing built yet." } else { rounds.join(" ") }}"
}

fn outcome(made: Move) -> Text {
  verb = if made.is_late { "ran out of time, and got" } else { "built" }
  "{verb} {build(made.stilts, made.rooms)}"
}
