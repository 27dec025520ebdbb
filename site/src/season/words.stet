// How the page speaks of players and what they've built.
import ../../../src/board { Move, Plot }

pub fn name(plot: Plot) -> Text {
  if plot.is_mine { "You" } else { plot.name }
}

pub fn rooms(count: Int) -> Text { count.with_noun("room", "rooms") }

pub fn build(stilts: Int, room_count: Int) -> Text {
  if room_count == 0 { return "{stilts} ft of stilts" }
  if stilts == 0 { return rooms(room_count) }
  "{stilts} ft of stilts and {rooms(room_count)}"
}

pub fn move(plot: Plot, made: Move) -> Text {
  verb = if made.is_late { "ran out of time, and got" } else { "built" }
  "{name(plot)} {verb} {build(made.stilts, made.rooms)}."
}
