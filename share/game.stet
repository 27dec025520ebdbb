// The game's numbers, which both the server and the page need. Heights are in feet.

pub const min_players = 2
pub const max_players = 6
pub const round_count = 4

pub const least_rain = 1
pub const most_rain = 6

pub type Rainfall = Int where least_rain <= it <= most_rain

// In timber. A foot of stilts costs 1.
pub const room_cost = 2

// Each player's valley adds to the flood, so a larger village needs more timber.
pub fn timber_per_round(player_count: Int) -> Int { player_count + 2 }

// How long a person has for each turn.
pub table Pace | label: Str   | turn: Duration {
  brisk        | "30 seconds" | 30s
  easy         | "2 minutes"  | 2m
  slow         | "A day"      | 24h
}

// In seasons.
pub type MatchLength = Int where it == 3 or it == 5 or it == 7, "A match is 3, 5 or 7 seasons."
