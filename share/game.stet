// The game's numbers, which both the server and the page need.

pub const max_players = 6
