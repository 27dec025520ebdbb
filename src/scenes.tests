// What the scenes share: a village to play in, and seasons whose scores are known.
import test_tabs { BrowserTab }
import server/scenarios { TestClient }
import ../share/game { MatchLength, Pace }
import ./account { joined }
import ./board { Board }
import ./invitations
import ./matches
import ./seasons
import ./villages

// Has the host found a village and the guests join it, and returns its id.
pub fn settled(host: TestClient, guests: [TestClient], name: Str = "Reed Bend") -> Text {
  id = host.send(Server.villages.found(name))
  for guest in guests { move_in(guest, id, host) }

  id
}

pub fn invitation_to(id: Str, neighbor: TestClient) -> Text {
  neighbor.send(Server.villages.show(id)).invitation
}

// Has `newcomer` accept the invitation that `neighbor` has.
pub fn move_in(newcomer: TestClient, id: Str, neighbor: TestClient) {
  _ = newcomer.send(Server.invitations.accept(invitation_to(id, neighbor)))
}

// `players` is by seat, and the first is the host.
pub data Game { id: Text, players: List<TestClient> }

pub fn begun(names: [Str], pace: Pace = :easy) -> Game {
  players = names.map(name => joined(name))
  id = settled(players[0], players[1..])
  players[0].send(Server.seasons.start(id, pace))
  Game { id, players }
}

pub fn Game.start(self, pace: Pace = :easy) { @players[0].send(Server.seasons.start(@id, pace)) }

pub fn Game.start_match(self, length: MatchLength, pace: Pace = :easy) {
  @players[0].send(Server.matches.start(@id, length, pace))
}

pub fn Game.board(self, seat: Int = 0) -> Board {
  @players[seat].send(Server.seasons.latest(@id)) else panic("a season has begun")
}

// Has whoever is next build each number of rooms.
pub fn Game.take_turns(self, rooms_by_turn: [Int]) {
  for rooms in rooms_by_turn {
    seen = @board()
    turn = seen.turn else panic("the season is over")
    @players[turn.seat].send(Server.seasons.build(@id, seen.number, turn.number, rooms))
  }
}

pub fn tab_of(game: Game, seat: Int) -> BrowserTab {
  game.players[seat].open_tab("/villages/{game.id}")
}

// A season's rain, and the rooms that each house ends with, by seat.
pub data Deal { rain: List<Int>, rooms: List<Int> }

// These are named for their points, by seat.
pub const scores_5_0_4 = Deal { rain: [3, 3, 4], rooms: [5, 6, 4] }
pub const scores_4_7_5 = Deal { rain: [2, 2, 3], rooms: [4, 7, 5] }
pub const scores_0_4_4 = Deal { rain: [4, 4, 5], rooms: [5, 4, 4] }
pub const scores_4_6_3 = Deal { rain: [2, 3, 4], rooms: [4, 6, 3] }
pub const scores_0_0_0 = Deal { rain: [6, 6, 6], rooms: [5, 5, 5] }
pub const scores_4_5 = Deal { rain: [3, 4], rooms: [4, 5] }  // This is for a play-off of two.

// Ann hosts a new village, with Bo and Cy.
pub fn trio() -> Game {
  players = ["Ann", "Bo", "Cy"].map(name => joined(name))
  Game { id: settled(players[0], players[1..]), players }
}

// The next season to start gets this rain, by seat.
pub fn fix_rain(rain: [Int]) {
  for feet in rain { Random.below.answer_next(feet - 1) }
}

// Takes every turn of the season that has just begun.
pub fn finish(game: Game, deal: Deal) {
  var wanted = deal.rooms.map(rooms => rooms - 1)
  while game.board().turn is some(turn) {
    rooms = min(2, wanted[turn.seat])
    wanted[turn.seat] -= rooms
    game.take_turns([rooms])
  }
}

pub fn play_seasons(game: Game, deals: [Deal]) {
  for deal in deals {
    fix_rain(deal.rain)
    game.start()
    finish(game, deal)
  }
}

// Starts a match, and plays these seasons of it.
pub fn play_match(game: Game, length: MatchLength, deals: [Deal]) {
  fix_rain(deals[0].rain)
  game.start_match(length)
  finish(game, deals[0])
  play_seasons(game, deals[1..])
}

// Ann and Bo end with 13 points each, and Cy with 12.
pub fn tied() -> Game {
  game = trio()
  play_match(game, 3, [scores_5_0_4, scores_4_7_5, scores_4_6_3])
  game
}
