// What the scenes share: a village to play in, and seasons whose scores are known. Scenes also use
// `play` from main.tests, which starts the server, and may get an account from account.tests.
import test_tabs { BrowserTab }
import server/scenarios { TestClient }
import ../share/computers { Computer }
import ../share/game { MatchLength, Pace }
import ./account { joined }
import ./board { Board }
import ./invitations
import ./matches
import ./seasons
import ./villages

// ## Villages

// Has the host found a village and the guests join it, and returns its id.
pub fn settled(host: TestClient, guests: [TestClient], name: Str = "Reed Bend") -> Text {
  id = host.send(Server.villages.found(name))
  for guest in guests { move_in(guest, id, host) }
  id
}

pub fn invitation_to(id: Str, neighbor: TestClient) -> Text {
  neighbor.send(Server.villages.show(id)).invitation
}

// Has `newcomer` accept the invitation that `neighbor` has.
pub fn move_in(newcomer: TestClient, id: Str, neighbor: TestClient) {
  _ = newcomer.send(Server.invitations.accept(invitation_to(id, neighbor)))
}

// ## Games

// A village whose people a scene calls by name, so no two of them may share one.
pub type Game {
  pub readonly id: Text,

  // The names of the people who live there, in seat order, and so with the host first. This only
  // follows `join`, `leave` and `remove`, and not a scene's own calls.
  pub readonly people: List<Text>,

  // This keeps those who have left too.
  accounts: Map<Text, TestClient>,
}

// The first of `players` founds the village, and the rest join it in order.
pub fn Game.new(players: [TestClient], name: Str = "Reed Bend") -> Game {
  accounts = Map.of(players, player => (player.send(Server.account.my_name()), copy player))
  Game { id: settled(players[0], players[1..], name: name), people: accounts.keys(), accounts }
}

// The same, for new accounts with these names. Any but the first may be a computer's.
pub fn gathered(names: [Str]) -> Game {
  var game = Game([joined(names[0])])
  for name in names[1..] { game.join(name) }
  game
}

pub fn trio() -> Game { gathered(["Ann", "Bo", "Cy"]) }

pub fn begun(names: [Str], pace: Pace = :easy) -> Game {
  game = gathered(names)
  game.start(pace: pace)
  game
}

pub fn Game.person(self, name: Str) -> TestClient { @accounts[name] }

pub fn Game.host(self) -> TestClient { @accounts[@people[0]] }

// Someone who has lived there before comes back with the same account.
pub fn Game.join(edit self, name: Str) {
  if Computer.all.first_where(it => it.title == name) is some(computer) {
    return @host().send(Server.villages.add_computer(@id, computer))
  }

  if not @accounts.has(name) { @accounts[name] = joined(name) }
  move_in(@accounts[name], @id, @host())
  @people.push(name)
}

pub fn Game.leave(edit self, name: Str) {
  @accounts[name].send(Server.villages.leave(@id))
  @people.retain(other => other != name)
}

pub fn Game.remove(edit self, name: Str) {
  neighbors = @host().send(Server.villages.show(@id)).neighbors
  leaver = neighbors.first_where(it => it.name == name) else panic("they live there")
  @host().send(Server.villages.remove_neighbor(@id, leaver.id))
  @people.retain(other => other != name)
}

// `screen` follows the village's address, as "/almanac" does.
pub fn Game.tab_of(self, name: Str, screen: Str = "") -> BrowserTab {
  @accounts[name].open_tab("/villages/{@id}{screen}")
}

// ## Seasons

// The next season to start gets this rain, by seat.
pub fn fix_rain(rain: [Int]) {
  for feet in rain { Random.below.answer_next(feet - 1) }
}

pub fn Game.start(self, pace: Pace = :easy) { @host().send(Server.seasons.start(@id, pace)) }

pub fn Game.start_match(self, length: MatchLength, pace: Pace = :easy) {
  @host().send(Server.matches.start(@id, length, pace))
}

pub fn Game.board_of(self, name: Str) -> Board {
  @accounts[name].send(Server.seasons.latest(@id)) else panic("a season has begun")
}

// The latest season, as the host sees it.
pub fn Game.board(self) -> Board { @board_of(@people[0]) }

// Has whoever is next build each number of rooms.
pub fn Game.take_turns(self, rooms_by_turn: [Int]) {
  for rooms in rooms_by_turn {
    seen = @board()
    turn = seen.turn else panic("the season is over")
    builder = @accounts[seen.plots[turn.seat].name]
    builder.send(Server.seasons.build(@id, seen.number, turn.number, rooms))
  }
}

// ## Seasons whose scores are known

// A season's rain, and the rooms that each house ends with, by seat.
pub data Deal { rain: List<Int>, rooms: List<Int> }

// These are named for their points, by seat.
pub const scores_5_0_4 = Deal { rain: [3, 3, 4], rooms: [5, 6, 4] }
pub const scores_4_7_5 = Deal { rain: [2, 2, 3], rooms: [4, 7, 5] }
pub const scores_0_4_4 = Deal { rain: [4, 4, 5], rooms: [5, 4, 4] }
pub const scores_4_6_3 = Deal { rain: [2, 3, 4], rooms: [4, 6, 3] }
pub const scores_0_0_0 = Deal { rain: [6, 6, 6], rooms: [5, 5, 5] }
pub const scores_4_5 = Deal { rain: [3, 4], rooms: [4, 5] }  // This is for a play-off of two.

// Takes every turn of the season that has just begun with that deal's rain.
pub fn Game.finish(self, deal: Deal) {
  var wanted = deal.rooms.map(rooms => rooms - 1)
  while @board().turn is some(turn) {
    rooms = min(2, wanted[turn.seat])
    wanted[turn.seat] -= rooms
    @take_turns([rooms])
  }
}

pub fn Game.play_seasons(self, deals: [Deal]) {
  for deal in deals {
    fix_rain(deal.rain)
    @start()
    @finish(deal)
  }
}

// Starts a match, and plays these seasons of it.
pub fn Game.play_match(self, length: MatchLength, deals: [Deal]) {
  fix_rain(deals[0].rain)
  @start_match(length)
  @finish(deals[0])
  @play_seasons(deals[1..])
}

// Ann and Bo end a match of 3 with 13 points each, and Cy with 12.
pub fn tied() -> Game {
  game = trio()
  game.play_match(3, [scores_5_0_4, scores_4_7_5, scores_4_6_3])
  game
}
