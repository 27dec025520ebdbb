// One monsoon season: whose turn it is, and what has been built. Every neighbor may see all of
// this, so the rainfall is kept elsewhere.
import ../../share/computers { is_computer }
import ../../share/game { Pace, max_players, min_players, room_cost, round_count, timber_per_round }

// A computer waits this long, so that people can follow what it does.
const computer_pause = 2s

// A player's place along the river, counting from 0.
pub type Seat = Int where 0 <= it < max_players

// What one turn added to a house. It `is_late` if its player's time ran out.
pub data Build { seat: Seat, rooms: u8, stilts: u8, is_late: Bool = false }

// `players` has their ids, by seat. The `opener` builds first, and the `deadline` ends the current
// turn. A house is only ever saved as its builds, so timber can't move while those stay.
pub data Season {
  players: List<Text>,
  opener: Seat,
  pace: Pace,
  deadline: Moment,
  builds: List<Build> = [],
} where min_players <= players.size <= max_players and builds.size <= round_count * players.size

pub data House { stilts: Int, rooms: Int }

// The rules share this and `is_over` with the code, so their claims spell out the numbers.
pub fn Season.timber(self) -> Int {
  claim result == @players.size + 2

  timber_per_round(@players.size)
}

pub fn Season.is_over(self) -> Bool {
  claim result == (@builds.size >= 4 * @players.size)

  @builds.size == round_count * @players.size
}

pub fn Season.has_person(self) -> Bool { @players.any(id => not is_computer(id)) }

// Otherwise someone would have two places in the line to open the next season.
pub fn Season.seats_each_player_once(self) -> Bool {
  every seat in 0..@players.size { @players.find(@players[seat]) == seat }
}

// Turns count from 0, and rounds from 1.
pub fn Season.round_at(self, turn: Size) -> Int { turn / @players.size + 1 }

// Building last is an advantage, so each round starts one seat further along.
pub fn Season.seat_at(self, turn: Size) -> Seat {
  claim result < @players.size

  (@opener + turn / @players.size + turn) % @players.size
}

pub fn Season.next_seat(self) -> Seat { @seat_at(@builds.size) }

pub fn Season.next_player(self) -> Text { @players[@next_seat()] }

// A house begins as one room on the ground.
pub fn Season.house(self, seat: Int) -> House {
  claim if @builds.is_empty() { result == House { stilts: 0, rooms: 1 } }

  own = @builds.filter(build => build.seat == seat)
  House {
    stilts: own.sum(build => Int(build.stilts)),
    rooms: 1 + own.sum(build => Int(build.rooms)),
  }
}

pub fn Season.can_afford(self, rooms: Int) -> Bool { 0 <= rooms <= @timber() / room_cost }

// Takes the next turn. Whatever timber the rooms leave goes into stilts.
pub fn Season.build(edit self, rooms: Int, now: Moment, is_late: Bool = false) {
  require not @is_over() and @can_afford(rooms)

  // The builder gets the rooms that they asked for, and no other house changes.
  spec seat = (old self).seat_at(old @builds.size)
  claim @house(seat).rooms == (old self).house(seat).rooms + rooms
  claim @house(seat).stilts == (old self).house(seat).stilts + @timber() - rooms * 2
  claim every other in 0..max_players { other == seat or @house(other) == (old self).house(other) }

  stilts = @timber() - rooms * room_cost
  @builds.push(Build { seat: @next_seat(), rooms: u8(rooms), stilts: u8(stilts), is_late })
  @start_clock(now)
}

// Whether this is `earlier` after its next turn, spent on `rooms` rooms and the rest on stilts.
pub spec fn Season.adds_one_build(self, earlier: Season, rooms: Int) -> Bool {
  turn = earlier.builds.size
  @builds.size == turn + 1
    and @builds[..turn] == earlier.builds
    and @builds[turn].seat == earlier.seat_at(turn)
    and @builds[turn].rooms == rooms
    and @builds[turn].stilts == earlier.players.size + 2 - 2 * rooms
}

pub fn Season.start_clock(edit self, now: Moment) {
  @deadline = now + if is_computer(@next_player()) { computer_pause } else { @pace.turn }
}

// The opener starts the first round, and each later one starts a seat further along.
pub proof fn rounds_start_further_along(season: Season, earlier_rounds: Size) {
  require earlier_rounds < 4
  claim season.round_at(earlier_rounds * season.players.size) == earlier_rounds + 1
  claim season.seat_at(earlier_rounds * season.players.size)
    == (season.opener + earlier_rounds) % season.players.size
}

// Within a round, the turn passes to the next seat.
pub proof fn turns_pass_along(season: Season, turn: Size) {
  require turn < 4 * season.players.size and (turn + 1) % season.players.size != 0
  claim season.round_at(turn + 1) == season.round_at(turn)
  claim season.seat_at(turn + 1) == (season.seat_at(turn) + 1) % season.players.size
}

// A round has as many turns as seats, so this means that everyone builds once in each.
pub proof fn nobody_builds_twice_in_a_round(season: Season, turn: Size, later_turn: Size) {
  require turn < later_turn < round_count * season.players.size
  require season.round_at(turn) == season.round_at(later_turn)
  claim season.seat_at(turn) != season.seat_at(later_turn)
}
