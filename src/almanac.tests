import test_tabs { css }
import server/scenarios
import ../share/game { Rainfall }
import ./board { tab_of }
import ./game/season { season_of }
import ./main { play }
import ./seasons { begun }

test "the almanac adds up the finished seasons, and opens each one" with scenarios, test_tabs {
  play(() => {
    // No flood reaches 14 ft, and every flood reaches 2 ft. So Ann scores 2 and Bo is flooded, then
    // both score 1, and then Ann scores 1 and Bo 2.
    game = begun(["Ann", "Bo"])
    var heights = List<Int>()
    for turns in [[1, 1, 2, 0, 0, 2, 2, 0], [0; 8], [0, 1, 0, 0, 0, 0, 0, 0]] {
      game.take_turns(turns)
      heights.push(game.board().aftermath?.height else never)
      game.players[0].send(Server.seasons.start(game.id, :easy))
    }

    tab = tab_of(game, 1)
    tab.click("Almanac")
    expect tab.texts(css(".standings tbody tr")) == ["Ann 3 0 2 4", "Bo 3 1 2 3"]
    expect tab.texts(css(".floods tbody tr")) == [
      "Season 3 Bo {heights[2]} ft",
      "Season 2 Ann, Bo {heights[1]} ft",
      "Season 1 Ann {heights[0]} ft",
    ]
    tab.click("Season 1")
    expect tab.is_visible("Ann wins")
      and tab.texts(css(".size")) == ["14 ft 2 rooms", "2 ft 8 rooms"]
  })
}

test "a season that's being played isn't in the almanac, and its address tells no more"
    with scenarios, test_tabs {
  play(() => {
    game = begun(["Ann", "Bo"])
    game.take_turns([0; 7])
    tab = game.players[0].open_tab("/villages/{game.id}/almanac")
    expect tab.is_visible("The almanac begins with the first flood.")
    expect game.players[0].send(Server.seasons.show(game.id, 1)) == game.board()
    tab.visit("/villages/{game.id}/seasons/2")
    expect tab.is_visible("This village has had no such season.")
  })
}

test "points follow a player from seat to seat, and not their name" {
  flood = Flood { rainfall: [1, 1], height: 2, points: [5, 0] }
  almanac = add_up([
    Entry { number: 1, ids: ["a", "b"], names: ["Sam", "Sam"], flood },
    Entry { number: 2, ids: ["b", "c"], names: ["Sam", "Cy"], flood },
  ])

  expect almanac.standings.map(it => "{it.id} {it.seasons} {it.points}")
    == ["a 1 5", "b 2 5", "c 1 0"]
}

type Person = ann | bo | cy
type Rooms = Int where 0 <= it <= 2

// A player who builds the same number of rooms in every round.
data Player { person: Person, rainfall: Rainfall, rooms: Rooms }
data Duel { first: Player, second: Player, is_over: Bool } where first.person != second.person

fn Duel.entry(self, number: Int) -> Entry {
  ids: List<Text> = [@first.person.name, @second.person.name]
  (firsts, seconds) = (Int(@first.rooms), Int(@second.rooms))
  played = season_of(ids, [firsts, seconds, seconds, firsts, firsts, seconds, seconds, firsts])
  flood = Flood(played, [@first.rainfall, @second.rainfall])
  Entry { number, ids, names: ids, flood: if @is_over { flood } else { none } }
}

// Two players get 16 timber each.
fn points_by_hand(player: Player, rival: Player) -> Int {
  if 16 - 8 * player.rooms > player.rainfall + rival.rainfall { 1 + 4 * player.rooms } else { 0 }
}

test "the standings agree with a count by hand" (duels: List<Duel>) {
  almanac = add_up(List.filled_by(duels.size, i => duels[i].entry(i + 1)))
  expect almanac.seasons.size == duels.count(duel => duel.is_over)
  for person in Person.all {
    // Their points and their rival's, in each season that they finished.
    var scores = List<(Int, Int)>()
    for duel in duels.filter(duel => duel.is_over) {
      for (own, rival) in [(duel.first, duel.second), (duel.second, duel.first)] {
        if own.person == person {
          scores.push((points_by_hand(own, rival), points_by_hand(rival, own)))
        }
      }
    }

    expected = Standing {
      id: person.name,
      name: person.name,
      seasons: scores.size,
      floodings: scores.count(score => score.0 == 0),
      wins: scores.count(score => score.0 > 0 and score.0 >= score.1),
      points: scores.sum(score => score.0),
    }

    found = almanac.standings.filter(standing => standing.id == person.name)
    expect if scores.is_empty() { found.is_empty() } else { found == [expected] }
  }
}
