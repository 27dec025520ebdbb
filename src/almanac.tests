import test_tabs { css }
import server/scenarios
import ../share/game { Rainfall }
import ./game/season { season_of }
import ./main { play }
import ./scenes {
  begun, fix_rain, gathered, scores_0_4_4, scores_4_5, scores_4_7_5, scores_5_0_4, tied, trio,
}
import ./matches
import ./seasons

test "the almanac adds up the finished seasons, and opens each one" with scenarios, test_tabs {
  play(() => {
    // No flood reaches 14 ft, and every flood reaches 2 ft. So Ann scores 2 and Bo is flooded, then
    // both score 1, and then Ann scores 1 and Bo 2.
    game = begun(["Ann", "Bo"])
    var heights = List<Int>()
    for turns in [[1, 1, 2, 0, 0, 2, 2, 0], [0; 8], [0, 1, 0, 0, 0, 0, 0, 0]] {
      game.take_turns(turns)
      heights.push(game.board().aftermath?.height else never)
      game.start()
    }

    tab = game.tab_of("Bo")
    tab.click("Almanac")
    expect tab.texts(css(".standings tbody tr")) == ["Ann 3 0 2 4 0", "Bo 3 1 2 3 0"]
    expect tab.texts(css(".floods tbody tr")) == [
      "Season 3 Bo {heights[2]} ft",
      "Season 2 Ann, Bo {heights[1]} ft",
      "Season 1 Ann {heights[0]} ft",
    ]
    tab.click("Season 1")
    expect tab.is_visible("Ann wins")
      and tab.texts(css(".size")) == ["14 ft 2 rooms", "2 ft 8 rooms"]
  })
}

test "a season in which every house floods is won by nobody" with scenarios, test_tabs {
  play(() => {
    game = gathered(["Ann", "Bo"])
    fix_rain([6, 1])
    game.start()
    game.take_turns([2; 8])
    tab = game.tab_of("Ann")
    expect tab.is_visible("Every house is flooded")

    tab.click("Almanac")
    expect tab.texts(css(".floods td")) == ["Season 1", "Nobody", "7 ft"]
    expect tab.texts(css(".standings th"))
      == ["Neighbor", "Played", "Flooded", "Won", "Points", "Matches won"]
    expect tab.texts(css(".standings tbody tr")) == ["Ann 1 1 0 0 0", "Bo 1 1 0 0 0"]
  })
}

test "a season that's being played isn't in the almanac, and its address tells no more"
    with scenarios, test_tabs {
  play(() => {
    game = begun(["Ann", "Bo"])
    game.take_turns([0; 7])
    tab = game.tab_of("Ann", screen: "/almanac")
    expect tab.is_visible("The almanac begins with the first flood.")
    expect game.host().send(Server.seasons.show(game.id, 1)) == game.board()
    tab.visit("/villages/{game.id}/seasons/2")
    expect tab.is_visible("This village has had no such season.")
  })
}

test "the almanac lists the matches that have ended, newest first, and counts their champions"
    with scenarios, test_tabs {
  set_time_limit(120s)
  play(() => {
    game = tied()
    (id, ann) = (game.id, game.host())
    expect ann.send(Server.almanac.show(id)).matches.is_empty()
    fix_rain(scores_4_5.rain)
    ann.send(Server.matches.start_play_off(id, 3, :easy))
    game.finish(scores_4_5)
    game.play_match(5, [scores_5_0_4])
    ann.send(Server.matches.end_early(id, 5))
    game.play_match(3, [scores_5_0_4])

    tab = game.tab_of("Cy", screen: "/almanac")
    expect tab.texts(css(".matches article .row"))
      == ["Match 2: no champion Ended early", "Match 1: won by Bo"]
    expect tab.texts(css(".matches tbody tr")) == [
      "Ann 5 5",
      "You 4 4",
      "Bo 0 0",
      "Bo 0 7 6 13",
      "Ann 5 4 4 13",
      "You 4 5 3 12",
    ]
    expect tab.texts(css(".matches tr:has(.crown)")) == ["Bo 0 7 6 13"]
    expect tab.texts(css(".standings tbody tr"))
      == ["Ann 6 0 3 27 0", "Cy 5 0 0 20 0", "Bo 6 3 3 18 1"]
    expect tab.texts(css(".matches a"))
      == ["1st season", "1st season", "2nd season", "3rd season", "Play-off"]

    (link, number) = each((css("article:first-child a"), 5), ("2nd season", 2), ("Play-off", 4))
    tab.click(link)
    expect tab.address() == "/villages/{id}/seasons/{number}"
  })
}

test "a match that has ended stays as it was, whatever is played and whoever goes" with scenarios {
  play(() => {
    var game = trio()
    (id, ann) = (game.id, game.host())
    game.play_seasons([scores_4_7_5])
    game.play_match(3, [scores_5_0_4, scores_4_7_5, scores_0_4_4])
    ended = ann.send(Server.almanac.show(id))
    expect ended.standings.map(it => it.matches_won) == [0, 0, 1]
    expect ended.matches.map(it => it.contenders.map(contender => contender.total)) == [[9, 11, 13]]

    game.play_seasons([scores_4_7_5])
    game.leave("Cy")
    ann.send(Server.matches.start(id, 3, :easy))
    expect ann.send(Server.almanac.show(id)).matches == ended.matches
  })
}

test "a shared match is won by each champion, and older matches are on later pages"
    with scenarios, test_tabs {
  set_time_limit(120s)
  play(() => {
    var game = tied()
    (id, ann) = (game.id, game.host())
    game.leave("Bo")
    ann.send(Server.matches.share(id, 3))
    expect ann.send(Server.almanac.show(id)).standings.map(it => it.matches_won) == [1, 1, 0]

    for season in 4..10 {
      ann.send(Server.matches.start(id, 3, :brisk))
      scenarios.wait(5m)
      ann.send(Server.matches.end_early(id, season))
    }

    tab = ann.open_tab("/villages/{id}/almanac")
    expect tab.texts(css(".matches h3"))
      == [7, 6, 5, 4, 3, 2].map(number => "Match {number}: won by Cy")
    tab.click("Next page")
    expect tab.texts(css(".matches article .row")) == ["Match 1: won by Ann and Bo"]
  })
}

test "the standings and a match of seven fit on any screen" with scenarios, test_tabs {
  set_time_limit(120s)
  play(() => {
    game = trio()
    game.play_match(7, [scores_5_0_4, scores_4_7_5, scores_0_4_4] + List.filled(4, scores_4_7_5))
    tab = game.tab_of("Ann")
    for (screen, card) in [("Play", ".match"), ("Almanac", ".standings"), ("Almanac", "article")] {
      tab.click(screen)
      for width in [360, 700, 1280] {
        tab.resize(width, 800)
        edge = tab.bounding_box(css(card))
        cells = tab.bounding_boxes(css("{card} th"))
        expect (card, width, cells.all(cell => cell.x + cell.width <= edge.x + edge.width))
          == (card, width, true)
      }
    }
  })
}

test "points follow a player from seat to seat, and not their name" {
  flood = Flood { rainfall: [1, 1], height: 2, points: [5, 0] }
  almanac = add_up(
    [
      Entry { number: 1, ids: ["a", "b"], names: ["Sam", "Sam"], flood },
      Entry { number: 2, ids: ["b", "c"], names: ["Sam", "Cy"], flood },
    ],
    [],
  )

  expect almanac.standings.map(it => "{it.id} {it.seasons} {it.points}")
    == ["a 1 5", "b 2 5", "c 1 0"]
}

type Person = ann | bo | cy
type Rooms = Int where 0 <= it <= 2

// A player who builds the same number of rooms in every round.
data Player { person: Person, rainfall: Rainfall, rooms: Rooms }
data Duel { first: Player, second: Player, is_over: Bool } where first.person != second.person

fn Duel.entry(self, number: Int) -> Entry {
  ids: List<Text> = [@first.person.name, @second.person.name]
  (firsts, seconds) = (Int(@first.rooms), Int(@second.rooms))
  played = season_of(ids, [firsts, seconds, seconds, firsts, firsts, seconds, seconds, firsts])
  flood = Flood(played, [@first.rainfall, @second.rainfall])
  Entry { number, ids, names: ids, flood: if @is_over { flood } else { none } }
}

// Two players get 16 timber each.
fn points_by_hand(player: Player, rival: Player) -> Int {
  if 16 - 8 * player.rooms > player.rainfall + rival.rainfall { 1 + 4 * player.rooms } else { 0 }
}

test "the standings agree with a count by hand" (duels: List<Duel>) {
  almanac = add_up(List.filled_by(duels.size, i => duels[i].entry(i + 1)), [])
  expect almanac.seasons.size == duels.count(duel => duel.is_over)
  for person in Person.all {
    // Their points and their rival's, in each season that they finished.
    var scores = List<(Int, Int)>()
    for duel in duels.filter(duel => duel.is_over) {
      for (own, rival) in [(duel.first, duel.second), (duel.second, duel.first)] {
        if own.person == person {
          scores.push((points_by_hand(own, rival), points_by_hand(rival, own)))
        }
      }
    }

    expected = Standing {
      id: person.name,
      name: person.name,
      seasons: scores.size,
      floodings: scores.count(score => score.0 == 0),
      wins: scores.count(score => score.0 > 0 and score.0 >= score.1),
      points: scores.sum(score => score.0),
    }

    found = almanac.standings.filter(standing => standing.id == person.name)
    expect if scores.is_empty() { found.is_empty() } else { found == [expected] }
  }
}
