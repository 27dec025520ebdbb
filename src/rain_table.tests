import test_tabs { BrowserTab, css }
import server/scenarios { becomes_true, kill, wait }
import ../share/game { Rainfall }
import ./game/flood { Flood }
import ./main { play }
import ./scenes {
  Game, fix_rain, gathered, scores_0_4_4, scores_4_5, scores_4_7_5, scores_5_0_4, tied, trio,
}
import ./matches
import ./villages

fn line(name: Str, rain: Rain) -> Text {
  counts = rain.counts.map(count => "{count}").join(" ")
  "{name} {counts} {rain.average_tenths / 10}.{rain.average_tenths % 10}"
}

fn lines(counted: RainTable?) -> List<Text> {
  found = counted else return []
  found.rows.map(row => line(row.name, row.rain)) + [line("Everyone", found.everyone)]
}

fn rain_of(game: Game) -> List<Text> { lines(game.host().send(Server.almanac.show(game.id)).rain) }

// Plays a season with this rain, by seat. Every person's time runs out.
fn rain_on(game: Game, rain: List<Int>) {
  fix_rain(rain)
  game.start(pace: :brisk)
  wait(15m)
}

test "each village has its own table, which outlasts a restart" with scenarios {
  play(() => {
    first = trio()
    first.play_seasons([scores_5_0_4, scores_4_7_5, scores_0_4_4])
    expected: List<Text> = [
      "Cy 0 0 1 1 1 0 4.0",
      "Ann 0 1 1 1 0 0 3.0",
      "Bo 0 1 1 1 0 0 3.0",
      "Everyone 0 2 3 3 1 0 3.3",
    ]
    expect rain_of(first) == expected
    kill()
    scenarios.start([])
    expect rain_of(first) == expected

    second = Game([first.host(), first.person("Bo")])
    expect rain_of(second).is_empty()
    rain_on(second, [6, 1])
    expect rain_of(second)
      == ["Ann 0 0 0 0 0 1 6.0", "Bo 1 0 0 0 0 0 1.0", "Everyone 1 0 0 0 0 1 3.5"]
    expect rain_of(first) == expected
  })
}

test "an average's half rounds up" with scenarios {
  play(() => {
    game = gathered(["Ann", "Bo"])
    for rain in [[1, 6], [1, 6], [1, 6], [2, 5]] { rain_on(game, rain) }
    expect rain_of(game)
      == ["Bo 0 0 0 0 1 3 5.8", "Ann 3 1 0 0 0 0 1.3", "Everyone 3 1 0 0 1 3 3.5"]
  })
}

test "a missed season adds nothing, and the order is judged before rounding" with scenarios {
  play(() => {
    game = trio()
    for rain in [[3, 3, 6], [3, 3, 6], [3, 4, 6]] { rain_on(game, rain) }
    game.person("Bo").send(Server.villages.set_sitting_out(game.id, true))
    rain_on(game, [4, 6])
    expect rain_of(game) == [
      "Cy 0 0 0 0 0 4 6.0",
      "Bo 0 0 2 1 0 0 3.3",
      "Ann 0 0 3 1 0 0 3.3",
      "Everyone 0 0 5 2 0 4 4.3",
    ]
  })
}

test "a computer has a row, and whoever leaves keeps theirs and carries on with it" with scenarios {
  play(() => {
    var game = gathered(["Ann", "Bo", "Otter"])
    rain_on(game, [2, 5, 6])
    game.leave("Bo")
    game.join("Dee")
    rain_on(game, [2, 1, 3])
    game.remove("Otter")
    game.join("Bo")
    rain_on(game, [2, 6, 5])
    game.join("Eve")
    expect rain_of(game) == [
      "Bo 0 0 0 0 2 0 5.0",
      "Dee 0 0 1 0 0 1 4.5",
      "Otter 1 0 0 0 0 1 3.5",
      "Ann 0 3 0 0 0 0 2.0",
      "Everyone 1 3 1 0 2 2 3.6",
    ]
  })
}

test "a match's seasons and its play-off each count once" with scenarios {
  play(() => {
    game = tied()
    fix_rain(scores_4_5.rain)
    game.host().send(Server.matches.start_play_off(game.id, 3, :easy))
    game.finish(scores_4_5)
    expect rain_of(game) == [
      "Cy 0 0 1 2 0 0 3.7",
      "Bo 0 1 2 1 0 0 3.0",
      "Ann 0 2 2 0 0 0 2.5",
      "Everyone 0 3 5 3 0 0 3.0",
    ]
  })
}

test "a season's rain isn't counted until its flood, nor does a newcomer have a row"
    with scenarios {
  play(() => {
    var game = gathered(["Ann", "Bo"])
    fix_rain(scores_4_5.rain)
    game.start()
    game.take_turns([0; 7])
    expect rain_of(game).is_empty()
    game.take_turns([0])
    before = rain_of(game)
    expect before == ["Bo 0 0 0 1 0 0 4.0", "Ann 0 0 1 0 0 0 3.0", "Everyone 0 0 1 1 0 0 3.5"]

    game.join("Cy")
    fix_rain(scores_5_0_4.rain)
    game.start()
    game.take_turns([0; 11])
    expect rain_of(game) == before
    game.take_turns([0])
    expect rain_of(game) == [
      "Cy 0 0 0 1 0 0 4.0",
      "Bo 0 0 1 1 0 0 3.5",
      "Ann 0 0 2 0 0 0 3.0",
      "Everyone 0 0 3 2 0 0 3.4",
    ]
  })
}

fn shown_rows(tab: BrowserTab) -> List<Text> { tab.texts(css(".rain-card tbody tr")) }

test "the almanac shows the table from the first flood, and follows each one after"
    with scenarios, test_tabs {
  set_time_limit(120s)
  play(() => {
    var game = trio()
    tab = game.tab_of("Ann", screen: "/almanac")
    fair = "Fair rain averages 3.5 feet in the long run."
    expect not tab.is_visible("Rain") and not tab.is_visible(fair)
    game.play_seasons([scores_5_0_4])
    expect becomes_true(2s, () => tab.is_visible("Rain")) and tab.is_visible(fair)
    expect tab.texts(css(".rain-card th"))
      == ["Neighbor", "1 ft", "2 ft", "3 ft", "4 ft", "5 ft", "6 ft", "Average"]

    game.play_seasons([scores_4_7_5, scores_0_4_4])
    wait(2s)
    expect shown_rows(tab) == [
      "Cy 0 0 1 1 1 0 4.0",
      "Ann 0 1 1 1 0 0 3.0",
      "Bo 0 1 1 1 0 0 3.0",
      "Everyone 0 2 3 3 1 0 3.3",
    ]

    // A new row comes in at the top, and has the last row's name.
    game.join("Everyone")
    rain_on(game, [1, 5, 2, 6])
    expect shown_rows(tab) == [
      "Everyone 0 0 0 0 0 1 6.0",
      "Bo 0 1 1 1 1 0 3.5",
      "Cy 0 1 1 1 1 0 3.5",
      "Ann 1 1 1 1 0 0 2.5",
      "Everyone 1 3 3 3 2 1 3.4",
    ]
  })
}

test "the table has every row on one page, and fits any screen, even with a long name"
    with scenarios, test_tabs {
  set_time_limit(120s)
  play(() => {
    var game = gathered(["Wolfeschlegelsteinhausenbergerdorff"])
    for season in 0..6 {
      guests = List.filled_by(5, seat => "Guest{season}{seat}")
      for guest in guests { game.join(guest) }
      rain_on(game, [1, 2, 3, 4, 5, 6])
      for guest in guests { game.leave(guest) }
    }

    tab = game.tab_of(game.people[0], screen: "/almanac")
    expect shown_rows(tab).size == 32 and shown_rows(tab).last() == "Everyone 6 6 6 6 6 6 3.5"
    for width in [360, 390, 520, 700, 1280] {
      tab.resize(width, 800)
      edge = tab.bounding_box(css(".rain-card p"))
      cells = tab.bounding_boxes(css(".rain-card :is(th, td)"))
      expect (width, cells.all(cell => cell.x + cell.width <= edge.x + edge.width + 0.5))
        == (width, true)
      expect not tab.overflows_horizontally(css("html"))
    }
  })
}

// Every player is called Sam. `valleys` has each one's id and rain, by seat.
fn entry_of(valleys: [(Text, Rainfall)], is_over: Bool = true) -> Entry {
  flood = Flood { rainfall: valleys.map(valley => valley.1), height: 0, points: [] }
  Entry {
    number: 0,
    ids: valleys.map(valley => valley.0),
    names: List.filled(valleys.size, "Sam"),
    flood: if is_over { flood } else { none },
  }
}

test "among equals it's whoever first played, and then their seat in that season" {
  counted =
    tabulate([entry_of([("d", 2), ("c", 2)]), entry_of([("b", 2), ("c", 2), ("a", 2), ("d", 2)])])
  expect counted?.rows.map(row => row.id) == ["d", "c", "b", "a"]
}

type Person = ann | bo | cy | dee
data Played { valleys: Map<Person, Rainfall>, is_over: Bool }

fn line_by_hand(name: Str, rain: [Int]) -> Text {
  counts = [1, 2, 3, 4, 5, 6].map(feet => "{rain.count(it => it == feet)}").join(" ")
  hundredths = 100 * rain.sum() / rain.size
  tenths = hundredths / 10 + if hundredths % 10 >= 5 { 1 } else { 0 }
  "{name} {counts} {tenths / 10}.{tenths % 10}"
}

test "the table agrees with a count by hand" (seasons: List<Played>) {
  var dealt = List<(Text, Int)>(), ids = List<Text>()
  for season in seasons.filter(season => season.is_over) {
    for person, feet in season.valleys {
      dealt.push((person.name, feet))
      if not ids.has(person.name) { ids.push(person.name) }
    }
  }

  by_player = ids
    .map(id => (id, dealt.filter(it => it.0 == id).map(it => it.1)))
    .sorted_by(((_, rain)) => -(1_000_000_000 * rain.sum() / rain.size))
  counted = tabulate(seasons.map(season => {
    entry_of(
      season.valleys.map((person, feet) => (Text(person.name), feet)),
      is_over: season.is_over,
    )
  }))

  expect (counted is none) == dealt.is_empty()
  found = counted else return
  expect found.rows.map(row => line(row.id, row.rain))
    == by_player.map(((id, rain)) => line_by_hand(id, rain))
  expect line("", found.everyone) == line_by_hand("", dealt.map(it => it.1))
}
