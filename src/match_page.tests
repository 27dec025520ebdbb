// These scenes read a match back from the village's page.
import test_tabs { BrowserTab, css }
import server/scenarios { becomes_true, wait }
import ./main { play }
import ./scenes {
  fix_rain, scores_0_0_0, scores_0_4_4, scores_4_5, scores_4_6_3, scores_4_7_5, scores_5_0_4, tied,
  trio,
}

fn banner(tab: BrowserTab) -> Text { tab.texts(css(".match-banner")).join(" ") }

fn table(tab: BrowserTab) -> List<Text> { tab.texts(css(".match tbody tr")) }

// While the water rises, the page has to say of the match just what it said during the season.
fn expect_suspense(tab: BrowserTab, said: Str, rows: [Str]) {
  expect becomes_true(2s, () => tab.is_visible("The water is rising…"))
  while tab.is_visible("The water is rising…") {
    expect banner(tab) == said and table(tab) == rows.map(row => Text(row))
    expect tab.count(css(".crown")) == 0
    for word in ["champion", "share", "Share", "tied", "Next is", "End the match"] {
      expect not tab.screen().contains(word)
    }

    wait(0.6s)
  }
}

test "the page follows a match from its start to its champion, who waits for the water"
    with scenarios, test_tabs {
  set_time_limit(180s)
  play(() => {
    game = trio()
    game.play_seasons([scores_4_7_5])
    (ann, cy) = (game.tab_of("Ann"), game.tab_of("Cy"))
    expect banner(ann) == "" and table(ann).is_empty()
    ann.type("How long to play", "A match of 3 seasons")
    fix_rain(scores_5_0_4.rain)
    ann.click("Start the monsoon")
    game.finish(scores_5_0_4)
    expect_suspense(ann, "The match's first season of three", ["You 0", "Bo 0", "Cy 0"])
    expect table(ann) == ["You 5 5", "Cy 4 4", "Bo 0 0"] and not ann.is_visible("How long to play")

    fix_rain(scores_4_7_5.rain)
    ann.click("Start the monsoon")
    expect becomes_true(2s, () => banner(cy) == "The match's second season of three")
    expect table(cy) == ["Ann 5 5", "You 4 4", "Bo 0 0"]
    game.finish(scores_4_7_5)
    expect becomes_true(8s, () => ann.is_visible("Next is the match's last season."))

    fix_rain(scores_0_4_4.rain)
    ann.click("Start the monsoon")
    game.finish(scores_0_4_4)
    (said, rows) = ("The match's last season of three", ["You 5 4 9", "Cy 4 5 9", "Bo 0 7 7"])
    expect_suspense(ann, said, rows)
    expect banner(ann) == "Cy is the champion! 13 points in 3 seasons."
    expect table(ann) == ["Cy 4 5 4 13", "Bo 0 7 4 11", "You 5 4 0 9"]
    expect becomes_true(2s, () => cy.is_visible("You are the champion!"))
    ann.click("Watch again")
    expect_suspense(ann, said, rows)

    cy.reload()
    expect cy.is_visible("You are the champion!") and ann.value("How long to play") == ""
    ann.click("Start the monsoon")
    expect becomes_true(2s, () => banner(cy) == "" and table(cy).is_empty())
  })
}

test "the match's line can't be taken for the village's season number" with scenarios, test_tabs {
  set_time_limit(120s)
  play(() => {
    game = trio()
    game.play_seasons([scores_4_7_5])
    game.start_match(7, pace: :brisk)
    tab = game.tab_of("Ann")
    for earlier, place in ["first", "second", "third", "fourth", "fifth", "sixth", "last"] {
      expect becomes_true(2s, () => tab.is_visible("Season {earlier + 1}'s flood"))
      expect tab.is_visible("Season {earlier + 2}, round 1 of 4")
      expect banner(tab) == "The match's {place} season of seven"
      if place == "last" { break }
      game.take_turns([0; 12])
      game.start(pace: :brisk)
    }
  })
}

test "between a match's seasons, the page says which is next, and its table heads each one"
    with scenarios, test_tabs {
  set_time_limit(120s)
  play(() => {
    game = trio()
    bo = game.tab_of("Bo")
    game.start_match(7)
    for played, next in ["2nd", "3rd", "4th", "5th", "6th", "last"] {
      if played > 0 { game.start() }
      game.take_turns([0; 12])
      expect becomes_true(8s, () => bo.is_visible("Next is the match's {next} season."))
      if played == 0 { expect banner(bo) == "The match's first season of seven" }
    }

    expect bo.texts(css(".match th"))
      == ["Neighbor", "1st", "2nd", "3rd", "4th", "5th", "6th", "7th", "Total"]
  })
}

test "the page shows a tie after the water, and then its play-off" with scenarios, test_tabs {
  set_time_limit(180s)
  play(() => {
    game = trio()
    game.play_match(3, [scores_5_0_4, scores_4_7_5])
    fix_rain(scores_4_6_3.rain)
    game.start()
    (ann, cy) = (game.tab_of("Ann"), game.tab_of("Cy"))
    game.finish(scores_4_6_3)
    expect_suspense(cy, "The match's last season of three", ["Ann 5 4 9", "You 4 5 9", "Bo 0 7 7"])
    expect banner(cy) == "Ann and Bo are tied for the match"
      and not cy.is_visible("Share the match")
    expect becomes_true(2s, () => ann.is_visible("Share the match"))
    expect cy.is_visible("You're in for the next season, unless it's a play-off.")
    expect ann.is_visible("You're in for the next season.")
    expect not ann.is_visible("Start the monsoon") and not ann.is_visible("End the match early")

    fix_rain(scores_4_5.rain)
    ann.click("Start the play-off")
    expect ann.has_text(css(".turn"), "Spend 4 timber.")
    expect becomes_true(2s, () => banner(cy) == "Play-off: Ann and Bo")
    expect cy.count(css(".cloud.mine")) == 0 and cy.count(css(".choice")) == 0
    game.finish(scores_4_5)
    rows = ["Ann 5 4 4 13", "Bo 0 7 6 13", "You 4 5 3 12"]
    expect_suspense(cy, "Play-off: Ann and Bo", rows)
    expect banner(cy) == "Bo is the champion! 13 points in 3 seasons, and then a play-off."
    expect table(cy) == ["Bo 0 7 6 13", "Ann 5 4 4 13", "You 4 5 3 12"]
  })
}

test "every page says why there can't be a play-off, and the host can share the match"
    with scenarios, test_tabs {
  set_time_limit(120s)
  play(() => {
    var game = tied()
    tabs = game.people.map(name => game.tab_of(name))
    tabs[1].click("Sit out")
    wait(2s)
    for tab in tabs {
      expect tab.is_visible("A play-off needs every leader, and Bo is sitting out.")
      expect not tab.is_visible("Start the play-off")
    }

    // Ann is left by herself, which doesn't keep her from settling it.
    for name in ["Bo", "Cy"] { game.leave(name) }
    wait(2s)
    expect tabs[0].is_visible("A play-off needs every leader, and Bo no longer lives here.")
    tabs[0].click("Share the match")
    expect banner(tabs[0]) == "Ann and Bo share the match! 13 points in 3 seasons."
  })
}

test "the page asks the host before ending a match early, and says who would win"
    with scenarios, test_tabs {
  set_time_limit(120s)
  play(() => {
    game = trio()
    (count, place, warning, ending) = each(
      (1, "first", "It would have no champion.", "The match was ended early, with no champion"),
      (
        2,
        "second",
        "Cy would win it.",
        "Cy is the champion! 9 points in 2 seasons, when the match was ended early.",
      ),
    )

    game.play_match(5, [scores_5_0_4, scores_4_7_5][..count])
    expect not game.tab_of("Bo").is_visible("End the match early")
    ann = game.tab_of("Ann")

    // In Stet's look, a ghost button has no background, and a primary one is as loud as Start.
    expect ann.count(css("button:not(.ghost, .primary)", text: "End the match early")) == 1
    ann.click("End the match early")
    expect ann.has_text(css("dialog[open]"), warning)
    ann.click("Cancel")
    expect banner(ann) == "The match's {place} season of five"
    ann.click("End the match early")
    ann.click("End it")
    expect banner(ann) == ending and ann.is_visible("How long to play")
  })
}

test "the table has a dash for a missed season, and a match can end with no champion"
    with scenarios, test_tabs {
  play(() => {
    var game = trio()
    game.play_match(3, [scores_0_0_0])
    game.leave("Bo")
    game.join("Dee")
    game.play_seasons([scores_0_0_0, scores_0_0_0])

    tab = game.tab_of("Dee")
    expect table(tab) == ["Ann 0 0 0 0", "Bo 0 – – 0", "Cy 0 0 0 0", "You – 0 0 0"]
    expect banner(tab) == "The match has ended with no champion"
    tab.click("How to play")
    expect tab.is_visible("Win a match") and tab.is_visible("Settle a tie")
  })
}
