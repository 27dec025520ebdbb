// What one person types mustn't change how anyone else's words read, on any screen.
import test_tabs { BrowserTab, css }
import server/scenarios { wait }
import ../share/bidi { isolate }
import ./account { joined_as, signed_in }
import ./main { play }
import ./scenes {
  Deal, Game, fix_rain, invitation_to, scores_4_5, scores_4_6_3, scores_4_7_5, scores_5_0_4,
}
import ./matches
import ./people
import ./talk
import ./villages

// What's left of a text once Unicode's rules for direction have set its isolates aside. Nothing in
// an isolate moves anything outside it. One that's never closed leaves a U+2068.
fn outside_isolates(text: Str) -> Text {
  var outside = "", depth = 0
  for letter in text.chars {
    match letter {
      '\u{2066}'..='\u{2068}' => depth += 1
      '\u{2069}' if depth > 0 => depth -= 1
      '\n' | '\r' | '\u{1c}'..='\u{1e}' | '\u{85}' | '\u{2029}' if depth > 0 => break
      else => if depth == 0 { outside.push_char(letter) }
    }
  }

  if depth > 0 { outside.push_char('\u{2068}') }
  outside
}

// The page's own words have no Hebrew, and nothing that sets a direction.
fn is_contained(text: Str) -> Bool {
  for letter in outside_isolates(text).chars {
    if letter is 'א'..='ת' | '\u{202a}'..='\u{202e}' | '\u{2066}'..='\u{2069}' { return false }
  }

  true
}

// `screen` gives an avatar's label in parentheses, but that's only spoken, and by itself.
fn without_avatar(line: Str) -> Text {
  if line.starts_with("(") { line.cut(')').1 else line } else { line }
}

// `words` show that the tab has got to where the test meant it to.
fn expect_contained(tab: BrowserTab, words: [Str]) {
  wait(1s)
  var texts = tab.screen().lines().map(without_avatar) + [tab.title()]
  for seat in 0..tab.count(css("[data-tip]")) {
    texts.push(tab.attribute(css(".plates > .seat-{seat}"), "data-tip") else never)
  }

  expect texts.filter(text => not is_contained(text)) == []
  expect words.filter(word => not tab.screen().contains(word)).is_empty()
}

test "no name, remark or address reaches past itself, on any screen" with scenarios, test_tabs {
  set_time_limit(300s)
  play(() => {
    odd = each("א", "\u{2069}\u{202e}\u{2067}")
    players = ["Ann", "Bo", "Cy"].map(name => joined_as(name, "{name}{odd}"))
    game = Game(players, name: "Reed{odd}")
    players[1].send(Server.talk.say(game.id, "6 ft{odd}"))
    (ann, cy) = (game.tab_of("Ann{odd}"), game.tab_of("Cy{odd}"))
    expect_contained(cy, ["to start a season", "6 ft"])
    for (button, question) in [("Bo", "new invitation link"), ("Leave", "to come back")] {
      ann.click(css("button[aria-label*='{button}']"))
      expect_contained(ann, [question])
      ann.click("Cancel")
    }

    game.play_match(3, [scores_5_0_4, scores_4_7_5])
    ann.reload()
    ann.click("End the match early")
    expect_contained(ann, ["would win it", " wins"])
    ann.click("Cancel")

    fix_rain(scores_4_6_3.rain)
    game.start()
    expect_contained(ann, ["is building", "Your hunch for", "won. You scored", "Then"])
    ann.visit("/")
    expect_contained(ann, ["is building"])
    game.finish(scores_4_6_3)
    players[1].send(Server.villages.set_sitting_out(game.id, true))
    cy.reload()
    expect_contained(cy, ["are tied", "is sitting out.", "share the match"])
    players[1].send(Server.villages.leave(game.id))
    expect_contained(cy, ["no longer lives here"])

    code = invitation_to(game.id, players[0])
    bo = players[1].open_tab("/join/{code}")
    expect_contained(bo, ["is the host"])
    bo.click("Move in")
    fix_rain(scores_4_5.rain)
    players[0].send(Server.matches.start_play_off(game.id, 3, :easy))
    game.take_turns([0])
    expect_contained(cy, ["Play-off: ", " built 4 ft"])
    game.take_turns([0; 7])
    cy.reload()
    expect_contained(cy, ["share the win", "share the match!"])
    game.play_match(3, [scores_5_0_4, scores_5_0_4, scores_5_0_4])
    cy.reload()
    expect_contained(cy, ["is the champion!"])

    cy.click("Almanac")
    expect_contained(cy, ["Standings", "Floods", "Rain", "won by"])
    cy.click("Season 1")
    expect_contained(cy, [" wins"])

    admin = signed_in("admin")
    admin.send(Server.people.invite("Di", "א@example.com", :member))
    expect_contained(admin.open_tab("/people"), ["invited"])
  })
}

// The letters and marks that bear on direction, and some that don't.
const alphabet: List<Text> = [
  "a",
  "6",
  " ",
  "א",
  "\u{202b}",
  "\u{202c}",
  "\u{202e}",
  "\u{2066}",
  "\u{2067}",
  "\u{2068}",
  "\u{2069}",
  "\u{2029}",
  "\n",
]

test "whatever is typed stays in its isolate, and keeps its letters" (picks: List<u8>) {
  typed = picks.map(pick => alphabet[Int(pick) % alphabet.size]).join("")
  shown = isolate(typed)
  expect shown == typed and is_contained(typed) or outside_isolates("<{shown}>") == "<>"
  expect shown.bytes.filter(byte => byte is 'a' | '6' | 0xd7)
    == typed.bytes.filter(byte => byte is 'a' | '6' | 0xd7)
}

test "an ordinary name is shown just as it was spelled" {
  for name in ["Ann", "Zoë O’Neil", "Даша", "美咲", "अनु", "👩‍🌾"] { expect isolate(name) == name }

  // The last three are Persian with a joiner that it needs, Thaana and Adlam.
  for name in ["محمد", "דנה", "علی\u{200c}رضا", "ޢަލީ", "𞤀𞤤𞤭"] {
    expect isolate(name) == "\u{2068}{name}\u{2069}"
  }
}

test "the talk and the last flood's line have each name, and then the words as they were typed"
    with scenarios, test_tabs {
  play(() => {
    players = [("ann", "Ann"), ("mo", "محمد"), ("dana", "דנה"), ("bo", "Bo\u{202e}")].map(
      ((handle, name)) => joined_as(handle, name)
    )
    game = Game(players)
    players[1].send(Server.talk.say(game.id, "6 ft in my valley"))
    game.play_seasons([Deal { rain: [1, 3, 6, 4], rooms: [1, 2, 2, 2] }])
    game.start()

    // test/reading_order.mjs measures where Chromium draws these.
    ann = game.tab_of("Ann")
    (mo, dana, bo) = (isolate("محمد"), isolate("דנה"), isolate("Bo\u{202e}"))
    expect ann.texts(css(".remarks li")) == ["{mo} 6 ft in my valley"]
    expect ann.texts(css(".last-flood"))
      == ["Season 1's flood was 14 feet, and {mo}, {dana} and {bo} won. You scored 1."]
    expect ann.texts(css(".neighbors .face")) == ["A", "م", "ד", "B"]
  })
}
