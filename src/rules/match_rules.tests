import ../game/season { season_of }
import ../game/tally { Choice, Match }
import ../state { broken_rule }
import ./season_rules { deal }
import ./village_rules { village_of }

const trio: List<Text> = ["ann", "bo", "cy"]

// Ann hosts Bo and Cy, who have finished this many seasons of a match of 3. In each, Ann and Bo
// score 1, and Cy is flooded.
fn after_seasons(count: Int) -> State {
  var db = State {}
  db.villages.put("ford", village_of(trio))
  db.matches.put(("ford", 1), Match { first_season: 1, length: 3 })
  for number in 1..=count {
    var season = season_of(trio, opener: number - 1)
    while not season.is_over() {
      season.build(if season.next_player() == "cy" { 2 } else { 0 }, Moment.epoch())
    }

    deal(edit db, number, season)
  }

  db
}

fn choose(edit db: State, choice: Choice?) {
  _ = db.matches.update(("ford", 1), saved => { saved.choice = choice })
}

fn rule_against_play_off(before: State, players: List<Text>, choice: Choice?) -> Text? {
  broken_rule(before, "ann", db => {
    deal(edit db, 4, season_of(players))
    choose(edit db, choice)
  })
}

test "only a play-off of just the leaders follows a tie" {
  (tie, rule) = (after_seasons(3), "only a play-off of just the leaders follows a tie")
  expect rule_against_play_off(tie, ["ann", "bo"], :play_off(4)) is none
  expect rule_against_play_off(tie, trio, each<Choice?>(none, :shared, :play_off(4))) == rule
  expect rule_against_play_off(tie, ["ann", "cy"], :play_off(4)) == rule
  expect rule_against_play_off(tie, ["bo", "ann"], :play_off(4)) is not none
  expect rule_against_play_off(tie, ["ann", "bo"], none) == rule
  expect rule_against_play_off(tie, ["ann", "bo"], :play_off(3)) == rule
}

test "a play-off never seats a leader who is sitting out" {
  var tie = after_seasons(3)
  _ = tie.villages.update("ford", home => { home = home.with_sitting_out("bo", true) })
  expect rule_against_play_off(tie, ["ann", "bo"], :play_off(4))
    == "nobody is dealt in while they're sitting out"
}

test "no other season of a match leaves out a neighbor who would play" {
  expect broken_rule(after_seasons(2), "ann", db => deal(edit db, 3, season_of(["ann", "bo"])))
    == "only the host starts a season, with all who will play and nothing built"
}
