import ../game/season { season_of }
import ../game/tally { Choice, Match }
import ../state { broken_rule }
import ./season_rules { deal }
import ./village_rules { village_of }

const trio: List<Text> = ["ann", "bo", "cy"]

// Ann hosts Bo and Cy, who have finished this many seasons of a match of 3. In each, Ann and Bo
// score 1, and Cy is flooded.
fn after_seasons(count: Int) -> State {
  var db = State {}
  db.villages.put("ford", village_of(trio))
  db.matches.put(("ford", 1), Match { first_season: 1, length: 3 })
  for number in 1..=count {
    var season = season_of(trio, opener: number - 1)
    while not season.is_over() {
      season.build(if season.next_player() == "cy" { 2 } else { 0 }, Moment.epoch())
    }

    deal(edit db, number, season)
  }

  db
}

fn choose(edit db: State, choice: Choice?) {
  _ = db.matches.update(("ford", 1), saved => { saved.choice = choice })
}

fn rule_against_play_off(before: State, players: List<Text>, choice: Choice?) -> Text? {
  broken_rule(before, "ann", db => {
    deal(edit db, 4, season_of(players))
    choose(edit db, choice)
  })
}

test "only a play-off of just the leaders follows a tie" {
  (tie, rule) = (after_seasons(3), "only a play-off of just the leaders follows a tie")
  expect rule_against_play_off(tie, ["ann", "bo"], :play_off(4)) is none
  expect rule_against_play_off(tie, trio, each<Choice?>(none, :shared, :play_off(4))) == rule
  expect rule_against_play_off(tie, ["ann", "cy"], :play_off(4)) == rule
  expect rule_against_play_off(tie, ["bo", "ann"], :play_off(4)) is not none
  expect rule_against_play_off(tie, ["ann", "bo"], none) == rule
  expect rule_against_play_off(tie, ["ann", "bo"], :play_off(3)) == rule
}

test "a play-off never seats a leader who is sitting out" {
  var tie = after_seasons(3)
  _ = tie.villages.update("ford", home => { home = home.with_sitting_out("bo", true) })
  expect rule_against_play_off(tie, ["ann", "bo"], :play_off(4))
    == "nobody is dealt in while they're sitting out"
}

test "no other season of a match leaves out a neighbor who would play" {
  expect broken_rule(after_seasons(2), "ann", db => deal(edit db, 3, season_of(["ann", "bo"])))
    == "only the host starts a season, with all who will play and nothing built"
}

// Ann starts the village's next season, and saves this match with it.
fn rule_against_match(before: State, number: Int, saved: Match) -> Text? {
  count = before.season_count("ford")
  broken_rule(before, "ann", db => {
    deal(edit db, count + 1, season_of(trio, opener: count % 3))
    db.matches.put(("ford", number), saved)
  })
}

fn ended_after_one() -> State {
  var db = after_seasons(1)
  choose(edit db, :ended_early(1, "ann"))
  db
}

test "a match begins with its first season, and only once the last has ended" {
  (next, rule) = (Match { first_season: 2, length: 5 }, "a match begins with its first season")
  expect rule_against_match(ended_after_one(), 2, next) is none
  expect rule_against_match(ended_after_one(), 3, next) == rule
  expect rule_against_match(ended_after_one(), 2, Match { ..next, first_season: each(1, 3) })
    == rule
  expect rule_against_match(ended_after_one(), 2, Match { ..next, choice: :shared }) == rule
  expect rule_against_match(after_seasons(1), 2, next) == "a village plays one match at a time"
}

const fixed_rule = "a match's length and ending never change"

test "a match keeps its length and its seasons" {
  for edited in [Match { first_season: 1, length: 5 }, Match { first_season: 2, length: 3 }] {
    expect broken_rule(after_seasons(1), "ann", db => db.matches.put(("ford", 1), edited))
      == fixed_rule
  }

  expect broken_rule(after_seasons(1), "ann", db => db.matches.remove(("ford", 1))) == fixed_rule
}

fn rule_against_choice(before: State, user_id: Str, choice: Choice?) -> Text? {
  broken_rule(before, user_id, db => choose(edit db, choice))
}

test "a match that has ended stays as it ended" {
  expect rule_against_choice(
    ended_after_one(),
    "ann",
    each<Choice?>(none, :shared, :ended_early(1, "bo")),
  ) == fixed_rule

  // Cy is flooded again in the last season, and so is Bo, which leaves Ann as champion.
  var won = after_seasons(2)
  deal(edit won, 3, season_of(["bo", "ann"], [2, 0, 0, 2, 2, 0, 0, 2]))
  expect rule_against_choice(won, "ann", each<Choice?>(:shared, :ended_early(1, "ann")))
    == fixed_rule
}

test "only the host decides a match, and never during a season" {
  rule = "only the host decides a match, between seasons"
  expect rule_against_choice(after_seasons(1), "ann", :ended_early(1, "ann")) is none
  expect rule_against_choice(after_seasons(3), "ann", :shared) is none
  expect rule_against_choice(after_seasons(1), "bo", :ended_early(1, "bo")) == rule
  expect rule_against_choice(after_seasons(3), each("bo", ""), :shared) == rule

  var running = after_seasons(1)
  deal(edit running, 2, season_of(trio, opener: 1))
  expect rule_against_choice(running, "ann", :ended_early(1, "ann")) == rule
}

test "only a tie is shared, and an early end has every season so far and names the host" {
  (count, choice) = each<(Int, Choice)>(
    (2, :shared),
    (2, :play_off(3)),
    (3, :play_off(3)),
    (3, :play_off(4)),
    (3, :ended_early(3, "ann")),
    (2, :ended_early(1, "ann")),
    (2, :ended_early(3, "ann")),
    (2, :ended_early(2, "bo")),
  )

  expect rule_against_choice(after_seasons(count), "ann", choice)
    == "the host's choice fits how the match stands"
}
