import server/private_rows { Private }
import ../game/season { season_of }
import ../game/tally { Match }
import ../state { Remark, broken_rule }
import ./season_rules { after_turns, deal }
import ./village_rules { village_of }

// Ann starts a second season with Bo, and makes this mistake in the same change.
fn rule_against_misdeal(mistake: fn(edit State)) -> Text? {
  broken_rule(after_turns(8), "ann", db => {
    deal(edit db, 2, season_of(["ann", "bo"], opener: 1))
    mistake(edit db)
  })
}

test "each player of a season has a rainfall" {
  expect rule_against_misdeal(_ => {}) is none
  expect rule_against_misdeal(db => db.rainfall.remove(("ford", 2, each("ann", "bo"))))
    == "each player of a season has a rainfall"
}

test "each rainfall is owned by a player of its season" {
  (number, player_id, owner_id) = each((2, "bo", "ann"), (2, "cy", "cy"), (3, "bo", "bo"))
  expect rule_against_misdeal(
    db => db.rainfall.put(("ford", number, player_id), Private(owner_id, 3))
  ) == "each rainfall is owned by a player of its season"
}

// Ann and Bo's first season is running, and the rows then get this damage.
fn agrees_after(damage: fn(edit State)) -> Bool {
  var db = after_turns(3)
  damage(edit db)
  all_rows_agree(db)
}

test "a starting release notices rows that don't agree" {
  expect agrees_after(_ => {})
  expect not agrees_after(db => db.villages.remove("ford"))
  expect not agrees_after(db => db.villages.put("ford", village_of(["ann"])))
  expect agrees_after(db => db.villages.put("ford", village_of(["cy", "ann", "bo"])))
  expect not agrees_after(db => {
    db.villages.put("ford", village_of(["ann", "computer:otter", "computer:heron"]))
    db.rainfall.clear()
    deal(edit db, 1, season_of(["computer:otter", "computer:heron"]))
  })

  expect not agrees_after(db => deal(edit db, 2, season_of(["ann", "bo"])))
  expect not agrees_after(db => deal(edit db, 1, season_of(["ann", "bo", "ann"])))
  expect not agrees_after(db => db.seasons.remove(("ford", 1)))
  expect not agrees_after(db => db.rainfall.remove(("ford", 1, "bo")))
  expect not agrees_after(db => db.matches.put(("gone", 1), Match { first_season: 1, length: 3 }))
  expect not agrees_after(db => db.remarks.put(("gone", "1"), Remark {
    author_id: "bo",
    text: "Hi",
  }))
}

test "all the rows are checked when there was no village before, as at a start" {
  var orphaned = after_turns(8)
  orphaned.villages.remove("ford")
  expect broken_rule(orphaned, "", _ => {})
    == "seasons, rainfall, matches and talk agree with their villages"
}
