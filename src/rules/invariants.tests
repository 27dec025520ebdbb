import server/private_rows { Private }
import ../game/season { season_of }
import ../state { broken_rule }
import ./season_rules { after_turns, deal }

// Ann starts a second season with Bo, and makes this mistake in the same change.
fn rule_against_misdeal(mistake: fn(edit State)) -> Text? {
  broken_rule(after_turns(8), "ann", db => {
    deal(edit db, 2, season_of(["ann", "bo"]))
    mistake(edit db)
  })
}

test "each player of a season has a rainfall" {
  expect rule_against_misdeal(_ => {}) is none
  expect rule_against_misdeal(db => db.rainfall.remove(("ford", 2, each("ann", "bo"))))
    == "each player of a season has a rainfall"
}

test "each rainfall is owned by a player of its season" {
  (number, player_id, owner_id) = each((2, "bo", "ann"), (2, "cy", "cy"), (3, "bo", "bo"))
  expect rule_against_misdeal(
    db => db.rainfall.put(("ford", number, player_id), Private(owner_id, 3))
  ) == "each rainfall is owned by a player of its season"
}
