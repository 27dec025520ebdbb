import server/private_rows { Private }
import ../../share/game { max_players }
import ../game/season { Seat, season_of }
import ../state { broken_rule }
import ./village_rules { village_of }

// Ann hosts Bo, and this many of their first season's eight turns have been taken.
pub fn after_turns(count: Int) -> State {
  var db = State {}
  db.villages.put("ford", village_of(["ann", "bo"]))
  deal(edit db, 1, season_of(["ann", "bo"], List.filled(count, 1)))
  db
}

pub fn deal(edit db: State, number: Int, season: Season) {
  db.seasons.put(("ford", number), season)
  for id in season.players { db.rainfall.put(("ford", number, id), Private(id, 3)) }
}

fn rule_against_starting(before: State, user_id: Str, number: Int, season: Season) -> Text? {
  broken_rule(before, user_id, db => deal(edit db, number, season))
}

test "only the host starts a season, with all who will play and nothing built" {
  (flooded, rule) =
    (after_turns(8), "only the host starts a season, with all who will play and nothing built")
  expect rule_against_starting(flooded, "ann", 2, season_of(["ann", "bo"], opener: 1)) is none
  expect rule_against_starting(flooded, "bo", 2, season_of(["ann", "bo"], opener: 1)) == rule
  expect rule_against_starting(flooded, "ann", 2, season_of(["ann", "cy"])) == rule
  expect rule_against_starting(flooded, "ann", 2, season_of(["ann", "bo"], [0])) == rule
}

// Ann hosts these guests in a new village, and these of them all are sitting out.
fn gathered(guests: List<Text>, sitting_out: List<Text>) -> State {
  var db = State {}, village = village_of(["ann"] + guests)
  for id in sitting_out { village = village.with_sitting_out(id, true) }
  db.villages.put("ford", village)
  db
}

test "a season's players are just those who aren't sitting out, in seat order" {
  before = gathered(["bo", "cy", "di"], ["bo"])
  expect rule_against_starting(before, "ann", 1, season_of(["ann", "cy", "di"])) is none
  expect rule_against_starting(before, "ann", 1, season_of(ids_in(each("ann cy", "ann di cy"))))
    == "only the host starts a season, with all who will play and nothing built"
}

test "nobody is dealt in while they're sitting out, even by the change that sets that" {
  (id, sat_out, sits_out_now) = each(("bo", true, true), ("ann", true, false), ("ann", false, true))
  expect broken_rule(gathered(["bo"], if sat_out { [id] } else { [] }), "ann", db => {
    _ = db.villages.update("ford", home => { home = home.with_sitting_out(id, sits_out_now) })
    deal(edit db, 1, season_of(["ann", "bo"]))
  }) == "nobody is dealt in while they're sitting out"
}

test "computers don't play a season by themselves" {
  computers: List<Text> = ["computer:otter", "computer:heron"]
  season = Season { ..season_of(computers), deadline: Moment.epoch() + 2s }
  expect rule_against_starting(gathered(computers, ["ann"]), "ann", 1, season)
    == "a season has a person among its players"
}

test "a village plays one season at a time" {
  (fresh, rule) = (season_of(["ann", "bo"]), "a village plays one season at a time")
  expect rule_against_starting(after_turns(7), "ann", each(0, 2, 3), fresh) == rule
}

const repeat_rule = "nobody opens two seasons running"
const line_rule = "the first in line opens a season"

fn ids_in(text: Str) -> List<Text> { text.words().list().map(id => Text(id)) }

// Bo opened the last season. Now these neighbors live in the village, and this seat opens the next.
fn rule_against_opener(last_players: List<Text>, neighbors: List<Text>, opener: Seat) -> Text? {
  bo_seat = last_players.find("bo") else never
  previous = season_of(last_players, List.filled(4 * last_players.size, 0), opener: bo_seat)
  var before = State {}
  before.villages.put("ford", village_of(neighbors))
  deal(edit before, 1, previous)
  rule_against_starting(before, neighbors[0], 2, season_of(neighbors, opener: opener))
}

test "nobody opens two seasons running, wherever they sit now" {
  ids = ids_in(each("ann bo cy", "bo cy", "ann cy bo", "dee bo"))
  bo_seat = ids.find("bo") else never
  expect rule_against_opener(["ann", "bo", "cy"], ids, bo_seat) == repeat_rule
}

test "a village's first season opens at its first seat" {
  var before = State {}
  before.villages.put("ford", village_of(["ann", "bo"]))
  expect rule_against_starting(before, "ann", 1, season_of(["ann", "bo"])) is none
  expect rule_against_starting(before, "ann", 1, season_of(["ann", "bo"], opener: each(1, 2)))
    == line_rule
}

test "only the first in line who lives in the village opens a later season" {
  (last_players, neighbors, first_id) = each(
    ("bo ann", "bo ann", "ann"),
    ("ann bo", "ann bo", "ann"),
    ("ann bo cy", "ann bo cy dee", "cy"),
    ("ann bo cy dee", "ann cy dee", "cy"),
    ("ann bo cy dee", "ann bo dee eve cy", "cy"),
    ("ann bo cy", "ann bo dee eve", "dee"),
    ("ann cy bo", "ann bo dee cy", "dee"),
    ("ann cy bo", "cy bo ann", "ann"),
    ("bo ann", "cy dee", "cy"),
  )

  ids = ids_in(neighbors)
  for seat in 0..max_players {
    rule = rule_against_opener(ids_in(last_players), ids, seat)
    if ids.get(seat) == first_id {
      expect rule is none
    } else {
      expect rule == if ids[seat % ids.size] == "bo" { repeat_rule } else { line_rule }
    }
  }
}

const staying_rule = "a season's players stay until the flood"

test "a season's players stay until the flood, but a latecomer may go" {
  (user_id, stayer_id) = each(("ann", "ann"), ("ann", "bo"), ("bo", "ann"))
  smaller = village_of([stayer_id])
  expect broken_rule(after_turns(7), user_id, db => db.villages.put("ford", smaller))
    == staying_rule
  expect broken_rule(after_turns(8), user_id, db => db.villages.put("ford", smaller)) is none

  var watched = after_turns(7)
  watched.villages.put("ford", village_of(["ann", "bo", "cy"]))
  expect broken_rule(watched, "cy", db => db.villages.put("ford", village_of(["ann", "bo"])))
    is none
}

test "not even its last person closes a village during a season" {
  var before = State {}
  before.villages.put("ford", village_of(["ann", "computer:otter"]))
  deal(edit before, 1, season_of(["ann", "computer:otter"]))
  expect broken_rule(before, "ann", db => db.villages.remove("ford")) == staying_rule
}

test "rainfall never changes once a season has begun" {
  (started, rule) = (after_turns(each(0, 8)), "rainfall never changes once a season has begun")
  for id in ["ann", "bo"] {
    expect broken_rule(started, id, db => db.rainfall.put(("ford", 1, id), Private(id, 6))) == rule
  }

  expect broken_rule(started, "ann", db => db.rainfall.remove(("ford", 1, "ann"))) == rule
}

// Ann has taken the first turn, so it's Bo's, and he has this long left.
fn rule_against_editing(user_id: Str, time_left: Duration = 2m, change: fn(edit Season)) -> Text? {
  var before = after_turns(1)
  _ = before.seasons.update(("ford", 1), season => { season.deadline = Moment.epoch() + time_left })
  broken_rule(before, user_id, db => { _ = db.seasons.update(("ford", 1), change) })
}

test "timber already used can't be moved" {
  rule = "timber already used can't be moved"
  all_stilts = Build { seat: 0, rooms: 0, stilts: 4 }
  expect rule_against_editing("ann", season => { season.builds[0] = all_stilts }) == rule
  expect rule_against_editing("ann", season => season.builds.clear()) == rule
  expect rule_against_editing("bo", season => season.players.reverse()) == rule
  expect broken_rule(after_turns(8), "ann", db => db.seasons.remove(("ford", 1))) == rule
}

const turn_rule = "each turn is its player's, and spends exactly the round's timber"

test "a turn is its player's, on their own house, with exactly the round's timber" {
  fair = Build { seat: 1, rooms: 1, stilts: 2 }
  expect rule_against_editing("bo", season => season.builds.push(fair)) is none
  expect rule_against_editing(each("ann", ""), season => season.builds.push(fair)) == turn_rule
  expect rule_against_editing("bo", season => season.builds.extend([fair, fair])) == turn_rule
  expect rule_against_editing("bo", season => { season.deadline += 1h }) == turn_rule

  for unfair in [
    Build { ..fair, seat: 0 },
    Build { ..fair, rooms: 2 },
    Build { ..fair, stilts: 1 },
  ] {
    expect rule_against_editing("bo", season => season.builds.push(unfair)) == turn_rule
  }
}

test "once time is up, a turn can only go into stilts" {
  expect rule_against_editing(
    "",
    time_left: 0s,
    season => season.build(0, Moment.epoch(), is_late: true),
  ) is none
  expect rule_against_editing(
    each("", "bo"),
    time_left: 0s,
    season => season.build(1, Moment.epoch()),
  ) == turn_rule
}

const clock_rule = "each turn gets exactly its time"

test "a start or a build gives the next turn exactly its time" {
  deadline = Moment.epoch() + each(-1s, 0s, 2s, 30s, 2m - 1ms, 2m + 1ms, 24h)
  fresh = Season { ..season_of(["ann", "bo"], opener: 1), deadline }
  expect rule_against_starting(after_turns(8), "ann", 2, fresh) == clock_rule
  expect rule_against_editing("bo", season => {
    season.build(1, Moment.epoch())
    season.deadline = deadline
  }) == clock_rule
}

test "a build can't leave the next player just what remains of its own time" {
  fair = Build { seat: 1, rooms: 1, stilts: 2 }
  expect rule_against_editing("bo", time_left: 1m, season => season.builds.push(fair)) == clock_rule
  expect rule_against_editing("bo", time_left: 1m, season => season.build(1, Moment.epoch()))
    is none
}

const late_rule = "a build is late just when a person's time ran out"

test "a person's build is late just when their time ran out" {
  (time_left, is_late) = each((1ms, true), (0s, false))
  expect rule_against_editing("bo", time_left: time_left, season => {
    season.build(0, Moment.epoch(), is_late: is_late)
  }) == late_rule
}

test "a computer's build is never late" {
  var before = State {}, season = season_of(["ann", "computer:otter"], [1])
  season.deadline = Moment.epoch()
  before.villages.put("ford", village_of(season.players))
  before.seasons.put(("ford", 1), season)

  is_late = each(false, true)
  season.build(1, Moment.epoch(), is_late: is_late)
  rule = broken_rule(before, "", db => db.seasons.put(("ford", 1), season))
  expect if is_late { rule == late_rule } else { rule is none }
}
