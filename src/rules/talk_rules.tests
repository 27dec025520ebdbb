import ../state { Remark, broken_rule }
import ./village_rules { village_of }

test "only a neighbor talks, and in their own name" {
  var before = State {}
  before.villages.put("ford", village_of(["ann", "bo"]))
  (user_id, author_id, is_allowed) =
    each(("bo", "bo", true), ("ann", "bo", false), ("di", "di", false))
  remark = Remark { author_id, text: "Hello" }
  expect (broken_rule(before, user_id, db => db.remarks.put(("ford", "1"), remark)) is none)
    == is_allowed
}

const rule = "a remark never changes, or goes before its time"

// Ann lives alone in two villages, and has made this many remarks in the first.
fn after_remarks(count: Int) -> State {
  var db = State {}
  db.villages.put("ford", village_of(["ann"]))
  db.villages.put("weir", village_of(["ann"]).with_invitation("other"))
  for number in 1..=count { say(edit db, number) }
  db
}

fn key_of(number: Int, village_id: Str = "ford") -> (Text, Text) {
  (village_id, number.zero_pad(3))
}

fn say(edit db: State, number: Int, village_id: Str = "ford", text: Str = "Hello") {
  db.remarks.put(key_of(number, village_id: village_id), Remark { author_id: "ann", text })
}

test "not even its author changes a remark" {
  expect broken_rule(after_remarks(each(1, 100)), "ann", db => say(edit db, 1, text: "Bye")) == rule
}

test "a village's remarks go only when it does" {
  before = after_remarks(each(2, 100))
  expect broken_rule(before, "ann", db => { _ = db.remarks.remove_range(:under("ford")) }) == rule
  expect broken_rule(before, "ann", db => {
    _ = db.remarks.remove_range(:under("ford"))
    db.villages.remove("ford")
  }) is none
}

// Ann removes these of the village's remarks, and makes this many more.
fn rule_against_swap(count: Int, removed: [Int], said: Int, said_in: Str = "ford") -> Text? {
  broken_rule(after_remarks(count), "ann", db => {
    for number in removed { db.remarks.remove(key_of(number)) }
    for number in 1..=said { say(edit db, count + number, village_id: said_in) }
  })
}

test "only the oldest of 100 remarks makes way, and only for another in its village" {
  expect rule_against_swap(100, [1], 1) is none
  expect rule_against_swap(99, [1], each(1, 2)) == rule
  expect rule_against_swap(100, [1], 0) == rule
  expect rule_against_swap(100, [each(2, 100)], 1) == rule
  expect rule_against_swap(100, [1, 2], 2) == rule
  expect rule_against_swap(100, [1], 1, said_in: "weir") == rule
}
