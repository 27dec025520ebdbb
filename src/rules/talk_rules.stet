// How a village's talk may change. `State.rules` names each of these.
import ../state { State }
import ./village_rules { lives_in }

pub fn is_said_by_neighbor(before: State, after: State, user_id: Str) -> Bool {
  after.remarks.all_changes(before.remarks, (key, _, now) => {
    remark = now else return true
    remark.author_id == user_id and lives_in(after.villages.get(key.0), user_id)
  })
}

// A remark never changes. It goes only with its village, or to make way for another.
pub fn keeps_remarks(before: State, after: State) -> Bool {
  after.remarks.all_changes(before.remarks, (key, was, now) => {
    if was is none { return true }
    now is none and (not after.villages.has(key.0) or makes_way(before, after, key))
  })
}

// Only the oldest can pass this, so if the count hasn't fallen, another has been said. It doesn't
// use `talk.remarks_kept`, or a mistake there would change the rule along with the code.
fn makes_way(before: State, after: State, key: (Text, Text)) -> Bool {
  earlier = before.remarks.all().under(key.0).to_list()
  earlier.size >= 100
    and earlier[0].0 == key
    and after.remarks.count_under(key.0) >= before.remarks.count_under(key.0)
}
