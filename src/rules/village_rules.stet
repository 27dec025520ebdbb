// How a village may change. `State.rules` names each of these.
import ../../share/computers { is_computer }
import ../game/village { Village }
import ../state { State }

pub fn joins_freely(before: State, after: State, user_id: Str) -> Bool {
  after.villages.all_changes(before.villages, (_, was, now) => {
    village = now else return true
    is_host = was?.host_id == user_id
    village.neighbors.all(id => id == user_id or lives_in(was, id) or (is_host and is_computer(id)))
  })
}

pub fn leaves_freely(before: State, after: State, user_id: Str) -> Bool {
  after.villages.all_changes(before.villages, (_, was, now) => {
    village = was else return true
    village.host_id == user_id or village.neighbors.all(id => id == user_id or lives_in(now, id))
  })
}

// `Village` only lets a neighbor sit out, so whoever leaves and comes back starts afresh.
pub fn sits_out_freely(before: State, after: State, user_id: Str) -> Bool {
  after.villages.all_changes(before.villages, (_, was, now) => {
    village = now else return true
    village.neighbors.all(id => id == user_id or sits_out(now, id) == sits_out(was, id))
  })
}

pub fn keeps_host(before: State, after: State, user_id: Str) -> Bool {
  after.villages.all_changes(before.villages, (_, was, now) => {
    village = was else return true
    village.host_id == user_id or now?.host_id == village.host_id
  })
}

pub fn keeps_invitation(before: State, after: State, user_id: Str) -> Bool {
  after.villages.all_changes(before.villages, (_, was, now) => {
    (some(earlier), some(later)) = (was, now) else return true
    earlier.host_id == user_id or later.invitation == earlier.invitation
  })
}

// The host is always a neighbor, so this also keeps a village from outlasting its last person.
pub fn passes_to_person(before: State, after: State) -> Bool {
  after.villages.all_changes(before.villages, (_, was, now) => {
    (some(earlier), some(later)) = (was, now) else return true
    later.host_id == earlier.host_id or not is_computer(later.host_id)
  })
}

// A village's seasons and rainfall may only go when it does, so this protects those too.
pub fn closes_with_last_person(before: State, after: State, user_id: Str) -> Bool {
  after.villages.all_changes(before.villages, (_, was, now) => {
    (some(village), none) = (was, now) else return true
    village.neighbors.all(id => id == user_id or is_computer(id))
  })
}

pub fn lives_in(row: Village?, id: Str) -> Bool {
  row is some(village) and village.neighbors.has(id)
}

pub fn sits_out(row: Village?, id: Str) -> Bool {
  row is some(village) and village.sitting_out.has(id)
}
