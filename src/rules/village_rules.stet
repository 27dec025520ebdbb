// How a village may change. Each rule compares a row before a change and after it, and gets none
// for one that didn't exist or no longer does. `State.rules` names them.
import ../../share/computers { is_computer }
import ../game/village { Village }

pub fn joins_freely(was: Village?, now: Village?, user_id: Str) -> Bool {
  village = now else return true
  is_host = was?.host_id == user_id
  village.neighbors.all(id => id == user_id or lives_in(was, id) or (is_host and is_computer(id)))
}

pub fn leaves_freely(was: Village?, now: Village?, user_id: Str) -> Bool {
  village = was else return true
  village.host_id == user_id or village.neighbors.all(id => id == user_id or lives_in(now, id))
}

// `Village` only lets a neighbor sit out, so whoever leaves and comes back starts afresh.
pub fn sits_out_freely(was: Village?, now: Village?, user_id: Str) -> Bool {
  village = now else return true
  village.neighbors.all(id => id == user_id or sits_out(now, id) == sits_out(was, id))
}

pub fn keeps_host(was: Village?, now: Village?, user_id: Str) -> Bool {
  village = was else return true
  village.host_id == user_id or now?.host_id == village.host_id
}

pub fn keeps_invitation(was: Village?, now: Village?, user_id: Str) -> Bool {
  (some(earlier), some(later)) = (was, now) else return true
  earlier.host_id == user_id or later.invitation == earlier.invitation
}

// The host is always a neighbor, so this also keeps a village from outlasting its last person.
pub fn passes_to_person(was: Village?, now: Village?) -> Bool {
  (some(earlier), some(later)) = (was, now) else return true
  later.host_id == earlier.host_id or not is_computer(later.host_id)
}

// A village's seasons and rainfall may only go when it does, so this protects those too.
pub fn closes_with_last_person(was: Village?, now: Village?, user_id: Str) -> Bool {
  (some(village), none) = (was, now) else return true
  village.neighbors.all(id => id == user_id or is_computer(id))
}

pub fn lives_in(row: Village?, id: Str) -> Bool {
  row is some(village) and village.neighbors.has(id)
}

pub fn sits_out(row: Village?, id: Str) -> Bool {
  row is some(village) and village.sitting_out.has(id)
}
