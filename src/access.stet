// Who may see and do what. Queries and mutations get their rows from these functions, and don't
// test the user themselves.
import calls
import server/backend { User }
import ./game/village { Village }
import ./state { State }

// The villages that `user` lives in, each with its id.
pub fn villages(db: State, user: User) -> List<(Text, Village)> {
  db.villages.all_with_key(it => it.neighbor, user.id).to_list()
}

// A stranger is told the same whether or not the village exists.
pub fn village(db: State, user: User, id: Str) -> Village {
  claim succeeds == (db.villages.row(id) is some(saved) and saved.neighbors.has(user.id))

  if db.villages.get(id) is some(home) and home.neighbors.has(user.id) { return home }
  fail calls.not_found("You don't live in this village. Ask a neighbor for an invitation.")
}

pub fn is_host(user: User, home: Village) -> Bool { home.host_id == user.id }

pub fn hosted_village(db: State, user: User, id: Str) -> Village {
  claim if succeeds { db.villages.row(id)?.host_id == user.id }

  home = village(db, user, id)
  if not is_host(user, home) { fail calls.forbidden("Only the village's host can do that.") }
  home
}

// The village that an invitation is to, and its id.
pub fn inviting_village(db: State, code: Str) -> (Text, Village) {
  db.villages.find(it => it.invitation, code)
    else fail calls.not_found("This invitation no longer works. Ask a neighbor for a new one.")
}

pub fn is_neighbor(user: User, home: Village) -> Bool { home.neighbors.has(user.id) }
