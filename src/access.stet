// Who may see and do what. Queries and mutations get their rows from these functions, and don't
// test the user themselves.
import server/backend { User }
import ./game/village { Village }
import ./state { State }

// The villages that `user` lives in, each with its id.
pub fn villages(db: State, user: User) -> List<(Text, Village)> {
  db.villages.all_with_key(it => it.neighbor, user.id).to_list()
}
