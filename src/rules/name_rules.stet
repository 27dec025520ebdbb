// How people's names may change. `State.rules` names this.
import ../roles { Role }
import ../state { State }

pub fn is_set_by_owner_or_staff(before: State, after: State, user_id: Str, rank: Int) -> Bool {
  is_own = after.names.all_changes(before.names, (member_id, _, _) => member_id == user_id)
  is_own or rank >= Role.staff.rank()
}
