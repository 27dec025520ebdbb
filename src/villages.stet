// Founding a village, and seeing the ones that you live in.
import calls
import server/backend { Tx, User }
import ./access
import ./account
import ./game/village { Village }
import ./state { State }

pub type VillageName = village.VillageName

// This keeps one account from filling the server.
const max_villages = 50

pub data ListedVillage { key id: Text, name: Text, neighbors: List<Text> }

// Gives the newest first.
export query mine(user: User, db: State) -> List<ListedVillage> {
  access.villages(db, user).reversed().map(((id, home)) => ListedVillage {
    id,
    name: home.name,
    neighbors: home.neighbors.map(neighbor => account.name_of(db, neighbor)),
  })
}

// Returns the new village's id.
export mutation found(user: User, edit db: State, edit tx: Tx, name: VillageName) -> Text {
  check_has_space(db, user)
  id = tx.new_id()
  db.villages.insert(id, Village { name, host_id: user.id, neighbors: [user.id] })
  id
}

pub fn check_has_space(db: State, user: User) {
  if access.villages(db, user).size >= max_villages {
    fail calls.invalid("You already live in {max_villages} villages. Leave one first.")
  }
}
