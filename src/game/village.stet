// A village is a group of friends who play one season after another.
import ../../share/game { max_players }

pub type VillageName = Text
  where not it.is_blank() and it.char_count() <= 40, "Enter a name of up to 40 characters."

// `neighbors` has their ids, in the order that they came.
pub data Village { name: VillageName, host_id: Text, neighbors: List<Text> }
  where neighbors.size <= max_players and has_no_repeats(neighbors) and neighbors.has(host_id)

fn has_no_repeats(ids: [Text]) -> Bool {
  every later in 0..ids.size {
    every earlier in 0..later { ids[earlier] != ids[later] }
  }
}
