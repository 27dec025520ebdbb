// Founding a village, changing who lives in it, and leaving it. shown_village.stet has what its
// two queries send.
import calls
import codec
import server/backend { Tx, User }
import ../share/computers { Computer }
import ./access
import ./game/village { Village }
import ./rules/invariants
import ./rules/village_rules { lives_in }
import ./shown_village { ListedVillage, ShownVillage }
import ./state { State }

pub type VillageName = village.VillageName

// This limits one account's villages and talk. Nothing limits a village's seasons.
const max_villages = 50

// Gives the newest first.
export query mine(user: User, db: State) -> List<ListedVillage> {
  claim succeeds and every id: Text {
    result.any(listed => listed.id == id) == lives_in(db.villages.row(id), user.id)
  }

  access.villages(db, user).reversed().map(((id, home)) => shown_village.listed(user, db, id, home))
}

export query show(user: User, db: State, id: Text) -> ShownVillage {
  claim if succeeds { result.is_my_turn == shown_village.has_turn(db, id, user.id) }

  shown_village.seen_by(user, db, id)
}

// Returns the new village's id.
export mutation found(user: User, edit db: State, edit tx: Tx, name: VillageName) -> Text {
  check_has_space(db, user)
  id = tx.new_id()
  db.villages.insert(id, Village(name, user.id, new_invitation()))
  id
}

export mutation add_computer(user: User, edit db: State, id: Text, computer: Computer) {
  home = access.hosted_village(db, user, id)
  if home.neighbors.has(computer.id()) {
    fail calls.invalid("{computer.title} already lives here.")
  }

  if home.is_full() { fail calls.invalid("This village is full.") }
  db.villages.put(id, home.with_computer(computer))
}

// This shuts out whoever has the old link but doesn't live there.
export mutation replace_invitation(user: User, edit db: State, id: Text) {
  claim succeeds == ((old db).villages.row(id)?.host_id == user.id)
  claim if succeeds and (old db).villages.row(id) is some(before) {
    db.villages.row(id) is some(after)
      and after.neighbors == before.neighbors
      and any new_invitation() returned drawn { after.invitation == drawn }
  }

  home = access.hosted_village(db, user, id)
  db.villages.put(id, home.with_invitation(new_invitation()))
}

// This is only about seasons that haven't begun.
export mutation set_sitting_out(user: User, edit db: State, id: Text, is_sitting_out: Bool) {
  claim succeeds == lives_in((old db).villages.row(id), user.id)
  claim if succeeds and (old db).villages.row(id) is some(before) {
    db.villages.row(id) is some(after)
      and after.neighbors == before.neighbors
      and after.sitting_out.has(user.id) == is_sitting_out
  }

  claim identical(db.seasons, old db.seasons)

  home = access.village(db, user, id)
  db.villages.put(id, home.with_sitting_out(user.id, is_sitting_out))
}

export mutation leave(user: User, edit db: State, id: Text) {
  claim succeeds
    == (lives_in((old db).villages.row(id), user.id) and not is_playing(old db, id, user.id))
  claim if succeeds { not lives_in(db.villages.row(id), user.id) }

  home = access.village(db, user, id)
  proof a_person_is_playing(db, id, home)
  move_out(edit db, id, home, user.id)
}

// Removing a person replaces the invitation, or they could walk straight back in. That goes for one
// who has just left too.
export mutation remove_neighbor(user: User, edit db: State, id: Text, neighbor_id: Text) {
  // Only playing can keep someone from being removed, whatever else they do.
  claim succeeds
    == ((old db).villages.row(id)?.host_id == user.id and not is_playing(old db, id, neighbor_id))
  claim if succeeds
      and (old db).villages.row(id) is some(before)
      and db.villages.row(id) is some(after) {
    every other_id: Text {
      after.neighbors.has(other_id) == (before.neighbors.has(other_id) and other_id != neighbor_id)
    }
  }

  claim if succeeds and db.villages.row(id) is some(after) {
    if computers.is_computer(neighbor_id) {
      after.invitation == (old db).villages.row(id)?.invitation
    } else {
      any new_invitation() returned drawn { after.invitation == drawn }
    }
  }

  home = access.hosted_village(db, user, id)
  proof a_person_is_playing(db, id, home)
  invitation = if computers.is_computer(neighbor_id) { home.invitation } else { new_invitation() }
  move_out(edit db, id, home.with_invitation(invitation), neighbor_id)
}

spec fn is_playing(db: State, id: Str, neighbor_id: Str) -> Bool {
  latest = db.seasons.row((id, db.seasons.count_in(:under(id))))
  latest is some(season) and not season.is_over() and season.players.has(neighbor_id)
}

// A running season has a person in it, so a leaver who isn't playing can't be the last one. That's
// why moving out never closes a village during a season.
proof fn a_person_is_playing(db: State, id: Str, home: Village) {
  require db.villages.row(id) == home
  claim if invariants.is_valid(db) and db.running_season(id) is some(season) {
    season.players.any(
      player_id => not computers.is_computer(player_id) and home.neighbors.has(player_id)
    )
  }
}

fn move_out(edit db: State, id: Str, home: Village, leaver_id: Str) {
  if db.plays_running_season(id, leaver_id) {
    fail calls.invalid("Nobody who is building can leave before the flood.")
  }

  match home.without(leaver_id) {
    some(smaller) => db.villages.put(id, smaller)
    none => close(edit db, id)
  }
}

fn close(edit db: State, id: Str) {
  claim if invariants.is_valid(old db) { invariants.is_valid(db) }

  db.villages.remove(id)
  _ = db.seasons.remove_range(:under(id))
  _ = db.rainfall.remove_range(:under(id))
  _ = db.matches.remove_range(:under(id))
  _ = db.remarks.remove_range(:under(id))
}

fn new_invitation() -> Text { codec.hex(Random.bytes(12)) }

pub fn check_has_space(db: State, user: User) {
  if access.villages(db, user).size >= max_villages {
    fail calls.invalid("You already live in {max_villages} villages. Leave one first.")
  }
}
