// Joining a village by a link that one of its neighbors has sent.
import calls
import server/backend { User }
import ./access
import ./account
import ./rules/village_rules { lives_in }
import ./state { State }
import ./villages

// `home_id` is the village's id, for someone who already lives there.
pub data Welcome {
  village_name: Text,
  host_name: Text,
  neighbor_count: Int,
  is_full: Bool,
  home_id: Text?,
}

export query show(user: User, db: State, code: Text) -> Welcome {
  claim succeeds == any id: Text { db.villages.row(id)?.invitation == code }

  (id, village) = access.inviting_village(db, code)
  Welcome {
    village_name: village.name,
    host_name: account.name_of(db, village.host_id),
    neighbor_count: village.neighbors.size,
    is_full: village.is_full(),
    home_id: if access.is_neighbor(user, village) { id } else { none },
  }
}

// Returns the village's id.
export mutation accept(user: User, edit db: State, code: Text) -> Text {
  claim if succeeds {
    (old db).villages.row(result)?.invitation == code and lives_in(db.villages.row(result), user.id)
  }

  claim if succeeds { db.villages.differs_only_at(old db.villages, result) }

  // A good invitation is only refused if there's no room.
  claim every id: Text {
    if (old db).villages.row(id) is some(home) and home.invitation == code {
      succeeds
        == (home.neighbors.has(user.id)
          or (home.neighbors.size < 6
            and (old db).villages.rows_with(it => it.neighbor, user.id).size() < 50))
    }
  }

  (id, village) = access.inviting_village(db, code)
  if access.is_neighbor(user, village) { return id }
  if village.is_full() { fail calls.invalid("This village is full.") }
  villages.check_has_space(db, user)
  db.villages.put(id, village.with_person(user.id))
  id
}
