// A village as its game's page shows it.
import server/backend { User }
import ./access
import ./board { Board }
import ./matches
import ./scoreboard { Scoreboard }
import ./seasons
import ./shown_village { ShownVillage }
import ./state { State }
import ./villages

pub data Overview { village: ShownVillage, board: Board?, scores: Scoreboard? }

// The page reads these parts together, so it asks for them together. As separate queries, one could
// be answered before a change and another after it.
export query show(user: User, db: State, id: Text) -> Overview {
  spec count = db.seasons.count_in(:under(id))
  claim if succeeds {
    result.village.is_my_turn == shown_village.has_turn(db, id, user.id)
  }

  claim if succeeds {
    if result.board is some(shown) {
      shown.is_true_to(db, (id, count), user.id)
    } else {
      count == 0
    }
  }

  claim if succeeds and result.scores is some(shown) {
    access.latest_tally(db, id) is some(current) and shown.shows(current)
  }

  Overview {
    village: villages.show(user, db, id),
    board: seasons.latest(user, db, id),
    scores: matches.latest(user, db, id),
  }
}
