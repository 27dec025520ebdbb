// A village as its game's page shows it.
import server/backend { User }
import ./board { Board }
import ./matches
import ./scoreboard { Scoreboard }
import ./seasons
import ./state { State }
import ./villages { ShownVillage }

pub data Overview { village: ShownVillage, board: Board?, scores: Scoreboard? }

// The page reads these parts together, so it asks for them together. As separate queries, one could
// be answered before a change and another after it.
export query show(user: User, db: State, id: Text) -> Overview {
  Overview {
    village: villages.show(user, db, id),
    board: seasons.latest(user, db, id),
    scores: matches.latest(user, db, id),
  }
}
