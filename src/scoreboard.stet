// A match as a neighbor sees it. This is all that the page is told about one.
import server/store
import ../share/bidi { isolate }
import ./account
import ./game/tally { Stage, Tally }
import ./game/village { Village }
import ./state { UserName }

// `points` is by season, and is none for one that they missed or that hasn't had its flood.
pub data Contender {
  key id: Text,
  name: Text,
  is_me: Bool,
  points: List<Int?>,
  total: Int,
  is_leader: Bool,
  is_champion: Bool,
}

// `seasons` has the numbers of those that have begun, apart from any `play_off`. The `contenders`
// are in the order that they first played. Only a tie can have a `why_no_play_off`.
pub data Scoreboard {
  key number: Int,
  length: Int,
  seasons: List<Int>,
  play_off: Int?,
  contenders: List<Contender>,
  stage: Stage,
  is_ended_early: Bool,
  why_no_play_off: Text?,
}

// This takes just the one table, so the proofs in secrecy.stet needn't look inside it.
pub fn seen_by(
  viewer_id: Str,
  names: store.Table<Text, UserName>,
  village: Village,
  number: Int,
  tally: Tally,
) -> Scoreboard {
  claim result.shows(tally)

  (ids, leaders, champions) = (tally.players(), tally.leaders(), tally.champions())
  begun = tally.seasons.filter(season => not season.players.is_empty())
  player_names = account.names_of(names, ids)
  Scoreboard {
    number,
    length: tally.saved.length,
    seasons: List.filled_by(begun.size, place => tally.saved.first_season + place),
    play_off: tally.saved.play_off(),
    contenders: List.filled_by(ids.size, place => Contender {
      id: ids[place],
      name: player_names[place],
      is_me: ids[place] == viewer_id,
      points: begun.map(season => season.points_of(ids[place])),
      total: tally.total(ids[place]),
      is_leader: leaders.has(ids[place]),
      is_champion: champions.has(ids[place]),
    }),
    stage: tally.stage(),
    is_ended_early: tally.saved.choice is some(:ended_early(_, _)),
    why_no_play_off: if tally.stage() is :tied {
      why_no_play_off(names, village, leaders)
    } else {
      none
    },
  }
}

pub spec fn Scoreboard.shows(self, tally: Tally) -> Bool {
  @stage == tally.stage()
    and @contenders.map(it => it.id) == tally.players()
    and every contender in @contenders {
      contender.total == tally.total(contender.id)
        and contender.is_champion == tally.champions().has(contender.id)
    }
}

pub fn why_no_play_off(
  names: store.Table<Text, UserName>,
  village: Village,
  leaders: [Text],
) -> Text? {
  claim (result is none) == village.can_seat(leaders)

  match try village.hindrance_to_play_off(leaders) {
    :has_left(id) => "A play-off needs every leader, and {isolate(account.look_up(names, id))} no longer lives here."
    :sits_out(id) =>
      "A play-off needs every leader, and {isolate(account.look_up(names, id))} is sitting out."
    :only_computers => "A play-off needs a person to play, and every leader is a computer."
  }
}
