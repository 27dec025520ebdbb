// Proves that no query about a village gives away another valley's rainfall before the flood.
// It also proves that the computers don't peek. Nothing calls this code.
import calls { CallError }
import error
import server/backend { Tx, User }
import server/private_rows { Private }
import ../share/game { Rainfall }
import ./almanac
import ./board
import ./invitations
import ./seasons
import ./state { SeasonKey, State }
import ./talk
import ./turn_clock
import ./villages

// A valley, and some other rainfall that it might have had.
pub data Valley { village_id: Text, number: Int, player_id: Text, other_rainfall: Rainfall }

// Add a case for each new query.
pub type Question =
  | my_villages
  | village(id: Text)
  | invitation(code: Text)
  | latest_season(id: Text)
  | season(id: Text, number: Int)
  | almanac(id: Text)
  | talk(id: Text)

type Answer =
  | my_villages(List<villages.ListedVillage>)
  | village(villages.ShownVillage)
  | invitation(invitations.Welcome)
  | season(board.Board?)
  | almanac(almanac.Almanac)
  | talk(List<talk.ShownRemark>)
  | refusal(CallError)
  | failure(error.Error)

// Changing someone else's rainfall makes no difference to any answer, or to any refusal.
pub fn rainfall_stays_secret(
  edit db: State,
  user: User,
  question: Question,
  secret: Valley,
) -> ProofOnly<Bool> fails nothing {
  claim result

  // This doesn't call `is_over`, or a mistake there would change the rule along with the code.
  Valley { village_id, number, player_id, other_rainfall } = secret
  has_flooded = db.seasons.get((village_id, number)) is some(season)
    and season.builds.size >= 4 * season.players.size
  if has_flooded or player_id == user.id { return proof_only(true) }

  before = answer(db, user, question)
  db.rainfall.put((village_id, number, player_id), Private(player_id, other_rainfall))
  after = answer(db, user, question)
  proof_only(identical(before, after))
}

fn answer(db: State, user: User, question: Question) -> Answer {
  ask(db, user, question) catch problem {
    match problem {
      CallError(refusal) => :refusal(refusal)
      error.Error(failure) => :failure(failure)
    }
  }
}

fn ask(db: State, user: User, question: Question) -> Answer {
  match question {
    :my_villages => :my_villages(villages.mine(user, db))
    :village(id) => :village(villages.show(user, db, id))
    :invitation(code) => :invitation(invitations.show(user, db, code))
    :latest_season(id) => :season(seasons.latest(user, db, id))
    :season(id, number) => :season(seasons.show(user, db, id, number))
    :almanac(id) => :almanac(almanac.show(user, db, id))
    :talk(id) => :talk(talk.recent(user, db, id))
  }
}

// A computer builds the same whatever has fallen in the other valleys.
pub fn computers_do_not_peek(
  edit db: State,
  edit tx: Tx,
  key: SeasonKey,
  secret: Valley,
) -> ProofOnly<Bool> fails nothing {
  claim result

  Valley { village_id, number, player_id, other_rainfall } = secret
  if db.seasons.get(key)?.next_player() == player_id { return proof_only(true) }

  var other = copy db

  // allow(lost-edit): This copy is only compared.
  other.rainfall.put((village_id, number, player_id), Private(player_id, other_rainfall))
  turn_clock.take_due_turn(edit db, edit tx, key)
  turn_clock.take_due_turn(edit other, edit tx, key)
  proof_only(identical(db.seasons.get(key), other.seasons.get(key)))
}
