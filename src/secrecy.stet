// Proves that no call about a village gives away another valley's rainfall before the flood.
// It also proves that the computers don't peek. Nothing calls this code.
//
// Every proof makes the one comparison in `ignores`, and its claim says for which valleys. Where a
// call goes by how a match stands, the prover needs that compared first, in a `prove` step. A step
// only guides the prover, so to see what's proved, read the claims and each function's last call.
import server/backend { Tx, User }
import server/private_rows { Private }
import ../share/game { Rainfall }
import ./access
import ./almanac
import ./board
import ./invitations
import ./matches
import ./overview
import ./seasons
import ./state { SeasonKey, State }
import ./strangers { Decision, Mutation }
import ./talk
import ./turn_clock
import ./villages

// A valley, and some other rainfall that it might have had.
pub data Valley { village_id: Text, number: Int, player_id: Text, other_rainfall: Rainfall }

type Outcome<T, E> = answered(T) | refused(E)

fn outcome<T: Owned, E>(call: fn() -> T fails E) -> Outcome<T, E> {
  :answered(call() catch refusal { return :refused(refusal) })
}

// Whether `call` gets the same answer, or the same refusal, if the valley has its other rainfall.
fn ignores<T: Owned, E>(
  db: State,
  valley: Valley,
  call: fn(edit State) -> T fails E,
) -> ProofOnly<Bool> fails nothing {
  Valley { village_id, number, player_id, other_rainfall } = valley
  var one = copy db, other = copy db

  // allow(lost-edit): These copies are only compared.
  other.rainfall.put((village_id, number, player_id), Private(player_id, other_rainfall))

  // allow(lost-edit): As above.
  (first, second) = (outcome(() => call(edit one)), outcome(() => call(edit other)))
  proof_only(identical(first, second))
}

// This doesn't call `is_over`, or a mistake there would change the rule along with the code.
fn has_flooded(db: State, valley: Valley) -> Bool {
  db.seasons.get((valley.village_id, valley.number)) is some(season)
    and season.builds.size >= 4 * season.players.size
}

// Whether the valley is another player's, and its flood hasn't come.
fn is_hidden(db: State, valley: Valley, user: User) -> Bool {
  not has_flooded(db, valley) and valley.player_id != user.id
}

// ## Queries
// Add one of these for each new query.

pub fn latest_season_hides(db: State, user: User, valley: Valley, id: Text) -> ProofOnly<Bool> {
  claim if is_hidden(db, valley, user) { result }

  ignores(db, valley, saved => seasons.latest(user, saved, id))
}

pub fn any_season_hides(db: State, user: User, valley: Valley, key: SeasonKey) -> ProofOnly<Bool> {
  claim if is_hidden(db, valley, user) { result }

  ignores(db, valley, saved => seasons.show(user, saved, key.0, key.1))
}

// This holds for the caller's own valley too.
pub fn latest_match_hides(db: State, user: User, valley: Valley, id: Text) -> ProofOnly<Bool> {
  claim if not has_flooded(db, valley) { result }

  same_tally = ignores(db, valley, saved => access.latest_tally(saved, id))
  prove if not has_flooded(db, valley) { same_tally }
  ignores(db, valley, saved => matches.latest(user, saved, id))
}

pub fn overview_hides(db: State, user: User, valley: Valley, id: Text) -> ProofOnly<Bool> {
  claim if is_hidden(db, valley, user) { result }

  same_tally = ignores(db, valley, saved => access.latest_tally(saved, id))
  prove if not has_flooded(db, valley) { same_tally }
  ignores(db, valley, saved => overview.show(user, saved, id))
}

pub fn almanac_hides(db: State, user: User, valley: Valley, id: Text) -> ProofOnly<Bool> {
  claim if is_hidden(db, valley, user) { result }

  ignores(db, valley, saved => almanac.show(user, saved, id))
}

pub fn village_hides(db: State, user: User, valley: Valley, id: Text) -> ProofOnly<Bool> {
  claim if is_hidden(db, valley, user) { result }

  ignores(db, valley, saved => villages.show(user, saved, id))
}

pub fn village_list_hides(db: State, user: User, valley: Valley) -> ProofOnly<Bool> {
  claim if is_hidden(db, valley, user) { result }

  ignores(db, valley, saved => villages.mine(user, saved))
}

pub fn invitation_hides(db: State, user: User, valley: Valley, code: Text) -> ProofOnly<Bool> {
  claim if is_hidden(db, valley, user) { result }

  ignores(db, valley, saved => invitations.show(user, saved, code))
}

pub fn talk_hides(db: State, user: User, valley: Valley, id: Text) -> ProofOnly<Bool> {
  claim if is_hidden(db, valley, user) { result }

  ignores(db, valley, saved => talk.recent(user, saved, id))
}

// ## Mutations

// A mutation is accepted or refused in the same way whatever has fallen in any valley. It doesn't
// even open its caller's rainfall, which it might then save where others can see it.
pub fn mutations_hide(
  db: State,
  edit tx: Tx,
  user: User,
  valley: Valley,
  id: Text,
  mutation: Mutation,
) -> ProofOnly<Bool> fails nothing {
  claim result
  claim never uses private_rows.read_as

  ignores(db, valley, saved => strangers.attempt(user, edit saved, edit tx, id, mutation))
}

// A decision is accepted or refused in the same way whatever has fallen in a valley that hasn't
// flooded, even its caller's. It opens rainfall only by `access.flood`.
pub fn decisions_hide(
  db: State,
  edit tx: Tx,
  user: User,
  valley: Valley,
  id: Text,
  decision: Decision,
) -> ProofOnly<Bool> fails nothing {
  claim if not has_flooded(db, valley) { result }
  claim never uses private_rows.read_as except [access.flood]

  same_tally = ignores(db, valley, saved => access.latest_tally(saved, id))
  prove if not has_flooded(db, valley) { same_tally }

  // A start is refused just as its plan is.
  same_plan = match decision {
    :start(_) => ignores(db, valley, saved => seasons.plan_season(saved, user, id))
    :start_match(_, _) => ignores(db, valley, saved => matches.plan_match(saved, user, id))
    :start_play_off(season, _) =>
      ignores(db, valley, saved => matches.plan_play_off(saved, user, id, season))
    :share(_) | :end_early(_) => proof_only(true)
  }

  prove if not has_flooded(db, valley) { same_plan }
  ignores(db, valley, saved => strangers.decide(user, edit saved, edit tx, id, decision))
}

pub fn accepting_hides(db: State, user: User, valley: Valley, code: Text) -> ProofOnly<Bool>
    fails nothing {
  claim result
  claim never uses private_rows.read_as

  ignores(db, valley, saved => invitations.accept(user, edit saved, code))
}

// ## Computers

// A computer builds the same whatever has fallen in the other valleys.
pub fn computers_do_not_peek(
  db: State,
  edit tx: Tx,
  key: SeasonKey,
  valley: Valley,
) -> ProofOnly<Bool> fails nothing {
  claim if db.seasons.get(key)?.next_player() != valley.player_id { result }

  ignores(db, valley, saved => {
    turn_clock.take_due_turn(edit saved, edit tx, key)
    saved.seasons.get(key)
  })
}
