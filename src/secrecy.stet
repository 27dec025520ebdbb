// Proves that no call about a village gives away another valley's rainfall before the flood.
// It also proves that the computers don't peek. Nothing calls this code.
import server/backend { Tx, User }
import server/private_rows { Private }
import ../share/game { Rainfall }
import ./access
import ./almanac
import ./board
import ./invitations
import ./matches
import ./overview
import ./seasons
import ./state { SeasonKey, State }
import ./strangers { Decision, Mutation }
import ./talk
import ./turn_clock
import ./villages

// A valley, and some other rainfall that it might have had.
pub data Valley { village_id: Text, number: Int, player_id: Text, other_rainfall: Rainfall }

type Outcome<T, E> = answered(T) | refused(E)

fn outcome<T: Owned, E>(ask: fn() -> T fails E) -> Outcome<T, E> {
  :answered(ask() catch refusal { return :refused(refusal) })
}

// Whether `ask` gets the same answer, or the same refusal, if a valley that's hidden from `user`
// has some other rainfall.
fn hides<T: Owned, E>(
  edit db: State,
  user: User,
  valley: Valley,
  ask: fn(State) -> T fails E,
) -> ProofOnly<Bool> fails nothing {
  if has_flooded(db, valley) or valley.player_id == user.id { return proof_only(true) }

  before = outcome(() => ask(db))
  change_rainfall(edit db, valley)
  after = outcome(() => ask(db))
  proof_only(identical(before, after))
}

// This doesn't call `is_over`, or a mistake there would change the rule along with the code.
fn has_flooded(db: State, valley: Valley) -> Bool {
  db.seasons.get((valley.village_id, valley.number)) is some(season)
    and season.builds.size >= 4 * season.players.size
}

fn change_rainfall(edit db: State, valley: Valley) {
  Valley { village_id, number, player_id, other_rainfall } = valley
  db.rainfall.put((village_id, number, player_id), Private(player_id, other_rainfall))
}

// ## Queries
// Add one of these for each new query.

pub fn latest_season_hides(
  edit db: State,
  user: User,
  valley: Valley,
  id: Text,
) -> ProofOnly<Bool> {
  claim result

  hides(edit db, user, valley, saved => seasons.latest(user, saved, id))
}

pub fn any_season_hides(
  edit db: State,
  user: User,
  valley: Valley,
  key: SeasonKey,
) -> ProofOnly<Bool> {
  claim result

  hides(edit db, user, valley, saved => seasons.show(user, saved, key.0, key.1))
}

pub fn latest_match_hides(db: State, user: User, valley: Valley, id: Text) -> ProofOnly<Bool> {
  claim result

  if has_flooded(db, valley) { return proof_only(true) }

  var other = copy db

  // allow(lost-edit): This copy is only compared.
  change_rainfall(edit other, valley)
  (one, another) = (access.latest_tally(db, id), access.latest_tally(other, id))
  prove identical(one, another)
  first = outcome(() => matches.latest(user, db, id))
  second = outcome(() => matches.latest(user, other, id))
  proof_only(identical(first, second))
}

pub fn overview_hides(db: State, user: User, valley: Valley, id: Text) -> ProofOnly<Bool> {
  claim result

  if has_flooded(db, valley) or valley.player_id == user.id { return proof_only(true) }

  var other = copy db

  // allow(lost-edit): This copy is only compared.
  change_rainfall(edit other, valley)
  (one, another) = (access.latest_tally(db, id), access.latest_tally(other, id))
  prove identical(one, another)
  first = outcome(() => overview.show(user, db, id))
  second = outcome(() => overview.show(user, other, id))
  proof_only(identical(first, second))
}

pub fn almanac_hides(edit db: State, user: User, valley: Valley, id: Text) -> ProofOnly<Bool> {
  claim result

  hides(edit db, user, valley, saved => almanac.show(user, saved, id))
}

pub fn village_hides(edit db: State, user: User, valley: Valley, id: Text) -> ProofOnly<Bool> {
  claim result

  hides(edit db, user, valley, saved => villages.show(user, saved, id))
}

pub fn village_list_hides(edit db: State, user: User, valley: Valley) -> ProofOnly<Bool> {
  claim result

  hides(edit db, user, valley, saved => villages.mine(user, saved))
}

pub fn invitation_hides(edit db: State, user: User, valley: Valley, code: Text) -> ProofOnly<Bool> {
  claim result

  hides(edit db, user, valley, saved => invitations.show(user, saved, code))
}

pub fn talk_hides(edit db: State, user: User, valley: Valley, id: Text) -> ProofOnly<Bool> {
  claim result

  hides(edit db, user, valley, saved => talk.recent(user, saved, id))
}

// ## Mutations

// A mutation is accepted or refused in the same way whatever has fallen in any valley. It doesn't
// even open its caller's rainfall, which it might then save where others can see it.
pub fn mutations_hide(
  edit db: State,
  edit tx: Tx,
  user: User,
  valley: Valley,
  id: Text,
  mutation: Mutation,
) -> ProofOnly<Bool> fails nothing {
  claim result
  claim never uses private_rows.read_as

  var other = copy db

  // allow(lost-edit): This copy is only compared.
  change_rainfall(edit other, valley)
  first = outcome(() => strangers.attempt(user, edit db, edit tx, id, mutation))
  second = outcome(() => strangers.attempt(user, edit other, edit tx, id, mutation))

  // One search for them all only just succeeds, so this takes each in turn.
  prove if mutation is :build(_, _, _) { identical(first, second) }
  prove if mutation is :add_computer(_) { identical(first, second) }
  prove if mutation is :remove_neighbor(_) { identical(first, second) }
  prove if mutation is :replace_invitation { identical(first, second) }
  prove if mutation is :set_sitting_out(_) { identical(first, second) }
  prove if mutation is :leave { identical(first, second) }
  prove if mutation is :say(_) { identical(first, second) }
  proof_only(identical(first, second))
}

// A decision is accepted or refused in the same way whatever has fallen in a valley that hasn't
// flooded, even its caller's. It opens rainfall only by `access.flood`.
pub fn decisions_hide(
  edit db: State,
  edit tx: Tx,
  user: User,
  valley: Valley,
  id: Text,
  decision: Decision,
) -> ProofOnly<Bool> fails nothing {
  claim result
  claim never uses private_rows.read_as except [access.flood]

  if has_flooded(db, valley) { return proof_only(true) }

  var other = copy db

  // allow(lost-edit): This copy is only compared.
  change_rainfall(edit other, valley)
  (one, another) = (access.latest_tally(db, id), access.latest_tally(other, id))
  prove identical(one, another)

  // A start is refused just as its plan is.
  match decision {
    :start(pace) => {
      plan = outcome(() => seasons.plan_season(db, user, id))
      other_plan = outcome(() => seasons.plan_season(other, user, id))
      prove identical(plan, other_plan)
      first = outcome(() => seasons.start(user, edit db, edit tx, id, pace))
      second = outcome(() => seasons.start(user, edit other, edit tx, id, pace))
      prove identical(first, second)
      proof_only(identical(first, second))
    }
    :start_match(length, pace) => {
      plan = outcome(() => matches.plan_match(db, user, id))
      other_plan = outcome(() => matches.plan_match(other, user, id))
      prove identical(plan, other_plan)
      first = outcome(() => matches.start(user, edit db, edit tx, id, length, pace))
      second = outcome(() => matches.start(user, edit other, edit tx, id, length, pace))
      prove identical(first, second)
      proof_only(identical(first, second))
    }
    :start_play_off(season, pace) => {
      plan = outcome(() => matches.plan_play_off(db, user, id, season))
      other_plan = outcome(() => matches.plan_play_off(other, user, id, season))
      prove identical(plan, other_plan)
      first = outcome(() => matches.start_play_off(user, edit db, edit tx, id, season, pace))
      second = outcome(() => matches.start_play_off(user, edit other, edit tx, id, season, pace))
      prove identical(first, second)
      proof_only(identical(first, second))
    }
    :share(season) => {
      first = outcome(() => matches.share(user, edit db, id, season))
      second = outcome(() => matches.share(user, edit other, id, season))
      prove identical(first, second)
      proof_only(identical(first, second))
    }
    :end_early(season) => {
      first = outcome(() => matches.end_early(user, edit db, id, season))
      second = outcome(() => matches.end_early(user, edit other, id, season))
      prove identical(first, second)
      proof_only(identical(first, second))
    }
  }
}

pub fn accepting_hides(edit db: State, user: User, valley: Valley, code: Text) -> ProofOnly<Bool>
    fails nothing {
  claim result
  claim never uses private_rows.read_as

  var other = copy db

  // allow(lost-edit): This copy is only compared.
  change_rainfall(edit other, valley)
  first = outcome(() => invitations.accept(user, edit db, code))
  second = outcome(() => invitations.accept(user, edit other, code))
  proof_only(identical(first, second))
}

// ## Computers

// A computer builds the same whatever has fallen in the other valleys.
pub fn computers_do_not_peek(
  edit db: State,
  edit tx: Tx,
  key: SeasonKey,
  valley: Valley,
) -> ProofOnly<Bool> fails nothing {
  claim result

  if db.seasons.get(key)?.next_player() == valley.player_id { return proof_only(true) }

  var other = copy db

  // allow(lost-edit): This copy is only compared.
  change_rainfall(edit other, valley)
  turn_clock.take_due_turn(edit db, edit tx, key)
  turn_clock.take_due_turn(edit other, edit tx, key)
  proof_only(identical(db.seasons.get(key), other.seasons.get(key)))
}
