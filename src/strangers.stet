// Proves that each query and mutation that names a village keeps strangers out, whatever their
// role. Nothing calls this code.
import calls
import server/backend { Tx, User }
import ../share/computers { Computer }
import ../share/game { MatchLength, Pace }
import ./almanac
import ./matches
import ./overview
import ./rules/village_rules { lives_in }
import ./seasons
import ./state { RemarkText, State }
import ./talk
import ./villages

// Add a case for each new export that takes a village's id.
pub type Query =
  | show_village
  | latest_season
  | show_season(number: Int)
  | latest_match
  | show_overview
  | show_almanac
  | recent_talk

pub type Mutation =
  | build(number: Int, turn: Int, rooms: Int)
  | add_computer(Computer)
  | remove_neighbor(neighbor_id: Text)
  | replace_invitation
  | set_sitting_out(Bool)
  | leave
  | say(RemarkText)

// These mutations go by how a match stands, and so by the floods that have been. secrecy.stet has a
// weaker proof for them.
pub type Decision =
  | start(Pace)
  | start_match(MatchLength, Pace)
  | start_play_off(last_season: Int, pace: Pace)
  | share(last_season: Int)
  | end_early(last_season: Int)

pub fn ask(user: User, db: State, id: Text, query: Query) {
  // A stranger gets one refusal, which doesn't even say whether the village exists.
  claim if not lives_in(db.villages.row(id), user.id) {
    fails calls.CallError(refusal) and turns_away(refusal)
  }

  claim if lives_in(db.villages.row(id), user.id) { succeeds or lacks_season(db, id, query) }

  match query {
    :show_village => _ = villages.show(user, db, id)
    :latest_season => _ = seasons.latest(user, db, id)
    :show_season(number) => _ = seasons.show(user, db, id, number)
    :latest_match => _ = matches.latest(user, db, id)
    :show_overview => _ = overview.show(user, db, id)
    :show_almanac => _ = almanac.show(user, db, id)
    :recent_talk => _ = talk.recent(user, db, id)
  }
}

pub fn attempt(user: User, edit db: State, edit tx: Tx, id: Text, mutation: Mutation) {
  claim if not lives_in((old db).villages.row(id), user.id) {
    fails calls.CallError(refusal) and turns_away(refusal)
  }

  match mutation {
    :build(number, turn, rooms) => seasons.build(user, edit db, edit tx, id, number, turn, rooms)
    :add_computer(computer) => villages.add_computer(user, edit db, id, computer)
    :remove_neighbor(neighbor_id) => villages.remove_neighbor(user, edit db, id, neighbor_id)
    :replace_invitation => villages.replace_invitation(user, edit db, id)
    :set_sitting_out(choice) => villages.set_sitting_out(user, edit db, id, choice)
    :leave => villages.leave(user, edit db, id)
    :say(text) => talk.say(user, edit db, edit tx, id, text)
  }
}

pub fn decide(user: User, edit db: State, edit tx: Tx, id: Text, decision: Decision) {
  claim if not lives_in((old db).villages.row(id), user.id) {
    fails calls.CallError(refusal) and turns_away(refusal)
  }

  match decision {
    :start(pace) => seasons.start(user, edit db, edit tx, id, pace)
    :start_match(length, pace) => matches.start(user, edit db, edit tx, id, length, pace)
    :start_play_off(season, pace) =>
      matches.start_play_off(user, edit db, edit tx, id, season, pace)
    :end_early(season) => matches.end_early(user, edit db, id, season)
    :share(season) => matches.share(user, edit db, id, season)
  }
}

spec fn turns_away(refusal: calls.CallError) -> Bool {
  identical(
    refusal,
    calls.not_found("You don't live in this village. Ask a neighbor for an invitation."),
  )
}

spec fn lacks_season(db: State, id: Str, query: Query) -> Bool {
  count = db.seasons.count_in(:under(id))
  match query {
    :show_season(number) => not db.seasons.has((id, number))
    // `State.rules` numbers seasons with no gaps, but this proof starts from any rows at all.
    :latest_season | :show_overview => count > 0 and not db.seasons.has((id, count))
    else => false
  }
}
