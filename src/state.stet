// What the server saves, and the rules that it follows. Rows are held in memory, and each change is
// synced to a log on disk before the reply is sent.
import server/members
import server/private_rows { Private }
import server/saved_state
import server/store
import ../share/game { Rainfall }
import ./game/season { Season }
import ./game/tally { Match }
import ./game/village { Village }
import ./roles { Role }
import ./rules/invariants
import ./rules/match_rules
import ./rules/name_rules
import ./rules/season_rules
import ./rules/talk_rules
import ./rules/village_rules

// A form shows the message that follows each `where`.
pub type UserName = Text
  where not it.is_blank() and it.char_count() <= 100, "Enter a name of up to 100 characters."

pub type RemarkText = Text
  where not it.is_blank() and it.char_count() <= 200, "Say something, in up to 200 characters."

pub data Remark { author_id: Text, text: RemarkText }

pub data VillageIndexes { neighbor: store.Index<Text>, invitation: store.Index<Text> }

pub VillageIndexes is store.Indexes<Text, Village> {
  fn add_keys(edit self, _id: Text, village: Village) {
    claim every id: Text {
      @neighbor.has(id) == ((old @neighbor).has(id) or village.neighbors.has(id))
    }

    claim every code: Text {
      @invitation.has(code) == ((old @invitation).has(code) or code == village.invitation)
    }

    for id in village.neighbors { @neighbor.add(id) }
    @invitation.add_unique(village.invitation)
  }
}

// A village's id, and the season's number there, counting from 1.
pub type SeasonKey = (Text, Int)

pub data SeasonIndexes { deadline: store.Due }

pub SeasonIndexes is store.Indexes<SeasonKey, Season> {
  fn add_keys(edit self, _key: SeasonKey, season: Season) {
    if not season.is_over() { @deadline.add(season.deadline) }
  }
}

pub type State {
  // By user id. Show these to others, and not email addresses.
  pub names: store.Table<Text, UserName> = store.Table(),
  pub villages: store.Table<Text, Village, store.InMemory, VillageIndexes> = store.Table(),
  pub seasons: store.Table<SeasonKey, Season, store.InMemory, SeasonIndexes> = store.Table(),

  // By the season's key and then the id of the player, who is the row's owner.
  pub rainfall: store.Table<(Text, Int, Text), Private<Rainfall>> = store.Table(),

  // By the village's id and then their number there, counting from 1.
  pub matches: store.Table<(Text, Int), Match> = store.Table(),

  // By the village's id and then their own, which puts them in the order that they were made.
  pub remarks: store.Table<(Text, Text), Remark> = store.Table(),
}

pub State is store.Tables

pub fn State.season_count(self, village_id: Str) -> Int { @seasons.count_under(village_id) }

pub fn State.latest_season(self, village_id: Str) -> Season? {
  count = @season_count(village_id)
  if count == 0 { return none }
  @seasons.get((village_id, count)) else panic("seasons are numbered with no gaps")
}

pub fn State.running_season(self, village_id: Str) -> Season? {
  latest = try @latest_season(village_id)
  if latest.is_over() { none } else { latest }
}

pub fn State.plays_running_season(self, village_id: Str, neighbor_id: Str) -> Bool {
  @running_season(village_id) is some(season) and season.players.has(neighbor_id)
}

pub fn State.match_count(self, village_id: Str) -> Int { @matches.count_under(village_id) }

pub const database = saved_state.Database<State>.new()

// Users sign in with an email address that they've shown is theirs. Their session is in a cookie.
pub const store_options: saved_state.Options = saved_state.Options {
  members: members.Options {
    token_transport: :cookie,
    names: :confirmed_emails,
    // So that an admin who leaves can be removed by another. Any admin can demote or disable the
    // rest.
    top_role: Role.admin.rank(),
  },
}

pub State is saved_state.Stored {
  keeps_members = true
  keeps_jobs = true
  staff_role = Role.staff.rank()  // The lowest rank for an export that takes `Staff`.

  // This runs after every change, whichever mutation, job or sign-up made it. If a rule is broken,
  // nothing is saved. Each is a function in rules/, where it's also tested, and then has two lines:
  // one names it and checks it as the server runs, and one proves that no change can break it.
  //
  // `keeps_rule` asks for a proof from any rows at all. Three rules need the rows to have been
  // valid, so they use `guard_rule`, and spell out what to prove. Like `keeps_rule`, they leave out
  // a change that `skips_proof`, which only the tests that break a rule on purpose can make.
  fn rules(before: State, after: State, edit tx: saved_state.Tx) {
    // A new table won't compile until it's listed here, as a reminder to give it a rule.
    State { names: _, villages: _, seasons: _, rainfall: _, matches: _, remarks: _ } = after

    // ## Names
    // This is the only rule that's checked but not proved.
    is_set_by_owner_or_staff =
      name_rules.is_set_by_owner_or_staff(before, after, tx.user_id, tx.role)
    tx.guard_rule("only staff can set someone else's name", is_set_by_owner_or_staff)

    // ## Villages
    joins_freely = village_rules.joins_freely(before, after, tx.user_id)
    var kept = tx.keeps_rule("nobody is put in a village by someone else", joins_freely)
    proved require kept

    leaves_freely = village_rules.leaves_freely(before, after, tx.user_id)
    kept = tx.keeps_rule("only the host removes someone else", leaves_freely)
    proved require kept

    sits_out_freely = village_rules.sits_out_freely(before, after, tx.user_id)
    kept = tx.keeps_rule("only they decide whether someone sits out", sits_out_freely)
    proved require kept

    keeps_host = village_rules.keeps_host(before, after, tx.user_id)
    kept = tx.keeps_rule("only the host hands the village over", keeps_host)
    proved require kept

    keeps_invitation = village_rules.keeps_invitation(before, after, tx.user_id)
    kept = tx.keeps_rule("only the host replaces the invitation", keeps_invitation)
    proved require kept

    passes_to_person = village_rules.passes_to_person(before, after)
    kept = tx.keeps_rule("a village is never left to a computer", passes_to_person)
    proved require kept

    closes_with_last_person = village_rules.closes_with_last_person(before, after, tx.user_id)
    kept =
      tx.keeps_rule("a village closes only when its last person leaves", closes_with_last_person)
    proved require kept

    // ## Seasons
    // This needs a running season's players to have lived in its village, a person among them.
    keeps_players = season_rules.keeps_players(before, after)
    tx.guard_rule("a season's players stay until the flood", keeps_players)
    proved require if not tx.skips_proof and invariants.is_valid(before) { keeps_players }

    spares_those_sitting_out = season_rules.spares_those_sitting_out(before, after)
    kept = tx.keeps_rule("nobody is dealt in while they're sitting out", spares_those_sitting_out)
    proved require kept

    is_started_by_host = season_rules.is_started_by_host(before, after, tx.user_id)
    kept = tx.keeps_rule(
      "only the host starts a season, with all who will play and nothing built",
      is_started_by_host,
    )
    proved require kept

    seats_a_person = season_rules.seats_a_person(before, after)
    kept = tx.keeps_rule("a season has a person among its players", seats_a_person)
    proved require kept

    follows_a_flood = season_rules.follows_a_flood(before, after)
    kept = tx.keeps_rule("a village plays one season at a time", follows_a_flood)
    proved require kept

    // This and the next need last season to have seated each player once.
    changes_opener = season_rules.changes_opener(before, after)
    tx.guard_rule("nobody opens two seasons running", changes_opener)
    proved require if not tx.skips_proof and invariants.is_valid(before) { changes_opener }

    opens_with_first_in_line = season_rules.opens_with_first_in_line(before, after)
    tx.guard_rule("the first in line opens a season", opens_with_first_in_line)
    proved require if not tx.skips_proof and invariants.is_valid(before) {
      opens_with_first_in_line
    }

    keeps_rainfall = season_rules.keeps_rainfall(before, after)
    kept = tx.keeps_rule("rainfall never changes once a season has begun", keeps_rainfall)
    proved require kept

    keeps_timber = season_rules.keeps_timber(before, after)
    kept = tx.keeps_rule("timber already used can't be moved", keeps_timber)
    proved require kept

    keeps_turns = season_rules.keeps_turns(before, after, tx.user_id, tx.now)
    kept =
      tx.keeps_rule("each turn is its player's, and spends exactly the round's timber", keeps_turns)
    proved require kept

    keeps_clock = season_rules.keeps_clock(before, after, tx.now)
    kept = tx.keeps_rule("each turn gets exactly its time", keeps_clock)
    proved require kept

    marks_late_builds = season_rules.marks_late_builds(before, after, tx.now)
    kept = tx.keeps_rule("a build is late just when a person's time ran out", marks_late_builds)
    proved require kept

    // ## Matches
    follows_tie_with_play_off = match_rules.follows_tie_with_play_off(before, after)
    kept =
      tx.keeps_rule("only a play-off of just the leaders follows a tie", follows_tie_with_play_off)
    proved require kept

    begins_with_first_season = match_rules.begins_with_first_season(before, after)
    kept = tx.keeps_rule("a match begins with its first season", begins_with_first_season)
    proved require kept

    follows_an_ending = match_rules.follows_an_ending(before, after)
    kept = tx.keeps_rule("a village plays one match at a time", follows_an_ending)
    proved require kept

    keeps_matches = match_rules.keeps_matches(before, after)
    kept = tx.keeps_rule("a match's length and ending never change", keeps_matches)
    proved require kept

    leaves_choices_to_host = match_rules.leaves_choices_to_host(before, after, tx.user_id)
    kept = tx.keeps_rule("only the host decides a match, between seasons", leaves_choices_to_host)
    proved require kept

    fits_choices_to_tally = match_rules.fits_choices_to_tally(before, after, tx.user_id)
    kept = tx.keeps_rule("the host's choice fits how the match stands", fits_choices_to_tally)
    proved require kept

    // ## Talk
    is_said_by_neighbor = talk_rules.is_said_by_neighbor(before, after, tx.user_id)
    kept = tx.keeps_rule("only a neighbor talks, and in their own name", is_said_by_neighbor)
    proved require kept

    keeps_remarks = talk_rules.keeps_remarks(before, after)
    kept = tx.keeps_rule("a remark never changes, or goes before its time", keeps_remarks)
    proved require kept
  }

  // This runs after every change too, and on all the rows when a new release starts.
  fn invariants(before: State, after: State, edit checks: saved_state.Checks) {
    seasons_are_dealt = invariants.seasons_are_dealt(before, after)
    var kept = checks.keeps_rule("each player of a season has a rainfall", seasons_are_dealt)
    proved require kept

    rainfall_is_owned = invariants.rainfall_is_owned(before, after)
    kept = checks.keeps_rule("each rainfall is owned by a player of its season", rainfall_is_owned)
    proved require kept

    // `before` is empty when a release starts. Later changes don't pay for this, since it's proved.
    all_agree = before.villages.size() > 0 or invariants.all_rows_agree(after)
    checks.guard_rule("seasons, rainfall, matches and talk agree with their villages", all_agree)
    proved require if all_agree and checks.have_passed() and invariants.is_valid(before) {
      invariants.is_valid(after)
    }
  }
}
