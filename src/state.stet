// What the server saves, and the rules that it follows. Rows are held in memory, and each change is
// synced to a log on disk before the reply is sent.
import server/members
import server/private_rows { Private }
import server/saved_state
import server/store
import ../share/game { Rainfall }
import ./game/season { Season }
import ./game/tally { Match }
import ./game/village { Village }
import ./roles { Role }
import ./rules/invariants
import ./rules/match_rules
import ./rules/season_rules
import ./rules/talk_rules
import ./rules/village_rules

// A form shows the message that follows each `where`.
pub type UserName = Text
  where not it.is_blank() and it.char_count() <= 100, "Enter a name of up to 100 characters."

pub type RemarkText = Text
  where not it.is_blank() and it.char_count() <= 200, "Say something, in up to 200 characters."

pub data Remark { author_id: Text, text: RemarkText }

pub data VillageIndexes { neighbor: store.Index<Text>, invitation: store.Index<Text> }

pub VillageIndexes is store.Indexes<Text, Village> {
  fn add_keys(edit self, _id: Text, village: Village) {
    claim every id: Text {
      @neighbor.has(id) == ((old @neighbor).has(id) or village.neighbors.has(id))
    }

    claim every code: Text {
      @invitation.has(code) == ((old @invitation).has(code) or code == village.invitation)
    }

    for id in village.neighbors { @neighbor.add(id) }
    @invitation.add_unique(village.invitation)
  }
}

// A village's id, and the season's number there, counting from 1.
pub type SeasonKey = (Text, Int)

pub data SeasonIndexes { deadline: store.Due }

pub SeasonIndexes is store.Indexes<SeasonKey, Season> {
  fn add_keys(edit self, _key: SeasonKey, season: Season) {
    if not season.is_over() { @deadline.add(season.deadline) }
  }
}

pub type State {
  // By user id. Show these to others, and not email addresses.
  pub names: store.Table<Text, UserName> = store.Table(),
  pub villages: store.Table<Text, Village, store.InMemory, VillageIndexes> = store.Table(),
  pub seasons: store.Table<SeasonKey, Season, store.InMemory, SeasonIndexes> = store.Table(),

  // By the season's key and then the id of the player, who is the row's owner.
  pub rainfall: store.Table<(Text, Int, Text), Private<Rainfall>> = store.Table(),

  // By the village's id and then their number there, counting from 1.
  pub matches: store.Table<(Text, Int), Match> = store.Table(),

  // By the village's id and then their own, which puts them in the order that they were made.
  pub remarks: store.Table<(Text, Text), Remark> = store.Table(),
}

pub State is store.Tables

pub fn State.season_count(self, village_id: Str) -> Int { @seasons.count_under(village_id) }

pub fn State.latest_season(self, village_id: Str) -> Season? {
  count = @season_count(village_id)
  if count == 0 { return none }
  @seasons.get((village_id, count)) else panic("seasons are numbered with no gaps")
}

pub fn State.running_season(self, village_id: Str) -> Season? {
  latest = try @latest_season(village_id)
  if latest.is_over() { none } else { latest }
}

pub fn State.match_count(self, village_id: Str) -> Int { @matches.count_under(village_id) }

pub const database = saved_state.Database<State>.new()

// Users sign in with an email address that they've shown is theirs. Their session is in a cookie.
pub const store_options: saved_state.Options = saved_state.Options {
  members: members.Options {
    token_transport: :cookie,
    names: :confirmed_emails,
    // So that an admin who leaves can be removed by another. Any admin can then demote or disable
    // the rest, so say that in your README.
    top_role: Role.admin.rank(),
  },
}

pub State is saved_state.Stored {
  keeps_members = true
  keeps_jobs = true
  staff_role = Role.staff.rank()  // The lowest rank for an export that takes `Staff`.

  // This runs after every change, whichever mutation, job or sign-up made it. If a rule is broken,
  // nothing is saved. To add a rule, copy one of these, and test it in rules/.
  fn rules(before: State, after: State, edit tx: saved_state.Tx) {
    // A new table won't compile until it's listed here. Give it a rule, or write `name: _`.
    // `keeps_rainfall` reads its table for itself.
    State { names, villages, seasons, rainfall: _, matches, remarks } = after

    only_own_name = names.all_changes(before.names, (member_id, _, _) => member_id == tx.user_id)
    tx.guard_rule(
      "only staff can set someone else's name",
      only_own_name or tx.role >= Role.staff.rank(),
    )

    joining = villages.all_changes(before.villages, (_, was, now) => {
      village_rules.joins_freely(was, now, tx.user_id)
    })

    kept_joining = tx.keeps_rule("nobody is put in a village by someone else", joining)
    proved require kept_joining

    leaving = villages.all_changes(before.villages, (_, was, now) => {
      village_rules.leaves_freely(was, now, tx.user_id)
    })

    kept_leaving = tx.keeps_rule("only the host removes someone else", leaving)
    proved require kept_leaving

    choosing = villages.all_changes(before.villages, (_, was, now) => {
      village_rules.sits_out_freely(was, now, tx.user_id)
    })

    kept_choosing = tx.keeps_rule("only they decide whether someone sits out", choosing)
    proved require kept_choosing

    hosting = villages.all_changes(before.villages, (_, was, now) => {
      village_rules.keeps_host(was, now, tx.user_id)
    })

    kept_hosting = tx.keeps_rule("only the host hands the village over", hosting)
    proved require kept_hosting

    inviting = villages.all_changes(before.villages, (_, was, now) => {
      village_rules.keeps_invitation(was, now, tx.user_id)
    })

    kept_inviting = tx.keeps_rule("only the host replaces the invitation", inviting)
    proved require kept_inviting

    heir = villages.all_changes(
      before.villages,
      (_, was, now) => village_rules.passes_to_person(was, now),
    )
    kept_heir = tx.keeps_rule("a village is never left to a computer", heir)
    proved require kept_heir

    closing = villages.all_changes(before.villages, (_, was, now) => {
      village_rules.closes_with_last_person(was, now, tx.user_id)
    })

    kept_closing = tx.keeps_rule("a village closes only when its last person leaves", closing)
    proved require kept_closing

    staying = season_rules.keeps_players(before, after)
    tx.guard_rule("a season's players stay until the flood", staying)
    if not tx.skips_proof {
      proved require if invariants.is_valid(before) { staying }
    }

    sparing = seasons.all_changes(before.seasons, (key, was, now) => {
      (none, some(season)) = (was, now) else return true
      season_rules.spares_those_sitting_out(before, after, key, season)
    })

    kept_sparing = tx.keeps_rule("nobody is dealt in while they're sitting out", sparing)
    proved require kept_sparing

    starting = seasons.all_changes(before.seasons, (key, was, now) => {
      (none, some(season)) = (was, now) else return true
      season_rules.is_started_by_host(before, key, season, tx.user_id)
    })

    kept_starting = tx.keeps_rule(
      "only the host starts a season, with all who will play and nothing built",
      starting,
    )
    proved require kept_starting

    peopled = seasons.all_changes(before.seasons, (_, was, now) => {
      (none, some(season)) = (was, now) else return true
      season.has_person()
    })

    kept_peopled = tx.keeps_rule("a season has a person among its players", peopled)
    proved require kept_peopled

    order = seasons.all_changes(before.seasons, (key, was, now) => {
      (none, some(_)) = (was, now) else return true
      season_rules.follows_a_flood(before, key)
    })

    kept_order = tx.keeps_rule("a village plays one season at a time", order)
    proved require kept_order

    new_opener = season_rules.changes_opener(before, after)
    tx.guard_rule("nobody opens two seasons running", new_opener)
    in_line = season_rules.opens_with_first_in_line(before, after)
    tx.guard_rule("the first in line opens a season", in_line)
    if not tx.skips_proof {
      proved require if invariants.is_valid(before) { new_opener }
      proved require if invariants.is_valid(before) { in_line }
    }

    rain = season_rules.keeps_rainfall(before, after)
    kept_rain = tx.keeps_rule("rainfall never changes once a season has begun", rain)
    proved require kept_rain

    timber = season_rules.keeps_timber(before, after)
    kept_timber = tx.keeps_rule("timber already used can't be moved", timber)
    proved require kept_timber

    turns = season_rules.keeps_turns(before, after, tx.user_id, tx.now)
    kept_turns =
      tx.keeps_rule("each turn is its player's, and spends exactly the round's timber", turns)
    proved require kept_turns

    clock = season_rules.keeps_clock(before, after, tx.now)
    kept_clock = tx.keeps_rule("each turn gets exactly its time", clock)
    proved require kept_clock

    lateness = season_rules.marks_late_builds(before, after, tx.now)
    kept_lateness = tx.keeps_rule("a build is late just when a person's time ran out", lateness)
    proved require kept_lateness

    settling = match_rules.follows_tie_with_play_off(before, after)
    kept_settling = tx.keeps_rule("only a play-off of just the leaders follows a tie", settling)
    proved require kept_settling

    beginning = match_rules.begins_with_first_season(before, after)
    kept_beginning = tx.keeps_rule("a match begins with its first season", beginning)
    proved require kept_beginning

    alone = match_rules.follows_an_ending(before, after)
    kept_alone = tx.keeps_rule("a village plays one match at a time", alone)
    proved require kept_alone

    fixed = matches.all_changes(before.matches, (key, was, now) => {
      match_rules.keeps_match(before, after, key.0, was, now)
    })

    kept_fixed = tx.keeps_rule("a match's length and ending never change", fixed)
    proved require kept_fixed

    deciding = match_rules.leaves_choices_to_host(before, after, tx.user_id)
    kept_deciding = tx.keeps_rule("only the host decides a match, between seasons", deciding)
    proved require kept_deciding

    fitting = match_rules.fits_choices_to_tally(before, after, tx.user_id)
    kept_fitting = tx.keeps_rule("the host's choice fits how the match stands", fitting)
    proved require kept_fitting

    talking = remarks.all_changes(before.remarks, (key, _, now) => {
      remark = now else return true
      remark.author_id == tx.user_id and village_rules.lives_in(villages.get(key.0), tx.user_id)
    })

    kept_talking = tx.keeps_rule("only a neighbor talks, and in their own name", talking)
    proved require kept_talking

    lasting = talk_rules.keeps_remarks(before, after)
    kept_lasting = tx.keeps_rule("a remark never changes, or goes before its time", lasting)
    proved require kept_lasting
  }

  // This runs after every change too, and on all the rows when a new release starts.
  fn invariants(before: State, after: State, edit checks: saved_state.Checks) {
    dealing = invariants.seasons_are_dealt(before, after)
    kept_dealing = checks.keeps_rule("each player of a season has a rainfall", dealing)
    proved require kept_dealing

    owning = invariants.rainfall_is_owned(before, after)
    kept_owning = checks.keeps_rule("each rainfall is owned by a player of its season", owning)
    proved require kept_owning

    // `before` is empty when a release starts. Later changes don't pay for this, since it's proved.
    agreeing = before.villages.size() > 0 or invariants.all_rows_agree(after)
    checks.guard_rule("seasons, rainfall, matches and talk agree with their villages", agreeing)
    proved require if agreeing and checks.have_passed() and invariants.is_valid(before) {
      invariants.is_valid(after)
    }
  }
}
