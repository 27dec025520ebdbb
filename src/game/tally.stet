// A match is several seasons in a row, and its tally says who leads it and who has won it.
import ../../share/game { MatchLength }
import ./flood { Flood }
import ./village { has_no_repeats }

// What the host has decided about a match. `play_off` has that season's number, and `ended_early`
// how many seasons were played.
pub type Choice = shared | play_off(season: Int) | ended_early(season_count: u8, host_id: Text)

// Its seasons are numbered on from `first_season`. No points are saved with it, so they can't
// disagree with the floods.
pub data Match { first_season: Size, length: MatchLength, choice: Choice? = none }

// How many seasons count toward the totals, once they've been played.
pub fn Match.season_count(self) -> Int {
  if @choice is some(:ended_early(count, _)) { count } else { @length }
}

pub fn Match.play_off(self) -> Int? {
  if @choice is some(:play_off(number)) { number } else { none }
}

pub fn Match.last_season(self) -> Int { @play_off() else (@first_season + @season_count() - 1) }

// A season has no `players` until it begins, and no `flood` until it ends.
pub data Result { players: List<Text> = [], flood: Flood? = none }

// Returns none before the flood, and for someone who didn't play.
pub fn Result.points_of(self, id: Str) -> Int? {
  flood = try @flood
  flood.points[try @players.find(id)]
}

// `seasons` has each that counts toward the totals, even if it's still to come.
pub data Tally { saved: Match, seasons: List<Result>, play_off: Result? }

// `result_of` is given a season's number in the village.
pub fn Tally.new(saved: Match, result_of: fn(Int) -> Result) -> Tally {
  Tally {
    saved,
    seasons: List.filled_by(saved.season_count(), place => result_of(saved.first_season + place)),
    play_off: saved.play_off().map(number => result_of(number)),
  }
}

pub type Stage = under_way | tied | playing_off | ended

// Everyone who has been dealt in, in the order that they first played.
pub fn Tally.players(self) -> List<Text> {
  claim every id: Text {
    result.has(id) == @seasons.any(season => season.players.has(id))
  }

  claim has_no_repeats(result)

  var ids = List<Text>()
  for id in @seasons.flat_map(season => season.players) {
    if not ids.has(id) { ids.push(id) }
  }

  ids
}

pub fn Tally.total(self, id: Str) -> Int { @seasons.sum(season => season.points_of(id) else 0) }

pub fn Tally.leaders(self) -> List<Text> {
  claim has_no_repeats(result)
  claim every id: Text { result.has(id) == @is_leader(id) }

  players = @players()
  players.filter(id => @total(id) > 0 and players.all(other => @total(other) <= @total(id)))
}

// Whether `id` has scored, and nobody at all has scored more.
pub spec fn Tally.is_leader(self, id: Str) -> Bool {
  @total(id) > 0 and every other: Text { @total(other) <= @total(id) }
}

// How many seasons have had their flood, or none if they all have.
pub fn Tally.played_so_far(self) -> Int? {
  claim (result is not none) == @seasons.any(season => season.flood is none)

  @seasons.find_where(season => season.flood is none)
}

pub fn Tally.stage(self) -> Stage {
  claim (result is :under_way) == @seasons.any(season => season.flood is none)
  claim (result is :tied)
    == (@seasons.all(season => season.flood is not none)
      and @saved.choice is none
      and (@play_off is none or @play_off?.flood is not none)
      and any one: Text {
        any other: Text { one != other and @is_leader(one) and @is_leader(other) }
      })

  if @played_so_far() is not none { return :under_way }
  if @play_off is some(decider) and decider.flood is none { return :playing_off }
  if @saved.choice is none and @leaders().size > 1 { :tied } else { :ended }
}

// There are none until the match has ended, and there may be none then.
pub fn Tally.champions(self) -> List<Text> {
  claim every id: Text { result.has(id) == (@stage() is :ended and @has_won(id)) }

  // Whoever ends a match early gains nothing by it.
  claim if @saved.choice is some(:ended_early(_, ender_id)) { not result.has(ender_id) }

  if @stage() is not :ended { return [] }
  if @saved.choice is some(:ended_early(_, host_id)) {
    return @leaders().filter(id => id != host_id)
  }

  // If every house floods, they all have the most points, and so they share the match.
  decider = @play_off else return @leaders()
  decider.players.filter(id => {
    decider.players.all(
      other => (decider.points_of(other) else 0) <= (decider.points_of(id) else 0)
    )
  })
}

spec fn Tally.has_won(self, id: Str) -> Bool {
  if @saved.choice is some(:ended_early(_, host_id)) { return @is_leader(id) and id != host_id }
  decider = @play_off else return @is_leader(id)
  decider.players.has(id) and every other in decider.players {
    (decider.points_of(other) else 0) <= (decider.points_of(id) else 0)
  }
}
