// Says which of a match's seasons this is, and then who has won the match.
import icons { Icon }
import ../../../share/bidi { isolate }
import ../../../src/scoreboard { Contender, Scoreboard }
import ../words

pub view MatchBanner(scores: Scoreboard) {
  live champions = scores.contenders.filter(it => it.is_champion)

  // This stays while what's in it changes, so that a screen reader announces that.
  <div class="match-banner" role="status">
    if @champions.is_empty() {
      <p class="progress"><Icon name={icons.trophy}/>{progress(scores)}</p>
    } else {
      <div class="champions">
        for piece in 0..16 { <i style.--piece={piece}></i> }
        <span class="trophy"><Icon name={icons.trophy}/></span>
        <h2>{verdict(@champions)}</h2>
        <p>{how_it_was_won(scores, @champions[0].total)}</p>
      </div>
    }
  </div>
}

// This counts in words, since the lines above and below it give the village's season numbers.
fn progress(scores: Scoreboard) -> Text {
  leaders = scores.contenders.filter(it => it.is_leader).map(it => it.name)
  (begun, length) = (scores.seasons.size, words.spelled(scores.length))
  match scores.stage {
    :under_way if begun < scores.length =>
      "The match's {words.spelled_ordinal(begun)} season of {length}"
    :under_way => "The match's last season of {length}"
    :tied => "{words.listed(leaders)} are tied for the match"
    :playing_off => "Play-off: {words.listed(leaders)}"
    :ended if scores.is_ended_early => "The match was ended early, with no champion"
    :ended => "The match has ended with no champion"
  }
}

fn verdict(champions: [Contender]) -> Text {
  [only] = champions else return "{words.listed(champions.map(it => it.name))} share the match!"
  if only.is_me { "You are the champion!" } else { "{isolate(only.name)} is the champion!" }
}

fn how_it_was_won(scores: Scoreboard, total: Int) -> Text {
  points =
    "{total.with_noun("point", "points")} in {scores.seasons.size.with_noun("season", "seasons")}"
  if scores.is_ended_early { return "{points}, when the match was ended early." }
  if scores.play_off is none { "{points}." } else { "{points}, and then a play-off." }
}
