// What the host can do between seasons, and what everyone else is waiting for.
import icons { Icon }
import widgets/dialog
import ../../share/bidi { isolate }
import ../../share/game { MatchLength, Pace, min_players }
import ../../src/matches
import ../../src/scoreboard { Scoreboard }
import ../../src/seasons
import ../../src/shown_village { ShownVillage }
import ./words

// `scores` is the match that the last season belonged to, as far as this page has seen it.
pub view NextSeason(
  village: ShownVillage,
  last_pace: Pace?,
  scores: Scoreboard?,
  is_settled: Bool,
) {
  // The host's picks are kept here, since the forms come and go, as in a replay.
  var length: MatchLength? = none
  var pace: Pace = last_pace else :easy

  live open_match = if scores?.stage == :under_way { scores } else { none }

  <section class="card stack">
    <h2>"The next monsoon"</h2>
    if is_settled and @open_match is some(current) { <p>{what_comes_next(current)}</p> }
    if scores is some(tie) and tie.stage is :tied {
      <TieChoice village={village} scores={tie} pace={edit @pace}/>
    } else if village.neighbors.size < min_players {
      <p>"You need a neighbor first. Send a friend the invitation link, or add a computer."</p>
    } else if village.why_no_season is some(reason) {
      <p>{reason}</p>
    } else if not village.is_hosted_by_me {
      <p>"Waiting for {isolate(village.host_name)} to start a season."</p>
    } else if not is_settled {
      <p>"You can start it once the water has finished rising."</p>
    } else if @open_match is none {
      <FreshStart village_id={village.id} length={edit @length} pace={edit @pace}/>
    } else {
      <form class="start" on.submit={await Server.seasons.start(village.id, @pace)}>
        <PaceAndStart label="Start the monsoon" pace={edit @pace}/>
      </form>
    }
    if village.is_hosted_by_me and is_settled and @open_match is some(current) {
      <EndEarlyButton village_id={village.id} scores={current}/>
    }
  </section>
}

fn what_comes_next(scores: Scoreboard) -> Text {
  place = scores.seasons.size + 1
  if place == scores.length {
    "Next is the match's last season."
  } else {
    "Next is the match's {words.ordinal(place)} season."
  }
}

view FreshStart(village_id: Text, edit length: MatchLength?, edit pace: Pace) {
  fn start() {
    match @length {
      some(count) => await Server.matches.start(village_id, count, @pace)
      none => await Server.seasons.start(village_id, @pace)
    }
  }

  <form class="start" on.submit={await start()}>
    <label class="length">
      "How long to play"
      <select value={edit @length}>
        <option value="">"One season"</option>
        for count in [3, 5, 7] {
          <option value="{count}">"A match of {count} seasons"</option>
        }
      </select>
    </label>
    <PaceAndStart label="Start the monsoon" pace={edit @pace}/>
  </form>
}

view PaceAndStart(label: Str, edit pace: Pace) {
  <label>
    "Time for each turn"
    <select value={edit @pace}>
      for choice in Pace.all { <option value={choice.name}>{choice.label}</option> }
    </select>
  </label>
  <button class="primary"><Icon name={icons.cloud_rain}/>{label}</button>
}

view TieChoice(village: ShownVillage, scores: Scoreboard, edit pace: Pace) {
  live last_season = scores.seasons[scores.seasons.size - 1]

  if not village.is_hosted_by_me {
    <p>
      "Waiting for {isolate(village.host_name)} to let the leaders share the match, or start a play-off."
    </p>
  } else {
    <p>"The leaders can share the match, or play one more season for it by themselves."</p>
  }
  if scores.why_no_play_off is some(reason) {
    <p class="alert warning">{reason}</p>
  } else if village.is_hosted_by_me {
    <form
      class="start"
      on.submit={await Server.matches.start_play_off(village.id, @last_season, @pace)}
    >
      <PaceAndStart label="Start the play-off" pace={edit @pace}/>
    </form>
  }
  if village.is_hosted_by_me {
    <button on.click={await Server.matches.share(village.id, @last_season)}>
      "Share the match"
    </button>
  }
}

view EndEarlyButton(village_id: Text, scores: Scoreboard) {
  fn end_early() {
    last_season = scores.seasons[scores.seasons.size - 1]
    champions = scores.contenders.filter(it => it.is_leader and not it.is_me).map(it => it.name)
    outcome = if champions.is_empty() {
      "It would have no champion."
    } else {
      "{words.listed(champions)} would win it."
    }

    if await dialog.confirm(
      "End the match early?",
      detail: "{outcome} The host can't win by ending a match.",
      accept: "End it",
      is_destructive: true,
    ) {
      await Server.matches.end_early(village_id, last_season)
    }
  }

  <button class="small" on.click={await end_early()}>"End the match early"</button>
}
