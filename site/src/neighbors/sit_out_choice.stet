// Lets the viewer sit out or play again, and says what that means for them.
import ../../../src/shown_village { Neighbor }
import ../../../src/villages

pub view SitOutChoice(village_id: Text, me: Neighbor, may_miss_next: Bool) {
  <div class="sit-out">
    <p class="muted" role="status">
      if not me.is_sitting_out and may_miss_next {
        "You're in for the next season, unless it's a play-off."
      } else if not me.is_sitting_out {
        "You're in for the next season."
      } else if me.plays_running_season {
        "You'll finish this season, and then sit out."
      } else {
        "You'll watch until you choose to play."
      }
    </p>
    <button
      class="small"
      on.click={await Server.villages.set_sitting_out(village_id, not me.is_sitting_out)}
    >
      if me.is_sitting_out { "Play again" } else { "Sit out" }
    </button>
  </div>
}
