// Calls a player to their turn, from any of a village's screens.
import icons { Icon }
import tab
import ../../src/shown_village { ShownVillage }
import ../../src/villages

// `has_link` is for a screen where they can't build.
pub view TurnAlert(village: ShownVillage, has_link: Bool) {
  // A hidden tab doesn't follow changes. This asks a small query, since an almanac may be large.
  task keep_watch {
    run while not tab.visible

    loop {
      await sleep(3s)

      // Chromium slows a chain of timers to once a minute. Waiting for a reply breaks the chain.
      is_current = (await Server.villages.show(village.id) == village) catch _ { false }
      if not is_current { Server.refresh() }
    }
  }

  if village.is_my_turn { <title>"Your turn!"</title> }
  if has_link {
    <div role="status">
      if village.is_my_turn {
        <a class="button primary" href="/villages/{village.id}">
          <Icon name={icons.hammer}/>"Your turn"
        </a>
      }
    </div>
  }
}
