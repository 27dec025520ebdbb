// Who lives in a village, and the ways in and out of it.
import avatar { Avatar }
import browser
import icons { Icon }
import router
import widgets/dialog
import widgets/toasts
import ../../share/bidi { isolate }
import ../../share/computers { Computer }
import ../../share/game { max_players }
import ../../src/shown_village { Neighbor, ShownVillage }
import ../../src/villages

// `may_miss_next` is for a viewer whom a tied match's play-off would leave out.
pub view Neighbors(village: ShownVillage, may_miss_next: Bool = false) {
  var unwanted: Neighbor? = none

  <section class="card stack" aria-label="Neighbors">
    <div class="row">
      <h2>"Neighbors " <small class="muted">"{village.neighbors.size} of {max_players}"</small></h2>

      // A full village shows no link, but its old one would work again once someone left.
      if village.is_hosted_by_me { <NewLinkButton village_id={village.id}/> }
    </div>
    <ul class="neighbors">
      for neighbor in village.neighbors {
        <NeighborRow village={village} neighbor={neighbor} on.ask_to_remove={@unwanted = neighbor}/>
      }
    </ul>
    if village.neighbors.first_where(it => it.is_me) is some(me) {
      <SitOutChoice village_id={village.id} me={me} may_miss_next={may_miss_next}/>
    }
    if village.neighbors.size < max_players {
      <InvitationLink code={village.invitation}/>
      if village.is_hosted_by_me { <ComputerButtons village={village}/> }
    }
  </section>
  if @unwanted is some(person) {
    <RemovalDialog village_id={village.id} person={person} on.close={@unwanted = none}/>
  }
}

// `dialog.confirm` would withdraw its question if the person left meanwhile, and so they'd keep a
// link that works.
view RemovalDialog(village_id: Text, person: Neighbor, on.close) {
  <dialog.AlertDialog aria-label="Remove {isolate(person.name)}?" on.close={on.close()}>
    <form
      on.submit={
        await Server.villages.remove_neighbor(village_id, person.id)
        await on.close()
      }
    >
      <h2>"Remove {isolate(person.name)}?"</h2>
      <p class="muted">"The village gets a new invitation link, and the old one stops working."</p>
      <footer>
        <button type="button" autofocus on.click={on.close()}>"Cancel"</button>
        <button class="danger">"Remove"</button>
      </footer>
    </form>
  </dialog.AlertDialog>
}

view NeighborRow(village: ShownVillage, neighbor: Neighbor, on.ask_to_remove) {
  fn leave() {
    detail =
      "You'll need an invitation to come back. A village is deleted when its last person leaves."
    if await dialog.confirm(
      "Leave {isolate(village.name)}?",
      detail: detail,
      accept: "Leave",
      is_destructive: true,
    ) {
      await Server.villages.leave(village.id)
      router.replace("/")
    }
  }

  fn remove() {
    if neighbor.computer is none { return on.ask_to_remove() }
    await Server.villages.remove_neighbor(village.id, neighbor.id)
  }

  <li class={if neighbor.seat is some(seat) { "seat-{seat}" } else { "houseless" }}>
    <Avatar name={neighbor.name} class="face"/>
    <div class="who">
      <span class="name" dir="auto">{isolate(neighbor.name)}</span>
      if neighbor.is_host { <span class="badge">"Host"</span> }
      if neighbor.is_sitting_out { <span class="badge warning">"Sitting out"</span> }
      if neighbor.computer is some(computer) {
        <span class="badge"><Icon name={icons.bot}/>{computer.habit}</span>
      }
    </div>
    if neighbor.is_me and not neighbor.plays_running_season {
      <button class="ghost small" aria-label="Leave the village" on.click={await leave()}>
        "Leave"
      </button>
    } else if village.is_hosted_by_me and not neighbor.plays_running_season {
      <button
        class="ghost small"
        aria-label="Remove {isolate(neighbor.name)}"
        on.click={await remove()}
      >
        "Remove"
      </button>
    }
  </li>
}

view SitOutChoice(village_id: Text, me: Neighbor, may_miss_next: Bool) {
  <div class="sit-out">
    <p class="muted" role="status">
      if not me.is_sitting_out and may_miss_next {
        "You're in for the next season, unless it's a play-off."
      } else if not me.is_sitting_out {
        "You're in for the next season."
      } else if me.plays_running_season {
        "You'll finish this season, and then sit out."
      } else {
        "You'll watch until you choose to play."
      }
    </p>
    <button
      class="small"
      on.click={await Server.villages.set_sitting_out(village_id, not me.is_sitting_out)}
    >
      if me.is_sitting_out { "Play again" } else { "Sit out" }
    </button>
  </div>
}

view ComputerButtons(village: ShownVillage) {
  live absent =
    Computer.all.filter(computer => village.neighbors.all(it => it.computer != computer))

  if not @absent.is_empty() {
    <div class="computers">
      <p class="muted">"Or fill a plot with a computer neighbor."</p>
      for computer in @absent {
        <button
          class="small"
          aria-label="Add {computer.title}"
          on.click={await Server.villages.add_computer(village.id, computer)}
        >
          <Icon name={icons.plus}/>{computer.title}
        </button>
      }
    </div>
  }
}

view InvitationLink(code: Text) {
  var origin = ""
  live link = "{@origin}/join/{code}"

  // The server draws the first screen, and doesn't know the address that it's reached by.
  task find_origin { @origin = window.location.origin }

  fn copy_link() {
    if await Clipboard.write(@link) {
      toasts.show("The link is copied. Send it to your friends.", kind: :success)
    } else {
      toasts.show("Your browser wouldn't copy it. Select the link and copy it yourself.")
    }
  }

  <div class="invitation">
    <label>"Invitation link" <input readonly value={@link}/></label>
    <button on.click={await copy_link()}><Icon name={icons.link}/>"Copy"</button>
  </div>
}

view NewLinkButton(village_id: Text) {
  fn replace_link() {
    if await dialog.confirm(
      "Replace the invitation link?",
      detail: "The old link stops working. Everyone who lives here stays.",
      accept: "Replace",
      is_destructive: true,
    ) {
      await Server.villages.replace_invitation(village_id)
      toasts.show("The village has a new link, and the old one no longer works.", kind: :success)
    }
  }

  <button class="ghost small end" on.click={await replace_link()}>
    <Icon name={icons.refresh_cw}/>"New link"
  </button>
}
