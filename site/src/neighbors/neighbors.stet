// The card of who lives in a village, with a row for each that lets them leave or be removed.
import avatar { Avatar }
import icons { Icon }
import router
import widgets/dialog
import ../../../share/bidi { isolate }
import ../../../share/game { max_players }
import ../../../src/shown_village { Neighbor, ShownVillage }
import ../../../src/villages
import ./computer_buttons { ComputerButtons }
import ./invitation_link { InvitationLink, NewLinkButton }
import ./removal_dialog { RemovalDialog }
import ./sit_out_choice { SitOutChoice }

// `may_miss_next` is for a viewer whom a tied match's play-off would leave out.
pub view Neighbors(village: ShownVillage, may_miss_next: Bool = false) {
  var unwanted: Neighbor? = none

  <section class="card stack" aria-label="Neighbors">
    <div class="row">
      <h2>"Neighbors " <small class="muted">"{village.neighbors.size} of {max_players}"</small></h2>

      // A full village shows no link, but its old one would work again once someone left.
      if village.is_hosted_by_me { <NewLinkButton village_id={village.id}/> }
    </div>
    <ul class="neighbors">
      for neighbor in village.neighbors {
        <NeighborRow village={village} neighbor={neighbor} on.ask_to_remove={@unwanted = neighbor}/>
      }
    </ul>
    if village.neighbors.first_where(it => it.is_me) is some(me) {
      <SitOutChoice village_id={village.id} me={me} may_miss_next={may_miss_next}/>
    }
    if village.neighbors.size < max_players {
      <InvitationLink code={village.invitation}/>
      if village.is_hosted_by_me { <ComputerButtons village={village}/> }
    }
  </section>
  if @unwanted is some(person) {
    <RemovalDialog village_id={village.id} person={person} on.close={@unwanted = none}/>
  }
}

view NeighborRow(village: ShownVillage, neighbor: Neighbor, on.ask_to_remove) {
  fn leave() {
    detail =
      "You'll need an invitation to come back. A village is deleted when its last person leaves."
    if await dialog.confirm(
      "Leave {isolate(village.name)}?",
      detail: detail,
      accept: "Leave",
      is_destructive: true,
    ) {
      await Server.villages.leave(village.id)
      router.replace("/")
    }
  }

  fn remove() {
    if neighbor.computer is none { return on.ask_to_remove() }
    await Server.villages.remove_neighbor(village.id, neighbor.id)
  }

  <li class={if neighbor.seat is some(seat) { "seat-{seat}" } else { "houseless" }}>
    <Avatar name={neighbor.name} class="face"/>
    <div class="who">
      <span class="name" dir="auto">{isolate(neighbor.name)}</span>
      if neighbor.is_host { <span class="badge">"Host"</span> }
      if neighbor.is_sitting_out { <span class="badge warning">"Sitting out"</span> }
      if neighbor.computer is some(computer) {
        <span class="badge"><Icon name={icons.bot}/>{computer.habit}</span>
      }
    </div>
    if neighbor.is_me and not neighbor.plays_running_season {
      <button class="ghost small" aria-label="Leave the village" on.click={await leave()}>
        "Leave"
      </button>
    } else if village.is_hosted_by_me and not neighbor.plays_running_season {
      <button
        class="ghost small"
        aria-label="Remove {isolate(neighbor.name)}"
        on.click={await remove()}
      >
        "Remove"
      </button>
    }
  </li>
}
