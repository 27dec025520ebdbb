// Asks the host before a person is removed.
import widgets/dialog
import ../../../share/bidi { isolate }
import ../../../src/shown_village { Neighbor }
import ../../../src/villages

// `dialog.confirm` would withdraw its question if the person left meanwhile, and so they'd keep a
// link that works.
pub view RemovalDialog(village_id: Text, person: Neighbor, on.close) {
  <dialog.AlertDialog aria-label="Remove {isolate(person.name)}?" on.close={on.close()}>
    <form
      on.submit={
        await Server.villages.remove_neighbor(village_id, person.id)
        await on.close()
      }
    >
      <h2>"Remove {isolate(person.name)}?"</h2>
      <p class="muted">"The village gets a new invitation link, and the old one stops working."</p>
      <footer>
        <button type="button" autofocus on.click={on.close()}>"Cancel"</button>
        <button class="danger">"Remove"</button>
      </footer>
    </form>
  </dialog.AlertDialog>
}
