// The link that lets a friend in, and the host's button to replace it.
import browser
import icons { Icon }
import widgets/dialog
import widgets/toasts
import ../../../src/villages

pub view InvitationLink(code: Text) {
  var origin = ""
  live link = "{@origin}/join/{code}"

  // The server draws the first screen, and doesn't know the address that it's reached by.
  task find_origin { @origin = window.location.origin }

  fn copy_link() {
    if await Clipboard.write(@link) {
      toasts.show("The link is copied. Send it to your friends.", kind: :success)
    } else {
      toasts.show("Your browser wouldn't copy it. Select the link and copy it yourself.")
    }
  }

  <div class="invitation">
    <label>"Invitation link" <input readonly value={@link}/></label>
    <button on.click={await copy_link()}><Icon name={icons.link}/>"Copy"</button>
  </div>
}

pub view NewLinkButton(village_id: Text) {
  fn replace_link() {
    if await dialog.confirm(
      "Replace the invitation link?",
      detail: "The old link stops working. Everyone who lives here stays.",
      accept: "Replace",
      is_destructive: true,
    ) {
      await Server.villages.replace_invitation(village_id)
      toasts.show("The village has a new link, and the old one no longer works.", kind: :success)
    }
  }

  <button class="ghost small end" on.click={await replace_link()}>
    <Icon name={icons.refresh_cw}/>"New link"
  </button>
}
