// What the screens share.
import avatar { Avatar }
import icons { Icon }
import widgets/dialog
import widgets/floating
import widgets/menus
import widgets/toasts
import widgets/tooltips
import ../../src/account
import ./how_to_play { HowToPlay }
import ./sign_in { SignInAgain }

// Goes around every screen.
pub view Layout(children: view()) {
  <title>"Before the Water Rises"</title>
  if Server.session_ended { <SignInAgain/> }

  // An invisible screen keeps its typing and its scroll position.
  <div class.signed-out={Server.session_ended}>children()</div>

  // The last title wins, and the screen's may be private.
  if Server.session_ended { <title>"Sign in again"</title> }
}

// Goes around the forms that a visitor may use.
pub view Porch(children: view()) in Layout {
  <div class="shell">
    <header><Brand/></header>
    <main class="flow narrow">children()</main>
  </div>
}

// Goes around the screens that need an account.
pub view Shell(children: view()) in Layout {
  live name = await Server.account.my_name()

  // Shows what the neighbors do, as they do it.
  task live { await Server.follow_changes() }

  <div class="shell">
    <header>
      <Brand/>
      <div class="row end">
        <RulesButton/>
        <menus.Menu class="plain" aria-label="Account">
          view label() { <Avatar name={@name}/> }
          <menus.MenuLink href="/account">"Your account"</menus.MenuLink>
          <menus.MenuItem on.click={Server.sign_out("/")}>"Sign out"</menus.MenuItem>
        </menus.Menu>
      </div>
    </header>
    children()
  </div>
  <dialog.ConfirmDialog/>
  <toasts.ToastList/>

  // Below a house, a tooltip would cover the ways to spend timber.
  <tooltips.Tooltips placement={floating.Placement { side: :top, align: :center }}/>
}

// Goes around the screens that are mostly a form.
pub view Narrow(children: view()) in Shell { <main class="flow narrow">children()</main> }

view RulesButton() {
  var is_open = false

  <button class="ghost" aria-label="How to play" on.click={@is_open = true}>
    <Icon name={icons.circle_question_mark}/><span class="wide-only">"How to play"</span>
  </button>
  if @is_open {
    <dialog.Dialog aria-label="The rules" on.close={@is_open = false}>
      <div class="stack">
        <HowToPlay/>
        <button on.click={@is_open = false}>"Got it"</button>
      </div>
    </dialog.Dialog>
  }
}

pub view Brand() {
  <a class="brand" href="/"><Icon name={icons.cloud_rain}/>"Before the Water Rises"</a>
}

// An input and its label. If what's typed is refused, Stet puts the reason after the label, inside
// the div.
pub view Field(label: Str, ...input) {<div><label>{label} <input .../></label></div>}
