// What the screens share.
import avatar { Avatar }
import icons { Icon }
import router
import widgets/dialog
import widgets/toasts
import ../../src/account
import ../../src/partners
import ./block_views { BlockDialog }
import ./sign_in { SignInAgain }

// Goes around every screen.
pub view Layout(children: view()) {
  <title>"Hand-Me-Down Partners"</title>
  if Server.session_ended { <SignInAgain/> }

  // An invisible screen keeps its typing and its scroll position.
  <div class.signed-out={Server.session_ended}>
    children()
    <dialog.ConfirmDialog/>
    <toasts.ToastList/>
  </div>

  // The last title wins, and the screen's may be private.
  if Server.session_ended { <title>"Sign in again"</title> }
}

// Goes around the forms that a visitor can open.
pub view Narrow(children: view()) in Layout { <main class="flow narrow">children()</main> }

// Goes around the screens that need an account.
pub view Shell(children: view()) in Layout {
  live name = await Server.account.my_name()
  live is_coordinator = await Server.account.is_coordinator()
  live requests = await Server.partners.request_count()

  // Shows what other families have done meanwhile.
  task live { await Server.follow_changes() }

  <div class="shell">
    <header>
      <a class="brand" href="/" aria-label="Hand-Me-Down Partners">
        <Icon name={icons.shirt}/><span>"Hand-Me-Down Partners"</span>
      </a>
      <nav aria-label="Main">
        <a href="/" aria-current={current(["", "children", "new-child"])}>
          <Icon name={icons.house}/>"Home"
        </a>
        <a href="/matches" aria-current={current(["matches"])}>
          <Icon name={icons.sparkles}/>"Matches"
        </a>
        <a href="/partners" aria-current={current(["partners"])}>
          <Icon name={icons.heart_handshake}/>
          "Partners"
          if @requests > 0 {
            <span class="badge primary" title="Waiting for your answer">"{@requests}"</span>
          }
        </a>
        <a href="/bundles" aria-current={current(["bundles"])}>
          <Icon name={icons.package}/>"Bundles"
        </a>
        if @is_coordinator {
          <a
            href="/coordinator"
            aria-current={current(["coordinator", "clothes-needed", "sizes", "people"])}
          >
            <Icon name={icons.clipboard_list}/>
            "Coordinate"
          </a>
        }
      </nav>
      <div class="row">
        <a href="/account" aria-label="Your account"><Avatar name={@name}/></a>
        // This waits for unfinished saves itself, and holds even if the tab is closed meanwhile.
        <button
          class="ghost icon"
          aria-label="Sign out"
          title="Sign out"
          on.click={Server.sign_out("/")}
        >
          <Icon name={icons.log_out}/>
        </button>
      </div>
    </header>
    <main class="flow">children()</main>
  </div>
  <BlockDialog/>
}

// Goes around the coordinators' screens.
pub view CoordinatorDesk(children: view()) in Shell {
  <nav class="desk-links" aria-label="Coordinator">
    <a href="/coordinator" aria-current={current(["coordinator"])}>"Children"</a>
    <a href="/clothes-needed" aria-current={current(["clothes-needed"])}>"Clothes needed"</a>
    <a href="/sizes" aria-current={current(["sizes"])}>"Size list"</a>
    <a href="/people" aria-current={current(["people"])}>"People"</a>
  </nav>
  children()
}

// Marks a link as current if the address begins with one of these.
fn current(sections: [Str]) -> Str? {
  section = router.segments().first() else ""
  if sections.has(section) { "page" } else { none }
}

// An input and its label. If what's typed is refused, Stet puts the reason after the label, inside
// the div.
pub view Field(label: Str, ...input) {<div><label>{label} <input .../></label></div>}
