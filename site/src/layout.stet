// What the screens share.
import avatar { Avatar }
import icons { Icon }
import router
import widgets/dialog
import widgets/toasts
import widgets/tooltips
import ../../src/account
import ../../src/board
import ../../src/people
import ./sign_in { SignInAgain }
import ./trolley_reports

// Goes around every screen.
pub view Layout(children: view()) {
  <title>"Did You Mean Boxes"</title>
  if Server.session_ended { <SignInAgain/> }

  // An invisible screen keeps its typing and its scroll position.
  <div class.signed-out={Server.session_ended}>children()</div>

  // The last title wins, and the screen's may be private.
  if Server.session_ended { <title>"Sign in again"</title> }
}

// Goes around the screens that need no account.
pub view Plain(children: view()) in Layout { <main class="flow narrow">children()</main> }

// Goes around the screens of someone who is signed in.
pub view Shell(children: view()) in Layout {
  live me = await Server.account.me()
  live workload = await Server.board.workload()

  task live { await Server.follow_changes() }

  <div class="shell side">
    <header class="dark">
      <a class="brand" href="/"><Icon name={icons.ship}/>"Did You Mean Boxes"</a>
      <nav>
        if @me.department is not none {
          <NavLink href="/" section="">
            <Icon name={icons.clipboard_list}/>
            "Orders"
            if @workload.to_confirm > 0 {
              <span class="badge" data-tip="For you to confirm">{@workload.to_confirm}</span>
            }
          </NavLink>
          <NavLink href="/new" section="new"><Icon name={icons.circle_plus}/>"New order"</NavLink>
        }
        if @me.keeps_store {
          <NavLink href="/picking" section="picking">
            <Icon name={icons.package_check}/>
            "Pick list"
            if @workload.to_pick > 0 {
              <span class="badge" data-tip="To pick">{@workload.to_pick}</span>
            }
          </NavLink>
        }
        if @me.keeps_store or @me.department is not none {
          <NavLink href="/supplies" section="supplies">
            <Icon name={icons.boxes}/>"Supplies"
          </NavLink>
          <NavLink href="/history" section="history"><Icon name={icons.history}/>"History"</NavLink>
        }
        if @me.keeps_store {
          <NavLink href="/people" section="people">
            <Icon name={icons.users}/>"People" <WaitingBadge/>
          </NavLink>
        }
      </nav>
      <div class="row whoami">
        <a href="/account" aria-label="Your account">
          <Avatar name={@me.name}/>
          <span class="wide-only">{@me.name}</span>
        </a>
        <button
          class="ghost icon"
          aria-label="Sign out"
          data-tip="Sign out"
          on.click={Server.sign_out("/")}
        >
          <Icon name={icons.log_out}/>
        </button>
      </div>
    </header>
    <main class="flow" class.under-report={trolley_reports.show.running}>children()</main>
  </div>
  <dialog.ConfirmDialog/>
  <toasts.ToastList/>
  <tooltips.Tooltips/>
}

view WaitingBadge() {
  live waiting = Server.people.waiting_count()

  if @waiting is some(count) and count > 0 {
    <span class="badge" data-tip="Waiting for a department">{count}</span>
  }
}

// `section` is the first segment of the addresses at which this link is the current one.
view NavLink(section: Str, children: view(), ...a) {
  <a aria-current={if (router.segments().first() else "") == section { "page" }} ...>
    children()
  </a>
}

// An input and its label. If what's typed is refused, Stet puts the reason after the label, inside
// the div.
pub view Field(label: Str, ...input) {<div><label>{label} <input .../></label></div>}
