// What the screens share.
import avatar { Avatar }
import icons { Icon }
import router
import widgets/dialog
import widgets/toasts
import widgets/tooltips
import ../../src/account
import ../../src/board
import ./sign_in { SignInAgain }

// Goes around every screen.
pub view Layout(children: view()) {
  <title>"Whose Move Is It"</title>
  if Server.session_ended { <SignInAgain/> }

  // An invisible screen keeps its typing and its scroll position.
  <div class.signed-out={Server.session_ended}>children()</div>

  // The last title wins, and the screen's may be private.
  if Server.session_ended { <title>"Sign in again"</title> }
}

// Goes around the screens that need no account.
pub view Porch(children: view()) in Layout {
  <main class="flow narrow porch"><Brand/> children()</main>
}

// Goes around the screens that need one.
pub view Shell(children: view()) in Layout {
  live name = await Server.account.my_name()
  live is_staff = await Server.account.is_staff()
  live holding = await Server.board.holding_count()
  live section = Text(router.segments().first() else "")

  task live { await Server.follow_changes() }

  <div class="shell">
    <header>
      <Brand/>
      <nav>
        <a href="/" aria-current={if @section == "" { "page" }}>
          <Icon name={icons.arrow_left_right}/>"My moves"
          if @holding > 0 { <span class="badge primary">"{@holding}"</span> }
        </a>
        <a href="/tasks" aria-current={if @section == "tasks" { "page" }}>
          <Icon name={icons.list}/>"All tasks"
        </a>
        <a href="/days" aria-current={if @section == "days" { "page" }}>
          <Icon name={icons.hourglass}/>"Days"
        </a>
        <a href="/time-off" aria-current={if @section == "time-off" { "page" }}>
          <Icon name={icons.calendar_off}/>"Time off"
        </a>
        if @is_staff {
          <a href="/people" aria-current={if @section == "people" { "page" }}>
            <Icon name={icons.users}/>"People"
          </a>
        }
      </nav>
      <div class="row">
        <a class="account-link" href="/account" aria-label="Your account">
          <Avatar name={@name} class="face color-0"/>
          <span class="wide-only">{@name}</span>
        </a>
        <button
          class="ghost icon"
          aria-label="Sign out"
          data-tip="Sign out"
          on.click={Server.sign_out("/")}
        >
          <Icon name={icons.log_out}/>
        </button>
      </div>
    </header>
    children()
  </div>
  <dialog.ConfirmDialog/>
  <toasts.ToastList/>
  <tooltips.Tooltips/>
}

pub view Brand() {
  <a class="brand" href="/"><Icon name={icons.chess_pawn}/>"Whose Move Is It"</a>
}

// An input and its label. If what's typed is refused, Stet puts the reason after the label, inside
// the div.
pub view Field(label: Str, ...input) {<div><label>{label} <input .../></label></div>}
