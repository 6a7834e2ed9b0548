// What the screens share.
import avatar { Avatar }
import form_state
import icons { Icon }
import router
import widgets/dialog
import widgets/toasts
import widgets/tooltips
import ../../src/account
import ./sign_in { SignInAgain }

// Goes around every screen, including the sign-in form.
pub view Layout(children: view()) {
  <title>"The Gap Beneath the Calculus"</title>
  if Server.session_ended { <SignInAgain/> }

  // An invisible screen keeps its typing and its scroll position.
  <div class.signed-out={Server.session_ended}>children()</div>

  // The last title wins, and the screen's may be private.
  if Server.session_ended { <title>"Sign in again"</title> }
}

// Goes around the screens that a visitor may see.
pub view Plain(children: view()) in Layout { <main class="flow narrow">children()</main> }

// Goes around the screens that need an account.
pub view Shell(children: view()) in Layout {
  live name = await Server.account.my_name()
  live is_lead = await Server.account.is_lead()

  // Keeps the screen up to date with what other people do.
  task live { await Server.follow_changes() }

  <div class="shell">
    <header>
      <a class="brand" href="/"><Icon name={icons.layers}/>"The Gap Beneath"</a>
      <nav>
        <NavLink section="" label="Gaps"><Icon name={icons.waypoints}/></NavLink>
        <NavLink section="plan" label="Plan"><Icon name={icons.calendar_days}/></NavLink>
        <NavLink section="report" label="Report"><Icon name={icons.square_pen}/></NavLink>
        <NavLink section="reports" label="History"><Icon name={icons.history}/></NavLink>
        <NavLink section="skills" label="Skills"><Icon name={icons.network}/></NavLink>
        if @is_lead {
          <NavLink section="people" label="People"><Icon name={icons.users}/></NavLink>
        }
      </nav>
      <div class="row controls">
        <a href="/account" aria-label="Your account"><Avatar name={@name}/></a>
        <button class="ghost" on.click={Server.sign_out("/")}>"Sign out"</button>
      </div>
    </header>
    <main class="flow">children()</main>
  </div>
  <dialog.ConfirmDialog/>
  <toasts.ToastList/>
  <tooltips.Tooltips/>
}

// `section` is the first part of the addresses that this link is current for.
view NavLink(section: Str, label: Str, children: view()) {
  live is_current = (router.segments().first() else "") == section

  // A hole in a link's path can't be empty.
  <a
    href={if section.is_empty() { "/" } else { "/{section}" }}
    aria-current={if @is_current { "page" }}
  >
    children() {label}
  </a>
}

// An input and its label. If what's typed is refused, Stet puts the reason after the label, inside
// the div.
pub view Field(label: Str, ...input) {<div><label>{label} <input .../></label></div>}

// While the form has unsaved changes, a link, Back or a reload asks first. It draws nothing.
pub view AskBeforeLeaving(form_id: Str) {
  task ask {
    run while form_state.is_dirty(form_id)

    await router.ask_before_leaving("Leave without saving?")
  }
}

// Escape or a click outside may be a slip, so this asks before it drops what was written.
pub view FormDialog(title: Str, form_id: Str, on.close, children: view()) {
  action close() {
    skip if running

    if not form_state.is_dirty(form_id)
        or await dialog.confirm(
          "Discard your changes?",
          accept: "Discard",
          decline: "Keep editing",
        ) {
      await on.close()
    }
  }

  <AskBeforeLeaving form_id={form_id}/>
  <dialog.Dialog aria-label={title} on.close={close()}>
    <h2>{title}</h2>
    children()
  </dialog.Dialog>
}
