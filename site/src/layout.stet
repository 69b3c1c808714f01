// The frame around the screens, and the small parts that they share.
import avatar { Avatar }
import drafts
import form_state
import icons { Icon }
import router
import widgets/dialog
import widgets/menus
import widgets/toasts
import ../../src/account { Profile }
import ./sign_in { SignInAgain }

// Goes around everything, including the sign-in form.
pub view Layout(children: view()) {
  <title>"Consent Ledger"</title>
  if Server.session_ended { <SignInAgain/> }

  // An invisible screen keeps its typing and its scroll position.
  <div class.signed-out={Server.session_ended}>children()</div>
  <dialog.ConfirmDialog/>
  <toasts.ToastList/>

  // The last title wins, and the screen's may be private.
  if Server.session_ended { <title>"Sign in again"</title> }
}

pub view Shell(children: view()) in Layout {
  live profile = await Server.account.profile()

  <div class="shell">
    <header>
      <a class="brand" href="/"><Icon name={icons.stamp}/>"Consent Ledger"</a>
      <nav>
        if @profile?.is_editor == false {
          <NavLink to="/"><Icon name={icons.inbox}/>"Questions"</NavLink>
          <NavLink to="/choices"><Icon name={icons.list_checks}/>"Choices"</NavLink>
          <NavLink to="/receipts"><Icon name={icons.receipt_text}/>"Receipts"</NavLink>
          <NavLink to="/record"><Icon name={icons.history}/>"Record"</NavLink>
        }
        if @profile?.is_editor == true {
          <NavLink to="/coverage"><Icon name={icons.shield_check}/>"Coverage"</NavLink>
          <NavLink to="/draft"><Icon name={icons.pen_line}/>"Draft"</NavLink>
          <NavLink to="/ledger"><Icon name={icons.receipt_text}/>"Ledger"</NavLink>
          <NavLink to="/people"><Icon name={icons.users}/>"People"</NavLink>
        }
        <NavLink to="/notice"><Icon name={icons.scroll_text}/>"Notice"</NavLink>
      </nav>
      if @profile is some(profile) {
        <AccountMenu profile={profile}/>
      } else if router.segments().first() == "notice" {
        <a class="button" href="/">"Sign in"</a>
      }
    </header>
    <main class="flow">
      children()
      <drafts.UnsavedDrafts/>
    </main>
  </div>
}

// Editors' screens follow what others do. Customers' don't, so that a purpose isn't reworded
// while they're reading it.
pub view EditorShell(children: view()) in Shell {
  task live { await Server.follow_changes() }

  children()
}

view NavLink(to: Href, children: view()) {
  live is_current = "/{router.segments().first() else ""}" == "{to}"

  <a href={to} aria-current={if @is_current { "page" }}>
    children()
  </a>
}

view AccountMenu(profile: Profile) {
  <menus.Menu class="ghost" aria-label="Account menu for {profile.name}">
    view label() {
      <Avatar name={profile.name}/>
      <span class="wide-only own-name">{profile.name}</span>
    }
    if profile.is_editor {
      <menus.MenuLink href="/choices">"Your own choices"</menus.MenuLink>
      <menus.MenuLink href="/receipts">"Your own receipts"</menus.MenuLink>
      <menus.MenuLink href="/record">"Your own record"</menus.MenuLink>
    }
    <menus.MenuLink href="/account">"Your account"</menus.MenuLink>
    <menus.MenuItem on.click={Server.sign_out("/")}>"Sign out"</menus.MenuItem>
  </menus.Menu>
}

// An input and its label. If what's typed is refused, Stet puts the reason after the label, inside
// the div.
pub view Field(label: Str, ...input) {<div><label>{label} <input .../></label></div>}

// A dialog that asks before Escape or a click beside it discards what's been entered in its form.
pub view CarefulDialog(label: Str, form_id: Str? = none, on.close, children: view()) {
  action dismiss() {
    skip if running

    has_changes = form_id is some(id) and form_state.is_dirty(id)
    if not has_changes
        or await dialog.confirm(
          "Discard your changes?",
          accept: "Discard",
          decline: "Keep editing",
          is_destructive: true,
        ) {
      await on.close()
    }
  }

  <dialog.Dialog aria-label={label} on.close={dismiss()}>children()</dialog.Dialog>
}
