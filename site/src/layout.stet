// What the screens share.
import avatar { Avatar }
import browser
import drafts
import icons { Icon }
import router
import widgets/dialog
import widgets/menus
import widgets/toasts
import ../../src/account
import ../../src/books
import ../../src/family
import ../../src/memoirs
import ./second_press { ignore_second_presses }
import ./sign_in { SignInAgain }
import ./unfinished { ask_before_discard }

// Goes around every screen.
pub view Layout(children: view()) {
  <title>"One Memory Each Week"</title>
  if Server.session_ended { <SignInAgain/> }

  // An invisible screen keeps its typing and its scroll position.
  <div
    class.signed-out={Server.session_ended}
    on.mount={
      ask_before_discard(element)
      ignore_second_presses()
    }
  >
    children()
  </div>
  <dialog.ConfirmDialog/>
  <toasts.ToastList/>

  // The last title wins, and the screen's may be private.
  if Server.session_ended { <title>"Sign in again"</title> }
}

// Goes around the screens that need no account.
pub view Doorstep(children: view()) in Layout { <main class="flow narrow">children()</main> }

// Goes around the screens that need one.
pub view Shell(children: view()) in Layout {
  live name = await Server.account.my_name()
  live has_memoir = await Server.memoirs.is_started()
  live asking_count = await Server.family.asking_count()
  live shelf = await Server.books.shelf()

  task live { await Server.follow_changes() }

  <div class="shell">
    <header>
      <a class="brand" href="/"><Icon name={icons.feather}/>"One Memory Each Week"</a>
      if @has_memoir {
        <Sections asking_count={@asking_count} has_shelf={not @shelf.books.is_empty()}/>
      }
      <AccountMenu name={@name}/>
    </header>
    <main class="flow">
      children()
      <drafts.UnsavedDrafts/>
    </main>
  </div>
}

// Someone who has no memoir needs no menu, since their first screen is their bookshelf.
view Sections(asking_count: Int, has_shelf: Bool) {
  <nav>
    <NavLink href="/" section=""><Icon name={icons.sun}/>"This week"</NavLink>
    <NavLink href="/book" section="book"><Icon name={icons.book_open}/>"Your book"</NavLink>
    <NavLink href="/family" section="family">
      <Icon name={icons.users}/>
      "Family"
      if asking_count > 0 {
        <span class="badge primary" aria-label="{asking_count} asking to join">{asking_count}</span>
      }
    </NavLink>
    <NavLink href="/subjects" section="subjects"><Icon name={icons.tags}/>"Subjects"</NavLink>
    if has_shelf {
      <NavLink href="/books" section="books"><Icon name={icons.library}/>"Bookshelf"</NavLink>
    }
  </nav>
}

view NavLink(section: Str, children: view(), ...a) {
  live is_current = (router.segments().first() else "") == section

  <a aria-current={if @is_current { "page" }} ...>
    children()
  </a>
}

view AccountMenu(name: Str) {
  <div class="row">
    <menus.Menu class="ghost" aria-label="Your account">
      view label() {
        <Avatar name={name}/>
        <span class="wide-only own-name">{name}</span>
      }
      <menus.MenuLink href="/account">"Settings"</menus.MenuLink>
      <menus.MenuItem on.click={Server.sign_out("/")}>"Sign out"</menus.MenuItem>
    </menus.Menu>
  </div>
}

// An input and its label. If what's typed is refused, Stet puts the reason after the label, inside
// the div.
pub view Field(label: Str, ...input) {<div><label>{label} <input .../></label></div>}
