// What goes around the screens.
import avatar { Avatar }
import icons { Icon }
import router
import widgets/dialog
import widgets/toasts
import widgets/tooltips
import ../../src/account
import ../../src/chasing
import ./sign_in { SignInAgain }

// Goes around every screen, including the sign-in form.
pub view Layout(children: view()) {
  <title>"Is the Dredger Still There"</title>
  if Server.session_ended { <SignInAgain/> }

  // An invisible screen keeps its typing and its scroll position.
  <div class.signed-out={Server.session_ended}>children()</div>
  <dialog.ConfirmDialog/>
  <toasts.ToastList/>
  <tooltips.Tooltips/>

  // The last title wins, and the screen's may be private.
  if Server.session_ended { <title>"Sign in again"</title> }
}

// Goes around the screens that need no account.
pub view Doorway(children: view()) in Layout { <main class="flow narrow">children()</main> }

// Goes around the book itself.
pub view Shell(children: view()) in Layout {
  live me = await Server.account.me()
  live totals = await Server.chasing.totals()

  task live { await Server.follow_changes() }

  // Nothing is saved at midnight, so following changes wouldn't bring the new day's checks.
  task follow_the_date {
    loop {
      await sleep(5m)
      Server.refresh()
    }
  }

  <div class="shell side">
    <header class="dark">
      <a class="brand" href="/"><Icon name={icons.anchor}/>"Is the Dredger Still There"</a>
      <nav>
        <Section path="">
          <Icon name={icons.phone_call}/>"To chase" <Count number={@totals.due}/>
        </Section>
        <Section path="withdrawals">
          <Icon name={icons.stamp}/>"To withdraw" <Count number={@totals.notices_ready}/>
        </Section>
        <Section path="notices"><Icon name={icons.scroll_text}/>"Notices"</Section>
        <Section path="contacts"><Icon name={icons.book_user}/>"Contacts"</Section>
        if @me.may_manage_people {
          <Section path="people"><Icon name={icons.users}/>"People"</Section>
        }
      </nav>
      <div class="row me">
        <a href="/account" aria-label="Your account">
          <Avatar name={@me.name}/>
          <span class="wide-only">{@me.name} <small>{@me.role.name}</small></span>
        </a>
        <button
          class="ghost icon"
          aria-label="Sign out"
          data-tip="Sign out"
          on.click={Server.sign_out("/")}
        >
          <Icon name={icons.log_out}/>
        </button>
      </div>
    </header>
    <main class="flow">children()</main>
  </div>
}

// A link in the nav, which is current for every screen under its path.
view Section(path: Str, children: view()) {
  live is_current = (router.segments().first() else "") == path
  live address: Href = if path.is_empty() { "/" } else { "/{path}" }

  <a href={@address} aria-current={if @is_current { "page" }}>
    children()
  </a>
}

view Count(number: Int) {
  if number > 0 { <span class="count">"{number}"</span> }
}
