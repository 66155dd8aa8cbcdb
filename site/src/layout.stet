// The frames that go around the screens.
import avatar { Avatar }
import icons { Icon }
import router
import widgets/dialog
import widgets/toasts
import ../../src/account
import ../../src/jury
import ../../src/steward
import ./sign_in { SignInAgain }

// Goes around every screen.
pub view Layout(children: view()) {
  <title>"Three Chairs"</title>
  if Server.session_ended { <SignInAgain/> }

  // An invisible screen keeps its typing and its scroll position.
  <div class.signed-out={Server.session_ended}>children()</div>
  <dialog.ConfirmDialog/>
  <toasts.ToastList/>

  // The last title wins, and the screen's may be private.
  if Server.session_ended { <title>"Sign in again"</title> }
}

// Goes around the screens that a visitor can reach.
pub view VisitorLayout(children: view()) in Layout { <main class="flow narrow">children()</main> }

// Goes around the screens that need an account.
pub view MemberLayout(children: view()) in Layout {
  live me = await Server.account.me()
  live duty = await Server.jury.my_duty()
  live votes_needed = @duty.count(summons => summons.needs_vote)

  task live { await Server.follow_changes() }

  <div class="shell">
    <header>
      <a class="brand" href="/"><Icon name={icons.armchair}/>"Three Chairs"</a>
      <nav>
        <a href="/" aria-current={current_if(["", "threads", "new"])}>
          <Icon name={icons.messages_square}/>
          "Threads"
        </a>
        <a href="/jury" aria-current={current_if(["jury"])}>
          <Icon name={icons.armchair}/>
          "Jury duty"
          <Count count={@votes_needed}/>
        </a>
        <a href="/outcomes" aria-current={current_if(["outcomes"])}>
          <Icon name={icons.scroll_text}/>
          "Outcomes"
        </a>
        if @me.role is not :member { <StewardLinks/> }
      </nav>
      <div class="row">
        <a class="own-account" href="/account" aria-label="Your account">
          <Avatar name={@me.name}/>
          <span class="wide-only">{@me.name}</span>
        </a>
        <button class="ghost small" on.click={Server.sign_out("/")}>"Sign out"</button>
      </div>
    </header>
    <main class="flow">
      if @me.is_away and @me.is_on_roster { <AwayNotice/> }
      children()
    </main>
  </div>
}

view StewardLinks() {
  live desk = Server.steward.desk()

  <a href="/steward" aria-current={current_if(["steward"])}>
    <Icon name={icons.concierge_bell}/>
    "Desk"
    <Count count={@desk?.late_jurors else 0}/>
  </a>
  <a href="/people" aria-current={current_if(["people"])}><Icon name={icons.users}/>"People"</a>
}

// How many things are waiting behind a link.
view Count(count: Int) {
  if count > 0 { <span class="count">"{count}"</span> }
}

view AwayNotice() {
  <p class="notice">
    <Icon name={icons.moon}/>
    <span>"You're marked as away, so you won't be called to a jury."</span>
    <button on.click={await Server.jury.set_away(false)}>"I'm back"</button>
  </p>
}

// Gives a link's `aria-current`, which is set while the address begins with one of `sections`.
fn current_if(sections: [Str]) -> Literal? {
  if sections.has(router.segments().first() else "") { "page" } else { none }
}

// An input and its label. If what's typed is refused, Stet puts the reason after the label, inside
// the div.
pub view Field(label: Str, ...input) {<div><label>{label} <input .../></label></div>}
