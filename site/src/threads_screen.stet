// The first screen, which lists the threads.
import avatar { Avatar }
import icons { Icon }
import router
import widgets/relative_time { RelativeTime }
import ../../share/paging { post_link }
import ../../src/jury
import ../../src/threads { Summary }
import ./calls_to_serve { CallsToServe }
import ./how_it_works { HowItWorks }
import ./layout { MemberLayout }
import ./member_name { MemberName }

view ThreadsScreen(search: Text = "", before: Text = "") at "/" in MemberLayout {
  live page = await Server.threads.list(search, before)
  live duty = await Server.jury.my_duty()

  <header>
    <h1>"Threads"</h1>
    <a class="button primary" href="/new"><Icon name={icons.pen_line}/>"Start a thread"</a>
  </header>
  <div class="with-aside">
    <div class="stack">
      <CallsToServe duty={@duty}/>
      <SearchForm key={search} search={search}/>
      if @page.threads.is_empty() {
        <div class="empty">
          <Icon name={icons.messages_square}/>
          <p>
            if search.is_blank() {
              "Nobody has written anything yet. Start the first thread."
            } else {
              "No thread has those words."
            }
          </p>
        </div>
      }
      <ul class="threads">
        for thread in @page.threads { <ThreadRow thread={thread}/> }
      </ul>
      <div class="row">
        if not before.is_empty() { <a href="/?search={search}">"Newest threads"</a> }
        if @page.next is some(next) {
          <a class="end" href="/?search={search}&before={next}">"Older threads"</a>
        }
      </div>
    </div>
    <aside class="stack">
      <div class="card stack"><h2>"We look after this place together"</h2><HowItWorks/></div>
    </aside>
  </div>
}

view SearchForm(search: Text) {
  fn look_for(words: Text) { router.push("/?search={words}") }

  <form class="search" role="search" on.submit={look_for(form)}>
    <input
      type="search"
      name="words"
      value={search}
      aria-label="Search threads"
      placeholder="Search threads"
    />
    <button>"Search"</button>
    if not search.is_empty() { <a class="button ghost" href="/">"Show all"</a> }
  </form>
}

view ThreadRow(thread: Summary) {
  <li>
    <h2>
      if thread.first_unread is some(number) and number > 1 {
        <a href={post_link(thread.id, number)}>{thread.title}</a>
      } else {
        <a href="/threads/{thread.id}">{thread.title}</a>
      }
    </h2>
    <p class="opening muted" dir="auto">{thread.opening}</p>
    <div class="activity">
      <span class="writers">
        for name in thread.writers { <Avatar name={name} title={name}/> }
      </span>
      <small class="muted">
        "{thread.replies.with_noun("reply", "replies")} · Last post by "
        <MemberName name={thread.last_writer}/>
        " · "
        <RelativeTime at={thread.last_post_at} is_past={true}/>
      </small>
      if thread.unread > 0 { <span class="badge primary">"{thread.unread} new"</span> }
    </div>
  </li>
}
