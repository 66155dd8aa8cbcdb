// The first screen, which lists the threads.
import ../../src/threads
import ./layout { MemberLayout }

view ThreadsScreen() at "/" in MemberLayout {
  live listed = await Server.threads.list()

  <header><h1>"Threads"</h1><a class="button primary" href="/new">"Start a thread"</a></header>
  <ul class="list">
    for thread in @listed { <li><a href="/threads/{thread.id}">{thread.title}</a></li> }
  </ul>
}
