// The first screen, which lists the threads.
import ../../src/threads
import ./layout { MemberLayout }

view ThreadsScreen() at "/" in MemberLayout {
  live listed = await Server.threads.list()

  <h1>"Threads"</h1>
  <ul class="list">
    for thread in @listed { <li>{thread.title}</li> }
  </ul>
}
