// The form in which an author corrects their post.
import editing { Draft }
import ../../src/posts
import ../../src/rows { Body }

pub view PostEditor(post_id: Text, body: Body, on.close) {
  var draft = Draft.of(body)

  <form
    edits={edit @draft}
    key={post_id}
    on.submit={
      await Server.posts.revise(post_id, form)
      on.close()
    }
  >
    <div><textarea aria-label="Your post" value={edit @draft} required autofocus></textarea></div>
    <footer>
      <button type="button" on.click={on.close()}>"Cancel"</button>
      <button class="primary">"Save"</button>
    </footer>
  </form>
}
