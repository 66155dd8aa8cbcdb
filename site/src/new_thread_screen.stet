// The form that starts a thread.
import router
import ../../src/threads
import ./layout { Field, MemberLayout }

view NewThreadScreen() at "/new" in MemberLayout {
  <title>"Start a thread"</title>
  <div class="reading stack">
    <h1>"Start a thread"</h1>
    <form
      class="card"
      on.submit={
        id = await Server.threads.start(form)
        router.replace("/threads/{id}")
      }
    >
      <Field label="Title" name="title" required autofocus autocomplete="off"/>
      <div><label>"First post" <textarea name="body" required></textarea></label></div>
      <footer>
        <button type="button" on.click={router.push("/")}>"Cancel"</button>
        <button class="primary">"Post thread"</button>
      </footer>
    </form>
  </div>
}
