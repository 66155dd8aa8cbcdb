// The form that sends a post to a jury.
import calls
import widgets/dialog { Dialog }
import widgets/toasts
import ../../share/terms { Reason }
import ../../src/posts
import ../../src/rows { Body }

pub view FlagDialog(post_id: Text, body: Body, on.close) {
  live decision = calls.deciding_on(body)

  <Dialog aria-label="Flag this post" class="flag" on.close={on.close()}>
    <form
      on.submit={
        await Server.posts.flag(post_id, @decision.seen, form)
        toasts.show("Thank you. A jury will read it.", kind: :success)
        await on.close()
      }
    >
      <hgroup>
        <h2>"Flag this post"</h2>
        <p>
          "Three uninvolved members will decide whether to hide it. Its author may be told your reason, but nobody is told who flagged it."
        </p>
      </hgroup>
      <blockquote dir="auto">{body}</blockquote>
      <fieldset>
        <legend>"What's wrong with it?"</legend>
        for reason in Reason.all {
          <label>
            <input
              type="radio"
              name="reason"
              value={reason.name}
              aria-label={reason.label}
              required
            />
            <span><b>{reason.label}</b> <small class="muted">{reason.meaning}</small></span>
          </label>
        }
      </fieldset>
      <div>
        <label>
          "Note for the jury"
          <textarea
            name="note"
            placeholder="Anything that they might miss. Only jurors read this."
          ></textarea>
        </label>
      </div>
      <footer>
        <button type="button" on.click={on.close()}>"Cancel"</button>
        <button class="primary">"Send to a jury"</button>
      </footer>
    </form>
  </Dialog>
}
