// An author's answer to a flag, or the form in which they write it.
import ../../src/posts
import ../../src/state { VisiblePost }

pub view OwnAnswer(post: VisiblePost) {
  if post.my_answer is some(answer) {
    <div class="answer">
      <small class="muted">"Your answer, which only you and the jury can read"</small>
      <blockquote dir="auto">{answer}</blockquote>
    </div>
  } else if post.review is :accused(_, _) {
    <form on.submit={await Server.posts.answer(post.id, form)}>
      <div>
        <label>
          "Your answer"
          <textarea name="answer" required></textarea>
          <small>"Only the jury reads this. You can answer once, and can't change it."</small>
        </label>
      </div>
      <footer><button class="primary">"Send to the jury"</button></footer>
    </form>
  }
}
