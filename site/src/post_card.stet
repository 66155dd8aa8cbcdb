// One post, as it's shown in a thread and to a jury.
import avatar { Avatar }
import icons { Icon }
import widgets/relative_time { RelativeTime }
import ../../src/state { VisiblePost }
import ./member_name { MemberName }
import ./quoted_post { QuotedPost }
import ./times { deadline }

// `buttons` goes at the end of the heading, and `children` below it.
pub view PostCard(post: VisiblePost, buttons: view(), children: view(), ...article) {
  <article class="post" id="post-{post.number}" aria-label="Post {post.number}" ...>
    <header>
      <Avatar name={post.author}/>
      <div class="byline">
        <b><MemberName name={post.author}/></b>
        <small class="muted">
          "#{post.number} · "
          <RelativeTime at={post.written_at} is_past={true}/>
          if post.is_edited { " · edited" }
        </small>
      </div>
      <div class="buttons">buttons()</div>
    </header>
    if post.quote is some(quote) { <QuotedPost quote={quote}/> }
    children()
  </article>
}

pub view PostBody(post: VisiblePost) {
  if post.body is some(body) {
    <p class="body" dir="auto">{body}</p>
  }
  if post.is_withdrawn {
    <p class="review withdrawn">
      <Icon name={icons.undo_2}/>
      <span>"Withdrawn by its author"</span>
    </p>
    if post.is_mine {
      <small class="muted">
        "Only you, and jurors on an open case in this thread, can read it."
      </small>
    }
  }
  match post.review {
    :unmarked => {}
    :with_jury => <p class="review waiting">
      <Icon name={icons.scale}/>
      "You flagged this post. It stays up while a jury decides."
    </p>
    :accused(reason, waits_until) => <p class="review waiting">
      <Icon name={icons.scale}/>
      "Your post was flagged as “{reason.label}”. It stays up while a jury decides. "
      if waits_until is some(end) {
        "The jury will wait for your answer until {deadline(end)}."
      } else {
        "The jury can vote at any time."
      }
    </p>
    :settled(:keep, _) => <p class="review"><Icon name={icons.check}/>"A jury kept this post."</p>
    :settled(:hide, reason) => <p class="review hidden-post">
      <Icon name={icons.eye_off}/>
      "A jury hid this post. It was flagged as “{reason.label}”."
      if post.is_mine { " Only you can read it." }
    </p>
  }
}
