// One post, as it's shown in a thread and to a jury.
import avatar { Avatar }
import widgets/relative_time { RelativeTime }
import ../../src/state { VisiblePost }

// `buttons` goes at the end of the heading, and `children` below it.
pub view PostCard(post: VisiblePost, buttons: view(), children: view(), ...article) {
  <article class="post" id="post-{post.number}" aria-label="Post {post.number}" ...>
    <header>
      <Avatar name={post.author}/>
      <div>
        <b>{post.author}</b>
        <small class="muted">
          "#{post.number} · "
          <RelativeTime at={post.written_at} is_past={true}/>
        </small>
      </div>
      buttons()
    </header>
    children()
  </article>
}

pub view PostBody(post: VisiblePost) {
  <p class="body" dir="auto">{post.body}</p>
}
