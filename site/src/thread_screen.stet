// One thread, with a form to reply.
import icons { Icon }
import ../../src/posts
import ./layout { MemberLayout }
import ./post_card { PostBody, PostCard }

view ThreadScreen(id: Text) at "/threads/{id}" in MemberLayout {
  live thread = await Server.posts.in_thread(id)

  <title>{@thread.title}</title>
  <div class="reading stack">
    <a class="back" href="/"><Icon name={icons.arrow_left}/>"All threads"</a>
    <h1>{@thread.title}</h1>
    <div class="stack">
      for post in @thread.posts { <PostCard post={post}><PostBody post={post}/></PostCard> }
    </div>
    <ReplyForm thread_id={id}/>
  </div>
}

view ReplyForm(thread_id: Text) {
  <form
    on.submit={
      _ = await Server.posts.reply(thread_id, form)
      form.reset()
    }
  >
    <div><label>"Your reply" <textarea name="body" required></textarea></label></div>
    <footer><button class="primary">"Post reply"</button></footer>
  </form>
}
