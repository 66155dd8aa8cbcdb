// One page of a thread, with a form to reply.
import icons { Icon }
import router
import extra/data_table/pagination { Pagination }
import widgets/dialog
import ../../share/paging { page_of, post_link }
import ../../src/posts
import ../../src/state { VisiblePost }
import ./flag_dialog { FlagDialog }
import ./layout { MemberLayout }
import ./own_answer { OwnAnswer }
import ./post_card { PostBody, PostCard }
import ./post_editor { PostEditor }
import ./quoted_post { QuotedPost }

view ThreadScreen(id: Text, page: Size = 1) at "/threads/{id}" in MemberLayout {
  var quoted_id: Text? = none
  live thread = await Server.posts.in_thread(id, page)
  live last_unread = @thread.posts.last_where(post => post.is_unread)?.id

  // If this fails, the posts just stay new, which isn't worth interrupting a reader for.
  task keep_place {
    restart on @last_unread

    if @last_unread is some(post_id) {
      await Server.posts.mark_read(post_id) catch _ {}
    }
  }

  fn show_last_post() {
    if page != page_of(@thread.post_count) { router.push(post_link(id, @thread.post_count)) }
  }

  fn choose_quote(post_id: Text) {
    @quoted_id = post_id
    Window.focus("reply")
  }

  <title>{@thread.title}</title>
  <div class="reading stack">
    <a class="back" href="/"><Icon name={icons.arrow_left}/>"All threads"</a>
    <h1>{@thread.title}</h1>
    <div class="stack">
      for post in @thread.posts {
        <ThreadPost post={post} my_case={@thread.my_case} on.quote={choose_quote(post.id)}/>
      }
    </div>
    if page_of(@thread.post_count) > 1 {
      <Pagination
        page={page}
        page_count={page_of(@thread.post_count)}
        on.change={router.push("/threads/{id}?page={value}")}
      />
    }
    if @thread.my_case is some(post_id) {
      <p class="notice">
        <Icon name={icons.armchair}/>
        <span>
          "You're on a jury for this thread, so you can't write here until it has decided."
        </span>
        <a class="button" href="/jury/{post_id}">"Go to the case"</a>
      </p>
    }
    <ReplyForm
      thread_id={id}
      quoted_id={edit @quoted_id}
      is_barred={@thread.my_case is not none}
      on.reply={show_last_post()}
    />
  </div>
}

view ThreadPost(post: VisiblePost, my_case: Text?, on.quote) {
  var is_editing = false
  var is_flagging = false

  // The warning is always given, since it mustn't tell whether another post here has a case.
  fn withdraw() {
    loss = if post.number == 1 { "Its words and the thread's title" } else { "Its words" }
    var detail: Text = "{loss} will be taken down for good. A juror on an open case in this thread, now or later, can still read it in their jury room."
    if post.review is :accused(_, _) { detail.add(" Its own case will end with no verdict.") }
    if await dialog.confirm(
      "Withdraw this post?",
      detail: detail,
      accept: "Withdraw it",
      is_destructive: true,
    ) {
      await Server.posts.withdraw(post.id)
      @is_editing = false
    }
  }

  <PostCard post={post}>
    view buttons() {
      if not post.is_withdrawn and post.review is not :settled(:hide, _) {
        <button class="ghost small" aria-label="Quote post {post.number}" on.click={on.quote()}>
          <Icon name={icons.quote}/>
          <span class="wide-only">"Quote"</span>
        </button>
      }
      if post.may_edit and not @is_editing {
        <button
          class="ghost small"
          aria-label="Edit post {post.number}"
          on.click={@is_editing = true}
        >
          <Icon name={icons.pencil}/>
          <span class="wide-only">"Edit"</span>
        </button>
      }
      if post.may_withdraw {
        <button
          class="ghost small"
          aria-label="Withdraw post {post.number}"
          on.click={await withdraw()}
        >
          <Icon name={icons.undo_2}/>
          "Withdraw"
        </button>
      }
      if post.may_flag {
        <button
          class="ghost small"
          aria-label="Flag post {post.number}"
          on.click={@is_flagging = true}
        >
          <Icon name={icons.flag}/>
          "Flag"
        </button>
      }
    }
    if @is_editing and post.body is some(body) {
      <PostEditor post_id={post.id} body={body} on.close={@is_editing = false}/>
    } else {
      <PostBody post={post}/>
    }
    <OwnAnswer post={post}/>
    if post.is_withdrawn and my_case is some(flagged_id) {
      <p>
        <a href="/jury/{flagged_id}?also={post.number}#post-{post.number}">
          "Read it in your jury room"
        </a>
      </p>
    }
  </PostCard>
  if @is_flagging and post.body is some(body) {
    <FlagDialog post_id={post.id} body={body} on.close={@is_flagging = false}/>
  }
}

// Someone can be called to a jury while they're typing, so the field stays, and only the button is
// turned off.
view ReplyForm(thread_id: Text, edit quoted_id: Text?, is_barred: Bool, on.reply) {
  <form
    on.submit={
      // allow(unchecked-edit): This only adds a post, and the hidden field is the quote that was chosen.
      _ = await Server.posts.reply(thread_id, form)
      form.reset()
      @quoted_id = none
      on.reply()
    }
  >
    if @quoted_id is some(post_id) {
      <ChosenQuote
        key={post_id}
        post_id={post_id}
        on.remove={
          @quoted_id = none
          Window.focus("reply")
        }
      />
    }
    <div><label>"Your reply" <textarea id="reply" name="body" required></textarea></label></div>
    <footer><button class="primary" disabled={is_barred}>"Post reply"</button></footer>
  </form>
}

// This asks the server, since the post may be on another page, or be edited or taken down
// meanwhile.
view ChosenQuote(post_id: Text, on.remove) {
  live quote = Server.posts.quote(post_id)

  <div class="chosen-quote">
    <b>"You're quoting"</b>
    <input type="hidden" name="quoted_id" value={post_id}/>
    if @quote is some(quote) {
      <QuotedPost quote={quote}/>
    } else {
      <p class="muted">"Loading the quote…"</p>
    }
    <button type="button" class="ghost small" aria-label="Remove the quote" on.click={on.remove()}>
      <Icon name={icons.x}/>
      <span class="wide-only">"Remove"</span>
    </button>
  </div>
}
