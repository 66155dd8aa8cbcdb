// Where a juror reads the flagged post in its thread, beside the reasons for the flag and a ballot.
import icons { Icon }
import ../../src/jury
import ../../src/state { Complaint, VisiblePost }
import ./ballot { Ballot }
import ./layout { MemberLayout }
import ./post_card { PostBody, PostCard }

view JuryRoomScreen(post_id: Text) at "/jury/{post_id}" in MemberLayout {
  live room = await Server.jury.room(post_id)

  <title>"Jury duty: {@room.summons.title}"</title>
  <div class="stack">
    <a class="back" href="/jury"><Icon name={icons.arrow_left}/>"Your jury duty"</a>
    <hgroup>
      <h1>"Should this post stay up?"</h1>
      <p>"From the thread “{@room.summons.title}”"</p>
    </hgroup>
  </div>
  <div class="with-aside">
    <Context posts={@room.posts} flagged_id={post_id}/>
    <aside class="stack">
      if not @room.complaints.is_empty() { <Complaints complaints={@room.complaints}/> }
      <Ballot summons={@room.summons}/>
    </aside>
  </div>
}

// A juror starts with the thread's first post, and this many on each side of the flagged one.
const nearby_posts = 2

view Context(posts: List<VisiblePost>, flagged_id: Text) {
  var is_whole_thread = false
  live flagged_number = posts.first_where(post => post.id == flagged_id)?.number else 1
  live shown = posts.filter(post => {
    @is_whole_thread or post.number == 1 or (post.number - @flagged_number).abs() <= nearby_posts
  })

  <div class="stack">
    for i, post in @shown {
      skipped = if i == 0 { 0 } else { post.number - @shown[i - 1].number - 1 }
      <Gap size={skipped} on.open={@is_whole_thread = true}/>
      <PostCard post={post} class.flagged={post.id == flagged_id}>
        view buttons() {
          if post.id == flagged_id {
            <span class="badge warning"><Icon name={icons.flag}/>"Flagged"</span>
          }
        }
        <PostBody post={post}/>
      </PostCard>
    }
    <Gap size={posts.size - (@shown.last()?.number else 0)} on.open={@is_whole_thread = true}/>
  </div>
}

view Gap(size: Int, on.open) {
  if size > 0 {
    <button class="ghost" on.click={on.open()}>
      <Icon name={icons.unfold_vertical}/>
      "Show {size.with_noun("more post", "more posts")}"
    </button>
  }
}

view Complaints(complaints: List<Complaint>) {
  <div class="card stack">
    <h2>"Why it was flagged"</h2>
    for i, complaint in complaints key i {
      <div class="complaint">
        <b>{complaint.reason.label}</b>
        <small class="muted">{complaint.reason.meaning}</small>
        if not complaint.note.is_blank() { <blockquote dir="auto">{complaint.note}</blockquote> }
      </div>
    }
  </div>
}
