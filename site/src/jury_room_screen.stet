// Where a juror reads the flagged post in its thread, beside the reasons for the flag and a ballot.
import icons { Icon }
import ../../share/paging { post_link }
import ../../src/jury { Room }
import ../../src/state { Complaint }
import ./ballot { Ballot }
import ./layout { MemberLayout }
import ./post_card { PostBody, PostCard }

view JuryRoomScreen(post_id: Text, also: Int = 1) at "/jury/{post_id}" in MemberLayout {
  live room = await Server.jury.room(post_id, also)

  <title>"Jury duty: {@room.summons.title}"</title>
  <div class="stack">
    <a class="back" href="/jury"><Icon name={icons.arrow_left}/>"Your jury duty"</a>
    <hgroup>
      <h1>"Should this post stay up?"</h1>
      <p>"From the thread “{@room.summons.title}”"</p>
    </hgroup>
  </div>
  <div class="with-aside">
    <Context room={@room} also={also}/>
    <aside class="stack">
      if not @room.complaints.is_empty() { <Complaints complaints={@room.complaints}/> }
      if @room.answer is some(answer) {
        <div class="card answer">
          <h2>"The author's answer"</h2>
          <blockquote dir="auto">{answer}</blockquote>
        </div>
      }
      <Ballot summons={@room.summons}/>
    </aside>
  </div>
}

// A juror starts with the thread's first post, and this many on each side of the flagged one.
const nearby_posts = 2

view Context(room: Room, also: Int) {
  var is_expanded = false
  live flagged_id = room.summons.post_id
  live flagged_number = room.posts.first_where(post => post.id == @flagged_id)?.number else 1
  live shown = room.posts.filter(post => {
    @is_expanded
      or [1, also].has(post.number)
      or (post.number - @flagged_number).abs() <= nearby_posts
  })

  <div class="stack">
    for i, post in @shown {
      previous = if i == 0 { 0 } else { @shown[i - 1].number }
      <Gap room={room} after={previous} before={post.number} on.open={@is_expanded = true}/>
      <PostCard post={post} class.flagged={post.id == @flagged_id}>
        view buttons() {
          if post.id == @flagged_id {
            <span class="badge warning"><Icon name={icons.flag}/>"Flagged"</span>
          }
        }
        if post.number == 1 and room.withdrawn_title is some(title) {
          <b class="title" dir="auto">{title}</b>
        }
        <PostBody post={post}/>
      </PostCard>
    }
    <Gap
      room={room}
      after={@shown.last()?.number else 0}
      before={room.post_count + 1}
      on.open={@is_expanded = true}
    />
  </div>
}

// Stands for the posts between two numbers. Those that the room wasn't sent are read in the thread.
view Gap(room: Room, after: Int, before: Int, on.open) {
  size = before - after - 1
  in_room = room.posts.count(post => after < post.number < before)

  if in_room > 0 {
    <button class="ghost" on.click={on.open()}>
      <Icon name={icons.unfold_vertical}/>
      "Show {in_room.with_noun("more post", "more posts")}"
    </button>
  } else if size > 0 {
    <a class="button ghost" href={post_link(room.summons.thread_id, after + 1)}>
      "Read {size.with_noun("more post", "more posts")} in the thread"
    </a>
  }
}

view Complaints(complaints: List<Complaint>) {
  <div class="card stack">
    <h2>"Why it was flagged"</h2>
    for i, complaint in complaints key i {
      <div class="complaint">
        <b>{complaint.reason.label}</b>
        <small class="muted">{complaint.reason.meaning}</small>
        if not complaint.note.is_blank() { <blockquote dir="auto">{complaint.note}</blockquote> }
      </div>
    }
  </div>
}
