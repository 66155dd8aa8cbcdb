// What a member sees and does as a juror.
import calls
import server/backend { Tx, User }
import ../share/paging { posts_per_page }
import ../share/terms { Verdict }
import ./rows { Answer, Title }
import ./state { Complaint, DutyFigures, State, Summons, Venue, VisiblePost }

export query my_duty(user: User, db: State) -> List<Summons> { db.summonses(user) }

// This keeps its old name, which is part of its address.
export query rotation(user: User, db: State) -> DutyFigures { db.duty_figures(user) }

export mutation set_away(edit db: State, edit tx: Tx, is_away: Bool) {
  db.set_away(edit tx, is_away)
}

// `posts` has the thread's first post, and a page of those around the flagged one.
pub data Room {
  summons: Summons,
  complaints: List<Complaint>,
  answer: Answer?,
  posts: List<VisiblePost>,
  post_count: Int,
  withdrawn_title: Title?,
}

// `also` is the number of one more post to send, since a juror can't read a withdrawn one
// elsewhere.
export query room(user: User, db: State, post_id: Text, also: Int = 1) -> Room {
  summons = db.summons(user, post_id)
  post_count = db.post_count(summons.thread_id)
  if not 1 <= also <= post_count { fail calls.not_found("There's no such post.") }
  here = Venue.jury_room(post_id)
  first_nearby = max(2, db.visible_post(user, here, post_id).number - posts_per_page / 2)
  var posts = db.visible_posts(user, here, summons.thread_id, first_nearby)
  for number in [1, also] {
    if posts.any(post => post.number == number) { continue }
    posts.push(db.visible_post_at(user, here, summons.thread_id, number))
  }

  posts.sort_by(post => post.number)
  Room {
    summons,
    complaints: db.complaints(user, post_id),
    answer: db.answer_for_juror(user, post_id),
    posts,
    post_count,
    withdrawn_title: db.withdrawn_title(user, post_id),
  }
}

// A flagged post can't change, so this needs no record of what the juror saw.
export mutation vote(edit db: State, edit tx: Tx, post_id: Text, verdict: Verdict) {
  db.vote(edit tx, post_id, verdict)
}

export mutation step_aside(edit db: State, edit tx: Tx, post_id: Text) {
  db.step_aside(edit tx, post_id)
}
