// What a member sees and does as a juror.
import server/backend { Tx, User }
import ../share/terms { Verdict }
import ./state { Complaint, State, Summons, TurnGroup, VisiblePost }

export query my_duty(user: User, db: State) -> List<Summons> { db.summonses(user) }

export query rotation(user: User, db: State) -> List<TurnGroup> { db.rotation(user) }

export mutation set_away(edit db: State, edit tx: Tx, is_away: Bool) {
  db.set_away(edit tx, is_away)
}

pub data Room { summons: Summons, complaints: List<Complaint>, posts: List<VisiblePost> }

export query room(user: User, db: State, post_id: Text) -> Room {
  summons = db.summons(user, post_id)
  posts = db.visible_posts(user, summons.thread_id)
  Room { summons, complaints: db.complaints(user, post_id), posts }
}

// A flagged post can't change, so this needs no record of what the juror saw.
export mutation vote(edit db: State, edit tx: Tx, post_id: Text, verdict: Verdict) {
  db.vote(edit tx, post_id, verdict)
}

export mutation step_aside(edit db: State, edit tx: Tx, post_id: Text) {
  db.step_aside(edit tx, post_id)
}
