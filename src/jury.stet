// What a member sees and does as a juror.
import server/backend { Tx, User }
import ../share/terms { Verdict }
import ./state { State, Summons }

export query my_duty(user: User, db: State) -> List<Summons> { db.summonses(user) }

// A flagged post can't change, so this needs no record of what the juror saw.
export mutation vote(edit db: State, edit tx: Tx, post_id: Text, verdict: Verdict) {
  db.vote(tx, post_id, verdict)
}

export mutation step_aside(edit db: State, edit tx: Tx, post_id: Text) {
  db.step_aside(edit tx, post_id)
}
