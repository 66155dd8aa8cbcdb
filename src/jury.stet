// What a member sees and does as a juror.
import server/backend { User }
import ./state { State, Summons }

export query my_duty(user: User, db: State) -> List<Summons> { db.summonses(user) }
