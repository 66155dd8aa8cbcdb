// The log of outcomes.
import server/backend { User }
import ./state { LogEntry, OwnCase, State }

export query log(_: User, db: State) -> List<LogEntry> { db.log() }

export query mine(user: User, db: State) -> List<OwnCase> { db.own_cases(user) }
