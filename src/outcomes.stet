// The log of outcomes, and the membership record.
import server/backend { User }
import ./state { LogEntry, OwnCase, RecordPage, State }

export query log(_: User, db: State) -> List<LogEntry> { db.log() }

export query mine(user: User, db: State) -> List<OwnCase> { db.own_cases(user) }

export query membership(_: User, db: State, page: Int = 1) -> RecordPage { db.record_page(page) }
