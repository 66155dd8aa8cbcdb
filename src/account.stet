// Joining, signing in, and a user's own account.
import server/backend { Password, Session, User }
import ./account_mail
import ./roles { Role }
import ./rows
import ./state { database, State }

pub type UserName = rows.UserName

pub data Me { name: Text, role: Role, is_admitted: Bool, is_on_roster: Bool, is_away: Bool }

export query me(user: User, db: State) -> Me {
  profile = db.own_profile(user)
  Me {
    name: profile.name,
    role: roles.with_rank(user.role),
    is_admitted: profile.admission is :granted,
    is_on_roster: profile.is_on_roster,
    is_away: profile.is_away,
  }
}

// The page calls this twice: the first call mails a code, and the second brings it. Without that, a
// stranger could take someone's address, and be admitted by a steward who goes by it. The function
// that's passed last runs in the transaction that adds the user, so a refused name adds nobody.
export mutation join(
  edit session: Session,
  name: UserName,
  email: Text,
  password: Password,
  code: Text?,
) by anyone {
  safe to repeat

  account_mail.check_can_send()
  backend.sign_up_with_code(edit session, email, password, code, database, (draft, user) => {
    draft.state.join(user.id, name)
  })
}

export mutation sign_in(edit session: Session, email: Text, password: Password) by anyone {
  safe to repeat

  backend.sign_in(edit session, email, password, database)
}

export mutation change_password(
  edit session: Session,
  user: User,
  old_password: Password,
  new_password: Password,
) {
  backend.change_password(edit session, user, old_password, new_password, database, (_, _) => {})
}
