// Joining, signing in, and a user's own account.
import calls
import server/backend { Password, Session, User }
import ./access
import ./account_mail
import ./roles
import ./roles { Role }
import ./state { database, State }

pub type UserName = state.UserName

pub fn name_of(db: State, user_id: Str) -> Text { db.names.get(user_id) else "" }

pub data Employer { id: Text, name: Text }

// `employer` is none for an officer.
pub data Me { name: Text, role: Role, employer: Employer?, lines_to_answer: Int }

export query me(user: User, db: State) -> Me {
  viewer = access.viewer(db, user)
  employer =
    viewer.contractor_id.map(id => Employer { id, name: access.contractor_name(db, viewer, id) })
  Me {
    name: name_of(db, user.id),
    role: roles.with_rank(user.role),
    employer,
    lines_to_answer: access.lines_to_answer(db, viewer),
  }
}

// The page calls this twice: the first call mails a code, and the second brings it. Without that, a
// stranger could take someone's address, and be let in by an officer who goes by it.
export mutation join(
  edit session: Session,
  name: UserName,
  email: Text,
  password: Password,
  code: Text?,
) by anyone {
  safe to repeat

  account_mail.check_can_send()
  backend.sign_up_with_code(edit session, email, password, code, database, (draft, user) => {
    draft.state.names.insert(user.id, name)
  })
}

export mutation sign_in(edit session: Session, email: Text, password: Password) by anyone {
  safe to repeat

  backend.sign_in(edit session, email, password, database)
}

export mutation change_password(
  edit session: Session,
  user: User,
  old_password: Password,
  new_password: Password,
) {
  backend.change_password(edit session, user, old_password, new_password, database, (_, _) => {})
}
