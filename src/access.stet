// Who may see and do what. Queries and mutations get their rows from these functions, and don't
// test the user themselves. What's only for officers takes `Staff`, which the server checks.
import calls
import server/backend { User }
import ./roles { Role }
import ./state { Home, State }

// Someone who has been let in. Only this module can make one, so a query can't skip the check.
// `contractor_id` is none for an officer.
pub check Viewer { pub readonly id: Text, pub readonly contractor_id: Text? }

pub fn viewer(db: State, user: User) -> Viewer {
  claim succeeds == (user.role >= Role.officer.rank() or db.crews.has(user.id))

  if user.role >= Role.officer.rank() { return Viewer { id: user.id, contractor_id: none } }
  contractor_id = db.crews.get(user.id)
    else fail calls.forbidden("A program officer hasn't said yet which contractor you work for.")
      .with_code("waiting")

  Viewer { id: user.id, contractor_id }
}

// ## What everyone in the program shares

pub fn homes(db: State, _viewer: Viewer) -> List<(Text, Home)> { db.homes.all().to_list() }

pub fn contractor_name(db: State, _viewer: Viewer, id: Str) -> Text {
  db.contractors.get(id)?.name else panic("a contractor is never removed")
}
