// Who may see and do what. Queries and mutations get their rows from these functions, and don't
// test the user themselves.
import server/backend { User }
import ./state { Home, State }

pub fn homes(db: State, _user: User) -> List<(Text, Home)> { db.homes.all().to_list() }
