// The firms that do the work. Officers keep the list, and a firm stays on it for good, since its
// lines and its credit do.
import calls { Edit }
import fields
import server/backend { Staff, Tx, User }
import ../share/looks
import ./access
import ./reports
import ./reports { Counts }
import ./state { Contractor, State }

pub type ContractorName = state.ContractorName

pub data ContractorRow { key id: Text, name: ContractorName, people: Int, counts: Counts }

pub ContractorRow is fields.Fields

pub data Choice { key id: Text, name: Text }

export query choices(_: Staff, db: State) -> List<Choice> {
  db.contractors.all_by(it => it.name).map(row => Choice { id: row.key(), name: row.value().name })
}

export query list(staff: Staff, db: State) -> List<ContractorRow> {
  claim if succeeds {
    every row in result { row.counts.has_credits_of(db, row.id) }
  }

  // Contractors are paid by this list, so none may be missing from it.
  claim if succeeds {
    every id: Text {
      if db.contractors.row(id) is some(contractor) {
        any row in result { row.id == id and row.name == contractor.name }
      }
    }
  }

  viewer = access.viewer(db, User.of_staff(staff))
  employers = db.crews.all().values()
  db.contractors.all_by(it => it.name).to_list().map(((id, contractor)) => ContractorRow {
    id,
    name: contractor.name,
    people: employers.count(employer => employer == id),
    counts: reports.count(access.lines_of(db, viewer, id)),
  })
}

export mutation add(_: Staff, edit db: State, edit tx: Tx, name: ContractorName) -> Text {
  id = tx.new_id()
  save(edit db, id, name)
  id
}

export mutation rename(
  _: Staff,
  edit db: State,
  id: Text,
  name: Edit<ContractorName>,
) -> ContractorName {
  saved = db.contractors.get(id) else fail calls.not_found("There's no such contractor.")
  new_name = name.over(saved.name)
  save(edit db, id, new_name)
  new_name
}

// This is stricter than the table's unique index, so that two saved names which only look alike
// don't keep the server from starting.
fn save(edit db: State, id: Str, name: ContractorName) {
  for (other_id, other) in db.contractors.all().to_list() {
    if other_id != id and looks.name_key(other.name) == looks.name_key(name) {
      fail calls.invalid("{other.name} is already a contractor.")
    }
  }

  db.contractors.put(id, Contractor { name })
}
