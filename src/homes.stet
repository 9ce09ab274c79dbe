// The program's list of addresses, which officers keep.
import calls
import fields
import unicode
import extra/data_table { Query, ServerPage }
import server/backend { Staff, Tx, User }
import ./access
import ./address
import ./state { State }

pub type Address = address.Address
pub type Neighborhood = address.Neighborhood

pub data Place { address: Address, neighborhood: Neighborhood }

pub data HomeRow { key id: Text, address: Text, neighborhood: Text }

pub HomeRow is fields.Fields

export query list(user: User, db: State, query: Query) -> ServerPage<HomeRow> {
  var rows = access.homes(db, access.viewer(db, user))
    .filter(((_, home)) => address.matches(home.address, query.search))
    .map(((id, home)) => HomeRow { id, address: home.address, neighborhood: home.neighborhood })
  rows.sort_by(row => address.walking_order(row.address))
  order = query.order("address")
  if order.field == "neighborhood" { rows.sort_by(row => unicode.name_key(row.neighborhood)) }
  if order.is_descending { rows.reverse() }
  query.page_of(rows)
}

pub data Suggestion { id: Text, address: Text }

// Gives the first few addresses that match what's being typed, with the closest first.
export query suggest(user: User, db: State, typed: Text) -> List<Suggestion> {
  typed_key = address.key(typed)
  var found = access.homes(db, access.viewer(db, user))
    .filter(((_, home)) => address.matches(home.address, typed))
    .map(((id, home)) => Suggestion { id, address: home.address })
  found.sort_by(
    it => (not address.key(it.address).starts_with(typed_key), address.walking_order(it.address))
  )
  found.truncate(min(found.size, 8))
  found
}

export mutation add(_: Staff, edit db: State, edit tx: Tx, place: Place) -> Text {
  if db.homes.find(it => it.address, address.key(place.address)) is some((_, listed)) {
    fail calls.invalid("That's already on the list, as {listed.address}.", field: "address")
  }

  id = tx.new_id()
  db.homes.insert(id, state.Home { address: place.address, neighborhood: place.neighborhood })
  id
}
