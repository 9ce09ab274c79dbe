// The program's list of addresses, which officers keep and everyone searches.
import calls { Edit, Seen }
import fields
import unicode
import extra/data_table { Query, ServerPage }
import server/backend { Staff, Tx, User }
import ../share/address
import ../share/looks
import ../share/pipe { Pipe, Standing }
import ./access
import ./access { Viewer }
import ./allowed
import ./filters
import ./line { Entry }
import ./on_record
import ./sorting
import ./state { Home, State }

pub type Address = address.Address
pub type Neighborhood = address.Neighborhood

pub data Place { address: Address, neighborhood: Neighborhood }

pub data HomeRow { key id: Text, address: Text, neighborhood: Text, pipe: Pipe, standing: Standing }

pub HomeRow is fields.Fields

// Gives every home in walking order, with what its accepted lines show.
pub fn rows(db: State, viewer: Viewer) -> List<HomeRow> {
  claim result.map(row => row.id) == access.homes(db, viewer).map(((id, _)) => id)
  claim every row in result {
    row.pipe == on_record.pipe(db, row.id) and row.standing == sorting.standing(row.pipe)
  }

  access.homes(db, viewer).map(((id, home)) => {
    pipe = sorting.pipe_shown_by(access.accepted_work(db, viewer, id))
    HomeRow {
      id,
      address: home.address,
      neighborhood: home.neighborhood,
      pipe,
      standing: sorting.standing(pipe),
    }
  })
}

export query list(user: User, db: State, query: Query) -> ServerPage<HomeRow> {
  var found = rows(db, access.viewer(db, user))
  filters.check_size(query)
  filters.keep_checked(edit found, query.filter_values("standing"), row => row.standing.name)
  filters.keep_checked(edit found, query.filter_values("pipe.street"), row => row.pipe.street.name)
  filters.keep_checked(
    edit found,
    query.filter_values("pipe.private"),
    row => row.pipe.private.name,
  )
  filters.keep_checked(edit found, query.filter_values("neighborhood"), row => row.neighborhood)
  if not query.search.is_blank() {
    found.retain(row => address.matches(row.address, query.search))
  }

  order = query.order("address")
  match order.field {
    "neighborhood" => found.sort_by(row => row.neighborhood[..])
    "standing" => found.sort_by(row => Int(row.standing))
    "pipe.street" => found.sort_by(row => Int(row.pipe.street))
    "pipe.private" => found.sort_by(row => Int(row.pipe.private))
    else => {}
  }

  if order.is_descending { found.reverse() }
  query.page_of(found)
}

export query neighborhoods(user: User, db: State) -> List<Text> {
  var names = Set<Text>()
  for (_, home) in access.homes(db, access.viewer(db, user)) { _ = names.add(home.neighborhood) }
  names.into_list().sorted()
}

pub data Suggestion { id: Text, address: Text }

// Gives the first few addresses that match what's being typed, with the closest first.
export query suggest(user: User, db: State, typed: Text) -> List<Suggestion> {
  var found = access.homes(db, access.viewer(db, user))
    .filter(((_, home)) => address.matches(home.address, typed))
    .map(((id, home)) => Suggestion { id, address: home.address })
  typed_key = address.key(typed)
  found.sort_by(
    it => (address.key(it.address) != typed_key, not address.begins_with(it.address, typed))
  )
  found.truncate(min(found.size, 8))
  found
}

export mutation add(_: Staff, edit db: State, edit tx: Tx, place: Place) -> Text {
  claim if allowed.is_new_address(old db, place.address, none) { succeeds }
  claim if succeeds { db.homes.row(result) is not none }

  id = tx.new_id()
  db.homes.insert(id, checked_home(db, id, place))
  id
}

export mutation change(_: Staff, edit db: State, id: Text, change: Edit<Place>) -> Place {
  claim if (old db).homes.row(id) is some(saved) and change.over(place_of(saved)) returns place {
    if allowed.is_new_address(old db, place.address, id) and not allowed.is_in_use(old db, id) {
      succeeds
    }
  }

  saved = db.homes.get(id) else fail calls.not_found("That address has been removed.")
  home = checked_home(db, id, change.over(place_of(saved)))
  if home.address != saved.address and is_reported_on(db, id) {
    fail calls.invalid(
      "A line names this address, or once did, so it can't be changed.",
      field: "address",
    )
  }

  if home.address != saved.address and db.has_open_order(id) {
    fail calls.invalid("This address has an open order, so it can't be changed.", field: "address")
  }

  db.homes.put(id, home)
  place_of(home)
}

export mutation remove(_: Staff, edit db: State, id: Text, seen: Seen<Place>) {
  claim if (old db).homes.row(id) is some(saved) {
    succeeds == (seen.value == place_of(saved) and not allowed.is_in_use(old db, id))
  }

  claim if succeeds { db.homes.row(id) is none }

  saved = db.homes.get(id) else return
  seen.check_unchanged(place_of(saved))
  if is_reported_on(db, id) {
    fail calls.invalid("A line names this address, or once did, so it can't be removed.")
  }

  if db.has_open_order(id) {
    fail calls.invalid("This address has an open order, so it can't be removed.")
  }

  db.homes.remove(id)
}

pub fn place_of(home: Home) -> Place {
  Place { address: home.address, neighborhood: home.neighborhood }
}

// Gives the address that a line once had, unless that's the home `home_id`. An older build let an
// address be removed if only a history named it.
pub fn address_unless_at(db: State, viewer: Viewer, entry: Entry, home_id: Str) -> Text? {
  if entry.home_id == home_id { return none }
  some(access.home(db, viewer, entry.home_id)?.address else "an address that has been removed")
}

fn is_reported_on(db: State, id: Text) -> Bool {
  claim result == allowed.is_named(db, id)

  prove every line_id: Text {
    if db.lines.rows_with(it => it.named, id).has(line_id) {
      db.line(line_id) is some(line) and line.names(id)
    }
  }

  db.lines.count_by(it => it.named, id) > 0
}

// Gives the row to save under `id`. A neighborhood keeps the spelling that other homes have for it.
pub fn checked_home(db: State, id: Str, place: Place) -> Home {
  key = address.key(place.address)
  if key.is_empty() { fail calls.invalid("Enter an address.", field: "address") }
  if db.homes.find(it => it.address, key) is some((other_id, other)) and other_id != id {
    fail calls.invalid("That's already on the list, as {other.address}.", field: "address")
  }

  neighbors = db.homes.all_with_key(it => it.neighborhood, looks.name_key(place.neighborhood))
  neighbor = neighbors.limit(2).to_list().first_where(((other_id, _)) => other_id != id)
  Home {
    address: Address.of(unicode.trim(place.address)) else place.address,
    neighborhood: neighbor?.1.neighborhood
      else Neighborhood.of(unicode.trim(place.neighborhood))
      else place.neighborhood,
  }
}
