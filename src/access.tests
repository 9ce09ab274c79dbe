import calls { Edit, ExportCall, Seen }
import server/access_test { Customer }
import server/scenarios { TestClient, anonymous }
import server/two_worlds
import ../share/pipe { Material, Work }
import ./helpers {
  Town, accepted, add_home, cancelling, correct_as, drafted, february, form_for, handed_in, hired,
  id_of, import_addresses, import_work, invited, joined, line_in_report, ordered, ordering, pick_of,
  reopening, replaced, returning, saw, sheet_of, signed_in, small_town,
}
import ./imports
import ./lines
import ./main { play }
import ./people
import ./reports
import ./review
import ./warnings { Earlier, OtherLine, Warning }

// This fails if a contractor can see or change what's another's, or use what's only for officers.
// It finds each export by itself.
test "each route keeps users apart" with scenarios {
  set_time_limit(5m)
  access_test.run(play, set_up_users, [
    :shared("/_calls/account/join"),
    :shared("/_calls/reset/*"),
    // Every contractor works from the same list of addresses.
    :shared("/_calls/homes/list"),
    :shared("/_calls/homes/suggest"),
    :shared("/_calls/homes/neighborhoods"),
    :shared("/_calls/home_record/get"),
    :shared("/_calls/overview/get"),
    :shared("/_calls/inventory/as_csv"),
    :shared_input("/_calls/lines/*", "home_id"),
  ])
}

// The test above lets a `:shared` route send anything. The next ones play a scene twice, changing
// only a secret, and fail if any route then sends an outsider something different.
test "only officers can tell what a member's email address is" with scenarios {
  set_time_limit(5m)
  two_worlds.run(play, worlds => {
    town = small_town()
    Town { admin, brook, .. } = town
    _ = worlds.secretly_either(
      owner: admin,
      outsiders: [copy brook.client, anonymous()],
      () => admin.post_call(Server.people.invite(:contractor, "Amy", "amy@example.com", none)),
      () => admin.post_call(Server.people.invite(:contractor, "Amy", "ada@example.com", none)),
    )
    probe(town, [copy brook.client, anonymous()])
  })
}

test "a contractor can't tell what a rival has drafted, handed in, moved, had returned or noted"
    with scenarios {
  set_time_limit(5m)
  two_worlds.run(play, worlds => {
    town = small_town()
    Town { admin, acme, brook, elm, .. } = town
    fir = add_home(admin, "5 Fir St")
    _ = handed_in(brook, elm, replaced(:street))
    _ = accepted(admin, acme, elm, saw(:private, :lead))
    _ = ordered(admin, brook, elm, :street)  // which mentions just Brook's own lines
    _ = worlds.secretly(owner: acme.client, outsiders: [copy brook.client, anonymous()], () => {
      _ = drafted(acme, elm, saw(:street, :copper, "2027-02-01"))
      admin.send(returning(handed_in(acme, elm, saw(:street, :iron)), "No photo."))
      moved = handed_in(acme, elm, saw(:private, :iron))
      _ = correct_as(acme.client, moved, form_for(fir, saw(:private, :lead)))
      draft = drafted(acme, elm, replaced(:street, "2027-02-11"), "We got there first.")
      acme.client.post_call(Server.lines.hand_in(Seen.of([draft])))
    })

    // This has too many inputs for two_worlds to try, so ask for the month that has the secret.
    try_as([copy brook.client, anonymous()], acme.client, Server.reports.month(acme.id, february))
    try_as([anonymous()], brook.client, Server.reports.month(brook.id, february))
    probe(town, [copy brook.client, anonymous()])
  })
}

test "a contractor can't tell what a rival has been ordered to do" with scenarios {
  set_time_limit(5m)
  two_worlds.run(play, worlds => {
    town = small_town()
    Town { admin, acme, brook, elm, .. } = town
    oak = add_home(admin, "2 Oak St")
    _ = handed_in(brook, elm, replaced(:street))
    _ = worlds.secretly(owner: admin, outsiders: [copy brook.client, anonymous()], () => {
      early = ordered(admin, acme, elm, :private)
      admin.send(cancelling(early, "Too soon."))
      admin.send(reopening(early))
      admin.send(cancelling(ordered(admin, acme, oak, :private), "Too soon."))
      _ = ordered(admin, acme, oak, :street, "2027-03-01")
      admin.post_call(ordering([pick_of(admin, elm, :street)], acme))
    })

    _ = accepted(admin, brook, oak, replaced(:street))  // which gets a secret order done
    probe(town, [copy brook.client, anonymous()])
  })
}

// They can tell that an address has some line, since they can't remove it.
test "an officer can't tell what a draft says" with scenarios {
  set_time_limit(5m)
  two_worlds.run(play, worlds => {
    town = small_town()
    Town { admin, acme, brook, elm, .. } = town
    rival = handed_in(brook, elm, replaced(:street))
    _ = worlds.secretly_either(
      owner: acme.client,
      outsiders: [copy admin],
      () => acme.client.post_call(
        Server.lines.write("1 Elm St", form_for(elm, replaced(:street), "Ours."))
      ),
      () => acme.client.post_call(
        Server.lines.write("1 Elm St", form_for(elm, saw(:private, :copper, "2027-01-05")))
      ),
    )
    admin.send(Server.review.accept(Seen.of([rival]), []))
    probe(town, [copy admin])
  })
}

test "an officer can only tell that there's a draft by removing or rewriting its address"
    with scenarios {
  set_time_limit(5m)
  two_worlds.run(
    play,
    worlds => {
      town = small_town()
      Town { admin, acme, .. } = town
      writing =
        Server.lines.write("2 Oak St", form_for(add_home(admin, "2 Oak St"), replaced(:street)))
      _ = worlds.secretly(
        owner: acme.client,
        outsiders: [copy admin],
        () => acme.client.post_call(writing),
      )
      probe(town, [copy admin])
    },
    except: ["POST /_calls/homes/remove", "POST /_calls/homes/change"],
  )
}

// Sends the writes whose arguments two_worlds can't make up. Each outsider tries each one, and then
// someone sends it who may. The lines say what the secret ones do, so as to clash with them.
fn probe(town: Town, outsiders: [TestClient]) {
  Town { admin, acme, brook, elm, .. } = town
  draft = drafted(brook, elm, saw(:private, :unknown))
  rewording = Edit.of(draft.fields, form_for(elm, saw(:street, :iron)))
  sent = handed_in(brook, elm, saw(:private, :plastic))
  sheet = sheet_of([
    ("1 Elm St", saw(:street, :copper, "2027-02-01")),
    ("1 Elm St", saw(:private, :copper, "2027-01-05")),
  ])
  admin.send(Server.people.invite(:contractor, "Cy", "cy@example.com", none))
  newcomer_id = id_of(admin, "cy")
  try_as(
    outsiders,
    brook.client,
    Server.lines.write("1 Elm St", form_for(elm, replaced(:street, "2027-02-11"))),
  )
  try_as(outsiders, brook.client, Server.lines.correct(Seen.of(draft), "1 Elm St", rewording))
  try_as(outsiders, brook.client, Server.imports.drafts(sheet))
  try_as(
    outsiders,
    admin,
    Server.imports.addresses("Address,Neighborhood\n1 Elm St,Mill\n2 Oak St,Mill\n3 Ash St,Hill"),
  )
  try_as(outsiders, admin, returning(sent, "Look again."))
  fir = add_home(admin, "4 Fir St")
  try_as(outsiders, admin, ordering([pick_of(admin, fir, :street)], brook))
  order = ordered(admin, brook, fir, :private)
  try_as(outsiders, admin, cancelling(order, "Not yet."))
  try_as(outsiders, admin, reopening(order))
  try_as(outsiders, admin, Server.people.set_contractor(newcomer_id, acme.id))
  try_as(outsiders, admin, Server.people.withdraw(newcomer_id))
}

fn try_as<T: Owned>(outsiders: [TestClient], allowed: TestClient, call: ExportCall<T>) {
  for outsider in outsiders {
    if outsider != allowed { expect outsider.post_call(call).status() is 401 | 403 | 404 }
  }

  expect allowed.post_call(call).status() == 200
}

// List what a lower role may use after `except`, so that a route that's added later is refused too.
const only_for_admins = """
  /_calls/people/* except /_calls/people/list /_calls/people/invite /_calls/people/withdraw
  /_calls/people/set_disabled /_calls/people/set_contractor
  """

// Someone who is waiting to be let in may only use their account.
const only_once_let_in = """
  /_calls/* except /_calls/account/join /_calls/account/sign_in /_calls/account/change_password
  /_calls/reset/* /_calls/session /_calls/sign_out
  """

// This is called for each of two contractors, on one server.
fn set_up_users(name: Str) -> Customer {
  (crew, admin) = (hired("Firm {name}", name), signed_in("admin"))
  (newcomer, signed_out) = (joined("new-{name}"), joined("old-{name}"))
  expect signed_out.post("/_calls/sign_out", "").status() == 204
  (clerk, _) = invited("clerk-{name}", :officer)
  (leaver, leaver_id) = invited("left-{name}", contractor_id: some(copy crew.id))
  home_id = add_home(admin, if name == access_test.names[0] { "1 Elm St" } else { "2 Elm St" })
  draft = drafted(crew, home_id, saw(:private, :lead))
  _ = correct_as(crew.client, draft, form_for(home_id, saw(:private, :lead), "Draft of {name}"))
  crew.client.send(Server.lines.delete(Seen.of(drafted(crew, home_id, saw(:private, :plastic)))))
  _ = handed_in(crew, home_id, saw(:street, :lead), "Note of {name}")
  crew.client.send(Server.lines.withdraw(Seen.of(handed_in(crew, home_id, saw(:street, :iron)))))
  admin.send(returning(handed_in(crew, home_id, saw(:private, :iron)), "Ask {name}"))
  _ = accepted(admin, crew, home_id, saw(:private, :unknown))

  admin.send(cancelling(ordered(admin, crew, home_id, :private), "Not for {name}"))
  inspection = ordered(admin, crew, home_id, :private)
  admin.send(cancelling(inspection, "Not yet for {name}"))
  admin.send(reopening(inspection))
  _ = accepted(admin, crew, home_id, saw(:private, :galvanized))
  _ = ordered(admin, crew, home_id, :private)

  // with warnings
  clean = handed_in(crew, home_id, Work { ..replaced(:street), material: :copper })
  admin.send(
    Server.review.accept(
      Seen.of([copy clean]),
      line_in_report(admin, crew, clean.id).warnings + every_kind_of_warning(),
    )
  )
  for material in Material.all {
    draft_again = drafted(crew, home_id, saw(:street, material, "2027-02-02"))
    _ = correct_as(
      crew.client,
      draft_again,
      form_for(home_id, saw(:street, material, "2027-02-03")),
    )
  }

  _ = import_addresses(admin, ["9 Oak St"])
  _ = import_work(crew, ["9 Oak St"], saw(:street, :lead, "2027-02-01"))
  Customer {
    people: [copy crew.client],
    staff: [copy admin, copy clerk],  // They may see every contractor's data.
    staff_only: [
      "/_calls/people/*", "/_calls/contractors/*", "/_calls/homes/add", "/_calls/imports/addresses",
      "/_calls/homes/change", "/_calls/homes/remove", "/_calls/review/*", "/_calls/work_left/*",
      "/_calls/orders/*",
    ],
    refused: [
      (signed_out, "/_calls/account/me"),
      (newcomer, only_once_let_in),
      (clerk, only_for_admins),
    ],
    leavers: [(leaver, admin.new_call(Server.people.set_disabled(leaver_id, true)))],
  }
}

fn every_kind_of_warning() -> List<Warning> {
  reports = Material.all.map(material => OtherLine {
    contractor: "Other",
    work: saw(:private, material),
    is_accepted: false,
    is_rival: material is :lead,
  })

  reports.flat_map(it => [
    Warning.also_replaced(it),
    :lead_after_replacement(it),
    :disagrees(it),
    :lead_on_same_day(it),
    :ordered_from(it.contractor, "an order"),
    :corrected(Earlier { home_id: "a home", work: it.work, elsewhere: "3 Elm St" }),
  ])
}
