import calls { Seen }
import server/access_test { Customer }
import server/scenarios { anonymous }
import server/two_worlds
import ./account { joined, signed_in }
import ./contractors { hired }
import ./homes { add_home }
import ./imports
import ./lines { correct_as, drafted, form_for, handed_in }
import ./main { play }
import ./people { invited }
import ./review { Town, accepted, small_town }
import ./sorting { replaced, saw }

// This fails if a contractor can see or change what's another's, or use what's only for officers.
// It finds each export by itself.
test "each route keeps users apart" with scenarios {
  set_time_limit(5m)
  access_test.run(play, set_up_users, [
    :shared("/_calls/account/join"),
    :shared("/_calls/reset/*"),
    // Every contractor works from the same list of addresses.
    :shared("/_calls/homes/list"),
    :shared("/_calls/homes/suggest"),
    :shared("/_calls/homes/neighborhoods"),
    :shared("/_calls/home_record/get"),
    :shared("/_calls/overview/get"),
    :shared("/_calls/inventory/as_csv"),
    :shared_input("/_calls/lines/*", "home_id"),
  ])
}

// The test above lets a `:shared` route send anything. The next ones play a scene twice, changing
// only a secret, and fail if any route then sends an outsider something different.
test "only officers can tell what a member's email address is" with scenarios {
  set_time_limit(5m)
  two_worlds.run(play, worlds => {
    (admin, brook) = (signed_in("admin"), hired("Brook", "bo"))
    _ = worlds.secretly_either(
      owner: admin,
      outsiders: [brook.client, anonymous()],
      () => admin.post_call(Server.people.invite(:contractor, "Ann", "ann@example.com", none)),
      () => admin.post_call(Server.people.invite(:contractor, "Ann", "amy@example.com", none)),
    )
  })
}

test "a contractor can't tell what a rival has handed in, or noted" with scenarios {
  set_time_limit(5m)
  two_worlds.run(play, worlds => {
    Town { admin, acme, brook, elm } = small_town()
    _ = handed_in(brook, elm, replaced(:street))
    _ = accepted(admin, acme, elm, saw(:private, :lead))
    _ = worlds.secretly(owner: acme.client, outsiders: [copy brook.client, anonymous()], () => {
      draft = drafted(acme, elm, replaced(:street, "2027-02-11"), "We got there first.")
      acme.client.post_call(Server.lines.hand_in(Seen.of([draft])))
    })

    _ = drafted(brook, elm, replaced(:street, "2027-02-11"))
    _ = brook.client.send(
      Server.imports.drafts(
        "Address,Half,Material,Replaced,Day\n1 Elm St,street,copper,no,2027-02-01"
      )
    )
  })
}

// They can tell that an address has some line, since they can't remove it.
test "an officer can't tell what a draft says" with scenarios {
  set_time_limit(5m)
  two_worlds.run(play, worlds => {
    Town { admin, acme, brook, elm } = small_town()
    rival = handed_in(brook, elm, replaced(:street))
    _ = worlds.secretly_either(
      owner: acme.client,
      outsiders: [copy admin],
      () => acme.client.post_call(Server.lines.write(form_for(elm, replaced(:street), "Ours."))),
      () => acme.client.post_call(
        Server.lines.write(form_for(elm, saw(:private, :copper, "2027-01-05")))
      ),
    )
    admin.send(Server.review.accept(Seen.of([rival]), []))
  })
}

// List what a lower role may use after `except`, so that a route that's added later is refused too.
const only_for_admins = """
  /_calls/people/* except /_calls/people/list /_calls/people/invite /_calls/people/withdraw
  /_calls/people/set_disabled /_calls/people/set_contractor
  """

// Someone who is waiting to be let in may only use their account.
const only_once_let_in = """
  /_calls/* except /_calls/account/join /_calls/account/sign_in /_calls/account/change_password
  /_calls/reset/* /_calls/session /_calls/sign_out
  """

// This is called for each of two contractors, on one server.
fn set_up_users(name: Str) -> Customer {
  (crew, admin) = (hired("Firm {name}", name), signed_in("admin"))
  (newcomer, signed_out) = (joined("new-{name}"), joined("old-{name}"))
  expect signed_out.post("/_calls/sign_out", "").status() == 204
  (clerk, _) = invited("clerk-{name}", :officer)
  (leaver, leaver_id) = invited("left-{name}", contractor_id: some(copy crew.id))
  home_id = add_home(admin, if name == access_test.names[0] { "1 Elm St" } else { "2 Elm St" })
  draft = drafted(crew, home_id, saw(:private, :lead))
  _ = correct_as(crew.client, draft, form_for(home_id, saw(:private, :lead), "Draft of {name}"))
  _ = handed_in(crew, home_id, saw(:street, :lead), "Note of {name}")
  crew.client.send(Server.lines.withdraw(Seen.of(handed_in(crew, home_id, saw(:street, :iron)))))
  admin.send(
    Server.review.send_back(Seen.of(handed_in(crew, home_id, saw(:private, :iron))), "Ask {name}")
  )
  _ = accepted(admin, crew, home_id, saw(:private, :unknown))
  _ = admin.send(Server.imports.addresses("Address,Neighborhood\n9 Oak St,Mill"))
  _ = crew.client.send(
    Server.imports.drafts("Address,Half,Material,Replaced,Day\n9 Oak St,street,lead,no,2027-02-01")
  )
  Customer {
    people: [copy crew.client],
    staff: [copy admin, copy clerk],  // They may see every contractor's data.
    staff_only: [
      "/_calls/people/*", "/_calls/contractors/*", "/_calls/homes/add", "/_calls/imports/addresses",
      "/_calls/homes/change", "/_calls/homes/remove", "/_calls/review/*",
    ],
    refused: [
      (signed_out, "/_calls/account/me"),
      (newcomer, only_once_let_in),
      (clerk, only_for_admins),
    ],
    leavers: [(leaver, admin.new_call(Server.people.set_disabled(leaver_id, true)))],
  }
}
