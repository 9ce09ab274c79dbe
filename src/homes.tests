import tasks
import test_tabs { css }
import server/scenarios
import ./helpers {
  Town, add_home, busy_town, change_address, change_neighborhood, correct_as, drafted, form_for,
  handed_in, remove_home, replaced, saw, signed_in, small_town,
}
import ./home_record
import ./lines { Fields }
import ./main { play }

test "an officer lists an address once, however it's spelled" with scenarios, test_tabs {
  play(() => {
    admin = signed_in("admin")
    _ = add_home(admin, "10 Elm Street")
    tab = admin.open_tab("/addresses")
    tab.click("Add an address")
    tab.type("Address", "10 elm st.")
    tab.type("Neighborhood", "mi")
    tab.click(css("[role=option]", text: "Mill"))
    tab.click("Add")
    expect tab.is_visible("That's already on the list, as 10 Elm Street.")
    tab.type("Address", "2 Elm St")
    tab.click("Add")
    expect tab.texts(css("tbody .address")) == ["2 Elm St", "10 Elm Street"]
    expect tab.texts(css("tbody td:nth-child(2)")) == ["Mill", "Mill"]
  })
}

test "the list shows both halves of each home, and filters by them" with scenarios, test_tabs {
  play(() => {
    tab = busy_town().brook.client.open_tab("/addresses")
    expect tab.texts(css("tbody td")).chunks(5).map(row => row.join("|")) == [
      "3 Ash St|Hill|Lead|Unknown|Lead",
      "1 Elm St|Mill|Replaced|Replaced|Finished",
      "4 Fir St|Hill|Unknown|Free of lead|Half done",
      "2 Oak St|Mill|Replaced|Lead|Half done",
      "5 Yew St|Hill|Unknown|Unknown|Unknown",
    ]
    for (query, expected) in [
      ("filter=standing:half_done", "4 Fir St|2 Oak St"),
      ("filter=pipe.street:unknown,pipe.private:lead_free", "4 Fir St"),
      ("filter=neighborhood:Mill&sort=-standing", "2 Oak St|1 Elm St"),
      ("filter=neighborhood:Hill&sort=pipe.street", "3 Ash St|4 Fir St|5 Yew St"),
      ("filter=neighborhood:Hill&sort=pipe.private", "4 Fir St|3 Ash St|5 Yew St"),
      ("search=yew+street", "5 Yew St"),
    ] {
      tab.visit("/addresses?{query}")
      expect tab.texts(css("tbody .address")).join("|") == expected
    }
  })
}

test "an address can't be changed or removed once a line names it" with scenarios {
  play(() => {
    Town { admin, acme, elm, .. } = small_town()
    _ = drafted(acme, elm, replaced(:street))
    expect change_address(admin, elm, "9 Elm St") fails e and e.message.contains("can't be changed")
    expect remove_home(admin, elm) fails e and e.message.contains("can't be removed")
    expect change_neighborhood(admin, elm, "Hill")
      == Place { address: "1 Elm St", neighborhood: "Hill" }
  })
}

test "an address that only a line's history names stays, but one that a draft left can be removed"
    with scenarios {
  play(() => {
    Town { admin, acme, elm, .. } = small_town()
    (first, second) = (add_home(admin, "23 Elm St"), add_home(admin, "24 Elm St"))
    for line in [
      handed_in(acme, first, replaced(:street)),
      drafted(acme, second, saw(:street, :iron)),
    ] {
      _ = correct_as(acme.client, line, Fields { ..line.fields, home_id: elm })
    }

    expect remove_home(admin, first) fails e and e.message.contains("can't be removed")
    expect change_address(admin, first, "25 Elm St") fails e
      and e.message.contains("can't be changed")
    expect admin.send(Server.home_record.get(elm)).events.filter_map(it => it.elsewhere)
      == ["23 Elm St"]
    expect admin.send(Server.home_record.get(first)).lines.is_empty()

    remove_home(admin, second)
  })
}

test "an address isn't removed just as a line is written for it" with scenarios {
  play(() => {
    Town { admin, acme, elm, .. } = small_town()
    simulate(only: [], () => {
      (removing, writing) = tasks.all(
        () => admin.post_call(Server.homes.remove(elm, Seen.of(Place {
          address: "1 Elm St",
          neighborhood: "Mill",
        }))),
        () => acme.client.post_call(
          Server.lines.write("1 Elm St", form_for(elm, replaced(:street)))
        ),
      )
      expect (removing.status(), writing.status()) is (200, 400) | (400, 200)
    })
  })
}

test "a contractor can't keep the list" with scenarios {
  play(() => {
    Town { acme, elm, .. } = small_town()
    was = Place { address: "1 Elm St", neighborhood: "Mill" }
    expect add_home(acme.client, "2 Elm St") fails e and e.kind is :forbidden
    expect acme.client.send(Server.homes.change(elm, Edit.of(was, was))) fails e
      and e.kind is :forbidden
    expect acme.client.send(Server.homes.remove(elm, Seen.of(was))) fails e and e.kind is :forbidden
  })
}
