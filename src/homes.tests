import test_tabs { css }
import server/scenarios { TestClient }
import ./account { joined, signed_in }
import ./main { play }

pub fn add_home(officer: TestClient, street_address: Str, neighborhood: Str = "Mill") -> Text {
  officer.send(Server.homes.add(Place { address: street_address, neighborhood }))
}

test "an officer lists an address once, however it's spelled" with scenarios, test_tabs {
  play(() => {
    admin = signed_in("admin")
    _ = add_home(admin, "10 Elm Street")
    tab = admin.open_tab("/addresses")
    tab.click("Add an address")
    tab.type("Address", "10 elm st.")
    tab.type("Neighborhood", "Mill")
    tab.click("Add")
    expect tab.is_visible("That's already on the list, as 10 Elm Street.")
    tab.type("Address", "2 Elm St")
    tab.click("Add")
    expect tab.texts(css("tbody .address")) == ["2 Elm St", "10 Elm Street"]
  })
}

test "a contractor can't add an address" with scenarios {
  play(() => {
    expect add_home(joined("ann"), "1 Elm St") fails e and e.kind is :forbidden
  })
}
