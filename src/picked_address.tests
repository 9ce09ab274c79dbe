// An officer changes an address while a contractor has it in a line's form.
import calls { Edit }
import test_tabs { BrowserTab, css }
import server/scenarios { wait }
import ./homes { Place, add_home }
import ./imports
import ./lines { february, handed_in }
import ./main { play }
import ./reports
import ./review { Town, returning, small_town }
import ./sorting { saw }

with scenarios, test_tabs

// Gives a town and the id of its 30 Elm St. Acme has a returned line at 13 Elm St. With Ash St,
// 30 Elm St isn't among the first few addresses that a form offers.
fn town_with_30_elm(has_ash_st: Bool) -> (Text, Town) {
  town = small_town()
  Town { admin, acme, .. } = town
  if has_ash_st {
    rows = List.filled_by(30, i => "{i + 2} Ash St,Mill\n").join("")
    _ = admin.send(Server.imports.addresses("Address,Neighborhood\n{rows}"))
  }

  sent = handed_in(acme, add_home(admin, "13 Elm St"), saw(:street, :lead))
  admin.send(returning(sent, "Wrong house"))
  (add_home(admin, "30 Elm St"), town)
}

fn change_30_elm(town: Town, home_id: Str, place: Place) {
  was = Place { address: "30 Elm St", neighborhood: "Mill" }
  _ = town.admin.send(Server.homes.change(home_id, Edit.of(was, place)))
}

fn pick(tab: BrowserTab, address: Str) {
  tab.type("Address", address[..address.size - 1])
  tab.click(css("[role=option]", text: address))
}

fn fill_in(tab: BrowserTab) {
  for choice in ["Private half", "Copper"] { tab.click(choice) }
  tab.type("Day of the work", "2027-02-20")
  tab.type("Note for the officer", "By the porch")
}

fn is_filled_in(tab: BrowserTab) -> Bool {
  tab.is_checked("Private half")
    and tab.is_checked("Copper")
    and tab.value("Day of the work") == "2027-02-20"
    and tab.value("Note for the officer") == "By the porch"
}

fn acmes_lines(town: Town) -> List<Text> {
  town.acme.client.send(Server.reports.month(town.acme.id, february)).lines
    .map(line => "{line.version.status.name} at {line.address}")
}

const why = "30 Elm St has been changed to 80 Elm St, so nothing was saved. Pick the address again."

test "a line isn't saved at an address that has become another since it was picked" {
  set_time_limit(120s)
  play(() => {
    (thirty, town) = town_with_30_elm(each(true, false))
    (opener, button, saved) = each(
      ("Edit 13 Elm St, street half", "Hand in again", "waiting at 80 Elm St"),
      ("Add a line", "Save draft", "returned at 13 Elm St, draft at 80 Elm St"),
    )
    tab = town.acme.client.open_tab("/contractors/{town.acme.id}/2027-02")
    tab.click(opener)
    pick(tab, "30 Elm St")
    fill_in(tab)
    change_30_elm(town, thirty, Place { address: "80 Elm St", neighborhood: "Mill" })
    wait(5s)
    tab.click(button)
    expect acmes_lines(town) == ["returned at 13 Elm St"]
    expect tab.is_visible(why) and is_filled_in(tab)

    pick(tab, "80 Elm St")
    tab.click(button)
    expect acmes_lines(town).join(", ") == saved
  })
}

test "a respelling doesn't stop the press" {
  play(() => {
    (thirty, town) = town_with_30_elm(each(true, false))
    tab = town.acme.client.open_tab("/contractors/{town.acme.id}/2027-02")
    tab.click("Edit 13 Elm St, street half")
    pick(tab, "30 Elm St")
    change_30_elm(town, thirty, Place { address: "30 Elm Street", neighborhood: "Mill" })
    wait(5s)
    tab.click("Hand in again")
    expect acmes_lines(town) == ["waiting at 30 Elm Street"]
  })
}
