// Choosing the address in a line's form.
import calls { Edit }
import tasks
import test_tabs { BrowserTab, css }
import server/scenarios { TestClient, wait }
import ./helpers {
  Town, add_home, cancelling, change_address, change_neighborhood, correct_as, drafted, february,
  form_for, handed_in, import_addresses, lines_in, ordered, pick_address, remove_home, returning,
  saw, small_town,
}
import ./homes { Place }
import ./lines { Fields, Version }
import ./main { play }
import ./reports

with scenarios, test_tabs

test "a line that's added from an address starts with that address" {
  play(() => {
    Town { acme, elm, .. } = small_town()
    tab = acme.client.open_tab("/addresses/{elm}")
    tab.click("Add a line")
    expect tab.value("Address") == "1 Elm St"
    for choice in ["Street half", "Cast iron"] { tab.click(choice) }
    tab.type("Day of the work", "2027-02-09")
    tab.click("Save draft")
    expect tab.texts(css("tbody .work")) == ["Saw cast iron Street half"]
  })
}

test "Enter doesn't swap an address that isn't listed for a neighbor's" {
  play(() => {
    Town { admin, acme, .. } = small_town()
    _ = add_home(admin, "112 Oak St")
    tab = acme.client.open_tab("/contractors/{acme.id}")
    tab.click("Add a line")
    for choice in ["Street half", "Copper"] { tab.click(choice) }
    tab.type("Day of the work", "2027-02-09")
    tab.type("Address", "12 Oak St")
    for _ in 0..2 { tab.press("enter") }
    expect acme.client.send(Server.reports.all(acme.id)).totals.drafts == 0
    expect tab.is_visible("Pick an address from the program's list.")
  })
}

// Each home is here with another way to type it. Many are found by a search for another.
const look_alikes: [(Str, Str)] = [
  ("12 Oak St", "12 oak street"),
  ("112 Oak St", "112 OAK ST."),
  ("12 N Oak St", "12 north oak st"),
  ("12 Oak St NW", "12 oak st n.w."),
  ("12 Oak Court", "12 oak court"),
  ("12 Oak Courtyard", "12 oak courtyard"),
  ("7 Pine St", "7 pine street"),
  ("7 E Pine St", "7 e pine st"),
]

test "Enter picks the home that was typed if it's listed, and never another" {
  set_time_limit(120s)
  play(() => {
    Town { admin, acme, .. } = small_town()
    unlisted = each(0..look_alikes.size)
    for i, (address, _) in look_alikes {
      if i != unlisted { _ = add_home(admin, address) }
    }

    tab = acme.client.open_tab("/contractors/{acme.id}")
    tab.click("Add a line")
    for i, (address, typed) in look_alikes {
      tab.type("Address", typed)
      tab.press("enter")
      expect tab.value("Address") == if i == unlisted { typed } else { address }
    }
  })
}

// ## When an officer changes it meanwhile

// Gives a town and the id of its 30 Elm St. Acme has a returned line at 13 Elm St. With Ash St,
// 30 Elm St isn't among the first few addresses that a form offers.
fn town_with_30_elm(has_ash_st: Bool) -> (Text, Town) {
  town = small_town()
  Town { admin, acme, .. } = town
  if has_ash_st {
    _ = import_addresses(admin, List.filled_by(30, i => "{i + 2} Ash St"))
  }

  sent = handed_in(acme, add_home(admin, "13 Elm St"), saw(:street, :lead))
  admin.send(returning(sent, "Wrong house"))
  (add_home(admin, "30 Elm St"), town)
}

fn fill_in(tab: BrowserTab) {
  tab.type("Day of the work", "2027-02-20")
  tab.type("Note for the officer", "By the porch")
  for choice in ["Private half", "Copper"] { tab.click(choice) }
}

fn is_filled_in(tab: BrowserTab) -> Bool {
  tab.is_checked("Private half")
    and tab.is_checked("Copper")
    and tab.value("Day of the work") == "2027-02-20"
    and tab.value("Note for the officer") == "By the porch"
}

fn acmes_lines(town: Town) -> List<Text> {
  lines_in(town.acme, february).map(line => "{line.version.status.name} at {line.address}")
}

const why = "30 Elm St has been changed to 80 Elm St, so nothing was saved. Pick the address again."

test "a line isn't saved at an address that has become another since it was picked" {
  set_time_limit(120s)
  play(() => {
    (thirty, town) = town_with_30_elm(each(true, false))
    (opener, button, saved) = each(
      ("Edit 13 Elm St, street half", "Hand in again", "waiting at 80 Elm St"),
      ("Add a line", "Save draft", "returned at 13 Elm St, draft at 80 Elm St"),
    )
    tab = town.acme.client.open_tab("/contractors/{town.acme.id}/2027-02")
    tab.click(opener)
    pick_address(tab, "30 Elm St")
    fill_in(tab)
    _ = change_address(town.admin, thirty, "80 Elm St")
    wait(5s)
    tab.click(button)
    expect acmes_lines(town) == ["returned at 13 Elm St"]
    expect tab.texts(css(".field-error")) == [why] and is_filled_in(tab)
    expect not tab.has_text(css("body"), "may not have been saved")

    pick_address(tab, "80 Elm St")
    tab.click(button)
    expect acmes_lines(town).join(", ") == saved
  })
}

test "a new home that's given the old address has to be picked too, and can be" {
  play(() => {
    (thirty, town) = town_with_30_elm(each(true, false))
    tab = town.acme.client.open_tab("/contractors/{town.acme.id}/2027-02")
    tab.click("Edit 13 Elm St, street half")
    pick_address(tab, "30 Elm St")
    _ = change_address(town.admin, thirty, "80 Elm St")
    _ = add_home(town.admin, "30 Elm St")
    wait(5s)
    tab.click("Hand in again")
    expect tab.is_visible(why)

    tab.type("Address", each("30 Elm", "30 Elm St"))
    tab.click(css("[role=option]", text: "30 Elm St"))
    tab.click("Hand in again")
    expect acmes_lines(town) == ["waiting at 30 Elm St"]
  })
}

test "a line is still saved if its address has only been respelled since it was picked" {
  play(() => {
    (thirty, town) = town_with_30_elm(each(true, false))
    tab = town.acme.client.open_tab("/contractors/{town.acme.id}/2027-02")
    tab.click("Edit 13 Elm St, street half")
    pick_address(tab, "30 Elm St")
    _ = change_address(town.admin, thirty, "30 Elm Street")
    wait(5s)
    tab.click("Hand in again")
    expect acmes_lines(town) == ["waiting at 30 Elm Street"]
  })
}

// How the address got into the form. The last is a draft's, which a colleague moves away for as
// long as the officer needs.
type Choice = clicked | typed_out | entered | opened_at_record | opened_at_draft

// What the officer does to it. `is_same_home` says whether it's still the home that was chosen.
table Fate     | is_same_home: Bool {
  respelled    | true
  rezoned      | true
  changed_back | true
  changed      | false
  handed_down  | false  // It's changed, and a new row is given the old address.
  removed      | false
}

fn bring_about(fate: Fate, officer: TestClient, home_id: Str) {
  match fate {
    :respelled => _ = change_address(officer, home_id, "30 elm street")
    :rezoned => _ = change_neighborhood(officer, home_id, "Hill")
    :removed => remove_home(officer, home_id)
    else => _ = change_address(officer, home_id, "30 Elm St NW")
  }

  if fate is :changed_back { _ = change_address(officer, home_id, "30 Elm St") }
  if fate is :handed_down { _ = add_home(officer, "30 Elm St") }
}

test "whatever becomes of a form's address, its line is saved at the chosen home or nowhere" {
  set_time_limit(5m)
  play(() => {
    (thirty, town) = town_with_30_elm(false)
    (acme, choice, fate) = (town.acme, each(Choice.all), each(Fate.all))
    draft =
      drafted(acme, if choice is :opened_at_draft { thirty } else { town.elm }, saw(:street, :iron))
    tab = acme.client.open_tab(
      if choice is :opened_at_record {
        "/addresses/{thirty}"
      } else {
        "/contractors/{acme.id}/2027-02"
      }
    )
    match choice {
      :opened_at_draft => tab.click("Edit 30 Elm St, street half")
      :clicked => tab.click("Edit 1 Elm St, street half")
      else => tab.click("Add a line")
    }

    if choice is :clicked { pick_address(tab, "30 Elm St") }
    if choice is :typed_out { tab.type("Address", "30 Elm St") }
    if choice is :entered {
      tab.type("Address", "30 elm street")
      tab.press("enter")
    }

    // The page hears nothing until it's all over, and may not even then.
    has_heard = each(true, false)
    if not has_heard { fill_in(tab) }
    if choice is :opened_at_draft {
      away = correct_as(acme.client, draft, Fields { ..draft.fields, home_id: town.elm })
      bring_about(fate, town.admin, thirty)
      if fate is :removed { return }
      _ = correct_as(acme.client, Version { ..draft, fields: away }, draft.fields)
    } else {
      bring_about(fate, town.admin, thirty)
    }

    if has_heard {
      wait(15s)
      if choice is :opened_at_record and fate is :removed { return }  // Its screen has gone.
      fill_in(tab)
    }

    // Pressing again isn't picking again.
    for _ in 0..2 {
      if tab.is_visible("Save draft") { tab.click("Save draft") }
    }

    saved = lines_in(acme, february).filter(line => line.version.fields.material is :copper)

    // Words that are still being typed go by the list as the page has it, so they choose the new
    // row.
    if (choice, fate, has_heard) == (:typed_out, :handed_down, true) {
      expect saved.map(line => line.address) == ["30 Elm St"] and saved[0].home_id != thirty
      return
    }

    expect saved.map(line => line.home_id) == if fate.is_same_home { [thirty] } else { [] }
  })
}

test "after a stop at an address's record, the next line starts with the address as it now is" {
  play(() => {
    (thirty, town) = town_with_30_elm(each(true, false))
    tab = town.acme.client.open_tab("/addresses/{thirty}")
    tab.click("Add a line")
    _ = change_address(town.admin, thirty, "80 Elm St")
    wait(15s)
    expect tab.value("Address") == "30 Elm St"
    fill_in(tab)
    tab.click("Add another next")
    tab.click("Save draft")
    expect tab.is_visible(why)

    pick_address(tab, "80 Elm St")
    expect tab.value("Address") == "80 Elm St"
    tab.click("Save draft")
    expect acmes_lines(town) == ["returned at 13 Elm St", "draft at 80 Elm St"]
    expect tab.value("Address") == "80 Elm St" and not tab.is_checked("Copper")
  })
}

test "a line that's started from an order isn't saved once its address has become another" {
  play(() => {
    town = small_town()
    Town { admin, acme, .. } = town
    thirty = add_home(admin, "30 Elm St")
    order = ordered(admin, acme, thirty, :street)
    tab = acme.client.open_tab("/orders")
    tab.click("Add a line for 30 Elm St, street half")
    tab.click("Copper")
    tab.type("Day of the work", "2027-02-10")
    admin.send(cancelling(order, "No such house"))
    _ = change_address(town.admin, thirty, "80 Elm St")
    wait(5s)
    tab.click("Save draft")
    expect acmes_lines(town).is_empty() and tab.texts(css(".field-error")) == [why]
    expect tab.value("Address") == "30 Elm St" and tab.value("Day of the work") == "2027-02-10"
    expect tab.is_checked("Street half") and tab.is_checked("Copper")
  })
}

test "a form follows a colleague who moves its line to another address" {
  play(() => {
    (thirty, town) = town_with_30_elm(each(true, false))
    draft = drafted(town.acme, town.elm, saw(:street, :iron, "2027-02-11"))
    tab = town.acme.client.open_tab("/contractors/{town.acme.id}/2027-02")
    tab.click("Edit 1 Elm St, street half")
    fill_in(tab)
    _ = correct_as(town.acme.client, draft, Fields { ..draft.fields, home_id: thirty })
    wait(15s)
    expect tab.value("Address") == "30 Elm St"
    for _ in 0..2 { tab.click("Save draft") }
    expect acmes_lines(town) == ["returned at 13 Elm St", "draft at 30 Elm St"]
    expect not tab.is_visible("Edit a line")
  })
}

test "of a new line and a change to its address at the same time, just one is saved" {
  play(() => {
    Town { admin, acme, elm, .. } = small_town()
    was = Place { address: "1 Elm St", neighborhood: "Mill" }
    simulate(only: [], () => {
      (changing, writing) = tasks.all(
        () => admin.post_call(Server.homes.change(elm, Edit.of(was, Place {
          ..was,
          address: "8 Elm St",
        }))),
        () => acme.client.post_call(
          Server.lines.write("1 Elm St", form_for(elm, saw(:street, :lead)))
        ),
      )
      expect (changing.status(), writing.status()) is (200, 400) | (400, 200)
    })
  })
}
