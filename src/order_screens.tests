// The screens on which orders are made, seen and cancelled.
import test_tabs { css }
import server/scenarios { wait }
import ./account { signed_in }
import ./main { play }
import ./orders { ordered }
import ./work_left { ElmStreet, elm_street, halves_shown }

with scenarios, test_tabs

test "a row shows its order, which is overdue once its due day has ended in UTC" {
  play(() => {
    town = elm_street()
    ElmStreet { admin, acme, brook, .. } = town
    _ = ordered(admin, acme, town.home(1), :private)
    _ = ordered(admin, acme, town.home(5), :street)
    _ = ordered(admin, brook, town.home(3), :private, "2027-03-11")

    wait(9 * 24h + 14h + 50m)  // 23:50 on March 10
    tab = signed_in("admin").open_tab("/")
    expect tab.is_visible("0 overdue orders")
    tab.click("Work left")
    expect tab.texts(css("tbody .order"))[..3]
      == ["No order", "Replace Due Mar 10, 2027", "Replace Due Mar 11, 2027"]
    expect tab.texts(css("tbody .contractor")) == ["", "Acme", "Brook", "", "", "Acme", ""]

    wait(10m)
    tab.visit("/")
    tab.click("2 overdue orders")
    expect halves_shown(tab) == "1 private, 5 street"
    expect tab.texts(css("tbody .order"))
      == ["Replace Overdue Due Mar 10, 2027", "Inspect Overdue Due Mar 10, 2027"]
    for (filter, expected) in [
      ("contractor:{brook.id}", "3 private"),
      ("contractor:{brook.id},order:overdue", ""),
      ("contractor:{acme.id},neighborhood:Hill", "5 street"),
      ("order:none", "2 street, 4 street, 4 private, 5 private"),
      ("order:none,order:overdue,group:unknown", "5 street, 5 private"),
    ] {
      tab.visit("/work?filter={filter}")
      expect halves_shown(tab) == expected
    }
  })
}

test "an officer cancels an order from its row, and has to say why" {
  play(() => {
    town = elm_street()
    _ = ordered(town.admin, town.acme, town.home(5), :street)
    tab = town.admin.open_tab("/work?search=5+elm")
    tab.click("Cancel the order for 5 Elm St, street half")
    tab.type("Why?", " ")
    tab.click("Cancel the order")
    expect tab.is_visible("Say why, in up to 500 characters.")
    tab.type("Why?", "No such house")
    tab.click("Cancel the order")
    expect tab.texts(css("tbody .order")) == ["No order", "No order"]
    expect tab.count(css("dialog[open]")) == 0
  })
}
