// The forms in which a contractor writes and corrects its lines.
import calls { Seen }
import test_tabs { BrowserTab, css }
import server/scenarios { wait }
import ./helpers {
  Town, correct_as, drafted, form_for, handed_in, line_in_report, returning, saw, small_town,
}
import ./lines { Fields, Version }
import ./main { play }
import ./reports

with scenarios, test_tabs

fn fill_in(tab: BrowserTab, address: Str, choices: [Str], day: Str) {
  tab.type("Address", address)
  tab.click(css("[role=option]", text: address))
  for choice in choices { tab.click(choice) }
  tab.type("Day of the work", day)
}

test "a contractor writes a month's lines, deletes one, and hands in the rest" {
  play(() => {
    Town { acme, elm, .. } = small_town()
    _ = drafted(acme, elm, saw(:private, :copper, "2027-02-03"))
    _ = drafted(acme, elm, saw(:private, :lead, "2027-01-31"))
    tab = acme.client.open_tab("/")
    tab.click("Our reports")
    tab.click("Add a line")
    fill_in(tab, "1 Elm St", ["Street half", "Lead", "We replaced this half"], "2027-03-09")
    tab.click("Save draft")
    expect tab.is_visible("That day hasn't come yet.")
    tab.type("Day of the work", "2027-02-09")
    tab.click("Save draft")
    expect tab.is_visible("Report for February 2027")
    expect tab.texts(css("tbody .work")) == ["Saw copper Private half", "Replaced lead Street half"]

    tab.click("Delete 1 Elm St, private half")
    tab.click("Delete")
    tab.click("Hand in 1 draft")
    expect tab.texts(css("tbody .line-status")) == ["Waiting"]
    expect tab.texts(css(".stats dd")) == ["0", "1", "0", "0"]
    expect acme.client.send(Server.reports.all(acme.id)).totals.drafts == 1  // January's
  })
}

test "a line isn't saved until its half and its material have been chosen" {
  play(() => {
    Town { acme, .. } = small_town()
    tab = acme.client.open_tab("/contractors/{acme.id}")
    tab.click("Add a line")
    fill_in(tab, "1 Elm St", [each("Street half", "Copper")], "2027-02-09")
    tab.click("Save draft")
    expect tab.is_visible("New line")
      and acme.client.send(Server.reports.all(acme.id)).totals.drafts == 0
  })
}

test "a line is written once, whatever the network does" {
  play(() => {
    Town { acme, .. } = small_town()
    tab = acme.client.open_tab("/contractors/{acme.id}")
    tab.click("Add a line")
    fill_in(tab, "1 Elm St", ["Private half", "Copper", "Add another next"], "2027-02-09")
    tab.set_network(each(:lost_request(1), :lost_reply(1), :repeat(5s)))
    tab.click("Save draft")
    wait(45s)
    expect acme.client.send(Server.reports.all(acme.id)).totals.drafts == 1
    expect tab.value("Address") == "" and not tab.is_checked("Copper")
  })
}

test "a contractor sees why a line came back, and corrects it" {
  play(() => {
    Town { admin, acme, elm, .. } = small_town()
    admin.send(returning(handed_in(acme, elm, saw(:street, :copper)), "Wrong half."))
    tab = acme.client.open_tab("/contractors/{acme.id}")
    expect tab.texts(css("tbody .remarks")) == ["Admin: Wrong half."]
    tab.click("Edit 1 Elm St, street half")
    tab.click("Private half")
    tab.click("Hand in again")
    expect not tab.is_visible("Returned lines")
    tab.click("February 2027")
    expect tab.texts(css("tbody .work")) == ["Saw copper Private half"]
    tab.click("Withdraw 1 Elm St, private half")
    tab.click("Withdraw")
    expect tab.texts(css("tbody .line-status")) == ["Withdrawn"]
  })
}

// ## When the line moves on meanwhile

test "Hand in again is stopped once if the line was returned or reworded while its form was open" {
  play(() => {
    Town { admin, acme, elm, .. } = small_town()
    sent = handed_in(acme, elm, saw(:street, :copper))
    tab = acme.client.open_tab("/contractors/{acme.id}/2027-02")
    tab.click("Edit 1 Elm St, street half")
    tab.type("Note for the officer", "Photo to follow.")
    if each(true, false) {
      admin.send(returning(sent, "Wrong half."))
    } else {
      _ = correct_as(acme.client, sent, form_for(elm, saw(:street, :iron)))
    }

    wait(each(0s, 15s))  // The page may or may not have heard.
    changed = line_in_report(admin, acme, sent.id).version
    tab.click("Hand in again")
    expect line_in_report(admin, acme, sent.id).version == changed
    tab.click("Hand in again")
    expect line_in_report(admin, acme, sent.id).version == Version {
      ..changed,
      status: :waiting,
      steps: 3,
      fields: Fields { ..changed.fields, note: "Photo to follow." },
    }
  })
}

test "Hand in again is stopped by a return, even if a colleague had reworded the line before it" {
  play(() => {
    Town { admin, acme, elm, .. } = small_town()
    sent = handed_in(acme, elm, saw(:street, :copper))
    tab = acme.client.open_tab("/contractors/{acme.id}/2027-02")
    tab.click("Edit 1 Elm St, street half")
    _ = correct_as(acme.client, sent, form_for(elm, saw(:street, :iron)))
    wait(15s)
    tab.type("Note for the officer", "Photo to follow.")
    reworded = line_in_report(admin, acme, sent.id).version
    admin.send(returning(reworded, "Wrong half."))
    wait(15s)
    tab.click("Hand in again")
    expect line_in_report(admin, acme, sent.id).version.status is :returned
  })
}

// What can happen while a line's form is open.
type Meanwhile = reworded | moved_on | pressed

// Hands a line in, or returns it if it's waiting.
fn move_on(town: Town, seen: Version) {
  match seen.status {
    :draft => town.acme.client.send(Server.lines.hand_in(Seen.of([copy seen])))
    :waiting => town.admin.send(returning(seen, "Wrong half."))
    else => _ = correct_as(town.acme.client, seen, seen.fields)
  }
}

test "whatever happens to an open form's line, a press is stopped if it has moved on" {
  set_time_limit(120s)
  play(() => {
    town = small_town()
    acme = town.acme
    draft = drafted(acme, town.elm, saw(:street, :copper))
    if each(false, true) { move_on(town, draft) }
    tab = acme.client.open_tab("/contractors/{acme.id}/2027-02")
    tab.click("Edit 1 Elm St, street half")
    tab.type("Note for the officer", "Photo to follow.")

    // The form may ask about a rewording, and then the line's other changes take a press too.
    events = [
      each(Meanwhile.all),
      each(Meanwhile.all),
      each(Meanwhile.all),
      :pressed,
      :pressed,
      :pressed,
    ]
    var has_moved = false
    for event in events {
      was = line_in_report(acme.client, acme, draft.id).version
      reworded = Fields { ..was.fields, is_replaced: not was.fields.is_replaced }
      match event {
        :reworded => _ = correct_as(acme.client, was, reworded)
        :moved_on => move_on(town, was)
        :pressed => tab.click(css("dialog button.primary"))
      }

      wait(15s)
      now = line_in_report(acme.client, acme, draft.id).version
      if event is :pressed and now != was {
        expect not has_moved and now.fields.note == "Photo to follow."
        return
      }

      has_moved = event is not :pressed and (has_moved or now.status != was.status)
    }

    panic("no press went through")
  })
}

test "a press with an unlisted address doesn't use up the stop for a return" {
  play(() => {
    town = small_town()
    sent = handed_in(town.acme, town.elm, saw(:street, :copper))
    tab = town.acme.client.open_tab("/contractors/{town.acme.id}/2027-02")
    tab.click("Edit 1 Elm St, street half")
    tab.type("Address", "9 Nowhere")
    move_on(town, sent)
    wait(15s)
    tab.click("Hand in again")
    tab.type("Address", "1 Elm")
    tab.click(css("[role=option]", text: "1 Elm St"))
    tab.click("Hand in again")
    expect line_in_report(town.admin, town.acme, sent.id).version.status is :returned
  })
}
