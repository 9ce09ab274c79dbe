// Returning an accepted line that saw lead can leave its half clear, which an officer has to know.
import tasks
import test_tabs { BrowserTab, css }
import server/scenarios { wait }
import ../share/pipe { Standing }
import ./helpers { Town, accept_anyway, accepted, handed_in, invited, returning, saw, small_town }
import ./home_record
import ./lines { Version }
import ./main { play }

with scenarios, test_tabs

// Acme saw copper in both halves of 1 Elm St, and Brook then saw lead in the private one. This
// gives their lines about that half.
fn disputed_home(town: Town) -> (Version, Version) {
  Town { admin, acme, brook, elm, .. } = town
  _ = accepted(admin, acme, elm, saw(:street, :copper, "2026-09-01"))
  copper = accepted(admin, acme, elm, saw(:private, :copper, "2026-09-01"))
  (copper, accepted(admin, brook, elm, saw(:private, :lead, "2026-10-01")))
}

fn standing_of_elm(town: Town) -> Standing {
  town.admin.send(Server.home_record.get(town.elm)).standing
}

test "a return that would clear a half is refused without its warning, and changes nothing" {
  play(() => {
    town = small_town()
    (_, lead) = disputed_home(town)
    record = town.admin.send(Server.home_record.get(town.elm))
    expect town.admin.send(returning(lead, "Check the day.")) fails e
      and e.message.contains("a warning that you haven't seen")
    expect town.admin.send(Server.home_record.get(town.elm)) == record
    expect standing_of_elm(town) is :half_done
  })
}

fn open_return(town: Town, report: Str) -> BrowserTab {
  tab = town.admin.open_tab("/contractors/{report}")
  tab.click("Return 1 Elm St, private half")
  tab.type("What's wrong?", "Check the day.")
  tab
}

const finishes =
  "Without this line, the private half goes from lead to clear, and the home becomes finished."

test "an officer is told that a return finishes the home, and may go on" {
  play(() => {
    town = small_town()
    _ = disputed_home(town)
    tab = open_return(town, "{town.brook.id}/2026-10")
    expect tab.texts(css("dialog .clearing")) == [finishes]
    tab.click("Return the line")
    expect standing_of_elm(town) is :finished and tab.count(css("dialog[open]")) == 0
  })
}

test "returning a line that saw copper has no warning that it clears the half" {
  play(() => {
    town = small_town()
    _ = disputed_home(town)
    tab = open_return(town, "{town.acme.id}/2026-09")
    expect tab.count(css("dialog .clearing")) == 0
    tab.click("Return the line")
    expect tab.texts(css("tbody .line-status")) == ["Accepted", "Returned"]
  })
}

test "a return's warning that falls due while the dialog is open stops one press" {
  play(() => {
    town = small_town()
    _ = disputed_home(town)
    second = accepted(town.admin, town.brook, town.elm, saw(:private, :lead, "2026-10-02"))
    (olga, _) = invited("olga", :officer)
    tab = town.admin.open_tab("/contractors/{town.brook.id}/2026-10")
    tab.click(css("tbody tr:first-child button", text: "Return"))
    tab.type("What's wrong?", "Check the day.")
    expect tab.count(css("dialog .clearing")) == 0

    olga.send(returning(second, "Wrong house."))
    wait(each(0s, 15s, 1h))  // The page may or may not have heard.
    tab.click("Return the line")
    expect standing_of_elm(town) is :half_done and tab.texts(css("dialog .clearing")) == [finishes]
    wait(each(0s, 15s))
    tab.click("Return the line")
    expect standing_of_elm(town) is :finished
  })
}

test "a return's warning that comes to say that the home is finished stops one press" {
  play(() => {
    town = small_town()
    Town { admin, acme, brook, elm, .. } = town
    _ = accepted(admin, acme, elm, saw(:private, :copper, "2026-09-01"))
    _ = accepted(admin, brook, elm, saw(:private, :lead, "2026-10-01"))
    tab = open_return(town, "{brook.id}/2026-10")
    expect tab.texts(css("dialog .clearing")) == [
      "Without this line, the private half goes from lead to clear, but the home doesn't become finished.",
    ]

    _ = accepted(admin, acme, elm, saw(:street, :copper))
    wait(each(0s, 15s))
    tab.click("Return the line")
    expect standing_of_elm(town) is :half_done and tab.texts(css("dialog .clearing")) == [finishes]
    tab.click("Return the line")
    expect standing_of_elm(town) is :finished
  })
}

test "a return's warning that's there when the dialog opens stops no press" {
  play(() => {
    town = small_town()
    _ = disputed_home(town)
    _ = accepted(town.admin, town.brook, town.elm, saw(:private, :lead, "2026-10-02"))
    tab = town.admin.open_tab("/contractors/{town.brook.id}/2026-10")
    for row in ["first", "last"] {
      tab.click(css("tbody tr:{row}-child button", text: "Return"))
      tab.type("What's wrong?", "Check the day.")
      expect tab.has_text(css("dialog"), finishes) == (row == "last")
      tab.click("Return the line")
    }

    expect standing_of_elm(town) is :finished
  })
}

test "a return is stopped once if the line was accepted while its dialog was open" {
  play(() => {
    town = small_town()
    Town { admin, acme, brook, elm, .. } = town
    _ = accepted(admin, acme, elm, saw(:private, :copper, "2026-09-01"))
    sent = handed_in(brook, elm, saw(:private, :lead, "2026-10-01"))
    tab = open_return(town, "{brook.id}/2026-10")
    _ = accept_anyway(admin, brook, sent)
    wait(each(0s, 15s))
    tab.click("Return the line")
    expect standing_of_elm(town) is :lead and tab.count(css("dialog .clearing")) == 1
    tab.click("Return the line")
    expect standing_of_elm(town) is :half_done
  })
}

test "of two officers who each return one of a half's two lead lines at once, just one succeeds" {
  play(() => {
    town = small_town()
    (_, first) = disputed_home(town)
    second = accepted(town.admin, town.brook, town.elm, saw(:private, :lead, "2026-10-02"))
    (olga, _) = invited("olga", :officer)
    simulate(only: [], () => {
      replies = tasks.all(
        () => town.admin.post_call(returning(first, "No.")),
        () => olga.post_call(returning(second, "No.")),
      )
      expect (replies.0.status(), replies.1.status()) is (200, 400) | (400, 200)
      expect standing_of_elm(town) is :half_done
    })
  })
}
