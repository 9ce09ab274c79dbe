// An officer can see what a correction changed, on the line and in each address's record.
import calls { Seen }
import test_tabs { css }
import server/scenarios { kill, start }
import ./helpers {
  Town, accepted, add_home, correct_as, drafted, form_for, handed_in, line_in_report, replaced,
  returning, saw, small_town, warnings_shown,
}
import ./home_record
import ./lines { Fields, Version }
import ./main { play }
import ./review

with scenarios, test_tabs

// Returns one of Acme's lines, which they hand in again as `fields`.
fn returned_and_corrected(town: Town, line: Version, reason: review.Reason, fields: Fields) {
  town.admin.send(returning(line, reason))
  returned = Version { ..line, status: :returned, steps: line.steps + 1 }
  _ = correct_as(town.acme.client, returned, fields)
}

test "a replacement whose day was changed has a warning, and its history gives each day" {
  play(() => {
    town = small_town()
    Town { admin, acme, brook, elm, .. } = town
    _ = accepted(admin, brook, elm, saw(:street, :lead, "2026-11-10"))
    dug = handed_in(acme, elm, replaced(:street, "2026-11-01"))
    later = form_for(elm, replaced(:street, "2026-11-15"))
    returned_and_corrected(town, dug, "Brook saw lead later", later)

    tab = admin.open_tab("/contractors/{acme.id}/2026-11")
    expect warnings_shown(tab)
      == ["It was handed in before as: street half, replaced lead on Nov 1, 2026."]
    expect not tab.has_text(css("main"), "with no warnings")
    expect admin.send(Server.review.queue()).map(it => it.with_concerns) == [1]

    tab.visit("/addresses/{elm}")
    expect tab.texts(css(".history li div"))[..3] == [
      "ann handed in Acme's line: street half, replaced lead on Nov 15, 2026",
      "Admin returned Acme's line: street half, replaced lead on Nov 1, 2026 “Brook saw lead later”",
      "ann handed in Acme's line: street half, replaced lead on Nov 1, 2026",
    ]
    tab.click("Accept 1 Elm St, street half")
    tab.click("Accept anyway")
    expect admin.send(Server.home_record.get(elm)).pipe.street is :replaced
  })
}

test "a change to a draft, or to a note alone, brings no warning" {
  play(() => {
    town = small_town()
    Town { admin, acme, elm, .. } = town
    draft = drafted(acme, elm, replaced(:street, "2027-02-01"))
    fields = correct_as(acme.client, draft, form_for(elm, replaced(:street)))
    acme.client.send(Server.lines.hand_in(Seen.of([Version { ..draft, fields }])))
    sent = line_in_report(admin, acme, draft.id)
    expect sent.concerns.is_empty()
    returned_and_corrected(town, sent.version, "No photo", Fields { ..fields, note: "Photo sent" })
    expect line_in_report(admin, acme, draft.id).concerns.is_empty()
  })
}

test "a line that's moved to another address stays in the first one's history" {
  play(() => {
    town = small_town()
    Town { admin, acme, brook, .. } = town
    (first, second) = (add_home(admin, "14 Elm St"), add_home(admin, "15 Elm St"))
    line = accepted(admin, acme, first, saw(:street, :lead))
    returned_and_corrected(town, line, "Wrong house", form_for(second, saw(:street, :lead)))
    if each(false, true) {
      kill()
      start([])
    }

    said = "Acme's line: street half, saw lead on Feb 10, 2027"
    for reader in [copy acme.client, copy admin] {
      tab = reader.open_tab("/addresses/{first}")
      expect tab.texts(css(".history li div")) == [
        "ann handed in {said}, at 15 Elm St",
        "Admin returned {said} “Wrong house”",
        "Admin accepted {said}",
        "ann handed in {said}",
      ]
      expect tab.texts(css(".standing")) == ["Unknown"] and not tab.is_visible("Remove")

      tab.visit("/addresses/{second}")
      expect tab.texts(css(".history li div")) == [
        "ann handed in {said}",
        "Admin returned {said}, at 14 Elm St “Wrong house”",
        "Admin accepted {said}, at 14 Elm St",
        "ann handed in {said}, at 14 Elm St",
      ]
      expect warnings_shown(tab)
        == ["It was handed in before as: street half, saw lead on Feb 10, 2027, at 14 Elm St."]
    }

    for home_id in [first, second] {
      expect brook.client.open_tab("/addresses/{home_id}").count(css(".history li")) == 0
    }
  })
}
