import server/scenarios { kill, start }
import ./helpers {
  Crew, accepted, add_home, correct_as, drafted, february, form_for, handed_in, hired, invited,
  line_in_report, replaced, returning, saw, sheet_of, signed_in,
}
import ./imports
import ./main { play }
import ./people
import ./reports

with scenarios

fn acme_and_a_home() -> (Crew, Text) {
  (hired("Acme", "ann"), add_home(signed_in("admin"), "1 Elm St"))
}

test "neither another contractor nor an officer can touch a line" {
  play(() => {
    (acme, elm) = acme_and_a_home()
    (brook, admin) = (hired("Brook", "bo"), signed_in("admin"))
    (draft, sent) =
      (drafted(acme, elm, saw(:private, :lead)), handed_in(acme, elm, replaced(:street)))
    change = Edit.of(sent.fields, form_for(elm, saw(:street, :copper)))
    for (client, kind) in [
      (copy brook.client, calls.CallErrorKind.not_found),
      (copy admin, calls.CallErrorKind.forbidden),
    ] {
      expect client.send(Server.lines.correct(Seen.of(sent), "1 Elm St", change)) fails e
        and e.kind == kind
      expect client.send(Server.lines.withdraw(Seen.of(sent))) fails e and e.kind == kind
      expect client.send(Server.lines.delete(Seen.of(draft))) fails e and e.kind is :not_found
      expect client.send(Server.lines.hand_in(Seen.of([copy draft]))) fails e
        and e.kind is :not_found
    }

    expect admin.send(Server.lines.write("1 Elm St", sent.fields)) fails e and e.kind is :forbidden
    expect brook.client.send(Server.reports.all(acme.id)) fails e and e.kind is :not_found
    expect admin.send(Server.reports.month(acme.id, february)).lines.map(it => it.version) == [sent]
  })
}

test "a line needs a listed address and a day that has come, and isn't written twice" {
  play(() => {
    (acme, elm) = acme_and_a_home()
    _ = drafted(acme, elm, replaced(:street, "2027-03-01"))
    for (home_id, day, message) in [
      ("nowhere", "2027-02-01", "Pick an address from the program's list."),
      (elm[..], "2027-03-02", "That day hasn't come yet."),
      (elm[..], "0027-02-01", "Check the year."),
      (elm[..], "2027-03-01", "You already have a line that says this."),
    ] {
      writing = Server.lines.write("1 Elm St", form_for(home_id, replaced(:street, day)))
      expect acme.client.send(writing) fails e and e.message == message
    }
  })
}

test "nothing is handed in if a colleague has changed one of the drafts" {
  play(() => {
    (acme, elm) = acme_and_a_home()
    (colleague, _) = invited("al", contractor_id: some(copy acme.id))
    (first, second) =
      (drafted(acme, elm, replaced(:street)), drafted(acme, elm, saw(:private, :lead)))
    _ = correct_as(colleague, second, form_for(elm, saw(:private, :copper)))
    expect acme.client.send(Server.lines.hand_in(Seen.of([first, second]))) fails e
      and e.code == "changed_elsewhere"
    expect acme.client.send(Server.reports.all(acme.id)).totals.drafts == 2
  })
}

test "a correction doesn't hand a line in if it has been handed in or returned since it was seen" {
  play(() => {
    (acme, elm) = acme_and_a_home()
    draft = drafted(acme, elm, saw(:street, :lead))
    acme.client.send(Server.lines.hand_in(Seen.of([copy draft])))
    sent = line_in_report(acme.client, acme, draft.id).version
    fields = form_for(elm, saw(:street, each(:lead, :copper)))
    expect correct_as(acme.client, draft, fields) fails e and e.code == "changed_elsewhere"
    signed_in("admin").send(returning(sent, "Wrong house."))
    expect correct_as(acme.client, sent, fields) fails e and e.code == "changed_elsewhere"
    expect line_in_report(acme.client, acme, sent.id).version
      == Version { ..sent, status: :returned, steps: 2 }
  })
}

test "a line that's handed in can be withdrawn but not deleted, and then written again" {
  play(() => {
    (acme, elm) = acme_and_a_home()
    sent = handed_in(acme, elm, replaced(:street))
    expect acme.client.send(Server.lines.delete(Seen.of(sent))) fails e
      and e.message == "That line has already been handed in."
    acme.client.send(Server.lines.withdraw(Seen.of(sent)))
    withdrawn = line_in_report(acme.client, acme, sent.id)
    expect withdrawn.version.status is :withdrawn and withdrawn.allowed.is_empty()
    _ = drafted(acme, elm, replaced(:street))
  })
}

test "someone who moves to another contractor leaves their lines behind" {
  play(() => {
    (acme, elm) = acme_and_a_home()
    draft = drafted(acme, elm, replaced(:street))
    signed_in("admin").send(Server.people.set_contractor(acme.user_id, hired("Brook", "bo").id))
    expect acme.client.send(Server.lines.delete(Seen.of(draft))) fails e and e.kind is :not_found
    expect acme.client.send(Server.reports.all(acme.id)) fails e and e.kind is :not_found
  })
}

test "a line is saved once, even if it's sent again after the server is killed" {
  play(() => {
    (acme, elm) = acme_and_a_home()
    same_call = acme.client.with_header("idempotency-key", "k1")
    id = same_call.send(Server.lines.write("1 Elm St", form_for(elm, replaced(:street))))
    kill()
    start([])
    expect same_call.send(Server.lines.write("1 Elm St", form_for(elm, replaced(:street)))) == id
    expect acme.client.send(Server.reports.all(acme.id)).totals.drafts == 1
  })
}

fn import_visits(crew: Crew, count: Int) {
  days = List.filled_by(count, i => "{2000 + i / 12}-{(i % 12 + 1).zero_pad(2)}-01")
  sheet = sheet_of(days.map(day => ("1 Elm St", saw(:street, :lead, day))))
  _ = crew.client.send(Server.imports.drafts(sheet))
}

const no_room = "You can have up to 50 lines at 1 Elm St that are drafts, waiting or returned."

test "a contractor's 51st unsettled line at an address is refused, however it comes" {
  play(() => {
    (acme, elm) = acme_and_a_home()
    at_oak = drafted(acme, add_home(signed_in("admin"), "2 Oak St"), saw(:private, :iron))
    expect import_visits(acme, 51) fails e and e.message == no_room
    expect acme.client.send(Server.reports.all(acme.id)).totals.drafts == 1

    import_visits(acme, 50)
    import_visits(acme, 50)  // Repeats take no room.
    expect drafted(acme, elm, saw(:private, :iron)) fails e and e.message == no_room
    expect correct_as(acme.client, at_oak, form_for(elm, saw(:private, :iron))) fails e
      and e.message == no_room
    _ = drafted(hired("Brook", "bo"), elm, saw(:private, :iron))
  })
}

test "settling a line makes room, and a full address's lines can still be corrected" {
  play(() => {
    ((acme, elm), admin) = (acme_and_a_home(), signed_in("admin"))
    import_visits(acme, 49)
    acme.client.send(Server.lines.withdraw(Seen.of(handed_in(acme, elm, saw(:private, :iron)))))
    settled = accepted(admin, acme, elm, saw(:private, :copper))
    _ = drafted(acme, elm, saw(:private, :plastic))

    // A return makes it 51.
    admin.send(returning(settled, "Look again."))
    returned = line_in_report(acme.client, acme, settled.id).version
    _ = correct_as(acme.client, returned, form_for(elm, saw(:private, :lead)))
    expect line_in_report(admin, acme, settled.id).version.status is :waiting
  })
}
