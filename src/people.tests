import test_tabs { css, open_tab }
import server/scenarios { anonymous, becomes_true, checkpoint }
import ./account
import ./contractors
import ./helpers { hired, id_of, invited, join_by_form, mailed_code, signed_in }
import ./main { play }
import ./people
import ./reset

test "an admin invites someone as an officer, demotes them, and disables them"
    with scenarios, test_tabs {
  play(() => {
    (office, since) = (signed_in("admin").open_tab("/account"), checkpoint())
    office.click("People")
    office.click("Invite someone")
    office.type("Their name", "ann")
    office.type("Their email", "ann@example.com")
    office.type("Their role", "officer")
    office.click("Invite")
    anonymous().send(Server.reset.set_password(mailed_code("ann", since), "a-password"))

    ann = signed_in("ann")
    expect ann.send(Server.people.list()).size == 2
    office.click("Change ann@example.com")
    office.click("Make contractor")
    expect ann.send(Server.people.list()) fails e and e.kind is :forbidden
    office.click("Change ann@example.com")
    office.click("Disable")
    expect ann.send(Server.people.list()) fails e and e.kind is :signed_out
  })
}

test "an officer can't give a role, or change their equals or an admin" with scenarios {
  play(() => {
    ((ann, _), _) = (invited("ann", :officer), invited("bo", :officer))
    inviting = Server.people.invite(:officer, "cy", "cy@example.com", none)
    expect ann.send(inviting) fails e and e.kind is :forbidden
    for person in ann.send(Server.people.list()) {
      expect ann.send(Server.people.set_disabled(person.id, true)) fails e and e.kind is :forbidden
    }
  })
}

test "an admin can disable another, even the first, but not themselves" with scenarios {
  play(() => {
    ((ann, ann_id), first) = (invited("ann", :admin), signed_in("admin"))
    ann.send(Server.people.set_disabled(id_of(ann, "admin"), true))
    expect first.send(Server.people.list()) fails e and e.kind is :signed_out
    expect ann.send(Server.people.set_disabled(ann_id, true)) fails e and e.kind is :forbidden
  })
}

test "a newcomer waits until an officer puts them with a contractor" with scenarios, test_tabs {
  play(() => {
    _ = hired("Acme", "ann")
    newcomer = open_tab("/addresses")
    join_by_form(newcomer, "bo")
    expect newcomer.is_visible("You've joined")

    office = signed_in("admin").open_tab("/people")
    employers = css("tbody .works-for")
    expect office.texts(employers) == ["The program, as an admin", "Acme", "Waiting to be let in"]
    office.click("Change bo@example.com")
    office.click("Put with Acme")
    expect office.texts(employers) == ["The program, as an admin", "Acme", "Acme"]
    expect becomes_true(15s, () => newcomer.has_text(css("h1"), "Addresses"))
  })
}

test "an invitation puts someone with the contractor that it names" with scenarios, test_tabs {
  play(() => {
    _ = hired("Acme", "ann")
    office = invited("olga", :officer).0.open_tab("/people")
    office.click("Invite someone")
    office.type("Their name", "bo")
    office.type("Their email", "bo@example.com")
    office.type("Their contractor", "Acme")
    office.click("Invite")
    expect signed_in("admin").send(Server.contractors.list())[0].people == 2
  })
}

test "a withdrawn invitation leaves nobody on the lists, and its link is refused" with scenarios {
  play(() => {
    (acme, admin, since) = (hired("Acme", "ann"), signed_in("admin"), checkpoint())
    admin.send(Server.people.invite(:contractor, "Cy", "cy@example.com", some(copy acme.id)))
    code = mailed_code("cy", since)
    admin.send(Server.people.withdraw(id_of(admin, "cy")))
    expect admin.send(Server.people.list()).map(it => it.name).sorted() == ["Admin", "ann"]
    expect admin.send(Server.contractors.list())[0].people == 1
    expect anonymous().send(Server.reset.set_password(code, "a-password")) fails e
      and e.message == "This link has been used or has expired."
  })
}

test "someone who is disabled can't sign in, and has the same contractor once they're enabled"
    with scenarios {
  play(() => {
    (acme, admin) = (hired("Acme", "ann"), signed_in("admin"))
    admin.send(Server.people.set_disabled(acme.user_id, true))
    expect anonymous().send(Server.account.sign_in("ann@example.com", "a-password")) fails e
      and e.message == "That account has been disabled."
    admin.send(Server.people.set_disabled(acme.user_id, false))
    expect signed_in("ann").send(Server.account.me()).employer?.name == "Acme"
  })
}

test "nobody is both an officer and a contractor's" with scenarios {
  play(() => {
    (acme, admin) = (hired("Acme", "ann"), signed_in("admin"))
    admin.send(Server.people.set_role(acme.user_id, :officer))
    expect acme.client.send(Server.account.me()).employer is none
    expect admin.send(Server.people.set_contractor(acme.user_id, acme.id)) fails e
      and e.message == "An officer can't also work for a contractor."
    admin.send(Server.people.set_role(acme.user_id, :contractor))
    expect acme.client.send(Server.account.me()) fails e and e.code == "waiting"
  })
}
