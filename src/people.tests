import test_tabs { open_tab }
import server/scenarios { anonymous, checkpoint, wait }
import ./account
import ./helpers/users { id_of, invited, mailed_code, signed_in }
import ./main { play }
import ./people
import ./reset

test "an admin invites someone as a lead, demotes them, and disables them"
    with scenarios, test_tabs {
  play(() => {
    (office, since) = (signed_in("admin").open_tab("/account"), checkpoint())
    office.click("People")
    office.type("Their name", "ann")
    office.type("Their email", "ann@example.com")
    office.type("Their role", "lead")
    office.click("Invite")
    anonymous().send(Server.reset.set_password(mailed_code("ann", since), "a-password"))

    ann = signed_in("ann")
    expect ann.send(Server.people.list()).size == 2
    office.click("Make ann@example.com technician")
    expect ann.send(Server.people.list()) fails e and e.kind is :forbidden
    office.click("Disable ann@example.com")
    expect ann.send(Server.people.list()) fails e and e.kind is :signed_out
  })
}

test "a lead can't give a role, or change their equals or an admin" with scenarios {
  play(() => {
    ((ann, _), _) = (invited("ann", :lead), invited("bo", :lead))
    inviting = Server.people.invite("cy", "cy@example.com", :lead)
    expect ann.send(inviting) fails e and e.kind is :forbidden
    for person in ann.send(Server.people.list()) {
      expect ann.send(Server.people.set_disabled(person.id, true)) fails e and e.kind is :forbidden
    }
  })
}

test "an admin can disable another, even the first, but not themselves" with scenarios {
  play(() => {
    ((ann, ann_id), first) = (invited("ann", :admin), signed_in("admin"))
    ann.send(Server.people.set_disabled(id_of(ann, "admin"), true))
    expect first.send(Server.people.list()) fails e and e.kind is :signed_out
    expect ann.send(Server.people.set_disabled(ann_id, true)) fails e and e.kind is :forbidden
  })
}

test "a lead invites a technician, who can't invite anyone" with scenarios {
  play(() => {
    ((lee, _), since) = (invited("lee", :lead), checkpoint())
    lee.send(Server.people.invite("cy", "cy@example.com", :technician))
    anonymous().send(Server.reset.set_password(mailed_code("cy", since), "a-password"))
    cy = signed_in("cy")
    expect not cy.send(Server.account.is_lead())
    expect cy.send(Server.people.invite("di", "di@example.com", :technician)) fails e
      and e.kind is :forbidden
  })
}

test "a lead can't rename or demote someone by inviting them again" with scenarios {
  play(() => {
    ((lee, _), _, admin) = (invited("lee", :lead), invited("ann"), signed_in("admin"))
    admin.send(Server.people.invite("cy", "cy@example.com", :admin))
    before = admin.send(Server.people.list())
    address = each("ann@example.com", "admin@example.com", "cy@example.com")
    expect lee.send(Server.people.invite("Someone else", address, :technician)) fails _
    expect admin.send(Server.people.list()) == before
  })
}

test "someone whose invitation is withdrawn can't get in until they're invited again"
    with scenarios {
  play(() => {
    ((lee, _), inviting) =
      (invited("lee", :lead), Server.people.invite("cy", "cy@example.com", :technician))
    first = checkpoint()
    lee.send(inviting)
    code = mailed_code("cy", first)
    lee.send(Server.people.withdraw(id_of(lee, "cy")))
    expect lee.send(Server.people.list()).map(it => it.name).sorted() == ["Admin", "lee"]
    expect anonymous().send(Server.reset.set_password(code, "a-password")) fails e
      and e.message == "This link has been used or has expired."

    since = checkpoint()
    expect anonymous().send(Server.account.join("cy", "cy@example.com", "a-password", none)) fails e
      and e.message == "You need an invitation to join."
    wait(1m)
    expect since.outgoing_calls("MAIL").is_empty()

    lee.send(inviting)
    anonymous().send(Server.reset.set_password(mailed_code("cy", since), "a-password"))
    expect signed_in("cy").send(Server.account.my_name()) == "cy"
  })
}
