import test_tabs { open_tab, role }
import server/scenarios { anonymous, becomes_true, checkpoint }
import ./main { play }
import ./reset
import ./helpers/accounts { id_of, invited, join_by_form, mailed_code, signed_in }

test "an admin invites someone, changes their role, and disables them" with scenarios, test_tabs {
  play(() => {
    (office, since) = (signed_in("admin").open_tab("/account"), checkpoint())
    office.click("People")
    office.type("Their name", "ann")
    office.type("Their email", "ann@example.com")
    office.type("Their role", "author")
    office.click("Invite")
    anonymous().send(Server.reset.set_password(mailed_code("ann", since), "a-password"))

    ann = signed_in("ann")
    expect ann.send(Server.account.me()).role is :author
    office.click("Change ann@example.com")
    office.click(role(:menuitemradio, "Narrator"))
    expect ann.send(Server.account.me()).role is :narrator
    office.click("Change ann@example.com")
    office.click("Disable")
    expect ann.send(Server.account.me()) fails e and e.kind is :signed_out
  })
}

test "only an admin can invite, give a role or disable" with scenarios {
  play(() => {
    (ann, ann_id) = invited("ann", each(:waiting, :narrator, :researcher, :author, :producer))
    (_, bo_id) = invited("bo")
    inviting = Server.people.invite("cy", "cy@example.com", :waiting)
    expect ann.send(inviting) fails e and e.kind is :forbidden
    expect ann.send(Server.people.set_role(ann_id, :admin)) fails e and e.kind is :forbidden
    expect ann.send(Server.people.set_disabled(bo_id, true)) fails e and e.kind is :forbidden
  })
}

test "a newcomer sees nothing of the book until they have a role" with scenarios, test_tabs {
  play(() => {
    tab = open_tab("/")
    join_by_form(tab, "ann")
    expect tab.is_visible("You've joined. An admin now has to give you a role.")
    admin = signed_in("admin")
    admin.send(Server.people.set_role(id_of(admin, "ann"), :narrator))
    expect becomes_true(15s, () => tab.is_visible(role(:heading, "No chapter needs a retake")))
  })
}

test "an admin can disable another, even the first, but not themselves" with scenarios {
  play(() => {
    ((ann, ann_id), first) = (invited("ann", :admin), signed_in("admin"))
    ann.send(Server.people.set_disabled(id_of(ann, "Admin"), true))
    expect first.send(Server.people.list()) fails e and e.kind is :signed_out
    expect ann.send(Server.people.set_disabled(ann_id, true)) fails e and e.kind is :forbidden
  })
}
