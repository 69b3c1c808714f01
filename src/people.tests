import test_tabs { css }
import server/scenarios { checkpoint }
import ./helpers { accept, admin, id_of, invited, mailed_code, signed_in }
import ./main { play }
import ./people

test "an admin invites someone as an editor, demotes them, and disables them"
    with scenarios, test_tabs {
  play(() => {
    (office, since) = (admin().open_tab("/account"), checkpoint())
    office.click("People")
    office.click("Invite someone")
    office.type("Their name", "ann")
    office.type("Their email", "ann@example.com")
    office.type("Their role", "editor")
    office.click("Invite")
    expect accept(mailed_code("ann", since))

    ann = signed_in("ann")
    expect ann.send(Server.people.list()).size == 2
    office.click("Change ann@example.com")
    office.click("Make customer")
    expect ann.send(Server.people.list()) fails e and e.kind is :forbidden
    office.click("Change ann@example.com")
    office.click("Disable")
    expect ann.send(Server.people.list()) fails e and e.kind is :signed_out
  })
}

test "editors can't give a role, or change their equals or an admin" with scenarios {
  play(() => {
    ((ann, _), _) = (invited("ann", :editor), invited("bo", :editor))
    inviting = Server.people.invite("cy", "cy@example.com", :editor)
    expect ann.send(inviting) fails e and e.kind is :forbidden
    for person in ann.send(Server.people.list()) {
      expect ann.send(Server.people.set_disabled(person.id, true)) fails e and e.kind is :forbidden
    }
  })
}

test "an admin can disable another, even the first, but not themselves" with scenarios {
  play(() => {
    ((ann, ann_id), first) = (invited("ann", :admin), admin())
    ann.send(Server.people.set_disabled(id_of(ann, "admin"), true))
    expect first.send(Server.people.list()) fails e and e.kind is :signed_out
    expect ann.send(Server.people.set_disabled(ann_id, true)) fails e and e.kind is :forbidden
  })
}

test "a badge covers neither the name nor another badge" with scenarios, test_tabs {
  play(() => {
    staff = admin()
    staff.send(Server.people.invite("Wilhelmina Brown", "di@example.com", :customer))
    staff.send(Server.people.set_disabled(id_of(staff, "di"), true))
    tab = staff.open_tab("/people")
    tab.resize(each(390, 1280), 800)
    parts = css("tbody tr:last-child .person > *")
    expect tab.texts(parts) == ["Wilhelmina Brown", "Invited", "Disabled"]
    [name, first, second] = tab.bounding_boxes(parts) else never
    expect not name.overlaps(first) and not first.overlaps(second)
  })
}
