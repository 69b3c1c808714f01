import server/scenarios { TestClient, anonymous, checkpoint, kill, start }
import ./account { joined, mailed_code, signed_in }
import ./main { play }
import ./people { id_of, invited }
import ./reset
import ./roles { Role }

with scenarios

// Returns the code in the link that's mailed to them.
pub fn send_invitation(sender: TestClient, name: Str, role: Role) -> Text {
  since = checkpoint()
  sender.send(Server.people.invite(name, "{name}@example.com", role))
  mailed_code(name, since)
}

// Returns whether the link worked.
pub fn accept(link: Str) -> Bool {
  anonymous().send(Server.reset.set_password(link, "a-password")) catch e {
    expect e.code == "bad-link"
    return false
  }

  true
}

// Creates an account with a mailed code. Returns false if its address isn't free.
pub fn join_as(name: Str, typed_name: Str) -> Bool {
  (email, since) = ("{name}@example.com", checkpoint())
  anonymous().send(Server.account.join(typed_name, email, "a-password", none))
  code = mailed_code(name, since)
  anonymous().send(Server.account.join(typed_name, email, "a-password", code)) catch e {
    expect e.code == "invited" or e.code == "taken"
    return false
  }

  true
}

fn listed(staff: TestClient) -> List<Text> {
  staff.send(Server.people.list()).map(person => "{person.name}: {person.role.name}")
}

// ## When an admin leaves

test "disabling an admin cancels their open invitations as an editor or an admin, for good" {
  play(() => {
    (first, (bea, bea_id)) = (signed_in("admin"), invited("bea", :admin))
    (cy, di) = (send_invitation(bea, "cy", :admin), send_invitation(bea, "di", :editor))
    eve = send_invitation(bea, "eve", :customer)
    expect accept(send_invitation(bea, "flo", :editor))
    first.send(Server.people.set_disabled(bea_id, true))
    first.send(Server.people.set_disabled(bea_id, false))

    expect not accept(cy) and not accept(di) and accept(eve)
    expect listed(signed_in("flo"))
      == ["Admin: admin", "bea: admin", "eve: customer", "flo: editor"]
    _ = joined("cy")
    expect listed(first).last() == "cy: customer"
  })
}

test "an invitation rests on the admin who last set its role, even after a restart" {
  play(() => {
    (first, (bea, bea_id)) = (signed_in("admin"), invited("bea", :admin))
    cy = send_invitation(first, "cy", :customer)
    bea.send(Server.people.set_role(id_of(bea, "cy"), :admin))
    kill()
    start([])
    first.send(Server.people.set_role(bea_id, :editor))
    expect not accept(cy)
  })
}

test "an invitation that's sent again rests on its new sender" {
  play(() => {
    (first, (bea, bea_id)) = (signed_in("admin"), invited("bea", :admin))
    role = each(Role.editor, Role.admin)
    _ = send_invitation(bea, "di", role)
    second = send_invitation(first, "di", role)
    first.send(Server.people.set_disabled(bea_id, true))
    expect accept(second) and listed(signed_in("di")).last() == "di: {role.name}"
  })
}
