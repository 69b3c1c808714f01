import tasks
import test_tabs { BrowserTab, css, open_tab }
import server/scenarios { anonymous, day, kill, start, stored_rows, wait }
import ./coverage
import ./helpers {
  accept, admin, admins_tab, first_notice, id_of, invited, join_as, joined, listed, restart,
  send_invitation, signed_in,
}
import ./main { play }
import ./people
import ./reset
import ./roles { Role }
import ./story { mail_and_ads }

with scenarios

// ## When an admin leaves

test "disabling an admin cancels their open invitations as an editor or an admin, for good" {
  play(() => {
    (first, (bea, bea_id)) = (admin(), invited("bea", :admin))
    (cy, di) = (send_invitation(bea, "cy", :admin), send_invitation(bea, "di", :editor))
    eve = send_invitation(bea, "eve", :customer)
    expect accept(send_invitation(bea, "flo", :editor))
    first.send(Server.people.set_disabled(bea_id, true))
    first.send(Server.people.set_disabled(bea_id, false))

    expect not accept(cy) and not accept(di) and accept(eve)
    expect listed(signed_in("flo"))
      == ["Admin: admin", "bea: admin", "eve: customer", "flo: editor"]
    _ = joined("cy")
    expect listed(first).last() == "cy: customer"
  })
}

test "an invitation rests on the admin who last set its role, even after a restart" {
  play(() => {
    (first, (bea, bea_id)) = (admin(), invited("bea", :admin))
    cy = send_invitation(first, "cy", :customer)
    bea.send(Server.people.set_role(id_of(bea, "cy"), :admin))
    restart()
    first.send(Server.people.set_role(bea_id, :editor))
    expect not accept(cy)
  })
}

test "an invitation that's sent again rests on its new sender" {
  play(() => {
    (first, (bea, bea_id)) = (admin(), invited("bea", :admin))
    role = each(Role.editor, Role.admin)
    _ = send_invitation(bea, "di", role)
    second = send_invitation(first, "di", role)
    first.send(Server.people.set_disabled(bea_id, true))
    expect accept(second) and listed(signed_in("di")).last() == "di: {role.name}"
  })
}

test "People tells admins the rule, and drops an invitation as its admin is demoted"
    with test_tabs {
  play(() => {
    ((bea, _), tab) = (invited("bea", :admin), admin().open_tab("/account"))
    _ = send_invitation(bea, "cy", :admin)
    tab.click("People")
    expect tab.has_text(css(".alert"), "is canceled for good") and tab.is_visible("cy@example.com")
    tab.click("Change bea@example.com")
    tab.click("Make editor")
    expect not tab.is_visible("cy@example.com")
    expect bea.open_tab("/people").count(css(".alert")) == 0
  })
}

test "no invitation is left open by an admin who sends it as they're removed" {
  play(() => {
    (first, (bea, bea_id)) = (admin(), invited("bea", :admin))
    calls = [
      bea.new_call(Server.people.invite("cy", "cy@example.com", :admin)),
      first.new_call(
        each(Server.people.set_disabled(bea_id, true), Server.people.set_role(bea_id, :editor))
      ),
    ]

    simulate(only: [], () => {
      expect tasks.map_index(2, i => calls[i].send())[1].status() == 200
      expect listed(first).size == 2
    })
  })
}

test "a link that races its admin's removal either gives a lasting account or fails" {
  play(() => {
    (first, (bea, bea_id)) = (admin(), invited("bea", :admin))
    link = send_invitation(bea, "cy", :editor)
    calls = [
      anonymous().new_call(Server.reset.set_password(link, "a-password")),
      first.new_call(Server.people.set_disabled(bea_id, true)),
    ]

    simulate(only: [], () => {
      [accepting, disabling] = tasks.map_index(2, i => calls[i].send()) else never
      is_accepted = accepting.status() == 200
      expect disabling.status() == 200 and (is_accepted or accepting.contains("bad-link"))
      expect listed(first).has("cy: editor") == is_accepted
    })
  })
}

test "a demotion and its cancellations are saved together, even if the server crashes" {
  play(() => {
    (first, (bea, bea_id)) = (admin(), invited("bea", :admin))
    _ = send_invitation(bea, "cy", :admin)
    _ = simulate(() => first.post_call(Server.people.set_role(bea_id, :editor)))
    expect listed(first).has("cy: admin") == listed(first).has("bea: admin")
  })
}

// ## Disabling or canceling one

fn choose_in_menu(tab: BrowserTab, name: Str, item: Str) {
  tab.click("Change {name}@example.com")
  tab.click(item)
}

test "disabling an invitation ends its link for good, though it can be sent again" with test_tabs {
  play(() => {
    _ = mail_and_ads()
    link = send_invitation(admin(), "eve", :customer)
    tab = admins_tab("/people")
    for item in ["Disable", "Enable"] { choose_in_menu(tab, "eve", item) }
    expect tab.texts(css(".person > *")) == ["Admin", "eve", "Invited"] and not accept(link)
    wait(20m)
    expect accept(send_invitation(admin(), "eve", :customer))
  })
}

test "canceling an invitation ends its link, and frees its address" with test_tabs {
  play(() => {
    _ = mail_and_ads()
    link = send_invitation(admin(), "flo", :customer)
    tab = admins_tab("/people")
    choose_in_menu(tab, "flo", "Cancel the invitation")
    expect tab.texts(css(".person > *")) == ["Admin"] and not accept(link)
    expect join_as("flo", "Flo") == :joined
  })
}

// ## Expiry

test "once an invitation has expired, its addressee joins as a customer under their own name" {
  play(() => {
    (first, _) = first_notice()
    di = send_invitation(first, "di", :editor)
    expect accept(send_invitation(first, "flo", :editor))
    wait(day * 6)
    expect join_as("di", "Diana") == :invited
    wait(day + 2h)
    expect join_as("di", "Diana") == :joined and not accept(di)
    expect listed(signed_in("flo")) == ["Admin: admin", "flo: editor", "Diana: customer"]
    expect first.send(Server.coverage.summary())?.customer_count == 1
  })
}

test "sending an invitation again starts its week afresh" {
  play(() => {
    first = admin()
    _ = send_invitation(first, "eve", :customer)
    wait(day * 5)
    second = send_invitation(first, "eve", :customer)
    wait(day * 4)
    expect join_as("eve", "Eve") == :invited and accept(second)
  })
}

test "an invitation lasts just a week, despite a new role, a new link or a restart" {
  play(() => {
    first = admin()
    _ = send_invitation(first, "di", :customer)
    wait(day * 7 - 1m)
    first.send(Server.people.set_role(id_of(first, "di"), :editor))
    anonymous().send(Server.reset.send_link("di@example.com"))
    wait(5s)
    expect join_as("di", "Diana") == :invited
    kill()
    wait(2m)
    start([])
    wait(1m)
    expect listed(first) == ["Admin: admin"]
    expect stored_rows("names").size == 1 and stored_rows("invitations").is_empty()
  })
}

test "a disabled invitation holds its address past its week, until it's enabled" {
  play(() => {
    first = admin()
    _ = send_invitation(first, "di", :editor)
    first.send(Server.people.set_disabled(id_of(first, "di"), true))
    wait(day * 15)
    expect join_as("di", "Diana") == :disabled
    first.send(Server.people.set_disabled(id_of(first, "di"), false))
    wait(5s)
    expect join_as("di", "Diana") == :joined
  })
}

test "someone who asks for a new link is told that they can join instead" with test_tabs {
  play(() => {
    tab = open_tab("/forgot-password")
    tab.type("Email", "di@example.com")
    tab.click("Send a link")
    expect tab.screen().contains("has expired, create an account, or ask to be invited again.")
  })
}
