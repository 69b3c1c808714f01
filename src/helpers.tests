// The steps that scenes share. story.tests adds those that take days.
import test_tabs { BrowserTab }
import server/scenarios {
  Checkpoint, Reply, TestClient, anonymous, as_user, becomes_true, checkpoint, kill, last_as_reply,
  start,
}
import ./account
import ./people { Person }
import ./reset
import ./roles { Role }

pub fn restart() {
  kill()
  start([])
}

// ## Accounts
// Whoever is called "ann" has the address ann@example.com, and every password is "a-password".

// The admin whom `play` starts the server with, newly signed in.
pub fn admin() -> TestClient { signed_in("admin") }

pub fn signed_in(name: Str) -> TestClient {
  signing_in = Server.account.sign_in("{name}@example.com", "a-password")
  as_user(name).with_login(anonymous().post_call(signing_in))
}

// Returns someone who has created their own account.
pub fn joined(name: Str) -> TestClient {
  since = checkpoint()
  _ = post_join(name, none)
  as_user(name).with_login(post_join(name, mailed_code(name, since)))
}

pub fn post_join(name: Str, code: Text?) -> Reply {
  anonymous().post_call(Server.account.join(name, "{name}@example.com", "a-password", code))
}

// Returns the code in the newest mail to them, which starts with that or with a link that ends in
// it.
pub fn mailed_code(name: Str, since: Checkpoint) -> Text {
  to_them: Text = "MAIL {name.lower_ascii()}@example.com"
  expect becomes_true(20s, () => not since.outgoing_calls(to_them).is_empty())
  line = copy last_as_reply(since.outgoing_calls(to_them)).body.lines()[0]
  Text(line.cut('#').1 else line)
}

pub type Joining = joined | invited | taken | disabled

// Creates an account with a mailed code, or says why that was refused.
pub fn join_as(name: Str, typed_name: Str) -> Joining {
  (email, since) = ("{name}@example.com", checkpoint())
  anonymous().send(Server.account.join(typed_name, email, "a-password", none))
  code = mailed_code(name, since)
  anonymous().send(Server.account.join(typed_name, email, "a-password", code)) catch e {
    if e.code == "invited" { return :invited }
    if e.code == "taken" { return :taken }
    expect e.message == "That account has been disabled."
    return :disabled
  }

  :joined
}

pub fn join_by_form(tab: BrowserTab, name: Str) {
  tab.click("Create an account")
  tab.type("Email", "{name}@example.com")
  tab.type("Name", name)
  tab.type("Password", "a-password")
  since = checkpoint()
  tab.click("Join")
  tab.type("Code", mailed_code(name, since))
  tab.click("Join")
}

pub fn sign_in_by_form(tab: BrowserTab, name: Str, password: Str) {
  tab.type("Email", "{name}@example.com")
  tab.type("Password", password)
  tab.click("Sign in")
}

// Returns someone who has accepted the admin's invitation, and their account's id.
pub fn invited(name: Str, role: Role = :customer) -> (TestClient, Text) {
  sender = admin()
  expect accept(send_invitation(sender, name, role))
  (signed_in(name), id_of(sender, name))
}

// Returns the code in the link that's mailed to them.
pub fn send_invitation(sender: TestClient, name: Str, role: Role) -> Text {
  since = checkpoint()
  sender.send(Server.people.invite(name, "{name}@example.com", role))
  mailed_code(name, since)
}

// Returns whether the link worked.
pub fn accept(link: Str) -> Bool {
  anonymous().send(Server.reset.set_password(link, "a-password")) catch e {
    expect e.code == "bad-link"
    return false
  }

  true
}

// What People says of everyone, as in "ann: customer".
pub fn listed(staff: TestClient) -> List<Text> {
  staff.send(Server.people.list()).map(person => name_and_role(person))
}

// The same for one person, or none if they aren't there.
pub fn listed_as(staff: TestClient, name: Str) -> Text? { name_and_role(try find(staff, name)) }

pub fn id_of(staff: TestClient, name: Str) -> Text {
  find(staff, name)?.id else panic("they aren't in People")
}

fn find(staff: TestClient, name: Str) -> Person? {
  staff.send(Server.people.list()).first_where(it => it.email == "{name}@example.com")
}

fn name_and_role(person: Person) -> Text { "{person.name}: {person.role.name}" }
