// The steps that scenes share. story.tests adds those that take days.
import calls { Edit, Seen }
import csv
import test_tabs { BrowserTab, css }
import server/scenarios {
  Checkpoint, Reply, TestClient, anonymous, as_user, becomes_true, checkpoint, kill, last_as_reply,
  start, wait,
}
import ../share/samples { newsletter }
import ../share/wording { Opening, Purpose, Terms }
import ./account
import ./choices { Question, Topic }
import ./draft
import ./notice
import ./people { Person }
import ./publishing { Proposal }
import ./reset
import ./roles { Role }

pub fn restart() {
  kill()
  start([])
}

// ## Accounts
// Whoever is called "ann" has the address ann@example.com, and every password is "a-password".

// The admin whom `play` starts the server with, newly signed in.
pub fn admin() -> TestClient { signed_in("admin") }

pub fn signed_in(name: Str) -> TestClient {
  signing_in = Server.account.sign_in("{name}@example.com", "a-password")
  as_user(name).with_login(anonymous().post_call(signing_in))
}

// Returns someone who has created their own account.
pub fn joined(name: Str) -> TestClient {
  since = checkpoint()
  _ = post_join(name, none)
  as_user(name).with_login(post_join(name, mailed_code(name, since)))
}

pub fn post_join(name: Str, code: Text?) -> Reply {
  anonymous().post_call(Server.account.join(name, "{name}@example.com", "a-password", code))
}

// Returns the code in the newest mail to them, which starts with that or with a link that ends in
// it.
pub fn mailed_code(name: Str, since: Checkpoint) -> Text {
  to_them: Text = "MAIL {name.lower_ascii()}@example.com"
  expect becomes_true(20s, () => not since.outgoing_calls(to_them).is_empty())
  line = copy last_as_reply(since.outgoing_calls(to_them)).body.lines()[0]
  Text(line.cut('#').1 else line)
}

pub type Joining = joined | invited | taken | disabled

// Creates an account with a mailed code, or says why that was refused.
pub fn join_as(name: Str, typed_name: Str) -> Joining {
  (email, since) = ("{name}@example.com", checkpoint())
  anonymous().send(Server.account.join(typed_name, email, "a-password", none))
  code = mailed_code(name, since)
  anonymous().send(Server.account.join(typed_name, email, "a-password", code)) catch e {
    if e.code == "invited" { return :invited }
    if e.code == "taken" { return :taken }
    expect e.message == "That account has been disabled."
    return :disabled
  }

  :joined
}

pub fn join_by_form(tab: BrowserTab, name: Str) {
  tab.click("Create an account")
  tab.type("Email", "{name}@example.com")
  tab.type("Name", name)
  tab.type("Password", "a-password")
  since = checkpoint()
  tab.click("Join")
  tab.type("Code", mailed_code(name, since))
  tab.click("Join")
}

pub fn sign_in_by_form(tab: BrowserTab, name: Str, password: Str) {
  tab.type("Email", "{name}@example.com")
  tab.type("Password", password)
  tab.click("Sign in")
}

// Returns someone who has accepted the admin's invitation, and their account's id.
pub fn invited(name: Str, role: Role = :customer) -> (TestClient, Text) {
  sender = admin()
  expect accept(send_invitation(sender, name, role))
  (signed_in(name), id_of(sender, name))
}

// Returns the code in the link that's mailed to them.
pub fn send_invitation(sender: TestClient, name: Str, role: Role) -> Text {
  since = checkpoint()
  sender.send(Server.people.invite(name, "{name}@example.com", role))
  mailed_code(name, since)
}

// Returns whether the link worked.
pub fn accept(link: Str) -> Bool {
  anonymous().send(Server.reset.set_password(link, "a-password")) catch e {
    expect e.code == "bad-link"
    return false
  }

  true
}

// What People says of everyone, as in "ann: customer".
pub fn listed(staff: TestClient) -> List<Text> {
  staff.send(Server.people.list()).map(person => name_and_role(person))
}

// The same for one person, or none if they aren't there.
pub fn listed_as(staff: TestClient, name: Str) -> Text? { name_and_role(try find(staff, name)) }

pub fn id_of(staff: TestClient, name: Str) -> Text {
  find(staff, name)?.id else panic("they aren't in People")
}

fn find(staff: TestClient, name: Str) -> Person? {
  staff.send(Server.people.list()).first_where(it => it.email == "{name}@example.com")
}

fn name_and_role(person: Person) -> Text { "{person.name}: {person.role.name}" }

// ## The notice

pub fn add_titled(editor: TestClient, title: Str) -> Text {
  editor.send(Server.draft.add_purpose(Terms { ..newsletter, title }))
}

// Changes a purpose in the draft.
pub fn rewrite(editor: TestClient, id: Str, change: fn(edit Terms)) {
  before = editor.send(Server.draft.terms(id))
  var after = copy before
  change(edit after)
  _ = editor.send(Server.draft.update_purpose(id, Edit.of(before, after)))
}

pub fn rewrite_opening(editor: TestClient, change: fn(edit Opening)) {
  before = editor.send(Server.draft.overview()).opening
  var after = copy before
  change(edit after)
  _ = editor.send(Server.draft.update_opening(Edit.of(before, after)))
}

pub fn seen_purpose(editor: TestClient, id: Str) -> Seen<Purpose> {
  Seen.of(Purpose { id, terms: editor.send(Server.draft.terms(id)) })
}

pub fn remove_from_draft(editor: TestClient, id: Str) {
  editor.send(Server.draft.remove_purpose(seen_purpose(editor, id)))
}

pub fn reviewed(editor: TestClient) -> Seen<Proposal> {
  Seen.of((editor.send(Server.publishing.review()) else panic("nothing to publish")).proposal)
}

pub fn publish_draft(editor: TestClient, summary: Str = "We've updated the notice.") {
  _ = editor.send(Server.publishing.publish(reviewed(editor), summary))
}

// Publishes a first version whose one purpose is "Newsletter". Returns the admin and its id.
pub fn first_notice() -> (TestClient, Text) {
  editor = admin()
  id = add_titled(editor, "Newsletter")
  publish_draft(editor, "Our first notice.")
  (editor, id)
}

// Publishes a version in which one purpose has changed.
pub fn republish(editor: TestClient, id: Str, change: fn(edit Terms)) {
  rewrite(editor, id, change)
  publish_draft(editor)
}

pub fn publish_without(editor: TestClient, id: Str) {
  remove_from_draft(editor, id)
  publish_draft(editor)
}

pub fn published_months(number: Int) -> Int {
  anonymous().send(Server.notice.numbered(number)).wording.purposes[0].terms.months
}

// ## Answers

pub fn topic_of(customer: TestClient, purpose_id: Str) -> Topic {
  topics = customer.send(Server.choices.mine())?.topics else []
  topics.first_where(it => it.question.purpose_id == purpose_id)
    else panic("it isn't in the notice")
}

pub fn question_for(customer: TestClient, purpose_id: Str) -> Seen<Question> {
  Seen.of(topic_of(customer, purpose_id).question)
}

pub fn say_yes(customer: TestClient, purpose_id: Str) {
  _ = customer.send(Server.choices.answer(question_for(customer, purpose_id), true))
}

pub fn say_no(customer: TestClient, purpose_id: Str) {
  _ = customer.send(Server.choices.answer(question_for(customer, purpose_id), false))
}

// Newsletter grows in version 2, and Surveys doesn't. Returns the admin and Newsletter's id.
//
//   Customer  Newsletter (receipts)  Surveys (receipt)
//   ann       covered (1, 8)         covered (5)
//   bo        asked again (2)        covered (6)
//   cy        withdrawn (3, 9)       covered (7)
//   di        declined (4)           not answered
//   ed        covered (10)           not answered
//   flo       not answered           not answered
pub fn six_customers() -> (TestClient, Text) {
  editor = admin()
  (news, surveys) = (add_titled(editor, "Newsletter"), add_titled(editor, "Surveys"))
  publish_draft(editor)
  [_, ed, di, cy, bo, ann] =
    ["flo", "ed", "di", "cy", "bo", "ann"].map(name => joined(name)) else never
  for customer in [ann, bo, cy] { say_yes(customer, news) }
  say_no(di, news)
  for customer in [ann, bo, cy] { say_yes(customer, surveys) }

  republish(editor, news, it => { it.months = 24 })
  say_yes(ann, news)
  say_no(cy, news)
  say_yes(ed, news)
  (editor, news)
}

// ## Screens and spreadsheets

pub fn admins_tab(address: Str) -> BrowserTab { admin().open_tab(address) }

pub fn column(tab: BrowserTab, position: Int) -> List<Text> {
  tab.texts(css("tbody tr > :nth-child({position})"))
}

// Types in a table's search box, and waits for its rows.
pub fn search_for(tab: BrowserTab, words: Str) {
  tab.type(css("input[type=search]"), words)
  wait(2s)
}

pub fn receipts_found(tab: BrowserTab, search: Str) -> List<Text> {
  search_for(tab, search)
  tab.texts(css("tbody a"))
}

pub fn add_name(tab: BrowserTab, field: Str, name: Str) {
  tab.type(field, name)
  tab.press_in(field, "enter")
}

// A spreadsheet's lines, each with bars between its cells.
pub fn sheet_lines(address: Str) -> List<Text> {
  csv.rows(admin().get(address).body.replace("\u{feff}", ""), ',').map(cells => cells.join("|"))
}
