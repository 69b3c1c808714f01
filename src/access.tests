import extra/data_table { Query }
import server/access_test { Customer }
import server/scenarios { anonymous, wait }
import server/two_worlds
import ./choices
import ./coverage
import ./draft
import ./endings
import ./helpers {
  add_titled, admin, first_notice, invited, joined, question_for, remove_from_draft, rewrite,
  say_no, say_yes,
}
import ./main { play }
import ./people
import ./publishing

// This fails if a user can see or change what's another's, or use what's only for staff. It finds
// each export by itself, and is told only what's meant to be shared.
test "each route keeps users apart" with scenarios {
  set_time_limit(5m)
  access_test.run(play_with_notice, set_up_users, [
    :shared("/_calls/account/join"),
    :shared("/_calls/reset/*"),
    :shared("/_calls/notice/*"),
    // Everyone answers the same purposes.
    :shared_input("POST /_calls/choices/answer", "purpose_id"),
  ])
}

// The test above lets a `:shared` route send anything. This one plays a scene twice, changing only
// a secret, and fails if any route then sends an outsider something different.
test "only editors can tell what a customer's email address is" with scenarios {
  set_time_limit(5m)
  two_worlds.run(play, worlds => {
    (staff, (bo, _)) = (admin(), invited("bo"))
    _ = worlds.secretly_either(
      owner: staff,
      outsiders: [bo, anonymous()],
      () => staff.post_call(Server.people.invite("Ann", "ann@example.com", :customer)),
      () => staff.post_call(Server.people.invite("Ann", "amy@example.com", :customer)),
    )
    for outsider in [bo, anonymous()] { _ = outsider.post_call(Server.draft.start_from_example()) }
  })
}

test "only editors can tell how someone else answered, or what's in the draft" with scenarios {
  set_time_limit(5m)
  two_worlds.run(play, worlds => {
    ((editor, id), ann, (bo, _)) = (first_notice(), joined("ann"), invited("bo"))
    question = question_for(ann, id)
    _ = worlds.secretly_either(
      owner: editor,
      outsiders: [copy bo, anonymous()],
      () => {
        rewrite(editor, id, it => { it.title = "Adverts" })
        ann.post_call(Server.choices.answer(question, true))
      },
      () => {
        rewrite(editor, id, it => { it.title = "Surveys" })
        ann.post_call(Server.choices.answer(question, false))
      },
    )
    say_yes(bo, id)
    for outsider in [bo, anonymous()] { _ = outsider.post_call(Server.draft.start_from_example()) }
  })
}

const a_past_time = "2027-03-01T09:01"

fn play_with_notice(scene: fn()) {
  play(() => {
    _ = first_notice()
    wait(2m)
    scene()
  })
}

// What an editor may use follows `except`, so that a route that's added later is refused too.
const only_for_admins = """
  /_calls/people/* except /_calls/people/list /_calls/people/invite /_calls/people/withdraw
  /_calls/people/set_disabled /_calls/people/correct_name
  """

// This is called for each of two users, on one server. It makes the calls that the test can't get
// to succeed by itself.
fn set_up_users(name: Str) -> Customer {
  (user, signed_out, staff) = (joined(name), joined("old-{name}"), admin())
  expect signed_out.post("/_calls/sign_out", "").status() == 204
  ((clerk, _), (leaver, leaver_id)) =
    (invited("clerk-{name}", :editor), invited("left-{name}", :editor))
  (first_id, second_id) = (add_titled(staff, "First"), add_titled(staff, "Second"))
  staff.send(Server.draft.move_purpose(second_id, first_id))
  for id in [first_id, second_id] { remove_from_draft(staff, id) }

  choices = user.send(Server.choices.mine()) else panic("there's a notice")
  purpose_id = choices.topics[0].question.purpose_id
  say_yes(user, purpose_id)
  say_no(user, purpose_id)
  _ = staff.send(Server.coverage.summary(a_past_time))
  _ = staff.send(Server.coverage.roster(purpose_id, Query {}, a_past_time))
  _ = staff.send(Server.endings.list(purpose_id, Query {}, a_past_time))
  _ = add_titled(staff, "Unpublished for {name}")
  _ = staff.send(Server.publishing.review())
  Customer {
    people: [user],
    staff: [copy staff, copy clerk],  // They may see every user's data.
    staff_only: [
      "/_calls/people/*", "/_calls/coverage/*", "/_calls/draft/*", "/_calls/ledger/*",
      "/_calls/publishing/*", "/_calls/endings/*", "/sheets/*",
    ],
    refused: [(signed_out, "/_calls/account/my_name"), (clerk, only_for_admins)],
    leavers: [(leaver, staff.new_call(Server.people.set_disabled(leaver_id, true)))],
  }
}
