// What one account can make the server keep, counting the store's own rows.
import server/scenarios { TestClient, anonymous, served_routes, stored_rows, wait }
import ./account
import ./choices
import ./helpers { first_notice, joined, question_for, say_no, say_yes, signed_in, topic_of }
import ./main { play }
import ./story { mail_and_ads }

with scenarios

type Repeated = same_name | new_name | standing_yes | no | canceled_yes | refused_yes

// The last two are sent as the page would, which has the store keep their keys too.
fn repeat(customer: TestClient, kind: Repeated, id: Str, first: Int, count: Int) {
  seen = question_for(customer, id)
  answer: Text = `{"seen":{"version":9,"purpose_id":"gone"},"agrees":true}`
  for number in first..first + count {
    page = customer.with_header("idempotency-key", "key-{number}").with_header("stet-repeat", "2")
    _ = match kind {
      :same_name => customer.post_call(Server.account.change_name("bo"))
      :new_name => customer.post_call(Server.account.change_name("Bo {number}"))
      :standing_yes | :no => customer.post_call(Server.choices.answer(seen, kind is not :no))
      :canceled_yes => page.post("/_calls/choices/answer", "\{\"stet-cancel\":{answer}}")
      :refused_yes => page.post("/_calls/choices/answer", answer)
    }
  }
}

test "whatever a customer repeats, the server stops keeping more, and others can withdraw" {
  set_time_limit(5m)
  play(() => {
    ((_, id), ann, bo, kind) = (first_notice(), joined("ann"), joined("bo"), each(Repeated.all))
    for customer in [ann, bo] { say_yes(customer, id) }
    repeat(bo, kind, id, 0, 6_000)
    rows = stored_rows().size
    repeat(bo, kind, id, 6_000, 100)
    expect stored_rows().size <= rows
    say_no(ann, id)
    expect topic_of(ann, id).standing == :withdrawn
  })
}

test "an account that has made 6,000 calls can still read, and can withdraw a day later" {
  set_time_limit(5m)
  play(() => {
    ((mail, _), bo) = (mail_and_ads(), joined("bo"))
    say_yes(bo, mail)
    for _ in 0..5_999 { bo.send(Server.account.change_name("bo")) }
    withdrawal = Server.choices.answer(question_for(bo, mail), false)
    expect bo.post_call(withdrawal).status() == 429
    expect topic_of(signed_in("bo"), mail).standing == :covered
    wait(23h)
    expect signed_in("bo").post_call(withdrawal).status() == 429
    wait(2h)
    expect signed_in("bo").send(withdrawal) == 2
  })
}

// Each would take ten times its size while it's read, and a few at once fill a small server.
test "a customer's or a visitor's long request isn't read" {
  play(() => {
    (caller, body) = (each(joined("bo"), anonymous()), " ".repeat(100_000))
    for (method, path) in served_routes() {
      if method == "POST" { expect caller.post(path, body).status() is 401 | 403 | 413 }
    }
  })
}
