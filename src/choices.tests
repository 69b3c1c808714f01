import tasks
import server/scenarios { TestClient, anonymous, kill, start, wait }
import ./account { joined, signed_in }
import ./draft { add_titled, rewrite, seen_purpose }
import ./main { play }
import ./publishing { first_notice, publish_draft, republish }

with scenarios

pub fn topic_of(customer: TestClient, purpose_id: Str) -> Topic {
  topics = customer.send(Server.choices.mine())?.topics else []
  topics.first_where(it => it.question.purpose_id == purpose_id)
    else panic("it isn't in the notice")
}

pub fn question_for(customer: TestClient, purpose_id: Str) -> Seen<Question> {
  Seen.of(topic_of(customer, purpose_id).question)
}

pub fn say_yes(customer: TestClient, purpose_id: Str) {
  _ = customer.send(Server.choices.answer(question_for(customer, purpose_id), true))
}

pub fn say_no(customer: TestClient, purpose_id: Str) {
  _ = customer.send(Server.choices.answer(question_for(customer, purpose_id), false))
}

test "an answer from a replaced notice is refused, even if its own purpose is the same" {
  play(() => {
    ((editor, id), ann) = (first_notice(), joined("ann"))
    if each(false, true) { say_yes(ann, id) }
    stale = question_for(ann, id)
    _ = add_titled(editor, "Surveys")
    publish_draft(editor)
    expect ann.send(Server.choices.answer(stale, each(false, true))) fails e
      and e.message.starts_with("The notice has been replaced")
    expect topic_of(ann, id).question.last_receipt == stale.value.last_receipt
  })
}

test "nobody answers a draft, a future version, or without signing in" {
  play(() => {
    ((editor, id), ann) = (first_notice(), joined("ann"))
    drafted = Question { version: 1, purpose_id: add_titled(editor, "Surveys"), last_receipt: none }
    expect ann.send(Server.choices.answer(Seen.of(drafted), true)) fails e and e.kind is :not_found
    future = Question { version: 2, purpose_id: id, last_receipt: none }
    expect ann.send(Server.choices.answer(Seen.of(future), true)) fails e and e.kind is :invalid
    expect anonymous().send(Server.choices.answer(question_for(ann, id), true)) fails e
      and e.kind is :signed_out
  })
}

test "a late yes doesn't undo a withdrawal, but a late no is accepted" {
  play(() => {
    ((_, id), ann) = (first_notice(), joined("ann"))
    stale = question_for(ann, id)
    say_yes(ann, id)
    expect ann.send(Server.choices.answer(stale, false)) == 2
    expect ann.send(Server.choices.answer(stale, true)) fails e
      and e.message.starts_with("You've since answered this")
    expect topic_of(ann, id).standing == :withdrawn
  })
}

test "customers who answer at once, each from two devices, get one receipt each" {
  play(() => {
    (_, id) = first_notice()
    customers = ["ann", "bo", "cy"].map(name => joined(name))
    call = Server.choices.answer(question_for(customers[0], id), true)
    simulate(only: [], () => {
      numbers = tasks.map_index(6, i => customers[i % 3].send(call))
      expect numbers[..3].sorted() == [1, 2, 3] and numbers[3..] == numbers[..3]
    })
  })
}

test "an answer is recorded once, even if the server crashes or its disk fails" {
  play(() => {
    ((_, id), ann) = (first_notice(), joined("ann"))
    call = Server.choices.answer(question_for(ann, id), true)
    _ = simulate(() => ann.post_call(call))
    expect ann.send(call) == 1 and topic_of(ann, id).standing == :covered
  })
}

test "an agreement outlasts a restart, its keeping time and growth that's only drafted" {
  play(() => {
    (editor, id) = first_notice()
    republish(editor, id, it => { it.months = 1 })
    say_yes(joined("ann"), id)
    rewrite(editor, id, it => { it.months = 2 })
    kill()
    wait(24h * 40)
    start([])
    expect topic_of(signed_in("ann"), id).standing == :covered
  })
}

test "a purpose that's removed and added again is asked afresh" {
  play(() => {
    ((editor, id), ann) = (first_notice(), joined("ann"))
    say_yes(ann, id)
    seen = seen_purpose(editor, id)
    editor.send(Server.draft.remove_purpose(seen))
    publish_draft(editor)
    expect editor.send(Server.draft.restore_purpose(seen)) fails e and e.kind is :not_found
    new_id = add_titled(editor, "Newsletter")
    publish_draft(editor)
    expect topic_of(ann, new_id).standing == :unanswered
  })
}
