// One purpose as it's put to a customer, with the buttons that answer it.
import calls
import icons { Icon }
import locale
import ../../src/choices { LastAnswer, Topic }
import ../../share/growth
import ../../share/numbering { receipt_name }
import ../../share/standing { Standing }
import ./swaps { answer_guard }
import ./terms { TermsText }

pub view TopicCard(topic: Topic, on.answer) {
  live has_additions = topic.grew_from is some(before) and growth.has_grown(before, topic.terms)
  live guard = answer_guard()

  <article class="card stack purpose" aria-label={topic.terms.title} tabindex="-1">
    <header class="row">
      <h2 class="grow">{topic.terms.title}</h2>
      if @has_additions {
        <span class="badge warning">"Has grown since you agreed"</span>
      } else if topic.standing is :outgrown {
        <span class="badge warning">"Asked again"</span>
      } else if topic.standing is :unanswered {
        <span class="badge primary">"Not answered yet"</span>
      }
    </header>
    if topic.ended_in is some(version) {
      <p class="alert reason">
        <span>
          <a href="/notice/{version}">"Version {version}"</a>
          " asked for more, which ended your agreement."
          if not @has_additions { " What it added has since been dropped." }
        </span>
      </p>
    }
    <TermsText terms={topic.terms} before={topic.grew_from}/>
    <footer class="row">
      <p class="muted" role="status">
        if topic.last_answer is some(last) { <LastAnswerText last={last} topic={topic}/> }
      </p>
      <AnswerButtons key={@guard.stop_count} topic={topic} guard={@guard} on.answer={on.answer()}/>
    </footer>
  </article>
}

table past_tense(standing: Standing) -> Str {
  :declined  => "declined"
  :withdrawn => "withdrew"
  else       => "agreed"
}

view LastAnswerText(last: LastAnswer, topic: Topic) {
  "You {past_tense(topic.standing)} on {locale.moment_date(last.answered_at)}"

  // A purpose that has grown has marks on its data, recipients and keeping time instead.
  if last.is_reworded or (last.terms != topic.terms and topic.standing is not :outgrown) {
    ", when it was worded differently"
  }
  if topic.standing is :outgrown { ", but that no longer counts. " } else { ". " }
  <a href="/receipts/{last.receipt}">"Receipt {receipt_name(last.receipt)}"</a>
}

// Yes and no look alike, so that neither is pushed. Each keeps its place, so that a double click
// can't undo itself.
view AnswerButtons(topic: Topic, guard: answer_guard, on.answer) {
  live decision = calls.deciding_on(topic.question)
  live refusal = if topic.standing is :unanswered { "Decline" } else { "Withdraw" }

  fn answer(agrees: Bool) {
    on.answer()
    guard.answer(@decision.seen, agrees)
  }

  <div class="answers">
    match topic.standing {
      :declined => <span class="given"><Icon name={icons.x}/>"Declined"</span>
      :withdrawn => <span class="given"><Icon name={icons.x}/>"Withdrawn"</span>
      else => {
        <button
          aria-label="{@refusal}: {topic.terms.title}"
          disabled={guard.is_sending}
          on.click={answer(false)}
        >
          {@refusal}
        </button>
      }
    }
    if topic.standing is :covered {
      <span class="given success"><Icon name={icons.check}/>"Agreed"</span>
    } else {
      <button
        aria-label="Agree: {topic.terms.title}"
        disabled={not guard.can_agree}
        on.click={answer(true)}
      >
        "Agree"
      </button>
    }
  </div>
}
