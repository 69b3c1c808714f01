// The last look before a draft is published, which says what it will do to customers' agreements.
import calls
import router
import widgets/toasts
import ../../share/changes { ChangeKind }
import ../../src/coverage
import ../../src/coverage_replies { Tally }
import ../../src/publishing { Review }
import ./change_card { ChangeCard, OpeningChange }
import ./layout { EditorShell }
import ./swaps

view PublishScreen() at "/draft/publish" in EditorShell {
  live review = await Server.publishing.review()
  live summary = await Server.coverage.summary()

  <title>"Review and publish"</title>
  if @review is some(review) {
    <h1>"Review version {review.proposal.number}"</h1>
    <div class="with-aside">
      <Changes review={review} tallies={@summary?.tallies else []}/>
      <PublishForm review={review}/>
    </div>
  } else {
    <div class="empty">
      <h1>"The draft has no changes to publish"</h1>
      <a href="/draft">"Back to the draft"</a>
    </div>
  }
}

fn effect_of(kind: ChangeKind, covered: Int) -> Text {
  agreements = covered.with_noun("agreement", "agreements")
  match kind {
    :added => "Every customer will be asked."
    :grown => "{agreements} will end, and whoever had agreed will be asked again."
    :removed => "{agreements} will end."
    :narrowed | :reworded | :unchanged => "{agreements} will carry forward."
  }
}

view Changes(review: Review, tallies: [Tally]) {
  live unchanged_count = review.changes.count(change => change.kind is :unchanged)

  <div class="stack">
    if review.opening_before != review.opening {
      <div class="card stack">
        <h2>{review.opening.title}</h2>
        <OpeningChange before={review.opening_before else review.opening} after={review.opening}/>
      </div>
    } else if @unchanged_count == review.changes.size {
      <p>"Only the order of the purposes has changed."</p>
    }
    for change in review.changes if change.kind is not :unchanged key change.purpose.id {
      covered = tallies.first_where(tally => tally.purpose.id == change.purpose.id)?.covered else 0
      <ChangeCard change={change}>
        <p class="alert" class.warning={change.kind is :grown | :removed}>
          {effect_of(change.kind, covered)}
        </p>
      </ChangeCard>
    }
    if @unchanged_count > 0 {
      <p class="muted">
        "Agreements to {@unchanged_count.with_noun("unchanged purpose", "unchanged purposes")} will carry forward."
      </p>
    }
  </div>
}

view PublishForm(review: Review) {
  live decision = calls.deciding_on(review.proposal)
  live guard = swaps.publish_guard(review.proposal)

  <form
    class="card"
    on.submit={
      number = await @guard.publish(@decision.seen, form)
      toasts.show("Version {number} is published.", kind: :success)
      router.push("/coverage")
    }
  >
    <div>
      <label>
        "Summary of the changes"
        <textarea name="summary" rows="4" required></textarea>
      </label>
    </div>
    <p class="muted">
      "Anyone can read this in the notice's history. A published version can't be changed or taken back."
    </p>
    <button class="primary">"Publish"</button>
    <a href="/draft">"Back to the draft"</a>
  </form>
}
