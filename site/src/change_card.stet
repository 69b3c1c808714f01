// Shows how a wording differs from the one before it, in the draft and in the notice's history.
import extra/diff_view
import extra/prose_diff
import ../../share/changes { Change, ChangeKind }
import ../../share/wording { Opening }
import ./terms { TermsFacts }

table kind_label(kind: ChangeKind) -> Str {
  :added     => "New"
  :grown     => "Asks for more"
  :narrowed  => "Asks for less"
  :reworded  => "Reworded"
  :unchanged => "Unchanged"
  :removed   => "Removed"
}

table kind_tone(kind: ChangeKind) -> Literal {
  :added                  => "primary"
  :grown                  => "warning"
  :narrowed               => "success"
  :reworded or :unchanged => ""
  :removed                => "danger"
}

pub view ChangeCard(change: Change, children: view()) {
  live after = change.purpose.terms
  live before = change.before else @after

  <article class="card stack purpose" aria-label={@after.title}>
    <header class="row">
      <h2 class="grow">{@after.title}</h2>
      <span class="badge {kind_tone(change.kind)}">{kind_label(change.kind)}</span>
    </header>
    <FormerTitle before={@before.title} after={@after.title}/>
    <ComparedText before={@before.explanation} after={@after.explanation}/>
    <TermsFacts terms={@after} before={@before}/>
    children()
  </article>
}

pub view OpeningChange(before: Opening, after: Opening) {
  <FormerTitle before={before.title} after={after.title}/>
  <ComparedText before={before.introduction} after={after.introduction}/>
}

view FormerTitle(before: Str, after: Str) {
  if before != after { <p class="muted">"It was called “{before}”."</p> }
}

view ComparedText(before: Str, after: Str) {
  if before == after {
    <p class="written">{after}</p>
  } else {
    <diff_view.Prose
      before={prose_diff.from_text(before)}
      after={prose_diff.from_text(after)}
      whole_text={true}
    />
  }
}
