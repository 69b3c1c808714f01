// The editors' draft, with each purpose compared to the published version.
import calls
import icons { Icon }
import widgets/dialog
import ../../share/changes { Change }
import ../../src/draft { Overview }
import ./change_card { ChangeCard }
import ./draft_dialogs { OpeningDialog, OrderDialog }
import ./layout { EditorShell }

view DraftScreen() at "/draft" in EditorShell {
  live overview = await Server.draft.overview()
  live purposes = @overview.changes.filter(it => it.kind is not :removed).map(it => it.purpose)
  var is_editing_opening = false
  var is_ordering = false

  <title>"Draft"</title>
  <div class="stack reading-column">
    <DraftHeader overview={@overview}/>
    <div class="card stack">
      <header class="row">
        <h2>{@overview.opening.title}</h2>
        <button class="end" on.click={@is_editing_opening = true}>"Edit the opening"</button>
      </header>
      <p class="written">{@overview.opening.introduction}</p>
    </div>
    <header class="row">
      <h2 class="grow">"Purposes"</h2>
      if @purposes.size > 1 {
        <button class="ghost" on.click={@is_ordering = true}>
          <Icon name={icons.arrow_up_down}/>"Reorder"
        </button>
      }
      <a class="button" href="/draft/new"><Icon name={icons.plus}/>"Add a purpose"</a>
    </header>
    if @overview.changes.is_empty() { <NoPurposes/> }
    for change in @overview.changes key change.purpose.id {
      <ChangeCard change={change}><PurposeButtons change={change}/></ChangeCard>
    }
  </div>

  if @is_editing_opening {
    <OpeningDialog opening={@overview.opening} on.close={@is_editing_opening = false}/>
  }
  if @is_ordering {
    <OrderDialog purposes={@purposes} on.close={@is_ordering = false}/>
  }
}

view DraftHeader(overview: Overview) {
  <header class="row">
    <hgroup class="grow">
      <h1>"Draft of version {overview.current_number + 1}"</h1>
      if overview.is_changed or overview.current_number == 0 {
        <p>"Only editors can see this until it's published."</p>
      } else {
        <p>"Nothing has changed since version {overview.current_number}."</p>
      }
    </hgroup>
    if overview.is_changed {
      <a class="button primary" href="/draft/publish">"Review and publish"</a>
    }
  </header>
}

view NoPurposes() {
  <div class="empty">
    <Icon name={icons.list_checks}/>
    <p>"A purpose is one use of customers' data, which they can agree to or decline by itself."</p>
    <button on.click={await Server.draft.start_from_example()}>"Start from an example"</button>
  </div>
}

view PurposeButtons(change: Change) {
  live title = change.purpose.terms.title
  live decision = calls.deciding_on(change.purpose)

  action remove() {
    skip if running

    if await dialog.confirm(
      "Remove “{@title}” from the draft?",
      accept: "Remove",
      is_destructive: true,
    ) {
      await Server.draft.remove_purpose(@decision.seen)
    }
  }

  action restore() {
    skip if running

    if change.kind is :removed
        or await dialog.confirm(
          "Discard the changes to “{@title}”?",
          accept: "Discard",
          is_destructive: true,
        ) {
      await Server.draft.restore_purpose(@decision.seen)
    }
  }

  <div class="row">
    if change.kind is not :removed {
      <a class="button" href="/draft/purposes/{change.purpose.id}" aria-label="Edit {@title}">
        "Edit"
      </a>
      <button class="ghost" aria-label="Remove {@title}" on.click={remove()}>"Remove"</button>
    }
    if change.kind is not (:added | :unchanged) {
      <button class="ghost end" aria-label="Restore {@title} as published" on.click={restore()}>
        <Icon name={icons.undo_2}/>"Restore as published"
      </button>
    }
  </div>
}
