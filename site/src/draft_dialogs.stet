// The dialogs that edit the draft's opening, and put its purposes in order.
import editing { Draft }
import extra/sortable { Sortable }
import ../../share/wording { Opening, Purpose }
import ../../src/draft
import ./layout { CarefulDialog, Field }

pub view OpeningDialog(opening: Opening, on.close) {
  var typed = Draft.of(opening)

  <CarefulDialog label="The notice's opening" form_id="opening" on.close={on.close()}>
    <form
      id="opening"
      edits={edit @typed}
      key={1}
      on.submit={
        await Server.draft.update_opening(form)
        on.close()
      }
    >
      <h2>"The opening"</h2>
      <Field label="Title" value={edit @typed.title} required/>
      <div>
        <label>
          "Introduction" <textarea rows="5" value={edit @typed.introduction} required></textarea>
        </label>
      </div>
      <footer>
        <button type="button" on.click={on.close()}>"Cancel"</button>
        <button class="primary">"Save to the draft"</button>
      </footer>
    </form>
  </CarefulDialog>
}

pub view OrderDialog(purposes: List<Purpose>, on.close) {
  // Moves that are still on their way to the server are shown as if they'd been saved.
  live ordered = {
    var rows = copy purposes
    for call in Server.draft.move_purpose.pending {
      from = rows.find_where(it => it.id == call.args.id) else continue
      moved = rows.remove(from)
      rows.insert(rows.find_where(it => it.id == call.args.next_id) else rows.size, moved)
    }

    rows
  }

  <CarefulDialog label="Order of the purposes" on.close={on.close()}>
    <div class="stack">
      <h2>"Drag the purposes into order"</h2>
      <Sortable
        items={@ordered}
        id={purpose => purpose.id}
        name={purpose => purpose.terms.title}
        label="Purposes"
        on.move={Server.draft.move_purpose(value.id, value.before)}
      >
        view row(purpose) { {purpose.terms.title} }
      </Sortable>
      <button class="primary" on.click={on.close()}>"Done"</button>
    </div>
  </CarefulDialog>
}
