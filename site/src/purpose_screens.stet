// The screens on which an editor writes one purpose.
import drafts
import editing { Draft }
import router
import ../../share/changes { Change }
import ../../share/growth
import ../../share/wording { Terms }
import ../../src/draft
import ./layout { EditorShell, Field }
import ./names_field { NamesField }

view NewPurpose() at "/draft/new" in EditorShell {
  live overview = await Server.draft.overview()
  var typed = Draft<Terms>.blank()

  <title>"Add a purpose"</title>
  <h1 class="reading-column">"Add a purpose"</h1>
  <form
    class="card reading-column"
    edits={edit @typed}
    key={1}
    on.submit={
      _ = await Server.draft.add_purpose(form)
      router.push("/draft")
    }
  >
    <TermsFields terms={edit @typed} changes={@overview.changes}/>
    <drafts.Autosave name="purpose"/>
    <FormButtons
      on.click={
        form.reset()
        router.push("/draft")
      }
    />
  </form>
}

view EditPurpose(id: Text) at "/draft/purposes/{id}" in EditorShell {
  live overview = await Server.draft.overview()
  live saved = await Server.draft.terms(id)
  live published = @overview.changes.first_where(change => change.purpose.id == id)?.before
  var typed = Draft.of(@saved)

  <title>"Edit a purpose"</title>
  <h1 class="reading-column">"Edit a purpose"</h1>
  <form
    class="card reading-column"
    edits={edit @typed}
    key={id}
    on.submit={
      await Server.draft.update_purpose(id, form)
      router.push("/draft")
    }
  >
    <TermsFields terms={edit @typed} changes={@overview.changes}/>
    if @published is some(before) and @typed.value() is some(after) {
      <Forecast has_grown={growth.has_grown(before, after)}/>
    }
    <drafts.Autosave name="purpose"/>
    <FormButtons
      on.click={
        form.reset()
        router.push("/draft")
      }
    />
  </form>
}

view Forecast(has_grown: Bool) {
  <p role="status" class="alert" class.warning={has_grown}>
    if has_grown {
      "This asks for more than the published version, so everyone who agreed will be asked again."
    } else {
      "Agreements will carry forward. If this is now a different use of the data, add it as a new purpose instead."
    }
  </p>
}

// The attributes are Cancel's.
view FormButtons(...button) {
  <footer>
    <button type="button" ...>"Cancel"</button>
    <button class="primary">"Save to the draft"</button>
  </footer>
}

// Names that the notice already has are suggested, since another spelling would count as growth.
view TermsFields(edit terms: Draft<Terms>, changes: [Change]) {
  live known =
    changes.map(change => change.purpose.terms) + changes.filter_map(change => change.before)

  <Field label="Title" value={edit @terms.title} required/>
  <div>
    <label>
      "What you do, and why"
      <textarea rows="3" value={edit @terms.explanation} required></textarea>
    </label>
  </div>
  <NamesField
    id="data-used"
    label="Data used"
    names={edit @terms.data_used}
    known={@known.flat_map(it => it.data_used)}
  />
  <NamesField
    id="recipients"
    label="Who receives it"
    names={edit @terms.recipients}
    known={@known.flat_map(it => it.recipients)}
  />
  <Field label="Months it's kept" inputmode="numeric" value={edit @terms.months} required/>
}
