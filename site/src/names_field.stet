// The field in which an editor lists a purpose's data, or its recipients.
import editing { Draft }
import text_search
import widgets/combobox { MultiSelect, Option }
import ../../share/wording { Names }
import ./quoting { as_entry, typed_name }

// Begins the value of each row in the list. Nobody can type it, so no row is taken for a chip,
// which MultiSelect would leave out of the list.
const row_mark = "\n"

fn as_row(name: Str) -> Option { Option { value: "{row_mark}{name}", label: as_entry(name) } }

fn as_chip(name: Str) -> Option { Option { value: as_entry(name), label: as_entry(name) } }

// A row, or a chip that has been left alone, stands for its name exactly. Anything else was typed.
fn name_for(text: Str, chosen: [Text]) -> Text {
  if text.strip_prefix(row_mark) is some(picked) { return picked }
  chosen.first_where(name => as_entry(name) == text) else typed_name(text)
}

pub view NamesField(id: HtmlName, label: Str, edit names: Draft<Names>, known: [Text]) {
  var search = ""
  live chosen = @names.map(name => Text(name.text()))
  live typed = name_for(@search, @chosen)
  live suggestions = Set.of(known)
    .into_list()
    .filter(name => name != @typed and not @chosen.has(name) and text_search.contains(name, @typed))

  // Enter picks MultiSelect's first row unless an arrow has been pressed, so that's what was typed.
  live rows = if @suggestions.is_empty() { [] } else { [@typed] + @suggestions }

  fn choose(options: [Option]) {
    entered = options.map(option => name_for(option.value, @chosen))
    @names.clear()
    for name in Set.of(entered) {
      if not name.is_blank() { @names.add().set(name) }
    }
  }

  <div class="names-field">
    <label for={id}>{label}</label>
    <MultiSelect
      id={id}
      form-part={edit @names}
      allows_custom={true}
      placeholder="Type one and press Enter"
      chosen={@chosen.map(name => as_chip(name))}
      options={@rows.map(name => as_row(name))}
      on.search={@search = value}
      on.change={choose(value)}
    >
      view chip(option) { {name_for(option.value, @chosen)} }
      view row(option) {
        if option != as_row(@typed) {
          {name_for(option.value, @chosen)}
        } else if @typed.is_empty() {
          <span class="muted">"Type a name, or pick one of these"</span>
        } else {
          "Use “{@typed}”"
        }
      }
    </MultiSelect>
    <small class="muted">"If a name has a comma in it, put it in double quotes."</small>
  </div>
}
