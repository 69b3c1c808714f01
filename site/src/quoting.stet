// A comma or a semicolon ends a name that's being typed, unless it's in double quotes.

// The name that someone means by what they've typed.
pub fn typed_name(text: Str) -> Text { Text((inside_quotes(text.trim()) else text).trim()) }

// What the field holds when a name is opened to be corrected.
pub fn as_entry(name: Str) -> Text {
  // What's typed is trimmed, so this space tells a name's own quotes from any that are typed.
  if inside_quotes(name.trim()) is not none { return "{name} " }
  if would_be_split(name) { "\"{name}\"" } else { name }
}

// This is none unless one pair of quotes goes around all of the text.
fn inside_quotes(text: Str) -> Str? {
  inside = try (try text.strip_prefix(`"`)).strip_suffix(`"`)

  // The first pair of `"Best" and "Worst"` ends early, but not that of `"The "Best" Shop"`.
  (start, rest) = inside.cut('"')
  follows_a_word = not (start.is_empty() or start.ends_with(" ") or start.ends_with("("))
  if follows_a_word and rest?.has('"') == true { none } else { inside }
}

fn would_be_split(name: Str) -> Bool {
  var is_in_quotes = false
  for c in name.chars {
    if c == '"' { is_in_quotes = not is_in_quotes }
    if c is ',' | ';' and not is_in_quotes { return true }
  }

  false
}
