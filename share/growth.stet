// Whether a purpose asks for more than it did, which decides if an agreement carries forward.
import unicode
import ./wording { Terms }

pub fn is_listed(name: Str, names: [Text]) -> Bool {
  // Nearly every name is spelled just as it was, and keys are slow to work out.
  if names.any(other => other == name) { return true }

  key = unicode.name_key(name)
  names.any(other => unicode.name_key(other) == key)
}

// The names in `names` that `others` doesn't have.
pub fn missing_from(others: [Text], names: [Text]) -> List<Text> {
  names.filter(name => not is_listed(name, others))
}

// Whoever agreed to `outer` has agreed to all the data, recipients and keeping time in `inner`.
pub spec fn is_within(inner: Terms, outer: Terms) -> Bool {
  has_all_data = every name in inner.data_used {
    any other in outer.data_used { unicode.name_key(other) == unicode.name_key(name) }
  }

  has_all_recipients = every name in inner.recipients {
    any other in outer.recipients { unicode.name_key(other) == unicode.name_key(name) }
  }

  has_all_data and has_all_recipients and inner.months <= outer.months
}

pub fn has_grown(before: Terms, after: Terms) -> Bool {
  claim result == not is_within(after, before)

  after.months > before.months
    or adds_a_name(before.data_used, after.data_used)
    or adds_a_name(before.recipients, after.recipients)
}

// A request may ask this of every version, so it works out each key just once.
fn adds_a_name(before: [Text], after: [Text]) -> Bool {
  if after.all(name => before.has(name)) { return false }

  keys = before.map(name => unicode.name_key(name))
  after.any(name => not keys.has(unicode.name_key(name)))
}
