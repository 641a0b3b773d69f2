// Shortens wordings to their opening words, and keeps enough of each to tell it from the others.

// What to print in place of each wording. One that isn't here is printed whole.
pub type ShortForms = Map<Text, Text>

pub fn short_forms(wordings: Set<Text>, length: Int) -> ShortForms {
  sorted = wordings.keys().sorted()
  var forms = ShortForms()
  for i, wording in sorted {
    from = max(wording.first_chars(length).size, shared_size(sorted, i))
    if cut_from(wording, from, wordings) is some(form) { forms[wording] = form }
  }

  forms
}

// The most opening bytes that a wording shares with another. In text order, that's a neighbor.
fn shared_size(sorted: [Text], i: Size) -> Size {
  wording = sorted[i].bytes
  before = if i > 0 { wording.common_prefix(sorted[i - 1]).size } else { 0 }
  after = if i + 1 < sorted.size { wording.common_prefix(sorted[i + 1]).size } else { 0 }
  max(before, after)
}

// Cuts before the first space that will do, at the byte `from` or later.
fn cut_from(wording: Str, from: Size, wordings: Set<Text>) -> Text? {
  for at in from..wording.size {
    if wording[at] != ' ' { continue }

    // Another wording may end in a … of its own.
    form = "{wording[..at]}…"
    if not wordings.has(form) { return form }
  }

  none
}
