// Shortens wordings to their opening words, and keeps enough of each to tell it from the others.

part proofs/shorten

// What to print in place of each wording. One that isn't here is printed whole.
pub type ShortForms = Map<Text, Text>

// Says that `form` is the wording up to a space, and then a …, which takes three bytes.
spec fn is_cut_of(form: [u8], wording: [u8]) -> Bool {
  at = form.size - 3
  0 <= at < wording.size and wording[at] == ' ' and form == wording[..at] + "…".bytes
}

// Cuts each wording before the first space that has `length` characters before it, and at which no
// other wording could print the same.
pub fn short_forms(wordings: Set<Text>, length: Int) -> ShortForms {
  claim every wording, form in result {
    is_cut_of(form, wording) and wording.bytes[..form.size - 3].char_count() >= length
  }

  // Two different wordings never print alike.
  claim every a in wordings {
    every b in wordings { a == b or (result.get(a) else a) != (result.get(b) else b) }
  }

  sorted = wordings.keys().sorted()
  var forms = ShortForms()
  for i, wording in sorted {
    // Each form so far can stand for its own wording alone, however the rest are cut.
    invariant every done, form in forms { is_short_form(form, done, wordings, length) }

    from = max(wording.first_chars(length).size, shared_size(sorted, i))
    form = cut_from(wording, from, wordings) else continue
    proof keeps_enough(wording, wording.first_chars(length), form.size - 3, length)
    prove every other in sorted { other == wording or not is_cut_of(form, other) }
    prove is_short_form(form, wording, wordings, length)
    forms[wording] = form
  }

  forms
}

spec fn open_alike(a: [u8], b: [u8], size: Int) -> Bool {
  0 <= size <= min(a.size, b.size) and a[..size] == b[..size]
}

// The most opening bytes that a wording shares with another. In text order, that's a neighbor.
fn shared_size(sorted: [Text], i: Size) -> Size {
  proved require sorted.is_sorted() and i < sorted.size

  claim every j, other in sorted { j == i or not open_alike(sorted[i], other, result + 1) }

  wording = sorted[i].bytes
  before = if i > 0 { wording.common_prefix(sorted[i - 1]).size } else { 0 }
  after = if i + 1 < sorted.size { wording.common_prefix(sorted[i + 1]).size } else { 0 }
  max(before, after)
}

// Cuts before the first space that will do, at the byte `from` or later.
fn cut_from(wording: Str, from: Size, wordings: Set<Text>) -> Text? {
  claim if result is some(form) {
    is_cut_of(form, wording) and form.size - 3 >= from and not wordings.has(form)
  }

  for at in from..wording.size {
    if wording[at] != ' ' { continue }

    // Another wording may end in a … of its own.
    form = "{wording[..at]}…"
    if not wordings.has(form) { return form }
  }

  none
}
