part of shorten

// Says that the form is long enough, and that no other wording could print as it, whole or cut.
spec fn is_short_form(form: Text, wording: Text, wordings: Set<Text>, length: Int) -> Bool {
  is_cut_of(form, wording)
    and wording.bytes[..form.size - 3].char_count() >= length
    and not wordings.has(form)
    and every other in wordings { other == wording or not is_cut_of(form, other) }
}

proof fn count_grows(text: [u8], from: Int, to: Int) {
  require 0 <= from <= to <= text.size
  claim text[..from].char_count() <= text[..to].char_count()
}

// A space follows the opening, so it isn't the whole wording, and has the full length.
proof fn keeps_enough(wording: [u8], opening: [u8], at: Int, length: Int) {
  require wording.starts_with(opening), opening.size <= at < wording.size, wording[at] == ' '
  require opening.char_count() == min(max(length, 0), wording.char_count())
  claim wording[..at].char_count() >= length

  count_grows(wording, opening.size, at)
}
