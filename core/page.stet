// Collects the text of a report, and keeps the wordings in it apart from the rest until the end.
// How far one can be shortened depends on all the others that are printed, and this way those are
// just the ones that were quoted.
import ./shorten { ShortForms, short_forms }

pub type Page {
  // All but the wordings.
  text: Text = "",
  // Each wording in order, with the byte of `text` that it goes before.
  quotations: List<(Size, Str)> = [],
}

pub fn Page.new() -> Page { Page {} }

// Adds the report's own words, or a name that's been `escaped`. A wording has to go through
// `quote`.
pub fn Page.add(edit self, text: Str) { @text.add(text) }

pub fn Page.quote(edit self, wording: Str) {
  from wording

  @quotations.push((@text.size, wording))
}

// Returns the whole text, with each wording escaped and in quotes. With a length, they're
// shortened.
pub fn Page.printed(self, length: Int?) -> Text {
  short = match length {
    some(least) => short_forms(@wordings(), least)
    none => ShortForms()
  }

  var out = "", done: Size = 0
  for (at, wording) in @quotations {
    out.add(@text[done..at])
    out.push('"')
    add_escaped(edit out, short.get(wording) else wording)
    out.push('"')
    done = at
  }

  out.add(@text[done..])
  out
}

fn Page.wordings(self) -> Set<Text> {
  var wordings = Set<Text>()
  for (_, wording) in @quotations { wordings.add(wording) }
  wordings
}

pub fn escaped(text: Str) -> Text {
  var out = ""
  add_escaped(edit out, text)
  out
}

// Every name and wording is printed through this, so that none can break a line or end its quotes.
// `Char.is_unsafe_to_print` won't do, since it also takes in the marks of right-to-left text.
fn add_escaped(edit out: Text, text: Str) {
  for c in text.chars {
    match c {
      '\\' => out.add(`\\`)
      '"' => out.add(`\"`)
      '\n' => out.add(`\n`)
      '\r' => out.add(`\r`)
      '\t' => out.add(`\t`)
      '\u{0}'..='\u{1f}' | '\u{7f}'..='\u{9f}' | '\u{2028}' | '\u{2029}' =>
        out.add("\\u\{{Int(c).to_radix(16)}\}")
      else => out.push_char(c)
    }
  }
}
