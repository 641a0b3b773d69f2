part of stemma

// Describes the tree and all that was found, for a person to read. Each lost ancestor is numbered
// by its position in `versions`. Quotes, backslashes, line breaks and control characters in names
// and wordings are escaped.
//
// With a `length`, a long wording is cut before the first space that has at least that many
// characters before it, or a later one if two different wordings would print alike.
pub fn Stemma.report(self, length: Positive? = none) -> Text {
  var count = @change_count.with_noun("change", "changes")
  if @is_weighed { count.add(" costing {@cost}") }
  var out = match @root {
    some(root) => "{count}, with the root at {@label(root)}.\n"
    none => "{count}. There's no root, so any branch may run the other way.\n"
  }

  positions = List<Size>.filled_by(@versions.size, i => i)
  lost = positions.filter(i => @versions[i].copies.is_empty())
  ancestors = Set.of(@branches.map(branch => branch.from))
  damaged = positions.filter(i => ancestors.has(i) and not @versions[i].supplied.is_empty())
  short = match length {
    some(least) => short_forms(@printed_wordings(lost, damaged), least)
    none => ShortForms()
  }

  @add_outline(edit out, short)
  add_section(
    edit out,
    "Lost ancestors",
    lost.map(i => "{@label(i)}: {@versions[i].likely_words(short).join(", ")}"),
  )
  add_section(
    edit out,
    "Likely wording in ancestors' gaps",
    damaged.map(i => "{@label(i)}: {@versions[i].supplied_text(short)}"),
  )
  add_section(edit out, "Places that contradict the tree", @conflict_lines())
  add_section(
    edit out,
    "Copies that seem to mix two sources",
    @mixtures.map(it => mixture_text(it)),
  )
  add_section(edit out, "Copies that fit elsewhere too", @loose.map(it => {
    "{escaped(it.name)}: {it.also_fits.map(version => @label(version)).join(", ")}"
  }))

  out
}

// The wordings of the outline and of these ancestors' lines, which a reader has to tell apart.
fn Stemma.printed_wordings(self, lost: [Size], damaged: [Size]) -> Set<Text> {
  var printed = Set<Text>()
  for branch in @branches {
    for change in branch.changes { printed.extend([change.from, change.to]) }
  }

  for i in lost + damaged {
    version = @versions[i]
    supplied = Set.of(version.supplied)
    for place, reading in version.wording {
      is_printed = version.copies.is_empty() or supplied.has(place)
      if is_printed and reading is some(text) { printed.add(text) }
    }

    for doubt in version.doubts { printed.extend(doubt.wordings) }
  }

  printed
}

fn Stemma.label(self, version: Size) -> Text {
  copies = @versions[version].copies
  if copies.is_empty() { return "[lost {version}]" }

  // A fragment mustn't look like the sure source of all that's below it.
  copies
    .map(name => escaped(name) + if @loose.any(it => it.name == name) { "(?)" } else { "" })
    .join(" = ")
}

// The branches are in depth-first order, so each is printed below the version that it comes from.
fn Stemma.add_outline(self, edit out: Text, short: ShortForms) {
  out.add("\n{@label(0)}\n")
  var last_child = List<Size>.filled(@versions.size, 0)
  var margins = List<Text>.filled(@versions.size, "")
  for branch in @branches { last_child[branch.from] = branch.to }
  for branch in @branches {
    is_last = last_child[branch.from] == branch.to
    supplied = Set.of(@versions[branch.to].supplied)
    changes = branch.changes.map(it => change_text(it, supplied.has(it.place), short)).join(", ")
    var label = @label(branch.to)
    if @is_weighed {
      label.add(" (support {branch.support}{if branch.is_weak { ", weak" } else { "" }})")
    }

    out.add("{margins[branch.from]}{if is_last { "└─" } else { "├─" }} {label}: {changes}\n")
    margins[branch.to] = margins[branch.from] + if is_last { "   " } else { "│  " }
  }
}

fn change_text(change: Change, is_in_gap: Bool, short: ShortForms) -> Text {
  gap = if is_in_gap { " (in a gap)" } else { "" }
  doubt = if change.is_certain { "" } else { " (or elsewhere)" }
  "#{change.place} {quoted(change.from, short)} → {quoted(change.to, short)}{gap}{doubt}"
}

// What to print for each place, with all the choices where there's a tie.
fn Version.likely_words(self, short: ShortForms) -> List<Text> {
  var words = @wording.map(reading => if reading is some(text) { quoted(text, short) } else { "?" })
  for doubt in @doubts {
    words[doubt.place] = doubt.wordings.map(text => quoted(text, short)).join(" or ")
  }

  words
}

fn Version.supplied_text(self, short: ShortForms) -> Text {
  words = @likely_words(short)
  @supplied.map(place => "#{place} {words[place]}").join(", ")
}

// Each significant place gets a line, and the minor ones share the last.
fn Stemma.conflict_lines(self) -> List<Text> {
  var lines = @conflicts.filter(it => not it.is_minor).map(it => @conflict_text(it))
  minor = @conflicts.filter(it => it.is_minor).map(it => it.place)
  if not minor.is_empty() { lines.push("Minor places: {places_text(minor)}") }
  lines
}

fn Stemma.conflict_text(self, conflict: Conflict) -> Text {
  ends = conflict.branches.map(i => @label(@branches[i].to)).join(", ")
  "#{conflict.place}: {conflict.extra_changes} extra, among the changes on the way to {ends}"
}

fn mixture_text(mixture: Mixture) -> Text {
  sources = mixture.sources.map(source => source_text(source))
  var text = "{group_text(mixture.copies)}: {sources.join(", but ")}"
  if not mixture.rivals.is_empty() {
    text.add(". Or else the mixture is {mixture.rivals.map(it => group_text(it)).join(", or ")}")
  }

  text
}

fn group_text(names: [Text]) -> Text { names.map(name => escaped(name)).join(" + ") }

fn source_text(source: Source) -> Text {
  inferred = Set.of(source.inferred)
  shared = source.places.filter(place => not inferred.has(place))
  nearest = escaped(source.nearest_copy)
  var text = "like {nearest} at {places_text(shared)}"
  if not source.inferred.is_empty() {
    text.add(" (and a relative of {nearest} at {places_text(source.inferred)})")
  }

  text
}

fn places_text(places: [Size]) -> Text { places.map(place => "#{place}").join(" ") }

fn add_section(edit out: Text, title: Str, lines: [Text]) {
  if lines.is_empty() { return }
  out.add("\n{title}:\n")
  for line in lines { out.add("  {line}\n") }
}

fn quoted(wording: Str, short: ShortForms) -> Text {
  "\"{escaped(short.get(wording) else wording)}\""
}

// Every name and wording is printed through this, so that none can break a line or end its quotes.
// `Char.is_unsafe_to_print` won't do, since it also takes in the marks of right-to-left text.
fn escaped(text: Str) -> Text {
  var out = ""
  for c in text.chars {
    match c {
      '\\' => out.add(`\\`)
      '"' => out.add(`\"`)
      '\n' => out.add(`\n`)
      '\r' => out.add(`\r`)
      '\t' => out.add(`\t`)
      '\u{0}'..='\u{1f}' | '\u{7f}'..='\u{9f}' | '\u{2028}' | '\u{2029}' =>
        out.add("\\u\{{Int(c).to_radix(16)}\}")
      else => out.push_char(c)
    }
  }

  out
}
