part of stemma

// Describes the tree and all that was found, for a person to read. Each lost ancestor is numbered
// by its position in `versions`. Quotes, backslashes, line breaks and control characters in names
// and wordings are escaped.
//
// With a `length`, a long wording is cut before the first space that has at least that many
// characters before it, or a later one if two different wordings would print alike.
pub fn Stemma.report(self, length: Positive? = none) -> Text {
  var count = @change_count.with_noun("change", "changes")
  if @is_weighed { count.add(" costing {@cost}") }
  var page = Page()
  page.add(match @root {
    some(root) => "{count}, with the root at {@label(root)}.\n"
    none => "{count}. There's no root, so any branch may run the other way.\n"
  })

  @add_outline(edit page)
  @add_lost_ancestors(edit page)
  @add_ancestors_gaps(edit page)
  add_section(edit page, "Places that contradict the tree", @conflict_lines())
  add_section(
    edit page,
    "Copies that seem to mix two sources",
    @mixtures.map(it => mixture_text(it)),
  )
  add_section(edit page, "Copies that fit elsewhere too", @loose.map(it => {
    "{escaped(it.name)}: {it.also_fits.map(version => @label(version)).join(", ")}"
  }))

  page.printed(length)
}

fn Stemma.label(self, version: Size) -> Text {
  copies = @versions[version].copies
  if copies.is_empty() { return "[lost {version}]" }

  // A fragment mustn't look like the sure source of all that's below it.
  copies
    .map(name => escaped(name) + if @loose.any(it => it.name == name) { "(?)" } else { "" })
    .join(" = ")
}

// The branches are in depth-first order, so each is printed below the version that it comes from.
fn Stemma.add_outline(self, edit page: Page) {
  from self

  page.add("\n{@label(0)}\n")
  var last_child = List<Size>.filled(@versions.size, 0)
  var margins = List<Text>.filled(@versions.size, "")
  for branch in @branches { last_child[branch.from] = branch.to }
  for branch in @branches {
    is_last = last_child[branch.from] == branch.to
    supplied = Set.of(@versions[branch.to].supplied)
    var label = @label(branch.to)
    if @is_weighed {
      label.add(" (support {branch.support}{if branch.is_weak { ", weak" } else { "" }})")
    }

    page.add("{margins[branch.from]}{if is_last { "└─" } else { "├─" }} {label}: ")
    for i, change in branch.changes {
      if i > 0 { page.add(", ") }
      add_change(edit page, change, supplied.has(change.place))
    }

    page.add("\n")
    margins[branch.to] = margins[branch.from] + if is_last { "   " } else { "│  " }
  }
}

fn add_change(edit page: Page, change: Change, is_in_gap: Bool) {
  from change

  page.add("#{change.place} ")
  page.quote(change.from)
  page.add(" → ")
  page.quote(change.to)
  if is_in_gap { page.add(" (in a gap)") }
  if not change.is_certain { page.add(" (or elsewhere)") }
}

fn Stemma.add_lost_ancestors(self, edit page: Page) {
  from self

  lost = @positions().filter(i => @versions[i].copies.is_empty())
  if not lost.is_empty() { add_title(edit page, "Lost ancestors") }
  for i in lost {
    version = @versions[i]
    doubts = version.doubts_by_place()
    page.add("  {@label(i)}: ")
    for place, reading in version.wording {
      if place > 0 { page.add(", ") }
      add_likely_wording(edit page, reading, doubts[place])
    }

    page.add("\n")
  }
}

fn Stemma.add_ancestors_gaps(self, edit page: Page) {
  from self

  ancestors = Set.of(@branches.map(branch => branch.from))
  damaged = @positions().filter(i => ancestors.has(i) and not @versions[i].supplied.is_empty())
  if not damaged.is_empty() { add_title(edit page, "Likely wording in ancestors' gaps") }
  for i in damaged {
    version = @versions[i]
    doubts = version.doubts_by_place()
    page.add("  {@label(i)}: ")
    for listed, place in version.supplied {
      if listed > 0 { page.add(", ") }
      page.add("#{place} ")
      add_likely_wording(edit page, version.wording[place], doubts[place])
    }

    page.add("\n")
  }
}

fn Stemma.positions(self) -> List<Size> { List<Size>.filled_by(@versions.size, i => i) }

// The wordings that tie at each place. There are none where there's no doubt.
fn Version.doubts_by_place(self) -> List<[Text]> {
  var tied = List<[Text]>.filled(@wording.size, [])
  for doubt in @doubts { tied[doubt.place] = doubt.wordings }
  tied
}

// Adds a version's wording at one place, or all the choices if there's a tie.
fn add_likely_wording(edit page: Page, reading: Text?, tied: [Text]) {
  from reading, tied

  if tied.is_empty() {
    if reading is some(text) { page.quote(text) } else { page.add("?") }
  }

  for i, text in tied {
    if i > 0 { page.add(" or ") }
    page.quote(text)
  }
}

// Each significant place gets a line, and the minor ones share the last.
fn Stemma.conflict_lines(self) -> List<Text> {
  var lines = @conflicts.filter(it => not it.is_minor).map(it => @conflict_text(it))
  minor = @conflicts.filter(it => it.is_minor).map(it => it.place)
  if not minor.is_empty() { lines.push("Minor places: {places_text(minor)}") }
  lines
}

fn Stemma.conflict_text(self, conflict: Conflict) -> Text {
  ends = conflict.branches.map(i => @label(@branches[i].to)).join(", ")
  "#{conflict.place}: {conflict.extra_changes} extra, among the changes on the way to {ends}"
}

fn mixture_text(mixture: Mixture) -> Text {
  sources = mixture.sources.map(source => source_text(source))
  var text = "{group_text(mixture.copies)}: {sources.join(", but ")}"
  if not mixture.rivals.is_empty() {
    text.add(". Or else the mixture is {mixture.rivals.map(it => group_text(it)).join(", or ")}")
  }

  text
}

fn group_text(names: [Text]) -> Text { names.map(name => escaped(name)).join(" + ") }

fn source_text(source: Source) -> Text {
  inferred = Set.of(source.inferred)
  shared = source.places.filter(place => not inferred.has(place))
  nearest = escaped(source.nearest_copy)
  var text = "like {nearest} at {places_text(shared)}"
  if not source.inferred.is_empty() {
    text.add(" (and a relative of {nearest} at {places_text(source.inferred)})")
  }

  text
}

fn places_text(places: [Size]) -> Text { places.map(place => "#{place}").join(" ") }

fn add_section(edit page: Page, title: Str, lines: [Text]) {
  if not lines.is_empty() { add_title(edit page, title) }
  for line in lines { page.add("  {line}\n") }
}

fn add_title(edit page: Page, title: Str) { page.add("\n{title}:\n") }
