// Picks things out of a result and its report.
import stemma { Branch, Stemma }

// The report's lines about mixtures, without their margin.
pub fn mixture_lines(found: Stemma) -> List<Text> {
  report = found.report()
  expect report.ends_with("\n")
  report.lines()
    .filter(line => line.contains(": like "))
    .map(line => copy line.strip_prefix("  ") else panic("a section's lines are indented"))
}

// The branch that leads to a copy's version. It's none for a copy at the top.
pub fn branch_to(found: Stemma, name: Str) -> Branch? {
  copy found.branches.first_where(branch => found.version_of(name) == branch.to)
}

// The position of the version that a copy was made from.
pub fn source_of(found: Stemma, name: Str) -> Size {
  branch_to(found, name)?.from else panic("the copy isn't at the top")
}
