// Picks lines out of a report.
import stemma { Stemma }

pub fn mixture_lines(found: Stemma) -> List<Text> {
  report = found.report()
  report.lines().filter(line => line.contains(": like ")).map(line => copy line.trim())
}
