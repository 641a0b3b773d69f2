// Checks the places that are cited as evidence of mixing against the copies as they were given.
import stemma { Options, Stemma, reconstruct }
import ../core/samples { witnesses }

// X mixes the lines of A and B. Each row replaces the copy that has its name, or adds a new one.
fn solved_with(rows: [Str]) -> Stemma {
  usual = witnesses([
    "O ----------------",
    "A a?aaaaa---------",
    "A2 aa?aaaa-------x-",
    "B -------bbbbbbb--",
    "B2 -------bbbbbbb-x",
    "X aaaa---bbb------",
  ])

  given = witnesses(rows)
  kept = usual.filter(witness => not given.any(it => it.name == witness.name))
  reconstruct(kept + given, Options { origin: :original("O") })
}

fn mixture_lines(found: Stemma) -> List<Text> {
  report = found.report()
  report.lines().filter(line => line.contains(": like ")).map(line => copy line.trim())
}

const rivals = ". Or else the mixture is A + A2, or B + B2"

test "a place is inferred where the nearest copy has a gap" {
  found = solved_with([])
  expect found.change_count == 19
  expect mixture_lines(found)
    == ["X: like A at #0 #2 #3 (and a relative of A at #1), but like B at #7 #8 #9{rivals}"]
}

test "a place is inferred where the nearest copy has other wording" {
  found = solved_with(["A apaaaaa---------", "A2 aaqaaaa-------x-"])
  expect found.change_count == 21
  expect mixture_lines(found)
    == ["X: like A at #0 #2 #3 (and a relative of A at #1), but like B at #7 #8 #9{rivals}"]
}
