// Tries the report on names and wordings that have quotes, line breaks and other odd characters.
import random
import stemma { Options, Origin, Witness, reconstruct }
import ./drawn { Solved, damaged_family, solve }
import ./examples { from_o }

test "a line break and a quote are escaped in the report, and kept in the result" {
  copies = [
    Witness { name: "O", wording: ["stir\nbake", "9\" tin"] },
    Witness { name: "A", wording: ["stir, bake", "crème"] },
  ]

  found = reconstruct(copies, from_o)
  report = found.report()
  expect report.lines()[2..]
    == ["O", `└─ A: #0 "stir\nbake" → "stir, bake", #1 "9\" tin" → "crème"`]
  expect found.branches[0].changes[0].from == "stir\nbake"
}

test "a backslash, a control character and a tab in a name are escaped" {
  copies = [
    Witness { name: "O", wording: ["a\\n"] },
    Witness { name: "A\tB", wording: ["a\u{1b}"] },
  ]

  found = reconstruct(copies, from_o)
  report = found.report()
  expect report.lines()[2..] == ["O", `└─ A\tB: #0 "a\\n" → "a\u{1b}"`]
  expect found.versions[1].copies == ["A\tB"]
}

// The rule in README.md, as one replacement after another.
fn as_printed(text: Str) -> Text {
  var printed = copy text
  for (plain, escape) in [("\\", `\\`), ("\"", `\"`), ("\n", `\n`), ("\r", `\r`), ("\t", `\t`)] {
    printed = printed.replace(plain, escape)
  }

  for c in chars_in(0, 0x1f) + chars_in(0x7f, 0x9f) + chars_in(0x2028, 0x2029) {
    printed = printed.replace("{c}", `\u{` + Int(c).to_radix(16) + `}`)
  }

  printed
}

fn chars_in(first: Int, last: Int) -> List<Char> {
  List.filled_by(last - first + 1, i => u32(first + i)).filter_map(code => Char.of(code))
}

test "each character of Unicode is escaped or printed as given, in a name and in a wording" {
  start = each(0..17) * 0x1_0000
  text = chars_in(start, start + 0xffff).map(c => "{c}").join("")
  copies = [Witness { name: "O", wording: [""] }, Witness { name: text, wording: [text] }]
  printed = as_printed(text)
  expect reconstruct(copies, from_o).report()
    == "1 change, with the root at O.\n\nO\n└─ {printed}: #0 \"\" → \"{printed}\"\n"
}

// Some of these are escaped, and others look like their escapes, alone or after a backslash.
const odd_pieces: List<Text> = [
  "\\",
  "\"",
  "\n",
  "\r",
  "\t",
  "\u{0}",
  "\u{1b}",
  "\u{85}",
  "\u{2028}",
  "n",
  "r",
  "t",
  `u{1b}`,
  "è",
  "",
]

test "different wordings never print alike, and add no line" {
  texts =
    Set.of(odd_pieces.flat_map(a => odd_pieces.flat_map(b => odd_pieces.map(c => "{a}{b}{c}"))))
  reports = texts.map(text => {
    copies = [Witness { name: "O", wording: ["-"] }, Witness { name: "A", wording: [text] }]
    reconstruct(copies, from_o).report()
  })

  expect Set.of(reports).size == texts.size
  expect reports.all(report => report.lines().size == 4)
}

// Ends each name and wording with a ! and then `odd`. That keeps their order, and so the tree.
fn report_with_ending(run: Solved, odd: Str) -> Text {
  copies = run.witnesses.map(it => Witness {
    name: "{it.name}!{odd}",
    wording: it.wording.map(reading => reading.map(text => "{text}!{odd}")),
  })

  origin: Origin = match run.options.origin {
    :unknown => :unknown
    :original(name) => :original("{name}!{odd}")
    :outsider(name) => :outsider("{name}!{odd}")
  }

  reconstruct(copies, Options { ..run.options, origin }).report()
}

test "names and wordings are escaped once in every part of the report" {
  set_time_limit(120s)
  var unseen: List<Text> = [
    "the root at", "(?)", " = ", "\" or \"", "Lost ancestors", "ancestors' gaps", "on the way to",
    " + ", "a relative of", "Or else", "fit elsewhere",
  ]

  for seed in 0..100 {
    run = solve(seed, damaged_family(seed, 12, 100), attempts: 1)
    var rng = random.stream(seed, 3)
    odd = rng.sample(odd_pieces, odd_pieces.size).join("")
    plain = report_with_ending(run, "")
    expect plain.replace("!", "") == run.found.report()
    expect report_with_ending(run, odd) == plain.replace("!", "!{as_printed(odd)}")
    unseen.retain(part => not plain.contains(part))
  }

  expect unseen == []
}
