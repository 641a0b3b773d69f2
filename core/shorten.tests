import random

fn shown(wordings: [Text], length: Int) -> List<Text> {
  forms = short_forms(Set.of(wordings), length)
  wordings.map(wording => copy (forms.get(wording) else wording))
}

test "a wording is cut before the first space that has enough characters before it" {
  expect shown(["add a pinch of salt"], 11) == ["add a pinch…"]
  expect shown(["add a pinch of salt"], 12) == ["add a pinch of…"]
  expect shown(["add a pinch of salt", ""], each(15, Int.max_value()))
    == ["add a pinch of salt", ""]
  expect shown([" a b", "c  d", "e "], 1) == [" a…", "c…", "e…"]
  expect shown(["c  d"], 2) == ["c …"]
}

test "characters are code points, and only U+0020 is a space" {
  expect shown(["𐌰𐌱 c d", "e\u{301}e f g"], 3) == ["𐌰𐌱 c…", "e\u{301}e…"]
  expect shown(["a\tb\nc\u{a0}d\u{3000}e f"], 1) == ["a\tb\nc\u{a0}d\u{3000}e…"]
}

test "wordings that open alike keep just enough words to tell them apart" {
  expect shown(["bake for one hour", "boil for one hour", "bake for two hours"], 1)
    == ["bake for one…", "boil…", "bake for two…"]
  expect shown(["add the salt", "add the sugar"], 1) == ["add the salt", "add the sugar"]
  expect shown(["add a pinch", "add a pinch of salt"], 1) == ["add a pinch", "add a pinch…"]
  expect shown(["an egg or two", "an eggcup of rum"], 1) == ["an egg…", "an eggcup…"]
  expect shown(["a è b", "a é b"], 1) == ["a è…", "a é…"]
}

test "a short form is never another wording that ends in … itself" {
  expect shown(["add…", "add a pinch"], 1) == ["add…", "add a…"]
  expect shown(["add…", "add a…", "add a pinch"], 1) == ["add…", "add a…", "add a pinch"]
}

// A slow model. Each wording starts at its usual cut, and moves on while it prints like another.
pub fn shown_slowly(wordings: [Text], length: Int) -> List<Text> {
  var choices = wordings.map(wording => all_forms(wording, length))
  loop {
    forms = choices.map(left => copy left[0])
    if Set.of(forms).size == forms.size { return forms }
    for i, form in forms {
      if choices[i].size > 1 and forms.count(other => other == form) > 1 { choices[i].remove(0) }
    }
  }
}

fn all_forms(wording: Str, length: Int) -> List<Text> {
  var forms = List<Text>(), kept = ""
  for count, c in wording.char_list() {
    if c == ' ' and count >= length { forms.push("{kept}…") }
    kept.push_char(c)
  }

  forms + [kept]
}

// With so few pieces, many wordings open alike. è and é have the same first byte.
const pieces: List<Text> = [" ", " ", "a ", "a", "è", "é", "…"]

test "the cuts are those of a slow model, which moves one only when two wordings print alike" {
  for seed in 0..2000 {
    var rng = random.new(seed), wordings = List<Text>()
    for _ in 0..rng.below(20) {
      wording = List.filled_by(rng.below(7), _ => copy pieces[rng.below(pieces.size)]).join("")
      wordings.push_unique(wording)
    }

    length = rng.between(1, 4)
    expect shown(wordings, length) == shown_slowly(wordings, length)
  }
}
