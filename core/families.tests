// Made-up families of copies, whose true history is known.
import random
import ./collation { Witness }

pub data Scribes {
  copies: Size,
  places: Size,
  // How many places each act of copying changes.
  slips: Size,
  // If not, no place is ever changed twice, so there have to be enough places.
  may_coincide: Bool = true,
  gap_percent: Int = 0,
}

pub data Family {
  witnesses: List<Witness>,
  // What each was copied from. The first is the original, and is its own parent.
  parents: List<Size>,
}

pub fn grow_family(seed: Int, scribes: Scribes) -> Family {
  var rng = random.new(seed), next_place = 0
  var wordings = [List<Text?>.filled(scribes.places, "a")].map(it => copy it)
  var parents: List<Size> = [0]
  for number in 1..scribes.copies {
    parents.push(rng.below(number))
    var wording = copy wordings[parents[number]]
    for _ in 0..scribes.slips {
      place = if scribes.may_coincide { rng.below(scribes.places) } else { next_place }
      next_place += 1
      others = ["a", "b", "c", "d"].filter(text => wording[place] != text)
      wording[place] = others[rng.below(3)]
    }

    wordings.push(wording)
  }

  witnesses = List.filled_by(scribes.copies, number => Witness {
    name: "{number}",
    wording: wordings[number].map(text => if rng.below(100) < scribes.gap_percent {
      none
    } else {
      copy text
    }),
  })

  Family { witnesses, parents }
}

// A copy that follows one of two others, chosen afresh at each place.
pub fn blend(seed: Int, name: Str, a: Witness, b: Witness) -> Witness {
  var rng = random.new(seed)
  wording = List.filled_by(a.wording.size, at => if rng.chance(0.5) {
    copy a.wording[at]
  } else {
    copy b.wording[at]
  })

  Witness { name, wording }
}
