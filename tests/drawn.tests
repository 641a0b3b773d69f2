// Draws sets of copies and options for the tests of the rules.
//
// Stet's generated values lean toward the smallest, so these come from a seed instead.
import random
import stemma { Options, Origin, Stemma, Witness, reconstruct }
import ../core/families { Scribes, blend, grow_family }
import ../core/samples { noise }
import ./model { Tree, tree_of }

// One call of `reconstruct`, with the model of the tree that it returned.
pub data Solved { witnesses: List<Witness>, options: Options, found: Stemma, tree: Tree }

// Roots the tree in any of the three ways, by any copy that has some wording.
pub fn solve(seed: Int, witnesses: [Witness], attempts: Int = 10) -> Solved {
  solve_with(witnesses, draw_options(seed, witnesses, attempts))
}

// The same with weights, which are close together, far apart, or all at the two extremes. The
// threshold is one of them.
pub fn solve_weighed(seed: Int, witnesses: [Witness], attempts: Int = 10) -> Solved {
  var rng = random.stream(seed, 4)
  kind = rng.below(3)
  weights = List.filled_by(witnesses[0].wording.size, _ => match kind {
    0 => rng.between(1, 3)
    1 => rng.between(1, 1000)
    else => if rng.chance(0.3) { 1 } else { 1000 }
  })

  threshold = rng.choice(weights) else 1
  solve_with(witnesses, Options { ..draw_options(seed, witnesses, attempts), weights, threshold })
}

fn draw_options(seed: Int, witnesses: [Witness], attempts: Int) -> Options {
  var origins: List<Origin> = [:unknown], rng = random.stream(seed, 1)
  if rng.choice(witnesses.filter(it => it.wording.any(text => text is not none))) is some(guide) {
    origins.extend([Origin.original(guide.name), Origin.outsider(guide.name)])
  }

  Options { origin: origins[rng.below(origins.size)], attempts, seed: rng.below(100) }
}

fn solve_with(witnesses: [Witness], options: Options) -> Solved {
  found = reconstruct(witnesses, options)
  Solved { witnesses, options, tree: tree_of(found, witnesses), found }
}

// Small and messy, so that ties are common.
pub fn sample(seed: Int) -> List<Witness> {
  var rng = random.new(seed)
  noise(seed, rng.between(1, 9), rng.between(0, 8), rng.between(2, 4))
}

pub fn solved(seed: Int) -> Solved { solve(seed, sample(seed)) }

// The search packs places 256 at a time. These copies disagree at enough to need several blocks.
pub fn long_texts(seed: Int) -> List<Witness> {
  var rng = random.new(seed)
  noise(seed, rng.between(7, 8), rng.between(400, 800), rng.between(3, 4))
}

pub fn many_wordings(seed: Int) -> List<Witness> {
  var rng = random.new(seed)
  noise(seed, rng.between(15, 30), rng.between(5, 12), rng.between(5, 15))
}

// A family with gaps, coinciding slips, a mixed copy and two fragments.
pub fn damaged_family(seed: Int, copies: Size, places: Size) -> List<Witness> {
  var rng = random.stream(seed, 2)
  scribes = Scribes { copies, places, slips: rng.between(2, 10), gap_percent: rng.below(30) }
  var witnesses = grow_family(seed, scribes).witnesses
  sources = rng.sample(witnesses, 2)
  var mixed = blend(seed, "mixed", sources[0], sources[1])
  for _ in 0..rng.below(3) { mixed.wording[rng.below(places)] = "its own" }
  witnesses.push(mixed)
  for number, whole in rng.sample(witnesses, 2) {
    start = rng.below(places)
    end = start + rng.below(places / 3)
    wording = List<Text?>.filled_by(places, at => {
      if start <= at < end { copy whole.wording[at] } else { none }
    })

    witnesses.push(Witness { name: "scrap {number}", wording })
  }

  witnesses
}
