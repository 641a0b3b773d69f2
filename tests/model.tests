// A slow, plain count of the changes that a tree needs. It uses none of the package's own code.
import random
import stemma { Stemma, Witness }
import ../core/samples { noise }

pub data Tree {
  links: List<(Int, Int)>,
  // Each copy, and the point that it stands at.
  stands: List<(Witness, Int)>,
}

const impossible = 1_000_000

pub fn tree_of(found: Stemma, witnesses: [Witness]) -> Tree {
  var stands = List<(Witness, Int)>()
  for point, version in found.versions {
    for witness in witnesses {
      if version.copies.has(witness.name) { stands.push((witness, point)) }
    }
  }

  Tree { links: found.branches.map(branch => (Int(branch.from), Int(branch.to))), stands }
}

pub fn Tree.fewest_changes(self) -> Int {
  steps = @steps_from(@stands[0].1)
  List.filled_by(@stands[0].0.wording.size, place => @count_along(steps, place, [])).sum()
}

// A change costs its place's weight. With no weights, that's 1.
pub fn Tree.least_cost(self, weights: [Int]) -> Int {
  steps = @steps_from(@stands[0].1)
  List
    .filled_by(
      @stands[0].0.wording.size,
      place => weight_at(weights, place) * @count_along(steps, place, []),
    )
    .sum()
}

pub fn weight_at(weights: [Int], place: Int) -> Int {
  if weights.is_empty() { 1 } else { weights[place] }
}

// `fixed` gives some points a wording, besides those that the copies do.
pub fn Tree.fewest_changes_at(self, place: Int, fixed: [(Int, Text)] = []) -> Int {
  @count_along(@steps_from(@stands[0].1), place, fixed)
}

pub fn Tree.wordings_at(self, place: Int) -> List<Text> {
  Set.of(@stands.filter_map(((witness, _)) => copy witness.wording[place])).keys()
}

// Works inward, finding the fewest changes at and beyond each point for each wording it might have.
fn Tree.count_along(self, steps: [(Int, Int)], place: Int, fixed: [(Int, Text)]) -> Int {
  var known = copy fixed
  for (witness, home) in @stands {
    if witness.wording[place] is some(text) { known.push((home, text)) }
  }

  wordings = @wordings_at(place)
  last_point = (steps.map(((_, far)) => far) + [@stands[0].1]).max() else 0
  var costs = List.filled(last_point + 1, List.filled(wordings.size, 0))
  for (point, text) in known {
    for i, wording in wordings {
      if wording != text { costs[point][i] += impossible }
    }
  }

  for (near, far) in reverse steps {
    changed = (costs[far].min() else 0) + 1
    for i in 0..wordings.size { costs[near][i] += min(costs[far][i], changed) }
  }

  costs[@stands[0].1].min() else 0
}

// The links that lead away from `start`, nearest first, each with its near end first.
fn Tree.steps_from(self, start: Int) -> List<(Int, Int)> {
  var points: List<Int> = [start], steps = List<(Int, Int)>(), at = 0
  while points.get(at) is some(near) {
    for (a, b) in @links {
      far = a + b - near
      if (a == near or b == near) and not points.has(far) {
        points.push(far)
        steps.push((near, far))
      }
    }

    at += 1
  }

  steps
}

// The points that can be reached from `start`.
pub fn Tree.reach(self, start: Int) -> List<Int> {
  [start] + @steps_from(start).map(((_, far)) => far)
}

// Names the copy that has a point to itself, if the point has just one link.
pub fn Tree.lone_copy_at_tip(self, point: Int) -> Text? {
  if @links.count(((a, b)) => a == point or b == point) != 1 { return none }
  [(witness, _)] = @stands.filter(((_, home)) => home == point) else return none
  witness.name
}

pub fn Tree.with_branch_collapsed(self, branch: Int) -> Tree {
  (kept, gone) = @links[branch]
  var tree = copy self
  _ = tree.links.remove(branch)
  for edit link in tree.links {
    if link.0 == gone { link.0 = kept }
    if link.1 == gone { link.1 = kept }
  }

  for edit stand in tree.stands {
    if stand.1 == gone { stand.1 = kept }
  }

  tree
}

// Moves the copy at this position in `stands` to a new point, which is linked to `source`.
pub fn Tree.with_source(self, stand: Int, source: Int) -> Tree {
  tip = @links.size + 1
  var tree = copy self
  tree.links.push((source, tip))
  tree.stands[stand].1 = tip
  tree
}

// Every tree that comes of cutting a branch, and joining one of its ends to the middle of a branch
// on the other side.
pub fn Tree.rearrangements(self) -> List<Tree> {
  fork = @links.size + 1
  var trees = List<Tree>()
  for cut, (a, b) in @links {
    var rest = copy self
    _ = rest.links.remove(cut)
    for (piece, stump) in [(a, b), (b, a)] {
      other_side = rest.reach(stump)
      for site, (near, far) in rest.links {
        if not other_side.has(near) { continue }
        var tree = copy rest
        tree.links[site] = (near, fork)
        tree.links.extend([(fork, far), (fork, piece)])
        trees.push(tree)
      }
    }
  }

  trees
}

// Says whether some points can be given a wording at a place without costing a change.
pub fn Tree.allows(self, place: Int, points: [Int], text: Str) -> Bool {
  @fewest_changes_at(place, points.map(point => (point, copy text))) == @fewest_changes_at(place)
}

// Says whether a point can be given all of a copy's wording without costing a change.
pub fn Tree.could_stand_at(self, witness: Witness, point: Int) -> Bool {
  for place, reading in witness.wording {
    if reading is some(text) and not @allows(place, [point], text) { return false }
  }

  true
}

test "the model's count is what trying every wording gives" (seed: u32) {
  var rng = random.new(seed)
  links = List.filled_by(5, i => (rng.below(i + 1), i + 1))
  (witnesses, homes) = (noise(seed, 4, 1, 3), rng.sample([0, 1, 2, 3, 4, 5], 4))
  tree = Tree { links, stands: List.filled_by(4, i => (copy witnesses[i], homes[i])) }
  var fewest = links.size
  for attempt in 0..3.pow(6) {
    var texts = List.filled_by(6, point => "{attempt / 3.pow(point) % 3}")
    for (witness, home) in tree.stands {
      if witness.wording[0] is some(text) { texts[home] = text }
    }

    fewest = min(fewest, links.count(((a, b)) => texts[a] != texts[b]))
  }

  expect tree.fewest_changes() == fewest
}
