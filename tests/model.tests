// A slow, plain count of the changes that a tree needs. It uses none of the package's own code.
import stemma { Stemma, Witness }

pub data Tree {
  links: List<(Int, Int)>,
  // Each copy, and the point that it stands at.
  stands: List<(Witness, Int)>,
}

const impossible = 1_000_000

pub fn tree_of(found: Stemma, witnesses: [Witness]) -> Tree {
  var stands = List<(Witness, Int)>()
  for point, version in found.versions {
    for witness in witnesses {
      if version.copies.has(witness.name) { stands.push((witness, point)) }
    }
  }

  Tree { links: found.branches.map(branch => (Int(branch.from), Int(branch.to))), stands }
}

pub fn Tree.fewest_changes(self) -> Int {
  List.filled_by(@stands[0].0.wording.size, place => @fewest_changes_at(place)).sum()
}

pub fn Tree.fewest_changes_at(self, place: Int) -> Int {
  @costs(@stands[0].1, none, place, @wordings_at(place)).min() else 0
}

pub fn Tree.wordings_at(self, place: Int) -> List<Text> {
  Set.of(@stands.filter_map(((witness, _)) => copy witness.wording[place])).keys()
}

// The fewest changes at `point` and beyond it, for each wording that it might have.
fn Tree.costs(self, point: Int, came_from: Int?, place: Int, wordings: [Text]) -> List<Int> {
  var costs = List.filled(wordings.size, 0)
  for (witness, home) in @stands {
    if home != point { continue }
    own = witness.wording[place] else continue
    for i, wording in wordings {
      costs[i] += if wording == own { 0 } else { impossible }
    }
  }

  for next in @neighbors(point) {
    if came_from == next { continue }
    beyond = @costs(next, point, place, wordings)
    for i in 0..costs.size { costs[i] += min(beyond[i], (beyond.min() else 0) + 1) }
  }

  costs
}

fn Tree.neighbors(self, point: Int) -> List<Int> {
  @links.filter(((a, b)) => a == point or b == point).map(((a, b)) => a + b - point)
}

// The points that can be reached from `start`.
pub fn Tree.reach(self, start: Int) -> List<Int> {
  var found: List<Int> = [start]
  for _ in @links {
    for point in copy found {
      for next in @neighbors(point) { _ = found.push_unique(next) }
    }
  }

  found
}

pub fn Tree.with_branch_collapsed(self, branch: Int) -> Tree {
  (kept, gone) = @links[branch]
  var tree = copy self
  _ = tree.links.remove(branch)
  for edit link in tree.links {
    if link.0 == gone { link.0 = kept }
    if link.1 == gone { link.1 = kept }
  }

  for edit stand in tree.stands {
    if stand.1 == gone { stand.1 = kept }
  }

  tree
}

// Every tree that comes of cutting a branch, and joining one of its ends to the middle of a branch
// on the other side.
pub fn Tree.rearrangements(self) -> List<Tree> {
  fork = @links.size + 1
  var trees = List<Tree>()
  for cut, (a, b) in @links {
    var rest = copy self
    _ = rest.links.remove(cut)
    for (piece, stump) in [(a, b), (b, a)] {
      other_side = rest.reach(stump)
      for site, (near, far) in rest.links {
        if not other_side.has(near) { continue }
        var tree = copy rest
        tree.links[site] = (near, fork)
        tree.links.extend([(fork, far), (fork, piece)])
        trees.push(tree)
      }
    }
  }

  trees
}

// Says whether some points can be given a wording at a place without costing a change.
pub fn Tree.allows(self, place: Int, points: [Int], text: Str) -> Bool {
  var wording = List<Text?>.filled(place + 1, none), tree = copy self
  wording[place] = text
  for point in points { tree.stands.push((Witness { name: "", wording }, point)) }
  tree.fewest_changes_at(place) == @fewest_changes_at(place)
}
