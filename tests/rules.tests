// Tries the rules in NOTES.md against the plain model. Each is tried on many small, messy sets of
// copies, and `expect_every_rule` tries them all on larger ones. Those take up to a second each, so
// they get a fixed number of seeds.
import random
import stemma { Conflict, Options, Origin, reconstruct }
import ../core/samples { noise }
import ./drawn {
  Solved, damaged_family, long_texts, many_wordings, sample, solve, solve_weighed, solved,
}
import ./model { weight_at }

test "the number of changes is the fewest that the tree needs" (seed: u32) {
  expect_fewest(solved(seed))
}

fn expect_fewest(run: Solved) {
  Solved { found, tree, .. } = run
  expect found.change_count == tree.fewest_changes()
}

test "the cost is the weight of the listed changes, and the least that the tree allows" (
  seed: u32,
) {
  expect_least_cost(each(solved(seed), solve_weighed(seed, sample(seed))))
}

fn expect_least_cost(run: Solved) {
  Solved { options, found, tree, .. } = run
  changes = found.branches.flat_map(branch => copy branch.changes)
  expect found.cost == changes.sum(change => weight_at(options.weights, change.place))
  expect found.cost == tree.least_cost(options.weights)
}

test "each branch's changes turn one end into the other, and they add up" (seed: u32) {
  expect_accurate_changes(solved(seed))
}

fn expect_accurate_changes(run: Solved) {
  found = run.found
  var count = 0
  for branch in found.branches {
    var wording = copy found.versions[branch.from].wording
    for change in branch.changes {
      expect wording[change.place] == change.from and change.from != change.to
      wording[change.place] = change.to
      count += 1
    }

    expect wording == found.versions[branch.to].wording
  }

  expect count == found.change_count
}

test "it's one tree, with each copy on it once, in its own words" (seed: u32) {
  expect_one_tree(solved(seed))
}

fn expect_one_tree(run: Solved) {
  Solved { witnesses, found, tree, .. } = run
  expect found.branches.size == found.versions.size - 1
  expect tree.reach(0).size == found.versions.size
  expect found.versions.flat_map(version => copy version.copies).sorted()
    == witnesses.map(witness => copy witness.name).sorted()
  for witness in witnesses {
    version = found.versions[found.version_of(witness.name) else panic("it's on the tree")]
    for place, own in witness.wording { expect own is none or version.wording[place] == own }
  }
}

test "collapsing any branch would cost a change" (seed: u32) {
  expect_every_branch_needed(solved(seed))
}

fn expect_every_branch_needed(run: Solved) {
  Solved { found, tree, .. } = run
  for branch in 0..tree.links.size {
    expect tree.with_branch_collapsed(branch).fewest_changes() > found.change_count
  }
}

test "moving a branch never saves a change, even after one attempt" (seed: u32) {
  set_time_limit(120s)
  expect_no_better_move(solve(seed, noise(seed, 8, 8, 3), attempts: 1))
}

test "moving a branch saves no change among hundreds of places" {
  set_time_limit(120s)
  seed = each(0..20)
  expect_no_better_move(solve(seed, long_texts(seed), attempts: 1))
}

test "moving a branch saves no change among dozens of copies" {
  set_time_limit(120s)
  seed = each(0..40)
  expect_no_better_move(solve(seed, many_wordings(seed), attempts: 1))
}

test "with weights, moving a branch never lowers the cost, even after one attempt" (seed: u32) {
  set_time_limit(120s)
  expect_no_better_move(solve_weighed(seed, noise(seed, 8, 8, 3), attempts: 1))
}

test "nor does it among hundreds of weighed places, or dozens of copies" {
  set_time_limit(120s)
  seed = each(0..15)
  expect_no_better_move(
    solve_weighed(seed, each(long_texts(seed), many_wordings(seed)), attempts: 1)
  )
}

fn expect_no_better_move(run: Solved) {
  Solved { options, found, tree, .. } = run
  if options.weights.is_empty() { expect found.cost == found.change_count }
  for other in tree.rearrangements() { expect other.least_cost(options.weights) >= found.cost }
}

test "asking for more attempts never does worse, and sometimes does better" {
  savings = List.filled_by(8, seed => {
    witnesses = noise(seed, 14, 20, 3)
    reconstruct(witnesses, Options { attempts: 1 }).change_count
      - reconstruct(witnesses).change_count
  })

  expect savings.all(saving => saving >= 0) and savings.sum() > 0
}

test "with weights, each further attempt is only kept if it costs less" {
  var improved = 0
  for seed in 0..30 {
    costs =
      List.filled_by(5, more => solve_weighed(seed, noise(seed, 14, 20, 3), 1 + more).found.cost)
    expect costs.reversed().is_sorted()
    improved += Int(costs[4] < costs[0])
  }

  expect improved > 0
}

test "neither the order of the copies nor a root alters the cost" (seed: u32) {
  Solved { witnesses, options, found, .. } = solve_weighed(seed, sample(seed), attempts: 1)
  var shuffled = copy witnesses, rng = random.new(seed)
  rng.shuffle(edit shuffled)
  expect reconstruct(shuffled, options) == found
  unrooted = reconstruct(witnesses, Options { ..options, origin: :unknown })
  expect unrooted.cost == found.cost and unrooted.change_count == found.change_count
}

test "equal weights only scale the result" (seed: u32) {
  witnesses = each(sample(seed), damaged_family(seed, 8, 60))
  Solved { options, found, .. } = solve(seed, witnesses, attempts: 2)
  weight = [1, 3, 1000][seed % 3]
  var expected = copy found
  expected.cost *= weight
  for edit branch in expected.branches { branch.support *= weight }
  weights = witnesses[0].wording.map(_ => weight)
  expected.is_weighed = not weights.is_empty()
  threshold = if weights.is_empty() { 1 } else { each(1, weight) }
  expect reconstruct(witnesses, Options { ..options, weights, threshold }) == expected
}

test "the order of the copies doesn't matter" (seed: u32) {
  var shuffled = sample(seed), rng = random.new(seed)
  rng.shuffle(edit shuffled)
  expect reconstruct(shuffled) == reconstruct(sample(seed))
}

test "there's a root just when it's asked for, and it costs nothing" (seed: u32) {
  witnesses = sample(seed)
  unrooted = reconstruct(witnesses)
  expect unrooted.root is none
  guide = witnesses.first_where(it => it.wording.any(text => text is not none)) else return
  origin = each(Origin.original(guide.name), Origin.outsider(guide.name))
  found = reconstruct(witnesses, Options { origin })
  expect found.change_count == unrooted.change_count
  root = found.root else panic("it was asked for")
  home = found.version_of(guide.name)
  expect home == root
    or (origin is :outsider(_) and found.branches.any(it => it.from == root and home == it.to))

  // Every other version was copied from exactly one.
  for version in 0..found.versions.size {
    expect found.branches.count(branch => branch.to == version) == Int(version != root)
  }
}

test "the conflicts are the places that need more changes than any tree would" (seed: u32) {
  expect_conflicts(solved(seed))
}

fn expect_conflicts(run: Solved) {
  Solved { witnesses, options, found, tree } = run
  var expected = List<Conflict>()
  for place in 0..witnesses[0].wording.size {
    extra_changes = tree.fewest_changes_at(place) - max(tree.wordings_at(place).size - 1, 0)
    branches = List<Size>
      .filled_by(found.branches.size, i => i)
      .filter(i => found.branches[i].changes.any(change => change.place == place))
    is_minor = weight_at(options.weights, place) < options.threshold
    if extra_changes > 0 {
      expected.push(Conflict { place, extra_changes, branches, is_minor })
    }
  }

  expect found.conflicts == expected
}

test "the doubts are just the ties" (seed: u32) { expect_doubts(solved(seed)) }

fn expect_doubts(run: Solved) {
  Solved { found, tree, .. } = run
  for point, version in found.versions {
    for place in 0..version.wording.size {
      allowed = tree.wordings_at(place).filter(text => tree.allows(place, [point], text))
      doubts = version.doubts.filter(doubt => doubt.place == place)
      expected: List<List<Text>> = if allowed.size > 1 { [allowed.sorted()] } else { [] }
      expect doubts.map(doubt => doubt.wordings.sorted()) == expected
    }
  }
}

test "a change is certain just if its branch can't do without it" (seed: u32) {
  expect_certain_changes(solved(seed))
}

fn expect_certain_changes(run: Solved) {
  Solved { found, tree, .. } = run
  for branch in found.branches {
    expect branch.changes.any(change => change.is_certain)
    for change in branch.changes {
      can_agree = tree.wordings_at(change.place)
        .any(text => tree.allows(change.place, [branch.from, branch.to], text))
      expect change.is_certain == not can_agree
    }
  }
}

fn expect_supports(run: Solved) {
  Solved { options, found, .. } = run
  for branch in found.branches {
    certain = branch.changes.filter(change => change.is_certain)
    expect branch.support == certain.sum(change => weight_at(options.weights, change.place))
    expect branch.is_weak == (branch.support < options.threshold)
    if branch.is_weak {
      expect certain.all(change => options.weights[change.place] < options.threshold)
    }
  }
}

test "a loose copy fits just the versions that could have its wording, or be its source" (
  seed: u32,
) {
  expect_loose_copies(each(solved(seed), solve_weighed(seed, sample(seed))))
}

fn expect_loose_copies(run: Solved) {
  Solved { options, found, tree, .. } = run
  for i, (witness, home) in tree.stands {
    others = List<Size>.filled_by(found.versions.size, point => point).filter(it => it != home)
    listed = found.loose.filter(it => it.name == witness.name).flat_map(it => copy it.also_fits)
    if tree.lone_copy_at_tip(home) is none {
      expect listed == others.filter(point => tree.could_stand_at(witness, point))
      for point in listed {
        expect tree.with_source(i, point).fewest_changes() <= found.change_count
      }
    } else {
      expect listed
        == others
          .filter(point => not tree.links.has((home, point)) and not tree.links.has((point, home)))
          .filter(point => tree.with_source(i, point).least_cost(options.weights) <= found.cost)
    }
  }
}

fn expect_every_rule(run: Solved) {
  expect_fewest(run)
  expect_least_cost(run)
  expect_accurate_changes(run)
  expect_one_tree(run)
  expect_every_branch_needed(run)
  expect_conflicts(run)
  expect_doubts(run)
  expect_certain_changes(run)
  expect_supports(run)
  expect_loose_copies(run)
}

test "the rules hold for hundreds of disputed places" {
  set_time_limit(120s)
  seed = each(0..20)
  expect_every_rule(solve(seed, long_texts(seed)))
}

test "the rules hold for dozens of copies with many wordings" {
  set_time_limit(120s)
  seed = each(0..40)
  expect_every_rule(solve(seed, many_wordings(seed), attempts: 2))
}

test "the rules hold for a damaged family of a real size" {
  set_time_limit(120s)
  seed = each(0..10)
  expect_every_rule(solve(seed, damaged_family(seed, 25, 300), attempts: 2))
}

test "the rules hold with weights" (seed: u32) {
  set_time_limit(120s)
  expect_every_rule(solve_weighed(seed, sample(seed)))
}

test "the rules hold with weights on larger sets of copies" {
  set_time_limit(120s)
  seed = each(0..6)
  witnesses = each(long_texts(seed), many_wordings(seed), damaged_family(seed, 25, 300))
  expect_every_rule(solve_weighed(seed, witnesses, attempts: 2))
}
