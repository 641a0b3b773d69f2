// Tries the rules in NOTES.md on small, messy sets of copies, against the plain model.
import random
import stemma { Conflict, Options, Origin, Stemma, Witness, reconstruct }
import ../core/samples { noise }
import ./model { tree_of }

// Stet's generated values lean toward the smallest, so these come from the seed instead.
fn sample(seed: u32) -> List<Witness> {
  var rng = random.new(seed)
  noise(seed, rng.between(1, 9), rng.between(0, 8), rng.between(2, 4))
}

// Roots the tree in any of the three ways, by any copy that has some wording.
fn solved(seed: u32) -> Stemma {
  witnesses = sample(seed)
  var origins: List<Origin> = [:unknown], rng = random.stream(seed, 1)
  if rng.choice(witnesses.filter(it => it.wording.any(text => text is not none))) is some(guide) {
    origins.extend([Origin.original(guide.name), Origin.outsider(guide.name)])
  }

  reconstruct(witnesses, Options { origin: origins[rng.below(origins.size)] })
}

test "the number of changes is the fewest that the tree needs" (seed: u32) {
  witnesses = sample(seed)
  found = solved(seed)
  expect found.change_count == tree_of(found, witnesses).fewest_changes()
}

test "each branch's changes turn one end into the other, and they add up" (seed: u32) {
  found = solved(seed)
  var count = 0
  for branch in found.branches {
    var wording = copy found.versions[branch.from].wording
    for change in branch.changes {
      expect wording[change.place] == change.from and change.from != change.to
      wording[change.place] = change.to
      count += 1
    }

    expect wording == found.versions[branch.to].wording
  }

  expect count == found.change_count
}

test "it's one tree, with each copy on it once, in its own words" (seed: u32) {
  witnesses = sample(seed)
  found = solved(seed)
  expect found.branches.size == found.versions.size - 1
  expect tree_of(found, witnesses).reach(0).size == found.versions.size
  expect found.versions.flat_map(version => copy version.copies).sorted()
    == witnesses.map(witness => copy witness.name).sorted()
  for witness in witnesses {
    version = found.versions[found.version_of(witness.name) else panic("it's on the tree")]
    for place, own in witness.wording { expect own is none or version.wording[place] == own }
  }
}

test "collapsing any branch would cost a change" (seed: u32) {
  witnesses = sample(seed)
  found = solved(seed)
  tree = tree_of(found, witnesses)
  for branch in 0..tree.links.size {
    expect tree.with_branch_collapsed(branch).fewest_changes() > found.change_count
  }
}

test "moving a branch never saves a change, even after one attempt" (seed: u32) {
  set_time_limit(120s)
  witnesses = noise(seed, 8, 8, 3)
  found = reconstruct(witnesses, Options { attempts: 1 })
  for other in tree_of(found, witnesses).rearrangements() {
    expect other.fewest_changes() >= found.change_count
  }
}

test "gaps that some copies share change nothing" (seed: u32, has_gap: [Bool; 9]) {
  witnesses = sample(seed)
  var longer = copy witnesses
  for i in 0..longer.size {
    longer[i].wording.push(if has_gap[i] { none } else { some("same") })
  }

  (before, after) = (reconstruct(witnesses), reconstruct(longer))
  expect after.branches == before.branches
  expect after.versions.map(it => copy it.copies) == before.versions.map(it => copy it.copies)
}

test "the order of the copies doesn't matter" (seed: u32) {
  var shuffled = sample(seed), rng = random.new(seed)
  rng.shuffle(edit shuffled)
  expect reconstruct(shuffled) == reconstruct(sample(seed))
}

test "there's a root just when it's asked for, and it costs nothing" (seed: u32) {
  witnesses = sample(seed)
  unrooted = reconstruct(witnesses)
  expect unrooted.root is none
  guide = witnesses.first_where(it => it.wording.any(text => text is not none)) else return
  origin = each(Origin.original(guide.name), Origin.outsider(guide.name))
  found = reconstruct(witnesses, Options { origin })
  expect found.change_count == unrooted.change_count
  root = found.root else panic("it was asked for")
  home = found.version_of(guide.name)
  expect home == root
    or (origin is :outsider(_) and found.branches.any(it => it.from == root and home == it.to))

  // Every other version was copied from exactly one.
  for version in 0..found.versions.size {
    expect found.branches.count(branch => branch.to == version) == Int(version != root)
  }
}

test "the conflicts are the places that need more changes than any tree would" (seed: u32) {
  witnesses = sample(seed)
  found = solved(seed)
  tree = tree_of(found, witnesses)
  var expected = List<Conflict>()
  for place in 0..witnesses[0].wording.size {
    extra_changes = tree.fewest_changes_at(place) - max(tree.wordings_at(place).size - 1, 0)
    branches = List<Size>
      .filled_by(found.branches.size, i => i)
      .filter(i => found.branches[i].changes.any(change => change.place == place))
    if extra_changes > 0 { expected.push(Conflict { place, extra_changes, branches }) }
  }

  expect found.conflicts == expected
}

test "the doubts are just the ties" (seed: u32) {
  found = solved(seed)
  tree = tree_of(found, sample(seed))
  for point, version in found.versions {
    for place in 0..version.wording.size {
      allowed = tree.wordings_at(place).filter(text => tree.allows(place, [point], text))
      doubts = version.doubts.filter(doubt => doubt.place == place)
      expected: List<List<Text>> = if allowed.size > 1 { [allowed.sorted()] } else { [] }
      expect doubts.map(doubt => doubt.wordings.sorted()) == expected
    }
  }
}

test "a change is certain just if its branch can't do without it" (seed: u32) {
  found = solved(seed)
  tree = tree_of(found, sample(seed))
  for branch in found.branches {
    expect branch.changes.any(change => change.is_certain)
    for change in branch.changes {
      can_agree = tree.wordings_at(change.place)
        .any(text => tree.allows(change.place, [branch.from, branch.to], text))
      expect change.is_certain == not can_agree
    }
  }
}

test "a loose copy fits just the versions that could have its wording, or be its source" (
  seed: u32,
) {
  found = solved(seed)
  tree = tree_of(found, sample(seed))
  for i, (witness, home) in tree.stands {
    touching = found.branches.filter(branch => branch.from == home or branch.to == home)
    is_alone_at_tip = touching.size == 1 and found.versions[home].copies.size == 1
    own = touching.filter(_ => is_alone_at_tip)
    places = List.filled_by(witness.wording.size, place => place).filter(place => {
      not own.any(branch => branch.changes.any(it => it.place == place and it.is_certain))
    })

    fitting = List<Size>
      .filled_by(found.versions.size, point => point)
      .filter(point => point != home and not own.any(it => it.from == point or it.to == point))
      .filter(point => places.all(place => {
        text = witness.wording[place] else return true
        tree.allows(place, [point], text)
      }))

    listed = found.loose.filter(it => it.name == witness.name).flat_map(it => copy it.also_fits)
    expect listed == fitting
    for point in listed {
      var moved = copy tree
      moved.links.push((point, found.versions.size))
      moved.stands[i].1 = found.versions.size
      expect moved.fewest_changes() <= found.change_count
    }
  }
}
