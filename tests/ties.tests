// Tries the rules in NOTES.md that choose among answers which need equally few changes.
import stemma { Options, Origin, reconstruct }
import ../core/samples { noise }
import ./drawn { Solved, damaged_family, many_wordings, sample, solve, solve_weighed, solved }
import ./model { Tree, tree_of }

test "in a tie, an ancestor follows the one above, or else the commonest, or else the first" (
  seed: u32,
) {
  expect_wordings_by_the_rule(solved(seed))
}

fn expect_wordings_by_the_rule(run: Solved) {
  Solved { witnesses, found, tree, .. } = run
  for place in 0..witnesses[0].wording.size {
    fewest = tree.fewest_changes_at(place)
    var settled = List<(Int, Text)>()
    for point, version in found.versions {
      above = found.branches.first_where(it => it.to == point)?.from
      expected = tree.wordings_at(place)
        .sorted_by(
          text => (
            not (above is some(from) and found.versions[from].wording[place] == text),
            -witnesses.count(it => it.wording[place] == text),
            text[..],
          )
        )
        .first_where(text => tree.fewest_changes_at(place, settled + [(point, text)]) == fewest)
      expect version.wording[place] == expected
      if expected is some(text) { settled.push((point, text)) }
    }
  }
}

test "inner branches are collapsed first, then the original's, and the outsider's last" (
  seed: u32,
) {
  expect_collapsed_in_order(solved(seed))
}

// With so few places, several copies could often stand at the same fork.
test "that order holds whichever copy is the original or the outsider" (seed: u32) {
  witnesses = noise(seed, 5, 2, 4)
  for guide in witnesses.filter(it => it.wording.any(text => text is not none)) {
    for origin in [Origin.original(guide.name), Origin.outsider(guide.name)] {
      options = Options { origin, attempts: 1 }
      found = reconstruct(witnesses, options)
      expect_collapsed_in_order(Solved {
        witnesses,
        options,
        tree: tree_of(found, witnesses),
        found,
      })
    }
  }
}

// A branch that was kept has to be needed even with the branches of later turns put back.
fn expect_collapsed_in_order(run: Solved) {
  Solved { options, tree, .. } = run
  expect_needed(tree, owner => owner is none, put_back: _ => true)
  match options.origin {
    :unknown => {}
    :original(name) => expect_needed(tree, owner => owner == name, put_back: other => other != name)
    :outsider(name) => expect_needed(tree, owner => owner != name, put_back: other => other == name)
  }
}

// `is_tried` is given the copy whose own branch it is, or none for an inner branch.
fn expect_needed(tree: Tree, is_tried: fn(Text?) -> Bool, put_back: fn(Str) -> Bool) {
  var fuller = copy tree
  for i, (witness, home) in tree.stands {
    if put_back(witness.name) and tree.lone_copy_at_tip(home) is none {
      tip = fuller.links.size + 1
      fuller.links.push((home, tip))
      fuller.stands[i].1 = tip
    }
  }

  fewest = fuller.fewest_changes()
  for branch, (a, b) in tree.links {
    if is_tried(tree.lone_copy_at_tip(a) else tree.lone_copy_at_tip(b)) {
      expect fuller.with_branch_collapsed(branch).fewest_changes() > fewest
    }
  }
}

test "the top is the original, or where the outsider meets the others, or the middle" (seed: u32) {
  expect_top(solved(seed))
}

fn expect_top(run: Solved) {
  Solved { witnesses, options, found, tree } = run
  match options.origin {
    :original(name) => expect found.root == 0 and found.version_of(name) == 0
    :outsider(name) => {
      expect found.root == 0
      home = found.version_of(name) else panic("it's on the tree")
      if tree.lone_copy_at_tip(home) is none {
        expect home == 0
      } else {
        expect tree.links.has((0, home))
      }
    }
    :unknown => for branch, (_, below) in tree.links {
      var cut = copy tree
      _ = cut.links.remove(branch)
      expect cut.reach(below).sum(point => found.versions[point].copies.size) * 2 <= witnesses.size
    }
  }
}

test "ties are settled by the same rules on larger trees" {
  set_time_limit(120s)
  seed = each(0..15)
  run = solve(seed, each(many_wordings(seed), damaged_family(seed, 25, 100)), attempts: 2)
  expect_wordings_by_the_rule(run)
  expect_collapsed_in_order(run)
  expect_top(run)
}

test "ties are settled by the same rules with weights" (seed: u32) {
  run = solve_weighed(seed, sample(seed))
  expect_wordings_by_the_rule(run)
  expect_collapsed_in_order(run)
  expect_top(run)
}
