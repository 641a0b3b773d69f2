// Reconstructs a likely family tree, or stemma, for the copies of a document, from the variations
// that they share.

pub module

part promises, report, proofs/stemma

import ./core/collapse { collapse }
import ./core/collation { Collation, Place, can_guide, can_line_up, collate }
import ./core/costs { Costs }
import ./core/draft { Draft }
import ./core/fewest {
  cheapest_wordings, find_forced, is_allowed, is_cheapest, is_tree, must_change,
}
import ./core/loose { find_other_fits }
import ./core/mixing { find_mixtures, is_fair }
import ./core/mixing/describe { is_alike }
import ./core/packed { pack }
import ./core/page { Page, escaped }
import ./core/problem
import ./core/search { search }
import ./core/shape { Shape }
import ./core/ties { Ties, find_ties }
import ./core/weighting { Weighting, can_weigh, weigh, weight_at }

// One surviving copy: `Witness { name: "A", wording: ["salt", none, "1 hour"] }`. The wording has
// an item for each place, which is none for a gap. Write "" where a copy leaves something out.
pub type Witness = collation.Witness

// Why `reconstruct` refused its input.
pub type Problem = problem.Problem

// A copy that seems to mix two sources, and one of those sources.
pub type Mixture = describe.Mixture
pub type Source = describe.Source

pub type Positive = Int where it >= 1

// What's known of where the copying began. Each name is that of one of the copies.
pub type Origin =
  | unknown
  // All the other copies descend from this one.
  | original(Text)
  // This copy is a relative of the others, but doesn't descend from their common ancestor.
  | outsider(Text)

pub data Options {
  origin: Origin = :unknown,
  // How many times to build and rearrange a tree, each from another start. The best one is kept.
  attempts: Positive = 10,
  // Chooses those starts. Another seed may find another tree that's just as good.
  seed: Int = 0,
  // A copy is only flagged as mixed if a second source would save at least this many changes.
  min_mixture_saving: Positive = 3,
  // What a change costs at each place, from 1 to 1,000. If it's empty, every place weighs 1.
  weights: List<Int> = [],
  // A place that weighs at least this much is significant, and any other is minor.
  threshold: Positive = 1,
}

pub data Stemma {
  versions: List<Version>,
  branches: List<Branch>,
  // The position in `versions` of the original, or of the ancestor of all but the outsider. It's
  // none if the origin is unknown.
  root: Size?,
  // The number of changes on all the branches, which is the fewest that this tree allows.
  change_count: Size,
  // The total weight of those changes, which is the least that this tree allows.
  cost: Int,
  // Whether weights were given. The report only shows the cost and the supports if they were.
  is_weighed: Bool,
  conflicts: List<Conflict>,
  // These are judged on the significant places alone, each counting once, and a wording that only
  // the outsider has is taken as a gap. The clearest comes first. The copies are still on the tree,
  // and may bend it.
  mixtures: List<Mixture>,
  loose: List<Loose>,
}

// A point of the tree: one state of the document.
pub data Version {
  // The names of the copies that stand here. A lost ancestor has none.
  copies: List<Text>,
  // The likely wording, which also fills those copies' gaps. It's none only where every copy of the
  // document has a gap.
  wording: List<Text?>,
  // The places at which that wording was one choice out of a tie.
  doubts: List<Doubt>,
  // The places at which all of those copies have a gap and `wording` fills it, in rising order. A
  // lost ancestor has none.
  supplied: List<Size> = [],
}

// `wordings` has two or more that need equally few changes, commonest first.
pub data Doubt { place: Size, wordings: List<Text> }

// `from` and `to` are positions in `versions`. A branch has at least one certain change.
//
// If the tree has a root, `from` is the end that's nearer to it. If not, the copying may have gone
// either way.
pub data Branch {
  from: Size,
  to: Size,
  changes: List<Change>,
  // The total weight of its certain changes.
  support: Int,
  // This is true if that's below the threshold.
  is_weak: Bool,
}

pub data Change {
  // Places are numbered from 0.
  place: Size,
  from: Text,
  to: Text,
  // This is false if the place could change on other branches instead, at no more cost.
  is_certain: Bool,
}

// A place that contradicts the tree: some wording has to arise there more than once, or be changed
// and come back.
pub data Conflict {
  place: Size,
  // How many more changes it has than it takes for each of its wordings to arise once.
  extra_changes: Size,
  // The positions in `branches` of those that change it.
  branches: List<Size>,
  // This is true if the place weighs less than the threshold.
  is_minor: Bool = false,
}

// A copy that could just as well stand at other versions, or have been copied from them, usually
// because of its gaps. `also_fits` has their positions in `versions`.
//
// For a copy that stands alone with one branch, those are all the versions from which it could have
// been copied at no more cost, but for its own and the one at that branch's other end.
pub data Loose { name: Text, also_fits: List<Size> }

// Finds a tree that explains the copies at a low cost. The order of the copies doesn't matter.
pub fn reconstruct(witnesses: [Witness], options: Options = Options {}) -> Stemma fails Problem {
  claim succeeds
    == (is_usable(witnesses, options.origin)
      and can_weigh(witnesses[0].wording.size, options.weights, options.threshold))
  claim if succeeds { is_one_tree(result.branches, result.versions) }
  claim if succeeds { has_each_copy_once(result.versions, witnesses) }
  claim if succeeds {
    every version in result.versions {
      could_read(version, version.wording, witnesses) and has_only_common_gaps(version, witnesses)
    }
  }

  claim if succeeds {
    every version in result.versions { lists_supplied(version, witnesses) }
  }

  claim if succeeds {
    has_fewest_changes(result, witnesses, witnesses[0].wording.size)
  }

  claim if succeeds {
    needs_every_branch(result, witnesses, witnesses[0].wording.size)
  }

  claim if succeeds {
    result.change_count == result.branches.sum(branch => branch.changes.size)
  }

  claim if succeeds {
    result.cost == result.branches.sum(branch => total_weight(branch.changes, options.weights))
  }

  claim if succeeds {
    has_least_cost(result, witnesses, options.weights, witnesses[0].wording.size)
  }

  claim if succeeds {
    every branch in result.branches { shows_support(branch, options.weights, options.threshold) }
  }

  claim if succeeds {
    every branch in result.branches { is_accurate(branch, result.versions) }
  }

  claim if succeeds { is_rooted_by(result, options.origin) }
  claim if succeeds {
    every mixture in result.mixtures {
      is_fairly_flagged(mixture, witnesses, options) and cites_no_minor_place(mixture, options)
    }
  }

  collation = collate(witnesses)
  guide = find_guide(collation, options.origin)
  weighting = weigh(collation.places.size, options.weights, options.threshold)
  draft = search_for_tree(collation, weighting, options)
  shape = find_shape(draft, collation, guide, options.origin)
  mixtures = seek_mixtures(draft, collation, guide, weighting, options)
  var costs = Costs(shape, collation.places)
  ties = find_ties(shape, collation.places, edit costs)
  loose = find_loose(shape, collation, weighting, costs)
  check_support(shape, collation, ties)
  versions = word_versions(shape, collation, ties)
  branches = list_branches(shape, versions, ties, weighting)
  root: Size? = if options.origin is :unknown { none } else { 0 }
  conflicts = find_conflicts(branches, collation, weighting)
  found = Stemma {
    versions,
    root,
    conflicts,
    mixtures,
    loose,
    change_count: branches.sum(branch => branch.changes.size),
    cost: total_cost(branches, weighting),
    is_weighed: not options.weights.is_empty(),
    branches,
  }

  proof copies_keep_their_words(found.versions, shape, collation, witnesses)
  proof supplied_in_the_copies(found.versions, shape, collation, witnesses)
  proof count_is_fewest(found, shape, collation, witnesses)
  proof weights_are_as_given(found.branches, weighting, options, collation.places.size)
  proof cost_is_least(found, options.weights, shape, collation, witnesses)
  proof outsider_is_placed(found.branches, found.versions, shape, collation, options.origin)
  proof evidence_is_in_the_copies(found.mixtures, collation, witnesses, options)

  found
}

// Returns the position in `versions` at which a copy stands, or none if there's no such copy.
pub fn Stemma.version_of(self, name: Str) -> Size? {
  @versions.find_where(version => version.copies.has(name))
}

// Returns the number of the original or the outsider.
fn find_guide(collation: Collation, origin: Origin) -> Size? {
  claim every witnesses: [Witness] {
    if can_line_up(witnesses) and collation.is_of(witnesses) {
      succeeds == is_usable(witnesses, origin)
    }
  }

  claim if succeeds { is_guide(result, collation, origin) }

  match origin {
    :unknown => none
    :original(name) | :outsider(name) => collation.find_guide(name)
  }
}

// Returns none for a single copy, which has no branch to rearrange.
fn search_for_tree(collation: Collation, weighting: Weighting, options: Options) -> Draft? {
  claim has_every_copy(result, collation)

  if collation.names.size == 1 { return none }
  weights: [Int] = if weighting.is_even() { [] } else { weighting.weights }
  search(pack(collation, weights), options.attempts, options.seed)
}

// Returns the collapsed tree, with its root on top. One that has no root hangs from its middle.
fn find_shape(draft: Draft?, collation: Collation, guide: Size?, origin: Origin) -> Shape {
  proved require has_every_copy(draft, collation) and is_guide(guide, collation, origin)

  claim result.is_tree_of(collation.names.size) and hangs_from(result, collation, origin)

  tree = draft else return Shape { parents: [0], homes: [0] }
  full = tree.with_silent_copies().shape()
  match (origin, guide) {
    (:original(_), some(original)) =>
      collapse(full.hung_from(full.homes[original]), collation.places)
    (:outsider(_), some(outsider)) => {
      collapsed = collapse(full, collation.places, outsider)
      collapsed.hung_beside(outsider)
    }
    else => {
      collapsed = collapse(full, collation.places)
      collapsed.hung_from(collapsed.middle())
    }
  }
}

// Mixtures are judged with no weights and no minor places. Nor do an outsider's own wordings count,
// since they never coincide, and so would make the family's coincidences look rare.
fn seek_mixtures(
  take draft: Draft?,
  collation: Collation,
  guide: Size?,
  weighting: Weighting,
  options: Options,
) -> List<Mixture> {
  proved require collation.is_numbered() and is_guide(guide, collation, options.origin)
  proved require can_weigh(collation.places.size, options.weights, options.threshold)
  proved require weighting.is_of(collation.places.size, options.weights, options.threshold)

  claim are_fair(result, collation, options)
  claim every mixture in result { cites_no_minor_place(mixture, options) }

  tree = draft else return []
  Options { origin, attempts, seed, min_mixture_saving, .. } = options
  var evidence = weighting.significant_part(collation)
  if origin is :outsider(_) and guide is some(outsider) { evidence.blank_own_wordings(outsider) }

  // That takes a second search, unless it would only repeat the first.
  packing = pack(evidence)
  counted = tree.repacked(packing) else search(packing, attempts, seed)
  find_mixtures(counted, evidence, guide, min_mixture_saving)
}

fn word_versions(shape: Shape, collation: Collation, ties: [Ties]) -> List<Version> {
  proved require shape.is_tree_of(collation.names.size) and ties.size == shape.parents.size
  proved require collation.is_numbered()

  claim result.size == shape.parents.size
  claim lists_copies(result, shape, collation, collation.names.size)
  claim every version in result { version.wording.size == collation.places.size }
  claim every at, place in collation.places { is_worded(shape, place, column(result, at)) }
  claim every node, version in result {
    lists_gaps(version.supplied, shape, collation, node, collation.places.size)
  }

  var versions = ties.map(it => Version {
    copies: [],
    wording: List<Text?>.filled(collation.places.size, none),
    doubts: it.open.map(((place, numbers)) => {
      Doubt {
        place,
        wordings: numbers.map(number => copy collation.places[place].wordings[number]),
      }
    }),
  })

  for witness, home in shape.homes {
    invariant lists_copies(versions, shape, collation, witness)

    versions[home].copies.push(collation.names[witness])
  }

  for at, place in collation.places {
    invariant every done in 0..at {
      is_worded(shape, collation.places[done], column(versions, done))
    }

    invariant every node, version in versions {
      lists_gaps(version.supplied, shape, collation, node, at)
    }

    word_place(edit versions, shape, place, at)
  }

  versions
}

// Gives every version its wording at one place, and notes where that fills a gap.
fn word_place(edit versions: [Version], shape: Shape, place: Place, at: Size) {
  proved require shape.is_tree_of(place.readings.size) and versions.size == shape.parents.size
  proved require place.is_numbered(shape.homes.size)
  proved require every version in versions {
    at < version.wording.size and version.wording[at] is none
  }

  claim differ_only_at(versions, old versions, at)
  claim is_worded(shape, place, column(versions, at))
  claim notes_gaps(versions, old versions, shape, place, at, versions.size)

  if place.wordings.is_empty() { return }
  known = shape.known_wordings(place.readings)
  chosen = cheapest_wordings(shape.parents, known, place.wordings.size)
  for node, number in chosen {
    invariant differ_only_at(versions, old versions, at)
    invariant notes_gaps(versions, old versions, shape, place, at, node)
    invariant every done in 0..node { versions[done].wording[at] == place.wordings[chosen[done]] }

    edit version = versions[node]
    version.wording[at] = place.wordings[number]
    if known[node] is none and not version.copies.is_empty() { version.supplied.push(at) }
  }

  prove every other: [Text?] {
    if keeps_readings(shape, place, other) {
      text_changes(shape.parents, column(versions, at)) <= text_changes(shape.parents, other)
    }
  } by {
    no_texts_are_cheaper(shape, place, known, chosen, column(versions, at), other)
  }
}

// Confirms that no branch could be collapsed. Collapsing isn't proved, but this check of it is.
fn check_support(shape: Shape, collation: Collation, ties: [Ties]) {
  proved require shape.is_tree_of(collation.names.size) and collation.is_numbered()

  claim every node in 1..shape.parents.size { is_supported(shape, collation, node) }

  var confirmed = List.filled(shape.parents.size, false)
  for node in 1..shape.parents.size {
    invariant every other, is_confirmed in confirmed {
      if is_confirmed { is_supported(shape, collation, other) }
    }

    if confirmed[node] { continue }
    at = ties[node].forced.first() else panic("each branch that's kept has a certain change")

    // One place may support many branches, and then it's only worked out once.
    forced = forced_at(shape, collation.places[at])
    if not forced[node] { panic("a certain change is in all the cheapest wordings") }
    confirmed = List.filled_by(forced.size, other => confirmed[other] or forced[other])
  }
}

fn forced_at(shape: Shape, place: Place) -> List<Bool> {
  proved require shape.is_tree_of(place.readings.size) and place.is_numbered(shape.homes.size)

  claim every node, is_forced in result {
    if is_forced { supports(shape, place, node) }
  }

  known = shape.known_wordings(place.readings)
  forced = find_forced(shape.parents, known, place.wordings.size)
  proof forced_in_text_too(shape, place, known)

  forced
}

fn list_branches(
  shape: Shape,
  versions: [Version],
  ties: [Ties],
  weighting: Weighting,
) -> List<Branch> {
  require shape.parents.size == versions.size
  require every node in 1..versions.size { shape.parents[node] < node }

  claim every branch in result { is_accurate(branch, versions) }
  claim if versions.size > 0 { follows(result, shape.parents) }
  claim every branch in result {
    shows_support(branch, weighting.weights, weighting.threshold)
  }

  var branches = List<Branch>()
  for to in 1..versions.size {
    from = shape.parents[to]
    changes = changes_between(versions[from].wording, versions[to].wording, ties[to].forced)
    support =
      changes.sum(change => if change.is_certain { weighting.weights[change.place] } else { 0 })
    branches.push(Branch { from, to, changes, support, is_weak: support < weighting.threshold })
  }

  branches
}

fn changes_between(before: [Text?], after: [Text?], forced: [Size]) -> List<Change> {
  require before.size == after.size

  claim lists_differences(result, before, after)

  certain = Set.of(forced)
  var changes = List<Change>()
  for place in 0..before.size {
    if before[place] is some(from) and after[place] is some(to) and from != to {
      changes.push(Change { place, from, to, is_certain: certain.has(place) })
    }
  }

  changes
}

fn total_cost(branches: [Branch], weighting: Weighting) -> Int {
  claim result == branches.sum(branch => total_weight(branch.changes, weighting.weights))

  branches.sum(branch => branch.changes.sum(change => weighting.weights[change.place]))
}

fn find_conflicts(
  branches: [Branch],
  collation: Collation,
  weighting: Weighting,
) -> List<Conflict> {
  var changed_on = List.filled(collation.places.size, List<Size>())
  for i, branch in branches {
    for change in branch.changes { changed_on[change.place].push(i) }
  }

  var conflicts = List<Conflict>()
  for place, changing in changed_on {
    unavoidable = max(collation.places[place].wordings.size - 1, 0)
    if changing.size > unavoidable {
      conflicts.push(Conflict {
        place,
        extra_changes: changing.size - unavoidable,
        branches: changing,
        is_minor: weighting.is_minor(place),
      })
    }
  }

  conflicts
}

// This takes the costs, which can be large, so that they're freed before the versions are worded.
fn find_loose(
  shape: Shape,
  collation: Collation,
  weighting: Weighting,
  take costs: Costs,
) -> List<Loose> {
  var found = List<Loose>()
  for witness, also_fits in find_other_fits(
    shape,
    collation.places,
    weighting.weights,
    edit costs,
  ) {
    if not also_fits.is_empty() {
      found.push(Loose { name: collation.names[witness], also_fits })
    }
  }

  found
}
