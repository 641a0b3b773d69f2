// Looks for copies that seem to mix two sources.
//
// Each piece of the tree is taken off in turn, and tried against two branches at once, with the
// freedom to follow either at each place. It's a suspect if that saves more changes than
// coincidence would. A mixed copy also makes its sources look mixed, so only the best suspect is
// flagged, and the search goes on without it.
import ./collation { Collation, Place }
import ./draft { Draft, End }
import ./mixing/chance { Background, is_chance, measure_background }
import ./mixing/fragments { settle_fragments, side_without }
import ./mixing/suspects { Inquiry, Suspect, find_suspects }
import ./packed

pub data Source {
  // The surviving copy that's most like this source, leaving out the suspects that came before.
  nearest_copy: Text,
  // The places at which the mixed wording fits this source and not the other, in rising order.
  places: List<Size>,
  // Those of `places` at which the nearest copy has a gap, or wording that no flagged copy has, in
  // rising order. At the rest, it shares its wording with a flagged copy.
  inferred: List<Size> = [],
}

pub data Mixture {
  // One copy, or several that seem to descend from one mixed ancestor.
  copies: List<Text>,
  // The first source has at least as many places as the second.
  sources: [Source; 2],
  // How many fewer changes it takes to have both sources than the best single one.
  changes_saved: Size,
  // Other copies, or groups, that would settle the same conflict as well if they were the mixture.
  // Without a root, a copy that takes from two lines can look just like their common ancestor.
  rivals: List<List<Text>>,
}

// Says that one of a group has the same wording at a place as another copy, and that it's no gap.
pub spec fn is_alike(collation: Collation, group: [Text], other: Text, at: Size) -> Bool {
  at < collation.places.size and any i, a in collation.places[at].readings {
    collation.names.get(i) == other
      and a is not none
      and any j, b in collation.places[at].readings {
        a == b and j < collation.names.size and group.has(collation.names[j])
      }
  }
}

spec fn is_true_of(source: Source, group: [Text], collation: Collation) -> Bool {
  (every at in source.inferred { source.places.has(at) }) and every at in source.places {
    collation.is_legible(at)
      and source.inferred.has(at) != is_alike(collation, group, source.nearest_copy, at)
  }
}

pub spec fn is_fair(mixture: Mixture, collation: Collation, guide: Size?, min_saving: Int) -> Bool {
  mixture.changes_saved >= min_saving
    and (every i, name in collation.names { guide != i or not mixture.copies.has(name) })
    and every source in mixture.sources { is_true_of(source, mixture.copies, collation) }
}

// A suspect is only flagged if a second source explains a fifth of its changes, but any may be a
// rival. A copy with very many changes of its own will match any other in a few, and a small family
// is too little to measure how often.
const max_unexplained_per_saved = 4

// Several mixed copies make coincidence look common, and so can hide each other. So this many
// unconvincing suspects are set aside, to see whether the tree is clean without them.
const max_set_aside = 2

// That has to leave this many copies, since even random ones look clean once few enough are left.
const min_background = 8

// Orders the suspects by each field in turn. The lowest is the best.
type Rank {
  is_chance: Bool,
  // This is negative, so that the greatest saving comes first.
  minus_saved: Int,
  // Where a copy and its source would save as much, the one that's left with fewer changes of its
  // own is more likely the mixture.
  unexplained: Size,
  copies: Size,
  // A piece without strays comes first, since they may belong with one of its rivals.
  strays: Size,
}

Rank is Ordered

// The best suspect that could be flagged, and the tree that it's a piece of.
type Survey { draft: Draft, background: Background, best: Suspect, rank: Rank }

// The tree has to be packed without weights, since its costs are taken for counts of changes.
// `guide` is the original or the outsider, if there is one. The clearest mixture comes first.
pub fn find_mixtures(
  take tree: Draft,
  collation: Collation,
  guide: Size?,
  min_saving: Int,
) -> List<Mixture> {
  require min_saving >= 1
  proved require collation.is_numbered() and tree.packing.is_from(collation)

  claim every mixture in result { is_fair(mixture, collation, guide, min_saving) }

  var draft = tree, mixtures = List<Mixture>(), set_aside = List<(Suspect, Mixture)>()
  settle_fragments(edit draft, collation)
  inquiry = Inquiry { guide, min_saving, family_size: draft.copies().size }
  loop {
    invariant draft.packing.is_from(collation)
    invariant every mixture in mixtures { is_fair(mixture, collation, guide, min_saving) }
    invariant every held in set_aside { is_fair(held.1, collation, guide, min_saving) }

    (found, suspects) = survey_with_ties(draft, inquiry, collation) else break
    Survey { draft: surveyed, background, best: suspect, rank: _ } = take found
    draft = surveyed
    set_aside.push((suspect, describe(suspect, suspects, draft, collation)))
    rate = background.rate_without(suspect)
    if not is_chance(suspect, rate, inquiry.family_size) {
      for (other, mixture) in replace(edit set_aside, []) {
        if not is_chance(other, rate, inquiry.family_size) { mixtures.push(mixture) }
      }
    }

    remaining = background.copies - suspect.piece_size()
    if set_aside.size > (if remaining >= min_background { max_set_aside } else { 0 }) { break }

    // The mixed copy may have pulled its sources together.
    draft.remove(suspect.trial.piece)
    while draft.rearrange() {}
  }

  mixtures.sorted_by(mixture => -mixture.changes_saved)
}

// A mixed copy's sources look mixed too, so the true mixture may lie between the best suspect and
// its sources. But copies that come from one version there can branch off one by one at no more
// cost, and then they aren't a piece. So they're also tried on a tree where they hang together.
// Returns the better survey, and the suspects from both trees.
fn survey_with_ties(
  take draft: Draft,
  inquiry: Inquiry,
  collation: Collation,
) -> (Survey, List<Suspect>)? {
  claim if result is some((found, _)) {
    inquiry.allows(found.best) and identical(found.draft.packing, draft.packing)
  }

  var tree = draft
  pieces = tree.ends()
  var suspects = find_suspects(edit tree, pieces, inquiry, collation)
  var found = try survey(tree, suspects, inquiry, collation)
  offshoots = found.offshoots()
  if found.draft.gathered(offshoots) is some((gathered, groups)) {
    tree = gathered
    more = find_suspects(edit tree, offshoots + groups, inquiry, collation)
    if survey(tree, more, inquiry, collation) is some(other) and other.rank < found.rank {
      found = other
    }

    suspects.extend(more)
  }

  (found, suspects)
}

// The sides that branch off between the best suspect and its farther source.
fn Survey.offshoots(self) -> List<End> {
  trial = @best.trial
  a = @draft.offshoots(trial.piece, trial.source_sites[0])
  b = @draft.offshoots(trial.piece, trial.source_sites[1])
  if a.size > b.size { a } else { b }
}

// Returns none if none of these suspects could be flagged.
fn survey(
  take draft: Draft,
  suspects: [Suspect],
  inquiry: Inquiry,
  collation: Collation,
) -> Survey? {
  proved require every suspect in suspects { inquiry.allows(suspect) }

  claim if result is some(found) {
    inquiry.allows(found.best) and identical(found.draft.packing, draft.packing)
  }

  background = measure_background(draft, collation)
  eligible = suspects.filter(it => it.unexplained <= it.trial.saved * max_unexplained_per_saved)
  best = copy try eligible.min_by(it => rank_of(it, background, inquiry.family_size))
  Survey { rank: rank_of(best, background, inquiry.family_size), draft, background, best }
}

fn rank_of(suspect: Suspect, background: Background, family_size: Size) -> Rank {
  Rank {
    is_chance: is_chance(suspect, background.rate_without(suspect), family_size),
    minus_saved: -suspect.trial.saved,
    unexplained: suspect.unexplained,
    copies: suspect.copies.size,
    strays: suspect.strays.size,
  }
}

fn describe(suspect: Suspect, suspects: [Suspect], draft: Draft, collation: Collation) -> Mixture {
  proved require collation.is_numbered() and draft.packing.is_from(collation)

  claim result.changes_saved == suspect.trial.saved and is_named(suspect, result.copies, collation)
  claim every source in result.sources { is_true_of(source, result.copies, collation) }
  claim every names in result.rivals {
    any rival in suspects {
      is_named(rival, names, collation) and rival.trial.saved >= result.changes_saved
    }
  }

  var sources =
    suspect.trial.evidence().map(bits => describe_source(bits, suspect, draft, collation))
  sources.sort_by(source => (-source.places.size, source.nearest_copy[..]))

  // Two pieces may differ only by their strays.
  var rivals = suspects
    .filter(other => is_rival_of(other, suspect))
    .map(it => names_of(it, collation))
    .sorted()
  rivals.dedup()
  Mixture {
    copies: names_of(suspect, collation),
    sources: [sources[0], sources[1]],
    changes_saved: suspect.trial.saved,
    rivals,
  }
}

spec fn is_named(suspect: Suspect, names: [Text], collation: Collation) -> Bool {
  every i, name in collation.names {
    names.has(name) == any witness in suspect.copies { witness == i }
  }
}

fn names_of(suspect: Suspect, collation: Collation) -> List<Text> {
  claim if collation.is_numbered() { is_named(suspect, result, collation) }

  suspect.copies.sorted().map(witness => copy collation.names[witness])
}

fn is_rival_of(other: Suspect, flagged: Suspect) -> Bool {
  saved = flagged.trial.saved
  if other.trial.saved < saved or Set.of(other.copies).has_any(Set.of(flagged.copies)) {
    return false
  }

  // A rival has to settle the same conflict, and not be some other mixture that saves as much. No
  // suspect saves more changes than either of its sources has evidence, so to save as many at the
  // disputed places, each of a rival's sources needs that many of them.
  disputed = Set.of(flagged.trial.evidence().flat_map(bits => copy bits))
  other.trial.evidence().all(bits => bits.count(bit => disputed.has(bit)) >= saved)
}

// The nearest copy has the most of the evidence, and then the most else in common with the suspect.
fn describe_source(
  evidence: [Size],
  suspect: Suspect,
  draft: Draft,
  collation: Collation,
) -> Source {
  proved require collation.is_numbered() and draft.packing.is_from(collation)

  claim every names: [Text] {
    if is_named(suspect, names, collation) { is_true_of(result, names, collation) }
  }

  packing = draft.packing
  others = draft.copies().filter(witness => not suspect.copies.has(witness)).sorted()
  wordings = side_without(draft, suspect.trial.piece, suspect.strays) else panic("it has copies")

  // A gap clashes with nothing, and nor does a copy's own wording, which is packed as one.
  is_worded = List.filled_by(packing.places.size, bit => {
    suspect.copies.any(member => packing.place(bit, collation).shared_reading(member) is not none)
  })

  nearest = others.min_by(witness => {
    clashes = packing.clashes(packing.rows[witness], wordings)
    agrees = List.filled_by(packing.places.size, bit => {
      is_worded[bit]
        and packing.place(bit, collation).shared_reading(witness) is not none
        and not packed.has(clashes, bit)
    })

    (-evidence.count(bit => agrees[bit]), -agrees.count(it => it), packing.own_changes[witness])
  }) else panic("the sources are among the other copies")

  places = evidence.map(bit => packing.places[bit]).sorted()
  inferred = places.filter(at => not agrees_with_any(collation.places[at], nearest, suspect.copies))
  Source { nearest_copy: collation.names[nearest], places, inferred }
}

// This goes by the copies' own readings. A group's packed wording is its ancestor's, which may
// leave out what only some of its members have.
fn agrees_with_any(place: Place, witness: Size, group: [Size]) -> Bool {
  wording = place.readings[witness] else return false
  group.any(member => place.readings[member] == wording)
}
