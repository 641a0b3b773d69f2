// Looks for copies that seem to mix two sources.
//
// Each piece of the tree is taken off in turn, and tried against two branches at once, with the
// freedom to follow either at each place. It's a suspect if that saves more changes than
// coincidence would. A mixed copy also makes its sources look mixed, so only the best suspect is
// flagged, and the search goes on without it.
import ./collation { Collation, Place }
import ./draft { Draft, End }
import ./mixing/fragments { settle_fragments, side_without, without_strays }
import ./mixing/trial { Trial, try_two_sources }
import ./packed

pub data Source {
  // The surviving copy that's most like this source, leaving out the suspects that came before.
  nearest_copy: Text,
  // The places at which the mixed wording fits this source and not the other, in rising order.
  places: List<Size>,
  // Those of `places` at which the nearest copy has a gap, or wording that no flagged copy has, in
  // rising order. At the rest, it shares its wording with a flagged copy.
  inferred: List<Size> = [],
}

pub data Mixture {
  // One copy, or several that seem to descend from one mixed ancestor.
  copies: List<Text>,
  // The first source has at least as many places as the second.
  sources: [Source; 2],
  // How many fewer changes it takes to have both sources than the best single one.
  changes_saved: Size,
  // Other copies, or groups, that would settle the same conflict as well if they were the mixture.
  // Without a root, a copy that takes from two lines can look just like their common ancestor.
  rivals: List<List<Text>>,
}

// Says that one of a group has the same wording at a place as another copy, and that it's no gap.
pub spec fn is_alike(collation: Collation, group: [Text], other: Text, at: Size) -> Bool {
  at < collation.places.size and any i, a in collation.places[at].readings {
    collation.names.get(i) == other
      and a is not none
      and any j, b in collation.places[at].readings {
        a == b and j < collation.names.size and group.has(collation.names[j])
      }
  }
}

spec fn is_true_of(source: Source, group: [Text], collation: Collation) -> Bool {
  (every at in source.inferred { source.places.has(at) }) and every at in source.places {
    collation.is_legible(at)
      and source.inferred.has(at) != is_alike(collation, group, source.nearest_copy, at)
  }
}

pub spec fn is_fair(mixture: Mixture, collation: Collation, guide: Size?, min_saving: Int) -> Bool {
  mixture.changes_saved >= min_saving
    and (every i, name in collation.names { guide != i or not mixture.copies.has(name) })
    and every source in mixture.sources { is_true_of(source, mixture.copies, collation) }
}

// A suspect is flagged if the odds of a coincidence seem to be below this. Those odds are a rough
// estimate, and the numbers here were chosen on made-up families. tests/mixing.tests measures them.
const max_chance = 0.05

// A suspect is only flagged if a second source explains a fifth of its changes, but any may be a
// rival. A copy with very many changes of its own will match any other in a few, and a small family
// is too little to measure how often.
const max_unexplained_per_saved = 4

// Several mixed copies make coincidence look common, and so can hide each other. So this many
// unconvincing suspects are set aside, to see whether the tree is clean without them.
const max_set_aside = 2

// That has to leave this many copies, since even random ones look clean once few enough are left.
const min_background = 8

type Suspect {
  trial: Trial,
  copies: List<Size>,
  // The piece's other copies, which are only there because of their gaps.
  strays: Set<Size>,
  // The changes that it would still need with both sources.
  unexplained: Size,
}

type Rank = (Bool, Int, Size, Size, Size)

// What stays the same while suspects are taken off the tree.
type Inquiry { guide: Size?, min_saving: Int, family_size: Size }

spec fn Inquiry.allows(self, suspect: Suspect) -> Bool {
  suspect.trial.saved >= @min_saving and every witness in suspect.copies { @guide != witness }
}

// The best suspect that could be flagged, and the tree that it's a piece of.
type Survey { draft: Draft, background: Background, best: Suspect, rank: Rank }

// The tree has to be packed without weights, since its costs are taken for counts of changes.
// `guide` is the original or the outsider, if there is one. The clearest mixture comes first.
pub fn find_mixtures(
  take tree: Draft,
  collation: Collation,
  guide: Size?,
  min_saving: Int,
) -> List<Mixture> {
  require min_saving >= 1
  proved require collation.is_numbered() and tree.packing.is_from(collation)

  claim every mixture in result { is_fair(mixture, collation, guide, min_saving) }

  var draft = tree, mixtures = List<Mixture>(), set_aside = List<(Suspect, Mixture)>()
  settle_fragments(edit draft, collation)
  inquiry = Inquiry { guide, min_saving, family_size: draft.copies().size }
  loop {
    invariant draft.packing.is_from(collation)
    invariant every mixture in mixtures { is_fair(mixture, collation, guide, min_saving) }
    invariant every held in set_aside { is_fair(held.1, collation, guide, min_saving) }

    (found, suspects) = survey_with_ties(draft, inquiry, collation) else break
    Survey { draft: surveyed, background, best: suspect, rank: _ } = take found
    draft = surveyed
    set_aside.push((suspect, describe(suspect, suspects, draft, collation)))
    rate = background.rate_without(suspect)
    if not suspect.is_chance(rate, inquiry.family_size) {
      for (other, mixture) in replace(edit set_aside, []) {
        if not other.is_chance(rate, inquiry.family_size) { mixtures.push(mixture) }
      }
    }

    remaining = background.copies - suspect.piece_size()
    if set_aside.size > (if remaining >= min_background { max_set_aside } else { 0 }) { break }

    // The mixed copy may have pulled its sources together.
    draft.remove(suspect.trial.piece)
    while draft.rearrange() {}
  }

  mixtures.sorted_by(mixture => -mixture.changes_saved)
}

// A mixed copy's sources look mixed too, so the true mixture may lie between the best suspect and
// its sources. But copies that come from one version there can branch off one by one at no more
// cost, and then they aren't a piece. So they're also tried on a tree where they hang together.
// Returns the better survey, and the suspects from both trees.
fn survey_with_ties(
  take draft: Draft,
  inquiry: Inquiry,
  collation: Collation,
) -> (Survey, List<Suspect>)? {
  claim if result is some((found, _)) {
    inquiry.allows(found.best) and identical(found.draft.packing, draft.packing)
  }

  var tree = draft
  pieces = tree.ends()
  var suspects = find_suspects(edit tree, pieces, inquiry, collation)
  var found = try survey(tree, suspects, inquiry, collation)
  offshoots = found.offshoots()
  if found.draft.gathered(offshoots) is some((gathered, groups)) {
    tree = gathered
    more = find_suspects(edit tree, offshoots + groups, inquiry, collation)
    if survey(tree, more, inquiry, collation) is some(other) and other.rank < found.rank {
      found = other
    }

    suspects.extend(more)
  }

  (found, suspects)
}

// The sides that branch off between the best suspect and its farther source.
fn Survey.offshoots(self) -> List<End> {
  trial = @best.trial
  a = @draft.offshoots(trial.piece, trial.source_sites[0])
  b = @draft.offshoots(trial.piece, trial.source_sites[1])
  if a.size > b.size { a } else { b }
}

// Returns none if none of these suspects could be flagged.
fn survey(
  take draft: Draft,
  suspects: [Suspect],
  inquiry: Inquiry,
  collation: Collation,
) -> Survey? {
  proved require every suspect in suspects { inquiry.allows(suspect) }

  claim if result is some(found) {
    inquiry.allows(found.best) and identical(found.draft.packing, draft.packing)
  }

  background = measure_background(draft, collation)
  eligible = suspects.filter(it => it.unexplained <= it.trial.saved * max_unexplained_per_saved)
  best = copy try eligible.min_by(it => it.rank(background, inquiry.family_size))
  Survey { rank: best.rank(background, inquiry.family_size), draft, background, best }
}

// The lowest is the best. Where a copy and its source would save as much, the one that's left with
// fewer changes of its own is more likely the mixture. A piece without strays comes first, since
// they may belong with one of its rivals.
fn Suspect.rank(self, background: Background, family_size: Size) -> Rank {
  (
    @is_chance(background.rate_without(self), family_size),
    -@trial.saved,
    @unexplained,
    @copies.size,
    @strays.size,
  )
}

fn Suspect.piece_size(self) -> Size { @copies.size + @strays.size }

fn find_suspects(
  edit draft: Draft,
  pieces: [End],
  inquiry: Inquiry,
  collation: Collation,
) -> List<Suspect> {
  claim every suspect in result { inquiry.allows(suspect) }

  Inquiry { guide, min_saving, .. } = inquiry

  // What descends from a piece mustn't include the root. Without one, it's the smaller side,
  // once its strays are left out.
  all_copies = draft.copies()
  has_root = all_copies.any(witness => guide == witness)
  max_copies = if has_root { all_copies.size } else { all_copies.size / 2 }
  var suspects = List<Suspect>()
  for piece in pieces {
    if not draft.can_move(piece) { continue }
    var copies = draft.copies_in(piece)
    if guide is some(witness) and copies.has(witness) { continue }

    whole = try_two_sources(edit draft, piece, draft.side(piece), min_saving) else continue
    (trial, strays) = without_strays(edit draft, whole, copies, min_saving, collation) else continue
    if not strays.is_empty() { copies.retain(witness => not strays.has(witness)) }
    unexplained = trial.left() + if copies is [lone] { draft.own_changes(lone) } else { 0 }
    if copies.size <= max_copies {
      suspects.push(Suspect { trial, copies, strays, unexplained })
    }
  }

  suspects
}

// How often changes coincide on the tree as a whole.
type Background {
  copies: Size,
  changes: Int,
  // For each packed place, its changes, and how many of those repeat a wording.
  tallies: List<(Int, Int)>,
}

fn measure_background(draft: Draft, collation: Collation) -> Background {
  copies = draft.copies()
  packing = draft.packing
  changes = draft.changes_by_place()
  tallies = List.filled_by(changes.size, bit => {
    place = packing.place(bit, collation)
    wordings = Set.of(copies.filter_map(witness => place.shared_reading(witness)))
    (changes[bit], changes[bit] - max(wordings.size - 1, 0))
  })

  own_changes = copies.sum(witness => packing.own_changes[witness])
  Background { copies: copies.size, changes: changes.sum() + own_changes, tallies }
}

// Estimates the chance that two changes match. The suspect's own evidence is left out, since it
// mustn't count as a sign that coincidences are common.
fn Background.rate_without(self, suspect: Suspect) -> F64 {
  (a, b) = (suspect.trial.sources[0], suspect.trial.sources[1])
  var coincidences = @tallies.sum(((changes, repeats)) => changes * repeats)
  for bit in packed.members(suspect.trial.misfits) {
    if packed.has(a, bit) and packed.has(b, bit) { continue }
    (changes, repeats) = @tallies[bit]
    if repeats > 0 {
      coincidences -= changes * repeats - (changes - 1) * (repeats - 1)
    }
  }

  // A match between neighboring branches looks like one change, so a small tree shows only a few.
  others = @copies - suspect.piece_size()
  visible = max(F64(others - 3), 0.5) / F64(others)
  F64(coincidences) / (visible * F64(@changes).powi(2))
}

// Says whether coincidence could have saved as many changes, if two changes match at this rate.
fn Suspect.is_chance(self, rate: F64, family_size: Size) -> Bool {
  // Any of the suspect's changes may happen to match any change from one source to the other. So
  // may those just beside it, which would look the same.
  changes = F64(@trial.saved + @unexplained) + F64(@trial.site_length) / 2.0
  expected = changes * F64(@trial.span) * rate
  if F64(@trial.saved) <= expected { return true }

  // This is Poisson's chance of so many matches, times the number of tries. Every pair of copies
  // was tried, but close relatives give much the same answer.
  tries = F64(family_size).pow(1.5)
  var log_chance = tries.ln() - expected
  for k in 1..=@trial.saved { log_chance += (expected / F64(k)).ln() }
  log_chance > max_chance.ln()
}

fn describe(suspect: Suspect, suspects: [Suspect], draft: Draft, collation: Collation) -> Mixture {
  proved require collation.is_numbered() and draft.packing.is_from(collation)

  claim result.changes_saved == suspect.trial.saved and suspect.is_named(result.copies, collation)
  claim every source in result.sources { is_true_of(source, result.copies, collation) }
  claim every names in result.rivals {
    any rival in suspects {
      rival.is_named(names, collation) and rival.trial.saved >= result.changes_saved
    }
  }

  var sources =
    suspect.trial.evidence().map(bits => describe_source(bits, suspect, draft, collation))
  sources.sort_by(source => (-source.places.size, source.nearest_copy[..]))

  // Two pieces may differ only by their strays.
  var rivals =
    suspects.filter(other => other.is_rival_of(suspect)).map(it => it.names(collation)).sorted()
  rivals.dedup()
  Mixture {
    copies: suspect.names(collation),
    sources: [sources[0], sources[1]],
    changes_saved: suspect.trial.saved,
    rivals,
  }
}

spec fn Suspect.is_named(self, names: [Text], collation: Collation) -> Bool {
  every i, name in collation.names {
    names.has(name) == any witness in @copies { witness == i }
  }
}

fn Suspect.names(self, collation: Collation) -> List<Text> {
  claim if collation.is_numbered() { @is_named(result, collation) }

  @copies.sorted().map(witness => copy collation.names[witness])
}

fn Suspect.is_rival_of(self, other: Suspect) -> Bool {
  if @trial.saved < other.trial.saved or Set.of(@copies).has_any(Set.of(other.copies)) {
    return false
  }

  disputed = Set.of(other.trial.evidence().flat_map(bits => copy bits))
  @trial.evidence().all(bits => bits.count(bit => disputed.has(bit)) >= other.trial.saved)
}

// The nearest copy has the most of the evidence, and then the most else in common with the suspect.
fn describe_source(
  evidence: [Size],
  suspect: Suspect,
  draft: Draft,
  collation: Collation,
) -> Source {
  proved require collation.is_numbered() and draft.packing.is_from(collation)

  claim every names: [Text] {
    if suspect.is_named(names, collation) { is_true_of(result, names, collation) }
  }

  packing = draft.packing
  others = draft.copies().filter(witness => not suspect.copies.has(witness)).sorted()
  wordings = side_without(draft, suspect.trial.piece, suspect.strays) else panic("it has copies")

  // A gap clashes with nothing, and nor does a copy's own wording, which is packed as one.
  is_worded = List.filled_by(packing.places.size, bit => {
    suspect.copies.any(member => packing.place(bit, collation).shared_reading(member) is not none)
  })

  nearest = others.min_by(witness => {
    clashes = packing.clashes(packing.rows[witness], wordings)
    agrees = List.filled_by(packing.places.size, bit => {
      is_worded[bit]
        and packing.place(bit, collation).shared_reading(witness) is not none
        and not packed.has(clashes, bit)
    })

    (-evidence.count(bit => agrees[bit]), -agrees.count(it => it), packing.own_changes[witness])
  }) else panic("the sources are among the other copies")

  places = evidence.map(bit => packing.places[bit]).sorted()
  inferred = places.filter(at => not agrees_with_any(collation.places[at], nearest, suspect.copies))
  Source { nearest_copy: collation.names[nearest], places, inferred }
}

// This goes by the copies' own readings. A group's packed wording is its ancestor's, which may
// leave out what only some of its members have.
fn agrees_with_any(place: Place, witness: Size, group: [Size]) -> Bool {
  wording = place.readings[witness] else return false
  group.any(member => place.readings[member] == wording)
}
