// Looks for copies that seem to mix two sources.
//
// Each piece of the tree is taken off in turn and given a trial, and it's a suspect if a second
// source saves enough changes. A mixed copy also makes its sources look mixed, so only the best
// suspect is flagged, if chance doesn't explain it, and the search goes on without it. This file
// has that loop, and mixing/ has its steps.
import ./collation { Collation }
import ./draft { Draft, End }
import ./mixing/chance { Background, is_chance, measure_background }
import ./mixing/describe { Mixture, describe, is_true_of }
import ./mixing/fragments { settle_fragments }
import ./mixing/suspects { Inquiry, Suspect, find_suspects }

pub spec fn is_fair(mixture: Mixture, collation: Collation, guide: Size?, min_saving: Int) -> Bool {
  mixture.changes_saved >= min_saving
    and (every i, name in collation.names { guide != i or not mixture.copies.has(name) })
    and every source in mixture.sources { is_true_of(source, mixture.copies, collation) }
}

// A suspect is only flagged if a second source explains a fifth of its changes, but any may be a
// rival. A copy with very many changes of its own will match any other in a few, and a small family
// is too little to measure how often.
const max_unexplained_per_saved = 4

// Several mixed copies make coincidence look common, and so can hide each other. So this many
// unconvincing suspects are set aside, to see whether the tree is clean without them.
const max_set_aside = 2

// That has to leave this many copies, since even random ones look clean once few enough are left.
const min_background = 8

// Orders the suspects by each field in turn. The lowest is the best.
type Rank {
  is_chance: Bool,
  // This is negative, so that the greatest saving comes first.
  minus_saved: Int,
  // Where a copy and its source would save as much, the one that's left with fewer changes of its
  // own is more likely the mixture.
  unexplained: Size,
  copies: Size,
  // A piece without strays comes first, since they may belong with one of its rivals.
  strays: Size,
}

Rank is Ordered

// The best suspect that could be flagged, and the tree that it's a piece of.
type Survey { draft: Draft, background: Background, best: Suspect, rank: Rank }

// The tree has to be packed without weights, since its costs are taken for counts of changes.
// `guide` is the original or the outsider, if there is one. The clearest mixture comes first.
pub fn find_mixtures(
  take tree: Draft,
  collation: Collation,
  guide: Size?,
  min_saving: Int,
) -> List<Mixture> {
  require min_saving >= 1
  proved require collation.is_numbered() and tree.packing.is_from(collation)

  claim every mixture in result { is_fair(mixture, collation, guide, min_saving) }

  var draft = tree, mixtures = List<Mixture>(), set_aside = List<(Suspect, Mixture)>()
  settle_fragments(edit draft, collation)
  inquiry = Inquiry { guide, min_saving, family_size: draft.copies().size }
  loop {
    invariant draft.packing.is_from(collation)
    invariant every mixture in mixtures { is_fair(mixture, collation, guide, min_saving) }
    invariant every held in set_aside { is_fair(held.1, collation, guide, min_saving) }

    (found, suspects) = survey_with_ties(draft, inquiry, collation) else break
    Survey { draft: surveyed, background, best: suspect, rank: _ } = take found
    draft = surveyed
    set_aside.push((suspect, describe(suspect, suspects, draft, collation)))
    rate = background.rate_without(suspect)
    if not is_chance(suspect, rate, inquiry.family_size) {
      for (other, mixture) in replace(edit set_aside, []) {
        if not is_chance(other, rate, inquiry.family_size) { mixtures.push(mixture) }
      }
    }

    remaining = background.copies - suspect.piece_size()
    if set_aside.size > (if remaining >= min_background { max_set_aside } else { 0 }) { break }

    // The mixed copy may have pulled its sources together.
    draft.remove(suspect.trial.piece)
    while draft.rearrange() {}
  }

  mixtures.sorted_by(mixture => -mixture.changes_saved)
}

// A mixed copy's sources look mixed too, so the true mixture may lie between the best suspect and
// its sources. But copies that come from one version there can branch off one by one at no more
// cost, and then they aren't a piece. So they're also tried on a tree where they hang together.
// Returns the better survey, and the suspects from both trees.
fn survey_with_ties(
  take draft: Draft,
  inquiry: Inquiry,
  collation: Collation,
) -> (Survey, List<Suspect>)? {
  claim if result is some((found, _)) {
    inquiry.allows(found.best) and identical(found.draft.packing, draft.packing)
  }

  var tree = draft
  pieces = tree.ends()
  var suspects = find_suspects(edit tree, pieces, inquiry, collation)
  var found = try survey(tree, suspects, inquiry, collation)
  offshoots = found.offshoots()
  if found.draft.gathered(offshoots) is some((gathered, groups)) {
    tree = gathered
    more = find_suspects(edit tree, offshoots + groups, inquiry, collation)
    if survey(tree, more, inquiry, collation) is some(other) and other.rank < found.rank {
      found = other
    }

    suspects.extend(more)
  }

  (found, suspects)
}

// The sides that branch off between the best suspect and its farther source.
fn Survey.offshoots(self) -> List<End> {
  trial = @best.trial
  a = @draft.offshoots(trial.piece, trial.source_sites[0])
  b = @draft.offshoots(trial.piece, trial.source_sites[1])
  if a.size > b.size { a } else { b }
}

// Returns none if none of these suspects could be flagged.
fn survey(
  take draft: Draft,
  suspects: [Suspect],
  inquiry: Inquiry,
  collation: Collation,
) -> Survey? {
  proved require every suspect in suspects { inquiry.allows(suspect) }

  claim if result is some(found) {
    inquiry.allows(found.best) and identical(found.draft.packing, draft.packing)
  }

  background = measure_background(draft, collation)
  eligible = suspects.filter(it => it.unexplained <= it.trial.saved * max_unexplained_per_saved)
  best = copy try eligible.min_by(it => rank_of(it, background, inquiry.family_size))
  Survey { rank: rank_of(best, background, inquiry.family_size), draft, background, best }
}

fn rank_of(suspect: Suspect, background: Background, family_size: Size) -> Rank {
  Rank {
    is_chance: is_chance(suspect, background.rate_without(suspect), family_size),
    minus_saved: -suspect.trial.saved,
    unexplained: suspect.unexplained,
    copies: suspect.copies.size,
    strays: suspect.strays.size,
  }
}
