// Finds the suspects, which are the pieces of the tree for which a second source would save enough
// changes.
import ../collation { Collation }
import ../draft { Draft, End }
import ./fragments { without_strays }
import ./trial { Trial, try_two_sources }

pub data Suspect {
  trial: Trial,
  copies: List<Size>,
  // The piece's other copies, which are only there because of their gaps.
  strays: Set<Size>,
  // The changes that it would still need with both sources.
  unexplained: Size,
}

pub fn Suspect.piece_size(self) -> Size { @copies.size + @strays.size }

// What stays the same while suspects are taken off the tree.
pub data Inquiry { guide: Size?, min_saving: Int, family_size: Size }

pub spec fn Inquiry.allows(self, suspect: Suspect) -> Bool {
  suspect.trial.saved >= @min_saving and every witness in suspect.copies { @guide != witness }
}

pub fn find_suspects(
  edit draft: Draft,
  pieces: [End],
  inquiry: Inquiry,
  collation: Collation,
) -> List<Suspect> {
  claim every suspect in result { inquiry.allows(suspect) }

  Inquiry { guide, min_saving, .. } = inquiry

  // What descends from a piece mustn't include the root. Without one, it's the smaller side,
  // once its strays are left out.
  all_copies = draft.copies()
  has_root = all_copies.any(witness => guide == witness)
  max_copies = if has_root { all_copies.size } else { all_copies.size / 2 }
  var suspects = List<Suspect>()
  for piece in pieces {
    if not draft.can_move(piece) { continue }
    var copies = draft.copies_in(piece)
    if guide is some(witness) and copies.has(witness) { continue }

    whole = try_two_sources(edit draft, piece, draft.side(piece), min_saving) else continue
    (trial, strays) = without_strays(edit draft, whole, copies, min_saving, collation) else continue
    copies.retain(witness => not strays.has(witness))
    unexplained = trial.left() + if copies is [lone] { draft.own_changes(lone) } else { 0 }
    if copies.size <= max_copies {
      suspects.push(Suspect { trial, copies, strays, unexplained })
    }
  }

  suspects
}
