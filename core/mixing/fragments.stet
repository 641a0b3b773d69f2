// Keeps fragments from swaying the search for mixtures by their gaps.
//
// A fragment fits in many places, and the tree has it wherever it landed. That could do two kinds
// of harm. Between two lines it could hide a mixture, so `settle_fragments` first moves it beside a
// fuller copy. And inside a mixed piece it could be named with it, so `without_strays` leaves it
// out of that piece's trial.
import ../collation { Collation }
import ../draft { Draft, End }
import ../packed { Packing, Row }
import ./trial { Trial, try_two_sources }

// A fragment may fit partway along a branch, only because of its gaps. There it would pass for a
// version between two lines, which a mixed copy could come from. So each fragment is put beside the
// fullest copy that it agrees with.
pub fn settle_fragments(edit draft: Draft, collation: Collation) {
  gaps = List.filled_by(collation.names.size, witness => {
    draft.packing.places.count(at => collation.places[at].readings[witness] is none)
  })

  fullest_first = draft.copies().sorted_by(witness => (gaps[witness], witness))
  for witness in fullest_first {
    fuller = fullest_first.filter(other => gaps[other] < gaps[witness])
    if not fuller.is_empty() { move_beside_any(edit draft, witness, fuller) }
  }
}

// Moves a copy beside the first of some others that it agrees with, and can join at no cost, if
// there is one.
fn move_beside_any(edit draft: Draft, witness: Size, others: [Size]) {
  cost = draft.present_cost(witness)
  (left, right) = draft.present_site(witness)
  var free = Set.of([left, right])
  draft.each_site(witness, (packing, site, near, far) => {
    if packing.cost_to_attach(packing.rows[witness], near, far, cost + 1) <= cost { free.add(site) }
  })

  host = others.first_where(other => {
    free.has(other) and draft.packing.count_clashes(draft.side(witness), draft.side(other)) == 0
  }) else return

  if host != left and host != right { draft.move(witness, host) }
}

// A piece's strays are the copies that have gaps wherever it departs from one of its sources, and
// would fit that source as well as they fit the piece, alone or together. `copies` are all of the
// piece's. Returns the trial of the rest, and the strays, or none if the rest save too little.
pub fn without_strays(
  edit draft: Draft,
  take trial: Trial,
  copies: [Size],
  min_saving: Int,
  collation: Collation,
) -> (Trial, Set<Size>)? {
  proved require trial.saved >= min_saving

  claim if result is some((kept, _)) { kept.saved >= min_saving }

  var strays = Set<Size>()
  for source in 0..2 {
    candidates = find_candidates(edit draft, trial, source, copies, collation) else continue
    candidates.add_stray_pieces(edit strays, draft)
    candidates.add_stray_sharers(edit strays, draft, collation)
  }

  if strays.is_empty() { return (trial, strays) }
  wordings = try side_without(draft, trial.piece, strays)
  (try try_two_sources(edit draft, trial.piece, wordings, min_saving), strays)
}

// The copies of a piece that have gaps wherever it departs from one of its sources. Any set of them
// that could leave for that source at no more cost are strays, and two kinds of set are tried.
type Candidates { piece: End, copies: List<Size>, source: Row }

// `source` is 0 or 1. Returns none if each copy has some of the other source's evidence.
fn find_candidates(
  edit draft: Draft,
  trial: Trial,
  source: Size,
  copies: [Size],
  collation: Collation,
) -> Candidates? {
  fragments = with_gaps_at(trial.evidence()[1 - source], copies, draft.packing, collation)
  if fragments.is_empty() { return none }
  wordings = draft.wordings_at(trial.piece, trial.source_sites[source])

  // Where the rest have gaps, the fragments' own slips would pass for the piece's departures.
  rest = side_without(draft, trial.piece, Set.of(fragments)) else panic("some have the evidence")
  departures = packed.members(draft.packing.clashes(rest, wordings))
    .filter(bit => packed.has(trial.sources[source], bit))
  Candidates {
    piece: trial.piece,
    copies: with_gaps_at(departures, fragments, draft.packing, collation),
    source: wordings,
  }
}

// Keeps the copies that have a gap at each of these packed places.
fn with_gaps_at(
  bits: [Size],
  copies: [Size],
  packing: Packing,
  collation: Collation,
) -> List<Size> {
  copies.filter(witness => {
    bits.all(bit => packing.place(bit, collation).readings[witness] is none)
  })
}

// Tries each piece that has only candidates, be it one copy or several. The tree already knows what
// a piece costs, so these are quick to judge.
fn Candidates.add_stray_pieces(self, edit strays: Set<Size>, draft: Draft) {
  for part in pieces_among(draft, @piece, @copies) {
    if draft.packing.cost_of_clashes(draft.side(part), @source) <= draft.present_cost(part) {
      strays.extend(draft.copies_in(part))
    }
  }
}

// The pieces within this one that have none but these copies.
fn pieces_among(draft: Draft, piece: End, copies: [Size]) -> Set<End> {
  var pieces = Set.of(copies)
  for end in reverse draft.pieces_in(piece) {
    if draft.is_tip(end) { continue }
    (left, right) = draft.children(end)
    if pieces.has(left) and pieces.has(right) { pieces.add(end) }
  }

  pieces
}

// Tries each set of candidates that share slips. They needn't be a piece, since a copy with a gap
// there can come between them, so their cost has to be worked out afresh.
fn Candidates.add_stray_sharers(self, edit strays: Set<Size>, draft: Draft, collation: Collation) {
  for sharers in linked_by_slips(@copies, @source, draft.packing, collation) {
    if not strays.has_all(sharers) and can_leave_for(@source, draft, @piece, sharers) {
      strays.add_all(sharers)
    }
  }
}

// Some copies, and each packed place at which one departs from a source, with its reading there.
type Sharers { copies: Set<Size>, slips: Set<(Size, Size?)> }

// The sets of two or more of these copies that are linked by wordings which the source doesn't
// have.
fn linked_by_slips(
  copies: [Size],
  source: Row,
  packing: Packing,
  collation: Collation,
) -> List<Set<Size>> {
  var sets = List<Sharers>()
  for witness in copies {
    slips = packed.members(packing.clashes(packing.rows[witness], source))
      .map(bit => { (bit, packing.place(bit, collation).readings[witness]) })

    var joined = Sharers { copies: Set.of([witness]), slips: Set.of(slips) }
    while sets.find_where(other => slips.any(slip => other.slips.has(slip))) is some(at) {
      other = sets.swap_remove(at)
      joined.copies.add_all(other.copies)
      joined.slips.add_all(other.slips)
    }

    sets.push(joined)
  }

  sets.filter(it => it.copies.size > 1).map(it => copy it.copies)
}

// Says whether some of a piece's copies could leave it together, and join a version that has these
// wordings, at no more cost.
fn can_leave_for(wordings: Row, draft: Draft, piece: End, leaving: Set<Size>) -> Bool {
  beyond = draft.other_side(piece)
  cost_beside(wordings, draft, piece, witness => leaving.has(witness))
      + cost_beside(beyond, draft, piece, witness => not leaving.has(witness))
    <= cost_beside(beyond, draft, piece, _ => true)
}

// What some of a piece's copies would cost, if they hung from a version that has these wordings.
fn cost_beside(wordings: Row, draft: Draft, piece: End, is_kept: fn(Size) -> Bool) -> Int {
  (side, cost) = thinned(draft, piece, is_kept) else return 0
  cost + draft.packing.cost_of_clashes(side, wordings)
}

// The cheapest wordings that a side would have without some of its copies, or none without all.
pub fn side_without(draft: Draft, piece: End, left_out: Set<Size>) -> Row? {
  (side, _) = try thinned(draft, piece, witness => not left_out.has(witness))
  side
}

// The cheapest wordings that a side would have with only some of its copies, and what the changes
// among those would cost. It's none if no copy is kept.
fn thinned(draft: Draft, piece: End, is_kept: fn(Size) -> Bool) -> (Row, Int)? {
  var sides = Map<End, Row>(), cost = 0
  for end in reverse draft.pieces_in(piece) {
    if draft.is_tip(end) {
      if is_kept(end) { sides[end] = draft.side(end) }
      continue
    }

    (left, right) = draft.children(end)
    kept = [left, right].filter_map(child => sides.swap_remove(child))
    var side = copy kept.first() else continue
    if kept is [a, b] {
      draft.packing.join(a, b, edit side)
      cost += draft.packing.cost_of_clashes(a, b)
    }

    sides[end] = side
  }

  (try sides.swap_remove(piece), cost)
}
