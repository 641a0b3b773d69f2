// A tree that's being rearranged. It has no root, each copy is a tip, and each fork has three
// branches.
import ./packed { Packing, Row }
import ./shape { Shape, hang }

// One end of a branch. Copy i has the end i, and after those, each fork has three in a row.
//
// An end also stands for its side of the tree, which is what would be left with it if its branch
// were cut. As something to move, that side is called a piece.
pub type End = Size

pub type Draft {
  pub readonly packing: Packing,
  // The other end of each end's branch.
  across: List<End>,
  // The cheapest wordings for each end's side.
  sides: List<Row>,
  // Scratch space for `each_site`: the other side of each end's branch, with the piece taken out.
  behind: List<Row>,
  // Any end that's in the tree.
  anchor: End,
}

// Starts with a branch between two copies.
pub fn Draft.new(packing: Packing, first: Size, second: Size) -> Draft {
  rows = packing.rows
  var draft = Draft {
    packing,
    across: List.filled(rows.size, 0),
    sides: rows,
    behind: rows,
    anchor: first,
  }

  draft.link(first, second)
  draft
}

// Adds a copy where it costs the least.
pub fn Draft.add(edit self, witness: Size) {
  fork = @across.size
  blank = copy @sides[witness]
  @across.grow_by(3, 0)
  @sides.grow_by(3, blank)
  @behind.grow_by(3, blank)
  @link(witness, fork)
  @attach(witness, @anchor)
  _ = @move_if_cheaper(witness)
}

// Returns the whole tree, with the copies that the search left out. They fit anywhere.
pub fn Draft.with_silent_copies(self) -> Draft {
  claim result.packing.rows.size == @packing.rows.size

  var whole = copy self
  for witness in @packing.silent { whole.add(witness) }
  whole
}

// Returns this tree with another packing, if the two differ only in what the search doesn't read.
pub fn Draft.repacked(take self, packing: Packing) -> Draft? {
  claim if result is some(draft) { identical(draft.packing, packing) }

  if Packing { ..packing, own_changes: @packing.own_changes } != @packing { return none }
  Draft { ..self, packing }
}

// Makes one round of moves, and says whether any of them lowered the cost.
pub fn Draft.rearrange(edit self) -> Bool {
  var has_improved = false
  for piece in @ends() {
    if @can_move(piece) and @move_if_cheaper(piece) { has_improved = true }
  }

  has_improved
}

// The least that the tree's changes can cost, among those that were packed.
pub fn Draft.cost(self) -> Int {
  @meetings().sum(((a, b)) => @packing.cost_of_clashes(@sides[a], @sides[b]))
}

// The fewest changes that the tree needs at each packed place.
pub fn Draft.changes_by_place(self) -> List<Int> {
  var changes = List.filled(@packing.places.size, 0)
  for (a, b) in @meetings() {
    for bit in packed.members(@packing.clashes(@sides[a], @sides[b])) { changes[bit] += 1 }
  }

  changes
}

// Takes a piece off for good. It has to be one that can move.
pub fn Draft.remove(edit self, piece: End) {
  (left, right) = @present_site(piece)
  @link(left, right)
  @anchor = left
  @refresh()
}

// Returns a tree that needs no more changes, in which each of these offshoots is joined to the next
// wherever that's free, and the piece that each join makes. It's none if they all stay apart.
pub fn Draft.gathered(self, offshoots: [End]) -> (Draft, List<End>)? {
  claim if result is some((draft, _)) { identical(draft.packing, @packing) }

  var group = try offshoots.first()
  var draft = copy self, groups = List<End>()
  for next in offshoots[1..] {
    if draft.cost_at(group, next) > draft.present_cost(group) {
      group = next
    } else {
      draft.move(group, next)
      group = draft.others(draft.across[group]).0  // This side has them both.
      groups.push(group)
    }
  }

  if groups.is_empty() { none } else { (draft, groups) }
}

// The sides that branch off on the way from a piece to one of its sites, in that order.
pub fn Draft.offshoots(self, piece: End, site: End) -> List<End> {
  beyond = Set.of(@spread([@across[piece]]))
  var offshoots = List<End>(), end = site
  while @across[end] != piece {
    (a, b) = @others(@across[end])
    (back, aside) = if beyond.has(a) { (a, b) } else { (b, a) }
    offshoots.push(@across[aside])
    end = back
  }

  offshoots.reversed()
}

pub fn Draft.copies(self) -> List<Size> { @outward_ends().filter(end => @is_tip(end)) }

pub fn Draft.copies_in(self, piece: End) -> List<Size> {
  @pieces_in(piece).filter(end => @is_tip(end))
}

// A piece and all those within it. Each comes before its children.
pub fn Draft.pieces_in(self, piece: End) -> List<End> { @spread([piece]) }

pub fn Draft.side(self, piece: End) -> read Row { @sides[piece] }

// The cheapest wordings for the rest of the tree.
pub fn Draft.other_side(self, piece: End) -> read Row { @sides[@across[piece]] }

// The changes on an end's branch that weren't packed.
pub fn Draft.own_changes(self, end: End) -> Size {
  if @is_tip(end) { @packing.own_changes[end] } else { 0 }
}

// The tree has to have all the copies.
pub fn Draft.shape(self) -> Shape {
  tips = @packing.rows.size
  var neighbors = List.filled(@node_of(@across.size - 1) + 1, List<Size>())
  for end, other in @across { neighbors[@node_of(end)].push(@node_of(other)) }
  hang(neighbors, List<Size>.filled_by(tips, witness => witness), 0)
}

// Each branch's two ends.
pub fn Draft.ends(self) -> List<End> {
  outward = @outward_ends()
  outward + outward[2..].map(end => @across[end])
}

// A piece can move if there's a branch left without it.
pub fn Draft.can_move(self, piece: End) -> Bool { not @is_tip(@across[piece]) }

// The two ends that would be joined if the piece were taken off.
pub fn Draft.present_site(self, piece: End) -> (End, End) { @children(@across[piece]) }

// What it costs to have a piece where it is now.
pub fn Draft.present_cost(self, piece: End) -> Int {
  @packing.cost_of_clashes(@sides[piece], @sides[@across[piece]])
}

// Visits each branch that would be left without the piece, starting where the piece is now. `visit`
// gets one of the branch's ends, and the cheapest wordings for its two sides.
pub fn Draft.each_site(edit self, piece: End, visit: fn(Packing, End, Row, Row)) {
  (left, right) = @present_site(piece)
  visit(@packing, left, @sides[right], @sides[left])
  @behind[left].copy_from(@sides[right])
  @behind[right].copy_from(@sides[left])
  var waiting: List<End> = [left, right]
  while waiting.pop() is some(end) {
    if @is_tip(end) { continue }
    (a, b) = @children(end)
    for (site, sibling) in [(a, b), (b, a)] {
      @behind.edit_two(
        end,
        site,
        (before, near) => @packing.join(before, @sides[sibling], edit near),
      )
      visit(@packing, site, @behind[site], @sides[site])
      waiting.push(site)
    }
  }
}

fn Draft.move_if_cheaper(edit self, piece: End) -> Bool {
  wordings = copy @sides[piece]
  var best: End = 0, least = Int.max_value()
  @each_site(piece, (packing, site, near, far) => {
    cost = packing.cost_to_attach(wordings, near, far, least)
    if cost < least { (best, least) = (site, cost) }
  })

  if best == @present_site(piece).0 { return false }
  @move(piece, best)
  true
}

// What it would cost to have a piece at one of its sites.
fn Draft.cost_at(edit self, piece: End, site: End) -> Int {
  wordings = @wordings_at(piece, site)
  @packing.cost_of_clashes(@sides[piece], wordings)
}

// The cheapest wordings for the middle of one of a piece's sites, with the piece taken out.
pub fn Draft.wordings_at(edit self, piece: End, site: End) -> Row {
  var wordings: Row? = none
  @each_site(piece, (packing, end, near, far) => {
    if end != site { return }
    var middle = copy near
    packing.join(near, far, edit middle)
    wordings = middle
  })

  wordings else panic("it's one of the piece's sites")
}

pub fn Draft.move(edit self, piece: End, site: End) {
  (left, right) = @present_site(piece)
  @link(left, right)
  @attach(piece, site)
}

// Puts the fork that a piece hangs from in the middle of a branch.
fn Draft.attach(edit self, piece: End, site: End) {
  (a, b) = @others(@across[piece])
  @link(a, @across[site])
  @link(b, site)
  @refresh()
}

fn Draft.link(edit self, a: End, b: End) {
  @across[a] = b
  @across[b] = a
}

// Works out every side, from the tips in to the anchor, and then out again.
fn Draft.refresh(edit self) {
  forks = @outward_ends().filter(end => not @is_tip(end))
  for end in reverse forks { @refresh_side(end) }
  for end in forks {
    (a, b) = @others(end)
    @refresh_side(a)
    @refresh_side(b)
  }
}

fn Draft.refresh_side(edit self, end: End) {
  (left, right) = @children(end)
  @sides.edit_three(left, right, end, (a, b, fork) => @packing.join(a, b, edit fork))
}

// The pairs of sides that are joined on the way in to the anchor. Each clash in one is a change.
fn Draft.meetings(self) -> List<(End, End)> {
  forks = @outward_ends().filter(end => not @is_tip(end))
  forks.map(end => @children(end)) + [(@anchor, @across[@anchor])]
}

// Both ends of the anchor's branch, and then the far end of each other branch, nearest first.
fn Draft.outward_ends(self) -> List<End> { @spread([@anchor, @across[@anchor]]) }

// Adds to some ends all those whose sides are part of theirs.
fn Draft.spread(self, starts: [End]) -> List<End> {
  var ends = copy starts, at = 0
  while at < ends.size {
    if not @is_tip(ends[at]) {
      (left, right) = @children(ends[at])
      ends.extend([left, right])
    }

    at += 1
  }

  ends
}

pub fn Draft.is_tip(self, end: End) -> Bool { end < @packing.rows.size }

fn Draft.node_of(self, end: End) -> Size {
  tips = @packing.rows.size
  if end < tips { end } else { tips + (end - tips) / 3 }
}

// The other two ends at the same fork.
fn Draft.others(self, end: End) -> (End, End) {
  slot = (end - @packing.rows.size) % 3
  (end - slot + (slot + 1) % 3, end - slot + (slot + 2) % 3)
}

// The two sides that a fork's end joins.
pub fn Draft.children(self, end: End) -> (End, End) {
  (a, b) = @others(end)
  (@across[a], @across[b])
}
