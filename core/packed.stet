// Keeps a set of wordings for each place as bits, so that one step handles 256 places.
import ./collation { Collation, Place }

const block_size = 256

// A bit for each place of a block.
pub type Bits = [u64; 4]

// A set of wordings for each place. Each block in turn has one item for each of its wordings.
pub type Row = List<Bits>

// A set of packed places, with one item for each block.
pub type Mask = List<Bits>

const no_bits: Bits = [0; 4]
const all_bits: Bits = [0xffff_ffff_ffff_ffff; 4]

// Leaves out what costs the same on every tree. A wording that only one copy has is packed as a
// gap, and a place is only packed if two or more of its wordings are shared.
pub data Packing {
  // The place that each bit stands for.
  places: List<Size>,
  // How many wordings each block has room for.
  widths: List<Size>,
  // How much more than 1 each place weighs, with a mask for each binary digit, highest first. So
  // there are none if every place weighs 1.
  extra_weight: List<Mask>,
  // A row for each copy. A gap allows every wording, so it neither costs nor saves a change.
  rows: List<Row>,
  // For each copy, the number of places at which it `has_own_change`. The rows leave those out.
  own_changes: List<Size>,
  // The copies that have gaps wherever the others differ.
  silent: Set<Size>,
}

// Says that some copy has wording at each packed place.
pub spec fn Packing.is_from(self, collation: Collation) -> Bool {
  every at in @places { collation.is_legible(at) }
}

// `weights` has one for each place. Without it, every place weighs 1.
pub fn pack(collation: Collation, weights: [Int] = []) -> Packing {
  claim result.rows.size == collation.names.size and result.is_from(collation)

  shared = collation.places.map(place => place.shared_count)

  // A block is as wide as its widest place, so places of like width go together.
  places = List<Size>
    .filled_by(shared.size, at => at)
    .filter(at => shared[at] >= 2)
    .sorted_by(at => shared[at])
  var widths = List<Size>(), rows = List.filled(collation.names.size, List<Bits>())
  for block in places.chunks(block_size) {
    width = shared[block[block.size - 1]]
    widths.push(width)
    for witness in 0..rows.size {
      var sets = List.filled(width, all_bits)
      for bit, at in block {
        reading = collation.places[at].shared_reading(witness) else continue
        for wording in 0..width {
          if wording != reading { sets[wording][bit / 64] &= ~(u64(1) << (bit % 64)) }
        }
      }

      rows[witness].append(sets)
    }
  }

  var own_changes = List<Size>.filled(rows.size, 0)
  for place in collation.places {
    for witness in 0..rows.size {
      if place.has_own_change(witness) { own_changes[witness] += 1 }
    }
  }

  Packing {
    extra_weight: if weights.is_empty() {
      []
    } else {
      digit_masks(places.map(at => weights[at] - 1))
    },
    places,
    widths,
    rows,
    own_changes,
    silent: collation.silent_copies(),
  }
}

// For each binary digit, highest first, the packed places whose number has that digit set.
fn digit_masks(numbers: [Int]) -> List<Mask> {
  var masks = List<Mask>(), rest = copy numbers
  while rest.any(number => number > 0) {
    var mask = List.filled(numbers.size.ceil_div(block_size), no_bits)
    for bit, number in rest {
      mask[bit / block_size][bit % block_size / 64] |= u64(number % 2) << (bit % 64)
    }

    masks.push(mask)
    rest = rest.map(number => number / 2)
  }

  masks.reversed()
}

// The place of the collation that a bit stands for.
pub fn Packing.place(self, bit: Size, collation: Collation) -> read Place {
  from collation

  collation.places[@places[bit]]
}

// Fitch's step: the cheapest wordings for a fork are those that both its sides allow, or if there
// are none, those that either does.
pub simd fn Packing.join(self, a: [Bits], b: [Bits], edit fork: [Bits]) {
  require a.size == fork.size, b.size == fork.size

  var start: Size = 0
  for width in @widths {
    agree = overlap(a, b, start, start + width)
    for i in start..start + width {
      (left, right) = (a[i], b[i])
      var set = no_bits
      for k in 0..4 {
        set[k] = (left[k] & right[k]) | (~agree[k] & (left[k] | right[k]))
      }

      fork[i] = set
    }

    start += width
  }
}

// Counts the places at which two sides of a tree have no wording in common.
pub simd fn Packing.count_clashes(self, a: [Bits], b: [Bits]) -> Int {
  var start: Size = 0, count = 0
  for width in @widths {
    count += block_size - count_bits(overlap(a, b, start, start + width))
    start += width
  }

  count
}

// The total weight of the places that `count_clashes` counts.
pub fn Packing.cost_of_clashes(self, a: [Bits], b: [Bits]) -> Int {
  @cost_to_attach(a, b, b, Int.max_value())
}

// The total weight of the changes that it takes to attach `piece` to the branch between `near` and
// `far`. It may stop adding once it has reached `limit`.
pub simd fn Packing.cost_to_attach(
  self,
  piece: [Bits],
  near: [Bits],
  far: [Bits],
  limit: Int,
) -> Int {
  require near.size == piece.size, far.size == piece.size

  if not @extra_weight.is_empty() { return @weigh_misfits(piece, near, far, limit) }
  var start: Size = 0, cost = 0
  for width in @widths {
    cost += count_bits(misfits_in(piece, near, far, start, start + width))
    if cost >= limit { break }
    start += width
  }

  cost
}

// This has its own loop, since sharing one slows a search with no weights.
simd fn Packing.weigh_misfits(self, piece: [Bits], near: [Bits], far: [Bits], limit: Int) -> Int {
  var start: Size = 0, cost = 0
  for block, width in @widths {
    cost += @weight_of(misfits_in(piece, near, far, start, start + width), block)
    if cost >= limit { break }
    start += width
  }

  cost
}

// The places that `cost_to_attach` weighs.
pub simd fn Packing.misfits(self, piece: [Bits], near: [Bits], far: [Bits]) -> Mask {
  var start: Size = 0, mask = List.filled(@widths.size, no_bits)
  for block, width in @widths {
    mask[block] = misfits_in(piece, near, far, start, start + width)
    start += width
  }

  mask
}

// The places that `count_clashes` counts.
pub fn Packing.clashes(self, a: [Bits], b: [Bits]) -> Mask { @misfits(a, b, b) }

pub fn has(mask: [Bits], bit: Size) -> Bool {
  ((mask[bit / block_size][bit % block_size / 64] >> (bit % 64)) & 1) == 1
}

pub fn count(mask: [Bits]) -> Size { count_common(mask, mask) }

pub simd fn count_common(a: [Bits], b: [Bits]) -> Size {
  var total: Size = 0
  for block in 0..a.size { total += count_bits(overlap(a, b, block, block + 1)) }
  total
}

pub fn members(mask: [Bits]) -> List<Size> {
  var bits = List<Size>()
  for block, words in mask {
    for k, word in words {
      var rest = word
      while rest != 0 {
        bits.push(block * block_size + k * 64 + rest.trailing_zeros())
        rest &= rest - 1
      }
    }
  }

  bits
}

inline fn overlap(a: [Bits], b: [Bits], start: Size, end: Size) -> Bits {
  var found = no_bits
  for i in start..end {
    (left, right) = (a[i], b[i])
    for k in 0..4 { found[k] |= left[k] & right[k] }
  }

  found
}

// Finds the places of one block at which `piece` has nothing in common with the join of `a` and
// `b`.
inline fn misfits_in(piece: [Bits], a: [Bits], b: [Bits], start: Size, end: Size) -> Bits {
  var agree = no_bits, fits_both = no_bits, fits_either = no_bits
  for i in start..end {
    (own, left, right) = (piece[i], a[i], b[i])
    for k in 0..4 {
      agree[k] |= left[k] & right[k]
      fits_both[k] |= left[k] & right[k] & own[k]
      fits_either[k] |= (left[k] | right[k]) & own[k]
    }
  }

  var misfits = no_bits
  for k in 0..4 { misfits[k] = ~fits_both[k] & (agree[k] | ~fits_either[k]) }
  misfits
}

// The total weight of some places of one block.
inline fn Packing.weight_of(self, places: Bits, block: Size) -> Int {
  var extra = 0
  for digit in @extra_weight {
    var common = digit[block]
    for k in 0..4 { common[k] &= places[k] }
    extra = extra * 2 + count_bits(common)
  }

  count_bits(places) + extra
}

inline fn count_bits(bits: Bits) -> Int {
  bits[0].count_ones() + bits[1].count_ones() + bits[2].count_ones() + bits[3].count_ones()
}
