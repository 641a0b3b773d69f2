// Tries a piece of the tree against two branches at once, with the freedom to follow either at each
// place.
import ../draft { Draft, End }
import ../packed { Mask, Row, count_common }

// A piece of the tree, with the places that don't fit its best single source, and each of its best
// two.
pub data Trial {
  piece: End,
  // How many fewer places fit neither of the two.
  saved: Size,
  misfits: Mask,
  sources: [Mask; 2],
  // An end of each source's branch.
  source_sites: [End; 2],
  // The changes on those two sources' branches and between them.
  span: Size,
  // The changes on the single source's branch.
  site_length: Size,
}

// Starts from the best single site for a piece with these wordings, and then replaces each of the
// two sources in turn for as long as that helps. Returns none if that saves too little.
pub fn try_two_sources(edit draft: Draft, piece: End, wordings: Row, min_saving: Int) -> Trial? {
  claim if result is some(trial) { trial.saved >= min_saving }

  var sites = List<Mask>(), ends = List<End>(), lengths = List<Size>()
  draft.each_site(piece, (packing, end, near, far) => {
    sites.push(packing.misfits(wordings, near, far))
    ends.push(end)
    lengths.push(packing.count_clashes(near, far))
  })

  single = sites.find_min_by(site => packed.count(site)) else panic("there's a site")
  cost = packed.count(sites[single])
  var first = single, second = single, left = cost
  if cost < min_saving { return none }
  loop {
    best = sites.find_min_by(site => count_common(site, sites[second])) else panic("there's a site")
    fewer = count_common(sites[best], sites[second])
    if fewer >= left { break }
    (first, second, left) = (second, best, fewer)
  }

  if cost - left < min_saving { return none }

  // A branch that ends at a copy also has that copy's own changes, which aren't packed. The first
  // site is where the piece is now, and it alone may have a copy at its other end too.
  for i, end in ends { lengths[i] += draft.own_changes(end) }
  lengths[0] += draft.own_changes(draft.present_site(piece).1)
  Trial {
    piece,
    saved: cost - left,
    misfits: sites[single],
    sources: [sites[first], sites[second]],
    source_sites: [ends[first], ends[second]],
    span: [first, second].sum(i => packed.count(sites[i]) - left + lengths[i]),
    site_length: lengths[single],
  }
}

// Counts the places that fit neither source.
pub fn Trial.left(self) -> Size { count_common(@sources[0], @sources[1]) }

// For each source, the packed places that fit it and not the other.
pub fn Trial.evidence(self) -> List<List<Size>> {
  [0, 1].map(i => {
    packed.members(@sources[1 - i]).filter(bit => not packed.has(@sources[i], bit))
  })
}
