// Describes a suspect as the caller sees it, with each source's places and nearest copy, and with
// its rivals.
import ../collation { Collation, Place }
import ../draft { Draft }
import ../packed
import ./fragments { side_without }
import ./suspects { Suspect }

pub data Source {
  // The surviving copy that's most like this source, leaving out the suspects that came before.
  nearest_copy: Text,
  // The places at which the mixed wording fits this source and not the other, in rising order.
  places: List<Size>,
  // Those of `places` at which the nearest copy has a gap, or wording that no flagged copy has, in
  // rising order. At the rest, it shares its wording with a flagged copy.
  inferred: List<Size> = [],
}

pub data Mixture {
  // One copy, or several that seem to descend from one mixed ancestor.
  copies: List<Text>,
  // The first source has at least as many places as the second.
  sources: [Source; 2],
  // How many fewer changes it takes to have both sources than the best single one.
  changes_saved: Size,
  // Other copies, or groups, that would settle the same conflict as well if they were the mixture.
  // Without a root, a copy that takes from two lines can look just like their common ancestor.
  rivals: List<List<Text>>,
}

// Says that one of a group has the same wording at a place as another copy, and that it's no gap.
pub spec fn is_alike(collation: Collation, group: [Text], other: Text, at: Size) -> Bool {
  at < collation.places.size and any i, a in collation.places[at].readings {
    collation.names.get(i) == other
      and a is not none
      and any j, b in collation.places[at].readings {
        a == b and j < collation.names.size and group.has(collation.names[j])
      }
  }
}

pub spec fn is_true_of(source: Source, group: [Text], collation: Collation) -> Bool {
  (every at in source.inferred { source.places.has(at) }) and every at in source.places {
    collation.is_legible(at)
      and source.inferred.has(at) != is_alike(collation, group, source.nearest_copy, at)
  }
}

pub fn describe(
  suspect: Suspect,
  suspects: [Suspect],
  draft: Draft,
  collation: Collation,
) -> Mixture {
  proved require collation.is_numbered() and draft.packing.is_from(collation)

  claim result.changes_saved == suspect.trial.saved and is_named(suspect, result.copies, collation)
  claim every source in result.sources { is_true_of(source, result.copies, collation) }
  claim every names in result.rivals {
    any rival in suspects {
      is_named(rival, names, collation) and rival.trial.saved >= result.changes_saved
    }
  }

  var sources =
    suspect.trial.evidence().map(bits => describe_source(bits, suspect, draft, collation))
  sources.sort_by(source => (-source.places.size, source.nearest_copy[..]))

  // Two pieces may differ only by their strays.
  var rivals = suspects
    .filter(other => is_rival_of(other, suspect))
    .map(it => names_of(it, collation))
    .sorted()
  rivals.dedup()
  Mixture {
    copies: names_of(suspect, collation),
    sources: [sources[0], sources[1]],
    changes_saved: suspect.trial.saved,
    rivals,
  }
}

spec fn is_named(suspect: Suspect, names: [Text], collation: Collation) -> Bool {
  every i, name in collation.names {
    names.has(name) == any witness in suspect.copies { witness == i }
  }
}

fn names_of(suspect: Suspect, collation: Collation) -> List<Text> {
  claim if collation.is_numbered() { is_named(suspect, result, collation) }

  suspect.copies.sorted().map(witness => copy collation.names[witness])
}

fn is_rival_of(other: Suspect, flagged: Suspect) -> Bool {
  saved = flagged.trial.saved
  if other.trial.saved < saved or Set.of(other.copies).has_any(Set.of(flagged.copies)) {
    return false
  }

  // A rival has to settle the same conflict, and not be some other mixture that saves as much. No
  // suspect saves more changes than either of its sources has evidence, so to save as many at the
  // disputed places, each of a rival's sources needs that many of them.
  disputed = Set.of(flagged.trial.evidence().flat_map(bits => copy bits))
  other.trial.evidence().all(bits => bits.count(bit => disputed.has(bit)) >= saved)
}

// The nearest copy has the most of the evidence, and then the most else in common with the suspect.
fn describe_source(
  evidence: [Size],
  suspect: Suspect,
  draft: Draft,
  collation: Collation,
) -> Source {
  proved require collation.is_numbered() and draft.packing.is_from(collation)

  claim every names: [Text] {
    if is_named(suspect, names, collation) { is_true_of(result, names, collation) }
  }

  packing = draft.packing
  others = draft.copies().filter(witness => not suspect.copies.has(witness)).sorted()
  wordings = side_without(draft, suspect.trial.piece, suspect.strays) else panic("it has copies")

  // A gap clashes with nothing, and nor does a copy's own wording, which is packed as one.
  is_worded = List.filled_by(packing.places.size, bit => {
    suspect.copies.any(member => packing.place(bit, collation).shared_reading(member) is not none)
  })

  nearest = others.min_by(witness => {
    clashes = packing.clashes(packing.rows[witness], wordings)
    agrees = List.filled_by(packing.places.size, bit => {
      is_worded[bit]
        and packing.place(bit, collation).shared_reading(witness) is not none
        and not packed.has(clashes, bit)
    })

    (-evidence.count(bit => agrees[bit]), -agrees.count(it => it), packing.own_changes[witness])
  }) else panic("the sources are among the other copies")

  places = evidence.map(bit => packing.places[bit]).sorted()
  inferred = places.filter(at => not agrees_with_any(collation.places[at], nearest, suspect.copies))
  Source { nearest_copy: collation.names[nearest], places, inferred }
}

// This goes by the copies' own readings. A group's packed wording is its ancestor's, which may
// leave out what only some of its members have.
fn agrees_with_any(place: Place, witness: Size, group: [Size]) -> Bool {
  wording = place.readings[witness] else return false
  group.any(member => place.readings[member] == wording)
}
