part of stemma

// Carries what's proved of the numbered copies over to the copies as the caller gave them.

// Says that the versions name the first `end` copies, each at its home, and no others.
spec fn lists_copies(versions: [Version], shape: Shape, collation: Collation, end: Int) -> Bool {
  end <= shape.homes.size
    and end <= collation.names.size
    and (every number in 0..end {
      shape.homes[number] < versions.size
        and versions[shape.homes[number]].copies.has(collation.names[number])
    })
    and every node, version in versions {
      version.copies.all_distinct(name => name) and every name in version.copies {
        any number in 0..end {
          collation.names[number] == name and shape.homes[number] == node
        }
      }
    }
}

spec fn is_blank_from(versions: [Version], start: Size, places: Int) -> Bool {
  every version in versions {
    version.wording.size == places and every at in start..places { version.wording[at] is none }
  }
}

spec fn differ_only_at(after: [Version], before: [Version], at: Int) -> Bool {
  after.size == before.size and every node in 0..after.size {
    after[node].copies == before[node].copies
      and after[node].wording.size == before[node].wording.size
      and every other in 0..after[node].wording.size {
        other == at or after[node].wording[other] == before[node].wording[other]
      }
  }
}

spec fn text_at(wording: [Text?], at: Int) -> Text? {
  if 0 <= at < wording.size { wording[at] } else { none }
}

// Each version's wording at one place.
spec fn column(versions: [Version], at: Int) -> [Text?] {
  opaque

  claim result.size == versions.size
  claim every node in 0..versions.size { result[node] == text_at(versions[node].wording, at) }

  versions.map(version => text_at(version.wording, at))
}

// Says that each copy's home has that copy's wording at a place.
spec fn keeps_readings(shape: Shape, place: Place, texts: [Text?]) -> Bool {
  texts.size == shape.parents.size
    and shape.homes.size == place.readings.size
    and every number in 0..shape.homes.size {
      if place.readings[number] is some(reading) {
        reading < place.wordings.size
          and text_at(texts, shape.homes[number]) == place.wordings[reading]
      }
    }
}

spec fn is_worded(shape: Shape, place: Place, texts: [Text?]) -> Bool {
  opaque

  keeps_readings(shape, place, texts)
    and every text in texts { (text is none) == place.wordings.is_empty() }
}

proof fn copies_are_placed(
  versions: [Version],
  shape: Shape,
  collation: Collation,
  witnesses: [Witness],
) {
  require collation.is_of(witnesses), lists_copies(versions, shape, collation, collation.names.size)

  claim has_each_copy_once(versions, witnesses)
}

proof fn copies_keep_their_words(
  versions: [Version],
  shape: Shape,
  collation: Collation,
  witnesses: [Witness],
) {
  require collation.is_of(witnesses), lists_copies(versions, shape, collation, collation.names.size)
  require every version in versions { version.wording.size == collation.places.size }
  require every at, place in collation.places { is_worded(shape, place, column(versions, at)) }

  claim every version in versions { could_read(version, version.wording, witnesses) }
  claim every version in versions { has_only_common_gaps(version, witnesses) }
}
