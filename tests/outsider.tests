// Tries the rule that a wording which only the outsider has is a gap in the search for mixtures.
import stemma { Options, reconstruct }
import ../core/samples { witnesses }
import ./lines { mixture_lines }

const beside_z = Options { origin: :outsider("Z") }

test "a distant outsider gets no unmixed copy flagged, and keeps its changes on the tree" {
  copies = witnesses([
    "O ------------------------",
    "A a-a---aa----------------",
    "B ------a-a-aa------------",
    "C ---aaaa-a-aa------------",
    "D a-aa-aaa--aa------------",
    "E aa-aaaa-aaaa------------",
    "Z --------------zzzzzzzzzz",
  ])

  found = reconstruct(copies, Options { ..beside_z, seed: each(0..20) })
  expect found.mixtures == []
  expect found.change_count == 27
  expect found.branches.first_where(it => found.version_of("Z") == it.to)?.changes.size == 10
}

test "a true mixture is still found beside a distant outsider" {
  copies = witnesses([
    "O ------------------",
    "A aaaaaaa-----------",
    "A2 aaaaaaa-------x---",
    "B -------bbbbbbb----",
    "B2 -------bbbbbbb-x--",
    "X aaaa---bbb--------",
    "Z z-----z------zz-zz",
  ])

  expect mixture_lines(reconstruct(copies, Options { ..beside_z, seed: each(0..20) })) == [
    "X: like A at #0 #1 #2 #3, but like B at #7 #8 #9. Or else the mixture is A + A2, or B + B2",
  ]
}
