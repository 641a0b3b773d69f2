# Reviews

## 2027-01-08, at 1aff230
Three bugs, all in what's only tested. In the inputs below, each character is the wording at one place, and `?` is a gap. Options that aren't given have their defaults.

### Bug 1: a distant outsider gets unmixed copies flagged
```text
O ------------------------
A a-a---aa----------------
B ------a-a-aa------------
C ---aaaa-a-aa------------
D a-aa-aaa--aa------------
E aa-aaaa-aaaa------------
Z --------------zzzzzzzzzz
```
The origin is `:outsider("Z")`. No copy is mixed: they were made O → A → D and O → B → C → E, with four slips each.

- **Right answer:** no mixture. That's what the program says if Z is left out (with O as the original), or reads just as O does. Z's own wordings are in no other copy, and are at places where all the rest agree, so they're no evidence about D.
- **What it did:** `D: like A at #0 #2 #7 #8, but like E at #3 #5 #10 #11`. D is flagged with no rival on each of the seeds 0 to 19.
- **How often:** I made 300 unmixed families of 20 copies and 300 places. Each copy came from a random earlier one, with 8 random places set to `a`. The outsider was the first copy, with `z` at some places where all agree. With 0, 75 and 150 such places, 2, 26 and 102 families had a copy flagged. README.md leads a user to expect at most 6 in 100. It's milder where slips coincide less: with three possible slips at each place, an outsider that differs at half of all places took it from 2 families to 31.

### Bug 2: a mixed copy's source is flagged, and the mixed copy isn't even a rival
```text
O  -------------------------------
A  aaaaaaa------------------------
A2 aaaaaaa-------x----------------
B  -------bbbbbbb-----------------
B2 -------bbbbbbb-x---------------
X  aaaa---bbb--------zzzzzzzzzzzzz
```
The origin is `:original("O")`. X mixes A and B, and has 13 slips of its own.

- **Right answer:** X is named as a rival, or nothing is flagged. X would settle the same conflict and save the same 3 changes, and NOTES.md says that such copies are named as rivals. Its rule of a fifth is only given for flagging. README.md warns that the true mixture may go unnamed where slips coincide, but here none do.
- **What it did:** `A + A2: like X at #0 #1 #2 #3, but like O at #7 #8 #9. Or else the mixture is B + B2`. So the only choices offered are both unmixed, on each of the seeds 0 to 19. With 12 slips, X is a rival. The test "a second source has to save a fifth of a copy's changes" expects today's answer.

### Bug 3: a copy that fits two lines equally well isn't loose
```text
O ----
A aa--
B --bb
X a?b?
```
The origin is `:original("O")`.

- **Right answer:** X is in `loose`, and marked `(?)`. The tree needs 5 changes whether X was copied from A or from B, and README.md says that `loose` has the copies that would fit elsewhere just as well.
- **What it did:** `loose` is empty. Seed 0 shows X as a copy of A, and seed 1 as a copy of B, each with no `(?)` and no `(or elsewhere)`. Only a conflict at one place is listed.
- **How often:** in 104 of 5,000 small families, a copy at a tip could be moved to another version at no cost and wasn't loose. It happens without gaps too. The slow model in tests/rules.tests leaves out the same copies.

### For the owner to decide
I saw each of these, and each could be what you want.
- **Many mixtures are slow.** With 1,000 copies of 2,000 places, 5 mixed copies took 50 s on a busy machine, and 100 took 309 s. README.md's times don't mention that.
- **Very small, much altered families get many false flags.** With 100 places and 20 slips in each copy, all to the same wording, 90 of 300 unmixed families of four had a flag, and 67 of five.
- **A blend of a copy and its own source is shown as that copy's source,** with no warning. With `O ------`, `A aaaaaa` and the blend `X aaa---`, the tree is O → X → A. Nothing could tell the two histories apart, but only NOTES.md says so.
- **Copies that don't overlap look identical.** `A aa??` and `B ??bb` print as `A = B`, with no `(?)`, though they share no wording. NOTES.md allows it.
- **A name can pass for the report's own text.** A copy named `[lost 1]` prints just as the lost ancestor does, in the same outline.
- **A `threshold`, `attempts` or `min_mixture_saving` of 0 panics** in a caller that reads it at run time, whereas a weight of 0 is a `Problem`.
- **Places that differ in every copy take much memory,** as README.md warns: 50 of them in 1,000 copies took about 830 MB.

### What else I tried, with no bug found
All of it went through a caller that isn't committed.
- 5,000 small families, with gaps, ties, weights and each kind of root, against a model of my own: the cost, certain changes, doubts, conflicts, and moving each copy to each version.
- 30,000 families with fragments and up to three mixtures gave no panic. In 20,000 with one blend, which had no slips of its own, and with no slips that coincide, the blend was always named if it took three changes from each line.
- Adding a blank copy to 6,000 rooted families changed no other copy's position.
- 20,000 shortened reports, with repeated spaces, shared openings, `…`, escapes and emoji, were all cut as NOTES.md says. I also tried combining marks, and the largest length, seed, saving, threshold and weights.
- 1,000 copies that are identical, nearly all tied, a star or a chain each took 15 s or less. Copies with no places work too.
