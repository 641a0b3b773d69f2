# Reviews

Bugs 1 to 4 and 6 have since been fixed, but for one effect of bug 4: doubled scraps can still hide a mixture, as README.md says. Bug 5 is open.

## 2027-01-08, at 1aff230
Three bugs, all in what's only tested. In the inputs below, each character is the wording at one place, and `?` is a gap. Options that aren't given have their defaults.

### Bug 1: a distant outsider gets unmixed copies flagged
```text
O ------------------------
A a-a---aa----------------
B ------a-a-aa------------
C ---aaaa-a-aa------------
D a-aa-aaa--aa------------
E aa-aaaa-aaaa------------
Z --------------zzzzzzzzzz
```
The origin is `:outsider("Z")`. No copy is mixed: they were made O → A → D and O → B → C → E, with four slips each.

- **Right answer:** no mixture. That's what the program says if Z is left out (with O as the original), or reads just as O does. Z's own wordings are in no other copy, and are at places where all the rest agree, so they're no evidence about D.
- **What it did:** `D: like A at #0 #2 #7 #8, but like E at #3 #5 #10 #11`. D is flagged with no rival on each of the seeds 0 to 19.
- **How often:** I made 300 unmixed families of 20 copies and 300 places. Each copy came from a random earlier one, with 8 random places set to `a`. The outsider was the first copy, with `z` at some places where all agree. With 0, 75 and 150 such places, 2, 26 and 102 families had a copy flagged. README.md leads a user to expect at most 6 in 100. It's milder where slips coincide less: with three possible slips at each place, an outsider that differs at half of all places took it from 2 families to 31.

### Bug 2: a mixed copy's source is flagged, and the mixed copy isn't even a rival
```text
O  -------------------------------
A  aaaaaaa------------------------
A2 aaaaaaa-------x----------------
B  -------bbbbbbb-----------------
B2 -------bbbbbbb-x---------------
X  aaaa---bbb--------zzzzzzzzzzzzz
```
The origin is `:original("O")`. X mixes A and B, and has 13 slips of its own.

- **Right answer:** X is named as a rival, or nothing is flagged. X would settle the same conflict and save the same 3 changes, and NOTES.md says that such copies are named as rivals. Its rule of a fifth is only given for flagging. README.md warns that the true mixture may go unnamed where slips coincide, but here none do.
- **What it did:** `A + A2: like X at #0 #1 #2 #3, but like O at #7 #8 #9. Or else the mixture is B + B2`. So the only choices offered are both unmixed, on each of the seeds 0 to 19. With 12 slips, X is a rival. The test "a second source has to save a fifth of a copy's changes" expects today's answer.

### Bug 3: a copy that fits two lines equally well isn't loose
```text
O ----
A aa--
B --bb
X a?b?
```
The origin is `:original("O")`.

- **Right answer:** X is in `loose`, and marked `(?)`. The tree needs 5 changes whether X was copied from A or from B, and README.md says that `loose` has the copies that would fit elsewhere just as well.
- **What it did:** `loose` is empty. Seed 0 shows X as a copy of A, and seed 1 as a copy of B, each with no `(?)` and no `(or elsewhere)`. Only a conflict at one place is listed.
- **How often:** in 104 of 5,000 small families, a copy at a tip could be moved to another version at no cost and wasn't loose. It happens without gaps too. The slow model in tests/rules.tests leaves out the same copies.

### For the owner to decide
I saw each of these, and each could be what you want.
- **Many mixtures are slow.** With 1,000 copies of 2,000 places, 5 mixed copies took 50 s on a busy machine, and 100 took 309 s. README.md's times don't mention that.
- **Very small, much altered families get many false flags.** With 100 places and 20 slips in each copy, all to the same wording, 90 of 300 unmixed families of four had a flag, and 67 of five.
- **A blend of a copy and its own source is shown as that copy's source,** with no warning. With `O ------`, `A aaaaaa` and the blend `X aaa---`, the tree is O → X → A. Nothing could tell the two histories apart, but only NOTES.md says so.
- **Copies that don't overlap look identical.** `A aa??` and `B ??bb` print as `A = B`, with no `(?)`, though they share no wording. NOTES.md allows it.
- **A name can pass for the report's own text.** A copy named `[lost 1]` prints just as the lost ancestor does, in the same outline.
- **A `threshold`, `attempts` or `min_mixture_saving` of 0 panics** in a caller that reads it at run time, whereas a weight of 0 is a `Problem`.
- **Places that differ in every copy take much memory,** as README.md warns: 50 of them in 1,000 copies took about 830 MB.

### What else I tried, with no bug found
All of it went through a caller that isn't committed.
- 5,000 small families, with gaps, ties, weights and each kind of root, against a model of my own: the cost, certain changes, doubts, conflicts, and moving each copy to each version.
- 30,000 families with fragments and up to three mixtures gave no panic. In 20,000 with one blend, which had no slips of its own, and with no slips that coincide, the blend was always named if it took three changes from each line.
- Adding a blank copy to 6,000 rooted families changed no other copy's position.
- 20,000 shortened reports, with repeated spaces, shared openings, `…`, escapes and emoji, were all cut as NOTES.md says. I also tried combining marks, and the largest length, seed, saving, threshold and weights.
- 1,000 copies that are identical, nearly all tied, a star or a chain each took 15 s or less. Copies with no places work too.

## 2027-01-08, a second review, at 1fe8450
Three more bugs, all in what's only tested. The code is as the first review saw it, so its bugs are still open, and the numbers go on from there. Inputs are written as above, and the origin is always `:original("O")`.

### Bug 4: two fragments that share a slip are flagged as mixed, for their gaps alone
```text
O  ------------------
A  aaaaaaa-----------
A2 aaaaaaa-------x---
B  -------bbbbbbb----
B2 -------bbbbbbb-x--
X  aaaa---bbb--------
F  ???????bbb??????f-
G  ???????bbb??????fg
```
Only X is mixed. F and G are scraps of B's line, and share one slip that no other copy has.

- **Right answer:** X is flagged alone, as it is on each of the seeds 0 to 19 if G is left out. F and G have gaps wherever X departs from B, share no slip with X, and fit B just as well. NOTES.md says that such a fragment isn't named in a mixed group or a rival one, and its rule 4 that a gap is no evidence of mixing.
- **What it did:** `F + G + X: like A at #0 #1 #2 #3, but like B at #7 #8 #9`, on 9 of those 20 seeds, including the default. Neither F nor G has any wording at #0 to #3. Giving one scrap twice, under two names, does the same, and neither is then marked `(?)`.
- **How often:** I made 969 families of 6 to 14 copies, in which no slips coincide. Each had one blend besides, and three scraps of unmixed copies, each with 15% of the places and one slip. A scrap was flagged with the blend in 1 family, and in 45 when each scrap was given twice. In one more of those, the doubled scraps got two unmixed copies flagged, and the blend wasn't even a rival.

### Bug 5: one place with many repeated wordings turns seconds into minutes
Make 1,000 copies of 500 places. Each comes from a random earlier one, with 4 random places set to `a`, `b` or `c`. Then add one place, such as a form's date, at which each copy has one of 365 wordings at random.

- **Right answer:** about the time that it takes without that place, which was 8 s. With a different date in every copy, it took 7 s. README.md gives 20 s for four times as many places. It only warns of a place that differs in every copy, and only about memory.
- **What it did:** it took 369 s, with nothing else running, and flagged no mixture.
- **Other sizes:** 400 copies with 150 dates went from 1.5 s to 14 s. On a busy machine, 1,000 copies of 2,000 places went from 33 s to 78 s with 50 dates, and to 376 s with 365.

### Bug 6: a mixed copy's gaps count as shared wording when its nearest copy is chosen
```text
O  -------------------
A  aaaaaaa---------???
C  aaaaaaa-------cc---
C2 aaaaaaa-------cc---
B  -------bbbbbbb-----
B2 -------bbbbbbb--ttt
B3 -------bbbbbbb--ttt
X  aaaa---bbb------???
```
X mixes A and B. A and X have both lost their ends.

- **Right answer:** `X: like A at #0 #1 #2 #3`. A and C have equally much of the evidence, so by NOTES.md the nearest is the one with the most else in common with X. That's A, which agrees with X at #14 and #15, where C doesn't. There's no place at which C agrees with X and A doesn't. SPEC.md says that a gap never counts as shared wording, and the program does say A if the last three places are left out.
- **What it did:** `X: like C at #0 #1 #2 #3`, on each of the seeds 0 to 19. It also says C if X ends in `zzz`, which no other copy has. The cited places are true, but the reader is sent to the wrong source.

### For the owner to decide
I saw each of these, and each could be what you want.
- **Two blends of the same sources can get a source flagged, with no rival.** Take `O ------------`, `A aaaaaa------` and `B ------bbbbbb`, with the blends `X --aa-a--bbbb` and `Y --aa-a--bbb-`. The only flag is `B: like X at #8 #9 #10 #11, but like O at #2 #3 #5`. In families of 50 with two such blends, 3 of 200 had a mixture that named no blend, and with five blends, 11 did. No slips coincided, and README.md only warns of this where they do.
- **One copy can be given as both sources.** With `O --??---`, `A b-e-bfb`, `B -f??---`, `C a-eabca`, `D b----ed` and `E af-a-ed`, 15 of 20 seeds print `E: like D at #5 #6 (and a relative of D at #0 #3), but like D at #2 #4 (and a relative of D at #1)`. That keeps NOTES.md's rule, but reads as nonsense. It came up in 2 of 4,246 messy families that had a flag.
- **Raising `min_mixture_saving` can hide a mixture that meets it.** One family has two true blends, which are flagged as saving 6 and 5. With a minimum of 6, neither is flagged. Going from 3 to 6 lost a flag that saved 6 or more in 15 of 2,000 families.
- **A `min_mixture_saving` of 1 gives many false flags.** Of 503 unmixed families, 120 had one, against 4 with the default. README.md's figure doesn't say that it depends on this option.

### What else I tried, with no bug found
All of it went through a caller that isn't committed.
- 1,800 unmixed families, in which no slips coincide and many copies have lost 30% to 70% of their text in long runs, had no flag. The search found the fewest changes in all but one.
- Giving every copy two or five times changed the rate of false flags little.
- 16,000 families with lost ancestors, long gaps, repeated copies, a change of source partway, blends of blends and each kind of root gave no panic. No mixture cited a place where all its copies have a gap, or was its own rival.
- In 2,000 families, reversing the places, adding places where all agree, and multiplying the weights and the threshold by 100 changed neither the tree, the loose copies nor the flags. 100 attempts were never worse than 10, and were better once.
- 20 copies of 100,000 places took 1.3 s, 300 copies of pure noise 3 s, and 500 copies with 500 scraps 17 s. Each report took under 0.2 s.
