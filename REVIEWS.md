# Reviews

## 2027-01-08, at dd4564a

Weights are in grams, with the usual settings. A ` / ` separates lines, and `→` is a tab. Each case
was seen on the page in Chromium, unless it says otherwise.

### Bugs

**1. The first button can confirm the one short pour as sound, and hold back every good casting.**

- Waxes: `Hare:` / `A1 Body 1500` / `A2 Head 200` / `A3 Left foreleg 90` / `A4 Right foreleg 100` /
  `A5 Left haunch 140` / `A6 Right haunch 150`.
- Bench: `#1 A1 13650` / `#2 A2 2000` / `#3 A3 900` / `#4 A4 1000` / `#5 A5 1400` / `#6 A6 1500`.
  Press the first button, as README.md's step 2 says.
- **Right:** the button doesn't confirm No. 1. Five castings weigh exactly ten times their wax, and
  the body is 9% under that. SPEC.md says that a light casting is flagged, and the page does flag it
  if she confirms Nos. 2 to 4 first: "Possible short pour: it's 1,350 g light."
- **It did:** with five rows at 0.0% and one at −9.0%, the button said "Confirm the 1 where mark and
  weight agree", and didn't say which. It confirmed the body as sound. The multiple became 9.10, the
  body showed 0.0%, and the button was gone. After Confirm on the other five, the hare was "Ready to
  weld" and the order said "No fresh wax is needed so far." No row was flagged at either point.
- It happens the other way too. With `#1 A1 16350`, as if a sprue were left on, the button again
  counts 1. After a press and Confirm on Nos. 2 and 3, the three good castings that remain are each
  called a possible short pour.

**2. A line break in a spreadsheet's note makes a piece that doesn't exist.** This one is minor, since
the preview lists the extra piece.

- Waxes, as a spreadsheet copies two rows when one note has two lines:
  `A1→Hare→Head→100→"thin at the ears` / `patched in 2 places"` / `A2→Hare→Body→500`.
- Bench: `#1→A1→1000` / `#2→A2→5000`. Press the first button.
- **Right:** two waxes, and the hare is ready to weld, or else the broken row is refused. README.md
  says that spreadsheet rows work.
- **It did:** it refused nothing, and read a third wax from the note. The hare "Needs a fresh wax",
  and the copied order asks for `patched in, Hare (no casting)`.
- On the bench, `#1→A1→1000→"rough` / `2 pinholes"` likewise adds a casting of 2 g.

### For the owner to decide

README.md allows each of these, but they could hurt. The worst are first. Cases 3 to 7 add to this
pour, with its three pairs confirmed: `Hare:` / `A1 Head 100` / `A2 Body 500` / `A3 Base 900`, and
`#1 A1 1000` / `#2 A2 5000` / `#3 A3 9000`.

1. **Numbering a scrap casting lets it pass as its own recast.** With `A1 Head 100`, match `A1 960` by
   hand as a short pour, and record a fresh wax of 100. Edit its line to `#1 A1 960`. The only warning
   is "This will undo 1 confirmed match." The first button then confirms the scrap as wax 2, and the
   hare is ready to weld. Should a casting stay old when only its number changes?
2. **A misread wax line still makes a sculpture ready too soon.** `F2, Fox, , 300` under `Hare:` left
   the fox ready without it, and `A1 Ear, left, 20` with no heading left the hare ready without its
   ear. Titles don't help a sheet that has a column of row numbers. Under
   `No.→Mark→Sculpture→Section→Weight`, each row such as `1→A1→Hare→Head→100` became a sculpture named
   after its mark, ready as soon as its one casting was confirmed. Should such a sheet be refused?
3. **The order can ask for nothing while a tie's options can't account for all its waxes.** Add
   `B1 Paw 150` / `B2 Left ear 156` / `B3 Right ear 157`, and `#4 - 1455` / `#5 - 1460` / `#6 - 1540`.
   Nos. 4 and 5 are only offered the paw, so one ear has no casting unless one of them is a short pour
   of it. The order says "No fresh wax is needed so far", with its note that this may change.
4. **Such a tie can also make a doubtful casting close.** Add `B1 Paw 150` / `B2 Left ear 150` /
   `B3 Right ear 150` / `C5 Tail 152`, and `#4 ?1 1500` / `#5 ?1 1500` / `#6 B? 1500` / `#7 - 1500`.
   Only No. 6 is offered an ear, and No. 7 is at 0.0% for the other. The second button confirms No. 7
   as the tail, at −1.3%. Should "enough to go round" look at which casting could be which wax?
5. **`B1.1` and `B11` are one mark.** Add `B1.1 Paw 190` / `B11 Rump 140`, and the short paw
   `#4 B1.1 1400`. The first button confirms it as a sound rump, with no word about its mark.
6. **A casting in a tie is never close,** though the ticket's words would make it so. Add `A4 Tail 70`
   / `A5 Paw 71.5`, and `#4 - 700`. It's within 2% of only the tail, and waits for her. That follows
   SPEC.md, and seems the safer choice.
7. **Two of README.md's limits can order the wrong wax.** With `LH Paw 100`, `7 LH not weighed` puts
   the paw on the order. With `B1 Paw 100` / `B2 Rump 130` and `#4 - 952` / `#5 - 935` / `#6 - 920`,
   No. 6 alone is proposed as the rump's short pour, though any of the three could be.
8. **Some bench lines are misread and not refused** (seen through the reader alone). A plain CSV with
   numbers for marks runs together, so `1,101,990` is one weight and `102,1005` is 102.1 g.
   `#4 A3 9 000 g` is 9 g. Under the titles `Mark→lb→oz`, `A1→2→3` is 2 oz. The warning about units
   only comes when the whole list is far off. Also, `3 - 9000` has the mark 3, and no number.

### Also tried, with no bug found

- 24 random pours of 40 waxes, from under a gram to several tons. Every piece was shown once, each
  button confirmed as many as it counted, and the second confirmed just the rows that said "close".
- Double clicks on the second button, on a row's Confirm and on a tick, and Ctrl+Z in **Edit lists**.
- Two tabs, a full store, a saved pour that's cut short, and undoing **New pour**.
- 44 pairs of untidy lists, through the readers alone. Apart from those above, the misread ones had
  columns or headings that README.md doesn't allow. 150,000 random texts caused no panic.
- 200 unmarked castings, 100 like tiles joined in pairs, and an edition of 8 with 12 sections each.
  The slowest test took 9 s, with Chromium's start.

## 2027-01-08, a second look, at 4996526

This one looked at marks that two sculptures share, joins whose marks are partly legible, the
diagrams, print and long runs of recasts. The code is the same as above, so those two bugs are still
open. Each case was seen on the released page in Chromium. Unless it says otherwise, it adds to the
hare's pour above, with its three pairs confirmed.

### Bugs

**1. When two sculptures share a mark and the casting fits neither wax, its weight is ignored.** The
only plain button can then be for the wrong wax, with no warning.

- Add `Owl:` / `1 Head 110` / `Fox:` / `1 Body 1500`, and `#4 1 13800`.
- **Right:** No. 4 is proposed as the fox's body, a possible short pour at −8%, and the order asks for
  the owl's head. It weighs over twelve times what that head predicts. README.md says that candidates
  only tie if "neither is closer in weight by three fifths of the tolerance", and calls that proved.
- **It did:** it made a tie, and said "the marks and weights can't settle this". The buttons were
  "1 Head (Owl)" and "1 Body (Fox), but light…", so the head looked like the one that fits. No
  percentage was shown, and nothing said heavy. One click on the head confirmed it as sound at
  +1154.5%. The owl was "Ready to weld" with no casting of its own, and the order asked for the fox's
  body. Before the click, the order said not to make either wax until it was decided.
- A join does the same, even when it fits exactly. Add `Owl:` / `1 Head 110` / `2 Body 400` / `Fox:` /
  `1 Head 300` / `2 Body 1500`, and `#4 1+2 5100`. The owl's two, at 0.0%, tie with three pairs that
  are 27% to 72% off.

**2. A short pour of two joined sections isn't flagged if one of its marks is partly legible.**

- Add `B1 Torso 400` / `B2 Ear 60`, and `#4 B1+?2 3900`.
- **Right:** it's the torso and the ear joined, and a possible short pour at −15.2%. She wrote two
  marks, and only those waxes fit them. SPEC.md says that a light casting is flagged, and with `B1+B2`
  the page does say "Possible short pour: it's 700 g light."
- **It did:** it proposed the torso alone, at −2.5% with a plain Confirm, and said that the mark
  "doesn't agree, so check that it's misread". Confirm passed it as sound, it taught the multiple
  (9.95), and the order asked for only the ear. With `B1+? 3900`, the proposal has no remark at all.
- With `B1 Paw 200` / `B2 Rump 330` and `#4 B1+?2 4200`, which is 1,100 g light, it said "It's 2,200 g
  heavy. Look for a sprue or core left in".

**3. Three sections on one gate put a wax that was cast on the order, if a mark is partly legible.**

- Add `B1 Paw 200` / `B2 Ear 60` / `B3 Tail 90`, and `#4 B1+B2+?3 3550`.
- **Right:** nothing is ordered, as with `B1+B2+B3`. README.md says that a casting that "shows three
  marks waits in a tie with their waxes", and the tail is the only free wax that `?3` fits.
- **It did:** it said that No. 4 "shows more than two marks", but left the tail over. The hare "Needs a
  fresh wax", and the copied order was `B3 Tail, Hare (no casting)`.
- With `B1+?2+?3` there was no tie, and no word about cutting it up. It was proposed as the paw,
  "1,550 g heavy", and the order asked for both the ear and the tail.

**4. A diagram draws a second left section as the right limb.** This one is minor, since the numbered
list and the order are right.

- A pour of its own: `Heron:` / `H1 Body 700` / `H2 Left wing 400` / `H3 Left wing tip 150` /
  `H4 Right wing 430`, and `#1 H1 7000` / `#2 H2 4000` / `#3 H4 4300`. Press the first button.
- **Right:** the right wing is drawn in bronze, since the drawings "go by the sections' names".
- **It did:** the whole right wing was drawn as "No casting", with the left tip's number. The sound
  right wing was a block on the tray. `Left upper arm` / `Left lower arm` / `Right arm` does the same.

### For the owner to decide

1. **A tie never says that an option is heavy,** though it does for a light one. Add `Owl 1:` /
   `B1 Wing 200` / `Owl 2:` / `B1 Wing 200`, and `#4 B1 2000` / `#5 B1 2900`. No. 5 is 45% heavy, and
   gets the same plain buttons as No. 4, with no percentage. Should it be warned of, as a proposal is?
2. **The order may not say which wax to make.** Add `Wreath:` / `Leaf 20 g oak` / `Leaf 45 g laurel` /
   `Leaf 70 g ivy`, and `#4 - 200` / `#5 - 700`. The copy is just `Leaf, Wreath (no casting)`, and the
   table has no more. Should it give the weight or the note when names are alike?
3. **A casting that's a little heavy gets its wax ordered, where a light one would be offered.** Add
   `B1 Paw 200`, and `#4 ?1 2120`. It's 6% over, and its mark fits no other free wax. Both are left
   over, and the order asks for the paw with no "This may change".
4. **The closest pair can strand two pieces that could both have been matched.** Add `B1 Paw 200` /
   `B2 Rump 192`, and `#4 - 2000` / `#5 - 2080`. No. 4 fits the rump and No. 5 the paw, at about +4%
   each. But the second button confirms No. 4 as the paw, and the order asks for the rump.
5. **A recast that weighs just what its scrap did becomes the scrap.** Add `B1 Paw 200`, match
   `B1 2000 cracked` by hand as a short pour, and record a fresh wax. Replace that line with
   `B1 2000 recast`. With no warning, the recast is stamped "Scrap" and wax 2 is still awaited. It
   counts as a new note, and only happens if the line has no new `#number`.
6. **Print keeps the chosen tab, but doesn't show which that is.** On the sample, press the first
   button and choose Confirmed. The print layout has 14 rows under "27 sections" and "26 castings",
   with no sign that the rest are left out. The diagrams and the order are whole.
7. **Some marks with a `+` are passed over or doubted.** With `B1 Paw 200` / `B2 Rump 330` /
   `C1 Ear 530`, `#4 ?+? 5300` is proposed as the ear, with no remark, though she wrote that it's two
   pieces. And a wax that's itself marked `B1+B2` is said not to agree with a casting marked `B1+B2`.

### Also tried, with no bug found

- 385 random steps in four pours, with ticks, fresh waxes, take-backs, matches by hand, undo and redo,
  and edits that shuffled, cut and added lines. Nothing panicked. At 44 points, both that tab and a
  second one showed just what a fresh load did.
- Double clicks on "It never came out", "Take back wax 3" and "Record wax 2". Each was one press.
- Bad and extreme values in **Adjust**. Long marks and names, on a wide screen and in print, and they
  don't overflow a phone. A dark color scheme.
- An edition of 25 with 12 sections each took under 2 s a step. The slowest pour had 120 like leaves,
  all unmarked and weighed in the wrong unit. It took 11 s to match, and 7 s for a choice in its tie.
