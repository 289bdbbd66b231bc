# Reviews

## 2027-01-08, at dd4564a

Weights are in grams, with the usual settings. A ` / ` separates lines, and `→` is a tab. Each case
was seen on the page in Chromium, unless it says otherwise.

### Bugs

**1. The first button can confirm the one short pour as sound, and hold back every good casting.**

- Waxes: `Hare:` / `A1 Body 1500` / `A2 Head 200` / `A3 Left foreleg 90` / `A4 Right foreleg 100` /
  `A5 Left haunch 140` / `A6 Right haunch 150`.
- Bench: `#1 A1 13650` / `#2 A2 2000` / `#3 A3 900` / `#4 A4 1000` / `#5 A5 1400` / `#6 A6 1500`.
  Press the first button, as README.md's step 2 says.
- **Right:** the button doesn't confirm No. 1. Five castings weigh exactly ten times their wax, and
  the body is 9% under that. SPEC.md says that a light casting is flagged, and the page does flag it
  if she confirms Nos. 2 to 4 first: "Possible short pour: it's 1,350 g light."
- **It did:** with five rows at 0.0% and one at −9.0%, the button said "Confirm the 1 where mark and
  weight agree", and didn't say which. It confirmed the body as sound. The multiple became 9.10, the
  body showed 0.0%, and the button was gone. After Confirm on the other five, the hare was "Ready to
  weld" and the order said "No fresh wax is needed so far." No row was flagged at either point.
- It happens the other way too. With `#1 A1 16350`, as if a sprue were left on, the button again
  counts 1. After a press and Confirm on Nos. 2 and 3, the three good castings that remain are each
  called a possible short pour.

**2. A line break in a spreadsheet's note makes a piece that doesn't exist.** This one is minor, since
the preview lists the extra piece.

- Waxes, as a spreadsheet copies two rows when one note has two lines:
  `A1→Hare→Head→100→"thin at the ears` / `patched in 2 places"` / `A2→Hare→Body→500`.
- Bench: `#1→A1→1000` / `#2→A2→5000`. Press the first button.
- **Right:** two waxes, and the hare is ready to weld, or else the broken row is refused. README.md
  says that spreadsheet rows work.
- **It did:** it refused nothing, and read a third wax from the note. The hare "Needs a fresh wax",
  and the copied order asks for `patched in, Hare (no casting)`.
- On the bench, `#1→A1→1000→"rough` / `2 pinholes"` likewise adds a casting of 2 g.

### For the owner to decide

README.md allows each of these, but they could hurt. The worst are first. Cases 3 to 7 add to this
pour, with its three pairs confirmed: `Hare:` / `A1 Head 100` / `A2 Body 500` / `A3 Base 900`, and
`#1 A1 1000` / `#2 A2 5000` / `#3 A3 9000`.

1. **Numbering a scrap casting lets it pass as its own recast.** With `A1 Head 100`, match `A1 960` by
   hand as a short pour, and record a fresh wax of 100. Edit its line to `#1 A1 960`. The only warning
   is "This will undo 1 confirmed match." The first button then confirms the scrap as wax 2, and the
   hare is ready to weld. Should a casting stay old when only its number changes?
2. **A misread wax line still makes a sculpture ready too soon.** `F2, Fox, , 300` under `Hare:` left
   the fox ready without it, and `A1 Ear, left, 20` with no heading left the hare ready without its
   ear. Titles don't help a sheet that has a column of row numbers. Under
   `No.→Mark→Sculpture→Section→Weight`, each row such as `1→A1→Hare→Head→100` became a sculpture named
   after its mark, ready as soon as its one casting was confirmed. Should such a sheet be refused?
3. **The order can ask for nothing while a tie's options can't account for all its waxes.** Add
   `B1 Paw 150` / `B2 Left ear 156` / `B3 Right ear 157`, and `#4 - 1455` / `#5 - 1460` / `#6 - 1540`.
   Nos. 4 and 5 are only offered the paw, so one ear has no casting unless one of them is a short pour
   of it. The order says "No fresh wax is needed so far", with its note that this may change.
4. **Such a tie can also make a doubtful casting close.** Add `B1 Paw 150` / `B2 Left ear 150` /
   `B3 Right ear 150` / `C5 Tail 152`, and `#4 ?1 1500` / `#5 ?1 1500` / `#6 B? 1500` / `#7 - 1500`.
   Only No. 6 is offered an ear, and No. 7 is at 0.0% for the other. The second button confirms No. 7
   as the tail, at −1.3%. Should "enough to go round" look at which casting could be which wax?
5. **`B1.1` and `B11` are one mark.** Add `B1.1 Paw 190` / `B11 Rump 140`, and the short paw
   `#4 B1.1 1400`. The first button confirms it as a sound rump, with no word about its mark.
6. **A casting in a tie is never close,** though the ticket's words would make it so. Add `A4 Tail 70`
   / `A5 Paw 71.5`, and `#4 - 700`. It's within 2% of only the tail, and waits for her. That follows
   SPEC.md, and seems the safer choice.
7. **Two of README.md's limits can order the wrong wax.** With `LH Paw 100`, `7 LH not weighed` puts
   the paw on the order. With `B1 Paw 100` / `B2 Rump 130` and `#4 - 952` / `#5 - 935` / `#6 - 920`,
   No. 6 alone is proposed as the rump's short pour, though any of the three could be.
8. **Some bench lines are misread and not refused** (seen through the reader alone). A plain CSV with
   numbers for marks runs together, so `1,101,990` is one weight and `102,1005` is 102.1 g.
   `#4 A3 9 000 g` is 9 g. Under the titles `Mark→lb→oz`, `A1→2→3` is 2 oz. The warning about units
   only comes when the whole list is far off. Also, `3 - 9000` has the mark 3, and no number.

### Also tried, with no bug found

- 24 random pours of 40 waxes, from under a gram to several tons. Every piece was shown once, each
  button confirmed as many as it counted, and the second confirmed just the rows that said "close".
- Double clicks on the second button, on a row's Confirm and on a tick, and Ctrl+Z in **Edit lists**.
- Two tabs, a full store, a saved pour that's cut short, and undoing **New pour**.
- 44 pairs of untidy lists, through the readers alone. Apart from those above, the misread ones had
  columns or headings that README.md doesn't allow. 150,000 random texts caused no panic.
- 200 unmarked castings, 100 like tiles joined in pairs, and an edition of 8 with 12 sections each.
  The slowest test took 9 s, with Chromium's start.
