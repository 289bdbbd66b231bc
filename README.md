# Wax to Bronze Reconciler

A page for a foundry's floor lead. It matches the wax sections that were sent for casting against
the bronzes that came out, names the unmarked ones by their weight, and shows which sculptures are
ready to weld and which need a fresh wax. It has no server, and keeps one pour in the browser.
It's written in Stet, whose pages are experimental.

    stet run --watch    # serves the page, and prints its address
    stet prove          # proves the claims
    stet test           # runs the tests, some of them in Chromium

## Limits

The first two can call a sculpture ready too soon, so read the preview's list of sculptures.
"Writing a line" has the details.

- **A few wax lines still have two readings.** Under `Hare:`, these are all the hare's:
  `Fox, Head, 300` (mark Fox, unless Fox was named above), `F1, Fox, , 300` (section Fox) and
  `Dancer: D1 Head, 212`, which has columns. With no heading, `A1 Ear, left, 20` makes a sculpture
  called Ear. `A1 Head 100:` and `A1, Head, 100:` are headings, as `Hare, 2027:` is.
- **Without titles, the order of a spreadsheet's columns is a guess,** which is wrong if its names
  look as much like marks as its marks do.
- **A weight needs no unit,** so `7 LH not weighed` is a casting of 7 g.
- **The order can change when a tie is decided.** With two castings tied for one wax, it lists waxes
  that the loser may prove to be. And a tie may turn out to need more waxes than its "at least".
- **A casting near a tie may be proposed.** If castings of 952 g and 935 g tie for a 100 g wax, one
  of 920 g may be proposed as another wax's short pour, though any of the three could be that.
- **An edited casting counts as new.** One that was listed before a fresh wax was recorded isn't
  offered for it. But if its mark, its weight or a `#number` that it already had is changed later, or
  it's deleted and then listed again, it can be, even if it's scrap.
- **A recast that's typed over its scrap's line stays scrap,** if it has the same mark and weight and
  that line had no `#number`. Add a line for it instead.
- **A bare `?` can take another casting's wax.** A short `B1+?` is offered with any free wax that gives
  it a likely weight, even one that a casting with no whole mark is a short pour of.
- **The page's own numbers aren't permanent.** Adding `#27` to 26 unnumbered castings makes them
  28 to 53, with a warning.
- **Respelling a heading undoes its matches,** with a warning. If she deletes one of two lines that
  are the same even in their notes, it's taken to be the later.
- **There's one copy, in the browser.** **New pour** can only be undone until a reload, and a browser
  that's killed may lose a minute's work. A phone may drop unmatched lists without asking.

## Using it

It opens on a sample pour. For your own:

1. Press **New pour** and paste both lists. A preview shows how each line was read, and names each
   sculpture with its count of sections. A line that can't be read has to be mended or deleted.
2. Confirm the pairs where mark and weight agree. They teach the page this pour's multiple. Then look
   over the rows that say "close", and confirm those with the second button.
3. Go through the rest: castings named by weight, sections still joined by a gate, possible short
   pours and ties. A casting's **⋯** rules out a proposal or makes a match by hand.
4. Read the diagrams, and copy or print the order for the wax room.
5. Tick what you've ordered, record each fresh wax, and then add its casting through **Edit lists**.

| List | A line has | For example |
|-|-|-|
| Waxes | mark, sculpture, section, weight, note | `D2, Dancer, Left hand, 38 g`, or `D2 Left hand 38` under `Dancer:` |
| Bronzes | #number, mark, weight, note | `#7 D? 361 g a hand`, `H1+H2 5 lb 8 oz`, or just `361` |

Spreadsheet rows work too, and a wax's first three columns may be in another order.
A `?` is one letter or digit that can't be read. Case, spaces, dots and dashes don't tell marks apart,
so `a-1` is `A1`, except that a dot or a dash between two digits counts. `B1.1` is `B1-1`, but not `B11`.

**Edit lists** adds or corrects lines, and keeps each match whose pieces have changed in nothing but
their notes. If it leaves fewer of some pieces that differ only in their notes, a match on one needs
its own note to be there still. It warns before it undoes a match. A saved pour's lists are only read
again when you match them in **Edit lists**.

**Giving a casting its first `#number`** leaves it the same casting, with its match and its age, if its
mark and weight stay. A new number is taken for that if an unnumbered line of that mark and weight
has gone or has a new note, or if the page was showing that number for one. Among such look-alikes,
their notes and then their order say which is which.

### Confirming the marked pairs

- **The marked pairs** are the single sections with a whole mark and no other that are proposed, even
  as light or heavy, or confirmed as sound. A casting in a tie isn't one until that's decided.
- **They agree** if more than half are within the tolerance of their median multiple, so each counts
  once however heavy it is. The starting multiple breaks an even count, and this tolerance is never
  doubled. **If they don't agree, there's no first button,** and you confirm them one by one.
- **The first button** confirms the proposed ones that fit that median, the multiple that's showing and
  the one that the press would teach. Until they all fit that too, it leaves out the furthest from the
  median.

### Confirming the close weights

- **A casting is close** if it has no mark, or only part of one mark, and is proposed for the only wax
  whose prediction it's within 2% of. That's rounded as the page shows it, so 2.0% is close and 2.1%
  isn't. A bare `?` is no mark, and `A?+?` is two.
- **Some waxes are left aside:** any that's confirmed, replaced, proposed for another casting or ruled
  out for this one, that its part mark doesn't fit, or that was recorded after it was listed. So is one
  that the page keeps for a tie between castings with better marks, if there are enough of those to go
  round. Any other wax in a tie still counts.
- **A casting in a tie is never close,** even if just one of its options is within 2%. Equally
  plausible candidates wait for her, so 700 g isn't confirmed as a 70 g wax beside one of 71.5 g.
- **The second button** shows once three pairs have taught the multiple, and while a row says "close".
  A press confirms just those rows as sound, by the multiple that's showing, and is one step to undo.
  A casting that only becomes close afterward waits for the next press. A double click is one press.

### Following a recast

- **Tick a row of the order** once it's ordered, or tick them all. It's then shown and printed apart,
  and left out of the copy and of any tie's "at least". A tick changes no offer and no standing, and
  stays whatever becomes of its wax's matches. If that wax is confirmed as sound, the order and its
  copy say to cancel it, until it's unticked.
- **Record a fresh wax** from the row of any section that needs one, ticked or not. Give just its
  weight, which is read as on that section's line of the wax list, but can't have a note. It has the
  section's mark and name, shows as wax 2, then 3, and starts with no tick. Don't add it to the wax list.
- **The wax before it is replaced.** It stays in view, and can't be matched again, even by hand. Its
  short pour stays matched, as scrap. Undoing that frees just the casting. Two sections in one short
  casting are recast separately, and the casting is scrap as soon as either is.
- **A fresh wax is awaited** while it's in no confirmed match, unless you say that it never came out.
  An awaited wax isn't asked for, or counted or named in an "at least". If nothing is offered for it,
  its sculpture is waiting for a recast, unless it also needs a fresh wax. One that was ticked as a
  short pour, and whose match was then undone, still shows as already ordered.
- **Diagrams, the wax total and progress** count each section once, by its newest wax. The bench's
  total still has every casting, even scrap.
- **A fresh wax is matched by its own weight,** with two exceptions that a match by hand can overrule.
  It isn't offered as joined to a first wax. And a casting that was already listed when it was recorded
  is matched as if that wax weren't there. So freed scrap has a mark that seems misread, and may be
  offered for another section, with a word about its mark.
- **A section's newest fresh wax can be taken back,** unless it's in a confirmed match. The wax before
  it then counts again, with any tick or match that it has.
- **Ticks and fresh waxes follow their section's line** in **Edit lists**, as a match does. That and
  **New pour** warn how many would be lost, counting a tick that a replaced wax still has.

### Writing a line

- **Some marks need columns on the wax list.** One that has a digit, or is one or two capitals, can
  do without, as in `D2 Left hand 38` or `LH Left hand 38`. Any other, such as `LFL`, `BASE` or `lh`,
  needs a column of its own, or it's read as part of the name. Write `LFL, Left foreleg, 60` under
  `Hare:`, or `LFL, Hare, Left foreleg, 60` with no heading. Tabs, `;` and `|` make columns too,
  even in a note. Where there are columns, `LH` needs its own as well.
- **A line that's only indented by tabs** is read as it is without them. If it has another tab further
  on, it's a spreadsheet's row with a blank first column.
- **Under a heading, every wax is that sculpture's.** A row may repeat the heading, before or after
  its mark, and blank columns between a section's name and its weight only line things up. Any other
  line that names another sculpture is refused, such as `F1, Fox, Head, 300`. So is
  `A1 Ear, left, 20`, for which write `A1, "Ear, left", 20`.
- **Two columns before the weight** are mark and section under a heading, if the first is one word
  that doesn't repeat the heading or a sculpture's name from above. With no heading above it,
  `Fox, Head, 300` names a sculpture. If the second is blank, a word that's written like a name is
  the section, as in `Head, , 100`.
- **With no heading above them, rows with three columns before the weight all take one order,** and
  any one or two may be blank. Titles that name all three give it for the rows below. Otherwise the
  marks are in the column with the most cells that are plainly marks, such as `A1`, `7`, `LH` or `-`,
  or the earliest on a tie. Of the other two, the sculpture comes first.
- **That guess has a limit.** It's wrong if the names look as much like marks as the marks do. By
  itself, `2041, A1, Head, 100` makes a sculpture A1, and `Hare, LFL, Left foreleg, 60` or
  `LFL, Hare, P2, 60` makes one called LFL. It's wrong too if the section comes before the sculpture.
  Put titles above such rows. A row with four filled columns before its weight takes no order, and
  has its mark first unless it's plainly like `Dancer, D5, Hand, left, 38`.
- **A wax row with commas needs a column that holds just its weight,** so `A1, Hare, Head, about 100`
  is refused. A line with more words before its first comma than it has commas is read as typed.
- **With no heading above it,** a line that names no sculpture, or leaves that column blank, goes
  with the line before it.
- **A wax line with no columns and no unit may have only one number after its mark.** So
  `H4 Left wing 410 thin in 2 places` is refused until you write `410 g`. The one exception is a line
  whose only two such numbers stand side by side at its end. `A1 Panel 2 340` is Panel 2, at 340 g,
  and so `A2 Body 500 3` is Body 500, at 3 g. A number that has a unit is always the weight, so
  `A1 Head 410 with 20 g sprue` weighs 20 g. Only `1G` to `99G` count as plain numbers, or as marks.
- **On the bench,** any one-word mark that the wax list has is accepted, in either case, and so are
  two, as in `LFL+BASE`. If a mark spells a unit, keep the `#` in `#3 LB 600`, as `3 LB` is a weight.
- **A bench line with no columns needs a unit if another number could be its weight.** So
  `#7 361 2 pinholes` and `5 lb 2 pinholes` are refused, and so is `H 3 950`, for which write `H3`.
  A number just before a weight with a unit is a mark, so `#7 361 20 g gate` weighs 20 g.
- **A weight is one amount, or pounds and ounces.** Its unit may have the next column. `2 kg 300 g`
  and `2 1/2 lb` are refused, as is a note that begins with a second weight after a unit.
- **A weight never begins with a comma,** so `,800` is an unmarked casting of 800 g. But a line
  that's just `1,500` is 1,500 g. For mark 1 at 500 g, put in a space: `1, 500` or `1 500`.
  In a CSV row such as `A1,Hare,Panel 2,340`, the last comma makes a column. But
  `Hare,7,Panel 2,340 g` is 7 g with a note, and `3rd Dancer,D1,Panel 2,340` is refused, until you
  write `"Panel 2"`.
- **A line that ends in a colon is a heading,** unless the colon ends a note that follows a mark, a
  name and a weight that has a unit or a column of its own. A row that skips a column or has five
  isn't one either, nor is a bench line whose weight has a unit, a mark or a `#number`.
- **A wax list's heading can't hold a weight with a unit, or a number between two other columns.** So
  `Head, 100 g, to do:` and `Hare, 1984, bronze:` are refused. `Hare 2/8:` and `Hare, 2027:` aren't.
- **Before its weight, a wax line with no columns may only have a colon** just after its mark or just
  before the weight, as in `A1: Left ear: 20`. So `Dancer: D1 Head 212` is refused.
- **A total is passed over** if it's just `Total`, `Subtotal` or `Grand total` and its figures.
- **Column titles are passed over** if two of them, or all, are in the usual English words. They may
  give the unit. To give the wax list's order, they need Sculpture; Mark, Tag, ID or No.; and Section,
  Part, Piece or Name. Under a heading, that's only used for a row that would otherwise be refused.

## How it decides

- **The multiple** starts at 10. Then it's the total bronze over the total wax of the confirmed
  pairs, leaving out short pours, joined castings and any pair over 12% from the median.
- **A casting fits** within 5% of its prediction, or 10% until three pairs have taught the multiple.
  A lighter one is a possible short pour. **Adjust** sets the tolerance and the starting multiple,
  and lists each match's own.
- **Evidence counts in this order.** A gate may add 8%, and the tolerance is on top of each weight.
  1. A whole mark and a weight that fits, then part of a mark and a weight, then a weight alone.
  2. A whole mark and the weight of two sections.
  3. Two marks, of which one is whole, and a likely weight. Then those marks alone.
  4. A whole mark and a likely weight. Then a whole mark alone, or one of three marks or more.
  5. The weight of two sections. Then two marks, neither of them whole, and a likely weight.
  6. A weight that's up to 40% short.
- **A likely weight** is any from 40% short to 8% over, and one is as good as another. What a casting
  lacks beyond that counts a quarter, and so does the share of it that's too much. At the usual
  tolerance, that takes in 60% short to 35% over.
- **Candidates tie** if they have the same kind of evidence, and neither is closer in weight by
  three fifths of the tolerance. One that just misses the tolerance can tie too. Where marks alone
  decide, closeness is counted as for a likely weight, so an edition's like waxes tie and a very
  different one loses. But weight doesn't choose among the single sections of a casting that shows two
  whole marks, or three of any kind.
- A tie's button says if the casting is light or heavy for it.
- When another sculpture has a wax with the same mark, each button that names the wax names its
  sculpture too, as in "A1 Head (Hare 1/8)".
- A mark that no free wax has is taken as misread. So is one whose wax she has ruled out, and so are
  two whole marks whose join she has ruled out. Any offer that goes against a mark says so.
- Two marks, even `A1+?` or `A?+?2`, are tried as a join before either names a single section. That
  join may have any likely weight, or any at all if one mark is whole and part of the other can be
  read. If one is misread, the join has to fit. An offer for fewer sections than a casting has marks
  says so, and here a bare `?` counts.
- A casting is at most two sections. If a joined one is short, both need a fresh wax. One that shows
  three marks or more waits in a tie with every free wax that one of them could be, until she cuts it
  up and lists the pieces. A bare `?` among them could be any. If some are misread, it's offered by
  the rest.
- **If a tie has more waxes than its castings can cover,** the order says how many of them at least
  will be needed, apart from its definite rows. A casting covers one wax, or two if it's offered as a
  join, or as many as it shows marks if that's more. A bare `?` only counts among three or more.
  Ticked and awaited waxes are left out, and so is a casting's offer to cover one of those.
- Castings with no `#number` are numbered in order after the highest that has one, so an edit can
  renumber them. **Edit lists** warns how many, leaving out any whose own mark, weight or `#number`
  she has changed.
- The diagrams are schematic: a figure, a beast or a bird if the sections' English names suggest
  one, and otherwise a vessel cut into rings.

## The rules that it keeps

These gaps apply to all the rules below:

- **The proofs start from the lists as they were read.** Reading a pasted line is only tested, apart
  from one rule about headings. A misread line can still make a sculpture ready too soon, so check the
  preview. It's also only tested which spellings count as one mark, two marks or one sculpture.
- **They stop short of the screen.** It's only tested that each button does what it says, and that the
  rows, figures, warnings, diagrams and order are shown, copied and printed as they were worked out.
- **They don't say that the page always gets an answer.** It's only tested that it doesn't crash, and
  that a large pour is worked out in time.

### Matching

- **Every piece is in exactly one match, or visibly left over.** *Proved:* each wax and each casting
  is in exactly one confirmed match, proposal or tie, or else is left over by itself. That includes
  fresh waxes, replaced ones and scrap. *Only tested:* that no pasted line is dropped unseen, and
  which options of a large tie get a button.
- **Equally plausible candidates wait for her.** *Proved:* candidates are found and ranked as "How it
  decides" says, and one only loses a piece if a winner clearly beats it. So neither the lists' order
  nor weaker evidence settles a tie. Of two twin waxes (see below), neither is proposed without the
  other. A casting is only proposed if each of its twins is waiting in a tie. *Only tested:* when a
  wax that's in a tie is still offered to other castings.
- **What can be matched is offered.** *Proved:* if a casting fits one wax or two, could be a short
  pour of one, or shows one's whole mark, those pieces aren't all left over. Nor are they if it shows
  three marks or more, and one could be the wax's. A casting that fits one wax is proposed if it alone
  has the whole mark, or if neither piece has a rival within twice the tolerance. Each option of a tie
  has a rival. Nothing is offered that she has ruled out, or that a recast forbids. *Only tested:*
  what's offered for a casting that has a misread mark or anything ruled out, or for a wax whose whole
  mark is on another free casting. It's also only tested when a casting with two marks is proposed, and
  that one with three keeps all of its waxes off the order.
- **No offer hides that a casting is light or heavy for it, or leaves a mark unexplained without
  saying so.** Which castings are light or heavy is proved (see below). The words on the rows and
  buttons are only tested.
- **No two choices for one casting read alike when they belong to different sculptures.** This is only
  tested.

**Twins** are two free pieces on one list that nothing tells apart, such as a left and a right hand.
Their weights are within two fifths of the tolerance, so 2% at the usual 5%. No mark or recast tells
one from the other, and she has ruled nothing out for either. Waxes under a gram don't count.

### Confirming and undoing

- **A revised multiple never disturbs a confirmed match.** *Proved:* whatever the multiple, no
  proposal or tie uses a confirmed piece, and her verdict stands. Confirming or ruling out leaves the
  earlier matches as they were.
- **Only good pairs teach the multiple.** *Proved:* it's the total bronze over the total wax of the
  single sections that are confirmed as sound, to the nearest hundredth. A pair is left out if its own
  multiple is over 12% from the median, or isn't from 1 to 30. The starting multiple has a vote in
  that median, and stands if no pair counts. The tolerance is doubled until three do. A casting is
  light or heavy just when it's outside the tolerance, with 8% more for a gate.
- **The first button takes no decision from her.** *Proved:* it settles no tie. Each casting that it
  confirms is one section, with its whole mark and no other, and fits both before and after the press.
  If more than half of the marked pairs have their own multiples in some range, it confirms none that's
  light by the bottom of that range or heavy by its top. Once they're found to agree, it takes every
  such proposal that fits their multiple if all would still fit, and otherwise holds back only ones
  that are further from it than any that it takes. *Only tested:* which pairs count as marked, and that
  they're found to agree when they do.
- **The second button confirms only close castings.** *Proved:* none is close until three pairs have
  taught the multiple. A close casting is proposed as one section, is within 2% of it, and has no mark
  or part of one that fits. Every such casting is close if no second wax is within 2%. None is close
  if it could as well be a left-over wax within 2%. A press adds one sound match for each, keeps her
  earlier matches, and settles no tie. *Only tested:* whether a second wax that's in other castings'
  tie stops a casting from being close.
- **Undoing a match frees only its own pieces.** *Proved:* its casting and its waxes become free,
  apart from a wax that has been replaced. No other piece does, and every other match stays.
- **Editing the lists keeps her matches.** *Proved:* a match survives if each of its pieces is listed
  at least as often as before, with no change but to its note. So do a section's fresh waxes and
  ticks. No match, verdict, fresh wax or tick is made up. If each list only gains lines at its end or
  has one note changed, each match stays on its own lines. So it does if she only gives castings
  their first numbers, and each is then as old as it was. Where she deletes one of several pieces
  that differ only in their notes, no match moves to a piece with another note. *Only tested:* which
  of those look-alikes otherwise gets a match, a tick or a fresh wax, and that what she ruled out is
  kept. It's also only tested which casting has been given a number, if the bench has other edits too.

### Welding and recasting

- **Nobody is told to weld too soon.** *Proved:* each section counts once, by its newest wax, toward
  the sculpture that it names. A sculpture is ready exactly when all of those are confirmed as sound,
  whether one by one or by a button. It needs a fresh wax exactly when one is a confirmed short pour,
  or has no match, no offer and no awaited wax. Otherwise it's waiting for a recast exactly when a wax
  is awaited with nothing offered for it.
- **Every wax read under a heading counts toward that sculpture being ready.** *Proved:* it gets the
  sculpture of the heading that it's read under. *Only tested:* which lines are headings, that a line
  is read under the nearest one, and which lines are refused.
- **Only a section's newest wax is offered.** *Proved:* recording a fresh wax replaces just the one
  before it, and changes no match or tick. A replaced wax is never offered or matched by hand. A fresh
  one isn't offered as joined to a first wax, or for a casting that was on the bench when it was
  recorded. Taking one back leaves every other wax with its section, its tick and its match. *Only
  tested:* that **Edit lists** remembers which castings were there first, through any edit but giving
  first numbers. It forgets one whose mark, weight or earlier number she changes. It's also only tested
  which waxes can be replaced or taken back.
- **A section is never asked for while it's ticked or awaited.** *Proved:* the order asks for just the
  other sections that need a fresh wax, and names no ticked or awaited wax in an "at least". A ticked
  section is to be canceled if it's sound, and is otherwise already ordered. *Only tested:* that a
  tick changes nothing but the order, and that other steps leave the right waxes awaited.
- **The order never says that no fresh wax is needed while a tie has more waxes than its castings can
  cover.** *Proved:* it lists just those ties, each with its waxes and how many at least will be
  needed, leaving out any that are ticked or awaited. That only compares the two counts, and not which
  casting could be which wax. So three castings are taken to cover three waxes, even if two of them
  could only be the same one.

**Checked as it runs:** a saved pour isn't loaded if it has a piece in two matches, one that isn't
listed or a fresh wax with no section, and the page says so.

## The code

It's in site/src. rules/ has the matching and all the claims, paste/ reads the lists, and drawing/
lays out the diagrams. None of those has a var or a view. desk.stet holds the state, and views/
draws it.

In rules/, evidence.stet, twins.stet and plausible.stet are never run. They say what the claims
mean, and repeat the code's figures on purpose. The longer lemmas are in rules/proofs/. A pour's
`waxes` are the wax list's lines and then the fresh waxes, and order.tests has a plain model of those.

The previews and the wax order use extra/data_table. The facing lists don't, since one entry can
have several lines on each side, with leaders drawn between them. Matching by hand uses plain
selects and not the combobox's MultiSelect, since it takes at most two waxes from a short list. The
order's ticks are plain checkboxes and not the table's selection, since they're saved and move the row.
