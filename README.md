# Wax to Bronze Reconciler

This is a web page for a foundry's floor lead. Sculptures go into the foundry as wax sections, and
come out as a bench of bronze castings, many with no legible mark. She pastes the wax room's list and
the castings' weights. Each bronze weighs a fairly steady multiple of its wax, so the page can propose
which casting is which, even if it's unmarked. As she confirms the matches, it shows which sculptures
are ready to weld, and writes the order for the waxes that have to be made again.

## Match a pour

Run `stet run --watch` in this folder, and open the address that it prints. The page has no server of
its own, and keeps your work in the browser. It opens on a sample pour.

1. Press **New pour**, and paste this into **Wax room's list**. The first line names the sculpture,
   and each of the others has a mark, a section and its weight in grams.

   ```
   Hare:
   A1 Head 100
   A2 Body 500
   A3 Base 900
   A4 Tail 70
   A5 Ear 20
   ```

2. Paste this into **Weights after cutoff**. Each line has a casting's number, any mark that can be
   read on it, and its weight. No. 4 has lost its mark.

   ```
   #1 A1 1000
   #2 A2 5000
   #3 A3 9000
   #4 705
   ```

3. Check that the preview says "Hare: 5 sections", and press **Match these lists**. Each casting now
   faces the wax that it's proposed for.
4. Press **Confirm the 3 where mark and weight agree**, which is called the first button below. Those
   three pairs teach the page that this pour's multiple is 10.00.
5. No. 4 is proposed as the tail, at +0.7%, and its row says "close". Press **Confirm the 1 within 2%
   by weight**, which is called the second button.

The page now says "4 of 5 waxes confirmed". The ear never came out, so the hare's diagram says "Needs
a fresh wax". Press **Copy the order**, and you have this for the wax room:

```
Fresh waxes needed:
A5 Ear, Hare (no casting)
```

A real pour also has rows that you decide one by one: sections still joined by a gate, possible short
pours, and ties, such as a left and a right hand. A casting's **⋯** rules out a proposal or makes a
match by hand. When the order has gone, tick what you've ordered, record each fresh wax, and add its
casting through **Edit lists**.

## What's proved, and what's only tested

The page is written in Stet, whose compiler proves claims about the code. These are proved for every
pour:

- Every piece is in exactly one match or tie, or is visibly left over.
- Equally plausible candidates wait for her decision, and neither button settles a tie.
- A revised multiple never disturbs a confirmed match, and undoing one frees only its own pieces.
- A sculpture is ready to weld exactly when every section is confirmed as sound.
- The order never asks for a section that she has ticked as ordered, or whose recast is awaited.

The proofs start from the lists as they were read, and stop short of the screen. These are only tested:

- **How a pasted line is read,** apart from one rule about headings, and which spellings count as one
  mark, two marks or one sculpture. A misread line can make a sculpture ready too soon, so read the
  preview's list of sculptures, and see [Limits](#limits).
- **What the page shows.** That's whether each button does what it says, and whether the rows, figures,
  warnings, diagrams and order are shown, copied and printed as they were worked out.
- **That it always gets an answer,** with no crash, and in good time for a large pour.

The full rules follow. Each is only tested unless it says *Proved*.

## Writing the lists

| List | A line has | For example |
|-|-|-|
| Waxes | mark, sculpture, section, weight, note | `D2, Dancer, Left hand, 38 g`, or `D2 Left hand 38` under `Dancer:` |
| Bronzes | #number, mark, weight, note | `#7 D? 361 g a hand`, `H1+H2 5 lb 8 oz`, or just `361` |

The preview shows how each line was read, and names each sculpture with its count of sections. No line
is dropped unseen, and one that can't be read has to be mended or deleted.

### On both lists

- **Spreadsheet rows work.** Commas make columns, and tabs, `;` and `|` do so even in a note. A line
  that's only indented by tabs is read as it is without them. If it has another tab further on, it's a
  row with a blank first column.
- **A `?` in a mark is one letter or digit that can't be read.** Case, spaces, dots and dashes don't
  tell marks apart, so `a-1` is `A1`, except that a dot or a dash between two digits counts. `B1.1` is
  `B1-1`, but not `B11`.
- **A weight is one amount, or pounds and ounces.** It needs no unit, and its unit may have the next
  column. `2 kg 300 g` and `2 1/2 lb` are refused, as is a note that begins with a second weight after
  a unit.
- **A weight never begins with a comma,** so `,800` is an unmarked casting of 800 g. But a line that's
  just `1,500` is 1,500 g. For mark 1 at 500 g, put in a space: `1, 500` or `1 500`.
- **A line that ends in a colon is a heading,** unless the colon ends a note that follows a mark, a
  name and a weight that has a unit or a column of its own. A row that skips a column or has five
  isn't one either, nor is a bench line whose weight has a unit, a mark or a `#number`.
- **Column titles are passed over** if two of them, or all, are in the usual English words. They may
  give the unit.
- **A total is passed over** if it's just `Total`, `Subtotal` or `Grand total` and its figures.

### A wax's mark and names

- **Under a heading, every wax is that sculpture's.** A row may repeat the heading, before or after
  its mark, and blank columns between a section's name and its weight only line things up. Any other
  line that names another sculpture is refused, such as `F1, Fox, Head, 300`. So is
  `A1 Ear, left, 20`, for which write `A1, "Ear, left", 20`. *Proved:* a wax gets the sculpture of the
  heading that it's read under. Which lines are headings, that it's read under the nearest one and
  which lines are refused are only tested.
- **With no heading above it,** a line that names no sculpture, or leaves that column blank, goes with
  the line before it.
- **Some marks need columns.** One that has a digit, or is one or two capitals, can do without, as in
  `D2 Left hand 38` or `LH Left hand 38`. Any other, such as `LFL`, `BASE` or `lh`, needs a column of
  its own, or it's read as part of the name. Write `LFL, Left foreleg, 60` under `Hare:`, or
  `LFL, Hare, Left foreleg, 60` with no heading. Where there are columns, `LH` needs its own as well.
- **Two columns before the weight** are mark and section under a heading, if the first is one word
  that doesn't repeat the heading or a sculpture's name from above. With no heading above it,
  `Fox, Head, 300` names a sculpture. If the second is blank, a word that's written like a name is
  the section, as in `Head, , 100`.
- **Titles give the order of three columns before the weight,** for the rows below them, if they have
  Sculpture; Mark, Tag, ID or No.; and Section, Part, Piece or Name. Under a heading, that's only used
  for a row that would otherwise be refused.
- **With neither titles nor a heading above them,** such rows all take one order, which is guessed.
  The marks are in the column with the most cells that are plainly marks, such as `A1`, `7`, `LH` or
  `-`, or the earliest on a tie. Of the other two, the sculpture comes first. In any order, one or two
  of the three may be blank.
- **A row with four filled columns before its weight** takes no order. It has its mark first, unless
  it's plainly like `Dancer, D5, Hand, left, 38`.
- **A heading can't hold a weight with a unit, or a number between two other columns.** So
  `Head, 100 g, to do:` and `Hare, 1984, bronze:` are refused. `Hare 2/8:` and `Hare, 2027:` aren't.
- **Before its weight, a line with no columns may only have a colon** just after its mark or just
  before the weight, as in `A1: Left ear: 20`. So `Dancer: D1 Head 212` is refused.

### A wax's weight

- **A row with commas needs a column that holds just its weight,** so `A1, Hare, Head, about 100` is
  refused. A line with more words before its first comma than it has commas is read as typed.
- **In a CSV row** such as `A1,Hare,Panel 2,340`, the last comma makes a column. But
  `Hare,7,Panel 2,340 g` is 7 g with a note, and `3rd Dancer,D1,Panel 2,340` is refused, until you
  write `"Panel 2"`.
- **A line with no columns and no unit may have only one number after its mark.** So
  `H4 Left wing 410 thin in 2 places` is refused until you write `410 g`. The one exception is a line
  whose only two such numbers stand side by side at its end. `A1 Panel 2 340` is Panel 2, at 340 g,
  and so `A2 Body 500 3` is Body 500, at 3 g.
- **A number that has a unit is always the weight,** so `A1 Head 410 with 20 g sprue` weighs 20 g. Only
  `1G` to `99G` count as plain numbers, or as marks.

### The bench

- **Any one-word mark that the wax list has is accepted,** in either case, and so are two, as in
  `LFL+BASE`. If a mark spells a unit, keep the `#` in `#3 LB 600`, as `3 LB` is a weight.
- **A line with no columns needs a unit if another number could be its weight.** So
  `#7 361 2 pinholes` and `5 lb 2 pinholes` are refused, and so is `H 3 950`, for which write `H3`.
  A number just before a weight with a unit is a mark, so `#7 361 20 g gate` weighs 20 g.
- **Castings with no `#number`** are numbered in order after the highest that has one.

## How it matches

### The multiple

- **The multiple** starts at 10. Then it's the total bronze over the total wax of the single sections
  that are confirmed as sound, to the nearest hundredth. A pair is left out if its own multiple is over
  12% from the median, or isn't from 1 to 30. The starting multiple has a vote in that median, and
  stands if no pair counts. *Proved.*
- **A casting fits** if it's within the tolerance of its prediction, with 8% more for a gate. Otherwise
  it's heavy, or it's light and so a possible short pour. The tolerance is doubled until three pairs
  have taught the multiple. *Proved.*
- **Adjust** sets the starting multiple and the tolerance, which is usually 5%, and lists each match's
  own multiple.

### The evidence

*Proved:* candidates are found and ranked as this section says.

- **Evidence counts in this order.** The tolerance is on top of each weight.
  1. A whole mark and a weight that fits, then part of a mark and a weight, then a weight alone.
  2. A whole mark and the weight of two sections and a gate.
  3. Two marks, of which one is whole, and a likely weight. Then those marks alone.
  4. A whole mark and a likely weight. Then a whole mark alone, or one of three marks or more.
  5. The weight of two sections and a gate. Then two marks, neither of them whole, and a likely weight.
  6. A weight that's up to 40% short.
- **A likely weight** is any from 40% short to 8% over, and one is as good as another. What a casting
  lacks beyond that counts a quarter, and so does the share of it that's too much. At the usual
  tolerance, that takes in 60% short to 35% over.
- **Candidates tie** if they have the same kind of evidence, and neither is closer in weight by three
  fifths of the tolerance. One that just misses the tolerance can tie too. Where marks alone decide,
  closeness is counted as for a likely weight, so an edition's like waxes tie and a very different one
  loses. But weight doesn't choose among the single sections of a casting that shows two whole marks,
  or three of any kind.
- **A mark is taken as misread** if no free wax has it. So is one whose wax she has ruled out, and so
  are two whole marks whose join she has ruled out.
- **Two marks,** even `A1+?` or `A?+?2`, are tried as a join before either names a single section. That
  join may have any likely weight, or any at all if one mark is whole and part of the other can be
  read. If one is misread, the join has to fit.
- **Three marks or more** are too many, since a match is at most two sections. Such a casting waits in
  a tie with every free wax that one of its marks could be, until she cuts it up and lists the pieces.
  A bare `?` among them could be any. If some are misread, it's offered by the rest.

### What's offered

- **Each wax and each casting is in exactly one** confirmed match, proposal or tie, or else is left
  over by itself. That includes fresh waxes, replaced ones and scrap. *Proved.* Which options of a
  large tie get a button is only tested.
- **A candidate only loses a piece if a winner clearly beats it.** So neither the lists' order nor
  weaker evidence settles a tie, and each option of a tie has a rival. *Proved.* It's only tested when
  a wax that's in a tie is still offered to other castings.
- **The page never picks between twins.** Those are two free pieces on one list that nothing tells
  apart, such as a left and a right hand. Their weights are within two fifths of the tolerance, so 2%
  at the usual 5%. No mark or recast tells one from the other, and she has ruled nothing out for
  either. Waxes under a gram don't count. *Proved:* neither of two twin waxes is proposed without the
  other, and a casting is only proposed if each of its twins is waiting in a tie.
- **What can be matched is offered,** unless she has ruled it out or a recast forbids it, and then it
  never is. *Proved:* if a casting fits one wax or two, could be a short pour of one, or shows one's
  whole mark, those pieces aren't all left over. Nor are they if it shows three marks or more, and one
  could be the wax's. A casting that fits one wax is proposed if it alone has the whole mark, or if
  neither piece has a rival within twice the tolerance. It's only tested what's offered for a casting
  that has a misread mark or anything ruled out, or for a wax whose whole mark is on another free
  casting. It's also only tested when a casting with two marks is proposed, and that one with three
  keeps all of its waxes off the order.
- **An offer says what's odd about it.** A row or a tie's button says if the casting is light or heavy
  for that wax. An offer also says if it goes against a mark, or is for fewer sections than the casting
  has marks, and here a bare `?` counts.
- **No two choices for one casting read alike if they're of different sculptures.** When another
  sculpture has a wax with the same mark, each button that names the wax names its sculpture too, as in
  "A1 Head (Hare 1/8)".

## Confirming and undoing

- **Her matches stand.** Whatever the multiple, no proposal or tie uses a confirmed piece, and her
  verdict stays. Confirming or ruling out leaves the earlier matches as they were. *Proved.*
- **Undoing a match** frees its casting and its waxes, apart from a wax that has been replaced. It
  frees no other piece, and every other match stays. *Proved.*

### The first button

- **The marked pairs** are the single sections with a whole mark and no other that are proposed, even
  as light or heavy, or confirmed as sound. A casting in a tie isn't one until that's decided.
- **They agree** if more than half are within the tolerance of their median multiple, so each counts
  once however heavy it is. The starting multiple breaks an even count, and this tolerance is never
  doubled. If they don't agree, there's no first button, and you confirm them one by one.
- **The button confirms the proposed ones that fit three multiples:** that median, the one that's
  showing and the one that the press would teach. Until they all fit the last, it leaves out the
  furthest from the median. *Proved:* it settles no tie, and each that it confirms is one section with
  just its whole mark, and fits before and after the press. Once they're found to agree, it takes them
  all if all would still fit, and otherwise holds back only ones that are further out than any that it
  takes. Which pairs count as marked, and that they're found to agree when they do, are only tested.
- **It never goes against most of them.** If more than half of the marked pairs have their own
  multiples in some range, it confirms none that's light by the bottom of that range or heavy by its
  top. *Proved.*

### The second button

- **A casting is close** if it has no mark, or only part of one mark that fits, and is proposed for the
  only wax whose prediction it's within 2% of. That's rounded as the page shows it, so 2.0% is close
  and 2.1% isn't. A bare `?` is no mark, and `A?+?` is two. None is close until three pairs have taught
  the multiple. *Proved,* except that it's only tested whether a second wax in other castings' tie
  stops it from being close.
- **Some waxes are left aside:** any that's confirmed, replaced, proposed for another casting or ruled
  out for this one, that its part mark doesn't fit, or that was recorded after it was listed. So is one
  that the page keeps for a tie between castings with better marks, if there are enough of those to go
  round. Any other wax in a tie still counts.
- **A casting in a tie is never close,** even if just one of its options is within 2%. So 700 g isn't
  confirmed as a 70 g wax beside one of 71.5 g. *Proved.*
- **The button shows while a row says "close",** and goes by the multiple that's showing. *Proved:* a
  press adds one sound match for each close casting, keeps her earlier matches, and settles no tie.
- **A press is one step to undo,** and a double click is one press. A casting that only becomes close
  afterward waits for the next.

## Editing the lists

**Edit lists** adds or corrects lines. A saved pour's lists are only read again when you match them
there.

- **A match survives** if each of its pieces is listed at least as often as before, with no change but
  to its note. So do a section's fresh waxes and ticks, which follow its line. No match, verdict, fresh
  wax or tick is made up. *Proved.* That what she ruled out is kept is only tested.
- **Look-alikes** are pieces that differ only in their notes. If an edit leaves fewer of them, a match
  on one needs its own note to be there still. If she deletes one of two that are the same even in
  their notes, it's taken to be the later. *Proved:* after such a deletion, no match moves to a piece
  with another note. And if each list only gains lines at its end or has one note changed, each match
  stays on its own lines. Which look-alike otherwise gets a match, a tick or a fresh wax is only tested.
- **Giving a casting its first `#number`** leaves it the same casting if its mark and weight stay. It
  keeps its match and its age, which is whether it was listed before each fresh wax. A new number is
  taken for a first one if an unnumbered line of that mark and weight has gone or has a new note, or if
  the page was showing that number for one. Among such look-alikes, their notes and then their order
  say which is which. *Proved* if first numbers are the only edit. Through any other, it's only tested
  which casting has been given a number, and that castings keep their ages.
- **It warns of what would be lost,** and so does **New pour**. They count the matches, the fresh waxes
  and the ticks, including a tick that a replaced wax still has.
- **It warns how many castings the page would renumber,** leaving out any whose own mark, weight or
  `#number` she has changed.

## Welding and recasting

### The diagrams

- **Each section counts once, by its newest wax,** toward the sculpture that it names. *Proved.* The
  wax total and the progress count in the same way. The bench's total has every casting, even scrap.
- **A sculpture is ready to weld** exactly when all of its sections are confirmed as sound, whether one
  by one or by a button. *Proved.*
- **It needs a fresh wax** exactly when a section is a confirmed short pour, or has no match, no offer
  and no awaited wax. If a joined casting is short, both of its sections do. Otherwise it's **waiting
  for a recast** exactly when a wax is awaited with nothing offered for it. *Proved.*
- **The diagrams are schematic:** a figure, a beast or a bird if the sections' English names suggest
  one, and otherwise a vessel cut into rings.

### The order

- **It asks for just the sections that need a fresh wax,** apart from any that are ticked or awaited.
  *Proved.*
- **If a tie has more waxes than its castings can cover,** the order names them, apart from its definite
  rows, and says how many at least will be needed. It then never says that no fresh wax is needed. A
  casting covers one wax, or two if it's offered as a join, or as many as it shows marks if that's
  more. A bare `?` only counts among three or more. Ticked and awaited waxes are neither counted nor
  named, and nor is a casting's offer to cover one of those. *Proved,* and it lists no other tie.
- **Tick a row** once it's ordered, or tick them all. It's then shown and printed apart, and left out
  of the copy. A tick changes nothing but the order, and stays whatever becomes of its wax's matches.
- **A ticked section is to be canceled if it's confirmed as sound,** and is otherwise already ordered.
  *Proved.* The order and its copy say to cancel it until it's unticked. A fresh wax that was ticked as
  a short pour, and whose match was then undone, still shows as already ordered.

### Fresh waxes

- **Record a fresh wax** from the row of any section that needs one, ticked or not. Give just its
  weight, which is read as on that section's line of the wax list, but can't have a note. It has the
  section's mark and name, shows as wax 2, then 3, and starts with no tick. Don't add it to the wax list.
- **The wax before it is replaced.** It stays in view, and its short pour stays matched, as scrap. Two
  sections in one short casting are recast separately, and the casting is scrap as soon as either is.
  *Proved:* recording replaces just that wax, and changes no match or tick. A replaced wax is never
  offered again, or matched by hand. Which waxes can be replaced is only tested.
- **A fresh wax is awaited** while it's in no confirmed match, unless you say that it never came out.
- **A fresh wax is matched by its own weight,** with two exceptions that a match by hand can overrule.
  *Proved:* it isn't offered as joined to a first wax, or for a casting that was already listed when it
  was recorded. Such a casting is matched as if that wax weren't there. So freed scrap has a mark that
  seems misread, and may be offered for another section.
- **A section's newest fresh wax can be taken back,** unless it's in a confirmed match. The wax before
  it then counts again. *Proved:* every other wax keeps its section, its tick and its match. Which
  waxes can be taken back is only tested.

## Limits

### A wax line can be misread

These can call a sculpture ready too soon, or order a wax that doesn't exist.

- **A few lines have two readings.** Under `Hare:`, these are all the hare's: `Fox, Head, 300` (mark
  Fox, unless Fox was named above), `F1, Fox, , 300` (section Fox) and `Dancer: D1 Head, 212`, which
  has columns. With no heading, `A1 Ear, left, 20` makes a sculpture called Ear. `A1 Head 100:` and
  `A1, Head, 100:` are headings.
- **The guess at the columns' order is wrong** if the names look as much like marks as the marks do, or
  if the section comes before the sculpture. By itself, `2041, A1, Head, 100` makes a sculpture A1, and
  `Hare, LFL, Left foreleg, 60` or `LFL, Hare, P2, 60` makes one called LFL. Put titles above such rows.
- **A column of row numbers** makes `1, A1, Hare, Head, 100` a sculpture called A1, even under titles.
- **A line break in a spreadsheet's note** can make an extra piece of the note's rest, on either list.

### A bench line can be misread

- **A line with no weight may get one,** so `7 LH not weighed` is a casting of 7 g.
- **A space doesn't group thousands,** so `#4 A3 9 000 g` is 9 g.
- **A CSV row of numbers runs together,** so `1,101,990` is one weight, and `102,1005` is 102.1 g.
- **Pounds and ounces can't have a column each.** Under the titles `Mark, lb, oz`, `A1, 2, 3` is 2 oz.
- **A dash doesn't stand for no mark after a plain number,** so `3 - 9000` has the mark 3.
- **The warning about units** only comes when a whole list is far off, and not for one line.

### An offer or the order can be wrong

- **A slightly heavy casting's wax gets ordered,** unless it shows the whole mark. `?1 2120` and a B1 of
  200 g are both left over, with no "This may change".
- **The closest pair can strand two pieces.** With waxes of 200 g and 192 g, and castings of 2,000 g
  and 2,080 g, only the first of each are paired, and the other wax is ordered.
- **A casting near a tie may be proposed.** If castings of 952 g and 935 g tie for a 100 g wax, one
  of 920 g may be proposed as another wax's short pour, though any of the three could be that.
- **A bare `?` can take another casting's wax.** A short `B1+?` is offered with any free wax that gives
  it a likely weight, even one that a casting with no whole mark is a short pour of.
- **`?+?` is tried as one section first,** though it says that it's two. The row then has a remark.
- **A wax that's itself marked `B1+B2`** is said not to agree with a casting that's marked `B1+B2`.
- **The order can change when a tie is decided.** With two castings tied for one wax, it lists waxes
  that the loser may prove to be.
- **A tie may need more waxes than the order says, even if it says none.** Only counts are compared,
  so three castings are taken to cover three waxes, even if two could only be the same one.
- **Such a tie can make a doubtful casting close,** since "enough to go round" only counts too.
- **The order doesn't tell unmarked waxes of one name apart.** It gives neither their weights nor notes.

### An edit can change more than you meant

- **An edited casting counts as new.** If its mark, its weight or a `#number` that it already had is
  changed, or it's deleted and listed again, it can be offered for any fresh wax, even if it's scrap.
- **A recast that's typed over its scrap's line stays scrap,** if it has the same mark and weight, and
  doesn't change a `#number` that the line had. Add a line for it instead.
- **The page's own numbers aren't permanent.** Adding `#27` to 26 unnumbered castings makes them 28
  to 53.
- **Respelling a heading undoes its matches.**

### Drawing, printing and saving

- **A diagram draws a second left limb as the right one,** as with `Left wing` and `Left wing tip`. Its
  numbered list and the order are right.
- **Print has only the rows of the chosen tab,** and doesn't say which that is.
- **There's one copy, in the browser.** **New pour** can only be undone until a reload, and a browser
  that's killed may lose a minute's work. A phone may drop unmatched lists without asking.
- **A damaged pour isn't loaded,** and the page says so. It's checked on every load for a piece that's
  in two matches or isn't listed, and for a fresh wax with no section.

## The code

Stet's pages are experimental. `stet prove` proves the claims, and `stet test` runs the tests, some of
them in Chromium. The code is in site/src.

- **paste/ reads the lists.** sheet.stet tells the rows from the headings, titles and totals, and
  wax_list.stet and bench_list.stet read those rows.
- **rules/ has the matching,** and all the claims but those about headings. rounds.stet has the table of
  evidence, and routine.stet and close.stet have the two buttons. After an edit, lookalikes.stet and
  numbering.stet say which piece is which, and relist.stet carries her decisions over.
- **drawing/ lays out the diagrams.** Like the two above, it has no var or view.
- **desk.stet holds the state,** and views/ draws it. views/whole_pours.tests runs the example above.

In rules/, evidence.stet, twins.stet and plausible.stet are never run. They say what the claims
mean, and repeat the code's figures on purpose. The longer lemmas are in rules/proofs/. A pour's
`waxes` are the wax list's lines and then the fresh waxes, and order.tests has a plain model of those.

The previews and the wax order use extra/data_table. The facing lists don't, since one entry can
have several lines on each side, with leaders drawn between them. Matching by hand uses plain
selects and not the combobox's MultiSelect, since it takes at most two waxes from a short list. The
order's ticks are plain checkboxes and not the table's selection, since they're saved and move the row.
