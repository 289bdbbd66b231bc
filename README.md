# Wax to Bronze Reconciler

A page for a foundry's floor lead. It matches the wax sections that were sent for casting against
the bronzes that came out, names the unmarked ones by their weight, and shows which sculptures are
ready to weld and which need a fresh wax. It has no server, and keeps one pour in the browser.
It's written in Stet, whose pages are experimental.

    stet run --watch    # serves the page, and prints its address
    stet prove          # proves the claims
    stet test           # runs the tests, some of them in Chromium

## Using it

It opens on a sample pour. For your own:

1. Press **New pour** and paste both lists. A preview shows how each line was read, and a line that
   can't be read has to be mended or deleted.
2. Confirm the pairs where mark and weight agree. They teach the page this pour's multiple.
3. Go through the rest: castings named by weight, sections still joined by a gate, possible short
   pours and ties. A casting's **⋯** rules out a proposal or makes a match by hand.
4. Read the diagrams, and copy or print the order for the wax room.

| List | A line has | For example |
|-|-|-|
| Waxes | mark, sculpture, section, weight, note | `D2, Dancer, Left hand, 38 g`, or `D2 Left hand 38` under `Dancer:` |
| Bronzes | #number, mark, weight, note | `#7 D? 361 g a hand`, `H1+H2 5 lb 8 oz`, or just `361` |

Spreadsheet rows work too, with their columns in that order. A `?` is one character that can't be
read. **Edit lists** adds or corrects lines, and keeps each match whose pieces have changed in
nothing but their notes. When a section is recast, add its casting and undo the short pour's match.
A saved pour's lists are only read again when you match them in **Edit lists**.

### Writing a line

- **Some marks need columns on the wax list.** One that has a digit, or is one or two capitals, can
  do without, as in `D2 Left hand 38` or `LH Left hand 38`. Any other, such as `LFL`, `BASE` or `lh`,
  needs a column of its own, or it's read as part of the name. Write `LFL, Left foreleg, 60` under
  `Hare:`, or `LFL, Hare, Left foreleg, 60` with no heading. Tabs, `;` and `|` make columns too.
- **Under a heading,** two columns before the weight are mark and section if the first is one word
  that doesn't repeat the heading. With no heading above it, `Fox, Head, 300` names a sculpture.
  If the second is blank, a word that's written like a name is the section, as in `Head, , 100`.
- **With three columns before the weight,** any one or two may be blank. They're mark, sculpture and
  section, unless the first is written like a name and a later one is plainly a mark, as in
  `Dancer, D5, Left hand`. So write `BASE, R2, Rock`, since `Base, R2, Rock` is mark R2. A sculpture
  that was named above may also come before a blank mark.
- **A line with a mark and a name belongs to the heading above it,** even after a line that named
  another sculpture. Any other line that names no sculpture, or leaves that column blank, goes with
  the line before it.
- **A wax line with no columns and no unit may have only one number after its mark.** So
  `H4 Left wing 410 thin in 2 places` is refused until you write `410 g`. The one exception is a line
  whose only two such numbers stand side by side at its end. `A1 Panel 2 340` is Panel 2, at 340 g,
  and so `A2 Body 500 3` is Body 500, at 3 g.
- **On the bench,** any one-word mark that the wax list has is accepted, in either case, and so are
  two, as in `LFL+BASE`. If a mark spells a unit, keep the `#` in `#3 LB 600`, as `3 LB` is a weight.
- **A weight never begins with a comma,** so `,800` is an unmarked casting of 800 g. But a line
  that's just `1,500` is 1,500 g. For mark 1 at 500 g, put in a space: `1, 500` or `1 500`.

## How it decides

- **The multiple** starts at 10. Then it's the total bronze over the total wax of the confirmed
  pairs, leaving out short pours, joined castings and any pair over 12% from the median.
- **A casting fits** within 5% of its prediction, or 10% until three pairs have taught the multiple.
  A lighter one is a possible short pour. **Adjust** sets the tolerance and the starting multiple.
- **Evidence counts in this order:** a whole mark and a weight that fits; part of a mark and a
  weight; a weight alone; a mark and the weight of two sections; a mark alone; the weight of two
  sections; and a weight that's up to 40% short. A gate may add 8%. The tolerance is on top of those.
- **Candidates tie** if they have the same kind of evidence, and neither is closer in weight by
  three fifths of the tolerance. One that just misses the tolerance can tie too.
- When another sculpture has a wax with the same mark, each button that names the wax names its
  sculpture too, as in "A1 Head (Hare 1/8)".
- A mark that no free wax has is taken as misread. So is one whose wax she has ruled out, and so are
  two whole marks whose join she has ruled out.
- A casting is at most two sections. If a joined one is short, both need a fresh wax.
- Castings with no `#number` are numbered in order, so deleting one renumbers those after it.
- The diagrams are schematic: a figure, a beast or a bird if the sections' English names suggest
  one, and otherwise a vessel cut into rings.

## The rules that it keeps

| Rule | Proved | Only tested |
|-|-|-|
| Every piece is in exactly one match, or visibly left over. | No piece is in two matches, whether confirmed or proposed, or in both a match and a tie. Each piece of both lists is in exactly one entry. | Reading the pasted lines. That an entry has the right pieces for its match or tie, and that the page draws it. |
| Equally plausible candidates wait for her. | In each round, a candidate only loses a piece if a winner clearly beats it, so order never breaks a tie. One that's within the tolerance and clearly beats all its rivals does win. | Finding and scoring the candidates, and so that two hands come out as a tie. |
| A revised multiple never disturbs a confirmed match. | Whatever the multiple, no proposal or tie uses a confirmed piece, and a part keeps her verdict. Confirming or ruling out leaves the earlier matches as they were. | Working out the multiple. Keeping matches when the lists are edited. |
| Undoing a match frees only its own pieces. | Its casting and waxes become free, no others do, and every other match stays. | That each button undoes its own match. |
| Nobody is told to weld too soon. | A sculpture is ready exactly when each of its waxes is in a match that she confirmed as sound. | That a section listed by mark and name under a heading is one of that sculpture's waxes. The drawings, and the order for the wax room. |
| No two choices for one casting read alike when they belong to different sculptures. | Nothing. | The waxes' names, and that the buttons show them. |

## The code

It's in site/src. rules/ has the matching and all the claims, paste/ reads the lists, and drawing/
lays out the diagrams. None of those has a var or a view. desk.stet holds the state, and views/
draws it.

The previews and the wax order use extra/data_table. The facing lists don't, since one entry can
have several lines on each side, with leaders drawn between them. Matching by hand uses plain
selects and not the combobox's MultiSelect, since it takes at most two waxes from a short list.
