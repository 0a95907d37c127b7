# Stowage List Reader

This is a web page for a planner at a Singapore terminal. Drop in an arriving ship's stowage list, and it draws the bays, explains any slot's code, and says which boxes are unsupported, double-booked or buried under cargo for later ports. It has no server, and the list never leaves the browser.

## Start it, and read a list

You need Stet, and Node 22.15 or later. Run this in the project's folder, and open http://127.0.0.1:8080.

    stet run --watch

The page opens on a made-up ship. Choose “Paste a list”, paste these lines, and choose “Read this list”.

    Ship: Merlion Star
    Ports: Singapore, Port Klang, Colombo
    Container, Length, Slot, Destination
    KTAU9355541, 20, 130202, Singapore
    PDRU3689735, 20, 150202, Singapore
    KTAU5126315, 40, 140204, Colombo

The page shows 3 containers. The figures under the ship are **2 coming off, 2 buried, 1 extra move, 0 unsupported and 0 double-booked,** and the Coming off table's totals are “2 containers, 2 buried, 1 extra move”. That's because the forty-footer for Colombo lies across both of Singapore's boxes, and is lifted and reloaded just once.

To read a file of your own, drop it anywhere on the page, or choose “Open a list”. Check any notices above the figures, which say what was left out or assumed.

## How far to trust it

**The answers are proved** for the boxes that were read: which have problems, what has to be lifted, and what the figures count. It's also proved that each line is read or reported, unless it's taken for an empty line, a comment, a heading or part of a quoted cell.

**Splitting a list into cells, reading its headings and drawing the answers are only tested.** So a list can be misread, and the answers are then for what was read. [Limits](#limits) gives the known ways, and [What's proved and what's tested](#whats-proved-and-whats-tested) has the details.

No list from a real ship has been tried, and BAPLIE files aren't read. Stet's pages are experimental, and this one has only been tried in Chromium.

## Using the page

- **Choose a bay** in the side view of the ship, to see its cross sections.
- **Select a slot** by a click or the arrow keys, or type any six-digit code or container number. You get what the digits mean, what's wrong there, and the boxes to lift and covers to open first, in order. “Play the lifts” stops when the box, the port or the list changes.
- **Choose a later port** to look ahead, as if nothing new were loaded and each reloaded box went back in its slot.
- **Search or download the tables,** which list what comes off, the extra moves and the problems.
- **Edit the list** to correct it. Tab and Shift+Tab move the focus out of the text, and never change it. The editor asks before it throws your changes away, and the list is kept until you replace it.

## What the answers mean

A slot is a bay, a row and a tier, of two digits each. Even rows are to port, odd ones to starboard, and 00 is on the centerline. Tiers from 70 up are on deck. A box in an even bay occupies both neighboring odd bays.

### Problems

- Two boxes that occupy the same odd bay, row and tier are both **double-booked**.
- A box is **unsupported** unless each of its ends is on its own bay's floor or deck, or on the end of a box in the tier below. So a forty-footer can stand on two twenty-footers, or on a step and a twenty-footer, but a twenty-footer can't stand on a forty-footer.
- A box is in the **wrong bay** if its length doesn't suit that bay. It's still placed by its slot.
- A box is **listed twice** if an earlier box has its number. Only the letters A to Z match in either case, so `a1` is `A1`, but `ä1` isn't `Ä1`.
- A box has an **unknown port** if its port is missing or isn't in the port order, and it's taken to stay aboard. An alert counts those boxes, whichever port is chosen. It names up to five such ports as they're first spelled, with the most boxes first and ties in the list's order.

### Lifts and extra moves

- To reach a container, every box above it in its row is lifted, on deck too, and so is every box above those. A forty-footer in the way brings in the stack over its other half.
- Lifting a hold box opens every [hatch cover](#the-ships-shape) that it's under. Every box still aboard on those is lifted first, with the boxes above those. Lifting a deck box opens none, and a cover is never a lift or an extra move. If a list has covers, a sixth figure counts those to open at the chosen port, and the cross sections mark them.
- A lifted box **needs reloading** if it's for a later port, and never if it leaves at the same one. A container with such a box among its lifts is **buried**.
- Each box that needs reloading is **one extra move**, however many it blocks.

### The totals

The Coming off table has a line of totals, which the other tables and the downloads don't. Search it for a shipping line's prefix, say, to total that line's boxes.

- The totals are for exactly the containers that Download would save: those that match the search, from every page. Sorting, turning the page and hiding a column don't change them, and with no search they agree with the first three figures.
- They count the extra moves that it takes to reach those containers, which can be fewer than the sum of the column “Need reloading”. A box that blocks two shipping lines' containers is in the total of each, so separate searches can add up to more than the port's figure.
- A search never changes the figures under the ship, or the numbers in a container's own row.

## How a list is read

A list needs only a port order and its containers. A line that starts with `# ` is a comment. A line that can't be read is left out, and *reported* in an alert above the figures. Line numbers are those in the editor, and a box is on the line where its first cell starts.

A file whose port order isn't UTF-8 is refused, since two ports could become one. Save it as “CSV UTF-8”. The open list, and any text in the editor, stay as they were.

### Containers

A container's line has these four cells, in this order. A line of column names may put them in any other order, and other columns are ignored. Where a list has two names from one row of this table, the earlier one in the row counts.

| Column | Its names |
|-|-|
| Container | Container, Container number, Container no, Number, Box, ID |
| Length | Length, Size, Feet, Ft |
| Slot | Slot, Position, Stowage, Cell |
| Destination | POD, Discharge port, Port of discharge, Destination, Port |

- A five-digit slot gets back the leading zero that a spreadsheet drops, with a notice.
- A line with the same number, length, slot and port as a box already read is a **repeat**, and adds nothing to any count, drawing or table. Here any letter of the number may differ in case. A notice says how many repeats there are, and where the first is. If the length, the slot or the port differs, both boxes are kept.
- An eleventh box with the very same slot is reported and left out, and so is any after it.

### Separators and quotes

- Cells may be separated by commas, semicolons or tabs, or by spaces if there are just the four.
- Under column names, a line is read by their comma, semicolon or tab if that gives a box. Otherwise it's read by its own, so a typed line with commas still works under a pasted table. But a line that has a cell for each name never gets a box from its ignored cells: if it has a mistake, it's reported.
- A cell that starts with a quote runs on over line breaks, which are read as spaces, if its closing quote ends a cell. Otherwise it ends with its own line. If a line that it takes in would by itself be another box, that line is reported, and is no box.
- Two quoted cells with line breaks settle their row's separator, even if that gives no box.

### Headings

- The first port order counts, and so does the first deck tier that can be read. A second port order is reported, and so is a later deck tier that differs. Of two ship's names the last counts, with no notice.
- A line with both a length and five or six digits in its cells is a container's, even if it starts with `Vessel` or `Ports`. So is a line with just one of them, unless it names the columns or its label has a colon. To put such a number in a ship's name, write `Ship: Kota, 02501`.

### The port order

- Commas, semicolons, tabs and arrows separate ports. Spaces do only where nothing else does, and then only if every word is five capitals, like a UN/LOCODE. A spreadsheet's empty cells separate nothing. So `SGSIN, NHAVA SHEVA` is two ports, and `SGSIN LKCMB NLRTM,,,` is three.
- Where the port order has two or more cells that aren't empty, apart from its label, a quoted one is one port, as in `Singapore, "Portland, OR"`. A whole port order inside one pair of quotes is split as if it had none.
- Two names are the same port if they differ only in case or in the spaces around them. SGSIN, SG SIN and SIN are Singapore too, but no other code is matched to a name.
- The ship is at Singapore, and a port that's listed twice counts at its first call from there. Ports listed before Singapore come round again at the end, and a notice names them, once each, unless they're also listed after it.
- If the port order leaves Singapore out but a box that was read is for it, Singapore is put first. With no such box, the ship is at its first port. A notice says which.
- A port's code in the drawings is its first three letters. A name of five capitals is taken for a UN/LOCODE, and gives its last three, so `BUSAN` is drawn as SAN.

### The ship's shape

The hold's floor is at tier 02, the deck starts at tier 82, and there are no hatch covers, unless lines like these say otherwise. They may be anywhere, and there may be any number of floors and covers.

    Deck tier: 80
    Floor: bays 02 06, rows 05 07, tier 06
    Cover: bays 02 06 10, rows 04 02 01 03

The parts of a floor or a cover come in that order. Case, a plural's s and leading zeros don't matter, and the numbers may have a cell each, as in `Cover: bays 02, 06, rows 01, 03`. An even bay means both its odd neighbors, and `rows all` means every row. A line with a part missing or left over, or an impossible bay, row or tier, is reported, and none of it counts.

- A **floor** below tier 70 is the hold's in those bays and rows, and one from 70 up is where the deck starts there. Of two lines for one place's hold, or its deck, the higher counts.
- A box with either half below its floor or deck is reported and left out. A slot's tier is counted from the higher of its halves' floors.
- There's one **cover** for each bay named, over just those rows. The same cover twice is one. A line that would make two different covers overlap is reported, so the earlier line counts.
- A hold box is under a cover, and a deck box at any height is on it, if either half is in its bays and rows.
- The drawings grow to take in the bays, rows and tiers that floors and covers name, though `rows all` makes them no broader.

## Limits

### The answers can mislead

- **Without a floor, a box on a step in the hull shows as unsupported.** The page cautions about that only until one hold floor is given, anywhere on the ship.
- **Without a cover, the extra moves are too few** if it carries boxes in other rows. The page cautions about that until every hold box in the list is under one, even by just half of a forty-footer. So a list with only deck boxes gets no such caution.
- **A ship that calls at Singapore twice is taken to be at the first call,** with no notice, so on its way back the later ports' order and figures are wrong.
- **A 45-footer is treated as a forty-footer,** and its overhang isn't checked.
- **One number in two spellings is two boxes,** so `MRLU 204691 1` and `MRLU2046911` aren't marked as listed twice.
- **The side view of the ship draws no steps or covers,** and “Play the lifts” shows only the container's own row.
- **Searching Coming off for `buried` finds nothing,** though rows show that word, so its totals are then zero.
- **Downloads write slot 020102 as `'020102`,** which keeps the zero in a spreadsheet, but another program may refuse it, as this page does.

### A list can be misread

- **The wrong column can be read, with no notice.** A column named `Port` is taken for the destination if no better name is known, even if it's the port of loading, and so is the fourth cell if there are no column names or they're in a comment. `Destination` wins over a name that isn't known, such as `Disch Port` or `P.O.D.`, and `Number` over `Container ID`.
- **A box whose line starts with `# ` is dropped with no notice,** even if that's a remark in the first column, while `#C,40,…` and an indented comment are read as boxes.
- **A second box on one line is dropped with no notice,** as when two tables are side by side, or a line is pasted at the editor's end without a line break before it.
- **A remark is only sure to be ignored under column names,** in a line with their separator. With no names, in a typed line, or in a short line that has a mistake, a remark such as `DG; 20 drums; 18500` can knock out its box or be taken for one. Names with only spaces between them have no separator.
- **A stray quote or a ditto mark can't be told from a remark's quote.** It takes in the rest of its line, and every line up to a quote that ends a cell, as in `40",`. There's no notice if it takes in a heading, such as a floor or a cover, a box's line with a mistake in it, or a box's cells on the quote's own line. A real remark's line that looks like a box is reported.
- **Quotes don't run on from a comment,** or from the middle of a line that has only spaces between its cells.
- **With no `Ports:` label, a title can be taken for the port order,** as `Arrival list, Singapore` is. A port order with no label also has to be on one line.
- **Spaces in a port order can be misread.** `NHAVA SHEVA` alone is taken for two ports, `SGSIN NHAVA SHEVA` for three, and `SGSIN LKCMB, NLRTM` for two. Put a comma between every two ports.
- **So can its quotes.** `"Singapore, Colombo", Jeddah` is taken for two ports. `"Portland, OR"` is cut in two if it's the only port, or if a spreadsheet has put the whole order in one pair of quotes. A name with a comma or a semicolon needs its quotes whatever the list's separator, and a quote inside a name is dropped.
- **The encoding is never guessed.** Outside the port order, a letter that isn't UTF-8 becomes “�”, with no notice, so two containers' numbers or two unknown ports can be taken for one. A file in which no port order is found opens in the editor like that, so type such names again there.

### Work can be lost

- **One list is kept,** for all of a browser's tabs. Opening another can be undone for ten seconds, and then any corrections to the old one are gone. Opening the original file again doesn't ask first, and a corrected list can only be copied out of the editor.
- **An open editor overwrites another tab's corrections** when its list is read, with no notice.
- **“Discard” keeps what was typed** if the file that's dropped on the editor is the one that opened it, and still can't be read.

## What's proved and what's tested

The proofs hold for any list, once it has been split into lines and cells and its headings have been read. They don't say that the code never panics or always finishes. They trust Stet's `unicode.name_key` to say when two ports' names, or a repeat's numbers, are the same.

### Proved

**Reading** (`slot.stet`, `listed_box.stet`, `entry.stet`, `line.stet`, `headings.stet`, `manifest.stet`)

- A code is accepted just when it's six digits with a bay from 01 and an even tier from 02. It's read and written as its three pairs, and a five-digit one in a list is read with a leading zero.
- Each line becomes one container, is counted as one repeat or is reported once, unless it's empty, a comment, a heading or taken in by a quote. A line with a length and a slot is never taken for a heading.
- A line that a quote takes in, and that would by itself be a box in the columns last named, is reported. The one exception is a line that gives the very same four cells as the whole row, whose first line is then read, counted as a repeat or reported.
- A container's four cells come from its own line and those that its quotes take in, in the columns last named. If they're valid, the box is left out only if it's below its floor or deck, or its slot already has ten other boxes.
- No box is read twice, and a line is counted as a repeat only if an earlier line gave that same box.

**Shape** (`floors.stet`, `covers.stet`, `headings.stet`, `manifest.stet`)

- The deck tier and each place's floor and deck follow the rules above, and no box that was read has a half below them. A later deck tier is reported just when it doesn't agree.
- No two covers overlap, and each comes from a line of the list.

**Ports** (`route.stet`, `manifest.stet`)

- The order of the calls, the ports that the ship is said to have left, and whether Singapore is put first all follow the rules above.
- Each container comes off at its own destination, or stays aboard past the last port if that's unknown. Every box for Singapore comes off at the first call, and is never an extra move at any port.

**Problems** (`stow.stet`, `support.stet`, `faults.stet`, `plan.stet`)

- A box is marked with each of the five [problems](#problems) just when its rule says so, and any other box that the problem names is one that causes it.
- Nothing that passes as supported has an empty slot directly under either half, unless that half is on its floor or deck.

**Lifts** (`lifts.stet`, `plan.stet`)

One box *blocks* another if it's above it, or on one of the list's covers that the other is under.

- At each port, the boxes coming off are exactly those for that port, and none of them is reloaded there.
- A container's lifts are exactly the boxes still aboard that block it or another of its lifts. None comes twice, and none is blocked by a later one.
- Its covers are exactly those over it or one of its lifts, each once. No box is lifted from under a cover until every box still aboard on that cover has been.
- A port's extra moves are exactly the boxes for later ports that block one that's leaving or another extra move. Each counts once, and is among some container's lifts.
- A container's count of reloads is the number of its lifts that are extra moves, and its other lifts come off at that port. It's buried just when that count isn't zero, so it always is if a box for a later or unknown port is above it.

**Counts** (`plan.stet`, `reports.stet`, `profile.stet`, `unknown_ports.stet`)

- The first five figures count exactly the boxes that they name. The sixth counts, once each, the covers over a box that comes off or is an extra move.
- In the side view, a bay's counts are exactly its boxes that are coming off, buried or have a problem.
- The tables have one row for each box coming off, each extra move and each problem, with that box's own number, slot and counts.
- For any rows of the Coming off table, the totals count those rows, the buried ones, and the extra moves among their lifts, once each. Those moves are never more than the port's, and are zero just when no row is buried. For all the rows, the totals are the first three figures.
- The alert about unknown ports counts all their boxes. Each port that it names is off the route and has the count of its own boxes, and those with the most come first.

### Only tested

- **Getting a list's cells is only tested.** That covers turning a file into text or refusing it, choosing a separator, finding where a quoted cell ends, and leaving its harmless lines unreported.
- **So is reading its headings:** recognizing one, reading the ports, the deck tier, a floor, the covers or the column names from it, and deciding which of the covers' lines count.
- **So are the notices' details:** the reason for an unread line, the count of padded slots, which repeat is the first, and that each unknown port is named once, as first spelled, with ties in order.
- **So are the drawings:** their layout, which of two boxes in a slot is drawn, which bay of the side view a box is counted in, and the ports' short codes.
- **So is showing the proved values** for the chosen port and the open list, with nothing left from the list before. That includes which rows match a search, and that the totals are for the rows that Download saves.
- **So is the rest of the page:** the wording, how many other boxes a double booking names, where a cover comes among the lifts, when the cautions show, the searches, the controls, the editor, the downloads, and keeping the list.

Page tests read back the figures, the lists and the drawings, for ships of up to 13,824 containers. Generated lists are compared with slow models of the port order, the covers, the problems and a crane, and the sample's counts with those from a separate program. Others are saved as a spreadsheet would, with each separator and kind of quoting, and have to give the same boxes whatever their ignored columns hold. Lists are also tried with repeated lines, with stray quotes, and in five older encodings.

### Checked in other ways

**The list never leaves the browser,** unless you download a table. Stet won't let a page give up access to its own site, so package.stet still lists `self`. But the compiler refuses any code here that sends a request, loads an address, draws a link, goes to another page, sets a cookie or posts a message to another window (`never uses network` in `app.stet`, and the `nobody` line in package.stet). That trusts Stet's runtime, and its code field, which has direct access to the page. `test/no_way_out.sh` checks that the built document and styles load only the page's script, and that its content policy names no other site.

**At run time,** an index or a `require` that isn't proved is checked on each call, and panics if it fails. One is that `unicode.name_key` takes “Singapore” for Singapore, which the prover can't work out.

## The code

    stet prove      # proves the claims
    stet test       # runs the tests, and with --scripts the check of the built site
    stet release    # writes the site to site/dist

It's all in site/src. In the reader, a *line* is text as it's written, an *entry* is a line with any more that its quotes take in, and a line's *kind* says what it is.

| Files | What they do |
|-|-|
| `cells.stet`, `quotes.stet`, `entry.stet` | They split a list into entries and cells. `Entry.read` gives the rules for choosing a separator, in order. |
| `columns.stet`, `listed_box.stet`, `label.stet`, `port_order.stet` | They read the column names, a box's four cells, a heading's label and the ports. |
| `line.stet`, `headings.stet` | They give each line its kind, and find the headings that count. |
| `manifest.stet`, `skipped.stet` | They hold what was read, and what was left out. The part `manifest_boxes.stet` adds the boxes, and `manifest_terms.stet` has the terms of the claims. |
| `plan.stet` | It gathers the answers from the rules' files, which are named under [Proved](#proved). |
| `frame.stet`, `hull.stet`, `stack.stet` | They lay out the cross sections, and a row from the side. |
| `desk.stet`, `intake.stet` | They have the page's state, and bring a list in. |
| `app.stet` and the `_view` files | They draw the page. |

A test is filed beside the code of its subject, even if it opens the page, so quotes are in `quotes.tests`, the writing of a port order in `port_order.tests`, and the notices in `notices_view.tests`. The subjects of `spreadsheet.tests`, `shape.tests`, `totals.tests` and `size.tests` span several files. Shared lists and helpers are in `helpers.tests`, and those that use the page are in `steps.tests`.

The page uses Stet's look, data tables, code field, uploads, icons, dialogs, toasts, tabs and combobox. Four parts that might have fitted were left out:

- **zoomable** takes the arrow keys and drags, which here select slots and scroll. A broad ship's sections are stacked and scroll instead.
- **panes** fill their parent and scroll by themselves, while this page scrolls as a whole, with one panel that stays in view.
- **tooltips** would repeat what that panel says.
- **shortcuts** is for a list of commands, and the only keys here are the arrows within a drawing.
