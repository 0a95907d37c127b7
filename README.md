# Stowage List Reader

A web page for a planner at a Singapore terminal. Drop in an arriving ship's stowage list, and it draws the bays, explains any slot's code, and says which boxes are unsupported, double-booked or buried under cargo for later ports. It has no server, and the list never leaves the browser.

It's written in Stet, whose pages are experimental. It has only been tried in Chromium.

    stet run --watch    # serves it at http://127.0.0.1:8080, with Node 22.15 or later
    stet prove          # proves the claims
    stet test           # runs the tests, and with --scripts the check of the built site
    stet release        # writes the site to site/dist

## Using it

The page opens on a made-up ship. Drop your own list anywhere, or open or paste one. It's kept until you replace it.

    Ship: Merlion Star
    Ports: Singapore, Port Klang, Colombo
    Container, Length, Slot, Destination
    KTAU9355541, 20, 130202, Singapore
    PDRU3689735, 20, 150202, Singapore
    KTAU5126315, 40, 140204, Colombo

Only the ports and the containers are needed. Cells may be separated by commas, semicolons or tabs, or by spaces if there are just these four. A line that starts with `# ` is a comment.

A file whose port order isn't UTF-8 is refused, since two ports could become one. Save it as “CSV UTF-8”. The open list, and any text in the editor, stay as they were.

A line of column names may put the cells in any order, and other columns are ignored. Where a list has two names from one row of this table, the earlier one counts.

| Column | Its names |
|-|-|
| Container | Container, Container number, Container no, Number, Box, ID |
| Length | Length, Size, Feet, Ft |
| Slot | Slot, Position, Stowage, Cell |
| Destination | POD, Discharge port, Port of discharge, Destination, Port |

Under column names, a line is read by their comma, semicolon or tab if that gives a box. Otherwise it's read by its own, so a typed line with commas still works under a pasted table. But a line that has a cell for each name never gets a box from its ignored cells: if it has a mistake, it's reported.

A cell that starts with a quote runs on over line breaks, which are read as spaces, if its closing quote ends a cell. Otherwise it ends with its own line. If a line that it takes in would by itself be another box, it's no box, and the alert for unread lines gives it. Line numbers are those in the editor, and a box is on the line where its first cell starts.

- **Choose a bay** in the side view of the ship, to see its cross sections.
- **Select a slot** by a click or the arrow keys, or type any code or container number. You get what the digits mean, what's wrong there, and the boxes to lift and covers to open first, in order. “Play the lifts” stops when the box, the port or the list changes.
- **The tables** list what comes off, the extra moves and the problems. Each can be downloaded.
- **Search the Coming off table,** say for a shipping line's prefix, and the line above the search totals the rows that match.
- **Edit the list** to correct it. Tab and Shift+Tab move the focus out of the text, and never change it. The page asks before it throws your changes away.
- **Choose a later port** to look ahead, as if nothing new were loaded and each reloaded box went back in its slot.

## The rules

- A slot is a bay, a row and a tier, of two digits each. Even rows are to port, odd ones to starboard, and 00 is on the centerline.
- A box in an even bay occupies both neighboring odd bays. Two boxes that occupy the same odd bay, row and tier are both **double-booked**.
- A box is **unsupported** unless each of its ends is on its own bay's floor or deck, or on the end of a box in the tier below. So a forty-footer can stand on two twenty-footers, or on a step and a twenty-footer, but a twenty-footer can't stand on a forty-footer.
- To reach a container, every box **above** it in its row is lifted, on deck too, and so is every box above those. A forty-footer in the way brings in the stack over its other half.
- A lifted box **needs reloading** if it's for a later port, and never if it leaves at the same one. A container with such a box among its lifts is **buried**.
- Each box that needs reloading is **one extra move**, however many it blocks.

### The ship's shape

A list may have any number of these lines, anywhere:

    Floor: bays 02 06, rows 05 07, tier 06
    Cover: bays 02 06 10, rows 04 02 01 03

The parts come in that order. Case, a plural's s and leading zeros don't matter, `rows all` means every row, and an even bay means both its odd neighbors. A line with a part missing or left over, or an impossible bay, row or tier, is reported, and none of it counts.

- A **floor** below tier 70 is the hold's in those bays and rows, and one from 70 up is where the deck starts there. Of two lines for one place's hold, or its deck, the higher counts. Other places keep tier 02 and the list's deck tier.
- A box with either half below its floor or deck is reported and left out. A slot's tier is counted from the higher of its halves' floors.
- There's one **cover** for each bay named, over just those rows. The same cover twice is one. A line that would make two different covers overlap is reported, so the earlier line counts.
- A hold box is under a cover, and a deck box at any height is on it, if either half is in its bays and rows.
- Lifting a hold box opens every cover that it's under. Every box still aboard on those is lifted first, with the boxes above those. Lifting a deck box opens none, and a cover is never a lift or an extra move.
- If a list has covers, a sixth figure counts those to open at the chosen port, and the cross sections mark them.
- The caution about floors goes once a hold's floor is given. Those about covers go once every hold box in the list is under one, so a list with only deck boxes has none.

### The totals

The Coming off table has one line of totals, such as “4 containers, 2 buried, 3 extra moves”. The other tables and the downloads have none.

- It's always for exactly the containers that Download would save: those that match the search, from every page. Sorting, turning the page and hiding a column don't change it.
- Its extra moves are the boxes that need reloading to reach those containers, including those on a hatch cover. **A box that blocks several of them counts once,** as it does everywhere else. So the total can be less than the sum of the column “Need reloading”, and with no search the line agrees with the first three figures under the ship.
- A box that blocks two shipping lines' containers is in the total of each, so the totals of separate searches can add up to more than the port's.
- A search never changes the figures under the ship, or the numbers in a container's own row.

### Where the brief was silent

- Tiers from 70 up are on deck, and the deck starts at 82 unless a line such as `Deck tier: 80` says otherwise. A box from tier 70 up that's below the deck's start is reported and left out.
- In a floor's or a cover's line, the numbers may have a cell each, as in `Cover: bays 02, 06, rows 01, 03`. The drawings grow to take in the bays, rows and tiers that such lines name, though `rows all` makes them no broader.
- The ship is at Singapore, and ports listed before it come round again at the end. A notice names those, once each, unless they're also listed after it. If the port order leaves Singapore out but a box that was read is for it, Singapore is put first. With no such box, the ship is at its first port. A notice says which.
- Two names are the same port if they differ only in case or in the spaces around them. SGSIN, SG SIN and SIN are Singapore too, but no other code is matched to a name.
- Commas, semicolons, tabs and arrows separate ports. Spaces do only where nothing else does, and then only if every word is five capitals, like a UN/LOCODE. A spreadsheet's empty cells separate nothing. So `SGSIN, NHAVA SHEVA` is two ports, and `SGSIN LKCMB NLRTM,,,` is three.
- Where the port order has two or more cells that aren't empty, apart from its label, a quoted one is one port, as in `Singapore, "Portland, OR"`. A whole port order inside one pair of quotes is split as if it had none.
- A port's code in the drawings is its first three letters. A name of five capitals is taken for a UN/LOCODE, and gives its last three, so `BUSAN` is drawn as SAN.
- A box for an unknown port, or for none, is reported and taken to stay aboard. An alert above the figures counts those boxes, whichever port is chosen. It names up to five such ports as they're first spelled, with the most boxes first and ties in the list's order.
- A box whose length doesn't suit its bay is reported, and placed by its slot.
- A line with the same number (in any case), length, slot and port as a box already read is a **repeat** of that box, and adds nothing to any count, drawing or table. A notice says how many there are, and where the first is. If the length, the slot or the port differs, both boxes are kept, and the second is reported as listed twice.
- A five-digit slot gets back the leading zero that a spreadsheet drops, with a notice.
- A line with both a length and five or six digits in its cells is a container's, even if it starts with `Vessel` or `Ports`. So is a line with just one of them, unless it names the columns or its label has a colon. To put such a number in a ship's name, write `Ship: Kota, 02501`.
- The first port order counts, and so does the first deck tier that can be read. A second port order is reported, and so is a later deck tier that differs. Of two ship's names the last counts, with no notice.
- A line that can't be read is left out, and an alert above the figures says so. That includes an eleventh box with the very same slot, and any after it.

## Limits

- **The page only knows the shape that a list gives.** Without a floor, a box on a step in the hull shows as unsupported. Without a cover, the extra moves are too few if it carries boxes in other rows. The page says both, but one hold floor ends the first caution for the whole ship, and a cover over just half of a forty-footer can end the second. The side view of the ship draws no steps or covers, and “Play the lifts” shows only the container's own row. A 45-footer is treated as a forty-footer, and its overhang isn't checked.
- **The planner doesn't confirm the columns or the ports.** A column named `Port` is taken for the destination if no better name is known, even if it's the port of loading, and so is the fourth cell if there are no column names or they're in a comment. `Destination` wins over a name that isn't known, such as `Disch Port` or `P.O.D.`, and `Number` over `Container ID`, with no notice. With no `Ports:` label, a title such as `Arrival list, Singapore` is taken for the port order.
- **A ship that calls at Singapore twice is taken to be at the first call,** with no notice, so on its way back the later ports' order and figures are wrong.
- **Spaces in a port order can still be misread.** `NHAVA SHEVA` alone is taken for two ports, `SGSIN NHAVA SHEVA` for three, and `SGSIN LKCMB, NLRTM` for two. Put a comma between every two ports.
- **So can quotes.** `"Singapore, Colombo", Jeddah` is taken for two ports. `"Portland, OR"` is cut in two if it's the only port, or if a spreadsheet has put the whole order in one pair of quotes. In a port order, a name with a comma or a semicolon needs its quotes whatever the list's separator, and a quote inside a name is dropped.
- **A remark is only sure to be ignored under column names,** in a line with their separator. With no names, in a typed line, or in a short line that has a mistake, a remark such as `DG; 20 drums; 18500` can still knock out its box or be taken for one. Names with only spaces between them have no separator.
- **A stray quote can't be told from a remark's.** It takes in the rest of its line, and every line up to an inch mark that ends a cell, as in `40",`. The lines that would be boxes are reported, but there's no notice for a heading, such as a floor or a cover, for a box's line with a mistake in it, or for a box's cells that follow the quote on its own line. A real remark's line that looks like a box is reported too. Quotes don't run on from a comment, or from the middle of a line that has only spaces between its cells, and a port order with no label has to be on one line.
- **A box whose line starts with `# ` is dropped with no notice,** even if that's a remark in the first column, while `#C,40,…` and an indented comment are read as boxes.
- **A second box on one line is dropped with no notice,** as when two tables are side by side, or a line is pasted at the editor's end without a line break before it.
- **One number in two spellings is two boxes,** so `MRLU 204691 1` and `MRLU2046911` aren't reported as listed twice.
- **Only the port order has to be UTF-8.** The encoding is never guessed, so on any other line a letter that isn't UTF-8 becomes “�”, with no notice, and two containers' numbers or two unknown ports can then be taken for one. A file in which no port order is found opens in the editor like that, so type such names again there.
- **One list is kept,** for all of a browser's tabs. Opening another can be undone for ten seconds, and then any corrections to the old one are gone. Opening the original file again doesn't ask first, and a corrected list can only be copied out of the editor.
- **An open editor overwrites another tab's corrections** when its list is read, with no notice.
- **“Discard” keeps what was typed** if the file that's dropped on the editor is the one that opened it, and still can't be read.
- **Searching Coming off for `buried` finds nothing,** though rows show that word, so its totals are then zero.
- **Downloads write slot 020102 as `'020102`,** which keeps the zero in a spreadsheet, but another program may refuse it, as this page does.

## What's proved

These hold for any list, once it has been split into lines and cells and its headings have been read. Those first steps are only tested, as is drawing the answers. So a list can still be misread, as Limits says, and the rules then hold for what was read.

The proofs don't say that the code never panics or always finishes. They trust Stet's `unicode.name_key` to say when two ports' names, or a repeat's numbers, are the same.

**Reading** (`slot.stet`, `cells.stet`, `entry.stet`, `line.stet`, `manifest.stet`)

- A code is accepted just when it's six digits with a bay from 01 and an even tier from 02, and its three pairs are the bay, the row and the tier. A slot is written back the same way, and a five-digit one in a list is read with a leading zero.
- Each line becomes one container, is counted as one repeat or is reported once, unless it's empty, a comment, a heading or taken in by a quote on an earlier line. A line with a length and a slot is never taken for a heading, but it's a comment if it starts with `# `.
- A line that a quote takes in, and that would by itself be a box in the columns last named, is reported. The one exception is a line that gives the very same four cells as the whole entry, whose first line is then read, counted as a repeat or reported. Where a quoted cell ends, and that no other line in it is reported, are only tested.
- A container's number, length, slot and destination come from its own line and those that its quotes take in, in the columns last named. If those four cells are valid, the box is left out only if it's below its floor or deck, or its slot already has ten other boxes.
- No two boxes that were read have the same number, length, slot and port. A line is counted as a repeat only if an earlier line gave that same box.
- The deck starts at the first deck tier that can be read, or else at 82. A line that gives another is reported, and one that agrees isn't.

**Shape** (`floors.stet`, `covers.stet`, `manifest.stet`)

- Each place's floor, and its deck, is the highest that any line gives it, or else tier 02 or the deck tier. No box that was read has a half below that.
- No two covers overlap, and each comes from a line of the list. Deciding which lines count is only tested: that a line is turned away only for a real overlap, and that the earlier of two counts.

**Ports** (`route.stet`, `manifest.stet`)

- The ship calls once at each port that was read from the port order: first those from Singapore on, and then those before it. Singapore is put ahead of them just when it isn't listed and a box that was read is for it.
- The ports that the ship is said to have left are exactly those listed before Singapore and not after it, each once.
- Every box for Singapore that was read comes off at the first call, and is never an extra move at any port.
- Each container comes off at its own destination. If that isn't on the route, it stays aboard past the last port.

**Faults** (`stow.stet`, `support.stet`, `faults.stet`, `plan.stet`)

- A box is marked double-booked just when another shares an odd bay, row and tier with it, and the box that the fault names is such a one.
- A box is marked unsupported just when the rule above says so, by the list's own floors and deck tier. Nothing that passes has an empty slot directly under either half, unless that half is on its floor or deck.
- A box is marked for a wrong bay just when its length doesn't suit its bay, and for an unknown port just when its port isn't on the route.
- It's marked as listed twice just when an earlier box has its number, with the letters A to Z in either case. Any other letter has to match exactly, so `Ä1` isn't `ä1`. Spaces count too, so `MRLU 204691 1` isn't `MRLU2046911`.

**Lifts** (`lifts.stet`, `plan.stet`)

One box *blocks* another if it's above it, or on a cover that the other is under. Only the covers that the list gives count.

- At each port, the boxes coming off are exactly those for that port, and none of them is reloaded there.
- A container's lifts are exactly the boxes still aboard that block it or another of its lifts. None comes twice, and none is blocked by a later one.
- Its covers are exactly those over it or one of its lifts, each once. No box is lifted from under a cover until every box still aboard on that cover has been.
- A port's extra moves are exactly the boxes for later ports that block one that's leaving or another extra move. Each counts once.
- A container's count of reloads is the number of its lifts that are extra moves. Its other lifts come off at that port, and every extra move is among some container's lifts.
- A container is buried just when one of its lifts is an extra move. So it always is if a box for a later or unknown port is above it.

**Counts** (`plan.stet`, `reports.stet`, `profile.stet`, `unknown_ports.stet`)

- The first five figures count exactly the boxes that are coming off, buried, extra moves, unsupported and double-booked. The sixth counts, once each, the covers over a box that comes off or is an extra move.
- In the side view, a bay's counts are exactly its boxes that are coming off, buried or have a fault. Which bay a box is counted in is only tested.
- The tables have one row for each box coming off, each extra move and each fault, with that box's own number, slot and counts.
- For any rows of the Coming off table, the totals count those rows, the buried ones, and the extra moves among their lifts, once each. Those moves are never more than the port's, and are zero just when no row is buried. For all the rows, the totals are the first three figures. Which rows match a search is only tested.
- The alert about unknown ports counts all their boxes. Each port that it names is off the route and has the count of its own boxes, and those with the most come first.

## What's checked in other ways

**The list never leaves the browser,** unless you download a table. Stet won't let a page give up access to its own site, so package.stet still lists `self`. But the compiler refuses any code here that sends a request, loads an address, draws a link, goes to another page, sets a cookie or posts a message to another window (`never uses network` in `app.stet`, and the `nobody` line in package.stet). That trusts Stet's runtime, and its code field, which has direct access to the page. `test/no_way_out.sh` checks the rest of the built site: its document and styles load only the page's script, and its content policy names no other site.

**At run time,** an index or a `require` that isn't proved is checked on each call, and panics if it fails. One is that `unicode.name_key` takes “Singapore” for Singapore, which the prover can't work out.

## What's only tested

- Turning a file into text, or refusing it for its encoding, and splitting that into lines and cells, including which separator is used. Recognizing a heading, and reading the ports, the deck tier, a floor, the covers or the column names from it. Which of the covers' lines count. Which reason an unread line is given, the count of padded slots, and which repeat the notice gives as the first.
- Laying out the drawings, which of two boxes in a slot is drawn, which bay of the side view a box is counted in, the ports' short codes, and how many other boxes a double booking names.
- That the alert names each unknown port once, as first spelled, and how it orders ties.
- That the views draw the proved values, for the chosen port and the open list. Page tests read back the figures, the lists, the "Reload" marks, and where boxes are drawn. Two load a ship of 13,824 containers, with and without covers. Where a cover is named among the lifts, and when the cautions show, are only tested too.
- That the totals are for the rows that Download saves, and that a search leaves the figures and each row's numbers alone.
- That Tab leaves the editor, with 8,000 boxes selected too, and that nothing of the old list outlasts a change of list.
- All the wording, the search, the controls, the downloads, and keeping the list.

Generated lists are tried with lines repeated further down, which has to change no figure at any port. They're also compared with slow models of the port order, the covers, the faults and a crane (the last two with and without a shape, and the crane for the totals of any rows too), and the sample's counts at each port with those from a separate program. Others are saved as a spreadsheet would, with each separator and kind of quoting, and read back: separators, quotes, line breaks and whole boxes in their ignored columns have to change no box. Lists are also tried with stray quotes, and as files in five older encodings.

No list from a real ship has been tried, and BAPLIE files aren't read.

## The code

It's all in site/src. The rules are in the files named above. `cells.stet` splits a line of a list, `entry.stet` chooses its separator and how far its quotes run on, `line.stet` says what kind it is, and `manifest.stet` reads them all. `plan.stet` gathers the answers, `frame.stet` and `hull.stet` lay out the cross sections, `desk.stet` and `intake.stet` have the state, and the `_view` files draw it.

It uses Stet's look, data tables, code field, uploads, icons, dialogs, toasts, tabs and combobox. Four parts that might have fitted were left out:

- **zoomable** takes the arrow keys and drags, which here select slots and scroll. A broad ship's sections are stacked and scroll instead.
- **panes** fill their parent and scroll by themselves, while this page scrolls as a whole, with one panel that stays in view.
- **tooltips** would repeat what that panel says.
- **shortcuts** is for a list of commands, and the only keys here are the arrows within a drawing.
