# Reviews

Bugs 1, 2, 3, 5 and 6 have since been fixed, and Tab no longer types in the editor. README.md gives the other findings under Limits, apart from the totals' one extra move, which is a rule.

## 2027-01-09, at 41a39e4

I ran the built page in Chromium, and found four bugs, all in how a list comes in. I found none in the lifts, the faults or the totals.

- Some 120 random ships with floors, covers, overlaps and unknown ports, at three ports each, agreed with a separate model: the figures, a search's totals, the download, the lifts and their order, and which slots are drawn.
- I tried about 80 unusual lists: other separators and encodings, remarks, comments, column names, port orders, a file cut short, and two lists in one.
- I tried two tabs, Undo, a full storage, dropping a file on the editor, changing the list during “Play the lifts”, hiding columns, and a phone's width.
- Ships of 12,672 to 25,344 boxes load in under 7 s, and a key in the editor takes under 0.4 s.

### Bugs

**1. Two ports become one, with no notice, if the file isn't UTF-8.** Save this in GBK, as a Chinese-language Excel saves a CSV, and open it. The names are Xiamen and Ningbo.

    printf 'Ports: Singapore,厦门,宁波\nA,40,020182,厦门\nB,40,020184,宁波\n' | iconv -f UTF-8 -t GBK > list.csv

There should be three ports, and at Xiamen 1 coming off, 1 buried and 1 extra move, as there are for the same list in UTF-8. Refusing the file would do too. The page shows two ports, Singapore and “����”, where it has 2 coming off, 0 buried and 0 extra moves. So Ningbo is lost, and its box comes off at Xiamen. The garbled name is the only sign.

**2. A remark with semicolons can knock out a good line.**

    Ports: Singapore, Colombo, Jeddah
    Container,Length,Slot,Destination,Remarks
    A,40,020182,Singapore,
    B,40,020184,Colombo,DG; 20 drums; 18500

README.md says that other columns are ignored, so this is 2 containers, with 1 coming off, 1 buried and 1 extra move. The page leaves B out, shows 1, 0 and 0, and says of line 4 “It needs a container, a length, a slot and a destination”, though it has all four. `reefer; 40HC; 123456` does the same. With `"was; 40; 020186; x"`, B is replaced by an unsupported box that's read from the remark, and the only alert is for an unknown port.

**3. So can a line break in a quoted cell,** which is how a spreadsheet saves a remark of two lines.

    Ports: Singapore, Colombo, Jeddah
    Container,Length,Slot,Remarks,Destination
    A,40,020182,,Singapore
    B,40,020184,"keep
    dry",Colombo

The answer is again 1, 1 and 1. The page leaves B out, shows 1, 0 and 0, and reports lines 4 and 5 as above. With Remarks as the last column, a remark's second line that reads `X,40,020186,Colombo` becomes a box and an extra move.

**4. “Discard” can keep the changes.** Open a file that has no port order, so that the editor appears. Type something, drop the same file on the editor to start over, and answer “Discard”. The editor should hold the file's text again. It still has what was typed.

### For the owner to decide

Each of these follows README.md, and could still hurt a planner.

- **A box is dropped with no notice if its line starts with `# `.** Under `Remarks,Container,Length,Slot,POD`, the line `# 2 door damaged,A,40,020182,Singapore` is a comment, so A never comes off. The other way round, `#C,40,020186,Colombo` and an indented `# C,40,020186,Colombo` are counted as boxes. Should a comment with a length and a slot get a notice?
- **The wrong column can be read with no notice.** If the fourth cell is the port of loading, it's taken for the destination when there are no column names, when they're written `# Container,Length,Slot,POL,POD`, or when it's named `Port`. `Destination` wins over `Disch Port` and `P.O.D.`, so a box that changes ship at Singapore stays aboard. `Number` wins over `Container ID`, so boxes are named 1, 2, 3. Should the page say which columns it used?
- **A cover over half of a forty-footer ends the cautions.** With `Cover: bay 01, rows 01 03`, a forty-footer for Singapore in 020102 and a box for Colombo in 030382, there are 0 extra moves and no caution, though bay 03 has no cover. One hold floor likewise ends the caution about floors for the whole ship.
- **Corrections are easily lost.** Opening the original file again replaces them without asking, and Undo lasts ten seconds. The corrected list can't be downloaded.
- **One number in two spellings is two boxes.** `MRLU 204691 1` and `MRLU2046911` in different slots aren't reported as listed twice, though the slot finder takes them for the same.
- **A box that blocks several matching containers is one extra move in the totals.** That follows SPEC.md, but the ticket's “total of the reloads” could mean the column's sum.
- **Downloads write slot 020102 as `'020102`.** That protects the zero in a spreadsheet, but the ticket says that they go into other programs, and this page itself refuses such a slot.

The misread port orders that README.md lists under Limits each raised an alert when I tried them: a title, `SGSIN LKCMB, NLRTM` and `"Singapore, Colombo", Jeddah`.

## 2027-01-09, a second look, at 05d4c5f

The code hasn't changed since the review above. I ran the built page in Chromium, mostly on what happens after a list is in, and found two more bugs. Neither gives a wrong figure.

- I made some 3,000 random clicks, arrow keys and lookups on 120 small ships, opened one after another, with bays up to 99, rows 00 to 99 and decks from tier 70. The verdicts, the boxes that a box blocks, each drawn box's color, marks and turn, the covers to open, the side view's counts, and the downloads of the extra moves and the double bookings agreed with a separate model. One ship differed, since it had over ten boxes in a slot, and the page reported that.
- In the editor I tried Escape, Tab, undo, pasting 21,120 boxes, dragging text in, double clicks, and two tabs editing at once.
- I tried 10,560 lines that are all unreadable, all for unknown ports or all of one number, a 3 MB sheet, and a BAPLIE file. None took over 3 s to open.
- I tried about 45 more lists, such as ones with a byte order mark, ranges in a cover's line or a port listed twice, and 30 odd entries in the two searches.

### Bugs

These are numbered on from those above.

**5. One key in the editor can freeze the page for minutes.** Open this list of 8,000 boxes, choose “Edit list”, and press Ctrl+A and then Tab.

    { echo 'Ports: Singapore, Colombo'
      for b in $(seq -w 2 4 78); do for r in $(seq -w 1 20); do
        for t in $(seq -w 2 2 22) $(seq 82 2 98); do echo "MRLU$b$r${t}0,40,$b$r$t,Singapore"; done
      done; done; } > list.csv

Selecting all is how a planner copies a corrected list out, and Tab is the usual key for going on to the buttons. Moving the focus or indenting the lines should take a second or two, as pasting 21,120 boxes does. The page answered nothing for 216 s, and then had indented every line. It took 15 s for 2,000 boxes and 46 s for 4,000, and with 21,120 I gave up after four minutes. Closing the frozen tab would lose the unsaved corrections.

**6. Opening a shorter list during “Play the lifts” panics.** On the sample ship, click “Play the lifts”, and at once drop this on the page.

    Ports: Singapore, Colombo
    A,40,020182,Singapore
    B,40,020184,Colombo
    C,40,020186,Colombo

The lifts should stop and the list open, with no error. The list does open, with the right figures, but then the page shows “Something went wrong.”, which stays up, and the console has `require is false`. So the planner can't tell whether to trust what was read. It also happens if another box or port is chosen before the drop, and if the shorter list comes back by Undo. It doesn't happen without line C, or once the lifts have played out.

### For the owner to decide

- **A second box on one line is dropped with no notice.** Under `Container,Length,Slot,POD,Weight`, let a file end with `A,40,020182,Singapore,18500` and a line break. The editor opens without that break, with the caret after `18500`, so pasting `B,40,020184,Colombo,21000` joins the two lines. B is then ignored as extra columns, and A shows as not buried. A sheet with two tables side by side loses its second table in the same way. Should a line with two lengths and two slots get a notice?
- **A ship that calls at Singapore twice is always taken to be at the first call,** and nothing says so. With `Ports: Singapore, Rotterdam, Jeddah, Singapore, Busan`, a ship on its way back is bound for Busan next, but the page puts Rotterdam first. So at Busan, a box under one for Rotterdam shows as free. The work at Singapore itself is right.
- **An open editor overwrites another tab's corrections.** Edit the list in two tabs, add a different box in each, and read both. The first box is gone from both tabs, and the second editor never said that the list had changed.
- **Tab in the editor types spaces.** So a list that was pasted from a spreadsheet can't be given a new cell that way. With lines selected it indents them, which turns `# D,40,020188,Colombo` into a box, as the review above found of indented comments. To reach “Read this list” by keyboard, one has to press Escape, answer “Keep editing”, and then press Tab.
- **Searching Coming off for `buried` gives “0 containers, 0 buried, 0 extra moves”,** though nine of the sample's rows show that word.
