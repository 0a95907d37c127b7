# Reviews

## 2027-01-09, at 41a39e4

I ran the built page in Chromium, and found four bugs, all in how a list comes in. I found none in the lifts, the faults or the totals.

- Some 120 random ships with floors, covers, overlaps and unknown ports, at three ports each, agreed with a separate model: the figures, a search's totals, the download, the lifts and their order, and which slots are drawn.
- I tried about 80 unusual lists: other separators and encodings, remarks, comments, column names, port orders, a file cut short, and two lists in one.
- I tried two tabs, Undo, a full storage, dropping a file on the editor, changing the list during “Play the lifts”, hiding columns, and a phone's width.
- Ships of 12,672 to 25,344 boxes load in under 7 s, and a key in the editor takes under 0.4 s.

### Bugs

**1. Two ports become one, with no notice, if the file isn't UTF-8.** Save this in GBK, as a Chinese-language Excel saves a CSV, and open it. The names are Xiamen and Ningbo.

    printf 'Ports: Singapore,厦门,宁波\nA,40,020182,厦门\nB,40,020184,宁波\n' | iconv -f UTF-8 -t GBK > list.csv

There should be three ports, and at Xiamen 1 coming off, 1 buried and 1 extra move, as there are for the same list in UTF-8. Refusing the file would do too. The page shows two ports, Singapore and “����”, where it has 2 coming off, 0 buried and 0 extra moves. So Ningbo is lost, and its box comes off at Xiamen. The garbled name is the only sign.

**2. A remark with semicolons can knock out a good line.**

    Ports: Singapore, Colombo, Jeddah
    Container,Length,Slot,Destination,Remarks
    A,40,020182,Singapore,
    B,40,020184,Colombo,DG; 20 drums; 18500

README.md says that other columns are ignored, so this is 2 containers, with 1 coming off, 1 buried and 1 extra move. The page leaves B out, shows 1, 0 and 0, and says of line 4 “It needs a container, a length, a slot and a destination”, though it has all four. `reefer; 40HC; 123456` does the same. With `"was; 40; 020186; x"`, B is replaced by an unsupported box that's read from the remark, and the only alert is for an unknown port.

**3. So can a line break in a quoted cell,** which is how a spreadsheet saves a remark of two lines.

    Ports: Singapore, Colombo, Jeddah
    Container,Length,Slot,Remarks,Destination
    A,40,020182,,Singapore
    B,40,020184,"keep
    dry",Colombo

The answer is again 1, 1 and 1. The page leaves B out, shows 1, 0 and 0, and reports lines 4 and 5 as above. With Remarks as the last column, a remark's second line that reads `X,40,020186,Colombo` becomes a box and an extra move.

**4. “Discard” can keep the changes.** Open a file that has no port order, so that the editor appears. Type something, drop the same file on the editor to start over, and answer “Discard”. The editor should hold the file's text again. It still has what was typed.

### For the owner to decide

Each of these follows README.md, and could still hurt a planner.

- **A box is dropped with no notice if its line starts with `# `.** Under `Remarks,Container,Length,Slot,POD`, the line `# 2 door damaged,A,40,020182,Singapore` is a comment, so A never comes off. The other way round, `#C,40,020186,Colombo` and an indented `# C,40,020186,Colombo` are counted as boxes. Should a comment with a length and a slot get a notice?
- **The wrong column can be read with no notice.** If the fourth cell is the port of loading, it's taken for the destination when there are no column names, when they're written `# Container,Length,Slot,POL,POD`, or when it's named `Port`. `Destination` wins over `Disch Port` and `P.O.D.`, so a box that changes ship at Singapore stays aboard. `Number` wins over `Container ID`, so boxes are named 1, 2, 3. Should the page say which columns it used?
- **A cover over half of a forty-footer ends the cautions.** With `Cover: bay 01, rows 01 03`, a forty-footer for Singapore in 020102 and a box for Colombo in 030382, there are 0 extra moves and no caution, though bay 03 has no cover. One hold floor likewise ends the caution about floors for the whole ship.
- **Corrections are easily lost.** Opening the original file again replaces them without asking, and Undo lasts ten seconds. The corrected list can't be downloaded.
- **One number in two spellings is two boxes.** `MRLU 204691 1` and `MRLU2046911` in different slots aren't reported as listed twice, though the slot finder takes them for the same.
- **A box that blocks several matching containers is one extra move in the totals.** That follows SPEC.md, but the ticket's “total of the reloads” could mean the column's sum.
- **Downloads write slot 020102 as `'020102`.** That protects the zero in a spreadsheet, but the ticket says that they go into other programs, and this page itself refuses such a slot.

The misread port orders that README.md lists under Limits each raised an alert when I tried them: a title, `SGSIN LKCMB, NLRTM` and `"Singapore, Colombo", Jeddah`.
