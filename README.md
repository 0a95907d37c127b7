# Stowage List Reader

A web page for a planner at a Singapore terminal. Drop in an arriving ship's stowage list, and it draws the bays, explains any slot's code, and says which boxes are unsupported, double-booked or buried under cargo for later ports. It has no server, and the list never leaves the browser.

It's written in Stet, whose pages are experimental. It has only been tried in Chromium.

    stet run --watch    # serves it at http://127.0.0.1:8080, with Node 22.15 or later
    stet prove          # proves the claims
    stet test           # runs the tests
    stet release        # writes the site to site/dist

## Using it

The page opens on a made-up ship. Drop your own list anywhere, or open or paste one. It's kept until you replace it.

    Ship: Merlion Star
    Ports: Singapore, Port Klang, Colombo
    Container, Length, Slot, Destination
    KTAU9355541, 20, 130202, Singapore
    PDRU3689735, 20, 150202, Singapore
    KTAU5126315, 40, 140204, Colombo

Only the ports and the containers are needed. Cells may be separated by commas, semicolons, tabs or spaces, and a line of column names may put them in any order. A line that starts with `# ` is a comment.

- **Choose a bay** in the side view of the ship, to see its cross sections.
- **Select a slot** by a click or the arrow keys, or type any code or container number. You get what the digits mean, what's wrong there, and the boxes to lift first, in order.
- **The tables** list what comes off, the extra moves and the problems. Each can be downloaded.
- **Choose a later port** to look ahead, as if nothing new were loaded and each reloaded box went back in its slot.

## The rules

- A slot is a bay, a row and a tier, of two digits each. Even rows are to port, odd ones to starboard, and 00 is on the centerline.
- A box in an even bay occupies both neighboring odd bays. Two boxes that occupy the same odd bay, row and tier are both **double-booked**.
- A box is **unsupported** unless it's on the floor of the hold or on the hatch cover, or each of its ends is on the end of a box in the tier below. So a forty-footer can stand on two twenty-footers, but not the other way round.
- To reach a container, every box **above** it in its row is lifted, on deck too, and so is every box above those. A forty-footer in the way brings in the stack over its other half.
- A lifted box **needs reloading** if it's for a later port, and never if it leaves at the same one. A container under such a box is **buried**.
- Each box that needs reloading is **one extra move**, however many it blocks.

### Where the brief was silent

- A list doesn't give the ship's shape. The hold's floor is taken to be tier 02 throughout, so a box on a step in the hull shows as unsupported. Hatch covers are left out, so the deck boxes that one carries in other rows aren't counted. The page says both.
- Tiers from 70 up are on deck, and the deck starts at 82 unless a line such as `Deck tier: 80` says otherwise.
- The ship is at Singapore, or at its first port if Singapore isn't listed. Ports listed before Singapore come round again at the end.
- A box for an unknown port is reported, and taken to stay aboard. One whose length doesn't suit its bay is reported, and placed by its slot. A repeated number is reported, and both boxes are kept.
- A 45-footer is treated as a forty-footer, and its overhang isn't checked.
- A five-digit slot gets back the leading zero that a spreadsheet drops, with a notice.
- A line that can't be read is left out, and an alert above the figures says so. That includes an eleventh box with the very same slot, and any after it.

## What's proved

These hold for any containers, once they've been read from the list.

- A code is accepted just when it's six digits with a bay from 01 and an even tier from 02, and its three pairs are the bay, the row and the tier (`slot.stet`).
- A box is found to be double-booked just when another shares an odd bay, row and tier with it (`slot.stet`, `stow.stet`, `faults.stet`).
- A box is found to be unsupported just when the rule above says so. Nothing that passes has an empty slot directly under either half, unless it's on the floor or the hatch cover (`support.stet`, `faults.stet`).
- A container's lifts are exactly the boxes still aboard that are above it or above another of its lifts. None comes twice, none is lifted from under a later one, and the count of reloads is the number of them that are for other ports (`lifts.stet`).
- A port's extra moves are exactly the boxes for later ports that are above one that's leaving or above another extra move. They're a set, so each counts once, and none is for that port (`lifts.stet`).

## What's only tested

- Reading the list, and matching destinations to the port order.
- Finding wrong bays, unknown ports and repeated numbers.
- Gathering the proved answers into the page's totals and tables, and that the containers' reloads together make up the port's extra moves. Generated ships are compared with a slow model of a crane, and the sample's counts at each port with those from a separate program.
- All the wording, the drawings and the controls. Page tests read back the figures, the lists, and where boxes are drawn. One loads a ship of 13,824 containers.

No list from a real ship has been tried, and BAPLIE files aren't read.

## The code

It's all in site/src. The rules are in the files named above, and `manifest.stet` reads a list. `plan.stet` gathers the answers, `desk.stet` and `intake.stet` have the state, and the `_view` files draw it.

It uses Stet's look, data tables, code field, uploads, icons, dialogs, toasts, tabs and combobox. Four parts that might have fitted were left out:

- **zoomable** takes the arrow keys and drags, which here select slots and scroll. A broad ship's sections are stacked and scroll instead.
- **panes** fill their parent and scroll by themselves, while this page scrolls as a whole, with one panel that stays in view.
- **tooltips** would repeat what that panel says.
- **shortcuts** is for a list of commands, and the only keys here are the arrows within a drawing.
