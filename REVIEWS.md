# Reviews

## 2027-01-08, at 7ef503f

I played the page in Chromium, with a mouse, touch and keys. Two bugs turned up, and neither is in the geometry.

### Bugs

**1. Opening the courtyard that's already on the board can delete an earlier one for good.**

- Input: in a fresh browser, nine times over, choose New, Rose court and Round, and set the width to 4, then 5, and so on up to 12. New now lists the eight with walls of 11 down to 4, and 12 is on the board. Choose Save drawing, and then open that drawing from New, as someone would to check it.
- Right answer: the list still has 11 down to 4. README.md says that the browser keeps "the last eight that you built and then replaced", and that it takes replacing a ninth to drop the oldest. Nothing was replaced here. Starting the very courtyard that's on the board is only said to set its Repeat and Mirror and put the pivot back.
- What it did: the list became 12 down to 5, so 12 is both on the board and on the list. The one with a wall of 4 is gone, with no warning, and stays off the list after Undo.

**2. The second half of a double click in New lands on the new courtyard, and moves its pivot or changes its pieces.**

- Input: on a first visit at 1280×900, take the Pivot tool, choose New, and double-click Sun wheel's picture, at pixel (907, 369), with 100 ms between the clicks.
- Right answer: the whole Sun wheel, of 101 pieces, with the pivot at the center. The ticket and README.md say that New puts the pivot there, and README.md says that with Pivot a double click counts as one. The player never chose a piece.
- What it did: the Sun wheel opened with "The pivot is in the middle of that long hexagon.", and the mark at (236.80, -172.05). Rose court and Lace fountain do the same, with whichever piece was behind the picture.
- With Lift in hand instead, and the mouse slipping one pixel between the clicks, it said "10 pieces lifted. 2 ribbons ran dry. 10 stars wilted.", and saved a Sun wheel of 91 pieces. Undo mends that, until a reload. With the decagon in hand, the same slip on Bare ground lays a piece.

### For the owner to decide

README.md allows each of these, or is silent, but they could hurt a player.

- **Looking at the oldest earlier courtyard can lose it.** With a full list and unlisted work on the board, open the oldest and choose Undo. It's now neither on the list nor on the board, and after a reload Redo can't bring it back either.
- **An empty courtyard that has a wall counts as your work.** Choosing Bare ground, a wall and then New lists it as "0 pieces", and pushes a real one off a full list.
- **"No room" is said of open ground.** With the pivot on a lone pentagon at ×2, a decagon gets "It fits, but 1 copy has no room." With it on a slanting rhombus of the Rose court, at that design's own ×5 and Mirror, a pentagon loses all 9 copies. These are off the grid, which the advice doesn't say, so a player may lift pieces to make room.
- **Another tab's New can leave the pivot off center.** Put it on an outer decagon of the Rose court, and start the Winding stream in another tab. It stays, as that design has the same piece. And if you've lifted the pivot's piece, any move in another tab puts it back at the center. The ticket asks for the opposite in both cases.
- **A crash keeps the pieces, but can lose their Repeat.** I started the Orchard, then 8 seconds later the Lone star, laid a ring at ×10, and killed the browser. The ring came back, at the Orchard's ×2.
- **Pave misses the Winding stream in an Oblong of 26 by 26, or 30 by 30,** as README.md says. It changed nothing, and at ×1 without Mirror it paved the first.

### What held

- About 540 random steps of laying, lifting and moving the pivot, with and without walls, checked against a separate model in floats. It compared overlaps, copies, the preview, the advice's counts of copies and closed ribbons, the totals, dead ends and "Finished".
- About 80 runs of Pave, over most designs, every first piece and walls up to 30 by 30. None took over two seconds. Those from a design or bare ground kept their symmetry, and added only what reaches inside and its copies. It also works offline.
- The ticket's cases 1 and 6, all six puzzles by their hints, a saved drawing opened alone and reopened, and odd sizes typed for the wall.
- Drawings with overlapping pieces, a huge number or a wrong wall, which were refused, and ones that are empty or reach the 10,000-step limit, which opened.
- 581 pieces on the board, with a full list of large ones. New opened in a second, and aiming, lifting and Undo took a quarter of that or less.
- Touch at eleven sizes, from 320×568 to 1024×600. Nothing covered anything. At the first and the last of those, some totals are below the bottom of the window.

## 2027-01-08, second review, at 18b1cb7

I played the released page in Chromium, looking where the first review didn't. Two more bugs turned up, both in aiming, and neither loses work that Undo can't bring back. The code hasn't changed, so the first review's two still stand.

### Bugs

**3. After zooming by key, a click lifts or lays pieces that are out of sight, and not where it's clicked.**

- Input: on a first visit at 1280×900, take Lift, and rest the mouse on the outer pentagon at pixel (544, 368). Press + three times. A decagon is now under the mouse. Click without moving it.
- Right answer: that decagon and its copies are outlined, and the click lifts them, as it does if the mouse first moves one pixel. Or else nothing is lifted. A click shouldn't take pieces that the player is neither pointing at nor able to see.
- What it did: no outline was in sight, and the click lifted the five outer pentagons, which were all off the window or behind the tray. It said "5 pieces lifted. 5 ribbons ran dry. 10 stars wilted.", and the decagon stayed.
- Laying does the same. With the rhombus in hand, rest at (450, 430), press + three times and click, on what's now paved ground. It laid 10 rhombuses, all out of sight. One pixel away, it says "That ground is taken."

**4. Trace stops describing ribbons once you change the wall or Pave with it in hand.**

- Input: on a first visit, take Trace, choose Round, and set the width to 11. The advice says "5 ribbons ran dry." Point at one of those ribbons to see why.
- Right answer: "Not all inside the wall, so it's a path. Crossings: 18 over, 18 under.", as it says if Trace is taken after the wall is set. With any other tool, aiming at something new replaces the last message.
- What it did: each ribbon lit up, but the advice stayed at "5 ribbons ran dry.", for the mouse, the arrows and touch alike. Clicking a ribbon or choosing Trace again didn't help, though Escape did. Pave's "130 pieces laid. …" sticks in the same way, and so does the refusal of a wrong size.

### For the owner to decide

- **With the browser's storage full, New loses the courtyard that was saved.** I paved the Rose court in a Round wall of 20, filled the site's storage by script, and started the Lone star. The old courtyard couldn't be listed, but the new one was saved over it. The page says only "Your changes couldn't be saved on this device." After a reload, the Lone star was there, and the 166 pieces were gone.
- **On a stalled connection, Pave blames your pieces.** With its worker's script held up for five seconds, the Rose court in a Round wall of 20 got "No paving found. Try lifting a few pieces, fewer repeats or a smaller wall.", three times running. It paves at once otherwise. README.md's shorter search with no worker doesn't come into play.
- **"0 dead ends" can show on a courtyard that can't be finished.** That was so for 5 of 40 short random games that made no move which the advice warned of. Each has a gap where every piece that fits leads to a dead end, one or two moves later. Pave rightly fails, but nothing shows which pieces to lift.
- **Dragging a puzzle's last piece of a kind from the tray reads as a refusal.** In "The broken basin", drag both bow ties to their hints. The second is laid, but the advice says "You have no more of those.", and the spent piece stays in hand. Laid by a click, it says what the move did, and picks up the rhombus.

### What held

- The ticket's cases 2 to 5 and 7, and choosing the pivot by touch at the three sizes of case 8.
- Four saved drawings of 95 to 581 pieces, checked from their lines alone. All 5,482 crossings had just one bridge, every ribbon alternated, and just the closed ones were water.
- Pave finished the other 35 of those 40 games, and a full 30 by 30 Oblong with 2% to 80% of its pieces taken out at random. It also worked after six searches were called off, and took under three seconds with the page slowed six times.
- A size typed for the wall and then left by Pave, Oblong, Round, Undo, Close or a tap outside the dialog. Keys after using Mirror or a button that became disabled, and Ctrl+Z under a dialog.
- Double clicks and taps on the buttons that open dialogs, and on My courtyard. Quick clicks on neighboring pieces, a pinch down to nothing, and coming Back to a tab after another's move.
- Laying, Pivot and Pave with a wall and a piece up to 10,000 steps out.
- Totals in the hundreds, dead ends and long advice at eleven sideways sizes, from 568×320 to 844×390. Nothing covered anything, or needed scrolling.
