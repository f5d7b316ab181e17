# Reviews

## 2027-01-08, at 7ef503f

I played the page in Chromium, with a mouse, touch and keys. Two bugs turned up, and neither is in the geometry.

### Bugs

**1. Opening the courtyard that's already on the board can delete an earlier one for good.**

- Input: in a fresh browser, nine times over, choose New, Rose court and Round, and set the width to 4, then 5, and so on up to 12. New now lists the eight with walls of 11 down to 4, and 12 is on the board. Choose Save drawing, and then open that drawing from New, as someone would to check it.
- Right answer: the list still has 11 down to 4. README.md says that the browser keeps "the last eight that you built and then replaced", and that it takes replacing a ninth to drop the oldest. Nothing was replaced here. Starting the very courtyard that's on the board is only said to set its Repeat and Mirror and put the pivot back.
- What it did: the list became 12 down to 5, so 12 is both on the board and on the list. The one with a wall of 4 is gone, with no warning, and stays off the list after Undo.

**2. The second half of a double click in New lands on the new courtyard, and moves its pivot or changes its pieces.**

- Input: on a first visit at 1280×900, take the Pivot tool, choose New, and double-click Sun wheel's picture, at pixel (907, 369), with 100 ms between the clicks.
- Right answer: the whole Sun wheel, of 101 pieces, with the pivot at the center. The ticket and README.md say that New puts the pivot there, and README.md says that with Pivot a double click counts as one. The player never chose a piece.
- What it did: the Sun wheel opened with "The pivot is in the middle of that long hexagon.", and the mark at (236.80, -172.05). Rose court and Lace fountain do the same, with whichever piece was behind the picture.
- With Lift in hand instead, and the mouse slipping one pixel between the clicks, it said "10 pieces lifted. 2 ribbons ran dry. 10 stars wilted.", and saved a Sun wheel of 91 pieces. Undo mends that, until a reload. With the decagon in hand, the same slip on Bare ground lays a piece.

### For the owner to decide

README.md allows each of these, or is silent, but they could hurt a player.

- **Looking at the oldest earlier courtyard can lose it.** With a full list and unlisted work on the board, open the oldest and choose Undo. It's now neither on the list nor on the board, and after a reload Redo can't bring it back either.
- **An empty courtyard that has a wall counts as your work.** Choosing Bare ground, a wall and then New lists it as "0 pieces", and pushes a real one off a full list.
- **"No room" is said of open ground.** With the pivot on a lone pentagon at ×2, a decagon gets "It fits, but 1 copy has no room." With it on a slanting rhombus of the Rose court, at that design's own ×5 and Mirror, a pentagon loses all 9 copies. These are off the grid, which the advice doesn't say, so a player may lift pieces to make room.
- **Another tab's New can leave the pivot off center.** Put it on an outer decagon of the Rose court, and start the Winding stream in another tab. It stays, as that design has the same piece. And if you've lifted the pivot's piece, any move in another tab puts it back at the center. The ticket asks for the opposite in both cases.
- **A crash keeps the pieces, but can lose their Repeat.** I started the Orchard, then 8 seconds later the Lone star, laid a ring at ×10, and killed the browser. The ring came back, at the Orchard's ×2.
- **Pave misses the Winding stream in an Oblong of 26 by 26, or 30 by 30,** as README.md says. It changed nothing, and at ×1 without Mirror it paved the first.

### What held

- About 540 random steps of laying, lifting and moving the pivot, with and without walls, checked against a separate model in floats. It compared overlaps, copies, the preview, the advice's counts of copies and closed ribbons, the totals, dead ends and "Finished".
- About 80 runs of Pave, over most designs, every first piece and walls up to 30 by 30. None took over two seconds. Those from a design or bare ground kept their symmetry, and added only what reaches inside and its copies. It also works offline.
- The ticket's cases 1 and 6, all six puzzles by their hints, a saved drawing opened alone and reopened, and odd sizes typed for the wall.
- Drawings with overlapping pieces, a huge number or a wrong wall, which were refused, and ones that are empty or reach the 10,000-step limit, which opened.
- 581 pieces on the board, with a full list of large ones. New opened in a second, and aiming, lifting and Undo took a quarter of that or less.
- Touch at eleven sizes, from 320×568 to 1024×600. Nothing covered anything. At the first and the last of those, some totals are below the bottom of the window.
