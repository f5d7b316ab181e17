# Courtyard of Woven Stars

This is a web page on which you lay out a garden from the five girih tiles of Persian architecture: the decagon, the pentagon, the bow tie, the rhombus and the long hexagon. The lines on the pieces run on across every seam, and join into ribbons. A ribbon that closes fills with water and goldfish, an enclosed star becomes a flower bed, and the other ribbons stay paths for strollers. You can build freely or solve puzzles, and save what you make as a drawing.

## Starting the page

The page is made of HTML and SVG, and is written in Stet. You need Stet, and Node 22.15 or later. Run this in the project's folder, and then open http://127.0.0.1:8080 in a browser:

    stet run --watch

Stet's pages are experimental, and this one has been tried only in Chromium.

## Laying a first pool

A first visit opens on a ready-made courtyard, the Rose court. To make a pool of your own:

1. Choose **New**, and then **Lone star**. The board now has one decagon.
2. Press **2** to take the pentagon, **Up** to aim it at the top of the decagon, and **Enter** to lay it. It's copied all round, and the advice under the board says "10 pieces laid. 1 star came into flower."
3. Press **5** to take the long hexagon, and **Up** to aim it. The advice says "It fits and closes 1 ribbon, but 10 copies have no room." Those ten are its reflections, which the pool doesn't need.
4. Press **Enter**. The totals now show 1 ribbon of water, 11 flower beds, 40 paths and 21 pieces.

## How to play

- **To lay a piece,** choose it and click beside a free edge, or drag it there from the tray. R or a right click turns it. On a touch screen, one tap shows the piece and a second lays it. The arrows and Enter work too, and ? lists the keys.
- **Repeat and Mirror** copy each move round the pivot, which makes ribbons much easier to close.
- **Pivot** (V) moves the pivot from the center to the middle of any piece. Choose that piece again, or bare ground, to put it back.
- **Lift** takes pieces out, and **Trace** shows where a ribbon goes.
- **To look around,** drag the ground, and scroll or pinch to zoom.
- **Wall** puts a Round or Oblong wall round the center. Sides that no piece fits are then marked as dead ends, and **Pave** lays the rest of the pieces for you.
- **Puzzles** has six ruined courtyards to bring the water back to, with hints.
- **Save drawing** downloads an SVG, which New can open again.

## What's proved, and what's only tested

It's proved, for every courtyard, that corners are exact, that no two pieces overlap, that ribbons alternate over and under, and that only closed ones hold water. The controls, the advice, what's drawn and what the browser keeps are only tested. The details follow, rule by rule, and three gaps apply to all of them:

- The proofs cover the rules, and not the page round them. It's only tested that the controls give a rule the piece, the pivot, the Repeat and the wall that you chose, and that its answer is what's drawn and saved.
- They don't rule out a panic or an endless loop.
- They take some tables as given: the steps and sines in geometry.stet, each tile's angles and straps in kind.stet, and the points where a strap ends and bends in strap.stet. Tests check those against trigonometry. Apart from the tables, places are defined in geometry.stet, which uses none of the page's arithmetic.

Here a *tile* is a piece, a *seam* is a side that two tiles share, and a *strap* is one of the lines on a tile, from one side to another. Two tiles are *askew* if they meet along only part of a side. A *plan* is the text that a courtyard is saved as.

**Corners are exact, so a ring of tiles closes without drift.**

- *Proved.* A corner is four whole numbers. Every tile's outline has its kind's angles and ends where it began, a tile that's set against a side shares that side exactly, and turns add up exactly. Every corner in a courtyard is near enough to the center to be compared with no rounding.
- *Only tested.* The tests check that a corner is drawn where trigonometry puts it, and that a ring of pentagons closes.

**A piece that would overlap another is refused, and so is one that's askew.**

- *Proved.* In every courtyard, including one that's read from a file, a straight line runs between any two tiles, taking a bow tie as its two halves, and no two are askew. The line runs in one of the five directions that sides have. Within the limits of 600 pieces and 10,000 steps, a tile is accepted just when it keeps both true. A refusal changes nothing.
- *Only tested.* The tests check that two tiles with no such line really share some area, and which side a piece snaps to.

**The lines continue across every seam.**

- *Proved.* Each strap of a courtyard's tiles is in just one ribbon, once, and the ribbons have no other straps. A ribbon that isn't closed starts and finishes at sides with no tile across them.
- *Only tested.* The tests check that ribbons are drawn straight across seams.

**Every ribbon alternates over and under.**

- *Proved.* A ribbon has a crossing at each seam that it passes, and two in each decagon. They alternate along its length, and on round the join if it's closed. Each is met at exactly the same point by one on the other level.
- *Only tested.* The tests check that no third ribbon passes that point, and that the drawing shows each crossing there, the right way up.

**Only closed ribbons hold water, and none that the wall cuts.**

- *Proved.* A courtyard's ribbon holds water just when each of its straps leads into another, and the ends and the bend of each are inside any wall, not touching it. The picture has a channel for each of those, and counts all the others as paths.
- *Only tested.* The tests check that those points are where the line is drawn. The same goes for the channels' outlines, Trace, the totals on the screen, and which ribbons a move is about to close.

**Enclosed stars become flower beds.**

- *Proved.* The flower beds are just the decagons and pentagons that have a side that reaches inside, and a tile across every such side. With no wall, that's all of their sides.
- *Only tested.* The tests check that they're drawn so.

**Touching the wall isn't reaching inside.**

- *Proved.* Whether a point is inside, and whether a side reaches inside, are worked out with no rounding, by geometry.stet's formulas. Changing the wall changes no tile, and laying, lifting and paving leave the wall alone.
- *Only tested.* The tests check that the formulas agree with measuring. The same goes for the dimming, the strollers, Show all, and the cut edge of a drawing or a picture.

**"Finished" means that no bare ground is left inside.**

- *Proved.* A courtyard is finished just when it has a wall, some side reaches inside, and every side that does has a tile across it.
- *Only tested.* The tests check that this is just when the tiles have all of the area inside, and that the page says so.

**Dead ends are marked, and warned of.**

- *Proved.* The dead ends are just the free sides that reach inside, where each piece, in each of the listed ways to set it there, would overlap a tile or be askew. Each one that a move is said to make is a dead end after it, and wasn't before.
- *Only tested.* The tests check that there are no other ways to set a piece, that the warning misses none, and that the marks and their number are right on the screen.

**Pave finishes the courtyard, or changes nothing.**

- *Proved.* The answer of the search, which is itself unproved, is checked on every call. It's laid just if all of its tiles have room and they finish the courtyard. Then your tiles are all in place, and it's one move. Otherwise nothing changes.
- *Only tested.* The tests check that the search finds a paving, keeps the symmetry, adds only what reaches inside and its copies, and favors decagons, and that a change calls it off. Its time limit, and paving with no worker, were only tried by hand.

**Repeat and Mirror copy a move round the pivot.**

- *Proved.* The copies are the piece's exact turns and reflections about the pivot, each once. Those that are off the grid are left out, and with the pivot at the center there are none of those. The courtyard accepts all of a move's tiles, and a copy on the grid is left out only if it has no room. The move counts just those as having no room, and never one that's off the grid. A move is refused only if the piece has no room, or if copies that do have room would pass 600 pieces. That refusal correctly counts the pieces that it would lay, and those that there's still room for.
- *Only tested.* The tests check the order of the copies, which turns suit which piece, how many copies are off the grid, and that a move lays just what its preview showed. The same goes for finding the copies to lift, the warning that some are left out, the Repeat that it suggests, and the wording of a refusal.

**Moving the pivot isn't a move.**

- *Proved.* Choosing a piece puts the pivot exactly in its middle, which is the mean of its corners. Choosing it again, or bare ground, puts the pivot at the center. That changes nothing else in the game, Undo's history included. A move leaves the pivot alone, and so does undoing it. In the tab where you choose them, a new start, a puzzle, and Undo or Redo across a new start put it at the center.
- *Only tested.* The tests check which piece is pointed at, the mark and the advice, that the pivot isn't saved or put in a drawing, and that Pave ignores it.

**A saved courtyard comes back the same.**

- *Proved.* Every courtyard reads back from its plan, with its wall.
- *Only tested.* The tests check that the plan is saved after each move, is found again in a drawing, and is kept where a crash can't lose it. They also check that a tab doesn't save over another's moves, which holds unless both move within a few milliseconds.

**The last eight courtyards that you replaced are kept.**

- *Proved.* Adding one to New's list keeps it and the seven newest that were there, each with its Repeat and Mirror.
- *Only tested.* The tests check that New and opening a drawing add your courtyard, unless it's a ready-made design or the very one that you start, and that it comes back with its Repeat and Mirror. They also check that nothing is saved over it until it's listed, and that a failed save leaves what was saved as it was.

**Undo takes back a move.**

- *Proved.* Straight after a move, Undo restores the board and leaves Repeat and Mirror alone. Straight after a new start, it restores your own courtyard, with the Repeat and Mirror that it had. Redo and Undo cancel each other exactly, Repeat and Mirror included, except that a pivot which they put back at the center stays there.
- *Only tested.* The tests check that earlier moves and starts are remembered too, up to 200, and that Repeat and Mirror are saved, and shared between tabs.

**A puzzle keeps to its stock, and your own courtyard waits.**

- *Proved.* No more pieces of a kind can be laid than are in stock, and the ruin's own can't be lifted, even by way of Undo. Starting a puzzle, playing it and going back by My courtyard change neither your own courtyard nor its history. Leaving by New or a drawing is a new start, which does replace your own.
- *Only tested.* The tests check that a puzzle is never saved over your own courtyard, and that each can be solved. The same goes for its hints, how they move the view, and when it counts as solved.

Aiming is only tested. The tests check that a click lays or lifts what's outlined after the view has moved, that the second half of a double click in a dialog is dropped, and what the advice says.

The tests of random play read the board back from the SVG after each move, and work out from it what the totals, the saved plan and a puzzle's stock should be.

## The rules

### Pieces, water and flowers

- A piece is refused if it would overlap another. It's also refused if it would be askew, meeting another along only part of a side, since their lines couldn't join. Lifting pieces may leave islands.
- A courtyard holds up to 600 pieces, each within 10,000 steps of the center. A move that would pass 600 is refused whole, since part of a ring would spoil the pattern. The page says how many pieces it would lay, and how many more there's room for. Only at 600 does it say that there's no room.
- A ribbon holds water just when it's closed and its middle line stays inside any wall, never touching it.
- A decagon's or a pentagon's star flowers just when one or more of the piece's sides reach inside the wall, and each of those has a neighbor. A side reaches inside if some of it is inside, and touching isn't enough. With no wall, the star needs a neighbor on every side.

### Repeat, Mirror and copies

- Repeat turns a move round the pivot, and Mirror reflects it in the upright line through the pivot, for laying and lifting alike. A move lays just the pieces that its preview showed.
- A copy is left out if it has no room, or if it's off the grid. That means that its corners can't be stored exactly, and no chain of pieces could ever join it to the rest.
- Only the turns and reflections that bring the pivot's own piece onto itself stay on the grid. That's all of them for a decagon. A pentagon has ×5 and Mirror, and the other pieces have ×2, and Mirror if they stand upright or lie level.
- The advice says beforehand how many copies will be left out. It counts those that are off the grid apart from those with no room, wherever they'd fall, and says that they "can't join up". It then suggests what suits the piece that the pivot was put on, even once that's been lifted: ×5 for a pentagon, ×2 for another that stands upright or lies level, and otherwise ×2 without Mirror.

### The pivot

- One tap moves the pivot, since there's nothing to preview, and a double click or a double tap counts as one. Any piece whose middle is at the pivot counts as the same piece, so choosing it puts the pivot back.
- Moving the pivot isn't a move, and isn't saved. It changes no piece, no total and nothing that Undo would do, and it doesn't call Pave off. The wall and Pave keep to the center, wherever the pivot is.
- The pivot stays if you lift its piece, or undo or redo a move. It returns to the center on a reload, and by New, a drawing, a puzzle, or Undo or Redo across a new start.
- Each tab has its own pivot. A tab can't tell another's move from a new start, so after either its pivot stays if that piece is on the board, and otherwise returns to the center.
- The pivot is marked while Repeat is above ×1, Mirror is on or you hold the Pivot tool, and never in a drawing or in New's pictures. Puzzles have no Pivot tool and no mark.

### The wall

- The wall never moves, removes or refuses a piece. It belongs to the courtyard, and changing it is a move. Ready-made designs, puzzles and older saves have none.
- A wall is from 4 to 30 sides of a piece across. A new one is 20 wide, and an Oblong 14 high, until you change that. Changing between Round and Oblong keeps the width. A size is taken at Enter, at a step of its arrows or on leaving its field, and a wrong one is put back.
- What's outside the wall is dimmed on the board, and cut off in a drawing and in New's pictures. Paths and pieces are counted inside and out. Strollers turn back at the last seam before the wall.
- The page says "Finished" just while no bare ground is left inside the wall, however thin.
- A dead end is a free side that reaches inside, where every piece, however turned, would overlap or be askew. The board marks and counts them. The advice warns of a move that makes new ones, after anything that it says about copies.

### Pave

- Pave finishes the courtyard in one move, within five seconds, or changes nothing. It keeps your pieces, and adds only pieces that reach inside, and their copies. It favors decagons, and begins with one at the center if no piece reaches inside.
- If your pieces have the symmetry that Repeat and Mirror show, round the center, so has the result. If they lack it, Pave lays no copies.
- Changing the courtyard, Repeat or Mirror while Pave is working calls it off.

### Aiming and the advice

- Whenever the view moves under a resting mouse, the outline, the advice and the click go by what's now under it. An aim that the arrows or a finger set stays on its place, and a move's message stays until you aim again.
- After a dialog, the arrows or a finger, a resting mouse takes the aim back when it clicks or you zoom, unless an aim of theirs is still set. A click then takes that aim if it's in sight, and otherwise only aims at what's under the mouse.
- With Trace, aiming at a ribbon by mouse, arrows or touch replaces any earlier message with that ribbon's description.
- Holding Enter down counts as one press.
- When a click or a tap closes a dialog, the second half of a double click or double tap does nothing to what was behind it. A press counts as that second half if it's within 25 pixels of the first, and comes within half a second after the dialog has gone.

### Puzzles and hints

- A half-done puzzle isn't kept. A reload, leaving it or choosing it again starts it afresh.
- Hint moves the view until all of its outline is in sight, clear of the advice and the buttons. It zooms out only if it must, and never zooms in. If the outline already has 8 pixels to spare all round, the view stays still. In a window so small that the page scrolls, Hint also scrolls back to the ground.

### Undo, new starts and earlier courtyards

- Changing Repeat or Mirror isn't a move, and undoing or redoing a move leaves them alone. When Undo or Redo brings a courtyard back across a new start, it has the Repeat and Mirror that it had when it last left the board.
- New lists the last eight courtyards that you built and then replaced. Replacing a ninth drops the oldest, and only a saved drawing lasts for good.
- An earlier courtyard has the Repeat and Mirror that it had when it was last put on the list. Opening a drawing leaves them alone, and so does an earlier courtyard that was saved without them.
- Starting the very courtyard that you have replaces nothing, even from inside a puzzle. It sets its Repeat and Mirror, puts the pivot back at the center, adds nothing to undo, and leaves the list exactly as it was. For the list, it's also the same courtyard if its pieces were laid in another order.

### Saving

- The browser keeps your own courtyard, the earlier ones that New lists, and which puzzles you've solved. It doesn't keep Undo's history, which a move in another tab also clears.
- A new start is saved whole or not at all, so the oldest earlier courtyard is dropped only once the new one is saved too.
- With no room to list your courtyard, a new one still takes the board, but isn't saved. The page says that your changes couldn't be saved, and New shows the list as it will be. A reload brings yours back, with its Repeat and Mirror. Once there's room, your next move lists the old one and saves the new.
- If you go back to a courtyard that couldn't be listed, it no longer counts as replaced, and your moves on it are saved if there's room.
- A tab whose changes couldn't be saved never saves over what another tab has saved since. It either follows that tab, or goes on saying that it can't save until it's reloaded.

### Small windows

- A phone that's held sideways, from 568×320 to 844×390, shows every control, the totals and a puzzle's goal without scrolling, and nothing covers anything else. The motto and a puzzle's story go, and on the shortest so does the title.
- On any phone, the wall's settings are behind one button. In a window under 784 pixels high, the motto makes way for them.

## Limits

### Saving and drawings

- Opening the oldest of eight earlier courtyards drops it from the list if it replaces unlisted work, so after Undo and a reload it's gone.
- An empty courtyard that has a wall counts as your work, so New lists it as "0 pieces", and it can push a real one off a full list.
- A crash keeps your pieces, but can lose a recent change to their Repeat and Mirror.
- A drawing that another program has edited may not open, as when its `<desc>` has gained an attribute.

### Several tabs

- Another tab's New leaves your pivot off center if the new courtyard has a piece in the same place, and any move there puts it back at the center if you've lifted its piece.
- If a tab has missed another's move and its own move is then refused, no reason shows.

### Pave and dead ends

- Pave gives up after trying 20,000 pieces at ×1, or about 4,000 at ×10 with Mirror, or after four seconds if that comes first. It's likeliest to miss a paving among many scattered islands, or one that needs nearly all 600 pieces, as when copies have to fill the corners of a large Oblong.
- If Pave's worker can't be loaded, it tries a fifth as many pieces. If the worker is only slow to load, as on a stalled connection, Pave says "No paving found" and advises lifting pieces, though they aren't to blame.
- At its own repeat, the Winding stream isn't paved in the largest Oblongs, such as 26 by 26, 30 by 30 or 18 by 30.
- The Lace fountain has 20 dead ends in a new Round wall, so Pave first asks for a piece to be lifted.
- "0 dead ends" can show on a courtyard that can't be finished, with nothing to show where, since a gap may lead to a dead end only a move or two later.

### Puzzles

- Dragging a puzzle's last piece of a kind from the tray lays it, but the advice says "You have no more of those.", and the spent piece stays in hand.

## The code

`stet test` runs the tests, which need Chromium, and `stet prove` proves the claims. `stet release` writes the site to site/dist.

The code is all in site/src.

| Part | Files |
|-|-|
| Exact rules | golden, point, kind, hull, tile, wall, courtyard, gaps, strap, ribbon, star, pivot, symmetry, plan |
| For proofs alone | geometry, and the lemmas in proofs/ |
| The game's rules | fitting, paver, stops, design, puzzle, game, shelf, backlog, tally |
| Geometry for drawing | plane, pattern, path, picture, frame, sight, route |
| The game in play | yard, scene |
| What the browser keeps | keeping, progress |
| Input, and what comes of it | pointing, echoes, commands, aim, hand, message, camera, paving |
| Views | app, board, garden, flowers, masonry, life, preview, tray, walling, toolbar, advice, sheet, help, gallery, puzzling, drawing, saving |

Every change to the game goes through yard.stet, and scene.stet works out what follows from the board. keeping.stet says why a failed save never costs a courtyard, aim.stet who has the aim, and message.stet when a message goes.

A .tests file is named for the module or the subject that it tests. Five of them only help the others. playing has the steps and questions of the page tests, samples has courtyards to work on, and survey reads the board back from the SVG. measuring and kaleidoscope are slow models of the wall and of copies. Those models, geometry.stet and the spec functions stay apart from the code that they check, however alike they look.

The page uses Stet's look, icons, dialog, toasts, tooltips, shortcuts, the file button of uploads, extra/undo, extra/gestures and the buttons of extra/zoomable. It leaves out the Zoomable frame, which is for a picture with edges, as this ground has none. It tells a double click through a dialog without extra/gestures' Taps, which hears only one element's events, and only once a press is over. On a phone the wall's settings are in the same dialog as New and Puzzles use, and not in a popover, so that they don't lie over controls that still work.
