# Courtyard of Woven Stars

A garden to lay from the five girih tiles of Persian architecture. The lines on the tiles run on across every seam. A ribbon that closes fills with water and goldfish, an enclosed star becomes a flower bed, and the other ribbons stay paths for strollers.

It's a page of HTML and SVG, written in Stet. Stet's pages are experimental, and this one has been tried only in Chromium.

    stet run --watch    # serves it at http://127.0.0.1:8080 (needs Node 22.15 or later)
    stet test           # needs Chromium too
    stet prove
    stet release        # writes the site to site/dist

## How to play

- **Choose a piece and click beside a free edge,** or drag it there from the tray. R or a right click turns it. On a touch screen, one tap shows the piece and a second lays it. The arrows and Enter work too, and ? lists the keys.
- **Repeat and Mirror** copy each move round the center, which makes ribbons much easier to close. For a first pool, choose New and Lone star, and lay a pentagon and then a long hexagon.
- **Lift** takes pieces out, and **Trace** shows where a ribbon goes. Drag to pan, and scroll or pinch to zoom.
- **Puzzles** has six ruined courtyards to bring the water back to, with hints.
- **Save drawing** downloads an SVG, which New can open again.

The browser keeps your own courtyard, and which puzzles you've solved. It doesn't keep Undo's history, or a puzzle that's half done.

Where the brief is silent, these were the choices:

- A star counts as enclosed once its decagon or pentagon has a neighbor on every side.
- A piece is also refused if it would meet another along only part of a side, since their lines couldn't join.
- A copy that has no room is left out, and the page says so beforehand.
- Lifting pieces may leave islands.
- A courtyard holds up to 600 pieces, each within 10,000 steps of the center.

## The rules, and how they're kept

The proofs cover calls that return. They don't rule out a panic or an endless loop.

| Rule | Proved | Only tested |
|-|-|-|
| Corners are exact, so a ring of tiles closes without drift. | A corner is four whole numbers. Every tile's outline ends where it began, a tile that's set against a side shares that side exactly, and turns add up exactly. Numbers of the form a + bφ are put in their true order, for any b up to 800,000. | That the four numbers mean the place that trigonometry gives, that a ring of pentagons closes, and that the courtyard's limit keeps b in that range. |
| A piece that would overlap another is refused. | In every courtyard, including one that's read from a file, a straight line runs between any two tiles, taking a bow tie as its two halves. A tile is refused for overlap just when there's no such line along one of the tiles' five directions, and a refusal changes nothing. | That this agrees with measuring the area that two tiles share, which also checks where a bow tie is cut. Finding tiles that meet along part of a side, and choosing the side to snap to. |
| Every ribbon alternates over and under. | A ribbon's crossings alternate along its length, and on round the join if it's closed. | That the two ribbons at a crossing are on different levels, that ribbons run straight across seams, and that the drawing shows every crossing so. |
| Only closed ribbons hold water. | In a ribbon that holds water, every strap leads into another. A ribbon is left dry only if it comes to a side with no strap beyond it. | That each strap of each tile is in exactly one ribbon, and that just the closed ones are drawn as water. |

Flower beds, totals, repeats, puzzles, saving and all of the controls are only tested.

## The code

It's all in site/src.

| Part | Files |
|-|-|
| Exact rules | golden, point, kind, hull, tile, courtyard, strap, ribbon, star, symmetry, plan |
| The game | fitting, stops, design, puzzle, tally |
| Geometry for drawing | plane, pattern, path, picture, frame, route |
| State and input | yard, hand, camera, pointing, commands |
| Views | app, board, garden, flowers, life, preview, tray, toolbar, advice, sheet, help, gallery, puzzling, drawing, saving |

The page uses Stet's look, icons, dialog, toasts, tooltips, shortcuts, the file button of uploads, extra/undo, extra/gestures and the buttons of extra/zoomable. It leaves out the Zoomable frame, which is for a picture with edges, as this ground has none.
