# A Wall Without Gaps

A puzzle about pictures that can grow or shrink, but never change shape. Dock them beside and above
one another until they make one block with exactly the frame's proportions. There are 24 walls in
four rooms, a daily wall, and surprise walls in three sizes. Each has its own address to send a friend.

It's a web page of HTML and SVG, written in Stet. Stet's pages are experimental, and this one has
been tried only in Chromium.

    stet run --watch                  # serves it at http://127.0.0.1:8080 (needs Node 22.15)
    stet prove --thorough             # proves the claims
    stet test --thorough --scripts    # runs the tests, some of them in Chromium
    stet release                      # writes a static site to site/dist

## How to play

- **Dock.** Drag a picture to a dot, or click one and then the other. A gold outline shows which
  picture or group it will rest against, and the placard shows what would come of it.
- **Group.** Pictures that are docked on the floor move as one. In the frame, a brass clip carries
  the two parts that it joins. Click a group, and a button offers to take it apart.
- **Swap.** Drop a picture on the middle of one that's in the frame.
- **Mind the gap.** It's labeled with its own shape, which is the shape that you still need.
- **Demands.** A picture with a crown has to be the largest. Two with linked rings have to touch.
- **Keys.** Tab and Enter pick up, the arrows aim, Enter docks and Escape puts back. "How to play"
  lists the rest.

A hint sketches one more picture of one answer. Progress is kept in the browser.

## The rules

The brief leaves some things open, and these are the choices that were made.

- Largest means the most area. A tie isn't enough.
- Touching means sharing some length of edge. A corner isn't enough.
- Pictures can't be turned.
- A piece docks along the whole side of a picture, or of a run of neighbors in a row or a column.
  So a pinwheel, which has no straight seam right across it, can't be built. No wall needs one.

### What's proved

- A block has no gaps and no overlaps. Its pictures lie inside it, none covers another, and their
  areas add up to its own.
- After any move, each of the wall's pictures is in exactly one place, in the frame or on the floor.
- A wall is solved if and only if the block has each picture once, has exactly the frame's
  proportions, and meets every demand. So a near miss never counts, and every block that fits does.
- A demand counts as met exactly when its picture is largest, or its two touch, as defined above.
- The gap's shape is exact: docking a piece of that shape there would give the frame's proportions.
- A saved solution counts only if it solves its wall.

The proofs are about calls that return. Arithmetic that overflowed would stop with an error and not
give a wrong answer, and the seven pictures of the largest wall are far too few to cause that.

Two rules are kept without a proof of their own. A picture can't be stretched or cropped, because
its tile has just one scale. And every wall has an answer, because it's built round one, which the
judge checks each time that a wall is made.

### What's only tested

- That a move puts a piece where it was aimed, and that a row is laid out in its own order.
- That the dots offer every way to dock a picture, once each.
- That making a surprise wall comes to an end.
- Everything that's drawn, which uses floats. Tests play all 24 walls in Chromium and measure a
  finished one, and test/artwork.stet checks each picture file's shape.
- Dragging, touch, keys, undo, hints, addresses and saving, with two tabs or damaged saves too.

Nothing tests how the sounds sound, or the animations.

## The code

| In site/ | What it has |
|-|-|
| src/rules/ | The puzzle, in whole numbers, with all but one of the claims. Start at layout.stet |
| src/scene/ | Where things are drawn, and which dot a pointer means |
| src/state/ | The game, the hand, dragging, keys and saving |
| src/views/ | The stage, the placard and the dialogs, each with its style sheet |
| public/pictures/ | The eighteen pictures |

It uses Stet's look, icons, dialog, tooltips, shortcuts, extra/undo and extra/sortable/dragging. It
leaves extra/sortable's lists, which reorder rows where this docks in two directions, and
extra/gestures, since nothing pans or zooms. It leaves toasts too, since its news belongs on the
placard, where it stays for as long as it's true.
