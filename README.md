# A Wall Without Gaps

A puzzle about pictures that can grow or shrink, but never change shape. Dock them beside and above
one another until they make one block with exactly the frame's proportions. There are 24 walls in
four rooms, a daily wall, and surprise walls in three sizes. Each has its own address to send a friend.

It's a web page of HTML and SVG, written in Stet. Stet's pages are experimental, and this one has
been tried only in Chromium.

    stet run --watch                  # serves it at http://127.0.0.1:8080 (needs Node 22.15)
    stet prove --thorough             # proves the claims
    stet test --thorough --scripts    # runs the tests, some of them in Chromium
    stet release                      # writes a static site to site/dist

## How to play

- **Dock.** Drag a picture to a dot, or click one and then the other. A gold outline shows which
  picture or group it will rest against, and the placard shows what would come of it.
- **Group.** Pictures that are docked on the floor move as one. In the frame, a brass clip carries
  the two parts that it joins. Click a group, and a button offers to take it apart.
- **Small pictures.** A clip that would cover a picture's middle moves aside, and hangs from its
  seam by a cord. A picture that's too small to hit gets a tag on a cord, which shows the picture
  and carries it.
- **Swap.** Drop a picture on the middle of one that's in the frame.
- **Mind the gap.** It's labeled with its own shape, which is the shape that you still need. If it's
  too thin for that, the stage says "A hair too wide" or "A hair too narrow".
- **Demands.** A picture with a crown has to be the largest. Two with linked rings have to touch.
- **Hints.** Press Hint, or H, to learn whether your frame is on the way or at a dead end. Press it
  again for one step, which is marked on the stage. Make it yourself, or press "Do it".
- **Postcards.** When a wall is finished, "Save a postcard" downloads it as a PNG, to print at six
  inches by four or to send to a friend.
- **Keys.** Tab and Enter pick up, the arrows aim, Enter docks and Escape puts back. "How to play"
  lists the rest.

Progress is kept in the browser, and "All walls" leads back to any wall that's unfinished.

## The rules

The brief leaves some things open, and these are the choices that were made.

- Largest means the most area. A tie isn't enough.
- Touching means sharing some length of edge. A corner isn't enough.
- Pictures can't be turned.
- A piece docks along the whole side of a picture, or of a run of neighbors in a row or a column.
- An arrangement is whatever docking can build. So a pinwheel, which has no straight seam right
  across it, doesn't count. No wall needs one.
- Where four pictures meet at a point, the dots, the clips and the hints follow how they were docked,
  as two rows or as two columns.
- After a picture's name, a screen reader is told its shape and where the stage shows it, as in
  "3 by 1, on the floor with the Moon, in a group of 4 by 1". What's in hand is shown on the floor,
  and is told so. A clip or a tag tells the shape of what it carries.
- Putting a piece back where it was is no move, and leaves Undo and Redo as they were.
- "Start over" takes one press, and can be undone. It keeps its place beside Hint, and is disabled
  while a piece is in hand. So it's never where "Put down" or "Take apart" just was, in any window.
- "Next wall" can overlap the place of the next wall's "Start over", and Undo mends a stray press.
- If another tab has moved this wall's pictures, its board wins over a step that was begun here.
- A wall's address always means the same wall, since links and saves hold nothing else.
- A damaged field in a save costs only that field, and a damaged block's pictures go back to the
  floor. A save that's cut short, or otherwise isn't a JSON object, isn't salvaged. It counts as
  empty, and its text is set aside under the key "walls.unread", with no message.
- Under "Unfinished", the catalog lists each surprise, and each daily wall but today's, that's begun
  and has never been solved. Begun means that it now has a picture in the frame or a group on the
  floor, so a hint isn't enough. Today is the player's own date as the catalog opens.
- Daily walls are listed first, the latest date first. Then come the small, medium and large
  surprises, each by rising number. A saved entry that names no wall is passed over, and so is one
  such as "small-07", which isn't the key that its wall is saved under.
- Opening the catalog changes nothing that's saved. Its count is of the 24 numbered walls.
- On a phone the dots are drawn smaller, and crowded ones smaller still, but they reach as far. While
  they show, a small picture in the frame hides its labels.
- In a window of 390 by 800, the stage, "Fill the frame", the hint and the buttons are in sight
  together. So are "Next wall" and "Save a postcard". The rest of the placard may need a scroll, and
  in a smaller window so may any of it.
- Text grows with the browser's font size. Up to a size of 32, in a window that's 390 wide or more,
  every button fits the window's width, in the dialogs too, though it may need a scroll down.
- The letter shortcuts need a Latin keyboard layout.
- A picture's shape label is in its bottom left corner. If a clip or a tag would cover it there, it
  moves to a clear corner, or else to any clear place on the picture. If there's none, it goes where
  it's least covered. The clips stay where they are.
- A crown or rings sit beside the shape label. If they'd be under a clip or a tag there, or off their
  picture, they move to a clear place on it, and so does the label if that's the only way to fit
  both. With no room for both, the label comes first, and they go where least of them is hidden.

### Saving

These must always hold:

- While the browser has room, every move is saved, whatever failed earlier.
- A solved wall is never lost to another tab's save, and one tab never wipes out another's work on a
  different wall.

And the rest:

- If a save fails, a notice says so. The tab keeps what it couldn't save, the choice of sound too,
  and saves it all with its next move that has room. The notice then goes, until the next failure.
- On a phone, that notice covers the placard's buttons until it's dismissed.
- If another tab has meanwhile saved a move on the same wall, its board wins. A wall that was solved
  in either tab stays solved.
- Erasing the site's data erases what was saved, in open tabs too, but not what's waiting to be.
- A browser has no lock on its storage. So of two tabs' moves within a few milliseconds, one can be
  missed. If that one solved a wall, the wall is saved as solved with that tab's next move.

### Hints

The frame is *on the way* if the other pictures can be docked into it, one by one, to solve the
wall, with nothing in it taken out or swapped. Any answer counts, and so do the demands. An empty
frame is on the way, and how the floor is grouped makes no difference.

The first press gives the first of these verdicts that's true, and the second adds its step.

| The verdict | When | The step |
|-|-|-|
| "You're on the way." | The frame is on the way | Docks a floor group whole, if any can be docked so as to stay on the way. If there are groups and none can, takes one apart. With no groups, docks one picture. Into an empty frame, docking is hanging |
| "A dead end, but one swap would mend it." | Swapping two of the frame's pictures would put it on the way | Such a swap |
| "A dead end. 2 pictures have to come down." | That's the fewest whose removal leaves it on the way | Puts down one of such a set |

These must always hold:

- A verdict is true. "On the way" is said exactly when some answer can be reached, and the number is
  the fewest.
- From any board, following the steps solves the wall, in at most twice as many steps as it has
  pictures.
- Asking for a hint moves nothing, and "Do it" makes only the step shown, on the board that it was
  given for.

And the rest:

- Hints are unlimited, on every unsolved wall. On a desktop they come within half a second, and a
  phone may take longer. Further presses add nothing. The same board always gets the same step,
  whatever the order of the blocks on its floor.
- "Do it" is an ordinary move, which is saved, can be undone and can solve the wall.
- A hint goes when the board changes, by a move, Undo, Redo, Start over or another tab, and when the
  player leaves the wall. It doesn't come back with the board.
- Picking up, aiming and putting back keep a hint. With a piece in hand, it's about the board before
  that was picked up, and "Do it" first puts the piece back.
- If the step's piece is in hand, its dot stands out, on top of the others. Either picture of a swap
  counts. Putting down and taking apart have no dot, so their button stands out.
- A screen reader is told the verdict and the step as they appear.
- Asking saves nothing. An old save's count of hints is ignored, and the rest of it is kept.
- If a press finds that another tab has moved the pictures, it shows that board, and gives no hint.

### Postcards

These must always hold:

- A postcard shows the arrangement that was in the frame at the press, under that wall's name.
- Making one changes nothing: not the board, Undo, Redo or what's saved.

And the rest:

- "Save a postcard" is offered exactly when the placard says "Not a gap in sight.". "Next wall" is
  the main button.
- Each press downloads one PNG, named after the wall's address, as in `wall-small-27.png`. Holding a
  key down is one press.
- It's 1800 pixels wide and 1200 high, in any window, and no pixel is transparent. It has only the
  pictures, with no frame, labels, crowns, rings or clips.
- It records its resolution, once, as 300 dots an inch both ways. So its actual size is six inches by
  four.
- The wall is as large as fits, and is never turned. One that isn't 3:2 is in the middle, between
  two margins of the placard's cream.
- Each edge is put on the nearest whole pixel, so that no hairline shows. A picture's width or
  height can therefore be off by less than a pixel.
- If it can't be made, nothing is downloaded, and the placard and a screen reader say "The postcard
  couldn't be made." They do so even if the player has moved on since the press. That goes at the
  next try, or when the board or the wall changes. A picture that hasn't come after 30 seconds counts
  as one that won't load. While a picture's request hangs, trying again may fail again.

### What's proved

The proofs are about the puzzle's rules. None says what's drawn or read out, which move a click
means, or what Undo and Redo do. Nor do they rule out stopping with an error.

Layout:

- A block, which is any pictures docked together, has no gaps and no overlaps. Its pictures lie
  inside it, none covers another, and their areas add up to its own.
- It's laid out as it was docked. A row's parts run from left to right at one height, a column's
  from top to bottom at one width, and each picture fills its place at its own shape.
- Widths add in a row, and heights in a column, so a block has the same shape at any size.
- The whole numbers that measure a block stay under a limit that's set by its pictures' shapes. By a
  sum done by hand, ten pictures can't overflow, and a test checks that no wall has more. An overflow
  would stop with an error, and not give a wrong answer.

Moves:

- After any move, each of the wall's pictures is in exactly one place, in the frame or on the floor.
- Docking puts a picture or a group on the chosen side of its target, with nothing between them.
  Hanging and putting down take it to the empty frame or the floor, and taking apart leaves it as
  single pictures. Swapping exchanges two pictures' places. None of them rearranges anything else.
- A picture that's docked to the left of another is laid out wholly to its left, and likewise for
  the other sides.

Where a move puts things is proved when the piece comes from the frame or is one whole block on the
floor, and its target is a rectangle. That the page offers only such moves is tested. The order of
the blocks on the floor isn't proved.

The judge:

- A wall is solved if and only if the block has each picture once, has exactly the frame's
  proportions, and meets every demand. So a near miss never counts, and every block that fits does.
- A demand counts as met exactly when its picture is largest, or its two touch, as defined above.
- The gap's shape is exact: docking a piece of that shape there would give the frame's proportions.

Saving:

- A saved solution counts if and only if it reads as a block that solves its wall.
- A wall's record takes a solved board as its solution. An unsolved board leaves that as it was.
- When a tab takes in another's save, a wall that's solved in either stays solved. Where only one of
  them has changed a wall, that one's board is kept.

The rest of saving is only tested: that a tab knows what it has saved, and takes in the others' saves
before its own, and whose board wins where both have moved. So is that each move reaches the
browser's storage, under the right wall, and that the board and the solution read back as they were.

Hints:

- The search finds every answer to a wall, and nothing else.
- A solved board gets no hint. Any other gets the first of these verdicts that's true:
  - "On the way": the frame is empty, or it's part of an answer. That is, in some answer each of
    the frame's pictures is on the same side of each other one as it is now.
  - "One swap": swapping two of the frame's pictures would put it on the way.
  - So many "have to come down": that's the fewest whose removal would put it on the way.
- A step that docks or hangs a piece leaves the frame on the way. Each is tried out and checked before
  it's offered.
- "Do it" changes nothing unless the board is the one that the hint was given for.

It's only tested that the dots can always finish a frame that's on the way. So is the rest about
steps: that there always is one, which is chosen, that a swap or a putting down is the one that the
verdict means, and that the steps solve the wall within their limit.

The list of unfinished walls:

- It has each saved surprise and daily wall that counts as unfinished, once, apart from today's.
  It has nothing else, and it's in the order given above.
- No wall on it has a saved solution that counts.

Telling whether a saved board is begun or solved, reading a wall's key, and finding today's date are
only tested.

Postcards:

- Each picture's place on the card is its place in the layout, with the wall as large as fits and in
  the middle, and with each edge on the nearest pixel.
- The places stay on the card, none overlaps another, and they leave out no pixel of the wall.
- Saving a postcard never reads or writes the browser's storage.
- A press downloads one file at most, and none if the painting reports a failure.

Painting the pictures into those places is only tested. So are which arrangement and name a postcard
gets, that a held key is one press, and that the board stays as it was. That a picture which won't
load is reported as a failure has only been tried by hand.

### What's checked at run time

Every wall has an answer, because it's built round one, which the judge checks each time that a wall
is made. A board that's read from a save is checked to have each picture once.

### What's only tested

- That the frame's dots offer every way to dock a picture or a group, once each, and that each dot
  docks on the side that it marks. This is tried on random boards. A block on the floor has dots
  only on its outside.
- That no picture is stretched or cropped on the screen. Chromium measures finished and unfinished
  blocks, the gap, groups on the floor, a drag and the small copies, on a desktop and on a phone
  either way up. test/artwork.stet checks each picture file's shape.
- That every picture, clip, tag and dot can be hit. This is worked out for random boards on all 24
  walls, and a few crowded ones are tapped in Chromium. On one board, a finger drags to each docking
  dot.
- That what a screen reader is told of a picture, a clip or a tag is what Chromium draws. This is
  tried on a random board of each wall, through a move, Undo and Redo. The tests read each
  `aria-description`, and no real screen reader has been tried.
- That a verdict agrees with trying every dot with every picture, on random boards of all 24 walls
  and of small and medium surprises. Steps are checked that way too, on walls of up to six pictures.
- That following the steps solves a wall in two for each picture at most. This is tried on random
  boards of all 24 walls and of surprises, and on every full frame of three small walls.
- That a board gets the same hint after a reload, what a hint says and marks, when it goes, and that
  asking saves nothing. The tests see that it's put in a status, which a screen reader should read.
- That at 390 by 800 the stage, "Fill the frame", the hint and the buttons are in sight, on a random
  board of each wall. On one crowded board, every dot is tapped just outside its smaller face.
- That "Start over" is a finger's width to one side of "Put down" and "Take apart", in 36 windows.
  On a phone either way up, each of those is tapped twice.
- That every button fits and can be pressed at font sizes of 24 and 32. test/large_text.mjs tries 17
  windows, with a piece in hand, a hint, a solved wall, the notice and both dialogs.
- That a shape label is clear of the clips and tags wherever its picture has room for it, inside a
  small margin. This is compared with trying every place, on random boards of all 24 walls. Chromium
  measures three boards.
- That a crown or rings are on their picture and clear of the clips, the tags and the label, wherever
  there's room for both. This is compared in the same way, and Chromium measures one board.
- That a postcard is 1800 by 1200 and opaque, with each picture in its place and no hairline. The
  tests read the pixels of the file that Chromium downloads, for all 24 walls. On one wall each, they
  check that it's sharp, is the same in three windows, and has no crown, rings or labels.
- That each of those files is a sound PNG that prints at six inches by four, and that marking one
  changes nothing else in it.
- When a postcard is offered, its name, that it's of the wall at the press, and that it changes
  nothing. A failure is tested with a painter that's made to fail, since a test can't stop a picture
  from loading. A missing, a damaged and a stalled picture were each tried by hand on the built site.
- That the frame has room, in windows from 320 by 256 pixels up.
- That an address keeps its wall. The 24 numbered walls, 200 surprises of each size and a year of
  daily walls are pinned.
- That making a surprise wall comes to an end, and that the placard's ticks agree with the judge.
- That any board reads back as it was saved, and that damage costs no other block, field or wall.
- That nothing is lost while the storage fills up and is emptied. Three tabs make random moves on two
  walls, and are compared with a plain model after each.
- That the catalog shows the unfinished walls and leads back to them, that 200 of them fit a phone,
  and that opening it leaves the saved text as it was.
- Dragging, touch, keys, undo, hints and addresses, with two tabs too, even where one misses the
  other's save. All 24 walls are played to their end in Chromium.

Nothing tests how the sounds sound, or the animations. A hint's speed was measured by hand, in
Chromium on a desktop. It took 0.13 s on wall 24, the only one with seven pictures, and 0.05 s at
most on three walls of six. Each hint searches afresh, and a wall of eight would take far longer.
A postcard usually took under 0.1 s, and now and then a second or so.

## The code

| In site/ | What it has |
|-|-|
| src/rules/ | The puzzle, in whole numbers, with nearly all the claims. Start at layout.stet. What the claims mean by a block, a side and a move is in meaning.stet, sides.stet and moves.stet. Hints start at hint.stet, and truth.stet says what a true verdict is. postcard.stet lays out a postcard, and resolution.stet marks its file |
| src/scene/ | Where pictures, labels, handles, dots and a hint's marks are drawn, and which dot a pointer means |
| src/state/ | The game, the hand, dragging, keys, the hint, saving, postcards and the list of unfinished walls. progress.stet merges other tabs' saves |
| src/views/ | The stage, the placard and the dialogs, each with its style sheet |
| public/pictures/ | The eighteen pictures |

It uses Stet's look, icons, dialog, tooltips, shortcuts, extra/undo and extra/sortable/dragging. It
leaves extra/sortable's lists, which reorder rows where this docks in two directions, and
extra/gestures, since nothing pans or zooms. It leaves toasts too, since its news belongs on the
placard, where it stays for as long as it's true.
