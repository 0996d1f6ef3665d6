# A Wall Without Gaps

This is a puzzle for anyone who likes to reason about proportions. Its pictures can grow or shrink,
but never change shape. You dock them beside and above one another until they make one block that
fills a frame exactly. There are 24 walls in four rooms, a daily wall, and surprise walls in three
sizes, and each has an address that you can send to a friend.

It's a web page of HTML and SVG, written in Stet, and it keeps your progress in the browser. Stet's
pages are experimental, and this one has been tried only in Chromium.

## Solve the first wall

You need Stet, and Node 22.15 or later. Run this from the project's top folder:

    stet run --watch

Open <http://127.0.0.1:8080/?wall=1>. The frame is 5:3, and on the floor stand the Fox, which is
1:1, and the Cat, which is 2:3.

1. Click the Fox, and then the dot in the middle of the frame. The Fox grows to the frame's height,
   and the space that's left is marked "gap 2:3".
2. That's the Cat's shape. Click the Cat, and then the dot just right of the Fox.
3. At a height of 3, the Fox is 3 wide and the Cat is 2, which makes 5:3. The placard says "Not a
   gap in sight.", the count goes to 1/24, and "Next wall" takes you on.

You can also drag a picture to a dot, or drop it on the middle of one in the frame to swap them.
Pictures that are docked on the floor move as a group, and in the frame a brass clip carries the two
parts that it joins. A picture that's too small to hit gets a tag, which shows it and carries it.
With a keyboard, Tab and Enter pick up, the arrows aim, Enter docks and Escape puts back. "How to
play", on the page, explains the rest.

## Rules that must always hold

The first four are from the brief, SPEC.md.

1. A wall is solved only when its block has exactly the frame's proportions. They're kept as exact
   fractions, so a near miss never counts.
2. No picture is ever stretched or cropped.
3. Each of a wall's pictures appears once.
4. Any arrangement that meets the frame and its demands is accepted.
5. While the browser has room, every move is saved, whatever failed earlier.
6. A wall that was solved in any tab stays solved, whatever another tab saves, and one tab never
   wipes out another's work on a different wall.
7. A hint's verdict is true. "On the way" is said exactly when some answer can be reached, and the
   number of pictures that have to come down is the fewest.
8. From any board, following the hints solves the wall, in at most two steps for each picture.
9. Asking for a hint moves nothing, and "Do it" makes only the step shown, on the board that it was
   given for.
10. A postcard shows the arrangement that was in the frame at the press, under that wall's name.
    Making one doesn't change the board, Undo, Redo or what's saved.

## The other rules

### The puzzle

- A picture with a crown has to have the most area, and a tie isn't enough. Two with linked rings
  have to share some length of edge, and a corner isn't enough.
- Pictures can't be turned. A piece docks along the whole side of a picture, or of a run of
  neighbors in a row or a column.
- An arrangement is whatever docking can build. So a pinwheel, which has no straight seam right
  across it, doesn't count, and no wall needs one.
- Where four pictures meet at a point, the dots, the clips and the hints follow how they were docked,
  as two rows or as two columns.
- Putting a piece back where it was is no move, and leaves Undo and Redo as they were.
- A wall's address always means the same wall, since links and saves hold nothing else.

### The page

- While a piece is aimed, a gold outline shows what it will rest against, and the placard shows what
  would come of it. With a group in hand, a button offers to take it apart.
- The gap is labeled with its own shape. If it's too thin for that, the stage says "A hair too wide"
  or "A hair too narrow".
- A clip that would cover a picture's middle moves aside, and hangs by a cord, as a tag does.
- A picture's shape label is in its bottom left corner. If a clip or a tag would cover it there, it
  moves to a clear corner, or else to any clear place on the picture, or else to where it's least
  covered. The clips stay where they are.
- A crown or rings sit beside the label. If they'd be covered there, or off their picture, they move
  to a clear place on it, and so does the label if that's the only way to fit both. With no room for
  both, the label comes first, and they go where least of them is hidden.
- On a phone the dots are drawn smaller, and crowded ones smaller still, but they reach as far. While
  they show, a small picture in the frame hides its labels.
- "Start over" takes one press, and can be undone. It keeps its place beside Hint, and is disabled
  while a piece is in hand, so it's never where "Put down" or "Take apart" just was.
- "Next wall" can overlap the place of the next wall's "Start over", and Undo mends a stray press.
- In a window of 390 by 800, the stage, "Fill the frame", the hint and the buttons, including "Next
  wall" and "Save a postcard", are in sight together. The rest of the placard may need a scroll, and
  in a smaller window so may any of it.
- Text grows with the browser's font size. Up to a size of 32, in a window that's 390 wide or more,
  every button fits the window's width, in the dialogs too, though it may need a scroll down.
- After a picture's name, a screen reader is told its shape and where the stage shows it, as in
  "3 by 1, on the floor with the Moon, in a group of 4 by 1". What's in hand is shown on the floor,
  and is told so. A clip or a tag tells the shape of what it carries.
- The letter shortcuts need a Latin keyboard layout.

### Saving

- If a save fails, a notice says so. The tab keeps what it couldn't save, the choice of sound too,
  and saves it all with its next move that has room. The notice then goes, until the next failure.
- On a phone, that notice covers the placard's buttons until it's dismissed.
- If another tab has saved a move on a wall, its board wins over a move there that's unsaved or only
  begun. A press of Hint that finds such a move shows that board, and gives no hint.
- Of two tabs' moves within a few milliseconds, one can be missed, since a browser has no lock on its
  storage. If that move solved a wall, the wall is saved as solved with that tab's next move.
- Erasing the site's data erases what was saved, in open tabs too, but not what an open tab is
  waiting to save.
- A damaged field in a save costs only that field, and a damaged block's pictures go back to the
  floor. A save that's cut short, or otherwise isn't a JSON object, counts as empty. Its text is set
  aside under the key "walls.unread", with no message.
- An old save's count of hints is ignored, and the rest of it is kept.
- Neither asking for a hint nor opening the catalog changes what's saved.

### The catalog

- "All walls" opens the catalog, and its count is of the 24 numbered walls.
- Under "Unfinished" it lists each surprise, and each daily wall but today's, that's begun and has
  never been solved. Begun means that it now has a picture in the frame or a group on the floor.
  Today is the player's own date as the catalog opens.
- Daily walls come first, the latest first. Then come the small, medium and large surprises, each by
  rising number. A saved entry that names no wall is passed over, and so is one such as "small-07",
  which isn't the key that its wall is saved under.

### Hints

The frame is *on the way* if the other pictures can be docked into it, one by one, to make any
answer that meets the demands, with nothing taken out or swapped. An empty frame is on the way, and
how the floor is grouped makes no difference. The first press of Hint, or H, gives the first of these
verdicts that's true. The second adds its step, and marks it on the stage.

| The verdict | When | The step |
|-|-|-|
| "You're on the way." | The frame is on the way. | It docks a floor group whole, if any can be docked so as to stay on the way. If there are groups and none can, it takes one apart. With no groups, it docks one picture. Into an empty frame, docking is hanging. |
| "A dead end, but one swap would mend it." | Swapping two of the frame's pictures would put it on the way. | It makes such a swap. |
| "A dead end. 2 pictures have to come down." | That's the fewest whose removal leaves it on the way. | It puts down one of such a set. |

- Hints are unlimited, on every unsolved wall, but further presses add nothing. On a desktop they
  come within half a second, and a phone may take longer.
- The same board always gets the same step, whatever the order of the blocks on its floor.
- "Do it" is an ordinary move, which is saved, can be undone and can solve the wall.
- A hint goes when the player leaves the wall, or when the board changes, by a move, Undo, Redo,
  Start over or another tab. It doesn't come back with the board.
- Picking up, aiming and putting back keep a hint. With a piece in hand, it's about the board before
  that was picked up, and "Do it" first puts the piece back.
- If the step's piece is in hand, its dot stands out, on top of the others. Either picture of a swap
  counts. Putting down and taking apart have no dot, so their button stands out.
- A screen reader is told the verdict and the step as they appear.

### Postcards

- "Save a postcard" is offered exactly when the placard says "Not a gap in sight.", and "Next wall"
  is then the main button.
- Each press downloads one PNG, named after the wall's address, as in `wall-small-27.png`. Holding a
  key down is one press.
- In any window it's 1800 by 1200 pixels, none of them transparent. It records its resolution, once,
  as 300 dots an inch both ways, so it prints at six inches by four.
- It has only the pictures, with no frame, labels, crowns, rings or clips. The wall is as large as
  fits, and is never turned. One that isn't 3:2 is in the middle, between margins of the placard's
  cream.
- Each edge is put on the nearest whole pixel, so that no hairline shows. A picture's width or
  height can therefore be off by less than a pixel.
- If it can't be made, nothing is downloaded, and the placard and a screen reader say "The postcard
  couldn't be made.", even if the player has moved on. That goes at the next try, or when the board
  or the wall changes. A picture that hasn't come after 30 seconds counts as one that won't load, and
  while its request hangs, trying again may fail again.

## What's proved

These hold for every input, though they don't rule out stopping with an error.

- **Layout.** A block has no gaps and no overlaps, and each picture fills its place at its own shape.
  A row's parts run from left to right at one height, and a column's from top to bottom at one
  width, so a block has the same shape at any size. The whole numbers that measure it stay under a
  limit that's set by its pictures' shapes.
- **Moves.** After any move, each of the wall's pictures is in exactly one place. Docking, hanging,
  putting down, taking apart and swapping each put a piece where it was sent, and rearrange nothing
  else but perhaps the floor's order. That's so if the piece comes from the frame or is one whole
  block on the floor, and its target is a rectangle. A picture that's docked on one side of another
  is laid out wholly on that side.
- **The judge.** A wall is solved if and only if the block has each picture once, has exactly the
  frame's proportions, and meets every demand as it's defined above. Docking a piece of the gap's
  shape in the gap would give the frame's proportions.
- **Saving.** A saved solution counts if and only if it reads as a block that solves its wall. A
  wall's record takes a solved board as its solution, and an unsolved board leaves that as it was.
  When two tabs' walls are merged, one that's solved in either stays solved, and where only one tab
  has changed a wall, that tab's board is kept.
- **Hints.** The search finds every answer to a wall, and nothing else. A solved board gets no hint,
  and any other gets the first verdict that's true. Here "on the way" means that the frame is empty,
  or that in some answer each of its pictures is on the same side of each other one as it is now. A
  step that docks or hangs a piece leaves the frame on the way, since each is tried out before it's
  offered. "Do it" changes nothing unless the board is the one that the hint was given for.
- **The catalog.** The list of unfinished walls has each one that counts as unfinished, once, in the
  order given above, and nothing else. No wall on it has a saved solution that counts.
- **Postcards.** Each picture's place is its place in the layout, with the wall as large as fits and
  in the middle, and each edge on the nearest pixel. The places stay on the card, don't overlap, and
  leave out no pixel of the wall. Saving one never touches the storage, and downloads one file at
  most, or none if the painting reports a failure.

Two more things are checked on every call. Each wall is built round an answer, which the judge
checks, and a board that's read from a save is checked to have each picture once.

## What's only tested

No proof says what's drawn, read out or stored, so all of this rests on tests.

- **Playing.** Tests cover which move a click, a drag or a key means, Undo and Redo, and that the
  dots offer every way to dock, and only moves that the proofs cover.
- **Drawing.** Chromium measures that no picture is stretched or cropped, that everything can be hit,
  and that the page fits its window. Labels, crowns and rings are compared with trying every place.
- **Saving.** Tests cover that a move reaches the storage and reads back, what damage costs, that a
  tab merges before it saves, and whose board wins where both have moved. Three tabs and a storage
  that fills are compared with a plain model.
- **Hints.** Tests cover that the dots can finish a frame that's on the way, that there's always a
  step, that it's the one in the table, and that the steps solve the wall within their limit.
- **Walls.** Tests cover that an address keeps its wall, that making a surprise comes to an end, and
  how the catalog tells today's date, a wall's key and a begun board. By a sum done by hand, ten
  pictures can't overflow, and a test checks that no wall has more.
- **Postcards.** Tests cover the painting, by reading the downloaded pixels, and which arrangement
  and name a postcard gets.

The page's words are tested too, including a screen reader's, but no real screen reader has been
tried. Nothing tests the stage's colors, the sounds or the animations. A picture that won't load was
tried only by hand, and so was speed. On a desktop a hint took 0.13 s on wall 24, the only one with
seven pictures, and a wall of eight would take far longer.

## The code

    stet prove --thorough             # proves the claims
    stet test --thorough --scripts    # runs the tests, many of them in Chromium
    stet release                      # writes a static site to site/dist

| Where | What it has |
|-|-|
| site/src/rules/ | This is the puzzle, in whole numbers, with nearly all the claims. Start at layout.stet, or at hint.stet for hints. meaning.stet, sides.stet, moves.stet and truth.stet say what the claims mean. |
| site/src/scene/ | This works out where things are drawn, and which dot a pointer means. labels.stet places labels by the search in stops.stet, and sizes.stet has the sizes that it shares with the views. |
| site/src/state/ | game.stet has the board, its moves and Undo. saving.stet has the browser's storage, progress.stet merges other tabs' saves, and saved.stet reads one. The rest is the hand, dragging, keys, hints, postcards and travel. |
| site/src/views/ | These draw the stage, the placard and the dialogs, each with its own style sheet. |
| site/src/*.tests | These test the page, with a file for each subject, such as undo.tests or full_storage.tests. Other tests are beside the module that they test. |
| site/src/support/ | These are the helpers, windows, boards and fake painter that the page tests share. |
| site/public/pictures/ | These are the eighteen pictures. |
| test/ | These scripts check each picture file's shape, and the page with large text. |

The page uses Stet's look, icons, dialog, tooltips, shortcuts, extra/undo and
extra/sortable/dragging. It leaves extra/sortable's lists, which reorder rows where this docks in two
directions, and extra/gestures, since nothing pans or zooms. It leaves toasts too, since its news
belongs on the placard, where it stays for as long as it's true.
