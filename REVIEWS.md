# Reviews

## 2027-01-09, at e362d2e

**No bug was found.**

### What was tried

The built site was played in Chromium, and compared with a separate model in exact fractions.

- About 2,200 random moves by click and by tap, with Undo and Redo, and 800 drags in seven windows.
  About 1,300 hints, each followed on to a solved wall. The boards and verdicts agreed with the
  model's, and no hint took over 0.14 s. A second tap on about the same spot within 0.35 s can be
  ignored, as half of a double tap.
- 166 postcards, of all 24 walls, 60 surprises and two daily walls. Each had the right name and
  size, with every picture in its place, no hairline and no transparent pixel. Also a held key, a
  double click, "Next wall" at once, being offline, and a missing and a stalled picture.
- Shape labels on 418 random boards at 1280 by 800, and 418 at 390 by 800. No clip or tag hid one.
- Damaged, deeply nested and very large saves, blocked storage, two tabs, Back, odd addresses, the
  largest seeds, far time zones, and shortcuts while a dialog is open.

No other browser was tried, and no real phone, screen reader or printer.

### For the owner to decide

None of these breaks a rule in README.md, but each could hurt a player.

1. **The same arrangement can get opposite hints.** On wall 12, `(Moon | Sailboat) / (Whale | Train)`
   and `(Moon / Whale) | (Sailboat / Train)` put every picture in the same place, since the four meet
   at a point. Only the clips differ. The first is "A dead end, but one swap would mend it.", and the
   second is "You're on the way." Walls 18 and 24 have such pairs too. Should a grid like this count
   as both rows and columns?
2. **A save that's cut short loses every wall, and the player isn't told.** With walls 1 and 2 solved
   and only the save's last `}` missing, the page shows 0/24 and no message. The text is kept under
   "walls.unread", but the page offers no way back to it. Should it say so, or salvage what's whole?
3. **Trying a postcard again doesn't help while a picture's request hangs.** On wall 8, the first
   request for the Heron was held for 75 s, and any later one would have been answered. The press
   failed after 30 s, and so did the next. A press worked once the first request had ended. Should
   a retry ask for the picture afresh?
4. **A clip can hide a crown or rings.** On wall 24 at 390 by 800, with
   `(Whale / Lemons / Peaks) | Lighthouse | Dunes | (Fox / Cat)`, the Lighthouse's rings can't be
   seen. About 1 board in 80 had a crown or rings at least 30% covered. The placard still names the
   pictures. Should these be kept clear, as the shape label is?

## 2027-01-09, a second review, at 906bb09

**One bug was found.** It loses solved walls, but only after the browser's storage has once been full.

### The bug

**After one failed save and a move in another tab, the first tab stops saving, though there's room.**

1. In a fresh browser, open `?wall=1` in tab A, and fill the site's storage, as another page on the
   same host could. In the console:
   `{let s='',n=1<<22;while(n){try{localStorage.junk=s+'x'.repeat(n);s=localStorage.junk}catch{n>>=1}}}`
2. Hang the Fox. The page rightly says "Your changes couldn't be saved on this device." Press Dismiss.
3. Make room again, with `localStorage.removeItem('junk')`.
4. Open `?wall=8` in tab B, hang the Whale, and close tab B.
5. In tab A, solve walls 1, 2 and 3. The count goes to 3/24, and no notice shows.
6. Open the page afresh.

The right answer is 3/24, with the Whale still hung on wall 8. README.md says that progress is kept
in the browser. There's room for every move in step 5, and the two tabs played different walls. If
those moves can't be kept, the player should at least be told.

The page shows **0/24**, and the save holds only wall 8. Without step 4 it shows 3/24. If the notice
isn't dismissed, it stays up, and tab A still saves nothing.

### What was tried

The built site was played in Chromium, where the first review hadn't looked. All else held.

- The keyboard: about 17,000 random keys in 193 games, on numbered, daily and surprise walls, in
  three windows. Each of 2,700 moves made the shape that the placard had promised, by a separate
  model in exact fractions. Each game was undone to its start, redone, and then solved by hints within
  their limit. By a model of the arrows, checked against the page, they reach every dot on 720 boards.
- Keys, Back, a resize and a second finger in the middle of a drag. A long press, a drag on a
  scrolled page, the other mouse buttons, and double presses of the placard's buttons.
- Postcards of four walls, at three zooms, on a dense screen, and in forced and automatic dark
  colors. Each wall's file was the same, byte for byte.
- Full storage, a restart, a killed browser, a page kept for Back while another tab moved, 260 Undos
  in a row, and a site in a subfolder. With 2,000 walls saved, the catalog opened in 2.6 s.
- Seventeen windows from 390 by 800 to 3440 by 1440, dark mode, larger text, and four other locales.

Again no other browser was tried, and no real phone, screen reader or printer.

### For the owner to decide

1. **On a phone, "Start over" appears under the finger that pressed "Take apart".** On wall 8 at 390
   by 800, with `Heron | Whale` hung and `Cat | Teapot` on the floor, tap the Cat, and then tap "Take
   apart" twice, 0.45 s apart. The frame is emptied. A quicker second tap is ignored. Undo brings the
   frame back, but not after a reload or a visit to another wall. Should the two be kept apart?
2. **Very large text pushes buttons off a narrow window.** At 390 by 800, with the browser's font
   size at 32, "How to play", Sound and over half of Hint are cut off at the right, and the page
   doesn't scroll sideways. At 24 they fit. Should those rows wrap?
3. **A postcard doesn't say how large to print it.** `wall-3.png` has no resolution in it (no `pHYs`
   chunk). A program that prints at actual size and assumes 96 dots an inch would make it 18.75 inches
   by 12.5, and not six by four. Should it be marked as 300 dots an inch?
4. **The letter shortcuts need a Latin layout.** With a Russian one, the H key gives no hint. The
   buttons still work. Should a shortcut go by the key's place there?
