# Reviews

## 2027-01-09, at e362d2e

**No bug was found.**

### What was tried

The built site was played in Chromium, and compared with a separate model in exact fractions.

- About 2,200 random moves by click and by tap, with Undo and Redo, and 800 drags in seven windows.
  About 1,300 hints, each followed on to a solved wall. The boards and verdicts agreed with the
  model's, and no hint took over 0.14 s. A second tap on about the same spot within 0.35 s can be
  ignored, as half of a double tap.
- 166 postcards, of all 24 walls, 60 surprises and two daily walls. Each had the right name and
  size, with every picture in its place, no hairline and no transparent pixel. Also a held key, a
  double click, "Next wall" at once, being offline, and a missing and a stalled picture.
- Shape labels on 418 random boards at 1280 by 800, and 418 at 390 by 800. No clip or tag hid one.
- Damaged, deeply nested and very large saves, blocked storage, two tabs, Back, odd addresses, the
  largest seeds, far time zones, and shortcuts while a dialog is open.

No other browser was tried, and no real phone, screen reader or printer.

### For the owner to decide

None of these breaks a rule in README.md, but each could hurt a player.

1. **The same arrangement can get opposite hints.** On wall 12, `(Moon | Sailboat) / (Whale | Train)`
   and `(Moon / Whale) | (Sailboat / Train)` put every picture in the same place, since the four meet
   at a point. Only the clips differ. The first is "A dead end, but one swap would mend it.", and the
   second is "You're on the way." Walls 18 and 24 have such pairs too. Should a grid like this count
   as both rows and columns?
2. **A save that's cut short loses every wall, and the player isn't told.** With walls 1 and 2 solved
   and only the save's last `}` missing, the page shows 0/24 and no message. The text is kept under
   "walls.unread", but the page offers no way back to it. Should it say so, or salvage what's whole?
3. **Trying a postcard again doesn't help while a picture's request hangs.** On wall 8, the first
   request for the Heron was held for 75 s, and any later one would have been answered. The press
   failed after 30 s, and so did the next. A press worked once the first request had ended. Should
   a retry ask for the picture afresh?
4. **A clip can hide a crown or rings.** On wall 24 at 390 by 800, with
   `(Whale / Lemons / Peaks) | Lighthouse | Dunes | (Fox / Cat)`, the Lighthouse's rings can't be
   seen. About 1 board in 80 had a crown or rings at least 30% covered. The placard still names the
   pictures. Should these be kept clear, as the shape label is?
