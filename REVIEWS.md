# Reviews

## 2027-01-09, of 1893db0

One small bug was found. Nothing that was tried lost or changed a bead, or stopped the page.

### What was tried

- **The world:** 60 random sessions of stirs, pins, walls, spills and shakes, on three shapes of table, at every pace and at 10 to 250 frames a second. The count of each kind held, and a last shake kept every pen's beads and settled all that had room. Also sharp wedges, a ring with one gate, 96 pens with 60 pins, pins in corners, and sorting by mixed traits.
- **The page, in Chromium:** windows from 200 by 100 to 1280 by 800, a touch screen, a spill into a canvas with no height, Help and Escape in mid-drag, held keys, and shortcuts in the menu, in Help and on the slider. The GPU was drawn in software, so no frame rate was judged.

### Bug: the card shows an urge that the ant can no longer act on

- **Input.** At 420 by 484, press `f` and `h`, wait 20 seconds, tap an ant, choose Play and watch the card. It took a minute to happen.
- **Right answer.** README.md's rule 7 says that an urge is the chance that the ant really has in that cell. So at "Urge to put down 100%" the bead goes down, or else no urge is shown. The owner reported this same sight over taken cells, in the ticket "Mend the pin's match, the stray drag and the card".
- **What happened.** The card read "Carrying a tiny pearly bead, Match here 55%, Urge to put down 100%", and the ant walked on with its bead.
- **How often.** All 2,083 ants of a sorted table (155 by 96, seed 1) were watched for ten seconds at Slow. Their cards had 20,597 urges, which add up to about 1,200 beads picked up or put down. No ant did either in a cell once its card had an urge there. 53 of the urges were 100%, each from an ant that had just picked that bead up.

### For the owner to decide

1. **A pen in a corner can stay bare, and a shake can't fill it.** On a table of 155 by 96, wall off the top left and bottom right corners, 20 cells along each side, and spill. In three spills, those pens of about 180 cells got from 0 to 2 beads, where an even share is about 87. With six panes by four, the same two corners were 8% and 6% full, and 0% sorted after three minutes of the ants' time. Each pen is shaken by itself, as README.md says, so the way to fill them is to take their walls down, shake and draw them again. Should a spill or a shake share the beads between the pens?
2. **A drag that starts right on a bead can take a pin instead.** At 1280 by 800 with the whole table in view, a drag with the Pin tool began two cells from a pin. It moved that pin 30 cells, and pinned nothing new. The owner chose this head start for taps. Should a drag have it too?
3. **Escape in mid-drag lays a wall that nobody drew.** At 420 by 484, move the sight near a corner, zoom in, and hold Space to draw a short wall. Press Escape, and then Down once. The wall runs on for some 30 cells, to the middle of the table. A tap takes it down, but with the part that was meant. Should Escape end the drag?

### What's called proved

These four slips were made together in a scratch copy, and all 210 claims were still proved. The tests weren't run on them. README.md no longer calls these things proved.

- A new wall knocks loose every lying bead on the table (rule 9).
- Taking a wall down moves an ant to wherever another one is, in any pen (rule 8).
- The page shakes the table in every frame in which no shake was asked for (rule 12).
- An ant never moves forward (rule 4).
