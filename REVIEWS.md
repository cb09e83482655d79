# Reviews

## 2027-01-09, of 1893db0

One small bug was found. Nothing that was tried lost or changed a bead, or stopped the page.

### What was tried

- **The world:** 60 random sessions of stirs, pins, walls, spills and shakes, on three shapes of table, at every pace and at 10 to 250 frames a second. The count of each kind held, and a last shake kept every pen's beads and settled all that had room. Also sharp wedges, a ring with one gate, 96 pens with 60 pins, pins in corners, and sorting by mixed traits.
- **The page, in Chromium:** windows from 200 by 100 to 1280 by 800, a touch screen, a spill into a canvas with no height, Help and Escape in mid-drag, held keys, and shortcuts in the menu, in Help and on the slider. The GPU was drawn in software, so no frame rate was judged.

### Bug: the card shows an urge that the ant can no longer act on

- **Input.** At 420 by 484, press `f` and `h`, wait 20 seconds, tap an ant, choose Play and watch the card. It took a minute to happen.
- **Right answer.** README.md's rule 7 says that an urge is the chance that the ant really has in that cell. So at "Urge to put down 100%" the bead goes down, or else no urge is shown. The owner reported this same sight over taken cells, in the ticket "Mend the pin's match, the stray drag and the card".
- **What happened.** The card read "Carrying a tiny pearly bead, Match here 55%, Urge to put down 100%", and the ant walked on with its bead.
- **How often.** All 2,083 ants of a sorted table (155 by 96, seed 1) were watched for ten seconds at Slow. Their cards had 20,597 urges, which add up to about 1,200 beads picked up or put down. No ant did either in a cell once its card had an urge there. 53 of the urges were 100%, each from an ant that had just picked that bead up.

### For the owner to decide

1. **A pen in a corner can stay bare, and a shake can't fill it.** On a table of 155 by 96, wall off the top left and bottom right corners, 20 cells along each side, and spill. In three spills, those pens of about 180 cells got from 0 to 2 beads, where an even share is about 87. With six panes by four, the same two corners were 8% and 6% full, and 0% sorted after three minutes of the ants' time. Each pen is shaken by itself, as README.md says, so the way to fill them is to take their walls down, shake and draw them again. Should a spill or a shake share the beads between the pens?
2. **A drag that starts right on a bead can take a pin instead.** At 1280 by 800 with the whole table in view, a drag with the Pin tool began two cells from a pin. It moved that pin 30 cells, and pinned nothing new. The owner chose this head start for taps. Should a drag have it too?
3. **Escape in mid-drag lays a wall that nobody drew.** At 420 by 484, move the sight near a corner, zoom in, and hold Space to draw a short wall. Press Escape, and then Down once. The wall runs on for some 30 cells, to the middle of the table. A tap takes it down, but with the part that was meant. Should Escape end the drag?

### What's called proved

These four slips were made together in a scratch copy, and all 210 claims were still proved. The tests weren't run on them. README.md no longer calls these things proved.

- A new wall knocks loose every lying bead on the table (rule 9).
- Taking a wall down moves an ant to wherever another one is, in any pen (rule 8).
- The page shakes the table in every frame in which no shake was asked for (rule 12).
- An ant never moves forward (rule 4).

## 2027-01-09, a second review, of 6e885ba

One more bug was found. The code hasn't changed since the review above, so its findings still stand.

### What was tried

- **The world (155 by 96):** pins with the slider and the traits in several mixes, two hours of the ants' time, rings drawn round heaps, and spills into as many as 48 panes. All of 8,000 walls that began or ended on another wall sealed against it, and all of 2,000 drawn through a pin left a gate.
- **The page, in Chromium:** Caps Lock, French digits, two mouse buttons at once, a drag that ends on a button, three fingers, a long press, closing the menu or Help by a tap outside it, leaving and coming Back, and a dense phone screen that's turned. With 247 pins, a frame's script took about 2 ms. No real GPU or other browser was tried.

### Bug: toward Rivers, ants pile up on the pins and stay there

- **Input.** At 1280 by 800, have the ants notice Size alone, and move the slider all the way to Rivers. After the spill, pin six beads that are well apart. Choose Hurry, and wait five minutes.
- **Right answer.** The ants go on spreading over the table with their beads. README.md says that "ants don't stick or pile up", and that the slider goes from islands to rivers.
- **What happened.** A swarm of laden ants milled about on top of each pin's full heap, and hid its middle. The readout rose to "1,005 carried" after two minutes, and "1,395 carried" after five, while it said "98% sorted".
- **How many.** In three runs of the world alone, from 881 to 1,150 of the 2,083 ants were within five cells of a pin, where an even share is about 76. From 136 to 206 then stayed within ten cells of it, holding the same bead, for five more minutes of their time. With the slider where it starts, those figures were 144 and 0.
- **It isn't only Size.** Noticing Hue, a single pin held from 84 to 210 ants, where an even share is 13. It didn't happen without pins, and moving the slider back broke the swarms up.

### For the owner to decide

1. **A ring drawn round a heap can stop its ants working.** After four minutes of the ants' time by Hue, draw a ring 18 cells across on a thick heap, and switch to Size. In all ten tries, the pen had more beads than cells, as with 303 in 255. In two, every cell was full and every ant laden, and no cell changed in ten minutes. One of those was 45% sorted. A shake keeps the spare beads in the pen, and one of the two stayed locked after it. The ticket allows for spare beads, but also has the ants make a mosaic in each pen. Should a new wall put the spare ones outside?
2. **Closing a gate with a finger can take the whole wall down.** At 390 by 740 with the whole table in view, a cell is about 6 pixels wide. A stroke of 8 pixels across a gate counted as a tap, and took down the wall from rim to rim, with no way to undo it. A stroke of 12 pixels counts as a drag. Should a tap on a gate close it?
3. **Many pins make a jumble read as partly sorted.** With the ants paused, a table that had just been shaken read 0% by Size with no pins, 5% with 50, and 16% with 200. By Hue it read 0%, 2% and 7%. Should "% sorted" leave out the scents?
4. **While a lost GPU is on its way back, the page says "This page needs WebGPU."** It did so three seconds into a loss of five, and then recovered. A viewer who believes it and reloads loses the mosaic, the pins and the walls. Should it say to wait?

## Since these reviews

Both bugs have been fixed. So have the bare corner pens, the wall that Escape laid, and the message during a loss of the GPU. The owner settled the other four questions as things are, and README.md gives them under Limits.
