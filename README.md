# The Bead Sorters

A jar of glass beads is tipped onto a slate table, and ants tidy it. Each ant tends to pick up a bead that differs from what lies nearby, and to put it down among similar ones. Nobody plans the result, but within a minute the mess has become islands and gradients. A full window has about 7,000 beads and 2,000 ants, and a phone has fewer.

- **Stir** the heaps with a spoon, and watch them mend.
- **Pin** a bead, or drag it somewhere new. Its scent makes it the start of a heap. The scent draws no ant that can't feel a free cell, so ants walk on across a full heap and don't swarm there. A tap near a pin frees that pin, so zoom in to pin a bead that's right beside one.
- Draw a **Wall**, and the ants fill each pen with a mosaic of its own. A tap takes the nearest wall down, and a button takes them all down.
- **Shake the table**, from the menu of jars or with `x`, and watch the same beads be sorted again round the same pins.
- Choose whether the ants notice **hue, size or shine**, in any mix, and see the table as they do.
- Slide from **islands to rivers**, which sets how keenly an ant turns toward beads like its own.
- **Follow** one ant, and see what it makes of each place that it passes. Its card tells of the choice that it made as it entered its cell: the bead, the match and the urge as they were then, and what came of it. There's no urge if it has made no choice there, or if a shake or the spoon has since emptied its jaws. If it's carrying a bead over a taken cell instead, the card says "No room here".
- **Escape** shows the whole table, and ends a drag with any tool. What was done stays, nothing more happens until the next press, and letting go isn't a tap. While Help or the menu is open, Escape only closes that.
- Zoom in, hurry or pause the ants, or spill another jar. `?` lists the keys.
- A reload or a spill starts afresh, without asking. Neither the mosaic nor its pins are kept. A spill keeps the walls, and a reload doesn't.
- Without a pointer, Tab to the table. The arrows move a sight, and Space is the button, which is held down to drag.

It's written in Stet, and needs a browser that has WebGPU. If the browser takes its GPU away, the page says "Waiting for the GPU. Your table is kept." until the picture returns. Only a page that has never had one says "This page needs WebGPU."

    stet run      # serves it at http://127.0.0.1:8080
    stet prove    # proves the claims
    stet test     # runs the tests, some of them in Chromium

## Walls

Cells without a wall are *open*, and open cells that join side to side make a *pen*.

- One drag lays one wall, a cell wide, and nothing off the table. Walls may cover a fifth of the cells. A drag that would pass that lays no more, and the Wall tool says so until a wall comes down.
- A wall is laid only where it was drawn. A change of view that would make it jump by over half a cell ends the drag, as Escape does. A zoom that keeps the wall's end under the pointer or the sight doesn't, and a drag with another tool goes on.
- A wall skips a pinned bead's cell, which stays open as a gate. Once the pin has gone, another wall can close it.
- A tap takes down the nearest wall in the Pin tool's reach, or the newest on a tie. Cells that another wall shares stay walled.
- A new wall moves an ant or a bead to the nearest open cell of its pen, or of any pen if none is left. A bead that finds that cell taken rolls on from there, and stays loose for as long as its pen is full.
- No ant or bead crosses a wall, except a dragged pin, a bead that hasn't rested since it left the jar, or what a new wall moves aside. While the pointer is on a wall, a dragged pin waits in its last cell.
- To an ant, walls and other pens are bare table, and only the pins of its own pen have a scent. That scent carries over a wall as it does over the rim, so a heap still gathers round a pin that's beside one.
- While walls stand, a spill keeps them and the table's size. Each pen gets its share of the ants, which start anywhere in it, and of the beads, by its number of cells. A bead belongs to its pen from the start, and rolls there from the jar over any walls, whatever the spoon does. A wall that's drawn after the spill began has no say in the shares.

## Shaking

A shake tosses every unpinned bead that has left the jar, and each comes down in a cell that's drawn at random. It isn't a spill, so all else carries on, including a drag.

- **Among walls, each pen is shaken by itself.** The ticket has beads land all over the table, but no bead may cross a wall, and that rule comes first. So a bead lands anywhere in its own pen, and flies round walls and through gates to get there. One that's still on its way from the jar flies straight to its pen. If the spill began without walls it has no pen yet, and lands in any.
- A bead is in the air for a second or so, out of reach of the ants and the spoon. If its cell has been taken by then, it rolls on to a free one. If a new wall is in its way, it bounces off and rolls.
- While beads are in the air, the pinned ones are drawn over them, and "% sorted" counts the tossed ones as out of place.
- A shake that's asked for while the GPU is lost does nothing, then or later.

## Limits

- **A drag near a pin takes the pin,** as a tap does, even if it starts right on another bead. Zoom in to drag that bead.
- **A very short stroke on a wall is a tap,** and takes the wall down. With a finger that's up to about 10 pixels, so zoom in to close a gate.
- **A pen can be too full to sort.** A ring that's drawn round a thick heap may hold more beads than cells, and a shake keeps them there. Take the wall down to free them.
- **Many pins raise "% sorted",** since their scents count in each bead's match. With 200 pins, a jumble reads about 16% by Size.

## The rules

Each rule is proved, except for what's named under it. Three gaps are shared by them all, and are only tested:

- **The controls.** The proofs begin once a tap, a drag or a setting has reached the table. They don't cover turning the pointer, the keys and the buttons into those, or that the page spills and shakes only when it's asked to.
- **The picture.** The proofs are about the record of where each bead and ant is, and not about what's drawn or what the page says.
- **Distances.** They don't cover which cells are near which, how far a scent reaches and how it fades, or which bead or wall is nearest to the pointer.

1. **The number of beads of every kind never changes after a spill.** Each bead is always in just one place: loose, in a cell, or in an ant's jaws.
2. **An ant carries one bead at most,** and a cell holds one at most.
3. **An ant never moves a pinned bead.** Only the Pin tool pins, frees or moves one.
   - A tap pins or frees one bead, and changes no other.
   - A drag moves only the bead that it grabbed, if any. It pins that bead under the pointer, and knocks loose whatever lay there. If a pin or a wall is there, the bead is pinned where it is.
   - The bead, or the spoon, is let go when the drag ends or goes on with another tool, even if the GPU is lost.
   - *Only tested:* that a drag grabs just once, where it begins or where its tool is changed. A pin that's close by is found before any other bead, by a tap or a drag.
4. **A better local match never makes an ant less likely to put its bead down,** or more likely to pick one up. The *match* is how like that bead the nearby beads and pins of the ant's pen are.
   - An ant chooses once, as it enters a cell, by a chance that depends only on the match. In a free cell, it always puts its bead down at a match of 50% or more. Whatever the pins, it also does so if all 30 cells in its reach are in its pen and hold the bead's own kind.
   - A bead is *welcome* if it's more like the ant's bead than unlike it. Adding or pinning a welcome bead never lowers the match, and adding or pinning any other never raises it. Swapping a bead for a more alike one never lowers it, pinned or not.
   - The same goes for two different places. If each neighbor and each scent in one is at least as good as in the other, so is the match.
   - Once a bead is down, only the spoon, a dragged pin, a new wall or a shake sets it rolling again.
   - *Only tested:* that each ant walks about with its own bead, and that its dice are used fairly. So is that a closely matching pin counts for more than a plain bead, from about five cells off.
5. **Two beads seem the same to an ant** exactly when they agree in every trait that it notices. A bead that's nearer in one such trait, and no farther in the others, seems more alike, unless both are so far off that they clash.
6. **The scents are always those of the pins.** A scent starts with its pin, moves with it and ends with it. Only the ants of that pin's pen smell it, and that changes as soon as the walls do.
7. **An urge on a followed ant's card is the chance that it really had** of picking the bead up or putting it down as it entered that cell, rounded down to a percent. The card's outcome is what it then did, so 100% always goes with the act.
   - *Only tested:* that the card shows the bead and the match of that same choice, that it holds still until the ant moves on, and that a chance below 1% reads "<1%".
8. **No ant or bead leaves its pen,** except a dragged pin, a bead that hasn't rested since it left the jar, or what a new wall moves aside. The pens are always just what the walls part the table into, and no ant steps over a wall.
   - *Only tested:* that a rolling or tossed bead can't get through a wall that closes no pen, and that taking a wall down moves no ant or rolling bead.
9. **No bead rests on a wall, and no ant stands on one.** Building and taking down lose no bead, move or free no pin, and leave each ant its bead. A new wall moves only what's in its way, and keeps that in its old pen if any of the pen is left.
   - *Only tested:* that the beads which aren't in its way stay at rest in their cells, and that spare beads settle once there's room.
10. **Nothing in another pen changes an ant's match.**
    - *Only tested:* that the steering and "% sorted" leave out other pens' beads too.
11. **Walls never cover more than a fifth of the cells,** rounded down, and no cell is refused before then. Only a drag with the Wall tool builds, and it skips a pin's cell. A tap with that tool takes down one wall, and the button takes down all. A cell stays walled while any wall has it.
    - *Only tested:* that a drag lays one unbroken, sealed wall. It's a cell wide, but for an extra cell now and then where it starts or meets a side rim. So is that a spill keeps the walls, and gives each pen its share of the ants.
12. **A shake never adds or loses a bead, changes its kind, or moves or frees a pin.** It tosses every other bead that has left the jar, and empties every ant's jaws. The ants, the jar, the walls, the spoon and what the ants notice stay as they were.
    - *Only tested:* that the beads land in time, evenly over their pen, and in a new jumble at each shake. So is that the view, the followed ant, the graph and a pin's drag carry on.
13. **A spill among walls gives every pen of 150 cells or more from half to one and a half times its share of the beads,** by its number of cells. In fact every pen is dealt its share to within one bead. Only a dragged pin or a change to the walls can give a bead another pen.
    - *Only tested:* that the beads are seen to leave the jar, travel to their pens and come to rest there.

It's also proved that neither the passing of time nor a tool can crash the simulation. A crash isn't ruled out at the start of a spill or a shake, or in the view, the readout or the drawing. It would freeze the table until the next spill.

These are only tested too:

- That the ants do sort, by each trait, that a heap gathers round a pin, even one against the rim, and that stirring undoes it.
- How beads roll, which way ants turn, and that ants don't stick or pile up. At any setting, no more than three times an even share of them are within five cells of the pins.
- That a wall is laid only where it was drawn, however the view changes, and that Escape ends a drag.
- That each tool works from the keyboard, that the pointer and Space can't use it at the same time, and that a held key acts once unless it zooms.
- What the page says while the GPU is lost or missing.
- That no tool or shake changes the table while the GPU is lost, and that a drag which has lost its bead, as to a spill, takes no other.
- That neither a button nor a followed ant's card covers any of the picture, and that the card keeps its height.
- That a table goes on after its walls come down just as if it had never had them.

The shapes of islands and rivers, the smoothness of a curved wall, and the look of each size and shine, were only checked by eye, on a GPU that's drawn in software.

## The code

It's all in site/src.

| Part | Files |
|-|-|
| The rules, in whole numbers | `beads`, `ledger`, `pens`, `feelers`, `urges` and `choices` |
| What moves | `world`, with `lattice`, `ants`, `bodies`, `spill`, `spoon`, `pins`, `walls`, `trowel`, `refuges`, `hand`, `shake`, `routes` and `flights` |
| The picture | `scene`, with `camera`, `looks`, `jars`, `light` and each `draw_` file. There are no images, since a shader cuts each shape out of a quad |
| The page | `app`, whose claims say which code may change the ledger, and `play`, with `tabletop`, `toolbar`, `settings`, `readout`, `following` and `keys` |

The page uses Stet's look, icons, menus, dialog, tooltips and shortcuts, and extra/gestures. From extra/zoomable it takes the rules and the buttons, but not the frame, which enlarges markup and keeps every drag for itself. Here the canvas is drawn afresh at each scale, and a drag has to stir. There are no toasts, because a tool's hint stays until the tool has been tried, and "No more wall" until some is taken down, whereas a toast goes by itself and would cover a corner of the table or the controls.
