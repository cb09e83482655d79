# The Bead Sorters

A jar of glass beads is tipped onto a slate table, and ants tidy it. Each ant tends to pick up a bead that differs from what lies nearby, and to put it down among similar ones. Nobody plans the result, but within a minute the mess has become islands and gradients. A full window has about 7,000 beads and 2,000 ants, and a phone has fewer.

- **Stir** the heaps with a spoon, and watch them mend.
- **Pin** a bead, or drag it somewhere new. Its scent makes it the start of a heap. A tap near a pin frees that pin, so zoom in to pin a bead that's right beside one.
- Draw a **Wall**, and the ants fill each pen with a mosaic of its own. A tap takes the nearest wall down, and a button takes them all down.
- **Shake the table**, from the menu of jars or with `x`, and watch the same beads be sorted again round the same pins.
- Choose whether the ants notice **hue, size or shine**, in any mix, and see the table as they do.
- Slide from **islands to rivers**, which sets how keenly an ant turns toward beads like its own.
- **Follow** one ant, and see what it makes of each place that it passes. While it carries a bead over a taken cell, its card says "No room here" in place of its urge.
- Zoom in, hurry or pause the ants, or spill another jar. `?` lists the keys.
- A reload or a spill starts afresh, without asking. Neither the mosaic nor its pins are kept. A spill keeps the walls, and a reload doesn't.
- Without a pointer, Tab to the table. The arrows move a sight, and Space is the button, which is held down to drag.

It's written in Stet, and needs a browser that has WebGPU.

    stet run      # serves it at http://127.0.0.1:8080
    stet prove    # proves the claims
    stet test     # runs the tests, some of them in Chromium

## Walls

Cells without a wall are *open*, and open cells that join side to side make a *pen*.

- One drag lays one wall, a cell wide, and nothing off the table. Walls may cover a fifth of the cells. A drag that would pass that lays no more, and the Wall tool says so until a wall comes down.
- A wall skips a pinned bead's cell, which stays open as a gate. Once the pin has gone, another wall can close it.
- A tap takes down the nearest wall in the Pin tool's reach, or the newest on a tie. Cells that another wall shares stay walled.
- A new wall moves an ant or a bead to the nearest open cell of its pen, or of any pen if none is left. A bead that finds that cell taken rolls on from there, and stays loose for as long as its pen is full.
- No ant or bead crosses a wall, except a dragged pin, a bead that hasn't rested since it left the jar, or what a new wall moves aside. While the pointer is on a wall, a dragged pin waits in its last cell.
- To an ant, walls and other pens are bare table, and only the pins of its own pen have a scent. That scent carries over a wall as it does over the rim, so a heap still gathers round a pin that's beside one.
- While walls stand, a spill keeps them and the table's size. Each pen gets its share of the ants, which start anywhere in it.

## Shaking

A shake tosses every unpinned bead that has left the jar, and each comes down in a cell that's drawn at random. It isn't a spill, so all else carries on, including a drag.

- **Among walls, each pen is shaken by itself.** The ticket has beads land all over the table, but no bead may cross a wall, and that rule comes first. So a bead lands anywhere in its own pen, and flies round walls and through gates to get there. One that hasn't rested since it left the jar has no pen yet, and lands in any.
- A bead is in the air for a second or so, out of reach of the ants and the spoon. If its cell has been taken by then, it rolls on to a free one. If a new wall is in its way, it bounces off and rolls.
- While beads are in the air, the pinned ones are drawn over them, and "% sorted" counts the tossed ones as out of place.
- A shake that's asked for while the GPU is lost does nothing, then or later.

## The rules

Each rule is proved, up to the point that's named under it.

1. **The number of beads of every kind never changes after a spill.** No step of the world, no gesture and no shake adds a bead, removes one or changes its kind. Each bead is always in exactly one place: loose, in one cell, or in one ant's jaws. The page makes new beads only when its frame loop starts, and only the shelf of jars and its shortcut ask for a spill.
   - That nothing else restarts the loop is only tested. Every page test counts the worlds against the spills, and some work each control and key to see that the beads stay.
2. **An ant carries one bead at most,** and a cell holds one at most.
3. **An ant never moves a pinned bead.** Nor does the spoon, or a shake. No step of the world moves, pins or unpins one. Only a gesture with the Pin tool does. A tap pins or frees one bead, and changes no other. A drag chooses its bead at a grab, and moves no other pin. It pins that bead under the pointer, knocking loose whatever lay there. If that has a pin of its own, both stay put, and if the pointer is on a wall, the bead is pinned where it is. If no bead was in reach of the grab, the drag pins and moves nothing, wherever it goes. A bead, or the spoon, is let go when its drag ends or goes on with another tool, even if the GPU is lost just then.
   - Turning the events of the pointer and the keys into gestures is only tested. That includes that a drag grabs just once, where it begins or where its tool is changed to Pin or Wall, and that the pointer and Space can't use the tool at the same time. A drag that has lost its bead, as to a spill or a lost GPU, takes no other.
   - Finding the bead that's meant is only tested. A pin that's close by is found first, so that it's easy to take out. So that nothing is done unseen, a gesture counts only as letting go while the GPU is lost, which is only tested.
4. **A better local match never makes an ant less likely to put its bead down,** or more likely to pick one up.
   - *The choice.* An ant that isn't pausing walks on, unless it's among walls and bumps into one or the rim, and chooses once in each cell that it enters. Over a free cell, it puts its bead down exactly when its next roll is under a chance that depends only on the match. That chance never falls as the match rises, and is certain from a 50% match upward. Only the spoon, a dragged pin, a new wall or a shake sets a bead rolling again.
   - *The match.* It's made of the neighbors and of the pins that are close by, and all that follows is about those in the ant's own pen. A bead is *welcome* if its likeness to the ant's is above zero. Whatever else lies on the table, and whatever other pins there are, bringing a welcome bead to a bare cell or pinning it never lowers the match, and doing either with any other bead never raises it. Nor does it fall when a bead, pinned or not, is swapped for a more alike one. So a welcome bead never makes an ant less likely to put its own down, or more likely to pick one up.
   - *Two places.* Between any two beads, cells or tables, the match is no lower if each neighbor is at least as like the bead, no welcome scent is lost, weaker or less alike, and no unwelcome one is new, stronger or less alike. A bare cell counts as neither like nor unlike. Whatever the pins, an ant always puts its bead down in a gap if all 30 cells in its reach are in its pen and hold the bead's own kind.
   - *That a pin counts for more, and by how much,* is only tested. It counts from as far as about five cells off. A close match adds to the match, a looser one that's still welcome counts just as it would unpinned, and an unwelcome one takes from it. Of several pins, the one that adds most and the one that takes most count. The ants steer by their pen's nearest pin alone, which isn't part of the match.
   - *Likeness.* A bead that's at least as near in every noticed trait, round the wheel of hues or along the grades of size and shine, is at least as alike. If it's nearer in one of them it's more alike, unless both are so far off that they clash.
   - A step of the world gives each ant's jaws the turns that they're due. That the ant which walks in a turn is the one whose jaws they are is only tested. So is that each roll takes an equal share of the random numbers. That those are fair rests on Stet.
5. **Two beads seem the same to an ant** exactly when they agree in every trait that it notices. When the page passes its settings on, the ants notice just what those say, and no step of the world changes that.
   - That the buttons and keys change those settings, and that each frame passes them on, is only tested.
6. **The scents are always those of the pins.** To the ants of a pin's pen, each cell in its range has a scent at least as strong as that pin gives it. A cell that's close to several pins of its pen has the scents of them all, and each scent comes from a bead that's pinned in that pen now. So a scent starts with its pin, moves with it, ends with it, and follows the walls at once.
   - How far a scent reaches and how it fades are only tested, against a ruler.
7. **An urge on a followed ant's card is the chance that it really has** of picking the bead up or putting it down in that cell, rounded down to a percent. It has an urge exactly when it could do either.
   - That the card shows what was worked out, and keeps its height, is only tested.
8. **No ant or bead leaves its pen,** except a dragged pin, a bead that hasn't rested since it left the jar, or what a new wall moves aside. The pens are never out of date: open cells that join are in the same one, and none has cells on both sides of a closed wall. Among walls, an ant only ever steps to an open cell beside its own.
   - That a rolling or tossed bead can't get through a wall that closes no pen is only tested. So is that ants and beads are seen in the cells that they're recorded in, and that ants don't stick or pile up.
9. **No bead rests on a wall, and no ant stands on one.** Building and taking down lose no bead, move or free no pin, and leave each ant its bead. A new wall leaves what's not in its way in the same cell, and moves the rest to an open cell of the pen that it was in, if any is left.
   - That it's the nearest such cell is only tested, against a ruler. So is that spare beads settle once there's room.
10. **Nothing in another pen changes an ant's match.** Two tables give the same match if they agree on the beads and pins in the ant's pen, whatever else differs.
    - That the steering and "% sorted" leave out other pens' beads is only tested.
11. **Walls never cover more than a fifth of the cells,** and a cell is refused only when they cover just that, rounded down. A cell is walled exactly when some wall has it. Only a drag with the Wall tool builds, and it walls each cell of its line but a pin's, until the wall runs out. A tap with that tool takes down the one wall that it finds, the button takes down all, and nothing else changes a world's walls.
    - Turning a drag into a line is only tested: that it's one wall, unbroken, sealed and a cell wide, but for an extra cell now and then where it starts or meets a side rim. So are finding the wall that a tap means, that a spill keeps the walls, and each pen's share of the ants.
12. **A shake never adds or loses a bead, changes its kind, or moves or frees a pin.** It tosses every other bead that has left the jar, and empties every ant's jaws. It leaves the ants, the jar and the beads in it, the walls, the spoon and what the ants notice just as they were. Only the menu of jars and its shortcut ask for one.
    - Where and when the beads land is only tested: that it's even over the table or the pen, owes nothing to where they were, differs at each shake and is over in time. So is that the view, the followed ant, the graph and a pin's drag carry on, and that a shake does nothing while the GPU is lost.

The proofs are about the record of where each bead is, and not about the picture. No step of the world can panic, and nor can what a tool does to it. A panic in the rest of a frame, which is the start of a shake, the view, the readout and the drawing, isn't ruled out, and would stop the frame loop until the next spill. These are only tested too:

- That the ants do sort, by each trait, that a heap gathers round a pin, even one against the rim, and that stirring undoes it.
- Which cells are near which, how beads roll, and which way ants turn.
- That each bead out of the jar is sent to the GPU once, with its own look, and that a pinned one isn't seen to move.
- That each tool works from the keyboard, that a held key acts once unless it zooms, and that neither a button nor a followed ant's card covers any of the picture.
- That a table goes on after its walls come down just as if it had never had them.
- That the table, beads, ants, jar, spoon, pins, walls and the ring round a followed ant are drawn, and what the page says.

The shapes of islands and rivers, the smoothness of a curved wall, and the look of each size and shine, were only checked by eye, on a GPU that's drawn in software.

## The code

It's all in site/src.

| Part | Files |
|-|-|
| The rules, in whole numbers | `beads`, `ledger`, `pens`, `feelers`, `urges` and `choices` |
| What moves | `world`, with `lattice`, `ants`, `bodies`, `spill`, `spoon`, `pins`, `walls`, `trowel`, `refuges`, `hand`, `shake`, `routes` and `flights` |
| The picture | `scene`, with `camera`, `looks`, `jars`, `light` and each `draw_` file. There are no images, since a shader cuts each shape out of a quad |
| The page | `app`, whose claims say which code may change the ledger, and `play`, with `tabletop`, `toolbar`, `settings`, `readout`, `following` and `keys` |

The page uses Stet's look, icons, menus, dialog, tooltips and shortcuts, and extra/gestures. From extra/zoomable it takes the rules and the buttons, but not the frame, which enlarges markup and keeps every drag for itself. Here the canvas is drawn afresh at each scale, and a drag has to stir. There are no toasts, because a tool's hint stays until the tool has been tried, and "No more wall" until some is taken down, whereas a toast goes by itself and would cover a corner of the table or the controls.
