# The Bead Sorters

A jar of glass beads is tipped onto a slate table, and ants tidy it. Each ant tends to pick up a bead that differs from what lies nearby, and to put it down among similar ones. Nobody plans the result, but within a minute the mess has become islands and gradients. You can watch that happen, and meddle with it. A full window has about 7,000 beads and 2,000 ants, and a phone has fewer.

## Running it

It's a web page that's written in Stet, and it needs a browser that has WebGPU. Run this in the project's folder, and then open http://127.0.0.1:8080.

    stet run

The jar pours for six seconds, and the ants march in from the rim. Then try these in turn.

1. Press `h` to hurry the ants. Heaps of like colors form, and within half a minute the figure at the top passes "70% sorted".
2. Drag through a heap. A spoon scatters it, and the ants mend it.
3. Press `p` and click a bead. It gets a brass pin, and beads like it gather there.
4. Press `w` and drag from the wooden rim at the top to the one at the bottom, clear of the pin. A brass wall parts the table in two.
5. Press `x` to shake the table. Every bead but the pinned one flies up and lands on its own side of the wall, and the sorting starts again.
6. Press `f` and click an ant. The view closes in, and a card shows what the ant makes of each place. Escape lets it go.

`?` lists all the keys.

## The tools

### Stir

A drag stirs the beads with a spoon, and knocks loose what it touches.

### Pin

A tap pins a bead or frees it, and a drag pins it somewhere new. While the pointer is on a wall, a dragged pin waits in its last cell.

A pinned bead gives off a scent, which makes it the start of a heap. The scent draws no ant that can't feel a free cell, so ants walk on across a full heap and don't swarm there. It carries over a wall as it does over the rim, so a heap still gathers round a pin that's beside one.

### Wall

The table is a honeycomb of cells. Cells without a wall are *open*, and open cells that join side to side make a *pen*. To an ant, walls and other pens are bare table, so each pen gets a mosaic of its own. Rules 8 to 11 below say what walls always do.

- One drag lays one wall, a cell wide, and lays nothing off the table.
- A pinned bead's cell stays open as a gate. Once the pin has gone, another wall can close it.
- When the walls reach their limit, the drag lays no more. The Wall tool says so until a wall comes down.
- An ant or a bead that's in the way goes to the nearest open cell that rule 9 allows. A bead that finds that cell taken rolls on from there, and stays loose for as long as its pen is full.
- A tap takes down the nearest wall within the Pin tool's reach, or the newest on a tie. A button takes them all down.

### Follow

A tap follows an ant, and slows the ants until it's let go. Its card tells of the choice that it made as it entered its cell. It shows the bead, the match and the urge as they were then, and what came of it.

There's no urge if the ant has made no choice there, or if a shake or the spoon has since emptied its jaws. If it's carrying a bead over a taken cell instead, the card says "No room here".

### The settings

The ants can notice hue, size and shine, in any mix, and you can see the table as they do. The slider from Islands to Rivers sets how keenly an ant turns toward beads like its own. You can also pause, slow or hurry the ants, and zoom in.

### Spilling a jar

A spill or a reload starts afresh without asking, and keeps neither the mosaic nor its pins. A spill keeps the walls, and a reload doesn't.

While walls stand, a spill keeps the table's size too. Each pen gets its share of the ants, which start anywhere in it, and of the beads (rule 13). A bead belongs to its pen from the start, and rolls there from the jar over any walls, whatever the spoon does. A wall that's drawn after the spill began has no say in the shares.

### Shaking the table

A shake, from the menu of jars or with `x`, lets you see the same beads sorted again round the same pins. It isn't a spill, so all else carries on, including a drag. Rule 12 says what it tosses and what it leaves.

- Each pen is shaken by itself. A bead comes down in a cell of its own pen that's drawn at random, and flies round walls and through gates to get there.
- A bead that's still on its way from the jar flies straight to its pen. If the spill began without walls, it has no pen yet and lands in any.
- A bead is in the air for a second or so, out of reach of the ants and the spoon. If its cell has been taken by then, it rolls on to a free one. If a new wall is in its way, it bounces off and rolls.
- While beads are in the air, the pinned ones are drawn over them, and "% sorted" counts the tossed ones as out of place.

### Dragging, and the keyboard

Without a pointer, Tab to the table. The arrows move a sight, and Space is the button, which is held down to drag.

Escape shows the whole table, and ends a drag with any tool. What was done stays, nothing more happens until the next press, and letting go isn't a tap. While Help or the menu is open, Escape only closes that.

A wall is laid only where it was drawn. So a change of view that would make it jump by over half a cell ends its drag, as Escape does. A zoom that keeps the wall's end under the pointer or the sight doesn't. A drag with another tool goes on, so a dragged pin or the spoon follows the pointer through a zoom.

### If the GPU is lost

If the browser takes its GPU away, the page says "Waiting for the GPU. Your table is kept." until the picture returns. Only a page that has never had one says "This page needs WebGPU."

No tool or shake changes the table meanwhile, and a shake isn't saved for later. A spill that you ask for meanwhile does replace the table.

## Limits

- **A tap or a drag near a pin takes the pin,** even if it starts right on another bead. Zoom in to reach that bead.
- **A very short stroke on a wall is a tap,** and takes the wall down. With a finger that's up to about 10 pixels, so zoom in to close a gate.
- **A pen can be too full to sort.** A ring that's drawn round a thick heap may hold more beads than cells, and a shake keeps them there. Take the wall down to free them.
- **Many pins raise "% sorted",** since their scents count in each bead's match. With 200 pins, a jumble reads about 16% by Size.

## The rules that must always hold

### What is proved

The proofs are about the program's record of where each bead and ant is, from the moment that a tap, a drag or a setting has reached the table. The next section says what they leave out.

1. **The number of beads of every kind never changes after a spill.** Each bead is always in just one place, which is loose, in a cell, or in an ant's jaws.
2. **An ant carries one bead at most,** and a cell holds one at most.
3. **An ant never moves a pinned bead.** Only the Pin tool pins, frees or moves one.
   - A tap pins or frees one bead, and changes no other.
   - A drag moves only the bead that it grabbed, if any. It pins that bead under the pointer, and knocks loose whatever lay there. If a pin or a wall is there, the bead is pinned where it is.
   - The bead, or the spoon, is let go when the drag ends or goes on with another tool, even if the GPU is lost.
4. **A better local match never makes an ant less likely to put its bead down,** or more likely to pick one up. The *match* is how like that bead the nearby beads and pins of the ant's pen are.
   - An ant chooses once, as it enters a cell, by a chance that depends only on the match. In a free cell, it always puts its bead down at a match of 50% or more. Whatever the pins, it also does so if all 30 cells in its reach are in its pen and hold the bead's own kind.
   - A bead is *welcome* if it's more like the ant's bead than unlike it. Adding or pinning a welcome bead never lowers the match, and adding or pinning any other never raises it. Swapping a bead for a more alike one never lowers it, pinned or not.
   - The same goes for two different places. If each neighbor and each scent in one is at least as good as in the other, so is the match.
   - Once a bead is down, only the spoon, a dragged pin, a new wall or a shake sets it rolling again.
5. **Two beads seem the same to an ant exactly when they agree in every trait that it notices.** A bead that's nearer in one such trait, and no farther in the others, seems more alike, unless both are so far off that they clash.
6. **The scents are always those of the pins.** A scent starts with its pin, moves with it and ends with it. Only the ants of that pin's pen smell it, and that changes as soon as the walls do.
7. **An urge on a followed ant's card is the chance that it really had** of picking the bead up or putting it down as it entered that cell, rounded down to a percent. The card's outcome is what it then did, so 100% always goes with the act.
8. **No ant or bead leaves its pen,** except a dragged pin, a bead that hasn't rested since it left the jar, or what a new wall moves aside. The pens are always just what the walls part the table into, and no ant steps over a wall.
9. **No bead rests on a wall, and no ant stands on one.** Building and taking down lose no bead, move or free no pin, and leave each ant its bead. A new wall moves only what's in its way. It keeps that in its old pen, unless none of the pen is left.
10. **Nothing in another pen changes an ant's match.**
11. **Walls never cover more than a fifth of the cells,** rounded down, and no cell is refused before then. Only a drag with the Wall tool builds, and it skips a pin's cell. A tap with that tool takes down one wall, and the button takes down all. A cell stays walled while any wall has it.
12. **A shake never adds or loses a bead, changes its kind, or moves or frees a pin.** It tosses every unpinned bead that has left the jar, and empties every ant's jaws. The ants, the jar, the walls, the spoon and what the ants notice stay as they were.
13. **A spill among walls deals every pen its share of the beads,** by its number of cells and to within one bead. So a pen of 150 cells or more gets from half to one and a half times its share. Only a dragged pin or a change to the walls can give a bead another pen.
14. **Neither the passing of time nor a tool can crash the simulation.**

### What is only tested

Three things lie outside every proof.

- **The controls are only tested.** That covers turning the pointer, the keys and the buttons into taps, drags and settings, and that the page spills and shakes only when it's asked to.
- **The picture is only tested,** and so is all that the page says.
- **Distances are only tested.** That covers which cells are near which, how far a scent reaches and how it fades, and which bead, wall or open cell is nearest.

These must hold too, and only tests check them.

- **Sorting.** The ants do sort by each trait, and stirring undoes it. Each ant walks about with its own bead, and its dice are used fairly. Beads roll and ants turn as they should, and ants don't stick or pile up.
- **Pins.** A heap gathers round a pin, even one against the rim. A closely matching pin counts for more than a plain bead, from about five cells off. At any setting, no more than three times an even share of the ants are within five cells of the pins. A tap or a drag finds a pin that's close by before any other bead.
- **Drags.** A drag grabs just once, where it begins or where its tool is changed. One that has lost its bead, as to a spill, takes no other. Escape and a change of view do to a drag what's said above.
- **Building.** A drag lays one unbroken, sealed wall. It's a cell wide, but for an extra cell now and then where it starts or meets a side rim. The beads that aren't in its way stay at rest in their cells, and spare beads settle once there's room.
- **Pens.** Apart from rule 8's exceptions, no rolling or tossed bead gets through a wall, even one that closes no pen. An ant's steering and "% sorted" leave out other pens' beads, as its match does.
- **Taking down.** It moves no ant or rolling bead. Once its walls are down, a table goes on just as if it had never had them.
- **Spills.** A spill keeps the walls, and gives each pen its share of the ants. The beads are seen to leave the jar, travel to their pens and come to rest there.
- **Shakes.** The beads land in time, evenly over their pen, and in a new jumble at each shake. The view, the followed ant, the graph and a pin's drag carry on.
- **The card.** It shows the bead and the match of the same choice as its urge, and holds still until the ant moves on. A chance below 1% reads "<1%". The card keeps its height, and neither it nor a button covers any of the picture.
- **The keyboard.** Each tool works from it, and the pointer and Space can't use a tool at the same time. A held key acts once, unless it zooms.
- **The GPU.** While it's lost or missing, the page says and does what's said above.

A crash isn't ruled out at the start of a spill or a shake, or in the view, the readout or the drawing. It would freeze the table until the next spill.

The shapes of islands and rivers, the smoothness of a curved wall, and the look of each size and shine were only checked by eye, on a GPU that's drawn in software.

## Where things are

    stet prove    # proves the claims, in about a minute
    stet test     # runs the tests, many of them in Chromium, in about ten minutes

### The code

It's all in site/src. `match` is a keyword in Stet, so the code calls a bead's match its *fit*.

| Part | Files |
|-|-|
| The rules, in whole numbers | `beads`, `ledger`, `pens`, `shares`, `pins`, `feelers`, `urges` and `choices`. The proofs of the match are in `feelers_proofs`. |
| The world | `world` holds it all, with `lattice`, `ants`, `bodies`, `spill` and `spoon`. |
| Walls | `walls`, `trowel`, `refuges` and `world_walls` |
| Shakes | `shake`, `routes` and `flights` |
| From a press to the world | `tabletop` hears the pointer and the keys, `presses` makes gestures of them, `gesture_queue` holds those until the next frame, and `hand` applies them. |
| The page | `app` lays it out, and its claims say which code may change the ledger. `play` runs each frame. The rest are `toolbar`, `settings`, `keys`, `hints`, `viewpoint`, `readout` with `tidiness`, and `following` with `thoughts` and `swatch`. |
| The picture | `scene` draws it, with `camera`, `looks`, `jars`, `light`, `geometry` and each `draw_` file. There are no images, since a shader cuts each shape out of a quad. |

The page uses Stet's look, icons, menus, dialog, tooltips and shortcuts, and extra/gestures. From extra/zoomable it takes the rules and the buttons, but not the frame, which enlarges markup and keeps every drag for itself. Here the canvas is drawn afresh at each scale, and a drag has to stir. There are no toasts, because a tool's hint stays until the tool has been tried, and "No more wall" until some is taken down, whereas a toast goes by itself and would cover a corner of the table or the controls.

### The tests

- A test that opens the page is in site/src/page_tests, in the file for its subject, such as `walls.tests` or `drags.tests`. The steps that those share are in `viewer.tests`.
- Any other test is beside the module that it's about, so those of `shake.stet` are in `shake.tests`. The tables, walls and worlds that they share are in `fixtures.tests`, and `world.fakes` lays a world out by hand.
- `replays.tests` has recorded runs from fixed seeds, which show if a change alters a run at all. `swarms.tests` has long runs with pins.

To run one file, name it, as in `stet test site/src/shake.tests`.

Some code looks like a copy because it checks other code. That goes for spec functions such as `is_choice`, `is_record`, `Visit.company` and `steps_round`, and for the tests' models, such as `choice_in` and `is_fair_move`. Keep each apart from what it checks.
