# The Bead Sorters

A jar of glass beads is tipped onto a slate table, and ants tidy it. Each ant tends to pick up a bead that differs from what lies nearby, and to put it down among similar ones. Nobody plans the result, but within a minute the mess has become islands and gradients. A full window has about 7,000 beads and 2,000 ants, and a phone has fewer.

- **Stir** the heaps with a spoon, and watch them mend.
- **Pin** a bead, or drag it somewhere new. Its scent makes it the start of a heap.
- Choose whether the ants notice **hue, size or shine**, in any mix, and see the table as they do.
- Slide from **islands to rivers**, which sets how keenly an ant turns toward beads like its own.
- **Follow** one ant, and see what it makes of each place that it passes.
- Zoom in, hurry or pause the ants, or spill another jar. `?` lists the keys.

It's written in Stet, and needs a browser that has WebGPU.

    stet run      # serves it at http://127.0.0.1:8080
    stet prove    # proves the claims
    stet test     # runs the tests, some of them in Chromium

## The rules

These are proved:

1. **The number of beads of every kind never changes after a spill.** No step of the world and no gesture adds a bead, removes one or changes its kind. Each bead is always in exactly one place: loose, in one cell, or in one ant's jaws.
2. **An ant carries one bead at most,** and a cell holds one at most.
3. **An ant never moves a pinned bead.** Nor does the spoon. No step of the world moves, pins or unpins one. The viewer can, with the Pin tool.
4. **A better local match never makes an ant less likely to put its bead down.** Over a free cell, it puts the bead down exactly when its roll is under a chance that depends only on the match. That chance never falls as the match rises. With the same pins, the match never falls when the beads around become more like the one that's carried. In the same way, a better match never makes an ant more likely to pick a bead up.
5. **Two beads seem the same to an ant** exactly when they agree in every trait that it notices.

The proofs are about the record of where each bead is, and not about the picture. These are only tested:

- That the ants do sort, by each trait, that a heap gathers round a pin, and that stirring undoes it.
- Which cells are near which, and how beads roll and ants walk.
- That the table, beads, ants, jar, spoon, pins and the ring round a followed ant are drawn, and what the page says.

That the rolls are fair rests on Stet's random numbers. The shapes of islands and rivers, and the look of each size and shine, were only checked by eye, on a GPU that's drawn in software.

## The code

It's all in site/src.

| Part | Files |
|-|-|
| The rules, in whole numbers | `beads`, `ledger`, `feelers`, `urges` and `choices` |
| What moves | `world`, with `lattice`, `ants`, `bodies`, `spill`, `spoon`, `pins` and `hand` |
| The picture | `scene`, with `camera`, `looks`, `jars`, `light` and each `draw_` file. There are no images, since a shader cuts each shape out of a quad |
| The page | `app` and `play`, with `tabletop`, `toolbar`, `settings`, `readout`, `following` and `keys` |

The page uses Stet's look, icons, menus, dialog, tooltips and shortcuts, and extra/gestures. From extra/zoomable it takes the rules and the buttons, but not the frame, which enlarges markup and keeps every drag for itself. Here the canvas is drawn afresh at each scale, and a drag has to stir. There are no toasts, because a tool's hint stays until the tool has been tried, and a toast goes by itself.
