# Gas Circling a Star
Why do some stars brighten suddenly every few weeks? This is a dwarf nova, drawn in the browser by WebGPU. A red dwarf spills gas into a disk around a white dwarf. The gas lies in 44 rings of cells, and piles up quietly until one crowded cell turns hot and tips its neighbors. A front races across the disk, the star swallows what was stored, and a light curve records the flare along the bottom edge. A day passes in a second.

    stet run    # builds it, and serves it at http://127.0.0.1:8080

- **Press and hold** anywhere to pour gas, in one of four dyes. A tap sets off a full disk, and fizzles in a thin one. Each finger pours a stream, and up to six can be left running.
- **Change the companion's feed.** A trickle drains away without a flare, and a flood keeps the disk hot. Even at the usual feed it can stick hot for some months, as Z Camelopardalis does.
- **Show the cells,** and slow time down to watch them tip one by one. A diagram has a dot for every cell, going round the loop between the two thresholds.
- Press **?** for an explanation, things to try and the keys.

## Its rules
Gas is counted in whole units. It counts as supplied when it lands in a cell, so a stream that's still in flight isn't in the books. The gas that the disk begins with is.

The caption tells a flare as "A hot patch", "Heat front", "Flare" and "Cooling". It says **"Cooling"** once the blaze is past, while the light is at its dimmest of the last half day and has fallen by a tenth in that time.

A cold disk is **"Storing gas" or "Draining"** by the last four days of "In the disk", whoever supplied the gas. If they began at their highest and ended at their lowest, it's draining, and if the other way round, it's storing. Otherwise the title stays as it was. It begins as "Storing gas", and for a day after a heat front it simply follows whether the figure is falling. A cold disk that's under 0.3 times its resting brightness is "Running dry".

A flare that has lasted two weeks is **"Stuck hot"** as long as two million units have landed in the last day, which is nearly half the usual feed, and the last four days don't show it draining by that same rule. Otherwise it's "Flare" or "Cooling", by its light.

These are proved, for any pouring and any number of steps:
- **Gas in the disk plus gas swallowed or flung off equals gas supplied,** for each dye by itself. Pouring adds just what was poured, to just that cell. A step supplies nothing, and never lowers the total that's been swallowed or flung off. The four figures that are worked out for the page add up too.
- **A cell turns hot when it holds over 40,000 units, cools when it holds under 10,000, and otherwise stays as it was.** So it can't flicker: it holds over four times as much whenever it turns hot as whenever it cools, and one that has just turned hot is still hot after the next step.
- **The caption never says "Cooling" while the disk is getting brighter.** It says it only when the curve's latest point is the lowest of the last half day.
- **It never says "Storing gas" once the disk has only lost gas for five days,** or "Draining" once it has only gained. By then a cold disk that isn't running dry has the other title, or is still "Cooling".
- **It never says "Stuck hot" once the disk has only lost gas for five days,** or when under two million units have landed in the last day.

These are only tested:
- Gas moves, and only to a cell's neighbors, the star or space. Hot gas spreads ten times as fast as cold, and sinks over four times as fast once it has warmed through.
- A front crosses a full disk and dies in a thin one. The usual feed gives flares a few weeks apart, a trickle gives none, and a flood never lets the disk cool.
- The caption tells flares in order, and a flood as "Stuck hot". Away from heat fronts, "Storing gas" and "Draining" take turns at most once in four days.
- The page shows the title that the curve's readings call for. The three proofs about the caption cover those readings, whose totals are proved to be the disk's, but not the view.
- All of a parcel of poured gas reaches the disk.
- What's shown. Tests open the page with a GPU, look in the picture for the disk, both stars, the streams, a front, sparks, the cells, the diagram and the curve, and read back the words and figures.
- In windows from a phone's to 1920 by 1080, the caption and the hint keep off the companion, and the buttons for time share a row. The diagram's labels are clear of its dots.

It has been run only on Chromium's software GPU, so its frame rate on a real one hasn't been measured.

It's a toy, with rates that were chosen to be good to watch. Real thresholds change with the radius, and a real disk goes round many times a day. The motes and sparks are for show, and hold no gas.

## The code
It's all in site/src.

| | |
|-|-|
| The proved rules | gas, cell and disk. Other modules can only pour into a Disk or step it |
| How gas moves | rings, friction, parcel, companion and spouts. world.stet puts them together |
| What's measured | light_curve, phase and ledger |
| The shaders | draw/, starting with scene.stet |
| The page | app.stet has its views, and session.stet its state and its loop |

The page uses Stet's look, icons, dialog, tooltips and shortcuts. It leaves out extra/data_table, since the ledger is a sum of four lines with nothing to sort. It also leaves out extra/zoomable and extra/gestures, since the whole disk is always in view and each finger pours a stream, where they'd take a drag or a pinch to move the picture.

To check a change, run `stet prove --thorough` and `stet test --thorough --scripts`. To take pictures, see `stet doc GRAPHICS.look`.
