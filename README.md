# Gas Circling a Star
Why do some stars brighten suddenly every few weeks? This is a dwarf nova, drawn in the browser by WebGPU. A red dwarf spills gas into a disk around a white dwarf. The gas lies in 44 rings of cells, and piles up quietly until one crowded cell turns hot and tips its neighbors. A front races across the disk, the star swallows what was stored, and a light curve records the flare along the bottom edge. A day passes in a second.

    stet run    # builds it, and serves it at http://127.0.0.1:8080

- **Press and hold** anywhere to pour gas, in one of four dyes. A tap about halfway out sets off a full disk, and fizzles in a thin one. Each finger pours a stream, and up to six can be left running.
- **Change the companion's feed.** A trickle drains away without a flare, and a flood keeps the disk hot. Even at the usual feed it can stick hot for some months, as Z Camelopardalis does.
- **Show the cells,** and slow time down to watch them tip one by one. A diagram has a dot for every cell, going round the loop between the two thresholds. Cells of about 60,000 units or more line up at its right edge.
- **Open the logbook,** by its button or **l**, to measure the flares. It has a row for each one, a table of the usual gap at each Feed, and a download for a spreadsheet.
- Press **?** for an explanation, things to try and the keys. Without a pointer, **s**, **d** and **r** drop gas close to the star, midway and close to the rim. They choose a band of rings, and chance picks the place.

## Its rules
A day has 60 steps. In each, the streams shed some gas into the cells, and then friction acts.

Gas is counted in whole units. It counts as supplied when it lands in a cell, so a stream that's still in flight isn't in the books. The gas that the disk begins with is.

**"Where the gas is" and a flare that's under way both show the latest reading,** at every pace and frame rate, paused or running. There are ten readings a day.

**"Where the gas is" and a flare's gas are shown in millions, to a tenth, and add up as they're shown.** They read "0.8 million" or "1,150.1 million", and never change to billions. **Until "Start over", no figure for gas that was supplied, arrived, was swallowed or was flung off ever goes down.**
- "Swallowed", "Flung off" and "Supplied" are always the nearest tenth, with halves up.
- "In the disk" is what those three leave, so it's less than 0.15 million from its amount. That holds for an all but empty disk too, which could read "−0.1 million".
- A flare's first and last figures are "In the disk" at its first and last readings. The three between are how far "Supplied", "Swallowed" and "Flung off" went up from one to the other, so each is less than 0.1 million from its amount.
- The chart, the titles and the download use the exact amounts.
- The figures line up at their points. In any window of 320 by 256 or more, each is on one line and clear of its label.

**A flare begins when the light goes above ×12, and ends when it goes below ×5.** It's counted as it begins, and its peak is labeled once it has ended. So smaller bumps aren't counted, and outbursts that never fall below ×5 between them are one flare.

**A peak's label can be read whole, is plainly apart from the next, and covers no other words,** in any window of 320 by 256 or more.
- It sits just above its peak. At the chart's sides and top it moves as far as it takes to stay on the chart, so it can hide the tip of a tall peak.
- Two labels have at least a digit's width between them, or a quarter of a line if one is above the other.
- Where there's no room for that, the higher peak keeps its label, going by their brightness before it's rounded. So of the chart's flares that have ended, the highest always has one. The logbook gives the rest.

The chart goes up to ×150, and anything brighter sits at the top. Its dashed line is **"In the disk"**, over the same days, on an even scale that its key gives as "0 to 200 million". That top doubles as often as it takes to fit the days shown, so it comes down again once they've scrolled off.

**The logbook gets a row for each flare as it's counted,** newest first. It has the day when the flare began, the gap since the previous one began, how long it lasted, and its peak. It opens to show the gas in the disk at the flare's first reading, what arrived, was swallowed and was flung off, and the gas at its last reading. A flare that's "under way" runs to the latest reading, and a finished row never changes.
- A row has a **Feed** if every step from the previous flare's beginning, or Day 0, to its own ran at that setting. Otherwise it says "changed". So moving the slider and moving it back is a change, unless the disk was paused all the while.
- It's marked **"poured"** if any of the viewer's gas landed in those same steps, whenever that was poured. A tap that's still landing as a flare begins marks the next row too.
- A gap is **fair** if its row has a Feed and isn't "poured". The table has a line for each Feed with a fair gap, lowest first: how many, their mean to a tenth with halves up, the shortest and the longest.
- The latest 100 rows are kept, and the table still counts those that were dropped. "Start over" empties both, and so does reloading the page.
- "Download" saves the kept rows as flares.csv, oldest first, with their gas in whole units.

The logbook lies over the sky, and never over the controls or the curve. Nothing moves to make room for it, and a press in it pours nothing. From 1280 by 760 up, it leaves the white dwarf and the caption in view. The keys go on working while it's open.

The caption tells a flare as "A hot patch", "Heat front", "Flare" and "Cooling". It says **"Cooling"** once the blaze is past, while the light is at its dimmest of the last half day and has fallen by a tenth in that time. It may give way to a hot title if the light returns.

A cold disk is **"Storing gas" or "Draining"** by the last four days of "In the disk", whoever supplied the gas. If they began at their highest and ended at their lowest, it's draining, and if the other way round, it's storing. Otherwise the title stays as it was. It begins as "Storing gas", and for a day after a heat front it simply follows whether the figure is falling. A cold disk is "Running dry" while it holds under 20 million units, an eighth of what it began with, and is under 0.3 times its resting brightness.

A flare that has lasted two weeks is **"Stuck hot"** as long as two million units have landed in the last day, which is nearly half the usual feed, and the last four days don't show it draining by that same rule. Otherwise it's "Flare" or "Cooling", by its light.

A disk is **"Simmering"** when some cell has been hot at every reading for two weeks, not always the same one, and no flare is under way. That comes ahead of the other titles, except that the "Cooling" in which a flare ends goes on until its first break.

**Every title, with its line, stays for at least one day** of the disk's time. After that it changes as soon as another is right, and to that one. "Start over" resets it at once. So a title may be up to a day old, and each rule about one holds at the moment when it appears. The day, the flare count, the ledger and the curve aren't delayed.

The line under Feed says what a new disk does at that setting. But while the title is "Stuck hot" or "Simmering" and Feed is from 10% to 120%, it reads "A hot disk needs less gas to stay hot."

**"Start over" leaves nothing of the old disk in the picture,** paused or running. If the GPU is away, the picture is blank until it's back.

**If the GPU is lost, the disk waits for it,** and the page says "Waiting for the graphics to come back. Reloading would empty the logbook." It tries again every two seconds, and the words go when it's back. They lie over the logbook, which can still be downloaded. Only a page that has never had a GPU says "This page needs a browser with WebGPU."

In any window of 320 by 256 or more, the disk is at least 150 pixels across, and nothing is cut off at the sides. Under 584 pixels wide and 640 high, the page is one column that scrolls up and down. A finger scrolls it by the words, the curve or the panel, since on the sky it pours.

These are proved, for any pouring and any number of steps.

*The gas and the cells*
- **Gas in the disk plus gas swallowed or flung off equals gas supplied,** for each dye by itself. Pouring adds just what was poured, to just that cell, and friction supplies nothing. No gas that's been swallowed or flung off ever comes back. The four totals that are worked out for "Where the gas is" are the disk's own, at the latest reading.
- **Rounded to tenths of a million, "Where the gas is" and a flare's gas follow their rules above, and still add up exactly.** A flare that's under way ends on the ledger's figure for the gas in the disk. Writing the figures out, each beside its label, is only tested.
- **No figure for gas that was supplied, arrived, was swallowed or was flung off ever goes down,** in the ledger or in a flare's row.
- **No gas is lost or made on its way to the disk.** In each dye, all that the companion and the viewer's streams have given off is still in flight, or has landed. At most six streams are left running.
- **A cell turns hot when it holds over 40,000 units, cools when it holds under 10,000, and otherwise stays as it was.** So its gas has to change more than fourfold before it can flip back. How long that takes is proved for just one step:
  - A cell that has just turned hot stays hot through the next step of friction.
  - A cell that has just cooled stays cold through it, unless gas lands in it first, or the cells that touch it hold over 90,000 units between them. Friction never gives a cell more than a third of what those hold.

*The curve*
- **The disk is read ten times a day, and the curve keeps the last 120 days of those readings, in order.**
- **A flare begins at the first reading above ×12, and ends at the next below ×5.** The count goes up by one as each begins, and at no other time.
- **The scale for "In the disk" fits every reading on the chart,** and is 200 million doubled no more often than that takes.
- **The peaks' labels keep apart, and stay on the chart.** Each has the peak of a flare that has ended, and one is left out only to make room for a peak that's as high. That's proved of the room that's set aside for each, on a chart that's wide enough for one. Measuring the lettering, and that the words fit that room, are only tested.

*The caption*

Each reading calls for one title. **The caption's title is the one that's called for when it goes up. It then stays for a day, and after that follows the latest reading.** That "Start over" resets it is only tested.

So for up to a day the caption can be out of date, and say "Cooling" while the light is rising again. The rules below are about the title that's called for.
- **"A hot patch", "Heat front", "Flare", "Stuck hot" and "Simmering" need some cell to be hot,** and "Storing gas", "Draining" and "Running dry" need none to be. "Cooling" may be either. The choice between the first three is only tested.
- **"Cooling" needs the light to be falling.** It has to be at its lowest of the last half day, and down by a tenth in that time.
- **A disk that has only lost gas for five days isn't "Storing gas" or "Stuck hot",** and one that has only gained isn't "Draining". If it's cold and not running dry, the first is "Draining" or still "Cooling", and the second is "Storing gas". The four-day rule for those two titles is only tested.
- **"Stuck hot", "Simmering" and "Running dry" follow their rules above exactly.** So "Stuck hot" needs two million units to have landed in the last day, and "Running dry" needs the disk to hold under 20 million.

*The logbook*
- **Every flare that's counted has just one row, and a finished row never changes** while it's kept. The rows are the latest 100, numbered in order. Each runs from the reading that began its flare to the one that ended it, or the latest, and its gap runs from the previous flare's beginning.
- **Every row balances to the unit,** and its five amounts come from the disk's own totals at those two readings.
- **A row's Feed and its "poured" mark follow their rules above,** from the logbook's note of each step. That the note has the step's real Feed, and the viewer's gas that really landed, is only tested.
- **The usual gap counts every fair gap once, and no other,** even after its row is dropped. Its lines are in order of Feed, with the right count, mean, shortest and longest.

The proofs don't rule out a panic. Overflows and indexes that the compiler can't prove safe are checked at run time.

These are only tested:
- Gas does move, and the cells that touch really lie side by side. Hot gas spreads ten times as fast as cold, and sinks over four times as fast once it has warmed through.
- Every parcel of gas lands in the end, in the cells below it. How much the companion gives off is only tested too.
- How long a cell keeps its state. Left alone at three feeds, none stays hot or cold for under 6 steps, and under ten fingers at full Flow, for under 3. In those runs, none goes right round its loop in under 20.
- A front crosses a full disk and dies in a thin one. At the usual Flow, a tap sets off a new disk from a third to four fifths of the way out, and nearer the star or the rim it takes more. A tap fizzles just after a flare, and even the heaviest does in a disk that has drained for two months.
- The line under the Feed slider comes true of a new disk at all 21 settings, in runs of 60 to 220 days, and at six of them when the slider is just moved. It doesn't tell what comes first: gas in flight can set off one more flare after the feed is cut, and a flood of 130% has a few ordinary flares first. The line for a hot disk is read back at every setting.
- How bright a disk is, which reading is a flare's peak, and how high the chart draws each brightness.
- In six windows from 320 by 256 to 2560 by 1440, as tall and crowded peaks cross the chart, each label is whole, over its own flare, and three pixels from all other words.
- At each pace, at six frame rates from 7 to 144, paused and running, the page's ledger and an open row show the latest reading.
- How a figure in millions is written. In 24 windows from 320 by 256 up, with figures of up to 1,150.1 million, all nine line up, each on one line and clear of its label, and the chart's key is whole.
- A row's peak, how its figures are written on the page and in flares.csv, and that "Start over" empties the logbook. Rows and usual gaps are also compared with a slow model, on made-up light with hundreds of flares. The page was run past 100 flares only by hand, so no test reads its notice of dropped rows.
- The logbook can be read, downloaded and closed by pointer or by keys at 320 by 256 and 390 by 800. In 56 windows it fits, and keeps off the panel and the chart. The dashed line is looked for in the picture, on two scales.
- The caption tells flares in order, a flood as "Stuck hot", and a standing hot region as "Simmering". Away from heat fronts, "Storing gas" and "Draining" take turns at most once in four days.
- Some key pours into every ring, and "d" sets off a new disk from each ring that it reaches. A held key repeats only if it drops gas. When the companion moves, only its own gas goes with it.
- The page steps the world, passes it the viewer's presses, and shows the title and the figures that were worked out. No proof covers a handler or a view.
- What's shown. Tests open the page with a GPU, look in the picture for the disk, both stars, the streams, a front, sparks, the cells, the diagram and the curve, and read back the words and figures. A cell of any density has its dot on the diagram.
- After "Start over", 200 pixels of the picture are the same whatever the old disk did, paused or running. That the picture is blank while the GPU is away was only looked at by hand.
- What the page says with no GPU, and through losses of a tenth of a second to 21 seconds.
- In 156 windows from 320 by 256 up, the disk has its 150 pixels, nothing is cut off at the sides, and the end of the panel can be scrolled to. At 320 by 256 and 480 by 320, a press pours where it should, Feed works, and a finger scrolls to the curve.
- In windows from 320 by 360 to 5120 by 2160, the companion is in view, the caption and the hint keep off it, and the buttons for time share a row. The diagram's labels are clear of its dots.

It has been run only on Chromium's software GPU, so its frame rate on a real one hasn't been measured.

It's a toy, with rates that were chosen to be good to watch. Real thresholds change with the radius, and a real disk goes round many times a day. The motes and sparks are for show, and hold no gas.

## The code
It's all in site/src.

| | |
|-|-|
| The gas and its books | gas, cell and disk. Other modules can only pour into a Disk or step it |
| How gas moves | rings, friction, parcel, companion and spouts. world.stet puts them together, and has the claims that tie the streams, the curve, the caption and the logbook to the disk |
| What's measured | light_curve, phase and books, which ledger shows. millions rounds and writes the gas, peak_labels finds room on the chart, headline keeps each title up for a day, and forecast has the lines under the Feed slider |
| The logbook | logbook has its rows, usual_gap its table, and flares_csv its download. logbook_panel shows it |
| The shaders | draw/, starting with scene.stet |
| The page | app.stet has its views, and session.stet its state and its loop |

The page uses Stet's look, icons, dialog, tooltips and shortcuts, and extra/data_table for the logbook's two tables. The ledger and a flare's gas don't use that, since each is a short sum with nothing to sort. The logbook isn't a dialog or one of extra/panes, since a dialog would lock the controls, and a pane would move the disk. The page also leaves out extra/zoomable and extra/gestures, since the whole disk is always in view and each finger pours a stream, where they'd take a drag or a pinch to move the picture.

To check a change, run `stet prove --thorough` and `stet test --thorough --scripts`. To take pictures, see `stet doc GRAPHICS.look`.
