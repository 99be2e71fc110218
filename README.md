# Gas Circling a Star
Why do some stars brighten suddenly every few weeks? This page lets an astronomy student watch it happen, and measure it. A red dwarf spills gas into a disk around a white dwarf. The gas piles up quietly in 44 rings of cells, until one crowded cell turns hot and tips its neighbors. A front races across the disk, the star swallows what was stored, and a light curve records the flare. Such a star is called a dwarf nova.

## Watch the first flare
Type this in the project's folder:

    stet run

Open http://127.0.0.1:8080 in a browser that has WebGPU, in a window of about 1280 by 760. Press **Logbook**, and leave the disk alone. A day passes in a second, and **Start over**, the circular arrow, takes you back to Day 0.

1. The caption begins at "Storing gas". It says "A hot patch" on Day 4, and "Heat front" on Day 5.
2. On Day 6 the flare is counted, and the logbook gets a row that's marked "under way".
3. The caption says "Flare" on Day 8, and "Cooling" on Day 11. By Day 13 the disk is storing gas again, the curve has a peak labeled ×41, and the row reads:

   | Flare | Began | Gap | Lasted | Peak | Feed |
   |-|-|-|-|-|-|
   | 1 | 6.0 | none | 6.3 | ×41 | 100% |

4. Press the row's **1** to see its gas. The disk began with 169.2 million units, 22.9 million arrived, 75.7 million were swallowed and 16.2 million were flung off, which left 100.2 million.

Then try these:
- **Press and hold** anywhere to pour gas, in one of four dyes. Flow sets how fast it pours.
- **Move Feed,** which is how fast the companion star spills its gas. A trickle drains away without a flare, and a flood keeps the disk hot. Even at the usual Feed, the disk can stick hot for some months, as Z Camelopardalis does.
- **Show the cells,** and press Slow to watch them tip one by one.
- Press **?** for an explanation, more things to try and the keys.

## The rules
### The two that it's about
**The books: gas in the disk, plus gas swallowed or flung off, always equals gas supplied.** That holds for each dye, to the unit. Gas counts as supplied when it lands in a cell, and so does the gas that the disk begins with. Gas that's still in flight isn't in the books, but none is lost or made on the way.

**The switch: a cell turns hot when it holds over 40,000 units, cools when it holds under 10,000, and otherwise stays as it was.** So its gas has to change more than fourfold before it can flip back.

### Time and gas
A day has 60 steps. In each, the streams shed some gas into the cells below them, and then friction passes gas between cells that touch. Hot gas spreads ten times as fast as cold, and sinks over four times as fast once it has warmed through. The disk is read ten times a day.

Each finger pours a stream, and up to six can be left running. The keys **s**, **d** and **r** drop gas at a random place close to the star, midway and close to the rim, and between them they reach every ring. A held key repeats only if it drops gas. When the window's shape moves the companion, only its own gas goes with it.

### The figures
"Where the gas is", which the code calls the ledger, shows the latest reading at every pace and frame rate, paused or running. So does a flare that's under way. Both give their gas in millions, to a tenth, as in "0.8 million" or "1,150.1 million", and never in billions. The chart, the titles and the download use the exact amounts.
- Both sums add up as they're shown.
- Until "Start over", no amount or figure for gas that was supplied, arrived, was swallowed or was flung off ever goes down.
- "Swallowed", "Flung off" and "Supplied" are rounded to the nearest tenth, with halves up. "In the disk" is what those three leave, so it's less than 0.15 million from its amount, and an all but empty disk could read "−0.1 million".
- A flare's first and last figures are "In the disk" at its first and last readings. The three between are how far the ledger's other figures went up, so each is less than 0.1 million from its amount.

### The chart
**A flare begins when the light goes above ×12, and ends when it goes below ×5.** It's counted as it begins. So smaller bumps aren't counted, and outbursts that never fall below ×5 between them are one flare.

The chart keeps the last 120 days of readings, in order. It goes up to ×150, and anything brighter sits at the top. Its dashed line is "In the disk", on an even scale that its key gives as "0 to 200 million". That top doubles just as often as it takes to fit the days shown, so it comes down again once they've scrolled off.

A flare's peak is labeled once the flare has ended.
- The label sits just above its peak. At the chart's sides and top it moves as far as it takes to stay on the chart, so it can hide the tip of a tall peak.
- Two labels have at least a digit's width between them, or a quarter of a line if one is above the other.
- Where there's no room for that, the higher peak keeps its label, going by their brightness before it's rounded. So the highest always has one.

A second diagram has a dot for every cell, which goes round the loop between the switch's two thresholds. Cells of about 60,000 units or more line up at its right edge.

### The logbook
The logbook opens by its button or **l**. Each flare gets one row as it's counted, and the newest comes first. The row has the day when the flare began, the gap since the previous one began, how long it lasted and its peak. It opens to show the gas in the disk at the flare's first reading, what arrived, was swallowed and was flung off, and the gas at its last, which balance to the unit. A finished row never changes.
- A row has a **Feed** if every step from the previous flare's beginning, or Day 0, to its own ran at that setting. Otherwise it says "changed". So moving the slider and moving it back is a change, unless the disk was paused all the while.
- A row is marked **"poured"** if any of the viewer's gas landed in those same steps, whenever that was poured. A tap that's still landing as a flare begins marks the next row too.
- A gap is **fair** if its row has a Feed and isn't "poured". The table of usual gaps has a line for each Feed with a fair gap, lowest first. That gives how many there were, their mean to a tenth with halves up, the shortest and the longest.
- Only the latest 100 rows are kept. After that a notice says so, and the table still counts the dropped ones.
- "Download" saves the kept rows as flares.csv, oldest first, with their gas in whole units.

### The caption
Each reading calls for one title. **A title, with its line, goes up only when it's called for, and stays for at least a day.** After that it follows the latest reading. So the caption can be up to a day old, and say "Cooling" while the light is rising again. The day, the flare count, the ledger and the curve aren't delayed.

These are the rules for the title that's called for. The first three titles need every cell to be cold, "Cooling" may come either way, and the rest need a hot cell.
- **"Running dry"** means that the disk holds under 20 million units, an eighth of what it began with, and is under 0.3 times its resting brightness.
- **"Storing gas"** and **"Draining"** go by the last four days of gas in the disk, whoever supplied it. It's draining if they began at their highest and ended at their lowest, and storing if they went the other way. Otherwise the title stays as it was. A disk begins as "Storing gas", and for a day after a heat front the title simply follows whether its gas is falling.
- **"A hot patch"**, **"Heat front"** and **"Flare"** tell a flare as it grows.
- **"Cooling"** comes once the blaze is past, while the light is at its dimmest of the last half day and has fallen by a tenth in that time. It may give way to a hot title if the light returns.
- **"Stuck hot"** means that a flare has lasted two weeks, that two million units have landed in the last day, which is nearly half the usual feed, and that the last four days don't show it draining. Otherwise a flare that long is "Flare" or "Cooling", by its light.
- **"Simmering"** means that some cell has been hot at every reading for two weeks, not always the same one, and that no flare is under way. It comes ahead of the other titles, except that the "Cooling" in which a flare ends goes on until its first break.

The line under Feed says what a new disk does at that setting. But while the title is "Stuck hot" or "Simmering" and Feed is from 10% to 120%, it reads "A hot disk needs less gas to stay hot."

### Starting over, and waiting
"Start over" stops the viewer's streams, resets the title at once, and leaves nothing of the old disk in the picture, paused or running. It empties the logbook and its table, as reloading does. The viewer's settings stay as they are.

The disk waits while its tab is hidden, and while the GPU is lost. For a lost GPU the page says "Waiting for the graphics to come back. Reloading would empty the logbook.", and tries again every two seconds until it's back. Those words lie over the logbook, which can still be downloaded. Starting over in that time leaves the picture blank. Only a page that has never had a GPU says "This page needs a browser with WebGPU."

### The window
In any window of 320 by 256 or more, the disk is at least 150 pixels across, and nothing is cut off at the sides. The figures line up at their points, each on one line and clear of its label. A peak's label can be read whole, and covers no other words.

Under 584 pixels wide and 640 high, the page is one column that scrolls up and down. A finger scrolls it by the words, the curve or the panel, since on the sky it pours.

The logbook lies over the sky, and never over the controls or the curve. Nothing moves to make room for it, a press in it pours nothing, and the keys go on working. From 1280 by 760 up, it leaves the white dwarf and the caption in view.

## What's proved, and what's only tested
To check a change, run `stet prove --thorough` and then `stet test --thorough --scripts`. A proof holds for any pouring and any number of steps, but it doesn't rule out a panic. Overflows and indexes that the compiler can't prove safe are checked at run time.

**The books** are proved. So is that pouring adds just what was poured, to just that cell, and that friction supplies nothing. It's only tested that gas does move, at the rates above and between cells that really lie side by side, that every stream's gas lands in the end, and how much the companion gives off.

**The switch** is proved, but how long a cell keeps its state is proved for just one step. A cell that has just turned hot stays hot through the next step of friction. One that has just cooled stays cold through it, unless gas lands in it first or the cells that touch it hold over 90,000 units between them, since friction never gives a cell more than a third of what those hold. The rest is tested. Left alone at three feeds, no cell stays hot or cold for under 6 steps, and under ten fingers at full Flow, for under 3. In those runs none goes right round its loop in under 20 steps, but a cell has been seen to do it in 12, with one stream left at full Flow, 10 ring widths from the star.

**The figures** are proved to come from the disk's own totals at the right readings, and to follow the four points in their list. How they're written, each beside its label, is only tested.

**On the chart,** it's proved when the disk is read and which readings are kept, when a flare begins, ends and is counted, and that the dashed line's scale is right. The labels' rules are proved of the room that's set aside for each, on a chart that's wide enough for one. It's only tested that the words fit that room, how bright a disk is, which reading is a flare's peak, and how high a brightness is drawn.

**In the logbook,** it's proved which rows there are, that their times and gas are right, that a finished one never changes, and that the usual gap is right. Feed and "poured" are proved from the logbook's note of each step, but it's only tested that the note has the real Feed and the gas that really landed. A row's peak and the download are only tested too. Rows and gaps are also compared with a slow model, on made-up light with hundreds of flares.

**In the caption,** it's proved when a title goes up and how long it stays, and which titles need a hot cell. "Running dry", "Stuck hot" and "Simmering" are proved to follow their rules exactly, and "Cooling" to come only while the light has fallen as its rule says. The choice between "A hot patch", "Heat front" and "Flare" is only tested, and so is the four-day rule. What's proved in its place is that a disk that has only lost gas for five days isn't "Storing gas" or "Stuck hot", and that one that has only gained isn't "Draining". If it's cold and not running dry, the first is "Draining" or still "Cooling", and the second is "Storing gas".

The limit of six streams is proved. **Every other rule is only tested,** since no proof covers a handler, a view or a shader. Tests open the page with a GPU, look in the picture for each thing that's drawn, and read back the words and figures. They use every pace, frame rates from 7 to 144, and windows from 320 by 256 to 5120 by 2160. They also show that:
- A front crosses a full disk and dies in a thin one. At the usual Flow, a tap sets off a new disk from a third to four fifths of the way out, which covers all that **d** reaches, and nearer the star or the rim it takes more. A tap fizzles just after a flare, and even the heaviest does in a disk that has drained for two months.
- The line under Feed comes true of a new disk at all 21 settings, in runs of 60 to 220 days, and at six of them when the slider is just moved.
- Away from heat fronts, "Storing gas" and "Draining" take turns at most once in four days.
- The logbook can be read, downloaded and closed by pointer or by keys in a small window.
- In windows at least 360 pixels high, the companion is in view, the caption and the hint keep off it, and the buttons for time share a row. The diagram's labels are clear of its dots.

Two things have been seen on the page only by hand: the blank picture while the GPU is away, and the logbook after 100 flares, whose rows, notice and download are tested without the page.

## Limits
This is a toy, with rates that were chosen to be good to watch. Real thresholds change with the radius, and a real disk goes round many times a day. The motes and sparks are for show, and hold no gas.

The line under Feed doesn't tell what comes first. Gas in flight can set off one more flare after the feed is cut, and a flood of 130% has a few ordinary flares before it sticks.

The page has been run only on Chromium's software GPU, so its frame rate on a real one hasn't been measured.

## The code
It's all in site/src, and world.stet is the place to begin. A file's tests and styles lie beside it under the same name, and helpers.tests has the steps that tests share. site/style.css lays out the page, and says which windows get which shape.

| Part | Files |
|-|-|
| The gas | gas counts it, cell has the switch, and disk keeps the books balanced. Other modules can only pour into a Disk or step it. |
| How it moves | rings, friction, parcel, companion and spouts move it. world steps them, from starting_disk on, and world_claims ties all that's measured to the disk. |
| What's measured | reading measures the disk, light_curve keeps the readings, and flare_spotter finds their flares. |
| The figures | books has the four totals and a flare's balance, exact or rounded, and millions is the type of a rounded figure. ledger shows the books, and term is a line of either sum. |
| The chart | chart_scales has its two scales, peak_labels finds room on it, and chart_labels shows its words. notation writes days and peaks. |
| The caption | phase picks the title that's called for, headline keeps each up for a day, and caption shows it. forecast has the lines under Feed. |
| The logbook | logbook has its rows, usual_gap its table, and flares_csv its download. logbook_panel shows it. |
| The picture | draw/ has the shaders, starting with scene. layout says where the world lies in the window. |
| The page | app puts the views together, with controls, switch_diagram and help. session has its state and its loop. |

The page uses Stet's look, icons, dialog, tooltips and shortcuts, and extra/data_table for the logbook's two tables. The ledger and a flare's gas don't use that, since each is a short sum with nothing to sort. The logbook isn't a dialog or one of extra/panes, since a dialog would lock the controls, and a pane would move the disk. The page also leaves out extra/zoomable and extra/gestures, since the whole disk is always in view, and a drag or a pinch has to pour gas.

To take pictures of the page, see `stet doc GRAPHICS.look`.
