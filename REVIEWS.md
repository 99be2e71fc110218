# Reviews

## 2027-01-09, at eff638f
Tried on the page, in Chromium's software GPU: 10 to 144 frames a second, pausing in a flare, starting over twice, opening the help while pouring, keys inside the logbook, each title of a flare in seven windows, random steps, and 107 flares with rows open and a download. Tried on the world without its page: 16 Feeds for 2,000 days each, five with the companion where a phone has it, and 40 mixes of running streams for 200 days each. Nothing panicked, and no sum failed to add up. A real GPU, a real phone and other browsers weren't tried.

### Bugs
1. **"Where the gas is" and the logbook disagree on what's in the disk.**
   - Input: at 1280 by 760 and 60 frames a second, open the logbook and press "Fast". Open flare 1's gas as its row appears, and pause on Day 10 or 11. It shows at about one pause in three. In a test: `set_frame_rate(60)`, visit, wait 100 ms, press "l", click "Fast", wait 3,300 ms, click "Gas of flare 1", wait 50 ms and click "Pause".
   - Right: "In the disk" and the row's "= In the disk now" are the same figure. README.md says that "the ledger and the logbook agree on what's in the disk".
   - Seen: with "Lasted" at 4.1, the ledger reads **143.2 million** and the row **143.6 million**, side by side, and they stay so while it's paused. At 5.0 they read 118.6 and 119.4. The widest seen was 139.8 and 140.8. In another run, the same row at 4.1 stood beside a ledger of 143.6. It also comes at "Usual" at 30 frames a second (123.8 and 124.3). It wasn't seen at "Usual" at 50 or 60, or at "Fast" at 144.
2. **A tall flare's label hides part of the chart's key.** This one is minor.
   - Input: at 1280 by 760, wait for Day 98. Set Flow to 200%, and leave six streams running, evenly spaced, four fifths of the way out. Stop them on Day 105, and pause on Day 119. Then make the window 390 by 664, and 844 by 390.
   - Right: the key and the label can both be read. Case 7 of the ticket has none of the key cut off, and README.md has it whole from 320 by 256 up.
   - Seen: the label "×128" and its black backing lie on the key. At 390 by 664 they hide most of the "0 to" of "0 to 800 million", and at 844 by 390 the "THE" of "IN THE DISK". At 1280 by 760 they hide the sample of the dashed line.

### For the owner to decide
README.md allows each of these, but they could mislead a student. Those marked * were measured without the page.
- **Should "Flung off" be able to go down?** It's sometimes rounded the other way so that the sum adds up, though the ticket asked for plain rounding. With Feed at 0% and "Start over", it reads 1.8, 1.7, 1.8, 1.7, 1.8 over Days 41 and 42, as if gas came back. With Feed at 10% it stays at 1,909,661 units from Day 87 on*, but on Day 119 it blinks from 1.9 to 2.0 and back. It steps back 110 times in 2,000 days*.
- **Should "Cooling" stay up while the light climbs?** Every title stays for a day. Leave one stream running at the usual Flow, 15 ring widths out, which is just under a third of the way. From Day 20.7 to 21.6 the caption says "Cooling" and "the disk goes dark", while the light goes from ×1.3 to ×3.2*. A stream left on the star itself brings "Cooling" back every three or four days, between flares.
- **Should an unfed disk begin as "Storing gas"?** With Feed at 0% and "Start over", it says that gas "piles up in the rings" for four days, while "In the disk" falls at every reading, from 166.4 to 160.9 million*.
- **Should a gap that was spent "Stuck hot" count as fair?** Left alone, the disk sticks hot after Day 641, and the next gap is 138.8 days. That one gap takes the mean at 100% from 21.9 to 25.8*. At 120% one gap is 1,153 days, and the rest are 21 or less*.

## 2027-01-09, second review, at 9761d54
This one looked where the first didn't. Tried on the page, in Chromium's software GPU: the help's "rhythm of your own" on a phone, letting go over the panel and the logbook, a hidden tab and a lost GPU while pouring, starting over in a flare, light mode, the help in small windows, whether a new title moves the disk, and 1,080 days on a phone with a download. Tried on the world without its page: the line under Feed at 13 settings for 900 days each, the help's experiment begun at six different points, taps far outside the rim, and every cell's flips under 216 arrangements of running streams. Nothing panicked. A real GPU, a real phone, other browsers and a context menu that opens during a press weren't tried.

### Bugs
1. **On a phone, flares that peak at ×12 to ×15 are labeled "×1".**
   - Input: at 390 by 800, pause, set Feed to 0% and Flow to 200%, turn on "Leave streams running" and press "Start over". Tap once, 12 ring widths to the right of the star, which is a quarter of the way out. Pause on Day 80. The help suggests just this: "Turn the feed off, leave a few streams running, and make a rhythm of your own."
   - Right: a label that's shown gives its flare's peak. At 1280 wide, the same chart reads ×53, ×12, ×13, ×13 and so on. No flare can peak at ×1, which is the resting brightness.
   - Seen: "×53", and then **"×1×1×1×1…×14"**. Each label's black backing hides the last digit of the one before, so 14 of the 16 read as a clean, wrong number. The labels overlap at 480 and 600 wide too, and not at 640. It also comes at the usual Flow: with three streams evenly spaced 18 ring widths out, the first to the right of the star, three flares of ×13 read "×1×1×13" on Day 80.
2. **"Start over" keeps the old flare's sparks.** This one is minor.
   - Input: at 1280 by 760, pause on Day 8 and press "Start over".
   - Right: a cold, quiet disk, as it is after the same steps on Day 2. Nothing in the new disk has been hot.
   - Seen: hundreds of gold and blue sparks hang over the disk and far beyond its rim, beside "Day 0 · 0 flares", "Storing gas" and "Flung off 0.0 million", while it's paused.
3. **A cell can go from hot to cold and back in 12 steps, where README.md says 20.** This one is minor, and was measured without the page.
   - Input: in a test, `var world = World()` and `leave_stream(edit world, 200, vec2(10, 0))`, which is one stream at full Flow and the usual Feed. Step it, and watch `world.disk.cells[360].is_hot`.
   - Right: README.md says, among what's tested, "None goes right round its loop in under 20", and SPEC.md that a cell never flickers.
   - Seen: the cell turns hot at step 3,759, cold at 3,763 and hot again at 3,771, all in a fifth of a second. It's rare: there was just one other loop of under 20 in the 216 runs, and that took 19. So it may be the README's figure that should change.

### For the owner to decide
The one marked * was measured without the page.
- **Should "Start over" ask before it empties the logbook?** You asked that it empty it. But it's an unlabeled icon between "Fast" and "Explain", one press does it, and there's no way back. Its tip doesn't mention the logbook. The help's experiment takes over four minutes at the usual pace, and a student who starts over to try the second Feed on a new disk loses the first one's mean.
- **Should a GPU that's gone for a moment say "This page needs a browser with WebGPU."?** It does so on Day 45 of a run that had been working, and then carries on by itself when the GPU is back. A student who believes it, and reloads or changes browser, loses the logbook.
- **Is "Flares are few and far between" enough at a Feed of 50%?** A new disk flares on Days 53, 212, 339 and 451, and then not once up to Day 900*. That's seven minutes of waiting at the usual pace. The test of that line stops at Day 220.
