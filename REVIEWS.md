# Reviews

## 2027-01-09, at eff638f
Tried on the page, in Chromium's software GPU: 10 to 144 frames a second, pausing in a flare, starting over twice, opening the help while pouring, keys inside the logbook, each title of a flare in seven windows, random steps, and 107 flares with rows open and a download. Tried on the world without its page: 16 Feeds for 2,000 days each, five with the companion where a phone has it, and 40 mixes of running streams for 200 days each. Nothing panicked, and no sum failed to add up. A real GPU, a real phone and other browsers weren't tried.

### Bugs
1. **"Where the gas is" and the logbook disagree on what's in the disk.**
   - Input: at 1280 by 760 and 60 frames a second, open the logbook and press "Fast". Open flare 1's gas as its row appears, and pause on Day 10 or 11. It shows at about one pause in three. In a test: `set_frame_rate(60)`, visit, wait 100 ms, press "l", click "Fast", wait 3,300 ms, click "Gas of flare 1", wait 50 ms and click "Pause".
   - Right: "In the disk" and the row's "= In the disk now" are the same figure. README.md says that "the ledger and the logbook agree on what's in the disk".
   - Seen: with "Lasted" at 4.1, the ledger reads **143.2 million** and the row **143.6 million**, side by side, and they stay so while it's paused. At 5.0 they read 118.6 and 119.4. The widest seen was 139.8 and 140.8. In another run, the same row at 4.1 stood beside a ledger of 143.6. It also comes at "Usual" at 30 frames a second (123.8 and 124.3). It wasn't seen at "Usual" at 50 or 60, or at "Fast" at 144.
2. **A tall flare's label hides part of the chart's key.** This one is minor.
   - Input: at 1280 by 760, wait for Day 98. Set Flow to 200%, and leave six streams running, evenly spaced, four fifths of the way out. Stop them on Day 105, and pause on Day 119. Then make the window 390 by 664, and 844 by 390.
   - Right: the key and the label can both be read. Case 7 of the ticket has none of the key cut off, and README.md has it whole from 320 by 256 up.
   - Seen: the label "×128" and its black backing lie on the key. At 390 by 664 they hide most of the "0 to" of "0 to 800 million", and at 844 by 390 the "THE" of "IN THE DISK". At 1280 by 760 they hide the sample of the dashed line.

### For the owner to decide
README.md allows each of these, but they could mislead a student. Those marked * were measured without the page.
- **Should "Flung off" be able to go down?** It's sometimes rounded the other way so that the sum adds up, though the ticket asked for plain rounding. With Feed at 0% and "Start over", it reads 1.8, 1.7, 1.8, 1.7, 1.8 over Days 41 and 42, as if gas came back. With Feed at 10% it stays at 1,909,661 units from Day 87 on*, but on Day 119 it blinks from 1.9 to 2.0 and back. It steps back 110 times in 2,000 days*.
- **Should "Cooling" stay up while the light climbs?** Every title stays for a day. Leave one stream running at the usual Flow, 15 ring widths out, which is just under a third of the way. From Day 20.7 to 21.6 the caption says "Cooling" and "the disk goes dark", while the light goes from ×1.3 to ×3.2*. A stream left on the star itself brings "Cooling" back every three or four days, between flares.
- **Should an unfed disk begin as "Storing gas"?** With Feed at 0% and "Start over", it says that gas "piles up in the rings" for four days, while "In the disk" falls at every reading, from 166.4 to 160.9 million*.
- **Should a gap that was spent "Stuck hot" count as fair?** Left alone, the disk sticks hot after Day 641, and the next gap is 138.8 days. That one gap takes the mean at 100% from 21.9 to 25.8*. At 120% one gap is 1,153 days, and the rest are 21 or less*.
