# Reviews

## 2027-01-08, after the bin (21eb17b)

### Bugs
**1. On a high flame, the ladle is red for less than half a second before it tears.** This is a small one.
- Input: press `r` and `3`, and wait 36 seconds. Press `s` three times for hard pressure, pour, and press nothing more.
- Right answer: at least 13 ticks of red (`!` in symbols) before the first tear. README.md says "Wherever a spiral stops, the ladle is red for half a second before it starts to tear", and the rush's ticket says that breakfast's rules for tears hold in a rush too.
- What it did: the ladle turned red 1.53 s after the pour and tore at 1.93 s, so the warning was 10 ticks. The built game did that four times out of four. On a medium flame, the same keys give 0.88 s.
- Others like it: after 12 seconds on high, hard pressure gives 11 ticks. After 36, firm pressure gives 12, or 10 if I wait 10 ticks and then tap → three times, 8 ticks apart. None that I tried on a low or medium flame fell short.

### For the owner to decide
These look deliberate, but a player could mind them.
1. **Should pouring and binning hold a customer for good?** (NOTES.md asks this too.) Space, `b` and Tab for each newcomer keep the whole queue, at no cost in money. A scripted cook who does that on a medium flame serves all ten and takes 599 rupees, with 30 in the bin. Without it, the same cook loses three customers and takes 399. The best takings don't say how many were binned.
2. **Should the ladle warn before I lower it, or steer it onto set batter?** While it's lifted, the drag gauge is empty. One stray Space at "It's ready. Serve it!" tore 7 cm² of a plain dosa in the first tick, which rules out three stars, and 29 cm² in five, which left 69 points. NOTES.md names that gap, but not steering: after 13 taps of → at firm pressure, 8 ticks apart, tapping ← every 4 ticks gave only 6 ticks of red before a tear.
3. **May a queue of more than five hide what people want?** The rush's ticket asks for everyone's size and crispness. In a longer queue, which only binning makes, I have to Tab to a customer to see theirs.

### What I tried, and found nothing else in
- The built game on a terminal: a breakfast and a rush to their tables, binning twice in a row and in a pause, 90 bins with all ten in the queue, and sizes from 0 by 0 to 1000 by 300.
- Arrows and `b` as terminals send them with Caps Lock on, bytes that aren't text, mouse events, and a held key at 240 by 67 in true color, which kept time.
- Ctrl-Z and `fg` in a rush, a closed terminal, no terminal, and `q`, Ctrl-C and SIGTERM on slow ones. At 2 KB a second, quitting takes about 11 seconds. SIGTERM there prints the runtime's list of waiting tasks, but the terminal is put back.
- 24,000 random steps over 40 sessions at 80 by 24, with no panic, no text cut off, and the right bin count on every table.
- Every dish at every flame, which always left a cool patch. Puddles at every flame and pressure stayed within 16 cm and earned no star. In 80 spirals, less pressure never tore more in all.

## 2027-01-08, a second look (1278f44)

### Bugs
**2. An arrow key that arrives in two parts acts as a letter, and ↓ then bins my dosa.** It should be rare, since it takes a connection that stalls in the middle of a key. I made the stall myself, and didn't try a real network.
- Input: pour, and press ↓. Its first byte (Esc) arrives, and the other two (`[B`) arrive 80 ms later.
- Right answer: the pressure goes from light to steady, and the dosa stays. NOTES.md says "On a slow terminal no key is lost", and the slow terminal's ticket asks for play on a remote connection. Only `b` should bin a dosa.
- What it did: the built game binned the dosa at once, left the pressure alone, and counted it "in the bin" at the table. It did so every time at gaps of 60 to 200 ms, and never at 30 ms or less.
- Others like it: split in the same way, ← widens the circle, ↑ narrows it without easing off, and → is lost.

**Bug 1, above, is still there, and doesn't need the flame to be high at the pour.** Press `r` and `3`, wait 36 seconds, and press `2`, as README.md advises. Pour at once at firm pressure, wait 11 ticks, and tap → four times, 5 ticks apart. The ladle is red for 10 ticks before it tears, where 13 are promised. Of 194 such spirals that tore after they had stopped, 15 fell short. With the flame on medium throughout, none of 786 did, on fresh iron or a cool patch.

### For the owner to decide
1. **Should the cue tell me when my pressure is too light?** Every order starts at light, and the hint about pressure goes at the pour. If I forget it on a masala dosa and tap at a good beat, I'm told "You've outrun the batter. Tap ← to go back for it." Going back 7 cm and out again takes it from 23 cm to 24, of the 32 ordered. A cook who obeys every cue gets 38 points, against 98 at firm pressure. NOTES.md says that this cue comes "for whatever reason".
2. **Should `q` ask first?** It's next to `w`, `a`, Tab, `1` and `2`, which are all used in a rush. One slip ends the program at once, and the rush and the best takings go with it.
3. **Should the queue show who will stay?** After a bin, a customer I've poured for has the same countdown as one who's about to leave, so I have to remember which is which.
4. **Should the ladle warn before I press harder?** This adds to question 2 above, and NOTES.md names it. Pour at light pressure, wait 5 seconds, and press ↓ twice. The ladle hadn't turned red, and the next tick tears 5 cm², which rules out three stars.

### What I tried, and found nothing else in
- The built game in tmux: SIGSTOP and SIGTSTP from outside, Ctrl-Z with `bg` and a resize before `fg`, 25 bursts of resizes in a pause, piped input and output, and seven settings of `TERM`, `NO_COLOR` and the locale.
- Input that looks like the game's letters: a paste, old-style mouse reports, the Linux console's F2, rxvt's modified arrows, and a terminal's reply about its colors. None binned or quit.
- A spiral by the clock at up to 480 by 135 in true color, with a held key or 300 wheel events a second. It was 27 cm with browning 51 every time. Memory stayed at 6 MB over three minutes of cooking and binning.
- The table with its bin line, at about 4,300 sizes from 80 by 24 to 169 by 59, and the score cards of 150 dosas that I went back over with the ladle. No text was cut off.
- A cook who obeys the cues, for every dish at every flame. With the right pressure, all ten get three stars on low and on medium.
