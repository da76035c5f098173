# Reviews

## 2027-01-08, after the bin (21eb17b)

### Bugs
**1. On a high flame, the ladle is red for less than half a second before it tears.** This is a small one.
- Input: press `r` and `3`, and wait 36 seconds. Press `s` three times for hard pressure, pour, and press nothing more.
- Right answer: at least 13 ticks of red (`!` in symbols) before the first tear. README.md says "Wherever a spiral stops, the ladle is red for half a second before it starts to tear", and the rush's ticket says that breakfast's rules for tears hold in a rush too.
- What it did: the ladle turned red 1.53 s after the pour and tore at 1.93 s, so the warning was 10 ticks. The built game did that four times out of four. On a medium flame, the same keys give 0.88 s.
- Others like it: after 12 seconds on high, hard pressure gives 11 ticks. After 36, firm pressure gives 12, or 10 if I wait 10 ticks and then tap → three times, 8 ticks apart. None that I tried on a low or medium flame fell short.

### For the owner to decide
These look deliberate, but a player could mind them.
1. **Should pouring and binning hold a customer for good?** (NOTES.md asks this too.) Space, `b` and Tab for each newcomer keep the whole queue, at no cost in money. A scripted cook who does that on a medium flame serves all ten and takes 599 rupees, with 30 in the bin. Without it, the same cook loses three customers and takes 399. The best takings don't say how many were binned.
2. **Should the ladle warn before I lower it, or steer it onto set batter?** While it's lifted, the drag gauge is empty. One stray Space at "It's ready. Serve it!" tore 7 cm² of a plain dosa in the first tick, which rules out three stars, and 29 cm² in five, which left 69 points. NOTES.md names that gap, but not steering: after 13 taps of → at firm pressure, 8 ticks apart, tapping ← every 4 ticks gave only 6 ticks of red before a tear.
3. **May a queue of more than five hide what people want?** The rush's ticket asks for everyone's size and crispness. In a longer queue, which only binning makes, I have to Tab to a customer to see theirs.

### What I tried, and found nothing else in
- The built game on a terminal: a breakfast and a rush to their tables, binning twice in a row and in a pause, 90 bins with all ten in the queue, and sizes from 0 by 0 to 1000 by 300.
- Arrows and `b` as terminals send them with Caps Lock on, bytes that aren't text, mouse events, and a held key at 240 by 67 in true color, which kept time.
- Ctrl-Z and `fg` in a rush, a closed terminal, no terminal, and `q`, Ctrl-C and SIGTERM on slow ones. At 2 KB a second, quitting takes about 11 seconds. SIGTERM there prints the runtime's list of waiting tasks, but the terminal is put back.
- 24,000 random steps over 40 sessions at 80 by 24, with no panic, no text cut off, and the right bin count on every table.
- Every dish at every flame, which always left a cool patch. Puddles at every flame and pressure stayed within 16 cm and earned no star. In 80 spirals, less pressure never tore more in all.
