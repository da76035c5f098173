# Notes

## Open questions
There are none.

## Rules that must always hold
1. Spreading never makes or loses batter. It moves in whole units, and stays on the griddle.
2. Only set batter tears, and only when I push it too hard. A lifted ladle touches nothing.
3. My dosa's size is that of its largest connected piece. What's torn off doesn't count.
4. Each cell browns by its own thickness and heat. Thinner or hotter is never slower.
5. Each dosa, served or binned, leaves a cool patch, and the next one sets and browns more slowly there.
6. Every dosa that I serve is shown as I made it, and judged once, against its own order.
7. One good spiral can fill any order, which takes two stars, and a puddle can't.
8. A second at the griddle is a second on my clock, even if my terminal can't show every frame. Time stands still while a plate is on show, during a pause and while the terminal is too small, and it's never made up. Meanwhile nothing cooks, the queue doesn't move, and I can't serve, bin, change the flame or choose a customer.
9. While a dosa is on the griddle, I can see where the ladle is and whether it's lifted.
10. A dosa with 5 cm² of tears or more never gets three stars.
11. Every customer in a rush is served once or leaves, never both, and my takings are exactly what those I served have paid.
12. Nobody leaves before their 40 seconds are up, or after I've poured for them.
13. The flame changes a dosa only through the iron under it, and a higher flame never leaves bare iron cooler.
14. Only `b` bins a dosa. A binned dosa is never served, judged or paid for, and none of its batter ends up in the next one. Binning never skips an order, or changes a plate that I've served.
15. An arrow that stalls for up to 2 seconds never acts as a letter.
16. If I press nothing, the ladle is red for half a second before it starts to tear, at any flame.
17. No single press of a letter ends the program while time is running.

## Other rules
These are the ones that neither SPEC.md nor README.md gives.

### Cooking
- Each game starts on a fully heated griddle, at medium flame. Each order starts with the ladle in the middle, at light pressure. Only the pressure can be changed before the pour, and it stays as it is when another customer is chosen.
- A dosa can be served or binned at any time after the pour, and never leaves the griddle by itself. Binning costs no points, and each game has its own count of the bin.
- Wet batter cools the iron more than set batter does, and scraps don't cool it. A patch fades at the pace at which the iron follows a new flame. At any flame, the rim is as many degrees cooler than the middle.
- The drag looks half a second along the ladle's path. It allows for the most that the batter could set in that time, even if I turn the flame up, so a red ladle doesn't always go on to tear.
- When the ladle is at the ring and the dosa is 6 cm or more short, the cue says that I've outrun the batter, in place of "One last turn".
- The cue "Too light" names the pressure that the size wants. It replaces only "Keep tapping" and "You've outrun the batter", and not if the ladle would be red at that pressure.

### Judging
- Cells hold together along a side, and not at a corner. Scraps belong to no piece. If pieces tie for largest, the one that starts nearest the top is judged, and then the leftmost.
- A dosa starts at 100 points, and its faults can't take it below 0. Stars come at 40, 70 and 90. Thinness has no score of its own. Tears cost half a point for each cm², rounded up, and at least 11 from 5 cm² on.
- The advice is for the same fault as the remark. If faults tie for costliest, it's the first of size, roundness, evenness, tears, browning, raw and burnt.

### Customers
- At breakfast, the sizes come in the order medium, small, large, medium, large, giant, and customers wait as long as it takes. In either game, the dishes and names are drawn at random, with no repeats.
- At the start of a rush, after serving, or when the chosen customer leaves, whoever has waited longest is chosen. With nobody there, there's no ring, I can't pour, and time runs on.
- The queue's seconds are rounded down, so they're the tip that three stars would earn now. Everyone I've poured for keeps their place, chosen or not, and their seconds stop at 0. The queue doesn't mark who's staying.
- With more than five in the queue, each but the chosen one takes one line, with their name, size, crispness and seconds.
- If a rush's last customer leaves, the table appears at once. An empty leaf can be selected there, but has no closer look.
- The best takings include the rush that has just ended, and last through any breakfasts in between. Nothing is saved.

### Pictures
- Where a small picture has one pixel for several cells, it shows a lowered ladle first, then a scar or scraps, then a hole, and then a lifted ladle. So marks look larger there.
- The cool patch is judged against the heat that the iron would have had with no dosa on it. So a low flame, or iron that's still heating up, isn't drawn as a patch, and a patch on a high flame is blue even above 230 °C.

### Keys
- On a slow terminal no key is lost, and keys act when they arrive, in the order pressed. One that arrives in parts acts when its last part does. If its Esc has left a closer look by then, it acts on the table.
- Esc and then `[` or `O`, typed by hand within 2 seconds, can't be told from a stalled arrow. So the key that I press in the next 2 seconds is taken for the rest of it.
- A held `q` counts as two presses, and Ctrl-Alt-C quits as Ctrl-C does.
