# Notes

## Open questions
There are none.

## Rules that must always hold
1. Spreading never makes or loses batter. It moves in whole units, and stays on the griddle.
2. Only set batter tears, and only when I push it too hard. A lifted ladle touches nothing.
3. My dosa's size is that of its largest connected piece. What's torn off doesn't count.
4. Each cell browns by its own thickness and heat. Thinner or hotter is never slower.
5. Each dosa leaves a cool patch, and the next one sets and browns more slowly there.
6. Every dosa that I serve is shown as I made it, and judged once, against its own order.
7. One good spiral can fill any order, and a puddle can't.
8. A second at the griddle is a second on my clock, even if my terminal can't show every frame, and no time passes while the game stands still.
9. While a dosa is on the griddle, I can see where the ladle is and whether it's lifted.
10. A dosa with 5 cm² of tears or more never gets three stars.
11. Every customer in a rush is served once or leaves, never both, and my takings are exactly what those I served have paid.
12. Nobody leaves before their 40 seconds are up, or after I've poured for them.
13. The flame changes a dosa only through the iron under it, and a higher flame never leaves bare iron cooler.
14. A binned dosa is never served, judged or paid for, and none of its batter ends up in the next one.
15. Binning never skips an order, or changes a plate that I've served.
16. Only `b` bins a dosa. An arrow that stalls for up to 2 seconds never acts as a letter.
17. If I press nothing, the ladle is red for half a second before it starts to tear, at any flame.
18. No single press of a letter ends the program while time is running.

## Other rules
- Every dosa is one ladleful, so a larger one has to be thinner.
- A breakfast is six orders, on a medium flame, with no queue or money. Its customers wait as long as it takes. Nothing is saved, in either game.
- Less pressure has to be safer only within one tick. A lighter ladle leaves thicker batter, which sets deeper, so a slow spiral can later tear a few cells that a harder one would have spared.
- Two stars fill an order, so a puddle may earn one. One good spiral can earn three for every dish.
- Cells hold together along a side, and not at a corner. Scraps belong to no piece.
- Roundness, evenness and browning are also judged on the largest piece. Tears count wherever they are, even once wet batter has filled them.
- If pieces tie for largest, the one that starts nearest the top is judged, and then the leftmost.
- The drag, and the red ladle, look half a second along the ladle's path. They allow for the most that the batter could set in that time, even if I turn the flame up, so a red ladle doesn't always go on to tear.
- Lowering the ladle, pressing harder or steering onto set batter may tear with little or no warning.
- Where a small picture has one pixel for several cells, it shows a lowered ladle first, then a scar or scraps, then a hole, and then a lifted ladle. So marks look larger there.
- Wet batter cools the iron more than set batter does, and scraps don't cool it.
- Thinness has no score of its own. It follows from size and evenness.
- A dosa starts at 100 points, and its faults can't take it below 0. Stars come at 40, 70 and 90.
- Tears cost half a point for each cm², rounded up. From 5 cm² on, they cost at least 11.
- The remark and the advice are for the costliest fault. If that's roundness, and there are 5 cm² of tears or more, they're for the tears. A tie goes to the first of size, roundness, evenness, tears, browning, raw and burnt.
- At breakfast, the sizes come in the order medium, small, large, medium, large, giant. In either game, the dishes and customers are drawn at random, with no repeats.
- After each plate, the ladle starts in the middle, at light pressure. After a bin it starts there too, lowered, at the pressure that I had. Only its pressure can be changed before the pour, and that stays as it is when another customer is chosen, by Tab or because one left.
- A dosa can be served or binned at any time after the pour, unless time stands still. It never leaves the griddle by itself.
- A binned dosa leaves its cool patch, like any other (rule 5). Binning costs no points or money, and the table counts only that game's bin.
- After a bin in a rush, Tab works again. Everyone I've poured for keeps their place in the queue until they're served, chosen or not, and their seconds stop at 0. They lose only their tip, and the queue doesn't mark who's staying.
- With more than five in the queue, each but the chosen one takes one line, with their name, size, crispness and seconds. The dish's name and the centimeters give way.
- Time stands still while a plate is on show, during a pause, and while the terminal is too small. It's never made up afterward. Arrivals and patience stand still with it, and the flame and the chosen customer can't be changed.
- While time is running, the line of keys still says "q quit", since the pause then says how to finish. A terminal can't tell a held `q` from two presses.
- Ctrl-C quits even just after Esc, and so Ctrl-Alt-C does too.
- On a slow terminal no key is lost, and keys act when they arrive, in the order pressed.
- A key that arrives in parts acts when its last part does. If its Esc has left a closer look by then, it acts on the table.
- Esc and then `[` or `O`, typed by hand within 2 seconds, can't be told from a stalled arrow. So the key that I press in the next 2 seconds is taken for the rest of it.
- If the program itself is held up for more than a second, at most one second passes in the game.
- A new breakfast or rush starts on a fully heated griddle, at medium flame.
- At the start of a rush, after serving, or when the chosen customer leaves, whoever has waited longest is chosen. With nobody there, there's no ring, I can't pour, and time runs on.
- The queue's seconds are rounded down, so they're the tip that three stars would earn now. A customer shows 0 for their last second.
- At any flame, the rim is as many degrees cooler than the middle, and the iron follows a new flame at the pace at which a cool patch fades.
- The cool patch is judged against the heat that the iron would have had with no dosa on it. So a low flame, or iron that's still heating up, isn't drawn as a patch, and a patch on a high flame is blue even above 230 °C.
- If a rush's last customer leaves, the table appears at once. An empty leaf can be selected there, but has no closer look.
- The best takings include the rush that has just ended, and last through any breakfasts in between.
- When the ladle is at the ring and the dosa is 6 cm or more short, the cue says that I've outrun the batter, in place of "One last turn".
- While my pressure is less than the size wants, the cue is "Too light", and names that pressure. It replaces only "Keep tapping" and "You've outrun the batter", and not if the ladle would be red at that pressure.
