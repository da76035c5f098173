# Notes

## Open questions
None.

## Rules that must always hold
1. Spreading never makes or loses batter. It moves in whole units, and stays on the griddle.
2. Only set batter tears, and only when I push it too hard. A lifted ladle touches nothing.
3. My dosa's size is that of its largest connected piece. What's torn off doesn't count.
4. Each cell browns by its own thickness and heat. Thinner or hotter is never slower.
5. Each dosa leaves a cool patch, and the next one sets and browns more slowly there.
6. Every dosa that I serve is shown as I made it, and judged once, against its own order.
7. One good spiral can fill any order, and a puddle can't.
8. A second at the griddle is a second on my clock, even if my terminal can't show every frame, and no time passes while the game stands still.
9. While a dosa is on the griddle, I can see where the ladle is and whether it's lifted.
10. A dosa with 5 cm² of tears or more never gets three stars.

## Other rules
- Every dosa is one ladleful, so a larger one has to be thinner.
- A breakfast is six orders. Customers wait as long as it takes, and nothing is saved.
- Less pressure has to be safer only within one tick. A lighter ladle leaves thicker batter, which sets deeper, so a slow spiral can later tear a few cells that a harder one would have spared.
- Two stars fill an order, so a puddle may earn one. One good spiral can earn three for every dish.
- Cells hold together along a side, and not at a corner. Scraps belong to no piece.
- Roundness, evenness and browning are also judged on the largest piece. Tears count wherever they are, even once wet batter has filled them.
- If pieces tie for largest, the one that starts nearest the top is judged, and then the leftmost.
- The drag, and the red ladle, look half a second along the ladle's path. Lowering it or pressing harder can still tear at once.
- Where a small picture has one pixel for several cells, it shows a lowered ladle first, then a scar or scraps, then a hole, and then a lifted ladle. So marks look larger there.
- Wet batter cools the iron more than set batter does, and scraps don't cool it.
- Thinness has no score of its own. It follows from size and evenness.
- A dosa starts at 100 points, and its faults can't take it below 0. Stars come at 40, 70 and 90.
- Tears cost half a point for each cm², rounded up. From 5 cm² on, they cost at least 11.
- The remark and the advice are for the costliest fault. If that's roundness, and there are 5 cm² of tears or more, they're for the tears. A tie goes to the first of size, roundness, evenness, tears, browning, raw and burnt.
- The sizes come in the order medium, small, large, medium, large, giant. The dishes and customers are drawn at random, with no repeats.
- Each order starts with the ladle in the middle, at light pressure. Only the pressure can be changed before the pour.
- A dosa can be served at any time after the pour, and never leaves the griddle by itself.
- Time stands still while a plate is on show, during a pause, and while the terminal is too small. It's never made up afterward.
- On a slow terminal no key is lost, and keys act when they arrive, in the order pressed.
- If the program itself is held up for more than a second, at most one second passes in the game.
- A new breakfast starts on a fully heated griddle.
