# Reviews

## 2027-01-08, at 3195e59

No bug was found. Some things are left for the owner to decide, below.

### What was tried

- **4,000 random recipes,** played through the world's own moves, with turns begun from 2 to 22 °C, and then baked. The gold always matched the oven's judgment, no column had more layers than were folded, and the verdict told of damage exactly when the chart had red.
- **300 random sessions** of 150 drags, moves, resizes and goings back. None panicked, lost a speck of dough, or showed red beside a card that was all unharmed.
- **A cold last fold** for every recipe of up to 54 layers, at ten temperatures. At 6 °C or less, each creased end always lost layers. Also 70 half folds in a row, cold, pliable and warm.
- **The page in Chromium,** on a GPU drawn in software, from 360 to 1,200 pixels wide: the figure in all 144 columns of the ticket's case 4, held keys, double clicks on the narrow card, touch, losing the GPU, three whole lessons, 33 book folds and 150 random steps.

### For the owner to decide

None of these breaks a written rule. The ones most likely to hurt come first.

1. **On a touch screen, reading the chart rolls the pastry.** A finger can't point without pressing, and a press on the chart works the pin too. At 360 pixels, roll twice, chill to 3 °C and make a half fold, which keeps 96%. Then slide a finger once along the chart to read it. The pin cracks the sheets, and the loaf is "Shattered", at 49%. Two short taps on the chart were enough to crack a sheet. "Go back" undoes it. Should a touch on the chart only move the needle?
2. **The advice calls a ruined pastry ready.** Make three letter turns with no chilling, roll once, make a half fold, and chill to 12 °C. The chart is about 4% gold and the figure reads "42 layers here, 2 good", above "That's plenty of layers. It's ready to bake." It bakes "Bready", at 22%. Of the 510 random recipes that got this advice, 88 then lost over a third of their lift. The last ticket kept the advice as it was. Should it go by good layers too?
3. **The verdict can name a turn that did next to no harm.** Roll once at 22 °C and make a half fold, and then make a letter turn at 19 °C. Roll twice at 12 °C, chill to 7 °C and make a letter fold. End with a letter turn at 12 °C. The card reads 100% smeared, 91% smeared, 90% cracked and 36% unharmed, and the verdict is "Bready … Warm butter smeared into the dough … Turn 3 did the most harm." But turn 3 was only cold, and with its fold at 12 °C the loaf is no better, at 33%. This is README.md's rule, which charges a late fall to the latest harmed line, and it sends the baker back to the wrong turn.
4. **Cold butter does better than pliable butter once it's overfolded,** as README.md warns. Six half folds bake to 1.5× at 2 °C, and to 1.2× at 12 °C. Four letter folds and a last rolling give 1.3× and 1.0×. That's the opposite of the lesson.
5. **The baker pushes a visitor's loaves off the shelf,** which README.md says they share. Bake a loaf and press "Watch the baker". The lessons run on by themselves, and within three minutes the shelf holds only the baker's.
6. **Two trifles, after 33 book folds with no chilling.** The chart's scale reads "9,223,372,036,854,775,807", which isn't the number folded, where the card says "over 9 quintillion". And the butter has reached 50 °C, in a kitchen at 26 °C.

## 2027-01-08, at 6fcf2ba

A second review, which looked where the first didn't. It found one small bug.

### The bug

**The needle leaves its specks when a fold lands.**
- **Input:** take a new block and roll twice. Put the needle on the 11th column, by pressing the left arrow until it stops and then the right arrow ten times. Press `3`, and leave the pointer alone.
- **The right answer:** the needle and the loupe ride the left flap over, and stay where it comes down, in the middle panel near the stack's right end. README.md says "The needle stays with its specks", and the owner asked for that rule.
- **What it did:** they ride the flap to about the 113th column. Then, as the fold ends, they jump back to the 11th, across 72% of the stack. The loupe goes from the edge of the butter to plain dough, so a spot can't be followed through a fold. The count is right for the column that it jumps to.

### What was tried

- **The served page in Chromium,** on a GPU drawn in software: a drag let go outside the picture, the other mouse buttons, a canceled touch, the card opened during a drag, double taps, a held Enter, keys with Ctrl, Shift or Caps Lock, and no WebGPU. Also screens from 320 to 2,560 pixels wide, and phones on their sides.
- **Loaves at the extremes,** by eye: unfolded, 54 layers rolled thin, one shattered sheet, and one dented in the middle.
- **15 minutes of lessons** on the page, with no growth in the script's heap. Also 200 lessons through the world's own moves, half with a pointer wandering over them. Each ended as it's meant to.
- **300 recipes replayed** after picking a line, half of them baked first. Each gave the same specks again.
- **600 random loaves,** whose printed growth was never more than 1% over the rise of their highest point.

### For the owner to decide

1. **On a phone, a button can move from under the finger.** On a touch screen 375 pixels wide, tap "Go back" in the third turn of a lesson. The buttons wrap afresh, so a second tap on that spot is "New block", which discards the pastry and its card for good. At 390 pixels, "Chill" rearranges them too. These widths will vary with the font. Should each button keep its place?
2. **A phone on its side shows no buttons.** At 844 by 390, they're all below the screen's edge. Swiping up on the picture to reach them doesn't scroll, and presses the pin into the pastry.
3. **The verdict can blame the cold, and name a turn that was only warm.** Roll once at 14 °C and make a half fold. Make a letter turn at 22 °C. Then chill to 9 °C, roll three times, make a book fold, and roll once. The card reads 100% unharmed, 90% smeared, 91% cracked and 91% unharmed, and the verdict is "Cracked in places … Cold butter broke here and there … Turn 2 did the most harm." In 18 of the 600 loaves, the cause and the named turn disagreed. Each follows its own rule, since one goes by layers and the other by lift. Should they agree?
4. **"The same temperatures" has to be closer than the thermometer reads.** Make three chilled letter turns, go back, chill to 5.9 °C, make that turn again, and bake. Tries that differed only by a short pause all read "5.9 to 8.7 °C", and kept 66%, 68% and 71%. The first was "Shattered" and the others "Cracked in places". So a few points against "Last try" may be luck.
5. **A trifle.** At 360 pixels, late in a book fold, the chart runs off both sides of the picture, and its scale is printed over the bars.
