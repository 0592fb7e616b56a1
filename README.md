# Butter Between the Folds

A block of croissant dough, seen from the side and made of 31,104 bonded specks. Roll it, fold it and chill it, and try to keep the butter in unbroken sheets as the layers multiply. Below 10 °C the butter snaps into plates under the pin, and above 18 °C it smears into the dough. Past 54 layers the sheets are thinner than a speck, and fall apart. Then bake it, and the cut face shows an open honeycomb or a dense mistake.

    stet run     # serves it at http://127.0.0.1:8080, for a browser that has WebGPU
    stet test    # runs the tests, some of them in Chromium
    stet prove   # proves the claims

## What you can do

- **Watch.** A baker works through five lessons, three of which go wrong on purpose. Press anywhere in the picture to take over.
- **Roll** by dragging the pin. Each stroke goes deeper than the last. `R` makes a whole stroke.
- **Fold** it in two, three or four (`2`, `3`, `4`), once it's thin enough.
- **Chill** it (`C`), and take it out before it goes hard. The kitchen and the pin both warm it.
- **Point** at it to count the layers there, and to see its specks and bonds in the loupe. The chart on the cupboard has the count all along it, with lost layers in red.
- **Bake** it (`B`), and start a new block (`N`). The last three loaves stay on the shelf.

## Its rules

The specks stand in 144 columns of 216. Each is dough, butter, or butter that has mixed into the dough. The pin makes columns lower and wider, a crack or a smear makes specks trade places, and a fold deals them out and stacks them again. Bonds aren't stored, and aren't springs: butter is bonded to the butter that it touches.

**Rolling and folding never change the number of butter or dough specks.**
- Proved: every block has 7,776 specks of butter, counting those that have mixed in, and 23,328 of dough, whatever is done to it (block.stet, folds.stet).
- Only tested: that a fold puts each speck in the right place, and multiplies the layers.

**The layer count at any point equals the separate butter bands crossed there.**
- Proved: the count for the column that's being looked at is the number of times that a line up its specks goes into unmixed butter (specks.stet, world.stet).
- Only tested: that this is the column under the pointer, and that the page prints that count and draws those bands.

**Butter that has mixed into the dough gives no lift.**
- Proved: each band that lifts is unmixed butter all the way through, and a column that has no unmixed butter has no lift. A band gives some lift exactly when it touches a band in the columns on both sides (steam.stet).
- Only tested: that mixed butter does no more than dough would to seal a neighboring sheet, and that a loaf's height and pockets follow its lift. The crust is smoothed over a dozen columns each way, so a dead patch is pulled up a little by risen neighbors.

It's also proved that stretching a column moves no speck while the butter is from 10 to 18 °C. How butter cracks and smears, the temperature, the shapes, the verdicts and the lessons are only tested. The page's tests run its shaders on a GPU that's drawn in software, and look for the dough, the butter, the pin, a flap, the loupe, the chart, the rooms, the crumb, the shelf and the flour. It hasn't been run on a real GPU.

## The code

It's all in site/src. Start with world.stet.

- The rules, in whole numbers: specks, folds, block and steam.
- The raw pastry: pastry, slab, butter, damage, pin and sweep. outline and folding say where its columns appear.
- The oven: baking, loaf, crumb and verdict.
- The page: app, kitchen, controls, gauges, advice and baker. The shaders are in draw/.

The page uses Stet's look, icons, tooltips and shortcuts. It leaves out extra/zoomable, since the loupe draws the specks afresh and dragging is for the pin. It leaves out toasts too, since advice has to stay up for as long as it's true.
