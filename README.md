# Butter Between the Folds

This is a web page that shows home bakers where a croissant's flakes come from. You see a block of dough from the side, with one slab of butter inside it. You roll it, fold it and chill it, and try to keep the butter in unbroken sheets as the layers multiply. Then you bake it, and the cut face shows an open honeycomb or a dense mistake.

The pastry is made of 31,104 tiny specks of dough and butter. The butter is pliable from 10 to 18 °C. Any colder and it cracks, and any warmer and it smears into the dough. Past 54 layers the sheets are thinner than a speck, and fall apart.

The page and its code use a few words in their own way:

- A **turn** is rolling the pastry thin and then folding it. A half fold doubles the layers, a letter fold triples them, and a book fold multiplies them by four.
- The **needle** is a thin line through the pastry where you point. The figure below it counts the layers of butter that it crosses.
- The **loupe** is the magnifying glass in the corner. It shows the specks, and the bonds between them, at one spot on the needle.
- The **chart** stands under the pastry, on the front of the cupboard. It shows the good layers all along the pastry in gold, and the lost or broken ones in red.
- The **card** has a line for each turn, which says whether that turn harmed the butter. It stands beside the picture, or on a narrow screen it opens from a button.
- The **advice** is the sentence under the picture. After a bake it gives the **verdict** on the loaf, and the **share** of its possible lift that the loaf kept.

## Run it

    stet run     # serves it at http://127.0.0.1:8080, for a browser that has WebGPU
    stet test    # runs the tests, which takes a while, since many draw the page in Chromium
    stet prove   # proves the claims

When the page opens, a baker works through five lessons, three of which go wrong on purpose. You take over by pressing anywhere above the counter, or by making any move.

### Bake a good loaf

Let each stroke or fold finish before you press the next key. Don't pause for more than a couple of seconds, because the kitchen and the pin both warm the butter.

1. Press `N` for a new block.
2. Press `R` twice to roll it thin, and then `3` for a letter fold.
3. Press `C` to put it in the fridge. When the advice says "It's cool, and still bends. Take it out.", press `C` again.
4. Do steps 2 and 3 twice more. The figure now reads "27 layers here", and the advice is "That's plenty of layers. It's ready to bake."
5. Press `R` once more, and then `B` to bake it. After eight seconds the page says:

> Open honeycomb, at 2.6× its height. It kept 100% of the lift that these folds can give. The sheets held, and each one lifted the dough above it.

The first test in site/src/app.tests follows these steps.

### What else you can do

Each move has a button as well as a key, and a key that's held makes just one move.

- You can roll by dragging the pin, and each stroke goes deeper than the last. Once the pastry is thin enough, `2` makes a half fold and `4` makes a book fold.
- To move the needle and the loupe, point at the pastry, slide a finger along the chart, or use the arrow keys.
- To try a turn again, pick its line on the card. `U` goes back to the start of the last line.
- The last three loaves stay on the shelf, even one that was still in the oven when you moved on.

Nothing is saved. A new block or a lesson discards a raw pastry and its card, and a reload clears the shelf too.

## What is proved, and what is only tested

What happens to the specks is mostly proved. No speck is ever made or lost, the layer count is the number of bands crossed, and butter that has mixed in gives no lift. It's also proved that the pin doesn't harm pliable butter, that the verdict follows its table, and that going back gives the very same pastry. The proofs are about calls that return, so they don't rule out a panic.

All that you see and touch is only tested: the picture, the words, the buttons and the lessons. So are the temperatures, the shapes, and how much harm the cold and the warmth do. The page's tests draw it on a GPU that's simulated in software, and read back its pixels. It hasn't been run on a real GPU.

## Known limits

- A phone on its side shows no buttons. They're below the screen's edge, and a swipe on the picture works the pin and doesn't scroll.
- The shelf is shared with the baker, whose lessons push your loaves off it within about three minutes.
- A fold multiplies plates as it does sheets, so an overfolded pastry may rise more if it was cold than if it was pliable.
- Two tries whose temperatures read the same may keep shares that are a few points apart, so a small gain on the last try may be luck.
- Late in a book fold, the chart can run off both sides of the picture, with its scale printed over the bars.
- After some 32 book folds, the chart's scale stops at 9,223,372,036,854,775,807. With no chilling, the butter is by then near 50 °C, in a kitchen at 26 °C.

## The rules

The specks stand in 144 columns of 216. Each is dough, butter, or butter that has mixed into the dough. A band is an unbroken run of unmixed butter in one column, and bands that touch make a sheet. The pin makes columns lower and wider, a crack or a smear makes specks trade places, and a fold deals them out and stacks them again. Touching specks count as bonded, so bonds aren't stored, and aren't springs.

### The brief's three

**Rolling and folding never change the number of butter or dough specks.**
- Proved: every block has 7,776 specks of butter, counting those that have mixed in, and 23,328 of dough, with 216 in each column, whatever is done to it. The number that have mixed in never falls, except by going back or taking a new block (block.stet, world/time.stet).
- Proved: a fold lays each speck in its place, with the panels in order, and each overturned one upside down and end for end (folds.stet).
- Only tested: that this multiplies the layers, for all 76 recipes of up to 54 layers. Also that a flap is seen to land where its specks do, and that the page prints the totals.

**The layer count at any point equals the separate butter bands crossed there.** While flaps are moving, the count is still that of the flat pastry, and the figure says "before folding".
- Proved: the count for the needle's column is the number of times that a line up its specks goes into unmixed butter. Its bands are whole and in order, with none repeated and no unmixed butter left out (specks.stet, world.stet).
- Only tested: that the page prints that count under those bands.

**Butter that has mixed into the dough gives no lift.**
- Proved: a loaf would have the very same shape, pockets and growth with dough in place of its mixed butter. So that butter neither lifts nor seals (steam.stet, loaf.stet).
- Proved: each band of unmixed butter is counted once, and gives some lift exactly when it touches a band in the columns on both sides. The steam that it holds is set by how far its sheet runs on both ways, by any branch, up to six columns. A loaf has pockets exactly when some band lifts, and if none does, its growth isn't over 1×.
- Proved: a column in which no band lifts comes out of the oven just as high as it went in, whatever its neighbors do.
- Only tested: that the loaf does rise between any two columns that lift, how much a band lifts, and where its pockets lie and how large they are. The crust evens out the rise of neighboring columns, and curves down to the loaf's ends and to any dead patch. The growth that's printed is a mean that leaves out those curves.

### On the counter

**Cold butter cracks and warm butter smears, but from 10 to 18 °C it's pliable and does neither.** So a pastry of up to 54 layers that was only worked in that range has no red on its chart, even at its ends. Under the pin, colder butter snaps into plates and warmer butter mixes into the dough.

A fold goes by the temperature at which it begins. Below 10 °C it may break the sheets where it bends them, and more so the colder it is. At 6 °C or less it always breaks a sound sheet at each crease, if one runs five columns or more into the flap. The creases end up at the stack's right end for a half fold, and at both ends for the others. A sheet that has been worn too thin for a fold still comes apart anywhere, at any temperature.
- Proved: a press of the pin moves no speck from 10 to 18 °C, and mixes none in unless it's warmer. A fold at 10 °C or more makes no cracks, and up to 54 layers it does nothing to the specks but lay them in their places (pastry.stet). No speck moves in the fridge (world/time.stet). So if a pastry of up to 54 layers was only worked while pliable, its specks depend only on its recipe, which is the folds and their order.
- Proved: up to 54 layers, a colder fold can only disturb the 24 columns at each creased end. It mixes no butter in, and every layer that it loses is put down to the cold (pastry.stet).
- Only tested: that each of the 76 recipes is gold to the top in every column. Also that cold butter does crack, under the pin and at each crease, that a colder fold loses more layers, that warm butter does smear, and that neither leaves more layers than were folded.
- Only tested: that the fold which is made is the one that was chosen, at the temperature at which it began. Both are proved to be remembered while the flaps move (world/time.stet), but not to be used when they land. Every rule here about what a fold does rests on this.

**The needle stays with its specks.** In a fold, the needle and the loupe ride the flap, and stay where the speck in the middle of the loupe comes down. A fold that's abandoned, going back and a new block leave the needle in the column with the same number.
- Proved: a place in the picture can only pick the column that's straight above or below it (probe.stet).
- Proved: as a fold ends, the needle and the loupe go to the place where the chosen fold lays a speck of their column. At any other moment, time passing leaves them in their column and at their height in it (landing.stet, probe.stet, world/time.stet). A cold fold or one too many may then move the speck itself.
- Only tested: which place the pointer is at, that the needle stays with the column that was picked, and that the pointer and the keys can each reach every column. Also that the speck which is followed is the one in the middle of the loupe, and that they're seen to land there.

**The gold in each bar of the chart is exactly that column's good layers.** A layer is good at a column if its sheet runs on for six columns to both sides, by any branch, as the oven judges it. For the chart alone, a sheet that reaches an end of the pastry runs on past it. The rest of the bar is red, up to the layers that were folded, and whenever there's any red the caption ends "Red is lost or broken." The scale is marked with 0 and its top.

During a fold and once it's baked, the chart is that of the raw pastry as it last lay flat. The figure under the needle still counts every band. Where some of them aren't good it adds how many are, as in "25 layers here, 12 good", so its last number is always the height of the gold.
- Proved: the gold that's worked out for each column is the number of its bands whose sheets run on like that, and is never more than the layers counted there (chart.stet, good.stet).
- Proved: six columns or more from the ends, a layer is good exactly when it holds all of its steam in the oven. Nearer to an end, where some steam always leaks out, a good layer holds as much as any sheet could there (good.stet).
- Only tested: that the bars are drawn to those heights, the scale, the caption, the figure, and that they keep up with the pin, the lessons and going back.

**A press that begins on the chart never presses the pastry.** Any press that begins below the counter's top only points, as a mouse does with no button down, until it's let go and wherever it moves. It stops neither the baker nor a stroke. A press that begins higher up rolls, even if it strays over the chart. While one finger is down, even on the chart, a second is ignored.
- Proved: a press takes the pin exactly when it begins at the counter's top or above it. Any other press stops no stroke, and leaves the specks and thicknesses of a resting pastry as they are, whatever moves are made while it's held (pointer.stet, world.stet, world/time.stet).
- Only tested: that the page tells the kitchen where a press is and when it ends, that the chart is drawn below the counter's top, that the needle follows the press, that the baker goes on, and the second finger.

**A pastry that the advice calls ready never bakes Shattered or Bready.** It's only called ready if every column has at least 24 good layers, and the loaf would keep 67% or more. Any other pliable pastry that was folded to 24 to 54 layers is told that it has lost layers on the way.
- Proved: a pastry is judged ready exactly when it has those layers and that share, and such a pastry's verdict is never Shattered, Bready or Overfolded (readiness.stet).
- Only tested: that the advice follows that judgment, and that the page makes it afresh when a speck has moved.

**Each button under the picture keeps its place and size until the screen's size changes,** on any screen of at least 360 by 700 pixels, whatever its label or the advice says. Long advice takes its room from the picture.
- Only tested: all of this, on screens from 360 to 1,708 pixels wide, with a finger and with a mouse.

### Out of the oven

**The verdict and the share agree with the layers and the rise.** The first row that fits applies, and lift is compared with what the same folds would give unspoiled. The share is a whole percentage, and an unspoiled pastry reads 100%. It's rounded to the nearest, but never up to 67 from under two thirds.

| The pastry | Its verdict | Its share |
|-|-|-|
| was folded past 54 layers | Overfolded | none |
| lost over a third of its lift | Shattered, or Bready | 0 to 66% |
| lacks a layer in some column, or has a band that gives no lift, other than at its two ends | Cracked in places, or Smeared in places | 67 to 100% |
| has 16 layers or more | Open honeycomb | 67 to 100% |
| has 6 or more | Coarse flakes | 67 to 100% |
| has fewer | Heavy | 67 to 100% |

- Proved: the verdict and the share's range follow this table, so "The sheets held" is only said if every column counts every layer that the folds multiply to. Where a row has two verdicts, it's the first if the cold lost over half of the missing layers, or if no butter mixed in, and otherwise the second (verdict.stet, baking.stet).
- Proved: the loaf, the verdict and the share are those of the pastry that went into the oven, and don't change as time passes. When the loaf is cleared away, it goes to the front of the shelf (world.stet, world/moves.stet, world/time.stet).
- Only tested: the three figures that the verdict goes by, which are the lift, the unspoiled lift and the layers that the cold lost. Also that all 76 unspoiled recipes read 100%, that the page prints the share and the growth, that both follow the lift, and that the two loaves before this one stay on the shelf.

**Scraps of sheet bake into a close crumb.** It has small holes and thick walls. Where the sheets ran on unbroken, even in the same loaf, the crumb is open. This changes no loaf's lift or height. A piece of sheet is a scrap if it spans under 36 columns, or under 72 where such a short piece lies within two bands of it. That goes by length alone, so short plates of cold butter make a close crumb too (scraps.stet).
- Only tested: all of this. The proof that mixed butter bakes as dough does covers both kinds of crumb.

### The card

**The card has a line for each turn.** A turn runs from a new block, or the end of a fold, to the end of the next fold. Its line gives the fold, the layers that the folds so far multiply to, and the coldest and warmest that the butter was as the pin stretched it or as the fold began.

A line is "cracked", "smeared" or both if the cold or the warmth moved or mixed in any speck, and otherwise "unharmed", but every line from the first fold past 54 layers is "overfolded". Its share is what baking at the end of that turn would have printed, and later work never changes it. Once the pin has stretched the pastry since the last fold, there's one more line, "Last rolling", which gets its share as it goes into the oven. A count of layers that passes 2⁶³ reads "over 9 quintillion".
- Proved: a finished line's share and layers are those of the pastry that its turn left, and the share is worked out as the oven's is. The line never changes while it's on the card (card.stet, world.stet).
- Proved: the pin marks a turn exactly when it changes the specks, as cracked below 10 °C and as smeared above 18 °C. Up to 54 layers, a fold marks it as cracked exactly when some speck ends up out of the place where the fold laid it. Until a turn is marked or folded, its specks lie as they did when it began. A line is unharmed exactly when it has no mark and 54 layers or fewer, and overfolded exactly when it has more (card.stet, line.stet, world.stet).
- Only tested: the temperatures, which word a mark gets, when "Last rolling" appears and its share, and that the page prints the lines, scrolls them and keeps them clear of the picture.

**The verdict names the turn that did the most harm, and never an unharmed one.** A line's fall is how far its share is below the one before, starting from 100, and a rise counts as 0. A harmed line is charged with its own fall, and those of the unharmed lines up to the next harmed one. When the verdict is Bready or Smeared in places, a line that's only cracked counts as unharmed for this, though its words and share stay. The one that's charged most is named, even if that's with 0, and the earliest wins a tie.

A loaf whose sheets held and kept 100% names none, and an Overfolded one names the first fold past 54 layers. The card marks that line once the loaf is served. The named turn is a guide, and not always the best one to try again. A verdict that blames the cold may even name a turn that was only warm.
- Proved: the line that's picked from a card follows these rules, so for Bready or Smeared in places it's never one that's only cracked (blame.stet). The one that the kitchen names is never unharmed (world.stet).
- Only tested: that the kitchen applies these rules to the loaf that was served, and that the page names and marks that line.

**Going back to a line gives exactly the pastry that began its turn.** That line and all later ones go. It works at any time, takes over from the baker, and puts a loaf on the shelf. During a fold, "Go back" abandons the fold and goes to the start of that turn.

The pastry's luck returns with it, and the pin goes back to where it lay, so the same keys at the same temperatures do the same harm. A pin that's held down does nothing until it's let go and pressed again. When the same block is baked again, the verdict ends with how its previous bake came out, even if that one was still in the oven. A new block or a lesson forgets it.
- Proved: the card keeps the block as it came and the pastry as each fold left it, and nothing changes them. Whatever is going on, picking a line or going back puts that very pastry on the counter, with its specks, shape, temperature, folds, losses to the cold and luck, and keeps just the lines before it. A loaf goes to the shelf, and a new block has an empty card and no last try (card.stet, world.stet, world/moves.stet).
- Only tested: that the same keys do the same harm, that a held pin stays idle until it's pressed again, that the baker stops, what the last try says, and the buttons and keys.

## The code

The program is in site/src, and each name below is a .stet file there. Start with world.stet. The page's title is in site/index.html, and its styles are in site/style.css.

| Subject | Files |
|-|-|
| The whole kitchen, as one plain value | world has the World and its rules, and world/moves, world/time and world/places are parts of it. It holds an activity, a pointer, a shelf, a camera, and the dust in the air. |
| The specks, in whole numbers | specks counts the bands in a column, and block holds all the columns. |
| Folds | folds says where each fold is creased, and moves the specks. folds/lemmas has the longer part of its proof. landing works out where the panels end up, and folding swings the flaps. |
| The raw pastry | pastry has its specks, its slab, which is its shape, and its temperature. butter says what a temperature means, and damage cracks and smears it. outline says where its columns appear. |
| The rolling pin | pin follows a hand, and sweep is the hand that makes a whole stroke. |
| Looking at the layers | probe is the spot that the needle and the loupe are on. good finds the good layers, and chart gathers them. |
| The oven | steam finds the lift, loaf the risen shape, and scraps and crumb the pockets. verdict judges the loaf, and baking plays it out. |
| The card | card keeps each turn's line and how it began, and blame picks the line to name. |
| Guidance | advice has the page's sentences, readiness says when a pastry is ready, and baker gives the lessons. |
| The page | kitchen holds its state, and app lays it out and runs the frames. controls, gauges and card_view are its other views. |
| The picture, in draw/ | scene draws it all, from the back to the front. rooms, counter, fridge, oven and shelf are the background. section, baked and crust are the pastry. rolling_pin, haze, marks, loupe and grains go over it, and shapes has the formulas that they share. |

A module's tests are beside it, in a .tests file of the same name. Those that open the page are in app.tests and, by subject, in page/. The helpers that tests share are in helpers.tests for a World, and in page/helpers.tests for the page. Those for a bare pastry, block or column are at the top of pastry.tests, block.tests and specks.tests.

Some things are written twice on purpose. Spec functions such as `stack_at`, slow models such as `good_by_oven` and `bends_of`, and the plain numbers in claims all check the code, so don't merge them with it. Nothing in proofs/, at the project's top, is written by hand: `stet prove` saves its longer searches there.

The page uses Stet's look, icons, tooltips, shortcuts and dialog. It leaves out extra/zoomable, since the loupe draws the specks afresh and dragging is for the pin. It leaves out toasts too, since advice has to stay up for as long as it's true. The card is a list of buttons and not an extra/data_table, since each line is one thing to press, has only one order, and is too narrow for columns. It doesn't use extra/undo, which goes a step at a time, forgets its oldest, and hides the steps that the card's claims are about.
