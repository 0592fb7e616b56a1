# Butter Between the Folds

A block of croissant dough, seen from the side and made of 31,104 bonded specks. Roll it, fold it and chill it, and try to keep the butter in unbroken sheets as the layers multiply. Below 10 °C the butter snaps into plates under the pin and cracks in a fold, and above 18 °C it smears into the dough. Past 54 layers the sheets are thinner than a speck, and fall apart. Then bake it, and the cut face shows an open honeycomb or a dense mistake.

    stet run     # serves it at http://127.0.0.1:8080, for a browser that has WebGPU
    stet test    # runs the tests, some of them in Chromium
    stet prove   # proves the claims

## What you can do

- **Watch.** A baker works through five lessons, three of which go wrong on purpose. Press anywhere above the counter to take over.
- **Roll** by dragging the pin. Each stroke goes deeper than the last. `R` makes a whole stroke. A second finger is ignored, and a key that's held makes just one move.
- **Fold** it in two, three or four (`2`, `3`, `4`), once it's thin enough.
- **Chill** it (`C`), and take it out before it goes hard. The kitchen and the pin both warm it.
- **Point** at it, slide a finger along the chart, or use the arrow keys, to count the layers there, and to see its specks and bonds in the loupe. The chart on the cupboard has the good layers all along it in gold, and the lost or broken ones in red. Its scale is marked with 0 and its top.
- **Bake** it (`B`), and start a new block (`N`). The last three loaves stay on the shelf, even one that was still in the oven.
- **Go back** (`U`) to the start of the last line on the card of turns, or pick any line, and try that turn again. On a narrow screen the card opens from a button.

Nothing is saved. A new block or a lesson discards a raw pastry and its card, the shelf is shared with the baker, and a reload clears it.

## Its rules

The specks stand in 144 columns of 216. Each is dough, butter, or butter that has mixed into the dough. The pin makes columns lower and wider, a crack or a smear makes specks trade places, and a fold deals them out and stacks them again. Touching specks count as bonded, so bonds aren't stored, and aren't springs. A fold multiplies plates as it does sheets, so an overfolded cold pastry may rise more than a pliable one.

**Rolling and folding never change the number of butter or dough specks.**
- Proved: every block has 7,776 specks of butter, counting those that have mixed in, and 23,328 of dough, with 216 in each column, whatever is done to it. The number that have mixed in never falls, except by going back or taking a new block (block.stet, world.stet).
- Proved: a fold lays each speck in its place, with the panels in order, and each overturned one upside down and end for end (folds.stet).
- Only tested: that this multiplies the layers, for all 76 recipes of up to 54 layers. Also that a flap is seen to land where its specks do, and that the page prints the totals.

**A press that begins on the chart never presses the pastry.** Any press that begins below the counter's top only points, as a mouse does with no button down, until it's let go and wherever it moves. It stops neither the baker nor a stroke. A press that begins higher up rolls, even if it strays over the chart.
- Proved: a press takes the pin exactly when it begins at the counter's top or above it. Any other press stops no stroke, and leaves the specks and thicknesses of a resting pastry as they are, whatever moves are made while it's held (world.stet).
- Only tested: that the page tells the kitchen where a press is and when it ends, that the chart is drawn below the counter's top, that the needle follows the press, and that the baker goes on.

**The layer count at any point equals the separate butter bands crossed there.** The needle stays with its specks, and says "before folding" during a fold.
- Proved: the count for the column that's being looked at is the number of times that a line up its specks goes into unmixed butter. Its bands are whole and in order, with none repeated and no unmixed butter left out (specks.stet, world.stet).
- Proved: a place in the picture can only pick the column that's straight above or below it (probe.stet).
- Only tested: which place the pointer is at, that the needle stays with the column that was picked, that the pointer and the keys can each reach every column, and that the page prints that count under those bands. While flaps are moving, the count and the chart are still those of the flat pastry, and the label says "before folding".

**A fold leaves the needle in a column that got specks from the one that it was in.** The needle and the loupe ride the flap, and stay where the speck in the middle of the loupe comes down. A fold that's abandoned, going back and a new block leave the needle in the column with the same number.
- Proved: as a fold ends, the needle and the loupe go to the place where the chosen fold lays a speck of their column. At any other moment, time passing leaves them in their column and at their height in it (block.stet, probe.stet, world.stet). A cold fold or one too many may then move the speck itself.
- Only tested: that it's the speck in the middle of the loupe, and that they're seen to land there.

**The gold in each bar of the chart is exactly that column's good layers.** A layer is good at a column if its sheet runs on for six columns to both sides, by any branch, as the oven judges it. For the chart alone, a sheet that reaches an end of the pastry runs on past it. The rest of the bar is red, up to the layers that were folded, and whenever there's any red the caption ends "Red is lost or broken." During a fold and once it's baked, the chart is that of the raw pastry as it last lay flat. The figure under the needle still counts every band. Where some of them aren't good it adds how many are, as in "25 layers here, 12 good", so its last number is always the height of the gold.
- Proved: the gold that's worked out for each column is the number of its bands whose sheets run on like that, and is never more than the layers counted there (chart.stet, good.stet).
- Proved: six columns or more from the ends, a layer is good exactly when it holds all of its steam in the oven. Nearer to an end, where some steam always leaks out, a good layer holds as much as any sheet could there (good.stet).
- Only tested: that the bars are drawn to those heights, the caption, the figure, and that they keep up with the pin, the lessons and going back.

**A pastry of up to 54 layers that was only worked from 10 to 18 °C has no red, even at its ends.**
- Proved: such work moves no speck, except to lay it where a fold puts it (pastry.stet). So the specks depend only on the recipe, which is the folds and their order.
- Only tested: that each of the 76 recipes is gold to the top in every column.

**Butter that has mixed into the dough gives no lift.**
- Proved: a loaf would have the very same shape, pockets and growth with dough in place of its mixed butter. So that butter neither lifts nor seals (steam.stet, loaf.stet).
- Proved: each band of unmixed butter is counted once, and gives some lift exactly when it touches a band in the columns on both sides. The steam that it holds is set by how far its sheet runs on both ways, by any branch, up to six columns. A loaf has pockets exactly when some band lifts, and if none does, its growth isn't over 1×.
- Proved: a column in which no band lifts comes out of the oven just as high as it went in, whatever its neighbors do.
- Only tested: that the loaf does rise between any two columns that lift, how much a band lifts, and where its pockets lie and how large they are. The crust evens out the rise of neighboring columns, and curves down to the loaf's ends and to any dead patch. The growth that's printed is a mean that leaves out those curves.

**Cold butter snaps, and warm butter smears.**
- Proved: a press of the pin moves no speck if the butter is from 10 to 18 °C, and mixes none in unless it's warmer (pastry.stet). No speck moves in the fridge (world.stet).
- Only tested: that cold butter does crack and warm butter does smear, and that neither leaves more layers than were folded.

**A fold cracks cold butter.** It goes by the temperature at which the fold begins. Below 10 °C it may break the sheets where it bends them, and more so the colder it is. At 6 °C or less it always breaks a sound sheet at each crease, if one runs five columns or more into the flap. The creases end up at the stack's right end for a half fold, and at both ends for the others, and the cracks stay within 24 columns of such an end. They mix no butter in, and their lost layers are put down to the cold. A sheet that has been worn too thin for a fold still comes apart anywhere, at any temperature.
- Proved: a fold that's made at 10 °C or more makes no cracks, and up to 54 layers it does nothing to the specks but lay them in their places (pastry.stet).
- Proved: up to 54 layers, a colder fold can only disturb the 24 columns at each creased end. It mixes no butter in, and every layer that it loses is put down to the cold (pastry.stet).
- Only tested: that a cold fold does break sheets, at each crease, and loses more layers the colder it is.
- Only tested: that the fold which is made is the one that was chosen, at the temperature at which it began. Both are proved to be remembered while the flaps move (world.stet), but not to be used when they land. Every rule here about what a fold does rests on this.

**Scraps of sheet bake into a close crumb.** It has small holes and thick walls. Where the sheets ran on unbroken, even in the same loaf, the crumb is open. This changes no loaf's lift or height. A piece of sheet is a scrap if it spans under 36 columns, or under 72 where such a short piece lies within two bands of it. That goes by length alone, so short plates of cold butter make a close crumb too (scraps.stet).
- Only tested: all of this. The proof that mixed butter bakes as dough does covers both kinds of crumb.

**The verdict agrees with the layers and the rise.** The first row that fits applies, and lift is compared with what the same folds would give unspoiled.

| The pastry | Its verdict |
|-|-|
| was folded past 54 layers | Overfolded |
| lost over a third of its lift | Shattered, or Bready |
| lacks a layer in some column, or has a band that gives no lift, other than at its two ends | Cracked in places, or Smeared in places |
| has 16 layers or more | Open honeycomb |
| has 6 or more | Coarse flakes |
| has fewer | Heavy |

- Proved: the verdict follows this table, so "The sheets held" is only said if every column counts every layer that the folds multiply to. Where a row has two verdicts, it's the first if the cold lost over half of the missing layers, or if no butter mixed in, and otherwise the second (verdict.stet).
- Proved: the loaf and the verdict are those of the pastry that went into the oven, and don't change as time passes. When the loaf is cleared away, it goes to the front of the shelf (world.stet).
- Only tested: the three figures that the verdict goes by, which are the lift, the unspoiled lift and the layers that the cold lost. Also that the growth which is printed follows the lift, and that the two loaves before it stay on the shelf.

**The share of its lift that a loaf kept agrees with its verdict.** It's a whole number from 0 to 100, and an unspoiled pastry reads 100%. Shattered and Bready read 66% or less, and the others 67% or more, except that Overfolded gives no share. It's rounded to the nearest percent, but never up to 67 from under two thirds.
- Proved: every loaf's share is in the range for its verdict, and is missing exactly when it's Overfolded (verdict.stet, baking.stet). It's the share of the pastry that went into the oven, and doesn't change (world.stet).
- Only tested: that all 76 unspoiled recipes read 100%, that the share follows the rise, and that the page prints it.

**A pastry that the advice calls ready never bakes Shattered or Bready.** It's only called ready if every column has at least 24 good layers, and the loaf would keep 67% or more. Any other pliable pastry that was folded to 24 to 54 layers is told that it has lost layers on the way.
- Proved: a pastry is judged ready exactly when it has those layers and that share, and such a pastry's verdict is never Shattered, Bready or Overfolded (advice.stet).
- Only tested: that the advice follows that judgment, and that the page makes it afresh when a speck has moved.

**The card has a line for each turn.** A turn runs from a new block, or the end of a fold, to the end of the next fold. Its line gives the fold, the layers that the folds so far multiply to, and the coldest and warmest that the butter was as the pin stretched it or as the fold began. It's "cracked", "smeared" or both if the cold or the warmth moved or mixed in any speck, and otherwise "unharmed", but every line from the first fold past 54 layers is "overfolded". Its share is what baking at the end of that turn would have printed, and later work never changes it. Once the pin has stretched the pastry since the last fold, there's one more line, "Last rolling", which gets its share as it goes into the oven. A count of layers that passes 2⁶³ reads "over 9 quintillion".
- Proved: a finished line's share and layers are those of the pastry that its turn left, and the share is worked out as the oven's is. The line never changes while it's on the card (card.stet, world.stet).
- Proved: the pin marks a turn exactly when it changes the specks, as cracked below 10 °C and as smeared above 18 °C. Up to 54 layers, a fold marks it as cracked exactly when some speck ends up out of the place where the fold laid it. Until a turn is marked or folded, its specks lie as they did when it began. A line is unharmed exactly when it has no mark and 54 layers or fewer, and overfolded exactly when it has more (card.stet, line.stet, world.stet).
- Only tested: the temperatures, which word a mark gets, when "Last rolling" appears and its share, and that the page prints the lines, scrolls them and keeps them clear of the picture.

**The verdict names the turn that did the most harm, and never an unharmed one.** A line's fall is how far its share is below the one before, starting from 100, and a rise counts as 0. A harmed line is charged with its own fall, and those of the unharmed lines up to the next harmed one. When the verdict is Bready or Smeared in places, a line that's only cracked counts as unharmed for this, though its words and share stay. The one that's charged most is named, even if that's with 0, and the earliest wins a tie. A loaf whose sheets held and kept 100% names none, and an Overfolded one names the first fold past 54 layers. The card marks that line once the loaf is served. The named turn is a guide, and not always the best one to try again. A verdict that blames the cold may even name a turn that was only warm.
- Proved: the line that's picked from a card follows these rules, so for Bready or Smeared in places it's never one that's only cracked (blame.stet). The one that the kitchen names is never unharmed (world.stet).
- Only tested: that the kitchen applies these rules to the loaf that was served, and that the page names and marks that line.

**Going back gives exactly the pastry that began that turn.** That line and all later ones go. It works at any time, takes over from the baker, and puts a loaf on the shelf. During a fold, "Go back" abandons the fold and goes to the start of that turn. The pastry's luck returns with it, and the pin goes back to where it lay, so the same keys at the same temperatures do the same harm. A pin that's held down does nothing until it's let go and pressed again. When the same block is baked again, the verdict ends with how its previous bake came out, even if that one was still in the oven. A new block or a lesson forgets it.
- Proved: the card keeps the block as it came and the pastry as each fold left it, and nothing changes them. Whatever is going on, picking a line or going back puts that very pastry on the counter, with its specks, shape, temperature, folds, losses to the cold and luck, and keeps just the lines before it. A loaf goes to the shelf, and a new block has an empty card and no last try (card.stet, world.stet).
- Only tested: that the same keys do the same harm, that a held pin stays idle until it's pressed again, that the baker stops, what the last try says, and the buttons and keys.

**Each button under the picture keeps its place and size until the screen's size changes,** on any screen of at least 360 by 700 pixels, whatever its label or the advice says. Long advice takes its room from the picture.
- Only tested: all of this, on screens from 360 to 1,708 pixels wide, with a finger and with a mouse.

The proofs are about calls that return, so they don't rule out a panic. The temperature, the raw shapes, the loupe's bonds, the chart's scale and words, the rest of the advice and the lessons are only tested. The page's tests run its shaders on a GPU that's drawn in software, and look for the dough, the butter, a smear, the pin, a flap, the loupe, the chart, the rooms, the crumb, the shelf and the flour. It hasn't been run on a real GPU.

## The code

It's all in site/src. Start with world.stet.

- The rules, in whole numbers: specks, folds, block and steam. The longer part of the proof about folds is in proofs/.
- The raw pastry: pastry, slab, butter, damage, pin and sweep. outline and folding say where its columns appear.
- The oven: baking, loaf, scraps, crumb and verdict.
- The card of turns: card, line and blame.
- The chart: chart and good.
- The page: app, kitchen, controls, gauges, card_view, advice and baker. The shaders are in draw/.

The page uses Stet's look, icons, tooltips, shortcuts and dialog. It leaves out extra/zoomable, since the loupe draws the specks afresh and dragging is for the pin. It leaves out toasts too, since advice has to stay up for as long as it's true. The card is a list of buttons and not an extra/data_table, since each line is one thing to press, has only one order, and is too narrow for columns. It doesn't use extra/undo, which goes a step at a time, forgets its oldest, and hides the steps that the card's claims are about.
