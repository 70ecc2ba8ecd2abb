# Pour a Milk Heart

This page lets a new barista practice latte art without wasting milk. Milk that's poured low floats, and pushes the earlier foam into curves. Milk that's poured high dives, and drags the surface after it. Your cup stands beside a replay, each seen from above and from the side, and a card tells you what to change next time.

## Run it

You need Stet, and a browser that has WebGPU.

    stet run      # serves the page at http://127.0.0.1:8080
    stet test     # runs the tests, some of them in Chromium
    stet prove    # proves the claims

If a test fails on a busy machine with "waited 30000 ms for load", run fewer at once with `STET_JOBS=2 stet test`.

## Pour your first heart

The page opens with the Heart lesson playing in the teal cup. Yours is the red one.

1. Point just above the middle of your cup, and hold the mouse button down. A small ring shows where the lesson is pouring.
2. Keep still in the ring for five seconds, while the foam spreads into a round.
3. Let go, and wait a moment for the spout to rise.
4. Take about a second to move straight down through the foam and out of the cup.

Two seconds later your cup is served. It goes on the shelf as "Pour 1", and you get this card:

> **7 of 7** Every check passes, so pour your next the same way.
>
> | | Spill | Rounds | Foam | Wiggle | Stroke | Place | Balance |
> |-|-|-|-|-|-|-|-|
> | You | 0.0 ml | 1 | 67.5 ml | 0 turns | 41 mm ↓ | →0.0 ↓7.0 mm | 50% left |
> | Model | 0.0 ml | 1 | 68.9 ml | 0 turns | 39 mm ↓ | →0.0 ↓6.8 mm | 50% left |

Your own figures will differ a little. `stet test site/src/app.tests` takes these four steps in Chromium, and checks that it gets exactly these.

Next, pick Tulip, Rosetta or Swan from the shelf. To make leaves, wiggle as you back up the screen.

| To | With a mouse | With a finger | With keys, on your cup |
|-|-|-|-|
| Move the pitcher | Point | Drag | Use the arrows |
| Start a cup, and pour low | Hold | Touch, and rest a moment | Hold Space |
| Pour high | Let go | Swipe as you touch | Let go |
| Stop the milk | Hold Shift, or let go and leave the cup | Lift | Hold Shift, or Tab away |

## What's proved, and what's only tested

It's proved that no milk is made or lost, that landing speed and the foam beneath decide whether a speck floats, and that a replay gives the same cup. Given the measurements and the saved pours, it's also proved that the card and your progress follow their rules.

The proofs stop short of the browser, and don't rule out a panic. Reading the pointer, the keys and the settings, measuring a pour, saving it, and all that the page says or draws are only tested. So is the way that the foam moves to make each lesson's pattern, and that it stays in the cup.

The tests use a software GPU, and no real GPU or phone has been tried. No test makes the page measure a replay itself, as it does if it has no worker or a cup is served before that's done in the background. The shelf's message that the browser refused to open your pours was only tried by hand.

## The rules

Each part below says which of its rules are proved. A pour moves on in *ticks*, 60 to a second. A milliliter is 150 *specks*, and the cup is 80 mm across. A *recording* is a pour's starting milk and what your hand did at each tick.

### Milk

These rules are proved:

- A cup starts with the amount that Milk was last set to, from 60 to 180 ml in steps of 10. Changing it doesn't touch a cup that's being poured or has been served.
- The milk in the pitcher, below, on top and spilled always totals that amount. A speck in the air counts as the pitcher's. On top and spilled count the very specks on the surface and in the puddles.
- The cup never holds over 150 ml, and milk that has floated, dived or spilled stays so.
- The four figures on the page have that total too. Below, On top and Spilled are rounded down, and Pitcher takes what's left over. Once it's empty, Spilled takes that, or Below if nothing was spilled.
- No figure runs backward, or is off by as much as 0.3 ml. A place with no milk shows 0.0, and the pitcher does so only when it's empty.
- The same movements make the same cup from any two amounts, speck for speck, while both pitchers have milk left to pour.

It's only tested that Milk can be dragged, tapped or set with the arrows, and that until your first cup, the Pitcher figure and the jug follow it at once. When the milk runs out, you're told that the pitcher is empty. The lessons use 81 to 95 ml.

### Floating and diving

These rules are proved:

- Pouring low brings the spout down to 8 mm, and otherwise it rises to 80. A tipped pitcher pours once it has caught up with your hand, for as long as it has milk. Shift turns it upright, which stops the milk.
- A speck leaves the spout at up to 300 mm/s, falls freely, and lands within eight ticks. From a millimeter higher, it lands faster.
- It spills if it misses the cup or the cup is full. Otherwise it floats if it lands at no more than 620 mm/s, plus 100 for each layer of foam up to two, and dives if not. So landing slower or on thicker foam never sinks a speck.
- From 15 mm or lower every speck is slow enough to float, and from 35 mm or higher none is. From 20 to 29 mm, it dives through bare crema and floats on two layers of foam.

How the pitcher follows your hand, where a speck comes down, and measuring the foam there are only tested.

### Starting and serving a cup

These rules are proved:

- A cup starts when you press over it. Until then, a served cup's milk, foam and puddles stay exactly as they are, and a button, pen, finger or Space that was already down when it was served doesn't count as a press.
- A cup is never served while you pour low, and picking a replay doesn't touch it.
- Once Below, On top or Spilled shows more than 0.0, a cup can only end by being served. One that ends sooner isn't shelved or scored, and your last cup comes back.
- The first pointer that presses has the pitcher until it lets go, and the others are ignored. A key's repeats change nothing once the page knows that it's down.
- Between cups, an arrow or Space starts over the cup, unless a pointer has placed the pitcher. A key that goes down never picks the pitcher up afresh from under a pointer, or while you hold it during a pour.

These are only tested:

- A cup ends about two seconds after the milk stops, or half a second after its tab is hidden. Until then the browser asks before you close or reload the page, and if you leave anyway or the browser is killed, that cup is lost.
- A right click starts no cup, and nor does Space that's still down when you come back from another tab.
- If you've put the pitcher down, an arrow or Space picks it up over the middle, and pours there if your cup hasn't been served. It does so too between cups, if the arrows have taken it off the cup.

### Replays and the shelf

These rules are proved:

- A served cup's recording replays with the milk that it started with, and leaves every speck where it was, whatever is poured beside it. That compares pours within one version of the page.
- The replay starts over when you start a cup, and moves one tick for each of yours.
- Each served recording is given to the shelf once and unchanged, and nothing else is. It reads back unchanged from the text that it's saved as.
- Your pours' titles all differ.
- The likeness above your cup is from 0 to 100%, and is 100% just when the two cups' small pictures are the same.

These are only tested:

- The shelf has the four lessons, and then your pours in the order of their numbers. If two get one number, as they can from two tabs or an Undo, the later is "Pour 3 (2)".
- Picking any of them replays it. Guide shows the ring on your cup, and Slow halves the speed of both cups.
- The page stays on Heart until you pick something else, and repeats it until you first pour or pick. Heart also takes the place of a replay that's thrown away.
- The browser keeps your pours, even from two tabs that serve at once. If it has no room, you're told, and can still replay the pour on that visit. A pour that can't be read isn't erased, and the shelf says how many there are.
- A reload empties the counter and the card, and goes back to Heart, 180 ml, Guide on and Slow off.
- Saved pours replay and score as they always did. The lessons start with 180 ml, as does a pour that was saved without an amount.

### The card

A served cup gets seven checks against the *model*, which is the pour that's being replayed. A figure just on its limit passes.

| Check | It passes with |
|-|-|
| Spill | At most 0.5 ml |
| Rounds | As many as the model's |
| Foam | Milk on top within 15% of the model's |
| Wiggle | Turns within two of the model's, or within a quarter if that's more |
| Stroke | At least three quarters of the model's length, and within 20° of its direction |
| Place | The middle of the foam within 3 mm of the model's |
| Balance | The percentage of foam to the left of the stroke's line within 10 points of the model's |

Given what was measured, that table and these rules are proved:

- A card depends only on the two recordings, so Slow and reloads have no say. It judges the very spill and foam that their cups have, and changes neither cup.
- If the model has no stroke, Stroke and Balance pass, and if it has no foam, Foam, Place and Balance do. If only your cup lacks one, those checks fail, so beside a model with both you score at most 5 with no stroke and 4 with no foam.
- The score is the number of checks that pass. Against itself, any pour passes them all, unless it spilled too much.
- If two strokes' lines are within 20° of each other but slope opposite ways from level, Balance counts the same side of both.
- The advice is to mend the first check that failed, except in the next two cases.
- It's to start with more milk just when you ran dry from under 150 ml, and that check is too few Rounds with less foam than the model, too little Foam, or a Stroke that's missing or only too short.
- It's to stroke more slowly just when that check is Stroke, you have milk left, and your raised hand's path would have passed it.

The measuring is only tested:

- It goes by your hand, which the pitcher trails a little, and by the pour's own time, which Slow stretches.
- A *round* is an unbroken low hold of at least a quarter second. A *turn* is a sideways reversal in any low hold, however short, with at least 4 mm of travel before and after.
- The *stroke* is the straight line from the first to the last place where milk leaves the raised spout, after your last low hold of any length. Under 4 mm is no stroke. Its left is the screen's left whichever way it runs, or the side below if it's level.
- Both hands are judged only until their last milk leaves the spout, whether or not that empties the pitcher. A hold counts as far as it had got by then. So nothing that you do with an empty pitcher changes a check, and nor does a final click that's too brief to start the stream.
- Your raised hand's *path* starts a tick before you first hold the spout high after your last low hold, and ends where you last do or where you leave the cup. Moving with Shift held makes no path.

So are giving the card the right two pours, and what it shows:

- It leads with the score and one sentence of advice, which stay during your next pour. Picking another replay judges the cup afresh.
- A Stroke that fails only on its length is headed "too short", and any other by how far its direction is off. Place is measured from the middle of the cup. A figure that fails Spill, Place or Stroke's angle, but would round to the limit, is shown as in ">0.5 ml".
- If you point at, tap or focus Wiggle, Stroke, Place or Balance, what was measured is drawn on your cup, in red for you and in teal for the model.

### Progress

No progress is saved, since it's worked out from the pours on the shelf. These rules are proved, of any list of pours:

- A lesson counts exactly the pours that were graded for it, in the order of their times.
- Its best is the highest of their scores, if there are any, and its last ten are the latest ten.
- It's Learned just when three in a row score 7. Slow pours are skipped in looking for the three, but count for the best and the last ten.

These are only tested:

- A pour is graded for the lesson that's replaying as it's served, whatever its milk, and keeps that score. One that's served beside your own pour, or was saved without a score, counts for none. Nor does one that's thrown away or can't be read.
- A pour is slow if Slow was on at any moment from its first press until it was served.
- Pours are timed in the order that they were served, in whichever tab, and Undo puts one back in its place. That can differ from the shelf's order.
- The shelf shows each pour's lesson and score, and each lesson's best. The lesson that's picked shows its last ten, oldest first.

### Layout

The layout is only tested, in 140 windows from 320 by 163 to 1920 by 1400, and on a few phones' screens.

- In any window at least 320 px wide, your cup is at least 120 px across, and no word, figure or score is cut off or overlaps another. The card never covers or moves a cup.
- If that doesn't all fit, the page scrolls. A finger on your cup's picture pours, so scroll from anywhere else, such as the side view.
- On a phone of 390 by 800, your cup is at least 180 px across, with its narrowed side view and the card's sentence in sight.

## Limits

- **The physics can't change.** A saved pour holds only its milk and the hand's movements, and must always replay as it did. site/src/old_pours.tests has five such pours, and fails if a speck of theirs moves.
- **A quick swipe outruns the milk.** A stream that has stopped only starts again once the pitcher is moving at 240 mm a second or less. So after lifting your finger for half a second, give Heart's swipe of 51 mm at least 0.3 seconds. In 0.25 its stroke is too short, and in 0.15 no milk falls. The card then tells you to stroke more slowly, unless you crossed the cup between two frames, which it can't see.
- **A finger that slides as it lands starts no cup.** A slide of 2.8 mm counts as a swipe, so on a phone 8 px is enough. You have to lift it and touch again.
- **The pitcher can drip at the rim.** Coming back from rest to the cup's right edge, it can spill 20 specks, which make a small puddle and show as 0.1 ml while there's still milk in the pitcher.
- **An arrow makes the pitcher jump from under a mouse that's far outside the cup.** The arrows only reach 52 mm to each side of the middle, and pull it in to there.
- **Balance and Stroke can fail with figures that seem to pass,** because the figures are rounded. Balance can fail while it shows 60% against 50%, and Stroke at 30 mm against 39.
- **The two figures for a spill can differ.** Once the pitcher is empty, Spilled can show 0.2 ml more than the card's Spill.
- **A restart of the GPU can blank the shelf's pictures** until you reload. The pours themselves are safe.
- **A shelf of hundreds of pours is slow to open,** and a cup that's served meanwhile can be misnumbered, as in "Pour 1 (2)". With no real GPU, 500 pours took about 11 seconds.
- **The spout rests at only two heights,** 8 mm and 80 mm. So the foam beneath decides a speck's fate for just the few ticks in between.
- **A saved pour has no checksum.** One whose numbers have been altered, and are still valid, replays as another cup or counts with another score, with no warning.

## The code

It's all in site/src, apart from site/style.css, which ends with the layouts for each size of window. The code calls the barista "she", so "her cup" is yours.

| Files | What they do |
|-|-|
| pour/ | They have the physics, with no page in them. Start at cup.stet. It runs on the CPU, since two GPUs needn't round alike, and is tuned to look like milk and not to model a real fluid. |
| controls, stand_in, practice | They turn the pointer and the keys into a hand, fill in for it while she's away, and start, step and serve the two cups. |
| movements, measures, split | They measure a finished pour. |
| card, advice, remarks | They check a pour, pick the advice, and put both into words. card_rules has the checks again, for the proofs alone. |
| lessons, progress, tally, coach, portrait | They have the four lessons, the rules of progress, the rounded figures, the hints and the small pictures. |
| studio | It's the page's clock, and drives the files in the next row. |
| input, settings, replay_choice, readout, judging, shelf, pictures | They hold the page's state: what she's pressing, has set and has picked, how the cups stand, her card, her saved pours and the GPU. |
| app, and the files that end in _view | They're the markup. |
| draw/ | They're the shaders. Start at scene.stet. |
| The .tests files | Each tests the file or the part of the page that it's named for. What they share is in helpers/, and the saved pours in old_pours.tests. |

The page uses Stet's look, icons, toasts and tooltips, and leaves these parts:

- widgets/range_slider has two thumbs, and Milk needs only the browser's one.
- widgets/shortcuts is for keys that are pressed, and these are held.
- widgets/tabs wouldn't restart a replay that's already chosen, as the shelf's buttons do.
- extra/panes would let the two cups differ in size, and they're there to be compared.
- extra/data_table sorts, filters and pages, and the four figures and seven checks need none of that.
