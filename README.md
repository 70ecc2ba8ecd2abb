# Pour a Milk Heart

Practice latte art without wasting milk. The pitcher holds up to 27,000 specks of foam. Poured low, they float and push the earlier foam into curves. Poured high, they dive and drag the surface after them. Your cup stands beside a replay, and each is shown from above and cut in half from the side. It needs a browser that has WebGPU.

    stet run      # serves it at http://127.0.0.1:8080
    stet test     # runs the tests, some of them in Chromium
    stet prove    # proves the claims

On a busy machine, several Chromiums that start at once can fail a test with "waited 30000 ms for load". `STET_JOBS=2 stet test` runs fewer at a time.

## What you can do

| To | Mouse | Finger | Keys, on your cup |
|-|-|-|-|
| Move the pitcher | Point | Drag | Arrows |
| Start a cup, and pour low | Hold | Touch, and rest a moment | Hold Space |
| Pour high | Let go | Swipe as you touch | Let go |
| Stop the milk | Hold Shift, or let go and leave the cup | Lift | Hold Shift, or Tab away |

For a heart, hold still for a few seconds, let go, and stroke down through the foam and out of the cup. For leaves, wiggle as you back up the screen. A cup is served about two seconds after the milk stops, or sooner if you switch tabs. Until then, the browser asks before you close or reload the page.

Only a press that's made after your last cup was served starts another. A button, pen, finger or Space that's still down from before does nothing until you let go and press again. A click that pours no milk isn't shelved or scored, and your last cup comes back when the new one would have been served. Even the briefest click lets a few specks go, so "no milk" means that Below, On top and Spilled all still show 0.0.

The first pointer that presses has the pitcher until it lets go, and other fingers are ignored. Between cups, if the arrows have taken the pitcher off the cup, the next arrow or Space picks it up over the middle.

The shelf has four lessons (a heart, a tulip, a rosetta and a swan) and every cup that you've poured, which your browser keeps. The page stays on Heart until you pick something else, and repeats it until you first pour or pick. Pick any of them, and it replays in time with your next attempt. A ring on your cup marks where it's pouring, and afterward your cup gets a card that judges it against that pour. Slow halves the speed of both. If two pours get the same number, as they can from two tabs or an Undo, the later is shown as "Pour 3 (2)". If the pour that's being replayed is thrown away, the heart takes its place.

In any window at least 320 px wide, your cup is at least 120 px across, and no word, figure or score is cut off or overlaps another. If that doesn't all fit, the page scrolls. A finger on your cup's picture pours, so scroll from anywhere else, such as the side view beside it.

## The milk

Milk sets how much your pitcher starts each cup with, from 60 to 180 ml in steps of 10. Drag it, tap it, or use the arrows on it. It's 180 whenever the page opens, and the lessons use 81 to 95. When the milk runs out, the stream stops and you're told that the pitcher is empty. A pour counts for its lesson whatever the amount.

Where the ticket left a choice:

- Before your first cup, the Pitcher figure and the jug follow Milk at once. A cup that's being poured, or is on the counter, keeps the milk that it had, and the new amount comes with your next press.
- A replay starts with the milk that it was poured with. That's 180 ml for the lessons, and for pours that were saved before there was a choice.

## The card

A served cup gets seven checks against the *model*, which is the pour that's being replayed. The cup is 80 mm across, and a figure just on its limit passes.

| Check | It passes with |
|-|-|
| Spill | At most 0.5 ml |
| Rounds | As many as the model's. A round is an unbroken low hold of at least a quarter second |
| Foam | Milk on top within 15% of the model's |
| Wiggle | Turns within two of the model's, or within a quarter if that's more. A turn is a sideways reversal in a low hold, with at least 4 mm of travel before and after |
| Stroke | At least three quarters of the model's length, and within 20° of its direction. It's the straight line from the first to the last place where you pour high after your last low hold. Under 4 mm is no stroke |
| Place | The middle of the foam within 3 mm of the model's |
| Balance | The percentage of foam to the left of the stroke's line within 10 points of the model's |

If the model has no stroke, Stroke and Balance pass, and if it has no foam, Foam, Place and Balance do. If only your cup lacks one, those checks fail.

Your hand, and the model's, is only judged until the last milk leaves the spout. Nothing after that makes a round or a turn, or cancels a stroke, so what you do with an empty pitcher never changes which checks pass.

If you started with under 150 ml and your pitcher ran dry, you're told that you ran out of milk and should start with more, when the first check that failed is one of these: too few Rounds, with less foam than the model; too little Foam; or a Stroke that's missing or only too short. 150 ml fills the cup, so with that or more you get the check's usual sentence. A Stroke that fails only on its length is headed "too short", and any other by how far its direction is off.

If Stroke is the first check that failed, you have milk left, and your raised hand's path over the cup would have passed it had milk fallen all along it, you're told to stroke more slowly. That changes no figure or score.

The card leads with the score, and one sentence on the first check that failed, which stays during your next pour. Picking another replay judges the cup on the counter afresh. Point at, tap or focus Wiggle, Stroke, Place or Balance to see what was measured, drawn on your cup in red for your pour and in teal for the model's. The card has its own part of the page, so it never covers a pattern or moves a cup. On a phone of 390 by 800, your cup is at least 180 px across, with its side view and the sentence in sight, and the page scrolls to reach the rest. The side view gives up some width for that. How alike the two patterns look is in small print above your cup.

Where the ticket left a choice:

- Holds, turns and strokes are measured at your hand, which the pitcher trails a little. Time is the pour's own, so a round takes half a second with Slow on.
- A low hold that's too short to be a round can still have turns, and the stroke only starts after it.
- You only pour high while milk leaves the spout.
- The last milk is the last that you pour, whether or not it empties the pitcher. So a final click that's too brief for the stream to start cancels no stroke. A low hold that the milk runs out in is a round if it had lasted a quarter second by then.
- Your raised hand's path starts a tick before you first hold the spout high after your last low hold, and ends where you last do or where you leave the cup. Moving with Shift held makes no path.
- Place's figures are measured from the middle of the cup. A figure that fails Spill, Place or Stroke's angle, but would round to the limit, is shown as in ">0.5 ml".
- Left is the screen's left, whichever way the stroke runs, and for a level stroke it's the side below. If the two lines are within 20° of each other but slope opposite ways from level, yours takes the same side as the model's.
- A reload empties the counter, as it always has, and the card goes with that cup. The pour's score stays on the shelf.

## Progress

A pour counts for the lesson that was replaying when it was served, with the score that it got then, and the shelf shows both. One that's served beside your own pour, or was saved before there were cards, counts for none. Pours that are thrown away or can't be read don't count.

Each lesson shows its best score, and while it's picked, your last ten scores, oldest first. It's Learned if any three of its pours in a row score 7. A pour is marked as slow if Slow was on at any moment from its first press until it was served. That one is skipped in looking for the three, and still counts for the best and the last ten.

Pours count in the order that they were served, in whichever tab, and Undo puts one back in its place. The shelf is in the order of their numbers, which can differ from that after an Undo.

## Limits

- **The physics can't change.** A saved pour holds only its milk and the hand's movements, and must always replay as it did. Tests refuse a change that would alter one.
- **A quick swipe outruns the milk.** A stream that has stopped only starts again once the pitcher is moving at 240 mm a second or less. So after lifting your finger for half a second, give Heart's swipe of 51 mm at least 0.3 seconds. In 0.25 its stroke is too short, and in 0.15 no milk falls. The card then tells you to stroke more slowly, unless you crossed the cup between two frames, which it can't see.
- **A finger that slides as it lands starts no cup.** A slide of 2.8 mm counts as a swipe, so on a phone 8 px is enough. You have to lift it and touch again.
- **The pitcher can drip at the rim.** Coming back from rest to the cup's right edge, it can spill 20 specks, which make a small puddle and show as 0.1 ml while there's still milk in the pitcher.
- **An arrow makes the pitcher jump from under a mouse that's far outside the cup.** The arrows only reach 52 mm to each side of the middle, and pull it in to there.
- **Balance and Stroke can fail with figures that seem to pass,** because the figures are rounded. Balance can fail while it shows 60% against 50%, and Stroke at 30 mm against 39.
- **The two figures for a spill can differ.** Once the pitcher is empty, Spilled can show 0.2 ml more than the card's Spill.
- **A restart of the GPU can blank the shelf's pictures** until you reload. The pours themselves are safe.
- **A shelf of hundreds of pours is slow to open,** and a cup that's served meanwhile can be misnumbered, as in "Pour 1 (2)". With no real GPU, 500 pours took about 11 seconds.
- **The spout rests at only two heights,** 8 mm and 80 mm. So the foam beneath decides a speck's fate for just the few ticks in between.
- **A saved pour has no checksum.** One whose numbers have been altered, and are still valid, replays as another cup or counts with another score, with no warning.

## Its rules

A pour moves on in *ticks*, 60 to a second, and a milliliter is 150 specks. A *recording* is a pour's starting milk and what your hand did at each tick.

All of the proofs stop short of the browser. Reading the pointer, the keys and the Milk control, and putting figures, words and pictures on the page, are only tested. Nor do the proofs rule out a panic.

### No milk is made or lost

Proved:

- What's in the pitcher, below the surface, on top and spilled always totals what the pitcher started with, which is 60 to 180 ml in steps of 10. A speck in the air counts as the pitcher's until it lands. "On top" is exactly the number of specks on the surface, and "spilled" the number in the puddles.
- The cup never holds over 150 ml, and milk that has floated, dived or spilled stays so.
- Rounded for the page, the four figures still total that amount, none is off by as much as 0.3 ml, and none runs backward. A place that has no milk shows 0.0, and the pitcher shows 0.0 only when it's empty.
- Below, On top and Spilled are rounded down, and Pitcher takes what's left over. Once the pitcher is empty, Spilled takes it, or Below if nothing was spilled.
- Each cup starts with the amount that was last set, and setting another doesn't touch a cup that's being poured or has been served.

That the pitcher follows Milk before your first cup is only tested.

### Until it runs dry, any pitcher makes the same cup

It's proved that for any two amounts and any movements, every speck is in the same place in both cups, and the same milk is below, on top and spilled, for as long as both pitchers have some left to pour.

That 180 ml pours and scores as it did before there was a choice is only tested, by the lessons and five pours that were saved back then.

### Landing speed and the foam beneath decide whether a speck floats

Proved, of every tick of every cup:

- Each speck in the air lands within eight ticks, whatever the hand does next.
- In a cup that has room, it floats if it lands no faster than 620 mm/s, plus 100 for each layer of foam up to two, and otherwise it dives. If it misses the cup, or the cup is full, it spills. Landing slower or on thicker foam never sinks a speck that would have floated.
- Its speed is that of a free fall from the spout's height, having left at no more than 300 mm/s. From a millimeter higher, the same speck lands faster. From 15 mm or lower every speck is slow enough to float, and from 35 mm or higher none is. From 20 to 29 mm, it dives through bare crema and floats on two layers of foam.
- Pouring low brings the spout down to 8 mm, and otherwise it rises to 80. A tipped pitcher pours once it has caught up with your hand, for as long as it has milk. Holding Shift turns it upright, which stops the milk.

How the pitcher follows your hand, where a speck comes down, and measuring the foam there, are only tested.

### A replay gives the same cup

Proved:

- Every cup that's served has a recording. Played to its end, that leaves every speck just where it is in the cup on the counter, whatever is being poured beside it.
- A served cup's milk, foam and puddles stay exactly as they are until a pointer or Space next goes down, whatever you were holding as it was served.
- A cup is never served while you pour low, and picking a replay doesn't touch it. Once its figures show any milk, it's never swapped for another while you pause, and it can only end by being served. Until they do, it's never served, and if it ends, the counter has your last served cup again.
- The replay starts over when you start, and moves one tick for each of yours.
- Each served recording is given to the shelf, once and unchanged, and nothing else is. Any pour reads back unchanged from the text that it's saved as.

The proofs stop at the shelf, and compare pours within one version of the page. These are only tested:

- Space that's still down when you come back from another tab isn't taken for a new press.
- Picking a pour on the shelf plays that pour's recording.
- A cup is served about two seconds after the milk stops, or half a second after its tab is hidden. The browser asks before you leave one that isn't served. If you leave anyway, or the browser is killed, that cup is lost.
- The browser keeps a wiggle, a high stroke, a spill and an overflow through a reload, and keeps the pours of two tabs that serve at once. If it has no room, you're told, and can still replay the pour on that visit.
- A pour that can't be read isn't erased, and the shelf says how many there are. Damage that leaves a valid pour isn't noticed.
- Pours that are already saved replay as they did. A change to the physics would change them. site/src/old_pours.tests has five such pours, and fails if a speck of their foam ends up anywhere else.

### A card depends only on the two pours

Proved:

- A card is worked out from two recordings and the cups that they make, and from nothing else, so Slow and reloads have no say. It judges the very amounts of spill and foam that those cups have, and judging never changes a cup.
- Given what was measured, each check passes just when the table above says, even on its limit or when either pour lacks a stroke or foam. The score is the number that pass, and the check that's picked for the sentence is the first that fails.
- More milk is advised just when you started with under 150 ml, your pitcher ran dry, and the first failed check is too few Rounds with less foam than the model, too little Foam, or a Stroke that's missing or only too short. So it never is if you had milk left, or enough to fill the cup. A stroke is found too short just when it fails on its length alone.
- A slower stroke is advised just when Stroke is the first failed check, you have milk left, and the path that was measured would pass Stroke.
- Against itself, any pour passes every check but Spill, and passes that too if it spilled at most 0.5 ml.
- Beside a model that has foam and a stroke, a cup with no stroke scores at most 5, and one with no foam at most 4.

These are only tested: that what you do with an empty pitcher changes no check, which is tried with random movements after each lesson has run dry; finding the last milk, the low holds, the turns, the stroke, your raised hand's path, the middle of the foam and its split; the words and figures on the card; the marks on your cup; that the card uses the right two pours; that it covers and moves nothing, on six sizes of screen; and the layout, with your cup's size, in 140 windows from 320 by 163 to 1920 by 1400 and on a phone.

### Progress is what the pours on the shelf earn

No progress is saved. Each pour is saved with its lesson, its score, whether it was slow and when it was served, and the rest is worked out from the pours that the shelf has now. Proved, of any list of pours:

- Those that count for a lesson are exactly the ones that were graded for it, in the order of their times.
- The best is the highest of their scores, and there's none if there are no such pours. The last ten are the latest ten.
- It's Learned just when three in a row score 7, leaving out slow ones. So it never is without three 7s at full speed.

That the page stays on Heart while you get ready, so that your first cup counts for it, is only tested.

These are only tested: giving a pour its lesson, score, time and slow mark as it's served; getting the list from the shelf after a throw, an Undo, damage, a reload or another tab's pour; and showing the progress.

### The rest

It's also proved that a likeness is from 0 to 100%, and is 100% just when the two cups' small pictures are the same, and that the titles which are made for your pours all differ.

Of the controls, it's proved that no other pointer disturbs the one that's down, and that a key's repeats change nothing. Between cups, keys start over the cup unless a pointer has placed the pitcher. A key going down never picks it up afresh from under a pointer, or while you're holding it during a pour. How a held arrow then moves it is only tested, and it does jump inward if the mouse is over 52 mm to one side of the middle. Once you've put it down, an arrow or Space picks it up over the middle, and pours there if your cup hasn't been served yet.

These are only tested: that low milk bends earlier foam and high milk drags it, that wiggling makes leaves and the last stroke makes a heart, the shapes of the tulip and the swan, that foam stays inside the cup, the rest of the controls and the shelf, and the hints. So is all that's drawn. site/src/app.tests reads the page's text, and looks in its pictures for the foam, crema, crockery, pitcher, stream, sunken milk, puddles, guide ring and side views, and for the level in the jug. portrait.tests checks that the shelf's pictures are smooth. Those tests use a software GPU, and the page hasn't been tried on a real one. The shelf also says if the browser refuses to open your saved pours, which has only been tried by hand. If the browser can't start a worker, or a cup is served before its lesson has been measured in the background, the page measures the model itself, which no test makes it do.

## The code

It's all in site/src.

- pour/ has the rules and the physics, with no page in them. Start at cup.stet. They run on the CPU, since two GPUs needn't round alike and a replay has to be exact. The flow is tuned to look like milk, and isn't a model of a real fluid.
- draw/ has the shaders. Start at scene.stet.
- movements.stet and measures.stet measure a pour, card.stet judges it, remarks.stet puts that into words, and progress.stet has the rules of progress.
- practice.stet runs the two cups, studio.stet joins them to the browser, and app.stet and the files that end in _view are the markup.

The page uses Stet's look, icons, toasts and tooltips. It leaves widgets/range_slider, because that has two thumbs and Milk needs only the browser's one; widgets/shortcuts, because its keys are held and not pressed; widgets/tabs, because a cup on the shelf is a button that starts a replay, even if it's already chosen; extra/panes, because the two cups should stay the same size to be compared; and extra/data_table, because the four figures are a legend, and the seven checks are tiles in a space of fixed size, with nothing to sort, filter or page through.
