# Reviews

## 2027-01-08, of cd8711b

Four bugs, of which only the first can cost her a score. None loses milk or a saved pour.

I tried the built page in Chromium with a software GPU, by mouse, finger and keys, on screens from 320x568 to 1280x720. Six random pours there, with 60 to 180 ml, totalled their milk in every frame, and replayed with the same figures and a likeness of 100%. I also tried a second finger, letting go outside the cup, throwing away six pours and undoing them all, a shelf of up to 2,000 pours, altered pours, full and refused storage, and a browser with no workers. Without the page, I judged the ticket's cases 2 to 7, which score as it says, and every lesson with 60 to 100 ml. No real phone or GPU was tried.

### Bugs, worst first

**1. Letting go of Shift wipes a served cup, and scores a pour that she never meant.**

- Input: beside Heart, hold the mouse button over the cup for 5 seconds. Keep it down, and stop the milk by holding Shift until the card appears, at 4 of 7. Let go of Shift, then of the button a twentieth of a second later, and leave the cup. Space in place of the button does the same.
- Right answer: her cup and its card stay, and the shelf has one pour. README.md says that a served cup stays as it is until the next press, and the page says "Press for a fresh cup." She hasn't pressed since it was served.
- What it did: a fresh cup replaced hers, and got 0.9 ml. That was saved as "Pour 2, Heart 2 of 7" and went into her last ten, where it would break a run of 7s. The first pour is still on the shelf.

**2. On a small phone held sideways, her newest scores are cut off.**

- Input: have ten pours for Heart, and pick Heart in a window of 640x360 or 667x375.
- Right answer: all ten scores show, as README.md says.
- What it did: "Last ten" runs off the right of the replay's panel, which doesn't scroll. Eight scores show whole at 640x360, or six if every other one is slow, and nine at 667x375. The missing ones are the latest. At 568x320 five show, and the On top and Spilled figures are cut off too. With no slow pours, all ten show at 740x360.

**3. A cup that's served while a long shelf is loading is numbered as her first.**

- Input: have 1,500 saved pours. Open the page, and after a second or two pour for 2 seconds and leave the cup.
- Right answer: it's Pour 1501, at the front of the shelf. README.md gives only two tabs or an Undo as ways to repeat a number.
- What it did: it became "Pour 1 (2)", at the far end of the shelf. With 500 pours the shelf loaded in time, though until then it showed no scores, and the words for an empty shelf.

**4. The drip at the rim is larger than README.md's limit.**

- Input: touch the middle for a second, lift for 0.8 seconds, and then touch and rest 2 mm inside the right rim.
- Right answer: at most six specks spill, and Spilled shows 0.0, as "Limits" says.
- What it did: Spilled showed 0.1 ml with milk still in the pitcher. Coming from rest to 4 mm inside the rim spills 8 specks, and to 2 mm inside spills 20. A pour that starts at those places spills none. That's still well within Spill's 0.5 ml.

### For the owner to decide

These follow the tickets or README.md, but could hurt a learner.

- **Should a press with an empty pitcher count?** Heart's movements with 80 ml score 7. If she presses again a second later, as she might to start her next cup, no milk falls, but it's a second round and cancels her stroke. She gets 4 of 7 and "Pour 1 round fewer". A press of a tenth of a second gets 5 of 7 and "You ran out of milk".
- **Should running dry be mentioned when it costs her a round?** She follows Tulip or Swan with 60 ml, and lets go when the page says "The pitcher is empty. Let go to serve." The card says "Pour 1 more round", and nothing about milk.
- **Should a full cup be told to start with more?** With 150 ml, half a second low and the rest poured high fills the cup, with 4.1 ml of foam. She's told to start with more, which would only run over.
- **Should a key pick up the pitcher while her cup waits to be served?** If she has moved the mouse away, one tap of an arrow in those two seconds starts a high pour in the middle, which goes on until she stops it. It cut a heart's stroke to 10 mm.
- **Should the two figures for a spill agree?** Once the pitcher is empty, Spilled can be 0.2 ml more than the card's Spill, as in 2.3 against 2.1. Smaller pitchers make that common.
- **Is a long shelf too slow to open?** On a four-core machine with no real GPU, it took about 4 seconds with 100 pours, 11 with 500 and 27 with 2,000. The page was frozen for 1, 3 and 11 of those.

## 2027-01-08, a second review, of e9257ec

Four more bugs. None loses milk or a saved pour, or gives a wrong score. The code hasn't changed since the review above, so its findings still stand.

I tried the built page in Chromium with a software GPU, mostly handing it one frame at a time, and looked where that review didn't. These gave no trouble: a pen, a key that's let go after clicking elsewhere, mouse strokes as quick as a twentieth of a second, going Back to the page after another tab has changed the shelf, making room after storage was full, a hold of ten minutes, memory over 13 minutes of lessons playing by themselves, and the layout on tablets and on screens up to 3840x2160. A cup that's half poured outlasts a crash of the GPU. No real phone, real GPU or other browser was tried.

### Bugs, worst first

**5. When the browser's GPU restarts, every picture on the shelf loses its foam.**

- Input: pour a heart, and restart the browser's GPU process, as a driver's reset can. I sent DevTools' `Browser.crashGpuProcess` to a Chromium that was started with `--ignore-gpu-blocklist`, so that it draws the shelf on the GPU too.
- Right answer: the shelf's pictures come back, as the two big cups do. They're how she tells her pours apart.
- What it did: all four lessons and her saved pour became plain cups of coffee, with no message, so her work looked wiped. They stayed so after she poured again or picked one, and only new pours had a picture. A reload brought them back.

**6. In a small window, or zoomed in, the card squeezes out the cups.**

- Input: a window of 500x500 or 600x560. Or 427x217 or 320x163, which is what a laptop's 1280x650 becomes at 300% or 400% zoom.
- Right answer: a cup that she can pour in, and all four figures, even if the page has to scroll. At 700x600 her cup is 138 px across and nothing is cut off.
- What it did: her cup was 43 px across at 500x500 and 63 at 600x560, while the card took about half of the window. At 500x500 her On top and Spilled figures and the hint were cut off, with no way to scroll to them, and at 600x560 Spilled was. At the two zooms her cup was 25 px and 3 px across. Bug 2 saw the start of this at 568x320.

**7. Balance and Stroke can fail while their figures pass.**

- Input: beside Heart, pour Heart's round, stop the milk, and stroke straight down and out of the cup, from 5.5 mm right of the middle and 14 mm above it. Or pour the round, let go, stroke 29.5 mm straight down and stop the milk.
- Right answer: the figures agree with the verdict, since "a figure just on its limit passes". Spill, Place and Stroke's angle get a ">" for this.
- What it did: Balance failed with "You 60% left, Model 50% left", where the limit is 10 points. A stroke at 5.2 mm passed with the very same figures. Stroke failed as "too short" with "You 30 mm, Model 39 mm", though 30 is over three quarters of 39.

**8. An arrow makes the pitcher jump from under the mouse.**

- Input: in a window of 1920x700, press over the cup, drag to about 90 mm left of its middle, and tap the up arrow with the button still down.
- Right answer: the pitcher moves up a little. README.md calls it proved that "no key makes it jump from under a pointer".
- What it did: it jumped about 36 mm to the right, and made a second puddle there. This only happens well outside the cup, so it does little harm. I left README.md's sentence for whoever fixes it.

### For the owner to decide

These follow the tickets, README.md or a test, but could hurt a learner.

- **Should a quick swipe pour?** On a phone of 390 by 800, she pours Heart's round, lifts for half a second, and swipes from there to past the rim, which is 51 mm. In 0.3 seconds that scores 7. In 0.25 it's 6, and she's told to carry it further down, though she has already left the cup. In 0.15 no milk falls, it's 4, and she's told to "Lift the spout and stroke down". Nothing tells her to slow down. With a mouse, a stroke of 0.05 seconds scores 7.
- **Should the lessons move on by themselves while she gets ready?** About eight seconds after the page opens, Tulip replaces Heart, even if she has just set Milk. Her first heart then counts for Tulip, at 5 of 7, and she's told to "Pour 3 more rounds". README.md doesn't say that the lessons move on.
- **Should reaching for a control cost her a finished cup?** She finishes a heart that's worth 7, and doesn't wait the two seconds. Moving the mouse up to Milk crosses the cup and pours on it, for 4 of 7 and "Turn your stroke". Clicking Tulip, for her next cup, makes the heart count as "Tulip 6 of 7".
- **Should a finger that slips as it lands start a cup?** If it slides 8 px and then rests for five seconds, nothing pours, and the page goes on saying "Press for a fresh cup."
