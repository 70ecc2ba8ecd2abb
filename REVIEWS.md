# Reviews

## 2027-01-08, of cd8711b

Four bugs, of which only the first can cost her a score. None loses milk or a saved pour.

I tried the built page in Chromium with a software GPU, by mouse, finger and keys, on screens from 320x568 to 1280x720. Six random pours there, with 60 to 180 ml, totalled their milk in every frame, and replayed with the same figures and a likeness of 100%. I also tried a second finger, letting go outside the cup, throwing away six pours and undoing them all, a shelf of up to 2,000 pours, altered pours, full and refused storage, and a browser with no workers. Without the page, I judged the ticket's cases 2 to 7, which score as it says, and every lesson with 60 to 100 ml. No real phone or GPU was tried.

### Bugs, worst first

**1. Letting go of Shift wipes a served cup, and scores a pour that she never meant.**

- Input: beside Heart, hold the mouse button over the cup for 5 seconds. Keep it down, and stop the milk by holding Shift until the card appears, at 4 of 7. Let go of Shift, then of the button a twentieth of a second later, and leave the cup. Space in place of the button does the same.
- Right answer: her cup and its card stay, and the shelf has one pour. README.md says that a served cup stays as it is until the next press, and the page says "Press for a fresh cup." She hasn't pressed since it was served.
- What it did: a fresh cup replaced hers, and got 0.9 ml. That was saved as "Pour 2, Heart 2 of 7" and went into her last ten, where it would break a run of 7s. The first pour is still on the shelf.

**2. On a small phone held sideways, her newest scores are cut off.**

- Input: have ten pours for Heart, and pick Heart in a window of 640x360 or 667x375.
- Right answer: all ten scores show, as README.md says.
- What it did: "Last ten" runs off the right of the replay's panel, which doesn't scroll. Eight scores show whole at 640x360, or six if every other one is slow, and nine at 667x375. The missing ones are the latest. At 568x320 five show, and the On top and Spilled figures are cut off too. With no slow pours, all ten show at 740x360.

**3. A cup that's served while a long shelf is loading is numbered as her first.**

- Input: have 1,500 saved pours. Open the page, and after a second or two pour for 2 seconds and leave the cup.
- Right answer: it's Pour 1501, at the front of the shelf. README.md gives only two tabs or an Undo as ways to repeat a number.
- What it did: it became "Pour 1 (2)", at the far end of the shelf. With 500 pours the shelf loaded in time, though until then it showed no scores, and the words for an empty shelf.

**4. The drip at the rim is larger than README.md's limit.**

- Input: touch the middle for a second, lift for 0.8 seconds, and then touch and rest 2 mm inside the right rim.
- Right answer: at most six specks spill, and Spilled shows 0.0, as "Limits" says.
- What it did: Spilled showed 0.1 ml with milk still in the pitcher. Coming from rest to 4 mm inside the rim spills 8 specks, and to 2 mm inside spills 20. A pour that starts at those places spills none. That's still well within Spill's 0.5 ml.

### For the owner to decide

These follow the tickets or README.md, but could hurt a learner.

- **Should a press with an empty pitcher count?** Heart's movements with 80 ml score 7. If she presses again a second later, as she might to start her next cup, no milk falls, but it's a second round and cancels her stroke. She gets 4 of 7 and "Pour 1 round fewer". A press of a tenth of a second gets 5 of 7 and "You ran out of milk".
- **Should running dry be mentioned when it costs her a round?** She follows Tulip or Swan with 60 ml, and lets go when the page says "The pitcher is empty. Let go to serve." The card says "Pour 1 more round", and nothing about milk.
- **Should a full cup be told to start with more?** With 150 ml, half a second low and the rest poured high fills the cup, with 4.1 ml of foam. She's told to start with more, which would only run over.
- **Should a key pick up the pitcher while her cup waits to be served?** If she has moved the mouse away, one tap of an arrow in those two seconds starts a high pour in the middle, which goes on until she stops it. It cut a heart's stroke to 10 mm.
- **Should the two figures for a spill agree?** Once the pitcher is empty, Spilled can be 0.2 ml more than the card's Spill, as in 2.3 against 2.1. Smaller pitchers make that common.
- **Is a long shelf too slow to open?** On a four-core machine with no real GPU, it took about 4 seconds with 100 pours, 11 with 500 and 27 with 2,000. The page was frozen for 1, 3 and 11 of those.
