# Pour a Milk Heart

Practice latte art without wasting milk. The pitcher holds 27,000 specks of foam. Poured low, they float and push the earlier foam into curves. Poured high, they dive and drag the surface after them. Your cup stands beside a replay, and each is shown from above and cut in half from the side. It needs a browser that has WebGPU.

    stet run      # serves it at http://127.0.0.1:8080
    stet test     # runs the tests, some of them in Chromium
    stet prove    # proves the claims

## What you can do

| To | Mouse | Finger | Keys, on your cup |
|-|-|-|-|
| Move the pitcher | Point | Drag | Arrows |
| Start a cup, and pour low | Hold | Touch, and rest a moment | Hold Space |
| Pour high | Let go | Swipe as you touch | Let go |
| Stop the milk | Hold Shift, or let go and leave the cup | Lift | Hold Shift |

For a heart, hold still for a few seconds, let go, and stroke down through the foam and out of the cup. For leaves, wiggle as you back up the screen. A cup is served about two seconds after the milk stops.

The shelf has four lessons (a heart, a tulip, a rosetta and a swan) and every cup that you've poured, which your browser keeps. Pick any of them, and it replays in time with your next attempt. A ring on your cup marks where it's pouring, and afterward you're told how alike the two are. Slow halves the speed of both.

## Its rules

These are proved:

- **No milk is made or lost.** What's in the pitcher, below the surface, on top and spilled always totals 180 ml. A speck in the air counts as the pitcher's until it lands. "On top" is exactly the number of specks on the surface, and "spilled" the number in the puddles. The four amounts still total 180.0 once they're rounded for the page. The cup never holds over 150 ml, and no milk goes back to the pitcher.
- **Landing speed and the foam beneath decide whether a speck floats.** In a cup that has room, it floats if it lands no faster than 620 mm/s, plus 100 for each layer of foam up to two, and otherwise it dives. If it misses the cup, or the cup is full, it spills. Landing slower or on thicker foam never sinks a speck that would have floated. From the lowest spout every speck is slow enough to float, and from the highest none is. Measuring the foam under a speck is only tested.
- **A replay gives the same cup.** Played to its end, an attempt's recording leaves every speck just where the attempt did. Saving a recording and reading it back are only tested. A recording holds the hand's movements, so if the physics is changed, old pours will replay differently.

The proofs are about calls that return, and don't rule out a panic.

These are only tested: that low milk bends earlier foam and high milk drags it, that wiggling makes leaves and the last stroke makes a heart, that foam stays inside the cup, the controls, the shelf and the hints. So is all that's drawn. site/src/app.tests reads the page's text, and looks in its pictures for the foam, crema, crockery, pitcher, stream, sunken milk, puddles, guide ring and side views. Those tests use a software GPU, and the page hasn't been tried on a real one.

## The code

It's all in site/src.

- pour/ has the rules and the physics, with no page in them. Start at cup.stet. They run on the CPU, since two GPUs needn't round alike and a replay has to be exact. The flow is tuned to look like milk, and isn't a model of a real fluid.
- draw/ has the shaders. Start at scene.stet.
- practice.stet runs the two cups, studio.stet joins them to the browser, and app.stet is the markup.

The page uses Stet's look, icons, toasts and tooltips. It leaves widgets/shortcuts, because its keys are held and not pressed; widgets/tabs, because a cup on the shelf is a button that starts a replay, even if it's already chosen; extra/panes, because the two cups should stay the same size to be compared; and extra/data_table, because the four figures are a legend and not a table.
