# A Pinch of Fish Food

This is a simulated aquarium that shows a new fish keeper where fish food goes. Every unit of nitrogen is a speck of light. It arrives gold, in a flake of food. It rots or passes through a fish, and turns red as ammonia. Bacteria make it violet nitrite and then blue nitrate, and a plant builds it into a green leaf.

## Running it

    stet run     # serves it at http://127.0.0.1:8080, for a browser that has WebGPU
    stet prove   # proves the rules
    stet test    # runs the tests, some of which need Chromium; --scripts adds those in test/

For a first visit, follow one pinch and then overfeed.

1. Open the page. The tank has six fish, and a tank sitter is looking after them.
2. Tap the middle of the tank. Gold flakes fall in, and one unit gets a ring and a colored path. Its story, beside the tank, begins "In a flake of food".
3. Press Fast, the double arrow above the tank. The story gains a line as the unit becomes ammonia, then nitrite and then nitrate, which usually takes under a minute. If a water change takes it first, tap again.
4. Press Overfeed. The water turns red, the fish gasp, and the advice under the chart says "Ammonia is high."
5. Keep watching. The red gives way to violet, and the advice says "Nitrite is high." Within a minute or so the bacteria have caught up, and all six fish have lived.

## What's proved, and what's only tested

Each rule below that has a **name in bold** is proved, for everything that can be done to a tank. Above all, no nitrogen is ever lost, its forms come in order, and bacteria multiply only where they can live. To find a rule's claims, search site/src for `Rule:` followed by its name.

Everything else is only tested. The proofs mostly say what can't happen, and they're about the simulation, not the page that shows it. So it's the tests that show:
- that the cycle does run, with its waves, and that the tank keeps pace with the clock;
- how water, oxygen, units and fish move, and which cells a plant covers and feeds from;
- where each tool acts, such as which joint a drag cuts or which bacteria are scrubbed off;
- that the sitter keeps the tank healthy for five minutes and the fish well for ten, and gets an empty tank ready;
- that each button and key does what it says, and that the words and the picture are right. These tests use a software GPU, so the frame rate on a real one hasn't been measured.

No rule rests on a check at run time. But it isn't proved that the page never panics, since some indexes and counts are still checked as it runs.

## The rules

A step is a thirtieth of a second. Times are the tank's own, so they pass four times as quickly at Fast.

### Nitrogen
- **Every unit stays counted.** All that was ever fed equals what's in the tank, plus what was drained, plus what was pruned, and no unit is there twice. Every flake that there's room for is counted.
- **Units leave only by pruning or a water change.** Pruning takes nothing but leaves. A water change takes only what's dissolved above the falling surface, which drops a third of the way at most. With the sitter off, no tool pressed and no water draining, no nitrogen comes or goes.
- **The forms follow in order.** A unit arrives as food, and can only move on to the next of ammonia, nitrite, nitrate and leaf, by one form at most in a step. Nothing that you or the sitter do changes a form.
- **A unit is counted where it is.** That's in its own cell, or in the nearest if it's outside the water.
- **A plant is as large as its units.** Every leaf unit has its own place in a plant. A cut takes the units above it, and nothing of another plant.

A tank holds at most 14,000 units, and takes no more food when it's full. A flake rots wherever it lands. Units, stems and leaves stay within the glass, and a plant's root follows the gravel. A stem that's cut keeps its first four joints, unless it's pulled up by the root.

### The opening tank and Empty tank
- **The count goes on.** Until you reload the page, only Empty tank restarts it, and only after you've said yes.
- **Empty tank starts afresh.** It leaves no nitrogen, bacteria, fish or deaths, clears the ring, and switches the sitter off.

An empty tank has no gravel or plants, and has to grow its own bacteria. Its pump is on, and you keep your tool, your lens, and Fast if you chose it.

The opening tank comes with bacteria, grown plants, some nitrate, and six fish that have just been fed. That nitrogen was hurried through its forms in order, and is counted as fed. Nothing is saved, so a reload starts again from there, and asks nothing.

### The tools
- **Each tool keeps to its job.** Of your tools and buttons, only Feed and Overfeed add nitrogen, and they do whenever there's room, even while fish gasp. Only Prune takes leaves, and only Change water starts a water change. Scrub everything leaves no bacteria.

A tap of Feed is a pinch of 14 flakes. You can also pour or dig gravel, plant and prune stems, drag the filter about, stir the water, scrub a surface and stop the pump. The keys 1 to 9 pick the tools, and 0 picks the Net. Once the tank has the focus, the arrow keys move your hand, and Space taps, holds or drags.

A tool stops when the left button comes up, even if another is still down. If the page never hears that, it stops as soon as the mouse moves with the left button up, over the tank or off it. It also stops if you pick another tool, or if the browser cancels a touch. A drag may leave the tank and come back. A second finger, or the right button alone, does nothing.

### Pausing
- **A paused tank stands still.** Nothing changes however long you wait, even if stones are falling or a tool is held.
- **What leaves it paused leaves it alone.** Once your hold has ended, you can move the hand, pick another tool, use Follow or miss with the Net, and only the ring may move.

Those two are about a tank whose time has stopped. That the Pause button stops it is only tested. Pause also ends your hold on any tool, which does nothing until you press again, even if the tank runs meanwhile.

A chore, a switch, Add a fish, a catch, or a press of any tool but Follow and the Net starts the tank again, at Play.

### Bacteria
- **Bacteria need a surface, food and oxygen.** A colony grows only if the water that it touches holds a unit of its food, and at least 20% oxygen. It never outgrows its surface, and nothing that you do adds bacteria.
- **Surfaces are up to date.** They are the gravel, the glass, the sponge, and the box that each plant would fill if it stood upright. Pruning or digging takes one away at once, and a plant's new growth counts within a second.

Bacteria die off without food, and survive a move of the filter. A bare surface is colonized by strays, which aren't counted as bacteria until they've had a meal. Overfeed or Scrub everything sends a red wave through the tank, followed by a violet one.

### A new sponge
- **Only you swap the sponge.** The sitter leaves the sponge's bacteria exactly as they were.
- **A swap bares only the sponge.** Just after it, the sponge has no bacteria, and every colony on the gravel, glass and plants is as it was, even behind the filter. The flakes that are found in the filter or on its lid are moved out, and stay in the count as food. Nothing else changes, including the filter's place, the pump and whatever is dissolved in the filter's water.

New sponge acts at once and asks nothing, wherever the filter is, with the pump on or off, and during a water change. Most of the tank's bacteria go with the old sponge, so a wave follows, and the new one is settled just as a scrubbed one is.

Finding the filter's flakes is only tested. They're shaken out on the spout's side, and like any others they then sink, rot, are eaten or drift into the new sponge.

### The fish
- **Only you stock the tank.** Nobody else adds a fish or takes out a living one, and there are never more than 18, living or dead. Add a fish adds one whenever there's room, and a press of the Net takes one at most. No other tool or button but Empty tank touches a fish.
- **Only gasping costs health.** A fish arrives with 100, which is the most there is, and loses 1 a second while it gasps. It gains 1 every two seconds at most, and no tool or button changes its health. It dies only at 0, and never comes back to life. The count of deaths goes up just when one dies.
- **Fish come and go without nitrogen.** Adding, netting or losing a fish adds no unit, removes none and changes no unit's form. The meal inside a netted or dead fish becomes flakes in the same place, and no other unit is touched.
- **A meal belongs to its fish.** Swallowed food is always in the living fish that swallowed it. Another can eat it only after it has been dropped.

A fish gasps when there's too much ammonia and nitrite near it. It's hungry two minutes after it last swallowed food or arrived, and then it doesn't heal, though hunger never kills. One that neither gasps nor hungers heals at the full rate. A living fish with under 50 is weak, and looks it. A dead one floats belly up until it's netted, and never eats, gasps or hungers.

Add a fish is disabled while there's no room. A press of the Net takes the nearest fish whose middle is within four cells, living or dead, and holding or dragging takes no more. A press that misses changes nothing.

### The sitter
- **The sitter feeds just when it's due and safe.** A meal is due every 16 seconds. It's skipped if you're holding Feed, even over a full tank, if any fish is gasping, or if the sitter reads 2,850 units or more of ammonia and nitrite. A skipped meal isn't made up.
- **A meal fits the fish.** It's 7 flakes for every 3 living fish, rounded up, or 5 flakes for the bacteria if no fish is living, as far as there's room.
- **Your feeding puts off the sitter.** Each flake that you give with Feed, tapped or held, puts the next meal 16 seconds ahead on the sitter's clock. Nothing brings it forward, and nothing else that you do to this tank moves it, not even Overfeed.
- **The sitter nets only the dead.** It takes just the fish that have been dead for ten seconds.
- **The sitter never pulls up a plant.**
- **A sitter that's off does nothing.**

The sitter comes once a second, with a true reading of the water. It counts whole seconds, so its first meal after yours comes in the course of the 16th. It also prunes and changes the water, even while fish gasp.

### The ring
- **What you ring is chosen.** You've chosen a unit if you picked it with Follow, or if your own tap of Feed ringed it.
- **Your choice keeps the ring.** The sitter never takes it from a unit that you chose until that unit is in a leaf or has left the tank, so it may rest on one speck of nitrate for many minutes. Until then its story keeps every line, unless you tap Follow, feed a pinch or empty the tank.
- **No story ends as food.** A story never has a unit leave the tank in that form.

Follow and your next pinch move the ring at once. Otherwise it moves only to one of the sitter's meals, which starts a new story. A meal takes it from any unit that's in a leaf or has left the tank, once you've had 12 seconds to read that. It also takes it from a unit that the sitter ringed, after two minutes with no news.

Follow rings the unit that's drawn nearest to your tap, paused or running, if that's within four cells. It starts a new story even on the same unit, and clears the ring if it misses. A cutting's lowest leaves hold no nitrogen, so a tap on one rings the nearest unit in reach, whatever its form. If the ringed unit's fish dies or is netted, its story adds "Dropped by a fish".

### The panel and its advice
- **The figures are the tank's own.** That goes for those that are worked out for nitrogen, fish and bacteria, and those for nitrogen add up.
- **The advice follows its table.** It's the first line below that applies, at the same moment as the figures.
- **Reassurance has to be earned.** The advice never says that the bacteria are keeping up, or that the tank is ready for fish, while there are too few of either kind or a fish is gasping.

| It says | When |
|-|-|
| Changing the water… | Water is being drained or refilled. |
| The tank can't take any more food… | There's no room for another flake. |
| There's no nitrogen here yet… | Nothing has been fed. |
| The pump is off… | You've stopped the pump. |
| Nitrite is high… | There are over 950 units of nitrite, and more of it than of ammonia. |
| Ammonia is high… | There are over 950 units of ammonia. |
| Nitrate is building up… | There are over 2,200 units of nitrate. |
| There are too few bacteria… | Either kind numbers fewer than 5,000 in the whole tank, sponge included. |
| Waste has gathered in one place… | A fish is gasping. |
| The tank is ready for fish… | No fish is living. |
| The fish are hungry… | Any fish is hungry. |
| The bacteria are keeping up. | Otherwise. |

"Fish are gasping." follows any line while a fish gasps. The panel counts the living fish, those of them that are weak or hungry, and all that have died since the tank was started, netted or not. It shows each kind of bacteria against the 5,000.

The advice has these limits:
- The 5,000 is a rule of thumb. It doesn't depend on how much waste there is, and the bacteria behave the same on either side of it.
- The advice doesn't go by whether waste is rising. So after just the sponge is scrubbed or swapped, it may reassure for a minute or more before the wave comes.
- It may say that the tank is ready for fish when dead ones fill it, and have to be netted first.
- It may flicker when a figure is near a limit.
- A tank that's no longer fed comes to have too few bacteria, and says so, even though its water is clean. That hides the line about hungry fish, whom the panel still counts.

### The picture and the layout
A unit is drawn at its place, up to one step behind. In the Bacteria lens, ammonia eaters show as red and nitrite eaters as aqua. The Oxygen lens has a scale that marks where both stop.

The page fits the window, and while that keeps its size, no button or switch moves by itself. The advice always has room for its longest line. The story has room for at least seven lines, and a longer one scrolls in its own box. Your own choice of a tool or a lens can still shift things in a narrow window, where its hint or legend takes another line.

### What's simplified
- Fish, bacteria and a cutting's first four joints hold none of the counted nitrogen. Leaves and dead fish never rot.
- A plant's surface stays upright however it sways, so its bacteria may eat a little way from its leaves. Scrub works both in that box and where the leaves are.
- Low oxygen, nitrate and crowding don't harm a fish.
- In their lens, the two kinds of bacteria are drawn in separate clumps so that they can be told apart, though they share every surface.

## The code
It's all in site/src. The simulation runs on the CPU, and the GPU draws it.

| Where | What's there |
|-|-|
| rules/ | The ledger of units and the bacteria. Start with ledger.stet and biofilm.stet. stated.stet restates numbers from this page for claims to use, apart from the code's own constants. |
| tank/ | The clock, current, gravel, filter, plants and fish. tank.stet steps them, and has the claims about the whole tank. |
| keeper/ | The orders, the tools, the switches, pausing, the sitter, the test kit and the followed unit. |
| world.stet | The keeper and the tank together. Its part order_rules.stet has the rules that every order keeps. |
| draw/ | The shaders. scene.stet has the order in which they're drawn. |
| page/ | The page's state and controls, which app.stet lays out. hold.stet says when a hold on a tool begins and ends. |

Each subject's tests lie beside its code. keeper/ has those of the sitter, the ring (follower.tests), the advice (reading.tests), keeping fish (stock.tests), a new sponge and pausing, and they share the helpers in world.tests. The page's tests are in app.tests, and their helpers are in visitor.tests. The scripts in test/ drive the built site in Chromium, for what a page test can't do: write every line of advice into the panel, hold two mouse buttons, or lose a release.

The page uses Stet's look, icons, dialog, tooltips and shortcuts. It doesn't use extra/data_table for the count, which is a legend whose order is that of the forms and so mustn't be sorted or filtered, or for the few figures of fish and bacteria. Nor does it use tabs for the lenses, which change how one canvas is drawn and have no panels.
