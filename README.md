# A Pinch of Fish Food

An aquarium in which every unit of nitrogen is a speck of light. It arrives gold, in a flake of food. It rots or passes through a fish, and turns red as ammonia. Bacteria make it violet nitrite and then blue nitrate, and a plant builds it into a green leaf.

    stet run     # serves it at http://127.0.0.1:8080, for a browser that has WebGPU
    stet prove   # proves the rules
    stet test    # runs the tests, some of which need Chromium; --scripts adds those in test/

## What you can do
- **Feed** the fish. One unit of your pinch gets a ring and a colored path, and its story is told beside the tank. **Follow** picks any other.
- **Add a fish**, or take one out with the **net**.
- Pour or dig **gravel**, **plant** and **prune** stems, drag the **filter** about, **stir** the water and **scrub** a surface. The keys 1 to 9 pick the tools, and 0 picks the net. Once the tank has the focus, the arrow keys move your hand, and Space taps, holds or drags.
- **Overfeed**, or **scrub everything**, and a red wave goes through the tank, followed by a violet one. The fish gasp, and die if that goes on for too long. A **water change** takes out the top third of the water.
- Swap the filter's sponge for a **new sponge**, and lose most of the tank's bacteria with the old one.
- Look through the lenses for **bacteria** and **oxygen**, stop the pump, or run the tank four times as fast. Anything that changes a paused tank starts it again. Ammonia eaters show as red and nitrite eaters as aqua, and the oxygen's scale marks the 20% below which both stop.
- Start with an **empty tank**, which has no fish, and has to grow its own bacteria. Until then, a **tank sitter** feeds, prunes, changes the water and nets dead fish, unless you switch that off.

## Holding a tool
A tool stops when the left button comes up, even if another is still down. If the page never hears that, it stops as soon as the mouse moves with the left button up, over the tank or off it. A drag may leave the tank and come back.

## Pausing
While Pause is on, nothing in the tank changes, and poured stones hang where they are. Pausing ends your hold on any tool, which does nothing until you press again, even if the tank runs meanwhile.

A chore, a switch, Add a fish or a press of a tool starts the tank again. Follow doesn't, and the Net does only if it catches a fish.

## The fish
The opening tank has six. A tank holds 18, living or dead, and then Add a fish is disabled. A press of the Net takes the nearest fish whose middle is within four cells, living or dead, and holding or dragging takes no more. A press that misses changes nothing, so a paused tank stays paused.

Health goes by the tank's own time. A fish arrives with 100, which is the most there is.

| A fish | When | Its health |
|-|-|-|
| Gasps | There's too much ammonia and nitrite near it. | Falls by 1 a second. |
| Is hungry | It's two minutes since it last swallowed food, or arrived. | Doesn't rise. Hunger never kills. |
| Is neither | | Rises by 1 every two seconds. |
| Is weak, and looks it | It's living, with under 50. | Goes by the rows above. |
| Is dead, and floats belly up until it's netted | It has reached 0. | Stays at 0. It never eats, gasps or hungers, and adds no nitrogen. |

Food inside a fish that dies or is netted stays where it was, and is a flake again. If the ring is on it, its story adds "Dropped by a fish".

The panel counts the living fish, those of them that are weak or hungry, and all that have died since the tank was started, netted or not. It also shows each kind of bacteria against the 5,000 that a tank needs.

## A new sponge
New sponge acts at once and asks nothing, wherever the filter is, with the pump on or off, and during a water change. The filter stays where it is, and the pump as you set it. The sitter never swaps the sponge.

The new sponge has no bacteria, and is settled just as a scrubbed one is. The colonies on the gravel, glass and plants are untouched, even those behind the filter.

Food that was stuck in the filter or on its lid is shaken out into the tank, on the spout's side. It doesn't leave with the old sponge. It's still counted, and like any other flake it sinks, rots, is eaten or drifts into the new one. Whatever is dissolved in the filter's water stays there.

## The ring
You've chosen a unit if you picked it with Follow, or if your own tap of Feed ringed it. Follow and your next pinch move the ring at once, and Empty tank clears it. Otherwise it moves only to one of the sitter's meals, which starts a new story.

Follow rings the unit that's drawn nearest to your tap, paused or running, if that's within four cells. It starts a new story even on the same unit, and clears the ring if it misses. A cutting's lowest leaves hold no nitrogen, so a tap on one rings the nearest unit in reach, whatever its form.

| The unit in the ring | The sitter's next meal takes the ring |
|-|-|
| One that you chose, while it's food, ammonia, nitrite or nitrate | Never. It may rest on one speck of nitrate for many minutes. |
| One that the sitter's meal ringed, in any of those forms | After two minutes with no news. |
| Any that's in a leaf or has left the tank | Once you've had 12 seconds to read that. |

## The sitter
Its meal is 7 flakes for every 3 living fish, rounded up, or 5 flakes for the bacteria if no fish is living. Your own pinch is always 14.

A meal is due every 16 seconds, counting from the last flake that you gave with Feed, tapped or held. Overfeed doesn't put it off. The sitter counts whole seconds, so its first meal after yours comes in the course of the 16th.

The sitter skips a meal if you're holding Feed, even over a full tank, if any fish is gasping, or if there are 2,850 units or more of ammonia and nitrite. A skipped meal isn't made up, and the next is due 16 seconds later. The sitter still prunes and changes the water while fish gasp, and your own Feed and Overfeed still work.

Once a second, it nets every fish that has been dead for ten seconds. It never nets a living fish, and never adds one.

## The advice
The line under the chart is the first of these that applies. "Fish are gasping." follows any of them while a fish gasps.

| It says | When |
|-|-|
| Changing the water… | Water is being drained or refilled. |
| The tank can't take any more food… | There's no room for another flake. |
| There's no nitrogen here yet… | Nothing has been fed. |
| The pump is off… | You've stopped the pump. |
| Nitrite is high… | There are over 950 units of nitrite, and more of it than of ammonia. |
| Ammonia is high… | There are over 950 units of ammonia. |
| Nitrate is building up… | There are over 2,200 units of nitrate. |
| There are too few bacteria… | Either kind numbers fewer than 5,000 in the whole tank, sponge included. Strays don't count. |
| Waste has gathered in one place… | A fish is gasping. |
| The tank is ready for fish… | No fish is living. |
| The fish are hungry… | Any fish is hungry. |
| The bacteria are keeping up. | Otherwise. |

The 5,000 is a rule of thumb. It doesn't depend on how much waste there is, and the bacteria behave the same on either side of it. The advice has other limits too:
- It goes by the table's limits, and not by whether waste is rising. So after just the sponge is scrubbed or swapped, it may reassure for a minute or more before the wave comes.
- It may say that the tank is ready for fish when dead ones fill it, and have to be netted first.
- It's of the same moment as the figures, so it may flicker near a limit.
- A tank that's no longer fed comes to have too few bacteria, and says so, even though its water is clean. That line comes before the one about hungry fish, whom the panel still counts.

## The layout
While the window keeps its size, no button or switch moves by itself. The advice always has room for its longest line. The story has room for at least seven lines, and a longer one scrolls in its own box. Your own choice of a tool or a lens can still shift things in a narrow window, where its hint or legend takes another line.

## The rules
The rules under the next five headings are proved, for everything that can be done to a tank. A step is a thirtieth of a second, and times are the tank's own, so they pass four times as quickly at Fast.

### Nitrogen
- **Every unit stays counted.** All that was ever fed equals what's in the tank, plus what was drained, plus what was pruned, and no unit is there twice. Every flake that there's room for is counted.
- **Units leave only by pruning or a water change.** Pruning takes nothing but leaves. A water change takes only what's dissolved above the falling surface, which drops a third of the way at most.
- **The forms follow in order.** A unit arrives as food, and can only move on to the next of ammonia, nitrite, nitrate and leaf, by one form at most in a step. Nothing that you or the sitter do changes a form.
- **A unit is counted in the cell where it is,** or in the nearest if it's outside the water.
- **Each plant is exactly as large as the units that it holds,** and every leaf unit has its own place in a plant. A cut takes the units above it, and nothing of another plant.
- **Each tool and button keeps to its job.** Only Feed and Overfeed add nitrogen, and they do whenever there's room. Only Prune takes leaves, and only Change water starts a water change. With the sitter off, no tool pressed and no water draining, no nitrogen comes or goes.
- **Until you reload the page, only Empty tank restarts the count,** and only after you've said yes.

### Bacteria
- **Bacteria multiply only where they have a surface, food and oxygen.** A colony grows only if the water that it touches holds a unit of its food, and at least 20% oxygen. It never outgrows its surface. Nothing that you do adds bacteria, and Scrub everything leaves none.
- **Their surfaces are up to date.** These are the gravel, the glass, the sponge, and the box that each plant would fill if it stood upright. Pruning or digging takes one away at once, and a plant's new growth counts within a second.
- **Just after a swap, the sponge has no bacteria, and every colony on the gravel, glass and plants is exactly as it was.** The flakes that are found in the filter or on its lid are moved out, and stay in the count as food. Nothing else in the tank changes. Finding those flakes is only tested.
- **Only your press of New sponge swaps the sponge.** The sitter leaves the sponge's bacteria exactly as they were.

### Fish
- **A fish loses health only while it gasps, dies only at 0, and never comes back to life.** It loses 1 a second while gasping, gains 1 every two seconds at most, and never has more than 100. No tool or button changes its health. The count of deaths goes up just when a fish dies.
- **Only you add a fish or take out a living one, and there are never more than 18.** Add a fish adds one whenever there's room, and a press of the Net takes one at most. No other tool or button but Empty tank touches a fish.
- **Adding, netting or losing a fish adds no nitrogen, removes none and changes no unit's form.** The meal inside a netted or dead fish becomes flakes in the same place, and no other unit is touched.
- **Swallowed food always belongs to the living fish that swallowed it.** Another fish can eat it only after it has been dropped.

### The sitter, the ring and the panel
- **The sitter never feeds while you hold Feed, or until its next meal is due after that.** Each flake that you give with Feed puts that meal off to 16 seconds ahead on the sitter's clock, and nothing brings it forward. No other order moves it, apart from Empty tank, which starts afresh.
- **The sitter never feeds while a fish gasps.** It gives a meal just when one is due, you aren't holding Feed, no fish gasps, its reading of ammonia and nitrite is under 2,850, and there's room. The meal is the size given above, as far as there's room. The next is due 16 seconds later, even if this one was skipped.
- **The sitter never pulls up a plant, and does nothing when switched off.** It nets just the fish that have been dead for ten seconds.
- **The sitter never takes the ring from a unit that you chose until that unit is in a leaf or has left the tank.** Until then its story keeps every line, unless you tap Follow, feed a pinch or empty the tank.
- **A story never has a unit leave the tank as food.**
- **The figures that are worked out for the panel are the tank's own,** for nitrogen, fish and bacteria, and those for nitrogen add up.
- **The advice never says that the bacteria are keeping up, or that the tank is ready for fish, while either kind numbers fewer than 5,000, or a fish is gasping.** Each line is chosen just when the table says, at the same moment as the panel's figures.

### A paused tank
- **Nothing changes in it, however long you wait.** That includes falling stones and a tool that's held.
- **Once your hold has ended, nothing that leaves it paused changes it.** You can move the hand, pick another tool, use Follow or miss with the Net, and only the ring may move.

### What's only tested
The proofs mostly say what can't happen, and they're about the simulation, not the page that shows it. These are only tested:
- **The cycle:** that it does run, that a flake rots wherever it lands, and the waves after overfeeding, scrubbing or a swap.
- **Time:** that the tank keeps pace with the clock, that Pause stops its time and ends your hold on a tool, and that a catch starts it again.
- **Movement:** how water, oxygen and units move, where a swap drops the filter's food, and that units, stems and leaves stay within the glass.
- **Bacteria:** that they die off without food, that they survive a move of the filter, and that a new sponge is settled as a scrubbed one is.
- **Plants:** which cells one covers, that its root follows the gravel, and which nitrate it takes up.
- **Tools:** where each acts, such as which joint a drag cuts, which fish the Net takes or which bacteria are scrubbed off. Also that each stops when it's let go.
- **Fish:** how they swim, eat and float, that a meal moves along with its fish, when they gasp, and that they heal and grow hungry on time.
- **The sitter:** that it comes once a second with a true reading of the water, and when it prunes or changes the water. Also that it keeps the tank healthy for five minutes and the fish well for ten, and gets an empty tank ready.
- **The ring:** which unit a tap rings, the 12 seconds and the two minutes after which the sitter's meal takes it, and the rest of the story.
- **The page:** that each button and key does what it says, the words that are shown, that it fits the window, and that no button moves by itself.
- **The picture:** what's drawn, including that a unit is drawn at its place, up to one step behind. These tests use a software GPU, so the frame rate on a real one hasn't been measured.

No rule rests on a check at run time. But it isn't proved that the page never panics: some indexes and counts are still checked as it runs.

## What's simplified
- Fish, bacteria and a cutting's first four joints hold none of the counted nitrogen, and leaves never rot.
- As a surface, a plant is an upright box of cells, however it sways, so its bacteria may eat a little way from its leaves. Scrub works both in the box and where the leaves are.
- Only ammonia and nitrite harm a fish. Low oxygen, nitrate and crowding don't, and a dead fish doesn't rot.
- In their lens, the two kinds of bacteria are drawn in separate clumps so that they can be told apart, though they share every surface.
- A stem that's cut keeps those first four joints, unless it's pulled up by the root.
- A bare surface is colonized by strays, which aren't counted as bacteria until they've had a meal.
- A tank holds at most 14,000 units, and takes no more food when it's full.
- The first tank comes with bacteria, grown plants, some nitrate, and six fish that have just been fed. That nitrogen was hurried through its forms in order, and is counted as fed. An empty tank starts a new count.
- Nothing is saved, so a reload starts again from the opening tank, and asks nothing.

## The code
It's all in site/src. The simulation runs on the CPU, and the GPU draws it.

| | |
|-|-|
| rules/ | The ledger of units and the bacteria, with most of the claims. Start with ledger.stet and biofilm.stet. |
| tank/ | The current, gravel, filter, plants and fish. tank.stet steps them, and has the claims about the whole tank. |
| keeper/ | The tools, the sitter, the test kit and the followed unit. world.stet joins them to the tank, and claims that the count goes on. |
| draw/ | The shaders. scene.stet has the order in which they're drawn. |
| page/ | The page's state and controls, which app.stet lays out. |

The scripts in test/ drive the built site in Chromium, for what a page test can't do: write every line of advice into the panel, hold two mouse buttons, or lose a release.

The page uses Stet's look, icons, dialog, tooltips and shortcuts. It doesn't use extra/data_table for the count, which is a legend whose order is that of the forms and so mustn't be sorted or filtered, or for the few figures of fish and bacteria. Nor does it use tabs for the lenses, which change how one canvas is drawn and have no panels.
