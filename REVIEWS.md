# Reviews

## 2027-01-09, at 50a410e
One small bug was found. Nothing that was tried broke the count, the order of the forms or the page.

### What was tried
- **In the world:** 30,000 random orders, with the count, the forms, the plants and the surfaces checked after each. An hour under the sitter in each of five tanks: the opening one with 6 and with 18 fish, an empty one with none and with one, and one with the deepest gravel and 24 plants. Hard stirring of an overfed tank. Swaps of a dirty sponge with the filter in nine places. Adding 3, 6 and 18 fish as soon as the tank is said to be ready.
- **On the page:** random clicks and keys, with the panel's figures added up as they went. A full tank with 18 fish at four times the speed. Two fingers, a canceled touch, a release off the tank, double clicks on Empty tank and its dialog, the number keys from a switch and from the dialog, and a reload. Pictures of each lens, a swap, a water change and a phone's screen.
- **Not tried:** a real GPU, or any browser but Chromium.

### Bug: a tool that's held down changes a paused tank, which stays paused
It takes the mouse and the keyboard together, and the count still adds up.
- **Input:** open the page at 1280 by 800, and switch the sitter off. Hold the mouse's button down on the tank with Feed. Still holding it, press Shift+Tab three times to reach Pause, and press Space. Keep holding for five seconds.
- **Right answer:** either nothing is fed, or the tank runs again. README.md says "Anything that changes a paused tank starts it again."
- **What it did:** Pause stayed on, and "All that was fed" went from 3,192 to 5,256, while nothing rotted or was eaten.
- **With Prune:** press in the middle of the tank, pause in the same way, and drag to the right. Leaves went from 1,270 to 548 and Pruned from 0 to 722, and Pause stayed on.

### For the owner to decide
None of these breaks a written rule.
1. **Should a tap of Follow be able to wipe a story?** Feed a pinch, wait 30 seconds, and tap Follow where there's no speck: the ring and its four lines are gone for good. Tapping the ringed unit itself replaces its five lines with "Drifting as nitrate". A miss with the Net, by contrast, changes nothing.
2. **Should the old sponge's food be able to get into the new one?** Switch the sitter off, drag the filter to the bottom left, feed three pinches above it, wait nine seconds, and swap. All 500 units are shaken out, but 11 seconds later 171 of them are stuck in the filter again. Some came back in 6 of the 18 arrangements that were tried. This bears on the open question in README.md.
3. **Should the advice ask for fish that can't be added?** Empty the tank, add 18 fish, stop the pump, and overfeed three times. Once they're dead, start the pump, and change the water whenever nitrate passes 2,000. It comes to say "The tank is ready for fish. Add a few at a time.", with 18 bodies afloat and Add a fish disabled. Nothing says to net them.
4. **Should the advice reassure after a swap?** README.md names this gap. In the opening tank it says "The bacteria are keeping up." for 80 seconds after New sponge, while ammonia goes from 442 to 856 and nitrite from 32 to 963. No fish died, but a beginner could conclude that the swap did no harm.
5. **Should a reload warn first?** README.md names this one too. A reload loses the arrangement, the fish and the count, though Empty tank asks before it does the same.

## 2027-01-09, a second look, at 3961377
Three bugs were found, all on the page. The first can cost a tank all of its bacteria. Nothing that was tried broke the count or the order of the forms.

### What was tried
- **In the world:** rows of cuttings planted as close as they go. Fifteen minutes under the sitter with the filter in each of eight places, and 20 minutes with 18 fish and the filter in a bottom corner. Recovery from 12 minutes unfed, and from ten with no pump. Water changes with the filter in six places, and 30 in a row while overfeeding. A spill buried under gravel, pruning along the gravel at five heights, and Follow on every speck and leaf.
- **On the page:** the built site in real time, with two mouse buttons at once. Each line of advice and each lens at 11 window sizes, five of them with touch. Windows as small as one pixel, printing, a tab hidden for ten minutes, losing the GPU while paused, and Enter held on a button.
- **Not tried:** a real GPU, a browser with a window and its context menu, or any browser but Chromium.

### Bug 1: when the advice says to change the water, Scrub everything slides under the pointer
- **Input:** open the page at 1280 by 800, switch the sitter off, and press Overfeed. Rest the pointer on the upper left of Change water, at (1095, 554). After 76 seconds of the tank's time, the advice becomes "Nitrate is building up. Change the water, or prune so the plants can grow. Fish are gasping." Click without moving.
- **Right answer:** the water is changed. A button shouldn't move by itself and leave in its place one that can't be undone and asks nothing.
- **What it did:** the advice took a third line, and the buttons dropped 18 pixels. The click pressed Scrub everything, and the ammonia eaters went from 53,210 to 0 while fish gasped. No water was changed. At (1140, 554) it pressed New sponge, and they fell to 17,557.
- **How often:** it depends on the font and the window. On a touch screen of 1180 by 820, seven of the 12 lines move the buttons when a fish gasps. After one Overfeed there, they moved five times in 45 seconds, four of them by 17 pixels or more.

### Bug 2: in a paused tank, Follow can ring a different speck from the one that's tapped
- **Input:** open the page at 1280 by 800, switch the sitter off, wait 20 seconds and pause. With Follow, tap the very middle of each violet speck in the stream from the spout.
- **Right answer:** "Drifting as nitrite" each time. The hint says "Tap any speck, flake or leaf to follow one unit of its nitrogen", and nothing is moving.
- **What it did:** the violet specks at (290, 188) and (349, 187) both gave "Drifting as nitrate", though the nearest blue ones were 7 and 9 pixels away. Which specks go wrong depends on the instant of the pause.
- **How often:** in the world, each of 1,562 specks was tapped just where it's drawn, with the pause at three points within one step. Another unit was ringed for 248, 74 and 1 of them, and it had another form for 121, 34 and 1.

### Bug 3: gravel goes on falling in a paused tank
This breaks the same rule as the first review's bug, but takes only the mouse, and no tool is held.
- **Input:** hold Gravel for a second just under the surface, let go, and press Pause at once.
- **Right answer:** the stones hang where they are, as flakes do, or the tank runs again. README.md says "Anything that changes a paused tank starts it again."
- **What it did:** the stones fell and made a heap, and Pause stayed on.

### For the owner to decide
6. **Should Follow on a plant's lowest leaves ring something else?** README.md names the gap: a cutting's first four joints hold no nitrogen. But the hint says "any" leaf. In the opening tank, a tap in the middle of 79 of those 96 leaves ringed a unit that wasn't in a leaf, which also replaces the story.
7. **Should a tool stop as soon as the left button is up?** Hold Feed, press the right button too, and let go of the left. It fed 792 more units in two seconds, and stopped only when the right was let go. When the release was withheld, as a context menu might do, it went on feeding with no button down, even with the pointer over the panel. A real menu wasn't tried.
