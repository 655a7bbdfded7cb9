# Reviews

## 2027-01-09, at 50a410e
One small bug was found. Nothing that was tried broke the count, the order of the forms or the page.

### What was tried
- **In the world:** 30,000 random orders, with the count, the forms, the plants and the surfaces checked after each. An hour under the sitter in each of five tanks: the opening one with 6 and with 18 fish, an empty one with none and with one, and one with the deepest gravel and 24 plants. Hard stirring of an overfed tank. Swaps of a dirty sponge with the filter in nine places. Adding 3, 6 and 18 fish as soon as the tank is said to be ready.
- **On the page:** random clicks and keys, with the panel's figures added up as they went. A full tank with 18 fish at four times the speed. Two fingers, a canceled touch, a release off the tank, double clicks on Empty tank and its dialog, the number keys from a switch and from the dialog, and a reload. Pictures of each lens, a swap, a water change and a phone's screen.
- **Not tried:** a real GPU, or any browser but Chromium.

### Bug: a tool that's held down changes a paused tank, which stays paused
It takes the mouse and the keyboard together, and the count still adds up.
- **Input:** open the page at 1280 by 800, and switch the sitter off. Hold the mouse's button down on the tank with Feed. Still holding it, press Shift+Tab three times to reach Pause, and press Space. Keep holding for five seconds.
- **Right answer:** either nothing is fed, or the tank runs again. README.md says "Anything that changes a paused tank starts it again."
- **What it did:** Pause stayed on, and "All that was fed" went from 3,192 to 5,256, while nothing rotted or was eaten.
- **With Prune:** press in the middle of the tank, pause in the same way, and drag to the right. Leaves went from 1,270 to 548 and Pruned from 0 to 722, and Pause stayed on.

### For the owner to decide
None of these breaks a written rule.
1. **Should a tap of Follow be able to wipe a story?** Feed a pinch, wait 30 seconds, and tap Follow where there's no speck: the ring and its four lines are gone for good. Tapping the ringed unit itself replaces its five lines with "Drifting as nitrate". A miss with the Net, by contrast, changes nothing.
2. **Should the old sponge's food be able to get into the new one?** Switch the sitter off, drag the filter to the bottom left, feed three pinches above it, wait nine seconds, and swap. All 500 units are shaken out, but 11 seconds later 171 of them are stuck in the filter again. Some came back in 6 of the 18 arrangements that were tried. This bears on the open question in README.md.
3. **Should the advice ask for fish that can't be added?** Empty the tank, add 18 fish, stop the pump, and overfeed three times. Once they're dead, start the pump, and change the water whenever nitrate passes 2,000. It comes to say "The tank is ready for fish. Add a few at a time.", with 18 bodies afloat and Add a fish disabled. Nothing says to net them.
4. **Should the advice reassure after a swap?** README.md names this gap. In the opening tank it says "The bacteria are keeping up." for 80 seconds after New sponge, while ammonia goes from 442 to 856 and nitrite from 32 to 963. No fish died, but a beginner could conclude that the swap did no harm.
5. **Should a reload warn first?** README.md names this one too. A reload loses the arrangement, the fish and the count, though Empty tank asks before it does the same.
