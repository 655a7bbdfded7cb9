#!/usr/bin/env node
// A tool works just while the left button is down. A page test has only that button, and can't lose
// its release, so this sends Chromium the mouse's own events.
import { inChromium } from "./chromium.mjs";

const bits = { left: 1, right: 2 };
const tank = { x: 480, y: 250 }, panel = { x: 1100, y: 250 };

// The opening tank with the sitter off, and a mouse that's over it.
async function visit(open) {
  const tab = await open({ width: 1280, height: 800 });
  let at = tank, buttons = 0;
  const send = (type, button) => tab.send("Input.dispatchMouseEvent", { type, ...at, button, buttons, clickCount: 1 });
  const visitor = {
    close: tab.close,
    down: (button) => ((buttons |= bits[button]), send("mousePressed", button)),
    up: (button) => ((buttons &= ~bits[button]), send("mouseReleased", button)),
    loseRelease: () => (buttons &= ~bits.left),
    click: () => Promise.all([visitor.down("left"), visitor.up("left")]),

    // A move of no distance wouldn't be heard.
    moveTo(place) {
      at = { x: place.x + (at.x === place.x ? 5 : 0), y: place.y };
      return send("mouseMoved", Object.keys(bits).find((button) => buttons & bits[button]) ?? "none");
    },

    choose: (label) => tab.run((label) => {
      [...document.querySelectorAll("button, label")].find((it) => it.textContent.trim() === label).click();
    }, label),

    // Lets this much of the tank's time pass, however slow the frames are, and then reads the count.
    count: (milliseconds = 400) => tab.run(async (left) => {
      for (let last = await new Promise(requestAnimationFrame); left > 0; ) {
        const now = await new Promise(requestAnimationFrame);
        [left, last] = [left - Math.min(now - last, 100), now];
      }

      const figures = [...document.querySelectorAll(".count dd")].map((it) => Number(it.textContent.replace(/,/g, "")));
      return { pruned: figures[6], fed: figures[7] };
    }, milliseconds),
  };

  await visitor.choose("Tank sitter");
  await visitor.moveTo(tank);
  return visitor;
}

// Holds Feed, takes the steps of `hold` and then those of `letGo`, and says what went wrong.
async function tryFeed(visitor, hold, letGo, milliseconds) {
  await visitor.down("left");
  await hold(visitor);
  const held = await visitor.count();
  if ((await visitor.count(250)).fed === held.fed) return "it stopped with the left button down";

  await letGo(visitor);
  const stopped = await visitor.count();
  const more = (await visitor.count(milliseconds)).fed - stopped.fed;
  if (more > 0) return `it fed ${more} more units`;

  await visitor.up("right");
  await visitor.moveTo(tank);
  await visitor.click();
  const pinch = (await visitor.count()).fed - stopped.fed;
  if (pinch !== 336) return `the next click fed ${pinch} units`;
}

const cases = {
  "left let go while the right is down": [(it) => it.down("right"), (it) => it.up("left")],
  "release lost": [() => {}, (it) => (it.loseRelease(), it.moveTo(tank))],
  "dragged off the tank and back": [async (it) => (await it.moveTo(panel), it.moveTo(tank)), (it) => it.up("left")],
};

await inChromium(async (open) => {
  const faults = [];
  for (const [name, [hold, letGo]] of Object.entries(cases)) {
    const visitor = await visit(open);
    const fault = await tryFeed(visitor, hold, letGo, 2000);
    if (fault) faults.push(`${name}: ${fault}`);
    await visitor.close();
  }

  return faults;
});
