#!/usr/bin/env node
// A tool works just while the left button is down. A page test has only that button, and can't lose
// its release, so this sends Chromium the mouse's own events.
import { inChromium } from "./chromium.mjs";

const bits = { left: 1, right: 2 };
const tank = { x: 480, y: 250 }, panel = { x: 1100, y: 250 };

// The opening tank with the sitter off, and a mouse that's over it.
async function visit(open) {
  const tab = await open({ width: 1280, height: 800 });
  let at = tank, buttons = 0;
  const send = (type, button) => tab.send("Input.dispatchMouseEvent", { type, ...at, button, buttons, clickCount: 1 });
  const visitor = {
    close: tab.close,
    down: (button) => ((buttons |= bits[button]), send("mousePressed", button)),
    up: (button) => ((buttons &= ~bits[button]), send("mouseReleased", button)),
    loseRelease: () => (buttons &= ~bits.left),
    loseCapture: () => tab.run(() => document.querySelector("canvas").releasePointerCapture(1)),
    click: () => Promise.all([visitor.down("left"), visitor.up("left")]),

    // A move of no distance wouldn't be heard.
    moveTo(place) {
      at = { x: place.x + (at.x === place.x ? 5 : 0), y: place.y };
      return send("mouseMoved", Object.keys(bits).find((button) => buttons & bits[button]) ?? "none");
    },

    choose: (label) => tab.run((label) => {
      [...document.querySelectorAll("button, label")].find((it) => it.textContent.trim() === label).click();
    }, label),

    // Lets this much of the tank's time pass, however slow the frames are, and then reads the count.
    count: (milliseconds = 400) => tab.run(async (left) => {
      for (let last = await new Promise(requestAnimationFrame); left > 0; ) {
        const now = await new Promise(requestAnimationFrame);
        [left, last] = [left - Math.min(now - last, 100), now];
      }

      const figures = [...document.querySelectorAll(".count dd")].map((it) => Number(it.textContent.replace(/,/g, "")));
      return { pruned: figures[6], fed: figures[7] };
    }, milliseconds),
  };

  await visitor.choose("Tank sitter");
  await visitor.moveTo(tank);
  return visitor;
}

// Holds Feed, takes the steps of `hold` and then those of `letGo`, and says what went wrong.
async function tryFeed(visitor, hold, letGo, milliseconds) {
  await visitor.down("left");
  await hold(visitor);
  const held = await visitor.count();
  if ((await visitor.count(250)).fed === held.fed) return "it stopped with the left button down";

  await letGo(visitor);
  const stopped = await visitor.count();
  const more = (await visitor.count(milliseconds)).fed - stopped.fed;

  await visitor.moveTo(tank);
  await visitor.click();
  await visitor.up("right");
  const pinch = (await visitor.count()).fed - stopped.fed;
  if (more > 0) return `it fed ${more} more units`;
  if (pinch !== 336) return `the next click fed ${pinch} units`;
}

const cases = {
  "left let go while the right is down": [(it) => it.down("right"), (it) => it.up("left")],
  "release lost": [() => {}, (it) => (it.loseRelease(), it.moveTo(tank))],
  "dragged off the tank and back": [async (it) => (await it.moveTo(panel), it.moveTo(tank)), (it) => it.up("left")],
};

// A context menu can take the pointer from the tank, which then hears nothing of it from elsewhere.
const grips = {
  "the left alone": () => {},
  "the right too": (it) => it.down("right"),
  "the pointer taken away": (it) => it.loseCapture(),
};

const endings = {
  "let go": (it) => it.up("left"),
  "lost, and moved over the tank": (it) => (it.loseRelease(), it.moveTo(tank)),
  "lost, and moved over the panel": (it) => (it.loseRelease(), it.moveTo(panel)),
};

// The move that shows the button to be up is no part of the drag.
async function tryPrune(visitor) {
  await visitor.choose("Prune");
  await visitor.moveTo({ x: 40, y: 500 });
  await visitor.down("left");
  visitor.loseRelease();
  await visitor.moveTo({ x: 920, y: 500 });
  const { pruned } = await visitor.count();
  if (pruned > 0) return `it cut ${pruned} units`;

  await visitor.down("left");
  await visitor.moveTo({ x: 40, y: 500 });
  if ((await visitor.count()).pruned === 0) return "the next drag cut nothing";
}

await inChromium(async (open) => {
  const faults = [];
  const note = (name, fault) => fault && faults.push(`${name}: ${fault}`);
  for (const [name, [hold, letGo]] of Object.entries(cases)) {
    const visitor = await visit(open);
    note(name, await tryFeed(visitor, hold, letGo, 2000));
    await visitor.close();
  }

  for (const [gripped, grip] of Object.entries(grips)) {
    const visitor = await visit(open);
    for (const [dragged, place] of Object.entries({ tank, panel })) {
      for (const [ended, letGo] of Object.entries(endings)) {
        const hold = async (it) => (await grip(it), it.moveTo(place));
        note(`${gripped}, dragged to the ${dragged}, ${ended}`, await tryFeed(visitor, hold, letGo, 250));
      }
    }

    await visitor.close();
  }

  note("Prune", await tryPrune(await visit(open)));
  return faults;
});
