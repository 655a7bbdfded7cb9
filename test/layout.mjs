#!/usr/bin/env node
// No button or switch moves, whatever the panel says, and all that it says can be read. A tank would
// take hours to show every case, so this writes the words and figures into the page itself.
import assert from "node:assert";
import { readFileSync } from "node:fs";
import { inChromium } from "./chromium.mjs";

// The lines of advice are the rows of the Verdict table.
const source = readFileSync(new URL("../site/src/keeper/reading.stet", import.meta.url), "utf8");
const advice = [...source.matchAll(/^  \w+ +\| "(.*)"$/gm)].map((row) => row[1]);
assert.equal(advice.length, 12, "the Verdict table in reading.stet has changed its size or its layout");

const screens = [
  { width: 1280, height: 800 },
  { width: 1180, height: 820, hasTouch: true },
  { width: 1000, height: 700 },
  { width: 844, height: 340, hasTouch: true },
  ...[320, 402].flatMap((width) => [false, true].map((hasTouch) => ({ width, height: 800, hasTouch }))),
];

// Notes each place that a control is drawn at, from the first frame on.
function watchControls() {
  window.places = new Map();
  requestAnimationFrame(function note() {
    for (const control of document.querySelectorAll(".room :is(button, input)")) {
      const place = JSON.stringify(control.getBoundingClientRect());
      places.set(control, (places.get(control) ?? new Set()).add(place));
    }

    requestAnimationFrame(note);
  });
}

// This runs in the page, all at once, so the tank can't write anything meanwhile.
function tryEveryText(advice, font, mustFit) {
  const faults = new Set();
  const all = (selector) => [...document.querySelectorAll(selector)];
  const [[panel], [said], [story], [line]] = ["aside", ".advice", ".story", ".story li"].map(all);
  const controls = () => JSON.stringify(all(".room :is(button, input)").map((it) => it.getBoundingClientRect()));
  const scrollTo = (top) => [panel, document.documentElement].forEach((box) => box.scrollTo(0, top));

  function say(words, isGasping) {
    const warning = Object.assign(document.createElement("span"), { className: "danger" });
    warning.textContent = isGasping ? " Fish are gasping." : "";
    said.replaceChildren(words, warning);
  }

  function tell(lines) {
    line.querySelector("span").textContent = "Made into nitrite in the sponge";
    story.replaceChildren(...Array.from({ length: lines }, () => line.cloneNode(true)));
  }

  function count(isHuge) {
    for (const figure of all(".count dd")) figure.textContent = isHuge ? "9,999,999" : "0";
    for (const figure of all(".bacteria dd")) figure.firstChild.data = isHuge ? "999,999" : "0";
    for (const figure of all(".fishes dd")) figure.textContent = isHuge ? "18" : "0";
    all(".fishes dd").at(-1).textContent = isHuge ? "999" : "0";
    all("figcaption")[0].textContent = `In the water, over the last ${isHuge ? "180 seconds" : "1 second"}`;
  }

  // Once it has been scrolled to, both ends of each line of its text are there to be seen.
  function isReadable(element) {
    element.scrollIntoView({ block: "center" });
    const text = document.createRange();
    text.selectNodeContents(element);
    return [...text.getClientRects()].filter((box) => box.width > 4).every((box) =>
      [box.left + 2, box.right - 2].every((x) =>
        [box.top + 3, box.bottom - 3].every((y) => element.contains(document.elementFromPoint(x, y)))));
  }

  const changes = [
    ...advice.flatMap((words) => [false, true].map((isGasping) => ["the advice", () => say(words, isGasping)])),
    ...[false, true].map((isHuge) => ["a figure", () => count(isHuge)]),
    ...[0, 1, 5, 7, 30].map((lines) => ["the story", () => tell(lines)]),
  ];

  all(".room")[0].style.fontFamily = font;
  for (const top of [0, 9999]) {
    for (const [kind, before] of changes) {
      for (const [, after] of changes.filter(([other]) => other === kind)) {
        say(advice[0], false), count(false), tell(1), before(), scrollTo(top);
        const start = controls();
        after();
        if (controls() !== start) faults.add(`${kind} moves a control${top > 0 ? ", at the foot of the page" : ""}`);
      }
    }
  }

  for (const [kind, change] of changes) {
    tell(5), change();
    if (!isReadable(said)) faults.add(`some of this is hidden: ${said.textContent}`);
    if (![...story.children].every(isReadable)) faults.add("some of the story is hidden");
    const isScrolled = all("html, aside, aside *").some((box) => (box.scrollTo(0, 9999), box.scrollTop > 0));
    if (mustFit && kind !== "the story" && isScrolled) faults.add("a five-line story has to be scrolled to");
  }

  return [...faults];
}

await inChromium(async (open) => {
  const faults = [];
  for (const screen of screens) {
    // The second is about as wide as a font gets.
    for (const font of ["", "Verdana, 'DejaVu Sans'"]) {
      const tab = await open(screen, watchControls);
      const hasMoved = await tab.run(() => [...places.values()].some((seen) => seen.size > 1));
      const found = await tab.run(tryEveryText, advice, font, screen === screens[0] && font === "");
      if (hasMoved) found.push("a control moves as the page opens");
      faults.push(...found.map((fault) => `${JSON.stringify(screen)} ${font}: ${fault}`));
      await tab.close();
    }
  }

  return faults;
});
