#!/usr/bin/env node
// Of her six credits, just those for her own ideas are green, on the page and in the notebook.
import assert from "node:assert/strict";

import { press, show, withPhone } from "./chromium.mjs";

// You tell a reason on night 2 and drop it on night 3, so that she asks for it back.
const reasons = ["wicked", "searching", ...Array(11).fill("wicked")];
const night = reason => ["fox", "sea", "dragon", reason, "hide", "dream"].map(tell => ({ tell }));
const yourNights = reasons.flatMap(reason => [...night(reason), "go_on", "go_on"]);
const herLines = Array(6).fill("go_on");

// This runs in the page.
function creditsIn(place) {
  const credits = [...document.querySelectorAll(`${place} .source`)];
  const green = credits.filter(it => getComputedStyle(it).color === "rgb(150, 224, 190)");
  return { count: credits.length, green: green.map(it => it.textContent) };
}

const expected = {
  count: 6,
  green: ["Her own idea, from the first Wednesday", "Her own idea, from the second Wednesday"],
};

await withPhone({ width: 360, height: 640, percent: 100 }, async run => {
  assert.match(await run(show, "guilty", [...yourNights, ...herLines]), /asked for it back/);
  assert.deepEqual(await run(creditsIn, ".words"), expected);
  for (const label of ["Notebook", "Tellings"]) await run(press, label);
  assert.deepEqual(await run(creditsIn, ".notebook"), expected);
});
