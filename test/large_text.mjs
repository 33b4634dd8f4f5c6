#!/usr/bin/env node
// With the browser's text enlarged on a phone, this measures the page after every move of the old
// saves, which between them have every line and every suggestion, and then each dialog and menu.
import assert from "node:assert/strict";
import { readFileSync } from "node:fs";

import { press, show, withPhone } from "./chromium.mjs";

const longName = "WWWWWWWWWWWW";

// This runs in the page.
function findFaults(width, name) {
  const faults = [];
  const front = [...document.querySelectorAll("dialog")].at(-1) ?? document.body;
  const elements = [front, ...front.querySelectorAll("*")].filter(it => !it.closest("svg, .sr-only"));
  if (document.documentElement.scrollWidth > width) faults.push("the page scrolls sideways");
  for (const element of elements) {
    const { left, right } = element.getBoundingClientRect();
    const called = `${element.localName}.${element.className}`;
    if (left < -0.5 || right > width + 0.5) faults.push(`${called} is off the screen`);
    if (element.localName !== "input" && element.scrollWidth > element.clientWidth + 1) {
      faults.push(`${called} is too narrow for what's in it`);
    }

    for (const text of [...element.childNodes].filter(it => it instanceof Text)) {
      for (const { 0: word, index } of text.data.matchAll(/[\p{L}']+/gu)) {
        const range = new Range();
        range.setStart(text, index);
        range.setEnd(text, index + word.length);
        if (range.getClientRects().length > 1 && word !== name) faults.push(`"${word}" is broken`);
      }
    }
  }

  for (const button of front.querySelectorAll("button")) {
    button.scrollIntoView({ block: "center" });
    const { x, y, width, height } = button.getBoundingClientRect();
    const isOnTop = button.contains(document.elementFromPoint(x + width / 2, y + height / 2));
    if (!isOnTop) faults.push(`"${button.textContent}" can't be reached`);
    if (button.scrollHeight > button.clientHeight + 1) faults.push(`"${button.textContent}" spills`);
  }

  const story = document.querySelector(".words");
  const line = story.appendChild(Object.assign(document.createElement("p"), { className: "line" }));
  const room = story.clientHeight - 2 * parseFloat(getComputedStyle(story).paddingTop);
  if (room < 4 * parseFloat(getComputedStyle(line).lineHeight)) faults.push("the story is squeezed");
  line.remove();
  return faults;
}

const oldMoves = trouble => JSON.parse(readFileSync(`site/src/golden/${trouble}.json`)).moves;
const herNight = Array(8).fill("go_on"); // Her six lines, what she took from them, and the morning.
const firstNight = ["fox", "sea", "dragon", "wicked", "hide", "dream"].map(tell => ({ tell }));

async function checkPhone(phone, run) {
  const faults = new Set();
  const measure = async () => (await run(findFaults, phone.width, longName)).forEach(it => faults.add(it));
  async function measureAfter(labels) {
    for (const label of labels) {
      await run(press, label);
      await measure();
    }
  }

  assert.equal(await run(() => getComputedStyle(document.documentElement).fontSize), `${0.16 * phone.percent}px`);
  await measure();
  for (const trouble of ["left_out", "picked_on", "guilty"]) {
    const moves = [...oldMoves(trouble), ...herNight];
    const screens = new Set();
    for (let count = 0; count <= moves.length; count++) {
      screens.add(await run(show, trouble, moves.slice(0, count)));
      await measure();
    }

    assert.equal(screens.size, moves.length + 1, "each move should show something new");
  }

  await measureAfter(["Begin again, with a different trouble", "Cancel"]);
  await measureAfter(["Notebook", "Who's who", "Tellings", "How it works", "Start over", "Cancel", "Close"]);
  for (const fox of ["Fox", longName]) {
    const naming = [{ name: ["fox", fox] }];
    await run(show, "guilty", naming);
    await measureAfter(["Give a name", "Use this name", "Never mind"]);
    await run(show, "guilty", [...naming, ...firstNight.slice(0, 3)]);
    await measureAfter(["It's just wicked", `${fox} fights it`, "Just the two of them", "Turn out the light"]);
    await measureAfter(["Ask her one thing", `Who is ${fox} like?`, "Sam", "Good night, Nell"]);
    await measureAfter(["Notebook", "Who's who", "Tellings", "Close"]);
  }

  // The notice that a game is unsaved takes some of the room.
  await run(() => void (Storage.prototype.setItem = () => { throw new DOMException("", "QuotaExceededError"); }));
  await measureAfter([longName, "Over the sea", "The Dragon", "Notebook", "How it works", "Start over"]);
  assert.ok(await run(() => document.querySelector(".unsaved") !== null));
  assert.ok(faults.size === 0, `at ${phone.percent}%: ${[...faults].join("; ")}`);
}

const phones = [{ width: 360, height: 640, percent: 150 }, { width: 390, height: 844, percent: 200 }];
const results = await Promise.allSettled(phones.map(phone => withPhone(phone, run => checkPhone(phone, run))));
for (const { status, reason } of results) if (status === "rejected") throw reason;
