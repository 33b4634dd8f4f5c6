#!/usr/bin/env node
// A browser that allows the page no storage at all plays on, and says that the game is unsaved.
import assert from "node:assert/strict";

import { press, withPhone } from "./chromium.mjs";

function blockStorage() {
  Object.defineProperty(window, "localStorage", {
    get() { throw new DOMException("Access is denied.", "SecurityError"); },
  });
}

const textsOf = selector => [...document.querySelectorAll(selector)].map(it => it.textContent);

await withPhone({ width: 360, height: 640, percent: 100, setUp: blockStorage }, async run => {
  assert.deepEqual(await run(textsOf, "[role=alert]"), []);
  for (const label of ["Go upstairs", "Fox", "Over the sea"]) {
    await run(press, label);
    assert.deepEqual(await run(textsOf, "[role=alert]"), ["This game isn't being saved on this device."]);
  }

  assert.equal((await run(textsOf, ".line")).length, 2);
});
