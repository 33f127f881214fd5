#!/usr/bin/env node
// Loads another site and presses Back, with the browser's real back/forward cache.
import assert from "node:assert/strict";

import { withChromium } from "./support/chromium.mjs";

// A friend's puzzle on recipe 7's board, which asks for pink in the first cup and green in the last.
const friendsParFour = "?puzzle=0020005000a80154000004000205000205010241010241";

// The same server is another site by this name. Without the cache, the wait for a waking fails.
async function leaveAndComeBack(tab) {
  await tab.run((elsewhere) => {
    window.wasWoken = false;
    addEventListener("pageshow", (event) => requestAnimationFrame(() => { window.wasWoken = event.persisted; }));
    location.assign(elsewhere);
  }, `${tab.site.replace("127.0.0.1", "localhost")}cabbage.svg`);
  await tab.until(() => location.hostname === "localhost" && document.readyState === "complete");
  await tab.run(() => { setTimeout(() => history.back()); });
  await tab.until(() => window.wasWoken);
}

await withChromium(async (open) => {
  const friends = await open(friendsParFour);
  await friends.pour("lemon", 5, 5);
  await friends.click(".hints .ghost");
  await leaveAndComeBack(friends);
  assert.deepEqual(await friends.texts(".poured"), []);
  assert.deepEqual(await friends.texts(".hints"), ["Hint (costs a star)"]);
  await friends.run(() => {
    const start = OscillatorNode.prototype.start;
    OscillatorNode.prototype.start = function (when) { start.call(this, when); window.hasSounded = true; };
  });
  await friends.pour("lemon", 5, 5);
  await friends.pour("soda", 12, 61);
  assert.equal((await friends.texts(".victory .earned")).length, 3);
  assert.ok(await friends.run(() => window.hasSounded));

  const workshop = await open("?make");
  await workshop.pour("lemon", 12, 34);
  await leaveAndComeBack(workshop);
  assert.deepEqual(await workshop.texts(".poured"), ["+12 at 34"]);
  await workshop.click("[aria-label='Start over']");
  await leaveAndComeBack(workshop);
  assert.deepEqual(await workshop.texts(".poured"), []);
  assert.deepEqual(await workshop.texts(".undoing :disabled:not(.icon)"), ["Undo"]);
});
