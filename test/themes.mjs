#!/usr/bin/env node
// Reads the stars and the colors off the screen, in light and dark, with forced colors and without.
import assert from "node:assert/strict";

import { withChromium } from "./support/chromium.mjs";

const shades = { pink: "255 133 173", magenta: "199 42 156", purple: "99 50 173", blue: "35 114 221", green: "47 207 165" };
const firstPattern = ["purple", "purple", "pink", "pink", "purple", "purple", "purple"];

// WCAG's ratio, by which 3 is enough for a shape to be seen.
function contrast(...colors) {
  const [one, other] = colors.map((color) => {
    const [red, green, blue] = color.split(" ").map((byte) => ((byte / 255 + 0.055) / 1.055) ** 2.4);
    return 0.2126 * red + 0.7152 * green + 0.0722 * blue + 0.05;
  });
  return Math.max(one / other, other / one);
}

// The stars as they're drawn, such as "★☆☆". One that's too faint to see is a "?".
async function starsIn(tab, selector) {
  const stars = await tab.look(`${selector} .stars svg`);
  return stars.map(({ colors, middle, corner }) => {
    if (middle !== corner) return contrast(middle, corner) >= 1.5 ? "★" : "?";
    return colors.some((color) => contrast(color, corner) >= 3) ? "☆" : "?";
  }).join("");
}

async function shadesOf(tab, selector) {
  const looks = await tab.look(selector);
  return looks.map(({ colors }) => Object.keys(shades).find((name) => shades[name] === colors[0]));
}

async function checkOneStarWin(tab) {
  await tab.click(".hints .ghost");
  await tab.pour("lemon", 1, 30);
  await tab.pour("lemon", 10, 30);
  assert.equal(await starsIn(tab, ".victory"), "★☆☆");
  assert.equal(await starsIn(tab, ".recipe-card"), "★☆☆");
  assert.deepEqual(await shadesOf(tab, ".order li"), firstPattern);

  await tab.click("nav button");
  assert.equal(await starsIn(tab, "dialog"), "★☆☆" + "☆☆☆".repeat(17));
  assert.deepEqual(await shadesOf(tab, "a[href='?recipe=1'] .swatches i"), firstPattern);
}

async function checkChosenLiquid(tab, { isForced }) {
  if (!isForced) return;
  for (const liquid of ["lemon", "soda"]) {
    await tab.click(`.bottle.${liquid}`);
    const [[chosen], [other]] = [await tab.look(`.bottle.${liquid}`), await tab.look(`.bottle:not(.${liquid})`)];
    assert.ok(contrast(chosen.colors[0], other.colors[0]) >= 3, `${liquid} doesn't stand out`);
  }
}

await withChromium(async (open) => {
  for (const check of [checkOneStarWin, checkChosenLiquid]) {
    for (const theme of ["light", "dark"].flatMap((scheme) => [false, true].map((isForced) => ({ scheme, isForced })))) {
      const tab = await open("/?recipe=1");
      await tab.setTheme(theme);
      await check(tab, theme).catch((error) => {
        console.error(check.name, theme, error.message);
        process.exitCode = 1;
      });
      await tab.send("Page.close");
    }
  }
});
