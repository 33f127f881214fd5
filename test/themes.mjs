#!/usr/bin/env node
// Reads the stars and the colors off the screen, in light and dark, with forced colors and without.
import assert from "node:assert/strict";

import { withChromium } from "./support/chromium.mjs";

const shades = { pink: "255 133 173", magenta: "199 42 156", purple: "99 50 173", blue: "35 114 221", green: "47 207 165" };
const firstPattern = ["purple", "purple", "pink", "pink", "purple", "purple", "purple"];

// A friend's puzzle on recipe 1's board, made with 10 units of soda at mark 30.
const friendsParOne = "?puzzle=0000000000100000000001010a1e";

// WCAG's ratio, by which 3 is enough for a shape to be seen.
function contrast(...colors) {
  const [one, other] = colors.map((color) => {
    const [red, green, blue] = color.split(" ").map((byte) => ((byte / 255 + 0.055) / 1.055) ** 2.4);
    return 0.2126 * red + 0.7152 * green + 0.0722 * blue + 0.05;
  });
  return Math.max(one / other, other / one);
}

// The stars as they're drawn, such as "★☆☆". One that's too faint to see is a "?".
async function starsIn(tab, selector) {
  const stars = await tab.look(`${selector} .stars svg`);
  return stars.map(({ colors, middle, corner }) => {
    if (middle !== corner) return contrast(middle, corner) >= 1.5 ? "★" : "?";
    return colors.some((color) => contrast(color, corner) >= 3) ? "☆" : "?";
  }).join("");
}

async function shadesOf(tab, selector) {
  const looks = await tab.look(selector);
  return looks.map(({ colors }) => Object.keys(shades).find((name) => shades[name] === colors[0]));
}

async function checkOneStarWin(tab) {
  await tab.click(".hints .ghost");
  await tab.pour("lemon", 1, 30);
  await tab.pour("lemon", 10, 30);
  assert.equal(await starsIn(tab, ".victory"), "★☆☆");
  assert.equal(await starsIn(tab, ".recipe-card"), "★☆☆");
  assert.deepEqual(await shadesOf(tab, ".order li"), firstPattern);

  await tab.click("nav button");
  assert.equal(await starsIn(tab, "dialog"), "★☆☆" + "☆☆☆".repeat(17));
  assert.deepEqual(await shadesOf(tab, "a[href='?recipe=1'] .swatches i"), firstPattern);
}

// Whatever is in the scope, each row of stars is drawn as its label says, and anything that's named
// for a cup's color has that color.
async function checkMeanings(tab, scope) {
  const read = (selector, name) => tab.run(
    (selector, name) => [...document.querySelectorAll(selector)].map((it) => it.getAttribute(name)),
    selector, name,
  );

  const earned = (await read(`${scope} .stars`, "aria-label")).map((label) => parseInt(label));
  assert.equal(await starsIn(tab, scope), earned.map((count) => "★".repeat(count).padEnd(3, "☆")).join(""));

  const colored = `${scope} :is(${Object.keys(shades).map((name) => `.${name}`)}):not(svg *)`;
  const named = (await read(colored, "class")).map((names) => names.split(" ").find((name) => name in shades));
  assert.notEqual(named.length, 0);
  assert.deepEqual(await shadesOf(tab, colored), named);
}

async function checkEveryScreen(tab) {
  const best = { "Half and half": 3, "Three ways": 1, "Litmus test": 2 };
  await tab.run((text) => localStorage.setItem("pink-purple-green.progress", text), JSON.stringify({ best }));
  for (const address of ["?special", "?make", friendsParOne, "?recipe=9"]) {
    await tab.visit(address);
    await checkMeanings(tab, "main");
  }

  for (const button of ["nav button", "[aria-label='How to play']"]) {
    await tab.visit("?recipe=9");
    await tab.click(button);
    await checkMeanings(tab, "dialog");
  }
}

// With forced colors, each button that stays pressed stands out from how it was before.
async function checkPressedButtons(tab, { isForced }) {
  if (!isForced) return;
  await tab.visit("?make");
  const buttons = ".controls [aria-pressed]";

  // The first is pressed to begin with, so it goes last.
  for (const [at, label] of [...(await tab.texts(buttons)).entries()].reverse()) {
    const before = (await tab.look(buttons))[at];
    await tab.run((buttons, at) => document.querySelectorAll(buttons)[at].click(), buttons, at);
    const after = (await tab.look(buttons))[at];
    assert.ok(contrast(before.colors[0], after.colors[0]) >= 3, `${label} doesn't stand out`);
  }
}

await withChromium(async (open) => {
  for (const check of [checkOneStarWin, checkEveryScreen, checkPressedButtons]) {
    for (const theme of ["light", "dark"].flatMap((scheme) => [false, true].map((isForced) => ({ scheme, isForced })))) {
      const tab = await open("?recipe=1");
      await tab.setTheme(theme);
      await check(tab, theme).catch((error) => {
        console.error(check.name, theme, error.message);
        process.exitCode = 1;
      });
      await tab.send("Page.close");
    }
  }
});
