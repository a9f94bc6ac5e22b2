#!/usr/bin/env node
// The pause, the calendar and the first screen, with the browser's text at 24 pixels.
import assert from "node:assert/strict";
import { with_tab } from "./support/chromium.mjs";
import { set_text_size, spoiled_layouts } from "./support/devices.mjs";

// These pages scroll down to make room, so their text is only cut off if it's too wide.
function too_wide() {
  return [...document.querySelectorAll(".welcome, dialog, .results, .scroll")]
    .filter((it) => it.scrollWidth > it.clientWidth)
    .map((it) => `${it.className} is too wide`);
}

await with_tab(async (tab) => {
  const spoiled = [];
  await set_text_size(tab, 24);
  await tab.start_race();
  await tab.press("Escape");
  await tab.wait_for("dialog");
  spoiled.push(...await spoiled_layouts(tab, () => tab.run(too_wide)));
  await tab.run(() => find("dialog .primary").click());
  await tab.wait_for(".results");
  spoiled.push(...await spoiled_layouts(tab, () => tab.run(too_wide)));
  await tab.run(() => find(".results button:not(.primary)").click());
  await tab.wait_for(".welcome");
  spoiled.push(...await spoiled_layouts(tab, () => tab.run(too_wide)));

  assert.equal(spoiled.length, 0, `${spoiled.length} layouts are spoiled:\n${spoiled.join("\n")}`);
});
