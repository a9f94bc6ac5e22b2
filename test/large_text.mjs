#!/usr/bin/env node
// The race's layout, with the browser's text made larger.
import assert from "node:assert/strict";
import { with_tab } from "./support/chromium.mjs";

function buttons_cut_off() {
  const buttons = [...document.querySelectorAll("button")];
  if (buttons.length !== 8) return ["there aren't eight buttons"];
  return buttons.filter((button) => {
    const box = button.getBoundingClientRect();
    return box.left < 0 || box.top < 0 || box.right > innerWidth || box.bottom > innerHeight;
  }).map((button) => button.ariaLabel);
}

await with_tab(async (tab) => {
  await tab.start_race();
  for (const text_size of [20, 24]) {
    await tab.send("Page.setFontSizes", { fontSizes: { standard: text_size } });
    for (const [width, height] of [[320, 568], [360, 700], [390, 844], [568, 320]]) {
      await tab.resize(width, height);
      assert.deepEqual(await tab.run(buttons_cut_off), [], `${text_size} px at ${width} by ${height}`);
    }
  }
});
