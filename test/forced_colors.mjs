#!/usr/bin/env node
// What can be made out in a high-contrast theme, going by the pixels on the screen.
import assert from "node:assert/strict";
import { with_tab } from "./support/chromium.mjs";

// Counts the columns and the rows in which two pictures differ by WCAG's contrast of 3 to 1.
async function compare(...pictures) {
  const [a, b] = await Promise.all(pictures.map(async (base64) => {
    const bitmap = await createImageBitmap(new Blob([Uint8Array.from(atob(base64), (c) => c.charCodeAt(0))]));
    const canvas = new OffscreenCanvas(bitmap.width, bitmap.height).getContext("2d");
    canvas.drawImage(bitmap, 0, 0);
    return canvas.getImageData(0, 0, bitmap.width, bitmap.height);
  }));
  const linear = Array.from({ length: 256 }, (_, c) => c <= 10 ? c / 3294.6 : ((c / 255 + 0.055) / 1.055) ** 2.4);
  const light = ({ data }, i) =>
    0.2126 * linear[data[4 * i]] + 0.7152 * linear[data[4 * i + 1]] + 0.0722 * linear[data[4 * i + 2]] + 0.05;
  const columns = new Set(), rows = new Set();
  for (let i = 0; i < a.width * a.height; i++) {
    const ratio = light(a, i) / light(b, i);
    if (ratio >= 3 || ratio <= 1 / 3) {
      columns.add(i % a.width);
      rows.add(Math.floor(i / a.width));
    }
  }

  return { width: columns.size, height: rows.size };
}

// How much of an element stands out from what's behind it, in pixels.
async function seen(tab, selector) {
  const pictures = [];
  for (const visibility of ["hidden", ""]) {
    await tab.run((selector, visibility) => { find(selector).style.visibility = visibility; }, selector, visibility);
    pictures.push((await tab.send("Page.captureScreenshot", { optimizeForSpeed: true })).data);
  }

  return tab.run(compare, ...pictures);
}

const size_of = (tab, selector) => tab.run((selector) => find(selector).getBoundingClientRect().toJSON(), selector);

async function expect_gauge(tab, gauge, percent) {
  const shown = 100 * (await seen(tab, `${gauge} > span`)).width / (await size_of(tab, gauge)).width;
  assert(Math.abs(shown - percent) < 3, `${gauge} is seen to be ${shown}% full, and not ${percent}%`);
}

async function expect_whole(tab, selector) {
  const [shown, size] = [await seen(tab, selector), await size_of(tab, selector)];
  assert(shown.width > 0.9 * size.width && shown.height > 0.9 * size.height, `${selector} is hard to make out`);
}

await with_tab(async (tab) => {
  await tab.resize(1000, 700);
  for (const theme of ["light", "dark"]) {
    // The pictures have to keep still to be compared.
    const media = { "forced-colors": "active", "prefers-color-scheme": theme, "prefers-reduced-motion": "reduce" };
    await tab.send("Emulation.setEmulatedMedia", { features: Object.entries(media).map(([name, value]) => ({ name, value })) });
    await tab.start_race();
    await tab.press("ArrowLeft");
    await tab.wait(500);
    await expect_gauge(tab, ".for-left_ear .gauge", 75);
    await expect_gauge(tab, ".for-tail .gauge", 100);
    await tab.press("ArrowDown");
    await tab.wait_for(".landing");
    await expect_whole(tab, ".landing ellipse");
  }
});
