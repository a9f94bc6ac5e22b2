#!/usr/bin/env node
// What can be made out in a high-contrast theme, going by the pixels on the screen.
import assert from "node:assert/strict";
import { with_tab } from "./support/chromium.mjs";

// Counts the columns and the rows in which two pictures differ by WCAG's contrast of 3 to 1.
async function compare(...pictures) {
  const [a, b] = await Promise.all(pictures.map(async (base64) => {
    const bitmap = await createImageBitmap(new Blob([Uint8Array.from(atob(base64), (c) => c.charCodeAt(0))]));
    const canvas = new OffscreenCanvas(bitmap.width, bitmap.height).getContext("2d");
    canvas.drawImage(bitmap, 0, 0);
    return canvas.getImageData(0, 0, bitmap.width, bitmap.height);
  }));
  const linear = Array.from({ length: 256 }, (_, c) => c <= 10 ? c / 3294.6 : ((c / 255 + 0.055) / 1.055) ** 2.4);
  const light = ({ data }, i) =>
    0.2126 * linear[data[4 * i]] + 0.7152 * linear[data[4 * i + 1]] + 0.0722 * linear[data[4 * i + 2]] + 0.05;
  const columns = new Set(), rows = new Set();
  for (let i = 0; i < a.width * a.height; i++) {
    const ratio = light(a, i) / light(b, i);
    if (ratio >= 3 || ratio <= 1 / 3) {
      columns.add(i % a.width);
      rows.add(Math.floor(i / a.width));
    }
  }

  return { width: columns.size, height: rows.size };
}

// How much of an element stands out from what's behind it, in pixels.
async function seen(tab, selector) {
  // The ox's pupils, for one, may still be sliding, and would differ between the two pictures.
  await tab.run(() => document.getAnimations().forEach((it) => it.finish()));
  const pictures = [];
  for (const visibility of ["hidden", ""]) {
    await tab.run((selector, visibility) => { find(selector).style.visibility = visibility; }, selector, visibility);
    pictures.push((await tab.send("Page.captureScreenshot", { optimizeForSpeed: true })).data);
  }

  return tab.run(compare, ...pictures);
}

const size_of = (tab, selector) => tab.run((selector) => find(selector).getBoundingClientRect().toJSON(), selector);

// A gauge is read by its bar against its whole length, so both have to show.
async function unreadable_gauges(tab) {
  const gauges = [
    ...["left_ear", "right_ear", "horns", "tail", "peach"].map((trick) => `.for-${trick} .gauge`),
    ...[1, 2, 3, 4].map((row) => `.opinions li:nth-child(${row}) .gauge`),
  ];
  const found = [];
  for (const gauge of gauges) {
    const percent = await tab.run((gauge) => parseFloat(find(`${gauge} > span`).style.width), gauge);
    const { width } = await size_of(tab, gauge);
    const [bar, whole] = [await seen(tab, `${gauge} > span`), await seen(tab, gauge)];
    if (Math.abs(100 * bar.width / width - percent) > 3 || whole.width < 0.97 * width) found.push(gauge);
  }

  return found;
}

// Races until one of these is in the open, and marks it. A wave is too wide for anyone to cover.
async function bring_into_view(selector) {
  find("#marked")?.removeAttribute("id");
  for (let frames = 0; frames < 1200; frames++, await next_frame()) {
    const it = [...document.querySelectorAll(selector)].find((it) => {
      const { top, bottom, left, right, width } = it.getBoundingClientRect();
      const is_covered = [...document.querySelectorAll(".rival, .hide, .course, .marker")]
        .map((cover) => cover.getBoundingClientRect())
        .some((cover) => cover.left < right && left < cover.right && cover.top < bottom && top < cover.bottom);
      return 200 < top && top < 350 && (width > innerWidth || (0 < left && right < innerWidth && !is_covered));
    });
    if (it) return void (it.id = "marked");
  }

  throw new Error(`no ${selector} came into view`);
}

// Plays a race, and names all that can't be made out in it.
async function hard_to_see(tab, crossing) {
  await tab.start_race(crossing);
  await tab.press("ArrowLeft");
  await tab.wait(500);
  const bars = await tab.run(() => ["left_ear", "tail"].map((it) => find(`.for-${it} .gauge > span`).style.width));
  assert.deepEqual(bars, ["75%", "100%"]);
  const found = await unreadable_gauges(tab);
  const look_at = async (name, selector) => {
    const [shown, size] = [await seen(tab, selector), await size_of(tab, selector)];
    if (shown.width < 0.8 * Math.min(size.width, 1000) || shown.height < 0.8 * size.height) found.push(name);
  };

  await tab.press("ArrowDown");
  await look_at("the progress line", ".course");
  await tab.run(bring_into_view, ".chevron");
  await look_at("swift water", "#marked");
  await tab.run(bring_into_view, ".crest:not(.second, .third)");
  await look_at("a wave", "#marked");
  await tab.wait_for(".landing");
  await look_at("the ring", ".landing ellipse");
  return found;
}

await with_tab(async (tab) => {
  await tab.resize(1000, 700);
  const spoiled = [];
  for (const theme of ["light", "dark"]) {
    // The pictures have to keep still to be compared.
    const media = { "forced-colors": "active", "prefers-color-scheme": theme, "prefers-reduced-motion": "reduce" };
    const features = Object.entries(media).map(([name, value]) => ({ name, value }));
    await tab.send("Emulation.setEmulatedMedia", { features });
    for (const crossing of ["dawn", "dusk", "night"]) {
      const found = await hard_to_see(tab, crossing);
      if (found.length > 0) spoiled.push(`${theme}, at ${crossing}: ${found.join(", ")}`);
    }
  }

  assert.equal(spoiled.length, 0, `These can't be made out:\n${spoiled.join("\n")}`);
});
