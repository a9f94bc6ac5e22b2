#!/usr/bin/env node
// The race's panels at rest, in every window, with each pointer and at each size of text. Only this
// checks that they're clear of all the places where the ox or the ring can ever be, that no label
// spills over, and that the labels grow. site/src/windows.tests watches a race in motion.
import assert from "node:assert/strict";
import { with_tab } from "./support/chromium.mjs";
import { layouts, set_text_size, spoiled_layouts } from "./support/devices.mjs";

// How far the ox is drawn from his crown, in the river's units. The horns' spot is 104 across.
function reach_of_ox() {
  const spot = find(".spot.at-horns").getBoundingClientRect(), scale = spot.width / 104;
  const [x, y] = [spot.x + spot.width / 2, spot.y + spot.height / 2];
  const parts = [...document.querySelectorAll(".scene :is(.ox, .wet, .tail, .leg)")]
    .map((part) => part.getBoundingClientRect());
  return {
    side: Math.max(...parts.flatMap((part) => [x - part.left, part.right - x])) / scale,
    back: Math.max(...parts.map((part) => y - part.top)) / scale,
  };
}

// How far the ring is drawn from its center, in the river's units.
function size_of_ring() {
  const ring = find(".landing ellipse"), edge = parseFloat(getComputedStyle(ring).strokeWidth) / 2;
  return { side: ring.rx.baseVal.value + edge, ahead: ring.ry.baseVal.value + edge };
}

// Names all that's wrong with the layout. `reach` is where the ox or the ring can be.
function faults(reach) {
  const all = (selector) => [...document.querySelectorAll(selector)];
  const box = (it) => it.getBoundingClientRect();
  const name = (it) => it.ariaLabel ?? (it.textContent || it.className);
  const holds = (a, b) => a.left <= b.left && b.right <= a.right && a.top <= b.top && b.bottom <= a.bottom;
  const meets = (a, b) => a.left < b.right && b.left < a.right && a.top < b.bottom && b.top < a.bottom;
  const found = [], screen = new DOMRect(0, 0, innerWidth, innerHeight);

  const spot = box(find(".spot.at-horns")), scale = spot.width / 104;
  const lane = new DOMRect(
    spot.x + (52 - reach.side) * scale, spot.y + (52 - reach.back) * scale,
    2 * reach.side * scale, (reach.back + reach.ahead) * scale,
  );
  const watched = [lane, ...all(".landing, .scene :is(.ox, .wet, .tail, .leg)").map(box)];
  if (!watched.every((it) => holds(screen, it))) found.push("the ox's lane is cut off");
  if (all("button").length !== 8) found.push("there aren't eight buttons");

  // It would be easy to make room by shrinking the ox to a speck, or by squeezing the panels.
  if (scale < 0.33) found.push("the ox is tiny");
  if (all(".gauge").filter((it) => box(it).width >= 40).length !== 9) found.push("a gauge is tiny");
  for (const it of all(".hint p, .opinions, .pad, .pad button")) {
    if (it.scrollWidth > it.clientWidth) found.push(`${name(it)} is too narrow`);
  }

  const panels = all(".hint p, .opinions, button, .standings p");
  for (const it of [...panels, ...all(".course, .marker")]) {
    if (!holds(screen, box(it))) found.push(`${name(it)} is cut off`);
    if (watched.some((place) => meets(place, box(it)))) found.push(`${name(it)} lies over the ox or the ring`);
  }

  for (const it of panels) {
    if (panels.some((other) => other !== it && meets(box(it), box(other)))) found.push(`${name(it)} is covered`);
  }

  // Only the last of the ox's wants changes its words, and the strongest is in bold.
  const wants = all(".opinions li"), last = wants[3].querySelector(".name");
  for (const words of ["Chase peach", "Go straight", "Heed the rat"]) {
    last.textContent = words;
    for (const it of wants) it.classList.toggle("strongest", it.textContent !== "Heed the rat");
    for (const it of all(".opinions :is(h2, .name), .pad :is(.name, small), .hint p, .standings p > *")) {
      const text = document.createRange();
      text.selectNodeContents(it);
      const { left, right } = box(text), room = box(it.closest("button, p") ?? it);
      if (left < room.left || right > room.right) found.push(`"${it.textContent}" spills over`);
    }
  }

  return [...new Set(found)];
}

function label_sizes() {
  return [".leap strong", ".opinions .name", ".hint p", ".clock"]
    .map((selector) => parseFloat(getComputedStyle(find(selector)).fontSize));
}

// Stops at the longest hint, while the camera is still following the ox.
async function race_to_the_leap(tab) {
  await tab.start_race();
  const straight = await tab.run(reach_of_ox);
  await tab.press("ArrowLeft");
  await tab.wait(850);
  assert.match(await tab.run(() => find(".ox").getAttribute("transform")), /rotate\(28\.0\)/);
  const turned = await tab.run(reach_of_ox);
  await tab.press("ArrowDown");
  await tab.wait_for(".landing");
  await tab.run(async () => {
    const y = (selector) => find(selector).transform.baseVal[0].matrix.f;
    while (!find(".far-bank") || y(".landing") <= y(".far-bank") - 60) await next_frame();
  });
  assert.match(await tab.run(() => find(".hint").textContent), /^Get to the horns/);

  // rules/reach.tests checks `ring_reach` against the rules.
  const ring = await tab.run(size_of_ring);
  return {
    side: Math.max(straight.side, turned.side, layouts.ring_reach.side + ring.side),
    back: Math.max(straight.back, turned.back),
    ahead: layouts.ring_reach.ahead + ring.ahead,
  };
}

async function look_at_race(tab, reach, is_roomy) {
  const spoiled = [];
  let before = [0, 0, 0, 0];
  for (const text_size of [16, 18, 20, 22, 24]) {
    await set_text_size(tab, text_size);
    const found = await tab.run(faults, reach), sizes = await tab.run(label_sizes);
    if (sizes.some((size, i) => size < before[i])) found.push("a label shrank");
    if (is_roomy && sizes.some((size, i) => size <= before[i])) found.push("a label didn't grow");
    if (found.length > 0) spoiled.push(`at ${text_size} px: ${found.join(", ")}`);
    before = sizes;
  }

  return spoiled;
}

await with_tab(async (tab) => {
  const reach = await race_to_the_leap(tab);
  const spoiled = await spoiled_layouts(tab, (is_roomy) => look_at_race(tab, reach, is_roomy));
  assert.equal(spoiled.length, 0, `${spoiled.length} layouts are spoiled:\n${spoiled.join("\n")}`);
});
