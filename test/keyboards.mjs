#!/usr/bin/env node
// The letter keys, on keyboards that aren't laid out as a US one is.
import assert from "node:assert/strict";
import { with_tab } from "./support/chromium.mjs";

// The buttons whose gauges aren't full, a moment after this key.
async function worn_after(tab, key, code) {
  await tab.press(key, code);
  await tab.wait(700);
  return tab.run(() => [...document.querySelectorAll(".pad .gauge > span")]
    .filter((bar) => bar.style.width !== "100%")
    .map((bar) => bar.closest("button").ariaLabel));
}

// The arrow toward the nearest peach, or to the horns for a wave, if it's time to press one.
function arrow_toward_peach() {
  const at = (it) => it.transform.baseVal[0].matrix, ox = at(find(".ox"));
  if (find(".rat.is-running")) return null;
  if (find(".hint .urgent")) return at(find(".rat")).e === ox.e ? null : "ArrowDown";
  const [offset] = [...document.querySelectorAll(".peach.afloat")].map(at)
    .filter((it) => 0 < it.f - ox.f && it.f - ox.f < 450)
    .map((it) => it.e - ox.e)
    .sort((a, b) => Math.abs(a) - Math.abs(b));
  if (offset === undefined) return null;
  const is_on_that_ear = (at(find(".rat")).e - ox.e) * Math.sign(offset) > 60;
  if (is_on_that_ear && (Math.abs(offset) < 170 || find(".strongest.urge-veer"))) return null;
  return offset < 0 ? "ArrowLeft" : "ArrowRight";
}

await with_tab(async (tab) => {
  const is_shown = (selector) => tab.run((selector) => find(selector) !== null, selector);

  // Russian.
  await tab.start_race();
  assert.deepEqual(await worn_after(tab, "ц", "KeyW"), ["Tail"]);
  while (!await is_shown(".peach.carried")) {
    assert(!await is_shown(".landing"), "he picked no peach");
    const arrow = await tab.run(arrow_toward_peach);
    if (arrow) await tab.press(arrow);
    await tab.wait(200);
  }

  assert((await worn_after(tab, "у", "KeyE")).includes("Peach") && await is_shown(".dangling"));
  await tab.press("з", "KeyP");
  await tab.wait(50);
  assert(await is_shown("dialog"));

  // French.
  await tab.start_race();
  assert.deepEqual(await worn_after(tab, "q", "KeyA"), []);
  assert.deepEqual(await worn_after(tab, "a", "KeyQ"), ["Left ear"]);
});
