// The windows, pointers and sizes of text that a layout is tried with.
import assert from "node:assert/strict";
import { readFileSync } from "node:fs";

// The page tests read this file too.
export const layouts = JSON.parse(readFileSync(new URL("layouts.json", import.meta.url)));

// The edge cases are on both sides of each change in the layout, or very long and thin.
const both_ways = [...layouts.edge_cases, ...layouts.drawn_at_random].flatMap(([a, b]) => [[a, b], [b, a]]);
const windows = [...layouts.phones, ...layouts.tablets_and_desktops, ...both_ways];

export const set_text_size = (tab, standard) => tab.send("Page.setFontSizes", { fontSizes: { standard } });

// Looks at the page as it stands, on every device. `look` is told whether the window is a large one,
// and names what's wrong.
export async function spoiled_layouts(tab, look) {
  const spoiled = [];
  for (const has_touch of [true, false]) {
    await tab.send("Emulation.setTouchEmulationEnabled", { enabled: has_touch });
    assert.equal(await tab.run(() => matchMedia("(pointer: coarse)").matches), has_touch);
    for (const [width, height] of windows) {
      await tab.resize(width, height);
      for (const found of await look(width >= 1280 && height >= 800)) {
        spoiled.push(`${width} by ${height}${has_touch ? " with touch" : ""}, ${found}`);
      }
    }
  }

  return spoiled;
}
