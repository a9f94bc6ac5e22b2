// The windows, pointers and sizes of text that a layout is tried with.
import assert from "node:assert/strict";

// Phones, both sides of each change in the layout, and more that are drawn at random.
function windows() {
  const sizes = [[320, 568], [360, 700], [390, 844], [768, 1024], [720, 1280], [980, 981]];
  for (const short of [320, 370, 500, 501, 568, 660, 661, 1440]) {
    for (const long of [568, 660, 661, 980, 981, short * 4]) if (long > short) sizes.push([short, long]);
  }

  let seed = 1;
  const below = (limit) => (seed = (seed * 48271) % 2147483647) % limit;
  for (let i = 0; i < 30; i++) sizes.push([320 + below(700), 568 + below(900)]);
  return sizes.flatMap(([short, long]) => [[short, long], [long, short]]);
}

export const set_text_size = (tab, standard) => tab.send("Page.setFontSizes", { fontSizes: { standard } });

// Looks at the page as it stands, on every device. `look` is told whether the window is a large one,
// and names what's wrong.
export async function spoiled_layouts(tab, look) {
  const spoiled = [];
  for (const has_touch of [true, false]) {
    await tab.send("Emulation.setTouchEmulationEnabled", { enabled: has_touch });
    assert.equal(await tab.run(() => matchMedia("(pointer: coarse)").matches), has_touch);
    for (const [width, height] of windows()) {
      await tab.resize(width, height);
      for (const found of await look(width >= 1280 && height >= 800)) {
        spoiled.push(`${width} by ${height}${has_touch ? " with touch" : ""}, ${found}`);
      }
    }
  }

  return spoiled;
}
