#!/usr/bin/env node
// In a light or a dark contrast theme, I can still see all that the page says by color.
import assert from "node:assert/strict";
import { idleDays, runTests, sail } from "./support/browser.mjs";

const themes = ["light", "dark"];

await runTests({
  async "in a contrast theme, the charge, the day and the footprints at the Lone Tree can be seen"(tab) {
    for (const contrast of themes) {
      await tab.open({ house: 2 }, { contrast });
      await tab.click("#to-plant");
      await expectMarked(tab, ".battery span", [0, 1, 2, 3]);
      await expectMarked(tab, "header ol li", [0]);
      const [stripes, squeak] = await fills(tab, ".giants .prints");
      assert.ok(areDistinct(stripes, squeak), "Both giants' footprints look the same.");
      assert.deepEqual(await fills(tab, "#to-dock .prints"), [stripes, squeak]);
      assert.deepEqual(await fills(tab, "#to-plant .prints"), [stripes]);
    }
  },

  async "in a contrast theme, every charge and every day can be seen"(tab) {
    const sailings = Array(3).fill([sail("shoes"), sail("doormat")]).flat();
    for (const contrast of themes) {
      for (let count = 0; count <= 6; count++) {
        await tab.open({ house: 2, moves: [...idleDays(count), ...sailings.slice(0, count)] }, { contrast });
        await expectMarked(tab, "header ol li", [count]);
        await expectMarked(tab, ".battery span", [...Array(6 - count).keys()]);
      }
    }
  },

  async "in a contrast theme, each of the four giants has footprints of their own, wherever they walk"(tab) {
    for (const contrast of themes) {
      const legend = new Map();
      for (const house of [1, 3]) {
        await tab.open({ house, moves: ["plant", "sofa", "rug", "bed"].map(sail) }, { contrast });
        const prints = await fills(tab, ".giants .prints");
        (await tab.texts(".giants li")).forEach((giant, i) => legend.set(giant, prints[i]));
        const walkers = (await tab.texts(".chart .prints + *")).map((text) => text.replace(" walks here", ""));
        assert.deepEqual(await fills(tab, ".chart .prints"), walkers.map((giant) => legend.get(giant)));
      }
      assert.equal(legend.size, 4);
      for (const [giant, color] of legend) {
        const alike = [...legend.keys()].filter((other) => !areDistinct(legend.get(other), color));
        assert.deepEqual(alike, [giant], `These have the same footprints: ${alike.join(", ")}.`);
      }
    }
  },

  async "in a contrast theme, whichever answers are picked stand out, and can be read"(tab) {
    for (const contrast of themes) {
      await tab.open({ house: 2, moves: idleDays(7) }, { contrast });
      for (const [question, count] of [["What was going on", 3], ["Which giant", 2]]) {
        const answers = `[aria-label='${question}'] button`;
        await expectMarked(tab, answers, []);
        for (let i = 0; i < count; i++) {
          await tab.click(`${answers}:nth-of-type(${i + 1})`);
          await expectMarked(tab, answers, [i]);
        }
      }
    }
  },

  async "in a contrast theme, no mark that's only a shape vanishes"(tab) {
    for (const contrast of themes) {
      await tab.open({ house: 2 }, { contrast });
      const [{ fill: page }, ...shapes] = await looksOf(tab, "h1, main span:empty");
      const unseen = shapes.filter((shape) => shape.colors.every((color) => contrastOf(color, page) < 3));
      assert.ok(shapes.length > 0 && unseen.length === 0, `${unseen.length} of ${shapes.length} can't be seen.`);
    }
  },
});

// Expects just these of the matches to stand out from the page behind the title, and all to be legible.
async function expectMarked(tab, selector, positions) {
  const [{ fill: page }, ...looks] = await looksOf(tab, `h1, ${selector}`);
  const marked = [...looks.keys()].filter((i) => contrastOf(looks[i].fill, page) >= 3);
  assert.deepEqual(marked, positions, `Of ${selector}, [${marked}] stand out, and not [${positions}].`);
  for (const { text, fill, colors } of looks.filter((look) => look.text !== "")) {
    assert.ok(colors.some((ink) => contrastOf(ink, fill) >= 4.5), `“${text}” can't be read.`);
  }
}

async function fills(tab, selector) {
  return (await looksOf(tab, selector)).map((look) => look.fill);
}

// What each match looks like on the screen, whatever its styles ask for. `fill` is its commonest color,
// and `colors` are all of those in its words, or in the whole of it if it has none.
async function looksOf(tab, selector) {
  return tab.run(
    async (png, wanted) => {
      const picture = await createImageBitmap(new Blob([Uint8Array.from(atob(png), (c) => c.charCodeAt(0))]));
      const pen = new OffscreenCanvas(picture.width, picture.height).getContext("2d");
      pen.drawImage(picture, 0, 0);

      function colorsIn(area) {
        const { x, y, width, height } = area.getBoundingClientRect();
        const { data } = pen.getImageData(x, y, width, height);
        const pixels = Array.from({ length: data.length / 4 }, (_, i) => [...data.subarray(4 * i, 4 * i + 3)]);
        return [...Map.groupBy(pixels, String).values()].sort((a, b) => b.length - a.length).map(([color]) => color);
      }

      return [...document.querySelectorAll(wanted)].map((element) => {
        const words = [...element.childNodes].find((node) => node instanceof Text && node.data !== "");
        const range = new Range();
        range.selectNode(words ?? element);
        return { text: element.textContent, fill: colorsIn(element)[0], colors: colorsIn(range) };
      });
    },
    await tab.screenshot(),
    selector,
  );
}

function areDistinct(one, other) {
  return Math.hypot(...one.map((channel, i) => channel - other[i])) > 60;
}

// The ratio that WCAG defines, from 1 to 21.
function contrastOf(one, other) {
  const [dark, light] = [one, other].map(luminance).sort((a, b) => a - b);
  return (light + 0.05) / (dark + 0.05);
}

function luminance(color) {
  const [red, green, blue] = color.map((c) => (c <= 10 ? c / 3294.6 : ((c / 255 + 0.055) / 1.055) ** 2.4));
  return 0.2126 * red + 0.7152 * green + 0.0722 * blue;
}
