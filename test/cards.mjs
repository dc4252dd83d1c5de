#!/usr/bin/env node
// Whatever I may do with a find, I can see its whole button and click it.
import assert from "node:assert/strict";
import { handle, idleDays, runTests, sail } from "./support/browser.mjs";

const toothAndShield = [sail("plant"), handle("keep", "house_key"), sail("rug"), handle("keep", "button")];

// These have the longest name and smells, and every label that a button can have.
const crowdedWeeks = [
  {
    moves: [...toothAndShield, ...idleDays(2), sail("laundry")],
    names: ["The Ringed Proclamation in plain view", "The Flat King hidden", "The Staring Shield", "The Brass Tooth"],
  },
  {
    moves: [
      sail("plant"), handle("swallow", "house_key"), sail("rug"), handle("swallow", "button"), ...idleDays(2),
      sail("laundry"), handle("keep", "rental_ad"), sail("bed"), handle("keep", "seed_packet"), ...idleDays(1),
      sail("dining_table"), handle("swallow", "jigsaw_piece"), sail("fridge"),
    ],
    names: ["The Small Windows hidden", "The Rattling Purse", "The Ringed Proclamation"],
  },
  {
    moves: [...idleDays(2), sail("bed"), handle("keep", "seed_packet"), sail("plant")],
    names: ["The Brass Tooth hidden", "The Rattling Purse"],
  },
];

// The layout is at its tightest on one side or the other of 600 and 900.
const widths = [599, 899, 1400, 1600, 1920, ...Array.from({ length: 32 }, (_, i) => 360 + 30 * i)];

await runTests({
  async "the hold's two cards are whole, and a click on “Push into view” pushes"(tab) {
    const windows = [[600, 900, 16], [640, 900, 16], [900, 900, 16], [960, 900, 16], [1024, 768, 24]];
    for (const [width, height, font] of windows) {
      await tab.open({ house: 2, moves: toothAndShield }, { width, height, font });
      assert.equal((await tab.texts(".hold button")).length, 4);
      await expectWholeCards(tab, width, height, font);
      await tab.click("[aria-label='Push into view: the Brass Tooth']");
      assert.deepEqual(await tab.texts("figcaption b"), ["The Woolen Steppe"]);
      assert.deepEqual(await tab.texts(".underfoot h3"), ["The Brass Tooth in plain view"]);
      assert.deepEqual(await tab.texts(".hold h3"), ["The Staring Shield"]);
    }
  },

  async "every card is whole, at any width and with any font from 16 to 24 pixels"(tab) {
    for (const { moves, names } of crowdedWeeks) {
      await tab.open({ house: 2, moves });
      assert.deepEqual((await tab.texts(".find h3")).sort(), names.toSorted());
      for (const font of [16, 18, 20, 22, 24]) {
        await tab.setFontSize(font);
        for (const width of widths) {
          for (const height of [650, 900]) {
            await tab.resize(width, height);
            await expectWholeCards(tab, width, height, font);
          }
        }
      }
    }
  },
});

async function expectWholeCards(tab, width, height, font) {
  const isSet = await tab.run((rems) => matchMedia(`(width: ${rems}rem)`).matches, width / font);
  assert.ok(isSet, "The browser didn't take the window's size, or the font's.");
  const faults = await tab.run(faultsInCards);
  assert.ok(faults.length === 0, `At ${width} by ${height}, with a font of ${font}: ${faults.join("; ")}`);
}

// This runs in the page. It scrolls only up and down, as far as it takes to see each part of a card.
function faultsInCards() {
  const faults = [];
  const holds = (outer, inner) =>
    inner.left > outer.left - 0.5 && inner.right < outer.right + 0.5 &&
    inner.top > outer.top - 0.5 && inner.bottom < outer.bottom + 0.5;

  // A word that's split over two lines has two boxes.
  function wordsIn(element) {
    const walker = document.createTreeWalker(element, NodeFilter.SHOW_TEXT);
    const words = [];
    while (walker.nextNode()) {
      for (const word of walker.currentNode.data.matchAll(/\S+/g)) {
        const range = new Range();
        range.setStart(walker.currentNode, word.index);
        range.setEnd(walker.currentNode, word.index + word[0].length);
        words.push([...range.getClientRects()]);
      }
    }
    return words;
  }

  for (const card of document.querySelectorAll(".find")) {
    for (const part of card.querySelectorAll("h3, p, button")) {
      const blame = (fault) => faults.push(`“${part.ariaLabel ?? part.textContent}” ${fault}`);
      part.scrollIntoView({ block: "center" });
      for (let outer = part; outer; outer = outer.parentElement) outer.scrollLeft = 0;
      const box = part.getBoundingClientRect();
      const words = wordsIn(part);
      if (!holds(card.getBoundingClientRect(), box)) blame("is outside its card");
      if (!words.every((word) => word.length === 1 && holds(box, word[0]))) blame("has a word that's cut");
      const isOnTop = (x, y) => part.contains(document.elementFromPoint(x, y));
      const [xs, ys] = [[box.left + 3, box.right - 3], [box.top + 3, box.bottom - 3]];
      if (!xs.every((x) => ys.every((y) => isOnTop(x, y)))) blame("is covered");
    }
  }
  return faults;
}
