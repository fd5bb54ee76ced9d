#!/usr/bin/env node
// The marks that the owner counted on the opening screen, with forced colors on.
import assert from "node:assert/strict";
import { withPage } from "./support/chromium.mjs";
import { areAlike, looksOf, setTheme } from "./support/looks.mjs";

await withPage(async (page) => {
  async function shown(selector) {
    const looks = await looksOf(page, selector);
    assert.equal(looks.filter((look) => look.ink).length, looks.length, `${selector} can't be seen`);
    return looks;
  }

  const countLike = (looks, wanted) => looks.filter((look) => areAlike(look, wanted)).length;

  for (const scheme of ["light", "dark"]) {
    await setTheme(page, scheme, true);
    const bars = await shown(".bar");
    assert.deepEqual([bars.length, countLike(bars, bars[51]), countLike(bars.slice(51, 59), bars[51])], [91, 8, 8]);

    const dots = await shown(".dot");
    const [overdue, paused, ...others] = (await shown(".queue .swatch")).map((key) => countLike(dots, key));
    assert.deepEqual([overdue, paused, others.reduce((a, b) => a + b)], [26, 9, 122]);
  }

  // The first late ticket is #2770.
  await page.click(".late-tickets .row-link");
  await page.waitFor(".strip");
  for (const scheme of ["light", "dark"]) {
    await setTheme(page, scheme, true);
    const key = await shown("dialog > .legend .swatch");
    for (const [selector, place] of [
      [".phase-running:not(.late)", 0], [".piece.late", 1], [".deadline", 1], [".track .day-off", 5],
    ]) {
      for (const look of await shown(selector)) {
        assert.equal(key.findIndex((it) => areAlike(it, look)), place, `${selector} isn't like its key`);
      }
    }
  }
});
