#!/usr/bin/env node
// With forced colors on, every mark shows. Those that usually look alike, as a mark and its key do,
// still look alike, and the others still differ. The marks are found on the page, so a new one is
// checked too.
import assert from "node:assert/strict";
import { withPage } from "./support/chromium.mjs";
import { areAlike, looksOf, setTheme } from "./support/looks.mjs";

// A mark is anything that's painted and has no words or picture in it, or is just a line. This
// gives the marks that are painted alike the same data-kind, and returns an example of each kind.
function findKinds(scope) {
  for (const mark of document.querySelectorAll("[data-kind]")) delete mark.dataset.kind;
  const examples = new Map();
  for (const mark of document.querySelectorAll(`${scope} :not(input)`)) {
    const style = getComputedStyle(mark);
    const { width, height } = mark.getBoundingClientRect();
    const fill = mark.matches("polygon") ? style.fill : style.backgroundColor;
    const ring = style.borderTopWidth === "0px" ? null : style.borderTopColor;
    const paint = [fill, ring && `a ring of ${ring}`].find((it) => it && !it.endsWith("rgba(0, 0, 0, 0)"));
    const isBare = mark.textContent === "" && !mark.querySelector("svg") && !mark.matches("th, td");
    if (!paint || Math.min(width, height) < 2 || !(isBare || width === 2)) continue;
    mark.dataset.kind = paint;
    examples.set(paint, mark.getAttribute("class") || `${mark.parentElement.className} > ${mark.localName}`);
  }

  return [...examples];
}

const faults = [];

async function check(page, scope) {
  await setTheme(page, "light", false);
  const kinds = await page.evaluate(findKinds, scope);
  assert(kinds.length > 0, `${scope} has no marks`);
  for (const scheme of ["light", "dark"]) {
    await setTheme(page, scheme, true);
    const seen = [];
    for (const [paint, example] of kinds) {
      const report = (fault) => faults.push(`${scope}, ${scheme}: "${example}" ${fault}`);
      const looks = await looksOf(page, `[data-kind="${paint}"]`);
      const usual = looks.find((look) => look.isSolid !== null) ?? looks[0];
      if (looks.some((look) => look.ink === null)) {
        report("can't be seen");
        continue;
      }

      if (!looks.every((look) => areAlike(look, usual))) report("isn't like the rest of its kind");
      for (const other of seen) if (areAlike(other.look, usual)) report(`is like "${other.example}"`);
      seen.push({ look: usual, example });
    }
  }
}

await withPage(async (page) => {
  for (const panel of ["arrivals", "topics", "backlog", "late-share", "queue", "handoffs", "weeks"]) {
    await check(page, `.${panel}`);
  }

  // Between them, #2770 and #3515 have every kind of piece.
  for (const row of [1, 3]) {
    await page.click(`.late-tickets tr:nth-child(${row}) .row-link`);
    await page.waitFor(".strip");
    await check(page, "dialog");
    await page.click("dialog [aria-label=Close]");
  }

  // The chosen topic and route are usually marked by a tint.
  for (const [button, chosen] of [
    [".routes .row-link", ".routes tr:has([aria-expanded=true])"],
    [".topic", ".topic[aria-pressed=true]"],
  ]) {
    await page.click(button);
    await page.waitFor(chosen);
    for (const scheme of ["light", "dark"]) {
      await setTheme(page, scheme, true);
      for (const part of [chosen, `${chosen} b`]) {
        const [look] = await looksOf(page, part);
        if (look.ink === null) faults.push(`${scheme}: ${part} can't be seen`);
      }
    }
  }
});

assert.equal(faults.length, 0, faults.join("\n"));
