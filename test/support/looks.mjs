// How marks look on the screen. A look is { ink, isSolid }. Its ink is the mark's commonest color
// that has a contrast of 3 to 1 with the page, or null if the mark can't be seen.

export async function setTheme(page, scheme, isForced) {
  await page.send("Emulation.setEmulatedMedia", {
    features: [
      { name: "forced-colors", value: isForced ? "active" : "none" },
      { name: "prefers-color-scheme", value: scheme },
    ],
  });

  // Buttons fade from one color to the next.
  await page.evaluate(() => document.getAnimations().forEach((it) => it.finish()));
}

// A mark that's too thin to have an inside is neither solid nor hollow.
export function areAlike(a, b) {
  const isSameFill = a.isSolid === null || b.isSolid === null || a.isSolid === b.isSolid;
  return isSameFill && Math.hypot(...a.ink.map((part, i) => part - b.ink[i])) < 60;
}

// The look of each match, from a picture in which everything else is hidden.
export async function looksOf(page, selector) {
  const { clip, boxes } = await page.evaluate(showOnly, selector);
  const { data } = await page.send("Page.captureScreenshot", { clip });
  await page.evaluate(() => { document.adoptedStyleSheets.pop(); });
  return page.evaluate(readLooks, data, clip, boxes);
}

// The rest run in the page.

function showOnly(selector) {
  const sheet = new CSSStyleSheet();
  sheet.replaceSync(`
    body *, ::backdrop { visibility: hidden !important; transition: none !important; animation: none !important }
    body :is(${selector}) { visibility: visible !important }`);
  document.adoptedStyleSheets.push(sheet);

  const boxes = [...document.querySelectorAll(selector)].map((mark) => (
    { ...mark.getBoundingClientRect().toJSON(), isLayer: mark.matches("polygon") }
  ));
  if (boxes.length === 0) throw new Error(`nothing matches ${selector}`);

  // The margin puts the page's own color in the picture's corner.
  const [x, y] = ["left", "top"].map((side) => Math.floor(Math.min(...boxes.map((it) => it[side]))) - 4);
  const [right, bottom] = ["right", "bottom"].map((side) => Math.ceil(Math.max(...boxes.map((it) => it[side]))));
  return { clip: { x, y, width: right - x, height: bottom - y, scale: 1 }, boxes };
}

async function readLooks(png, clip, boxes) {
  const picture = await createImageBitmap(new Blob([Uint8Array.from(atob(png), (it) => it.charCodeAt())]));
  const pen = new OffscreenCanvas(picture.width, picture.height).getContext("2d");
  pen.drawImage(picture, 0, 0);

  function countColors(x, y, width, height) {
    const area = [x - clip.x, y - clip.y, width, height].map((it) => Math.max(1, Math.round(it * devicePixelRatio)));
    const counts = new Map();
    for (const pixel of new Uint32Array(pen.getImageData(...area).data.buffer)) {
      counts.set(pixel, (counts.get(pixel) ?? 0) + 1);
    }

    return [...counts].sort((a, b) => b[1] - a[1]).map(([pixel]) => [0, 8, 16].map((at) => pixel >> at & 255));
  }

  // This is WCAG's luminance, plus the 0.05 that its ratio adds.
  function brightness(color) {
    const [red, green, blue] = color.map((it) => it <= 10 ? it / 3295 : ((it / 255 + 0.055) / 1.055) ** 2.4);
    return 0.2126 * red + 0.7152 * green + 0.0722 * blue + 0.05;
  }

  const paper = brightness(countColors(clip.x, clip.y, 1, 1)[0]);
  const standsOut = (color) => Math.max(brightness(color) / paper, paper / brightness(color)) >= 3;
  return boxes.map(({ x, y, width, height, isLayer }) => {
    const ink = countColors(x, y, width, height).find(standsOut) ?? null;
    const middle = countColors(x + width / 2 - 2, y + height / 2 - 2, 4, 4);
    return { ink, isSolid: isLayer || (Math.min(width, height) < 6 ? null : middle.every(standsOut)) };
  });
}
