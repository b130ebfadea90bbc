#!/usr/bin/env node
// Looks at the screen's pixels with forced colors on, which a page test can't do.
import { withTab } from "./support/chromium.mjs";

function expect(holds, what) {
  if (holds) return;
  console.error(`failed: ${what}`);
  process.exitCode = 1;
}

function luminance(color) {
  const [red, green, blue] = color.map(level => ((level / 255 + 0.055) / 1.055) ** 2.4);
  return 0.2126 * red + 0.7152 * green + 0.0722 * blue;
}

// WCAG asks this much contrast of a control or an icon.
function standsOut(color, behind) {
  const levels = [color, behind].map(it => luminance(it) + 0.05);
  return Math.max(...levels) / Math.min(...levels) >= 3;
}

// Which pixels of a box stand out from its top left corner.
async function inkIn(tab, box) {
  const rows = await tab.pixels(box);
  return rows.map(row => row.map(color => standsOut(color, rows[0][0])));
}

const count = ink => ink.flat().filter(Boolean).length;

async function inkOfEach(tab, selector) {
  const inks = [];
  for (const box of await tab.boxes(selector)) inks.push(await inkIn(tab, box));
  return inks;
}

// The handle is the only part of the mast that's more than half its width.
async function expectMast(tab, eye, where) {
  const [mast] = await tab.boxes("#mast");
  const widths = (await inkIn(tab, { ...mast, x: mast.x - 2, width: mast.width + 2 })).map(count);
  expect(widths.every(width => width > 0), `${where}: the mast shows from top to bottom`);
  const handle = widths.flatMap((width, y) => (width > 0.6 * mast.width ? [mast.y + y] : []));
  const [mark] = await tab.boxes(`.marks [aria-label^="${eye} m:"]`);
  const off = (handle[0] + handle.at(-1)) / 2 - (mark.y + mark.height / 2);
  expect(handle.length >= 12 && Math.abs(off) < 3, `${where}: the handle shows at ${eye} m`);
}

async function checkAnsweredMirage(tab, where) {
  await tab.visit("/?mirage=2");
  await tab.click(".suspect");
  await tab.click(".answer");
  await tab.run(() => scrollTo(0, 0));
  await expectMast(tab, 2, where);

  // A Fata Morgana's diamond is solid, so it has far more ink than a chevron.
  const marks = (await inkOfEach(tab, ".marks .mark")).map(count);
  expect(marks.length === 16 && marks.every(ink => ink >= 6), `${where}: 16 marks show (${marks})`);
  const diamonds = marks.flatMap((ink, i) => (ink >= 35 ? [i + 1] : []));
  expect(`${diamonds}` === "9,10,11,12,13,14", `${where}: 9 to 14 m have diamonds (${marks})`);

  await tab.click(".masthead button");
  await tab.run(() => document.querySelector(".key").scrollIntoView());
  const key = (await inkOfEach(tab, ".key .mark")).filter(ink => count(ink) >= 12);
  expect(new Set(key.map(String)).size === 5, `${where}: the key shows five different marks`);
}

for (const theme of ["light", "dark"]) {
  await withTab(async tab => {
    const media = { "forced-colors": "active", "prefers-color-scheme": theme, "prefers-reduced-motion": "reduce" };
    const features = Object.entries(media).map(([name, value]) => ({ name, value }));
    await tab.send("Emulation.setEmulatedMedia", { features });
    await tab.send("Emulation.setDeviceMetricsOverride", { width: 1366, height: 768, deviceScaleFactor: 1, mobile: false });
    await checkAnsweredMirage(tab, theme);
  });
}
