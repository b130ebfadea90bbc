#!/usr/bin/env node
// Looks at the screen's pixels with forced colors on, which a page test can't do.
import { withTab } from "./support/chromium.mjs";

// This is tall enough to show the whole guide.
const windowSize = { width: 1100, height: 1200 };

function expect(holds, what) {
  if (holds) return;
  console.error(`failed: ${what}`);
  process.exitCode = 1;
}

function luminance(color) {
  const [red, green, blue] = color.map(level => ((level / 255 + 0.055) / 1.055) ** 2.4);
  return 0.2126 * red + 0.7152 * green + 0.0722 * blue;
}

// WCAG asks this much contrast of a control or an icon.
function standsOut(color, behind) {
  const levels = [color, behind].map(it => luminance(it) + 0.05);
  return Math.max(...levels) / Math.min(...levels) >= 3;
}

// Which of these pixels stand out from the top left one.
const inkOf = rows => rows.map(row => row.map(color => standsOut(color, rows[0][0])));

const count = ink => ink.flat().filter(Boolean).length;

const inset = ({ x, y, width, height }, by) => ({ x: x + by, y: y + by, width: width - 2 * by, height: height - 2 * by });

async function inkOfEach(tab, selector) {
  const pixelsIn = await tab.screenshot();
  return (await tab.boxes(selector)).map(box => inkOf(pixelsIn(box)));
}

// The handle is the only part of the mast that's more than half its width.
async function expectMast(tab, eye, where) {
  const [mast] = await tab.boxes("#mast");
  const pixelsIn = await tab.screenshot();
  const widths = inkOf(pixelsIn({ ...mast, x: mast.x - 2, width: mast.width + 2 })).map(count);
  expect(widths.every(width => width > 0), `${where}: the mast shows from top to bottom`);
  const handle = widths.flatMap((width, y) => (width > 0.6 * mast.width ? [mast.y + y] : []));
  const [mark] = await tab.boxes(`.marks [aria-label^="${eye} m:"]`);
  const off = (handle[0] + handle.at(-1)) / 2 - (mark.y + mark.height / 2);
  expect(handle.length >= 12 && Math.abs(off) < 3, `${where}: the handle shows at ${eye} m`);
}

async function checkAnsweredMirage(tab, where) {
  await tab.visit("/?mirage=2");
  await tab.click(".suspect");
  await tab.click(".answer");
  await tab.run(() => scrollTo(0, 0));
  await expectMast(tab, 2, where);

  // A Fata Morgana's diamond is solid, so it has far more ink than a chevron.
  const marks = (await inkOfEach(tab, ".marks .mark")).map(count);
  expect(marks.length === 16 && marks.every(ink => ink >= 6), `${where}: 16 marks show (${marks})`);
  const diamonds = marks.flatMap((ink, i) => (ink >= 35 ? [i + 1] : []));
  expect(`${diamonds}` === "9,10,11,12,13,14", `${where}: 9 to 14 m have diamonds (${marks})`);

  await tab.click(".masthead button");
  await tab.run(() => document.querySelector(".key").scrollIntoView());
  const key = (await inkOfEach(tab, ".key .mark")).filter(ink => count(ink) >= 12);
  expect(new Set(key.map(String)).size === 5, `${where}: the key shows five different marks`);
}

async function forceColors(tab, theme) {
  const media = { "forced-colors": "active", "prefers-color-scheme": theme, "prefers-reduced-motion": "reduce" };
  const features = Object.entries(media).map(([name, value]) => ({ name, value }));
  await tab.send("Emulation.setEmulatedMedia", { features });
}

// Every control and icon has to stand out from what's behind it, well inside any border.
async function expectAllToShow(tab, within, where) {
  const selector = `${within} :is(a, button:enabled, input, select, .mark)`;
  const names = await tab.run(
    all => [...document.querySelectorAll(all)].map(it => it.ariaLabel || it.textContent || `${it.classList}`),
    selector,
  );
  const pixelsIn = await tab.screenshot();
  const boxes = await tab.boxes(selector);
  expect(boxes.length >= 5, `${where}: there are controls to look at`);
  for (const [i, box] of boxes.entries()) {
    const ink = inkOf(pixelsIn(inset(box, box.height > 20 ? 5 : 0)));
    expect(count(ink) >= 6, `${where}: ${names[i]} shows`);
  }

  // A landmark's paints are chosen to be seen against the sky, so its portrait has to keep that.
  for (const box of await tab.boxes(`${within} svg:has(polygon)`)) {
    const [red, , blue] = pixelsIn(inset(box, 6))[0].at(-1);
    expect(blue > red + 40, `${where}: a portrait has its sky`);
  }
}

const workshop = (air, height, eye) =>
  `/?workshop=${air}&tower=pagoda&footing=elephant&height=${height}&km=4.5&eye=${eye}&site=4&pole=out`;

async function checkEveryScreen(tab, theme) {
  const kinds = new Set();
  const look = (where, within = ".page") => expectAllToShow(tab, within, `${theme}, ${where}`);
  await tab.visit("/?mirage=3");
  await look("a new mirage");
  await tab.click(".suspect");
  await tab.click(".kit button");
  await look("a pick and the pole");
  await tab.click(".answer");
  await look("the verdict");
  await tab.click(".masthead button");
  await look("the guide", "dialog");
  for (const [air, height, eye] of [["20_5", 10, 1], ["0_5_4_10", 25, 9], ["20_5_2_10_3_16", 25, 16]]) {
    await tab.visit(workshop(air, height, eye));
    await look(`the workshop at ${air}`);
    await expectMast(tab, eye, `${theme}, the workshop`);
    const labels = await tab.run(() => [...document.querySelectorAll(".marks > *")].map(it => it.ariaLabel));
    for (const label of labels) kinds.add(label.split(": ")[1]);
  }

  expect(kinds.size === 5, `${theme}: every kind of mark was looked at`);
}

for (const theme of ["light", "dark"]) {
  await withTab(async tab => {
    await forceColors(tab, theme);
    await tab.send("Emulation.setDeviceMetricsOverride", { ...windowSize, deviceScaleFactor: 1, mobile: false });
    await checkAnsweredMirage(tab, theme);
    await checkEveryScreen(tab, theme);
  });
}
