#!/usr/bin/env node
// With the system's forced colours on, every mark shows. It's judged by the pixels on the screen.
import { withPage } from "./chromium.mjs";

const headings = ["handwork", "usual_drying", "damp", "dry_book", "full_press", "no_binder", "shut"];

// The marks of a fresh page, and the fewest of each that there should be.
const named = {
  ".bar": 300,
  ".key .keyed::before": 7,
  ".now": 1,
  ".scrubber input": 1,
  ".skyline": 50,
  ".damp-spell": 1,
  ".gauge div": 3,
  ".late-job .split-bar": 5,
  ".shop-hours .split-bar": 1,
};

// These run in the page.

// Forced colours take away backgrounds. So this gives a selector for each kind of thing that has
// a background and no words, whether or not anyone thought to name it above.
function findMarks() {
  const isPainted = style =>
    style.backgroundImage !== "none" || style.backgroundColor !== "rgba(0, 0, 0, 0)";
  const kindOf = element => {
    const classes = [...element.classList].filter(name => !name.startsWith("is-"));
    return classes.length ? `.${classes.join(".")}` : `${kindOf(element.parentElement)} > ${element.localName}`;
  };

  const kinds = new Set();
  for (const element of document.querySelectorAll(".page :not(input, button)")) {
    if (!element.textContent && isPainted(getComputedStyle(element))) kinds.add(kindOf(element));
    if (isPainted(getComputedStyle(element, "::before"))) kinds.add(`${kindOf(element)}::before`);
  }
  return [...kinds];
}

function click(words) {
  [...document.querySelectorAll("button, label, button cite")].find(each => each.textContent === words).click();
}

async function untilTooltips(count) {
  while (document.querySelectorAll("[role=tooltip]").length !== count) {
    await new Promise(requestAnimationFrame);
  }
}

// Colours fade when the look changes, which would set two pictures apart. So nothing may move.
function holdStill(without) {
  const sheet = new CSSStyleSheet();
  sheet.insertRule("*, ::before, ::after { transition: none !important; animation: none !important }");
  if (without) sheet.insertRule(`${without} { visibility: hidden !important }`);
  document.adoptedStyleSheets = [sheet];
}

async function keepPicture(name, png) {
  const bytes = Uint8Array.from(atob(png), letter => letter.charCodeAt(0));
  const picture = await createImageBitmap(new Blob([bytes]));
  const pen = new OffscreenCanvas(picture.width, picture.height).getContext("2d");
  pen.drawImage(picture, 0, 0);
  (window.pictures ??= {})[name] = pen;
}

// For each match, how many pixels differ by at least this contrast ratio when it's hidden.
function pixelsOf(selector, ratio) {
  const linear = value => value <= 10 ? value / 3294.6 : ((value / 255 + 0.055) / 1.055) ** 2.4;
  const light = (data, at) =>
    0.05 + 0.2126 * linear(data[at]) + 0.7152 * linear(data[at + 1]) + 0.0722 * linear(data[at + 2]);

  return [...document.querySelectorAll(selector.replace("::before", ""))].map(element => {
    const box = element.getBoundingClientRect();
    if (box.width === 0) return 0;
    const area = [Math.round(box.x), Math.round(box.y), Math.ceil(box.width), Math.ceil(box.height)];
    const [shown, hidden] = [pictures.shown, pictures.hidden].map(pen => pen.getImageData(...area).data);
    let count = 0;
    for (let at = 0; at < shown.length; at += 4) {
      const [one, other] = [light(shown, at), light(hidden, at)];
      if (Math.max(one / other, other / one) >= ratio) count += 1;
    }
    return count;
  });
}

// The mean colour inside each match that's wide enough to judge. A key's mark is a square at the
// start of its words.
function coloursOf(selector) {
  return [...document.querySelectorAll(selector)].flatMap(element => {
    const box = element.getBoundingClientRect();
    const [width, height] = element.matches(".keyed") ? [9, 7] : [box.width, box.height];
    if (width < 9) return [];
    const top = Math.round(box.y + (box.height - height) / 2);
    const { data } = pictures.shown.getImageData(box.x + 2, top + 1, width - 3, height - 2);
    const mean = channel =>
      data.reduce((sum, value, at) => at % 4 === channel ? sum + value : sum, 0) / (data.length / 4);
    return [[0, 1, 2].map(mean)];
  });
}

// On each ruler, the colours on either side of the first closing time.
function dayAndNight() {
  return [...document.querySelectorAll(".day:first-child")].map(day => {
    const { right, y } = day.getBoundingClientRect();
    return [-3, 3].map(by => [...pictures.shown.getImageData(right + by, y + 1, 1, 1).data]);
  });
}

// From the darkest to the lightest pixel along the line of its words, out of 255.
function rangeInTooltip() {
  const { x, y, width, height } = document.querySelector("[role=tooltip]").getBoundingClientRect();
  const { data } = pictures.shown.getImageData(x + 8, y + height / 2, width - 16, 1);
  const greens = data.filter((_, at) => at % 4 === 1);
  return Math.max(...greens) - Math.min(...greens);
}

const distance = (one, other) => Math.hypot(...one.map((value, i) => value - other[i]));

await withPage(1280, 1500, async ({ send, run }) => {
  function expect(holds, complaint) {
    if (holds) return;
    console.log(complaint);
    process.exitCode = 1;
  }

  async function setLook(scheme, forced) {
    await send("Emulation.setEmulatedMedia", {
      features: [
        { name: "prefers-color-scheme", value: scheme },
        { name: "forced-colors", value: forced },
      ],
    });
  }

  async function takePicture(name, without) {
    await run(holdStill, without);
    const { data } = await send("Page.captureScreenshot", { optimizeForSpeed: true });
    await run(keepPicture, name, data);
  }

  async function measure(marks, ratio) {
    await takePicture("shown");
    const counts = {};
    for (const mark of marks) {
      await takePicture("hidden", mark);
      counts[mark] = await run(pixelsOf, mark, ratio);
    }
    return counts;
  }

  // A mark shows if it stands out by 3 to 1 over a quarter of what it paints in the ordinary look.
  // That leaves room for stripes and outlines.
  async function expectToShow(marks) {
    await setLook("light", "none");
    const ordinary = await measure(Object.keys(marks), 1.1);
    for (const scheme of ["light", "dark"]) {
      await setLook(scheme, "active");
      const forced = await measure(Object.keys(marks), 3);
      for (const [mark, fewest] of Object.entries(marks)) {
        const drawn = ordinary[mark].filter(count => count > 0).length;
        const lost = forced[mark].filter((count, i) => count < ordinary[mark][i] / 4).length;
        expect(drawn >= fewest, `the ordinary look has only ${drawn} of ${mark}`);
        expect(lost === 0, `${scheme}: ${lost} of ${drawn} ${mark} don't show`);
      }
    }
  }

  async function expectHeadingsApart(scheme) {
    await setLook(scheme, "active");
    await takePicture("shown", ".now, .due");
    const key = await run(coloursOf, ".key .keyed");
    for (const heading of headings) {
      const bars = await run(coloursOf, `:is(.bar, .split-bar span).is-${heading}`);
      const alike = bars.map(bar => headings.filter((_, i) => distance(bar, key[i]) < 50).join());
      expect(
        bars.length > 0 && alike.every(names => names === heading),
        `${scheme}: the bars of ${heading} look like the key's ${[...new Set(alike)].join(" or ")}`,
      );
    }
  }

  async function expectTooltipToShow(scheme) {
    await setLook(scheme, "active");
    const { x, y } = await run(() => document.querySelector(".bar").getBoundingClientRect().toJSON());
    await send("Input.dispatchMouseEvent", { type: "mouseMoved", x: x + 2, y: y + 2 });
    await run(untilTooltips, 1);
    await takePicture("shown");
    expect(await run(rangeInTooltip) > 150, `${scheme}: a tooltip can't be read`);
    await send("Input.dispatchMouseEvent", { type: "mouseMoved", x: 0, y: 0 });
    await run(untilTooltips, 0);
  }

  await run(holdStill);
  await expectToShow(named);
  for (const scheme of ["light", "dark"]) {
    await expectHeadingsApart(scheme);
    const rulers = await run(dayAndNight);
    expect(rulers.every(pair => distance(...pair) > 50), `${scheme}: the nights look like the days`);
    await expectTooltipToShow(scheme);
  }

  // Each set of clicks goes on from the last, to bring up more of the page.
  for (const clicks of [
    [],
    ["Tomas mends and letters", "County Atlas", "When you chose it"],
    ["A second nipping press", "Ledger"],
    ["Day book"],
  ]) {
    for (const words of clicks) await run(click, words);
    await setLook("light", "none");
    const found = await run(findMarks);
    expect(found.length >= 4, `only ${found} were found after ${clicks}`);
    await expectToShow(Object.fromEntries(found.map(mark => [mark, 1])));
  }
});
