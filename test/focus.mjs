#!/usr/bin/env node
// Tabs through each screen and back, in windows of many sizes, and expects to see every stop.
import assert from "node:assert/strict";
import { withPage } from "./support/browser.mjs";

const windows = [[1366, 650], [1366, 768], [1280, 560], [1024, 420], [900, 600], [390, 800], [320, 568]];

// This runs in the page. It asks the browser what's on top, so it doesn't matter what's in the way.
async function lookAtFocus(last) {
  await new Promise(requestAnimationFrame);
  const control = document.activeElement;
  if (control === document.body) return null;

  // These two stops aren't controls, and can be taller than the window.
  if (control.matches("[role=tabpanel], .sheet")) return { isSeen: true };

  const isSeen = (element) =>
    [...element.getClientRects()].every(({ left, top, width, height }) => {
      // These miss the corners, which may be rounded.
      const points = [[width / 2, 1], [width / 2, height - 1], [1, height / 2], [width - 1, height / 2]];
      return points.every(([x, y]) => element.contains(document.elementFromPoint(left + x, top + y)));
    });

  const title = control.closest(".entries li")?.querySelector("b");
  const name = control.ariaLabel ?? control.textContent;
  return { name, isSeen: isSeen(control) && (!title || isSeen(title)), isLast: control.matches(last) };
}

const hidden = [];

// Goes from the control that `first` selects to the one that `last` does, and back.
async function tabThrough(page, screen, first, last) {
  const expression = `(${lookAtFocus})(${JSON.stringify(last)})`;
  for (const [width, height] of windows) {
    async function step(shift) {
      await page.press("Tab", { shift });
      const { result } = await page.send("Runtime.evaluate", { expression, awaitPromise: true, returnByValue: true });
      const stop = result.value ?? assert.fail(`${screen}: Tab left the page`);
      if (!stop.isSeen) hidden.push(`${screen}, ${width} by ${height}, ${shift ? "Shift+Tab" : "Tab"}: ${stop.name}`);
      return stop;
    }

    await page.send("Emulation.setDeviceMetricsOverride", { width, height, deviceScaleFactor: 1, mobile: false });
    await page.until((first) => (document.querySelector(first).focus(), true), first);
    let stops = 1;
    while (!(await step(false)).isLast) stops++;
    while (stops-- > 0) await step(true);
  }
}

await withPage(async (page) => {
  await page.send("Emulation.setFocusEmulationEnabled", { enabled: true });
  for (const label of ["Everything", "Due Sun 28 Feb"]) await page.click(label);
  for (const title of (await page.texts("ul.offered h3")).slice(0, 10)) await page.click(`Add to shortlist: ${title}`);
  await page.click("Science");
  await tabThrough(page, "a long shortlist", "button", "#shortlist .primary");

  await page.click("Note for the family");
  await tabThrough(page, "the note", "dialog input", "dialog .primary");
  await page.print();
  await page.click("Close");

  await page.click("English");
  await page.click("Add to shortlist: A letter to the city");
  await page.texts("#shortlist .alert");
  await tabThrough(page, "the warning about the note", "[role=tab]", "#shortlist .primary");

  await page.click("Change Build a torch");
  await tabThrough(page, "Change", "dialog select", "dialog .primary");
  await page.click("Cancel");

  await page.click("Change connection");
  await tabThrough(page, "Change connection", "dialog input", "dialog .primary");
  await page.click("Cancel");

  await page.click("Make room for Bush ballads aloud");
  await tabThrough(page, "Make room", "dialog button", "dialog footer button");
  await page.click("Close");

  await page.click("For the whole class");
  await tabThrough(page, "the class's table", "[role=tab]", "tbody tr:last-child td:last-child button");
});

assert.deepEqual(hidden, []);
