#!/usr/bin/env node
// Goes round the page by its keys, and expects to see every tooltip that a mouse can.
import assert from "node:assert/strict";
import { withPage } from "./support/browser.mjs";

const focused = (page) =>
  page.until(() => {
    const element = document.activeElement;
    window.visited ??= new Set();
    const isNew = !visited.has(element);
    visited.add(element);
    return { isNew, tip: element.dataset.tip, isLast: element.textContent === "Note for the family" };
  });

// Tabs to the last control, and follows the right arrow from each one that has a tooltip.
async function tipsByKeyboard(page) {
  const tips = [];
  await page.send("Emulation.setFocusEmulationEnabled", { enabled: true });
  await page.until(() => (document.querySelector("button").focus(), true));
  for (let stops = 0; stops < 200; stops++) {
    await page.press("Tab");
    let now = await focused(page);
    if (now.isLast) return tips;
    while (now.isNew && now.tip) {
      const isShown = (tip) => document.querySelector("[role=tooltip]")?.textContent.trim() === tip;
      await page.until(isShown, now.tip);
      tips.push(now.tip);
      await page.press("ArrowRight");
      now = await focused(page);
    }
  }
  assert.fail("Tab never reached the last control");
}

await withPage(async (page) => {
  // A scroll hides a tooltip until the focus comes back to it, so the whole page is kept in view.
  await page.send("Emulation.setDeviceMetricsOverride", { width: 1400, height: 2400, deviceScaleFactor: 1, mobile: false });
  await page.click("Add to shortlist: Why the Moon changes shape");
  await page.click("Birds by ear: Radio");
  await page.click("Add to shortlist: Birds by ear");
  await page.until(() => document.querySelectorAll(".entries li").length === 2);

  const expected = await page.until(() =>
    [...document.querySelectorAll("[data-tip]")].map((element) => element.dataset.tip)
  );
  for (const sample of ["Fri 5 Feb: 20 of 60 MB", "Fri 5 Feb: 15 of 40 min", "Thu 11 Feb: 1 pack"]) {
    assert.ok(expected.some((tip) => tip.includes(sample)), `no tooltip has "${sample}"`);
  }

  const reached = await tipsByKeyboard(page);
  assert.deepEqual(expected.filter((tip) => !reached.includes(tip)), []);
});
