#!/usr/bin/env node
// Prints the note for the family to PDF, and reads back every sheet.
import assert from "node:assert/strict";
import { withPage } from "./support/browser.mjs";
import { sheetsOf, squeezed } from "./support/pdf.mjs";

// A note of two lines is one sheet.
await withPage(async (page) => {
  await page.click("Add to shortlist: Why the Moon changes shape");
  await page.click("Note for the family");
  await page.texts("dialog dd");
  assert.deepEqual(sheetsOf(await page.print()), [
    squeezed(`
      February's lessons for Gidgee Downs
      Fri 5 Feb   Downloaded overnight: “Why the Moon changes shape” for Ruby (Video)
      Thu 11 Feb  On the mail plane: “Why the Moon changes shape” for Ruby (Moon diary, optional)
    `),
  ]);
});
