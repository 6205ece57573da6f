#!/usr/bin/env node
// Kills Chromium just after each kind of change, and starts it again to see that the change was kept.
import assert from "node:assert/strict";
import { setTimeout as sleep } from "node:timers/promises";
import { withProfile } from "./support/browser.mjs";

const moon = "Why the Moon changes shape";

async function saveAllowance(page, megabytes) {
  await page.click("Change connection");
  await page.until(() => {
    const field = document.querySelector("dialog input");
    field.focus();
    field.select();
    return true;
  });
  await page.send("Input.insertText", { text: megabytes });
  await page.click("Save");
}

const changes = {
  "adding a lesson": (page) => page.click(`Add to shortlist: ${moon}`),
  "holding a lesson for a sibling": async (page) => {
    await page.click("Tom");
    await page.click("Needed for Tom by Mon 8 Feb");
  },
  "making room": async (page) => {
    await page.click("Make room for Build a torch");
    await page.click(`Choose to change ${moon}`);
  },
  "changing a lesson": async (page) => {
    await page.click("Remove Build a torch");
    await page.click(`Change ${moon}`);
    await page.click(`${moon}: Video`);
    await page.click("Save");
  },
  "printing a note": async (page) => {
    await page.click("Note for the family");
    await page.texts("dialog dd");
    await page.print();
    await page.click("Close");
    await page.click("Add to shortlist: Where bore water comes from");
  },
  "dismissing a note": (page) => page.click("Dismiss the warning about the note"),
  "changing a connection": (page) => saveAllowance(page, "10"),
  "putting a lesson back": async (page) => {
    await page.click("Add to shortlist: Birds by ear");
    await page.click("Remove Birds by ear");
    await page.click("Undo");
  },
  "removing a lesson": (page) => page.click(`Remove ${moon}`),
  "losing a lesson to a change of connection": async (page) => {
    await page.click("Add to shortlist: How a storm builds");
    await saveAllowance(page, "0");
    await page.texts(".notices li");
  },
};

const shown = async (page) => (await page.texts(".lane p b, .entries li, #shortlist .alert, .notices li")).join("\n");

// What a crash took comes back a moment after the page opens.
async function expectToShow(page, expected, message) {
  for (let tries = 0; tries < 100 && (await shown(page)) !== expected; tries++) await sleep(100);
  assert.equal(await shown(page), expected, message);
}

await withProfile(async (start) => {
  for (const [name, change] of Object.entries(changes)) {
    let expected;
    await start(async (browser) => {
      const page = await browser.openTab();
      const before = await shown(page);
      await change(page);
      await sleep(2000);
      expected = await shown(page);
      assert.notEqual(expected, before, `${name} changed nothing`);
      browser.endInCrash();
    });
    await start(async (browser) => expectToShow(await browser.openTab(), expected, `a crash undid ${name}`));
  }
});
