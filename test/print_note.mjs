#!/usr/bin/env node
// Prints the note for the family to PDF, and reads back every sheet.
import assert from "node:assert/strict";
import { withPage } from "./support/browser.mjs";
import { sheetsOf, squeezed } from "./support/pdf.mjs";

const shortBox = "Short, for a text message";

// A margin doesn't spill onto a blank sheet, when the last line only just fits.
async function expectNoBlankSheet(page) {
  for (let paperHeight = 2; paperHeight < 3; paperHeight += 0.05) {
    const sheets = sheetsOf(await page.print({ paperHeight }));
    assert.ok(!sheets.includes(""), `on paper ${paperHeight.toFixed(2)} inches high, a sheet is blank`);
  }
}

// A note of two lines is one sheet.
await withPage(async (page) => {
  await page.click("Add to shortlist: Why the Moon changes shape");
  await page.click("Note for the family");
  await page.texts("dialog dd");
  assert.deepEqual(sheetsOf(await page.print()), [
    squeezed(`
      February's lessons for Gidgee Downs
      Fri 5 Feb   Downloaded overnight: “Why the Moon changes shape” for Ruby (Video)
      Thu 11 Feb  On the mail plane: “Why the Moon changes shape” for Ruby (Moon diary, optional)
    `),
  ]);

  await expectNoBlankSheet(page);
});

// The short note is printed while it's shown, without its checkbox.
await withPage(async (page) => {
  for (const label of ["Jarrah", "Everything", "Due Wed 10 Feb"]) await page.click(label);
  for (const [title, version] of [["Why the Moon changes shape", "Radio + print"], ["Fractions of a damper", "Printed pack"]]) {
    await page.click(`${title}: ${version}`);
    await page.click(`Add to shortlist: ${title}`);
  }

  await page.click("Note for the family");
  await page.click(shortBox);
  await page.texts("dialog li");
  assert.deepEqual(sheetsOf(await page.print()), [
    squeezed(`
      February's lessons for Mulga Bore
      Wed 3 Feb: Why the Moon changes shape (Moon cards); Fractions of a damper (Workbook)
      Mon 8 Feb: 9:00 am Why the Moon changes shape (Broadcast)
    `),
  ]);

  await expectNoBlankSheet(page);
});

// A printout says to wait for the pictures, as the screen does.
await withPage(async (page) => {
  for (const label of ["Isla", "Maths", "Due Fri 19 Feb", "Fencing a paddock: Audio + print"]) await page.click(label);
  await page.click("Add to shortlist: Fencing a paddock");
  await page.click("Note for the family");
  await page.texts("dialog dd");
  assert.deepEqual(sheetsOf(await page.print()), [
    squeezed(`
      February's lessons for Coolibah Flats
      Tue 2 Feb   Downloaded overnight: “Fencing a paddock” for Isla (Recording). Wait for the pictures on Fri 19 Feb.
      Fri 19 Feb  On the mail plane: “Fencing a paddock” for Isla (Paddock plans)
    `),
  ]);

  await page.click(shortBox);
  await page.texts("dialog li");
  assert.deepEqual(sheetsOf(await page.print()), [
    squeezed(`
      February's lessons for Coolibah Flats
      Tue 2 Feb: Fencing a paddock (Recording, Isla, wait until Fri 19 Feb for its pictures)
      Fri 19 Feb: Fencing a paddock (Paddock plans, Isla)
    `),
  ]);
});

// A copy that the browser refuses leaves the earlier note as the one that the family has.
await withPage(async (page) => {
  const warning = "The family's note has changed since you printed or copied it.";
  await page.click("Add to shortlist: Why the Moon changes shape");
  await page.click("Note for the family");
  await page.texts("dialog dd");
  await page.print();
  await page.click("Close");
  await page.click("Add to shortlist: Birds by ear");
  assert.deepEqual(await page.texts("#shortlist .alert p"), [warning]);

  await page.until(() => {
    navigator.clipboard.writeText = () => Promise.reject(Error("refused"));
    document.execCommand = () => false;
    return true;
  });
  await page.click("Note for the family");
  await page.click("Copy");
  await page.until(() => document.body.textContent.includes("This browser wouldn't copy the note."));
  assert.deepEqual(await page.texts("#shortlist .alert p"), [warning]);
});

const papers = {
  A4: { paperWidth: 8.27, paperHeight: 11.69 },
  "Letter, sideways, with backgrounds": { landscape: true, printBackground: true },
  A5: { paperWidth: 5.83, paperHeight: 8.27 },
};

// Whatever is behind or above the note, the sheets hold just its text, and each holds some of it.
async function expectTheNoteAlone(page, situation) {
  const note = await page.texts("dialog h2, dialog dt, dialog dd, dialog li");
  for (const [name, paper] of Object.entries(papers)) {
    const sheets = sheetsOf(await page.print(paper));
    assert.ok(sheets.join("") === squeezed(note.join("")), `${situation}, on ${name}: it isn't just the note`);
    assert.ok(!sheets.includes(""), `${situation}, on ${name}: a sheet is blank`);
  }
}

// The note grows to the whole library, so that it ends at many places on a sheet.
await withPage(async (page) => {
  await page.click("Everything");
  await page.click("Due Sun 28 Feb");
  const titles = await page.texts("ul.offered h3");
  assert.equal(titles.length, 24);
  for (const title of titles) {
    // The lightest version leaves room for the rest.
    await page.until((title) => {
      const versions = [...document.querySelectorAll(`[aria-label="Versions of ${title}"] input`)];
      versions.at(-1).click();
      return true;
    }, title);
    await page.click(`Add to shortlist: ${title}`);
    await page.click("Note for the family");
    await expectTheNoteAlone(page, `up to “${title}”`);
    await page.click("Close");
  }

  await page.click("Note for the family");
  await page.click(shortBox);
  await page.texts("dialog li");
  await expectTheNoteAlone(page, "the whole library, in short");
  await page.click("Close");

  await page.click(`Remove ${titles[0]}`);
  await page.click("Note for the family");
  await page.click("Copy");
  await page.until(() => /Removed “.*(is copied|wouldn't copy)|(is copied|wouldn't copy).*Removed “/s.test(document.body.textContent));
  await expectTheNoteAlone(page, "with toasts showing");

  await page.send("Emulation.setDeviceMetricsOverride", { width: 360, height: 640, deviceScaleFactor: 1, mobile: true });
  await page.until(() => (document.querySelector("dialog").scrollTop = 500));
  await expectTheNoteAlone(page, "scrolled down, on a phone");
});
