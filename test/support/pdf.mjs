// Reads the text on each sheet of a PDF that Chromium wrote, including any that can't be seen.
import { inflateSync } from "node:zlib";

// Where the lines break depends on the paper, so text is compared without its spaces.
export const squeezed = (text) => text.normalize("NFKC").replace(/\s/g, "");

export function sheetsOf(pdf) {
  const objects = new Map();
  for (const [, id, body] of pdf.toString("latin1").matchAll(/(\d+) 0 obj\n(.*?)\nendobj/gs)) {
    objects.set(id, body);
  }
  const linked = (object, key) => objects.get(object.match(`/${key} (\\d+) 0 R`)[1]);
  const contentOf = (object) =>
    inflateSync(Buffer.from(object.match(/stream\n(.*)\nendstream/s)[1], "latin1")).toString("latin1");

  // A sheet names its fonts, and may draw other objects, which name theirs.
  function textOf(owner, content) {
    let text = "", letters;
    for (const [, font, drawn, glyphs] of content.matchAll(/\/(\w+) [\d.]+ Tf|\/(\w+) Do|<(\w+)> Tj/g)) {
      if (font) letters = lettersOf(contentOf(linked(linked(owner, font), "ToUnicode")));
      if (glyphs) text += glyphs.match(/..../g).map((glyph) => letters.get(parseInt(glyph, 16)) ?? "?").join("");
      const object = drawn && linked(owner, drawn);
      if (object?.includes("/Subtype /Form")) text += textOf(object, contentOf(object));
    }
    return text;
  }

  const sheets = [...objects.values()].filter((object) => /\/Type \/Page\b/.test(object));
  return sheets.map((sheet) => squeezed(textOf(sheet, contentOf(linked(sheet, "Contents")))));
}

// A font's table of the text that each glyph stands for. A row is for one glyph, or for a range.
function lettersOf(table) {
  const letters = new Map();
  const rows = table.split("endcodespacerange")[1].matchAll(/^<(\w+)>(?: <(\w+)>)? <(\w+)>$/gm);
  for (const [, first, last = first, text] of rows) {
    const [from, to, ...units] = [first, last, ...text.match(/..../g)].map((hex) => parseInt(hex, 16));
    for (let glyph = from; glyph <= to; glyph++) {
      letters.set(glyph, String.fromCharCode(...units.map((unit) => unit + glyph - from)));
    }
  }
  return letters;
}
