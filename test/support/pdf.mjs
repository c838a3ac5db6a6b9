// Reads the text on each page of a PDF. It knows only as much of the format as Chromium writes.
import { inflateSync } from "node:zlib";

export const papers = {
  "Letter": { paperWidth: 8.5, paperHeight: 11 },
  "A4": { paperWidth: 8.27, paperHeight: 11.69 },
  "Letter, sideways": { paperWidth: 8.5, paperHeight: 11, landscape: true },
};

// A PDF keeps no spaces between its lines, and may draw "fi" as one glyph.
export const squeeze = (text) => text.normalize("NFKC").replace(/\s/g, "");

export function pageTexts(pdf) {
  const found = pdf.toString("latin1").matchAll(/^(\d+) 0 obj\n(.*?)\nendobj$/gms);
  const objects = new Map([...found].map(([, number, body]) => [number, body]));
  const follow = (object, key) => objects.get(object.match(`/${key} (\\d+) 0 R`)[1]);

  function pagesUnder(node) {
    const kids = node.match(/\/Kids \[(.*?)\]/s)?.[1].match(/\d+(?= 0 R)/g);
    return kids ? kids.flatMap((number) => pagesUnder(objects.get(number))) : [node];
  }

  // Tf picks a font, and Tj draws some of its glyphs.
  function textOn(page) {
    let text = "";
    let glyphs;
    const drawing = streamOf(follow(page, "Contents"));
    for (const [, font, codes] of drawing.matchAll(/\/(\w+) [\d.]+ Tf|<(\w+)> Tj/g)) {
      if (font) glyphs = readGlyphs(streamOf(follow(follow(page, font), "ToUnicode")));
      else text += codes.replace(glyphs.pattern, (code) => glyphs.texts.get(parseInt(code, 16)));
    }
    return text;
  }

  const catalog = [...objects.values()].find((object) => object.includes("/Type /Catalog"));
  return pagesUnder(follow(catalog, "Pages")).map(textOn);
}

function streamOf(object) {
  const packed = object.match(/stream\n(.*)\nendstream/s)[1];
  return inflateSync(Buffer.from(packed, "latin1")).toString("latin1");
}

// A font's table starts with the range of its codes. Each later row is "<code> <text>", or
// "<first code> <last code> <first text>".
function readGlyphs(table) {
  const [range, ...rows] = table.matchAll(/^<(\w+)>(?: <(\w+)>)? <(\w+)>$/gm);
  const texts = new Map();
  for (const [, first, last = first, text] of rows) {
    const units = text.match(/..../g).map((unit) => parseInt(unit, 16));
    for (let code = parseInt(first, 16); code <= parseInt(last, 16); code++) {
      texts.set(code, String.fromCharCode(...units));
      units[units.length - 1]++;
    }
  }
  return { texts, pattern: new RegExp(`.{${range[1].length}}`, "g") };
}
