// Reads where the text is on each sheet of a PDF that Chromium wrote.
import { inflateSync } from "node:zlib";

// Each sheet is a list of runs of text. A run's x and y are in points from the sheet's top left.
export function sheetsOf(pdf) {
  const objects = new Map();
  for (const [, id, body] of pdf.toString("latin1").matchAll(/(\d+) 0 obj\n(.*?)\nendobj/gs)) objects.set(id, body);
  const referred = (body, key) => objects.get(body.match(new RegExp(`/${key} (\\d+) 0 R`))[1]);
  const pagesUnder = node => {
    const kids = node.match(/\/Kids \[(.*?)\]/s);
    return kids ? [...kids[1].matchAll(/(\d+) 0 R/g)].flatMap(([, id]) => pagesUnder(objects.get(id))) : [node];
  };
  const catalog = [...objects.values()].find(body => body.includes("/Type /Catalog"));
  return pagesUnder(referred(catalog, "Pages")).map(page => {
    const fonts = {};
    for (const [, name] of page.matchAll(/\/(F\d+) \d+ 0 R/g)) {
      fonts[name] = lettersOf(streamOf(referred(referred(page, name), "ToUnicode")));
    }
    const height = Number(page.match(/\/MediaBox \[0 0 \S+ (\S+)\]/)[1]);
    return runsOf(streamOf(referred(page, "Contents")), fonts, height);
  });
}

function streamOf(body) {
  const stream = body.match(/stream\n(.*)\nendstream/s)[1];
  return body.includes("/FlateDecode") ? inflateSync(Buffer.from(stream, "latin1")).toString("latin1") : stream;
}

function lettersOf(table) {
  const letters = new Map();
  for (const line of table.slice(table.indexOf("endcodespacerange")).split("\n")) {
    const codes = [...line.matchAll(/<(\w+)>/g)].map(([, hex]) => hex);
    const text = Buffer.from(codes.at(-1) ?? "", "hex").swap16().toString("utf16le");
    const [first, last] = codes.map(hex => parseInt(hex, 16));
    if (codes.length === 2) letters.set(first, text);
    for (let glyph = first; codes.length === 3 && glyph <= last; glyph++) {
      letters.set(glyph, String.fromCharCode(text.charCodeAt(0) + glyph - first));
    }
  }
  return letters;
}

const times = ([a, b, c, d, e, f], [g, h, i, j, k, l]) =>
  [a * g + b * i, a * h + b * j, c * g + d * i, c * h + d * j, e * g + f * i + k, e * h + f * j + l];

function runsOf(content, fonts, height) {
  const runs = [], saved = [];
  let page = [1, 0, 0, 1, 0, 0], line, font, size, run, operands = [];
  for (const token of content.split(/\s+/)) {
    if (!/^[A-Za-z]/.test(token)) { operands.push(token); continue; }
    const numbers = operands.map(Number);
    if (token === "q") saved.push(page);
    if (token === "Q") page = saved.pop();
    if (token === "cm") page = times(numbers.slice(-6), page);
    if (token === "Tf") [font, size] = [fonts[operands.at(-2).slice(1)], numbers.at(-1)];
    if (token === "Tm") [line, run] = [numbers.slice(-6), null];
    if (token === "Td") line = times([1, 0, 0, 1, ...numbers.slice(-2)], line);
    if (token === "Tj") {
      const [scale, , , , x, y] = times(line, page);
      const glyphs = operands.at(-1).match(/\w{4}/g);
      if (!run) runs.push(run = { text: "", x, y: height - y, size: size * scale });
      run.text += glyphs.map(hex => font.get(parseInt(hex, 16))).join("").normalize("NFKC");
      // Few letters are narrower than this, so it doesn't reach past the run's true end.
      run.right = x + 0.3 * run.size * glyphs.length;
    }
    operands = [];
  }
  return runs;
}
