#!/usr/bin/env node
// Prints more findings than a data table alone would. It takes about three minutes:
//     stet build && SITE=site/tmp/site slow/long_printout.mjs
import assert from "node:assert/strict";
import { withTab } from "../test/chromium.mjs";
import { sheetsOf } from "../test/pdf_text.mjs";

const lips = 10_100;

await withTab(process.env.SITE, async tab => {
  const heights = Array.from({ length: 2 * lips }, (_, i) => `${36 * (i >> 1) + i % 2},${((i + 1) >> 1) % 2}`);
  const upload = { name: "Lips", text: heights.join("\n"), station_unit: "inches", height_unit: "inches" };
  await tab.run(`localStorage.route = ${JSON.stringify(JSON.stringify({ upload }))}`);
  await tab.load();

  const sheets = sheetsOf(Buffer.from((await tab.send("Page.printToPDF", {})).data, "base64"));
  const counts = sheets.map(runs => runs.filter(run => run.text === "Lip").length);
  assert.equal(counts.reduce((sum, count) => sum + count), lips);
  assert(counts.slice(0, -2).every(count => count > 0), "a sheet in the list has no finding on it");
  assert(sheets.at(-1).some(run => run.text === "Your limits"));
});
