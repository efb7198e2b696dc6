#!/usr/bin/env node
// Prints the built page to Letter sheets with Chromium's default margins, and reads them back.
import assert from "node:assert/strict";
import { withTab } from "./chromium.mjs";
import { sheetsOf } from "./pdf_text.mjs";

const limits = [
  "Steepest slope 8.33 %", "Most rise between landings 30 in", "Shortest landing 60 in",
  "Shortest curb-ramp landing 48 in", "Steepest landing 2.08 %", "Steepest crossing 5 %", "Tallest lip 0.25 in",
  "Deepest hollow 0.25 in", "Measuring", "Straightedge length 24 in", "A ramp is steeper than 5 %",
  "A step is taller than 2 in",
];

const upTo = count => Array.from({ length: count }, (_, i) => i);
const feet = inches => `${(inches / 12).toFixed(2)} ft`;
const button = label => `[...document.querySelectorAll("button")].find(one => one.textContent.includes("${label}"))`;

// Level ground with lips of 0.5 in, up and down by turns, 5 ft apart. Each mark is a foot long.
async function open(tab, lips, marks) {
  const heights = upTo(Math.max(60 * lips + 60, 12 * marks) + 1)
    .map(inch => `${inch},${(Math.min(lips, Math.floor((inch - 1) / 60)) % 2 > 0) / 2}`);
  const upload = { name: "Lips", text: heights.join("\n"), station_unit: "inches", height_unit: "inches" };
  await tab.run(`localStorage.clear(); localStorage.route = ${JSON.stringify(JSON.stringify({ upload }))}`);
  await tab.load();
  if (marks === 0) return;

  // The page saves the first mark under its route's id, and the rest are put beside that one.
  await tab.run(`${button("Add a mark")}.click()`);
  await tab.until(`document.querySelector(".mark-form")`);
  await tab.run(`document.querySelectorAll(".mark-form input").forEach((field, i) => {
    field.value = i;
    for (const event of ["input", "change"]) field.dispatchEvent(new Event(event, { bubbles: true }));
  })`);
  await tab.run(`${button("Save the mark")}.click()`);
  await tab.until(`localStorage.marks?.includes("crossing")`);
  const saved = JSON.parse(await tab.run("localStorage.marks"));
  saved.routes[0].marks.all = upTo(marks).map(i => ({ kind: "crossing", span: { from: 304800 * i, to: 304800 * (i + 1) } }));
  await tab.run(`localStorage.marks = ${JSON.stringify(JSON.stringify(saved))}`);
  await tab.load();
}

// The text as it's read, a line at a time from the top of each sheet, without its spaces.
function readingOf(sheets) {
  return sheets.flatMap(runs => {
    const lines = [];
    for (const run of runs.toSorted((one, other) => one.y - other.y)) {
      if (!(run.y - lines.at(-1)?.[0].y < 4)) lines.push([]);
      lines.at(-1).push(run);
    }
    return lines.flatMap(line => line.sort((one, other) => one.x - other.x).map(run => run.text));
  }).join("").replaceAll(" ", "");
}

function expectInTurn(sheets, texts, name) {
  const reading = readingOf(sheets);
  let at = 0;
  for (const text of texts) {
    at = reading.indexOf(text.replaceAll(" ", ""), at);
    assert(at >= 0, `${name}: “${text}” isn't in its place`);
  }
}

// The pairs of texts that are printed over each other.
function overlapsOn(runs) {
  const isOver = (one, other) =>
    one.x < other.right && other.x < one.right && Math.abs(one.y - other.y) < 0.7 * Math.min(one.size, other.size);
  return runs.flatMap((one, i) => runs.slice(0, i).filter(other => isOver(one, other)).map(other => [other.text, one.text]));
}

async function check(tab, { lips, marks = 0, showsParts = false }) {
  const name = `${lips} lips and ${marks} marks${showsParts ? ", with the parts showing" : ""}`;
  await open(tab, lips, marks);
  if (showsParts) {
    await tab.run(`${button("Parts of the route")}.click()`);
    await tab.until(`document.querySelector("#parts")`);
  }

  const sheets = sheetsOf(Buffer.from((await tab.send("Page.printToPDF", {})).data, "base64"));
  const crossings = upTo(marks).map(i => `Crossing ${feet(12 * i)} ${feet(12 * i + 12)}`);
  const findings = upTo(lips).map(i => `${i + 1} Lip ${feet(60 * i + 60)} ${feet(60 * i + 61)} 0.50 in at most 0.25 in`);
  expectInTurn(sheets, [
    ...crossings.map(row => `${row} – at most 5%`),
    ...showsParts ? ["Parts of the route", ...crossings] : findings,
    "One line of heights says nothing of cross slope, width or handrails. Check those on site.",
    "Your limits",
    ...limits,
  ], name);
  sheets.forEach((runs, i) => {
    assert(runs.length > 0, `${name}: sheet ${i + 1} is blank`);
    assert.deepEqual(overlapsOn(runs), [], `${name}: sheet ${i + 1} has text over text`);
  });
}

const routes = [
  { lips: 100 }, { lips: 40 }, { lips: 300 }, { lips: 8, marks: 80 },
  // A sheet holds fewer than 26 rows, so each list ends at every place on one.
  ...upTo(26).flatMap(i => [{ lips: 30 + i }, { lips: i, marks: 30 + i, showsParts: i % 2 === 1 }]),
  { lips: 0 }, { lips: 0, marks: 200, showsParts: true },
];

await withTab(process.env.SITE, async tab => {
  for (const route of routes) await check(tab, route);
});
