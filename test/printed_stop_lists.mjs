#!/usr/bin/env node
// Prints the stop lists, and checks that every stop, child and flag reaches the paper.
// A long table draws only the rows in view, so this also prints a bus that calls at every corner.
import assert from "node:assert/strict";
import { withTab } from "./support/chromium.mjs";
import { pageTexts, papers, squeeze } from "./support/pdf.mjs";

// As in "7:42Elm&2ndAnaandHanaDang;AmirDubois".
const stopAndRiders = /\d:\d\d[A-Z][a-z]+&\d+\D+/g;

// The functions that take `page` run in the page.
async function giveEveryCornerToBusOne(page) {
  const [streets, avenues] = ["select[aria-label=Street]", "select[aria-label=Avenue]"];
  await page.openScreen("Edit proposal");
  for (const street of page.texts(`${streets} option`)) {
    await page.pick(streets, street);
    for (const avenue of page.texts(`${avenues} option`)) {
      await page.pick(avenues, avenue);
      await page.press("Bus 1");
    }
  }
}

// Returns the downloaded spreadsheet, which the paper has to agree with.
async function openStopLists(page) {
  await page.openScreen("Stop lists");
  await page.find(".stop-list");
  let downloaded;
  const create = URL.createObjectURL;
  URL.createObjectURL = (file) => create((downloaded = file));
  await page.press("Download CSV");
  return downloaded.text();
}

async function checkPrint(tab, stopCount) {
  await tab.run((page) => page.acceptAll());
  const sheet = await tab.run(openStopLists);
  const rows = sheet.replaceAll('"', "").trim().split(/\r?\n/).slice(1).map((it) => it.split(","));
  assert.equal(rows.length, 87);
  assert(rows.some((row) => row.at(-2)), "No bus is overloaded.");

  for (const [name, paper] of Object.entries(papers)) {
    const text = squeeze(pageTexts(await tab.print(paper)).join(""));
    const stops = text.match(stopAndRiders);
    console.log(`${name}: ${stops.length} stops`);
    assert.equal(stops.length, stopCount);
    for (const [bus, pickup, stop, , child, , , warning] of rows) {
      const line = bus === "Unserved"
        ? text.match(/Unserved:.*?Bus1/)[0]
        : stops.find((it) => it.startsWith(squeeze(pickup + stop)));
      assert(child.split(" ").every((word) => line?.includes(word)), `${child} isn't printed.`);
      assert(text.includes(squeeze(warning)), `"${warning}" isn't printed.`);
    }
  }
}

await withTab(process.env.SITE, async (tab) => {
  await checkPrint(tab, 18);
  await tab.run(giveEveryCornerToBusOne);
  await checkPrint(tab, 99);
});
