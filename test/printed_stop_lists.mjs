#!/usr/bin/env node
// Prints the stop lists, and checks that every stop, child and flag reaches the paper.
// A long table draws only the rows in view, so this also prints a bus that calls at every corner.
import assert from "node:assert/strict";
import { withTab } from "./support/chromium.mjs";
import { pageTexts, papers, squeeze } from "./support/pdf.mjs";

// As in "7:42Elm&2ndAnaandHanaDang;AmirDubois".
const stopAndRiders = /\d:\d\d[A-Z][a-z]+&\d+\D+/g;

// These three run in the page.
async function acceptAll(find) {
  (await find("[role=tab]", 0)).click();
  await find(".change");
  for (let at = 0; at < document.querySelectorAll(".change").length; at++) {
    (await find(".change", at)).click();
    (await find(".accept")).click();
    await find("[data-verdict=accepted]", at);
  }
}

async function giveEveryCornerToBusOne(find) {
  (await find("[role=tab]", 1)).click();
  for (let corner = 0; corner < 99; corner++) {
    for (const [label, value] of [["Street", corner % 9], ["Avenue", corner % 11]]) {
      const select = await find(`select[aria-label=${label}]`);
      select.value = value;
      select.dispatchEvent(new Event("input", { bubbles: true }));
      select.dispatchEvent(new Event("change", { bubbles: true }));
    }
    (await find(".segmented button", 1)).click();
  }
}

// Returns the downloaded spreadsheet, which the paper has to agree with.
async function openStopLists(find) {
  (await find("[role=tab]", 2)).click();
  await find(".stop-list");
  const button = await find(".heading button");
  return new Promise((resolve) => {
    const create = URL.createObjectURL;
    URL.createObjectURL = (file) => (resolve(file.text()), create(file));
    button.click();
  });
}

async function checkPrint(tab, stopCount) {
  await tab.run(acceptAll);
  const sheet = await tab.run(openStopLists);
  const rows = sheet.replaceAll('"', "").trim().split(/\r?\n/).slice(1).map((it) => it.split(","));
  assert.equal(rows.length, 87);
  assert(rows.some((row) => row.at(-2)), "No bus is overloaded.");

  for (const [name, paper] of Object.entries(papers)) {
    const text = squeeze(pageTexts(await tab.print(paper)).join(""));
    const stops = text.match(stopAndRiders);
    console.log(`${name}: ${stops.length} stops`);
    assert.equal(stops.length, stopCount);
    for (const [bus, pickup, stop, , child, , , warning] of rows) {
      const line = bus === "Unserved"
        ? text.match(/Unserved:.*?Bus1/)[0]
        : stops.find((it) => it.startsWith(squeeze(pickup + stop)));
      assert(child.split(" ").every((word) => line?.includes(word)), `${child} isn't printed.`);
      assert(text.includes(squeeze(warning)), `"${warning}" isn't printed.`);
    }
  }
}

await withTab(process.env.SITE, async (tab) => {
  await checkPrint(tab, 18);
  await tab.run(giveEveryCornerToBusOne);
  await checkPrint(tab, 99);
});
