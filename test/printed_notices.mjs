#!/usr/bin/env node
// Prints the notices, and checks that each sheet has one family's whole notice and nothing else.
// A page test can't, since it doesn't split the page into sheets.
import assert from "node:assert/strict";
import { withTab } from "./support/chromium.mjs";
import { pageTexts, papers, squeeze } from "./support/pdf.mjs";

// The functions that take `page` run in the page, and return the notices as the screen has them.
async function openAllNotices(page) {
  await page.acceptAll();
  await page.openScreen("Notices");

  // Copying a notice shows a toast, which mustn't be printed on anyone's sheet.
  (await page.find(".letter button")).click();
  await page.find(".toast");
  return page.texts(".letter");
}

// This leaves corrections, a notice with a crossing, and a family to call.
async function openCorrections(page) {
  const smallMove = "Ivy & 9th → Ivy & 8th";
  await page.decide(smallMove, "Accept");
  for (const crossing of ["Railway at 4th Ave", "Railway at 5th Ave", "Mill Creek at Cedar St"]) {
    await page.setGuard(crossing, true);
  }
  await page.pick("label > select", "0.45 mi");
  await page.openScreen("Notices");
  await page.find(".where-to-cross");
  await page.markAsSent();

  await page.setGuard("Railway at 4th Ave", false);
  await page.decide(smallMove, "Decline");
  await page.decide("Cedar & 10th → Cedar & 8th", "Accept");
  await page.openScreen("Notices");
  await page.find(".phone-list");
  return page.texts(".letter");
}

// The family that was to be called loses its other way across, and so the bus.
async function closeLastCrossing(page) {
  await page.setGuard("Railway at 5th Ave", false);
  await page.openScreen("Notices");
  await page.find(".do-not-cross");
  return page.texts(".letter");
}

async function checkSheets(tab, notices, kinds) {
  for (const kind of kinds) {
    assert(notices.some((notice) => notice.includes(kind)), `No notice says "${kind}".`);
  }

  for (const [name, paper] of Object.entries(papers)) {
    const sheets = pageTexts(await tab.print(paper));
    console.log(`${name}: ${notices.length} notices on ${sheets.length} sheets`);
    assert.equal(sheets.length, notices.length);
    sheets.forEach((sheet, at) => assert.equal(squeeze(sheet), squeeze(notices[at])));
  }
}

await withTab(process.env.SITE, async (tab) => {
  const kinds = ["is changing", "will no longer have", "will now be a morning bus"];
  await checkSheets(tab, await tab.run(openAllNotices), kinds);
});

await withTab(process.env.SITE, async (tab) => {
  await checkSheets(tab, await tab.run(openCorrections), ["This replaces", "Cross only"]);
  await checkSheets(tab, await tab.run(closeLastCrossing), ["Do not cross: Railway at 4th Ave"]);
});
