#!/usr/bin/env node
// Prints the notices, and checks that each sheet has one family's whole notice and nothing else.
// A page test can't, since it doesn't split the page into sheets.
import assert from "node:assert/strict";
import { withTab } from "./support/chromium.mjs";
import { pageTexts, papers, squeeze } from "./support/pdf.mjs";

// This runs in the page. It accepts every change, and returns the notices as the screen has them.
async function openAllNotices(find) {
  await find(".change");
  for (let at = 0; at < document.querySelectorAll(".change").length; at++) {
    (await find(".change", at)).click();
    (await find(".accept[aria-pressed=false]")).click();
    await find(".accept[aria-pressed=true]");
  }
  (await find(".notice-count")).click();

  // Copying a notice shows a toast, which mustn't be printed on anyone's sheet.
  (await find(".letter button")).click();
  await find(".toast");
  return [...document.querySelectorAll(".letter")].map((letter) => letter.innerText);
}

// This runs in the page too. It leaves corrections, a notice with a crossing, and a family to call.
async function openCorrections(find) {
  const click = async (selector, at) =>
    (await find(selector, at)).dispatchEvent(new MouseEvent("click", { bubbles: true }));
  const press = (label) =>
    [...document.querySelectorAll("button")].find((it) => it.innerText.trim() === label).click();
  const [review, editor, notices] = [0, 1, 3].map((at) => () => click("[role=tab]", at));
  async function decide(at, verdict) {
    await review();
    await click(".change", at);
    await find(`.change:nth-of-type(${at + 2})[aria-current=true]`);
    await click(`.${verdict}[aria-pressed=false]`);
    await find(`.${verdict}[aria-pressed=true]`);
  }

  await decide(6, "accept");
  await editor();
  for (const crossing of ["Railway at 4th Ave", "Railway at 5th Ave", "Mill Creek at Cedar St"]) {
    await click(`[data-tip='${crossing}: forbidden']`);
    await find(`[data-tip='${crossing}: guarded']`);
  }
  const limit = await find("label > select");
  limit.selectedIndex = 9;
  limit.dispatchEvent(new Event("change", { bubbles: true }));
  await notices();
  await find(".where-to-cross");
  press("Mark as sent");
  await find("dialog[open]");
  press("Yes, they're sent");
  await find(".empty");

  await editor();
  await click("[data-tip='Railway at 4th Ave: guarded']");
  await decide(6, "decline");
  await decide(3, "accept");
  await notices();
  await find(".call-list");
  return [...document.querySelectorAll(".letter")].map((letter) => letter.innerText);
}

// And so does this. The family that was to be called loses its other way across, and so the bus.
async function closeLastCrossing(find) {
  (await find("[role=tab]", 1)).click();
  const guard = await find("[data-tip='Railway at 5th Ave: guarded']");
  guard.dispatchEvent(new MouseEvent("click", { bubbles: true }));
  (await find("[role=tab]", 3)).click();
  await find(".do-not-cross");
  return [...document.querySelectorAll(".letter")].map((letter) => letter.innerText);
}

async function checkSheets(tab, notices, kinds) {
  for (const kind of kinds) {
    assert(notices.some((notice) => notice.includes(kind)), `No notice says "${kind}".`);
  }

  for (const [name, paper] of Object.entries(papers)) {
    const sheets = pageTexts(await tab.print(paper));
    console.log(`${name}: ${notices.length} notices on ${sheets.length} sheets`);
    assert.equal(sheets.length, notices.length);
    sheets.forEach((sheet, at) => assert.equal(squeeze(sheet), squeeze(notices[at])));
  }
}

await withTab(process.env.SITE, async (tab) => {
  const kinds = ["is changing", "will no longer have", "will now be a morning bus"];
  await checkSheets(tab, await tab.run(openAllNotices), kinds);
});

await withTab(process.env.SITE, async (tab) => {
  await checkSheets(tab, await tab.run(openCorrections), ["This replaces", "Cross only"]);
  await checkSheets(tab, await tab.run(closeLastCrossing), ["Do not cross: Railway at 4th Ave"]);
});
