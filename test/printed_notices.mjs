#!/usr/bin/env node
// Prints the notices, and checks that each sheet has one family's whole notice and nothing else.
// A page test can't, since it doesn't split the page into sheets.
import assert from "node:assert/strict";
import { withTab } from "./support/chromium.mjs";
import { pageTexts, papers, squeeze } from "./support/pdf.mjs";

// This runs in the page. It accepts every change, and returns the notices as the screen has them.
async function openAllNotices(find) {
  await find(".change");
  for (let at = 0; at < document.querySelectorAll(".change").length; at++) {
    (await find(".change", at)).click();
    (await find(".accept[aria-pressed=false]")).click();
    await find(".accept[aria-pressed=true]");
  }
  (await find(".notice-count")).click();

  // Copying a notice shows a toast, which mustn't be printed on anyone's sheet.
  (await find(".letter button")).click();
  await find(".toast");
  return [...document.querySelectorAll(".letter")].map((letter) => letter.innerText);
}

await withTab(process.env.SITE, async (tab) => {
  const notices = await tab.run(openAllNotices);
  for (const kind of ["is changing", "will no longer have", "will now be a morning bus"]) {
    assert(notices.some((notice) => notice.includes(kind)), `No notice says "${kind}".`);
  }

  for (const [name, paper] of Object.entries(papers)) {
    const sheets = pageTexts(await tab.print(paper));
    console.log(`${name}: ${notices.length} notices on ${sheets.length} sheets`);
    assert.equal(sheets.length, notices.length);
    sheets.forEach((sheet, at) => assert.equal(squeeze(sheet), squeeze(notices[at])));
  }
});
