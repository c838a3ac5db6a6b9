#!/usr/bin/env node
// Kills the browser just after three changes are accepted, and checks that they still are.
// A page test can't, since its browser never crashes.
import assert from "node:assert/strict";
import { withTab } from "./support/chromium.mjs";

// These two run in the page.
async function acceptThree(find) {
  for (let at = 0; at < 3; at++) {
    (await find(".change", at)).click();
    (await find(".accept[aria-pressed=false]")).click();
    await find(".accept[aria-pressed=true]");
  }
  await new Promise((resolve) => setTimeout(resolve, 2000));
}

// What a crash took is put back a moment after the page opens.
async function readProgress(find) {
  await find("[data-verdict=accepted]", 2).catch(() => {});
  return (await find(".progress")).innerText.trim();
}

await withTab(process.env.SITE, async (tab) => {
  await tab.run(acceptThree);
  await tab.crash();
  assert.equal(await tab.run(readProgress), "3 of 8 decided");
});
