#!/usr/bin/env node
// Kills the browser just after three changes are accepted and their notices are marked as sent, and
// checks that they still are. It does the same for a printout that isn't marked yet. A page test
// can't, since its browser never crashes.
import assert from "node:assert/strict";
import { withTab } from "./support/chromium.mjs";

// These two run in the page.
async function acceptAndSendThree(find) {
  for (let at = 0; at < 3; at++) {
    (await find(".change", at)).click();
    (await find(".accept[aria-pressed=false]")).click();
    await find(".accept[aria-pressed=true]");
  }
  (await find(".notice-count")).click();
  const press = (label) =>
    [...document.querySelectorAll("button")].find((it) => it.innerText.trim() === label).click();
  await find(".letter");
  press("Mark as sent");
  await find("dialog[open]");
  press("Yes, they're sent");
  await find(".empty");
  await new Promise((resolve) => setTimeout(resolve, 2000));
}

// What a crash took is put back a moment after the page opens.
async function readProgress(find) {
  await find("[data-verdict=accepted]", 2).catch(() => {});
  const decided = (await find(".progress")).innerText.trim();
  (await find(".notice-count")).click();
  await find(".empty").catch(() => {});
  return { decided, due: (await find(".notice-count")).innerText.trim() };
}

// So do these.
async function downloadAndUndo(find) {
  (await find(".change", 6)).click();
  (await find(".accept[aria-pressed=false]")).click();
  await find(".accept[aria-pressed=true]");
  (await find(".notice-count")).click();
  await find(".letter");
  (await find(".heading button")).click();
  (await find("[aria-label=Undo]")).click();
  await find(".empty");
  await new Promise((resolve) => setTimeout(resolve, 2000));
}

async function readAnswers(find) {
  (await find(".notice-count")).click();
  await find(".empty");
  (await find(".heading button:enabled")).click();
  return [...(await find("dialog[open] footer")).children].map((it) => it.innerText.trim());
}

await withTab(process.env.SITE, async (tab) => {
  await tab.run(acceptAndSendThree);
  await tab.crash();
  assert.deepEqual(await tab.run(readProgress), { decided: "3 of 8 decided", due: "0" });
});

await withTab(process.env.SITE, async (tab) => {
  await tab.run(downloadAndUndo);
  await tab.crash();
  assert.deepEqual(await tab.run(readAnswers), ["Cancel", "Mark the 2 printed"]);
});
