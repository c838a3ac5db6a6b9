#!/usr/bin/env node
// Kills the browser just after three changes are accepted and their notices are marked as sent, and
// checks that they still are. It does the same for a printout that isn't marked yet. A page test
// can't, since its browser never crashes.
import assert from "node:assert/strict";
import { setTimeout as sleep } from "node:timers/promises";
import { withTab } from "./support/chromium.mjs";

// What outlasts a crash is the copy in IndexedDB that Stet makes after each save. Nothing on the
// page shows when that's written, so this allows it time.
const copyingMs = 2000;

async function saveAndCrash(tab, steps) {
  await tab.run(steps);
  await sleep(copyingMs);
  await tab.crash();
}

// The functions that take `page` run in the page.
async function acceptAndSendThree(page) {
  for (const title of ["Alder & 6th + Birch & 5th", "Cedar & 1st + Cedar & 3rd", "Cedar & 4th"]) {
    await page.decide(title, "Accept");
  }
  await page.markAsSent();
}

// What a crash took is put back a moment after the page opens. If it never is, the assertion says
// more than a timeout would.
async function readProgress(page) {
  await page.find("[data-verdict=accepted]", 2).catch(() => {});
  const [decided] = page.texts(".progress");
  await page.openScreen("Notices");
  await page.find(".empty").catch(() => {});
  return { decided, due: page.texts(".notice-count")[0] };
}

async function downloadAndUndo(page) {
  await page.decide("Ivy & 9th → Ivy & 8th", "Accept");
  await page.openScreen("Notices");
  await page.press("Download text");
  await page.press("Undo");
  await page.find(".empty");
}

async function readAnswers(page) {
  await page.openScreen("Notices");
  await page.find(".empty");
  await page.press("Mark as sent");
  await page.find("dialog[open] footer");
  return page.texts("dialog[open] footer > *");
}

await withTab(process.env.SITE, async (tab) => {
  await saveAndCrash(tab, acceptAndSendThree);
  assert.deepEqual(await tab.run(readProgress), { decided: "3 of 8 decided", due: "0" });
});

await withTab(process.env.SITE, async (tab) => {
  await saveAndCrash(tab, downloadAndUndo);
  assert.deepEqual(await tab.run(readAnswers), ["Cancel", "Mark the 2 printed"]);
});
