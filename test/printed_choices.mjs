#!/usr/bin/env node
// Chooses a stop for every family, and prints the stop lists while "Find seats" is open. Every
// choice has to reach the paper, and nothing of "Find seats". That goes for followed choices too.
import assert from "node:assert/strict";
import { withTab } from "./support/chromium.mjs";
import { pageTexts, papers, squeeze } from "./support/pdf.mjs";

// The functions that take `page` run in the page. This one gives each family the offer at
// `position`, and returns the rows that "Chosen stops" should have.
async function chooseForEveryone(page, position) {
  await page.openEntry("Accepted so far");
  const chosen = [];
  for (let at = 0; at < 56; at++) {
    const home = await page.find(".side-after .home", at);
    page.click(home);
    await page.find(`.side-after .home[data-family=${home.dataset.family}] .ring`);
    (await page.find("#choose-stop")).click();
    await page.find(".stop-chooser tbody button");
    const row = page.all(".stop-chooser tbody tr").at(position);
    const consent = row.querySelector("input");
    const [stop, , , walk] = [...row.cells].map((cell) => cell.textContent);
    chosen.push(`${home.dataset.family} ${stop} ${consent ? walk : "None"} In force`);
    consent?.click();
    await page.sleep(0); // Choose is enabled once the tick has been drawn.
    row.querySelector("button").click();
    await page.find(".chosen-stop");
  }
  return chosen;
}

// Returns what "Find seats" says.
async function findSeats(page) {
  await page.openScreen("Stop lists");
  await page.press("Find seats");
  return (await page.find(".seat-finder p")).innerText;
}

async function readChosenStops(page) {
  await page.openScreen("Stop lists");
  await page.find(".chosen-stops tbody tr", 55);
  const rows = page.all(".chosen-stops tbody tr");
  return rows.map((row) => [...row.cells].map((cell) => cell.textContent).join(" "));
}

await withTab(process.env.SITE, async (tab) => {
  const chosen = await tab.run(chooseForEveryone, -1);
  const found = await tab.run(findSeats);
  for (const [name, paper] of Object.entries(papers)) {
    const text = squeeze(pageTexts(await tab.print(paper)).join(""));
    const marks = text.split("(byarrangement)").length - 1;
    console.log(`${name}: ${marks} families by arrangement`);
    assert.equal(marks, 56);
    for (const row of ["Chosen stops", ...chosen]) {
      assert(text.includes(squeeze(row)), `"${row}" isn't printed.`);
    }
    for (const line of ["Find seats", found]) {
      assert(!text.includes(squeeze(line)), `"${line}" is printed.`);
    }
  }
});

// The farthest stops are too far to follow, so these families choose their nearest.
await withTab(process.env.SITE, async (tab) => {
  await tab.run(chooseForEveryone, 0);
  await tab.run((page) => page.acceptAll());
  const revised = await tab.run(readChosenStops);
  const followed = revised.filter((row) => row.includes("(moved from")).length;
  console.log(`${followed} choices followed their stops`);
  assert(followed > 0);
  for (const paper of Object.values(papers)) {
    const text = squeeze(pageTexts(await tab.print(paper)).join(""));
    for (const row of revised) assert(text.includes(squeeze(row)), `"${row}" isn't printed.`);
  }
});
