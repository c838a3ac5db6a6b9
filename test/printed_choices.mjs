#!/usr/bin/env node
// Chooses a stop for every family, and prints the stop lists while "Find seats" is open. Every
// choice has to reach the paper, and nothing of "Find seats". That goes for followed choices too.
import assert from "node:assert/strict";
import { withTab } from "./support/chromium.mjs";
import { pageTexts, papers, squeeze } from "./support/pdf.mjs";

// This runs in the page. It gives each family the offer at `position`, and returns the rows that
// "Chosen stops" should have.
async function chooseForEveryone(find, position) {
  (await find(".entry:last-child")).click();
  const chosen = [];
  for (let at = 0; at < 56; at++) {
    const home = await find(".side-after .home", at);
    home.dispatchEvent(new MouseEvent("click", { bubbles: true }));
    await find(`.side-after .home[data-family=${home.dataset.family}] .ring`);
    (await find("#choose-stop")).click();
    await find(".stop-chooser tbody button");
    const row = [...document.querySelectorAll(".stop-chooser tbody tr")].at(position);
    const consent = row.querySelector("input");
    const [stop, , , walk] = [...row.cells].map((cell) => cell.textContent);
    chosen.push(`${home.dataset.family} ${stop} ${consent ? walk : "None"} In force`);
    consent?.click();
    await new Promise((resolve) => setTimeout(resolve));
    row.querySelector("button").click();
    await find(".chosen-stop");
  }
  return chosen;
}

// This runs in the page too, and returns what "Find seats" says.
async function findSeats(find) {
  (await find("[role=tab]", 2)).click();
  (await find(".seat-finder button")).click();
  return (await find(".seat-finder p")).innerText;
}

// This runs in the page too. It accepts every change, and returns the rows of "Chosen stops".
async function acceptAll(find) {
  (await find("[role=tab]", 0)).click();
  for (let at = 0; at < 8; at++) {
    (await find(".entry.change", at)).click();
    (await find(".accept[aria-pressed=false]")).click();
    await find("[data-verdict=accepted]", at);
  }
  (await find("[role=tab]", 2)).click();
  await find(".chosen-stops tbody tr", 55);
  const rows = [...document.querySelectorAll(".chosen-stops tbody tr")];
  return rows.map((row) => [...row.cells].map((cell) => cell.textContent).join(" "));
}

await withTab(process.env.SITE, async (tab) => {
  const chosen = await tab.run(chooseForEveryone, -1);
  const found = await tab.run(findSeats);
  for (const [name, paper] of Object.entries(papers)) {
    const text = squeeze(pageTexts(await tab.print(paper)).join(""));
    const marks = text.split("(byarrangement)").length - 1;
    console.log(`${name}: ${marks} families by arrangement`);
    assert.equal(marks, 56);
    for (const row of ["Chosen stops", ...chosen]) {
      assert(text.includes(squeeze(row)), `"${row}" isn't printed.`);
    }
    for (const line of ["Find seats", found]) {
      assert(!text.includes(squeeze(line)), `"${line}" is printed.`);
    }
  }
});

// The farthest stops are too far to follow, so these families choose their nearest.
await withTab(process.env.SITE, async (tab) => {
  await tab.run(chooseForEveryone, 0);
  const revised = await tab.run(acceptAll);
  const followed = revised.filter((row) => row.includes("(moved from")).length;
  console.log(`${followed} choices followed their stops`);
  assert(followed > 0);
  for (const paper of Object.values(papers)) {
    const text = squeeze(pageTexts(await tab.print(paper)).join(""));
    for (const row of revised) assert(text.includes(squeeze(row)), `"${row}" isn't printed.`);
  }
});
