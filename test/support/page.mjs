// The steps that the scripts share. This function is sent to the page as text, so it can use
// nothing else in this file.
export function pageSteps() {
  const sleep = (ms) => new Promise((resolve) => setTimeout(resolve, ms));
  const all = (selector) => [...document.querySelectorAll(selector)];
  const texts = (selector) => all(selector).map((it) => it.innerText.trim());

  async function waitFor(what, look) {
    for (let tries = 0; tries < 1000; tries++) {
      const found = look();
      if (found) return found;
      await sleep(20);
    }
    throw new Error(`The page never showed ${what}`);
  }

  const find = (selector, index = 0) => waitFor(selector, () => all(selector)[index]);

  const findText = (selector, text) =>
    waitFor(`"${text}" in ${selector}`, () => all(selector).find((it) => it.textContent === text));

  // A part of a map has no click().
  const click = (element) => element.dispatchEvent(new MouseEvent("click", { bubbles: true }));

  async function press(label) {
    const hasLabel = (it) => (it.ariaLabel ?? it.innerText.trim()) === label;
    (await waitFor(`a button "${label}"`, () => all("button:enabled").find(hasLabel))).click();
  }

  async function pick(selector, label) {
    const select = await find(selector);
    select.value = (await findText(`${selector} option`, label)).value;
    select.dispatchEvent(new Event("input", { bubbles: true }));
    select.dispatchEvent(new Event("change", { bubbles: true }));
  }

  async function openScreen(label) {
    click(await findText("[role=tab] span", label));
    await findText("[role=tab][aria-selected=true] span", label);
  }

  async function openEntry(title) {
    await openScreen("Review");
    click(await findText(".entry b", title));
    await findText(".entry[aria-current=true] b", title);
  }

  // `verdict` is "Accept" or "Decline".
  async function decide(title, verdict) {
    await openEntry(title);
    await press(verdict);
    await find(`.${verdict.toLowerCase()}[aria-pressed=true]`);
  }

  async function acceptAll() {
    await openScreen("Review");
    await find(".change");
    for (const title of texts(".change b")) await decide(title, "Accept");
  }

  async function setGuard(crossing, isGuarded) {
    const [from, to] = isGuarded ? ["forbidden", "guarded"] : ["guarded", "forbidden"];
    await openScreen("Edit proposal");
    click(await find(`[data-tip='${crossing}: ${from}']`));
    await find(`[data-tip='${crossing}: ${to}']`);
  }

  async function markAsSent() {
    await openScreen("Notices");
    await press("Mark as sent");
    await press("Yes, they're sent");
    await find(".empty");
  }

  return {
    sleep, all, texts, find, click, press, pick, openScreen, openEntry, decide, acceptAll, setGuard,
    markAsSent,
  };
}
