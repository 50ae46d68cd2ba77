// These run in the page, so each has to stand alone.

// Lists what's wrong with the panels: each has to be inside the window, clear of the others, of the
// child and of the rows in play, and to show all its words whole.
export function faultsOfPanels() {
  const faults = [];
  const all = (selector, within = document) =>
    [...within.querySelectorAll(selector)].filter((it) => it.getBoundingClientRect().width > 1);
  const box = (it) => it.getBoundingClientRect();
  const overlap = (a, b) => a.left < b.right && b.left < a.right && a.top < b.bottom && b.top < a.bottom;
  const isInside = (a, b) =>
    a.left > b.left - 1 && a.right < b.right + 1 && a.top > b.top - 1 && a.bottom < b.bottom + 1;

  // The child whose turn it is is drawn last, level with the middles of her row's squares.
  const child = all(".child").at(-1);
  const level = (it) => it.transform.baseVal[0].matrix.f;
  const herSquare = all(".square").find((it) => level(it.querySelector("g")) === level(child));
  const herRow = Number(herSquare.dataset.cell.split(",")[1]);

  // All five lanes of her row and the eight beyond it, going by a square that's drawn in each.
  const rows = Array.from({ length: 9 }, (_, i) => {
    const square = document.querySelector(`.square[data-cell$=",${herRow + i}"]`);
    const corners = square.querySelector(".line").getAttribute("d").match(/-?[\d.]+/g).map(Number);
    const [nearLeft, near, nearRight, , , far] = corners;
    const halfWidth = 2.5 * (nearRight - nearLeft);
    return { left: innerWidth / 2 - halfWidth, right: innerWidth / 2 + halfWidth, top: far, bottom: near };
  });

  const panels = all(".panels .panel");
  for (const [i, panel] of panels.entries()) {
    const fault = (text) => faults.push(`"${panel.textContent.slice(0, 20)}" ${text}`);
    if (!isInside(box(panel), new DOMRect(0, 0, innerWidth, innerHeight))) fault("is cut off");
    if (overlap(box(panel), box(child))) fault("covers the child");
    if (rows.some((row) => overlap(box(panel), row))) fault("covers a row in play");
    if (panels.slice(0, i).some((other) => overlap(box(panel), box(other)))) fault("overlaps a panel");

    const figures = all("dt, dd, .name, .score, .strikes, .tosses-left, strong, small", panel);
    for (const [j, figure] of figures.entries()) {
      if (figures.slice(0, j).some((other) => overlap(box(figure), box(other)))) fault("is crowded");
    }

    const texts = document.createTreeWalker(panel, NodeFilter.SHOW_TEXT);
    while (texts.nextNode()) {
      const words = new Range();
      words.selectNode(texts.currentNode);
      if (texts.currentNode.parentElement.closest(".sr-only") || box(words).width === 0) continue;
      if (!isInside(box(words), box(panel))) fault(`doesn't hold "${words}"`);
    }
  }

  return faults;
}

// The same for a summary, which also has to leave "Play with friends" or "Play alone" showing.
export function faultsOfSummary() {
  const faults = [];
  const summary = document.querySelector(".summary");
  const [box, footer] = [summary, summary.querySelector("footer")].map((it) => it.getBoundingClientRect());
  if (box.bottom > innerHeight || footer.bottom > box.bottom + 1) faults.push("it's cut off");
  if (box.top < document.querySelector(".company").getBoundingClientRect().bottom) {
    const company = document.querySelector(".company").getBoundingClientRect();
    if (company.left < box.right && box.left < company.right) faults.push("it covers the way out");
  }

  for (const it of [summary, ...summary.querySelectorAll("button, .standings, .standings div")]) {
    if (it.scrollWidth > it.clientWidth + 1) faults.push(`"${it.textContent.slice(0, 20)}" is too wide`);
  }

  for (const it of summary.querySelectorAll("h2, .total")) {
    if (it.getBoundingClientRect().bottom > footer.top) faults.push(`"${it.textContent}" is hidden`);
  }

  return faults;
}

// A dialog may scroll down, but not sideways.
export function faultsOfDialog() {
  const dialog = document.querySelector("dialog[open]");
  const box = dialog.getBoundingClientRect();
  const fits = box.right <= innerWidth && box.bottom <= innerHeight && dialog.scrollWidth <= dialog.clientWidth;
  return fits ? [] : ["it's cut off"];
}

export function textSizeOf(selector) {
  return parseFloat(getComputedStyle(document.querySelector(selector)).fontSize);
}
