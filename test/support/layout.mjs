// These run in the page, so each has to stand alone.

// Lists what's wrong with the panels: each has to be inside the window, clear of the others, of the
// child and of the rows in play, and to show all its words whole.
export function faultsOfPanels(herRow) {
  const faults = [];
  const all = (selector, within = document) =>
    [...within.querySelectorAll(selector)].filter((it) => it.getBoundingClientRect().width > 1);
  const box = (it) => it.getBoundingClientRect();
  const overlap = (a, b) => a.left < b.right && b.left < a.right && a.top < b.bottom && b.top < a.bottom;
  const isInside = (a, b) =>
    a.left > b.left - 1 && a.right < b.right + 1 && a.top > b.top - 1 && a.bottom < b.bottom + 1;

  // All five lanes of her row and the eight beyond it, going by a square that's drawn in each.
  const rows = Array.from({ length: 9 }, (_, i) => {
    const square = document.querySelector(`.square[data-cell$=",${herRow + i}"]`);
    const corners = square.querySelector(".line").getAttribute("d").match(/-?[\d.]+/g).map(Number);
    const [nearLeft, near, nearRight, , , far] = corners;
    const halfWidth = 2.5 * (nearRight - nearLeft);
    return { left: innerWidth / 2 - halfWidth, right: innerWidth / 2 + halfWidth, top: far, bottom: near };
  });

  const child = box(all(".child").at(-1));
  const panels = all(".panels .panel");
  for (const [i, panel] of panels.entries()) {
    const fault = (text) => faults.push(`"${panel.textContent.slice(0, 20)}" ${text}`);
    if (!isInside(box(panel), new DOMRect(0, 0, innerWidth, innerHeight))) fault("is cut off");
    if (overlap(box(panel), child)) fault("covers the child");
    if (rows.some((row) => overlap(box(panel), row))) fault("covers a row in play");
    if (panels.slice(0, i).some((other) => overlap(box(panel), box(other)))) fault("overlaps a panel");

    const figures = all("dt, dd, .name, .score, .strikes, .tosses-left, strong, small", panel);
    for (const [j, figure] of figures.entries()) {
      if (figures.slice(0, j).some((other) => overlap(box(figure), box(other)))) fault("is crowded");
    }

    const texts = document.createTreeWalker(panel, NodeFilter.SHOW_TEXT);
    while (texts.nextNode()) {
      const words = new Range();
      words.selectNode(texts.currentNode);
      if (texts.currentNode.parentElement.closest(".sr-only") || box(words).width === 0) continue;
      if (!isInside(box(words), box(panel))) fault(`doesn't hold "${words}"`);
    }
  }

  return faults;
}

export function textSizeOf(selector) {
  return parseFloat(getComputedStyle(document.querySelector(selector)).fontSize);
}
