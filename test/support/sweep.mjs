// Tries a screen in many windows, with the browser's text at many sizes.

// These are the 45 that site/src/panels.tests begins with, and then some common ones that have more room.
const everyWindow = [360, 568, 667, 844, 979, 980, 1280]
  .flatMap((width) => [300, 390, 559, 560, 640, 950, 1200].map((height) => [width, height]))
  .filter(([width, height]) => Math.max(width, height) >= 568)
  .concat([[412, 915], [768, 1024], [1024, 700], [1280, 800], [1366, 650], [1920, 1080], [1080, 1920]]);

export async function faultsInAnyWindow(tab, findFaults, windows = everyWindow) {
  const faults = [];
  for (const [width, height] of windows) {
    await tab.resize(width, height);
    for (const size of [16, 18, 20, 24]) {
      await tab.setTextSize(size);
      for (const fault of await tab.run(findFaults)) {
        faults.push(`${width} by ${height} at ${size} px: ${fault}`);
      }
    }
  }

  return faults;
}
