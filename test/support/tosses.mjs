// Runs and matches on course 7, as the browser keeps them.
// site/src/testing/course_7.tests has a map of it, and the same markers.
export const beanbag = (x, y) => ({ kind: "beanbag", center: { x, y } });

export const a = beanbag(750, 1750);
export const b = beanbag(1250, 2250);
export const c = beanbag(1750, 3250);
export const m = beanbag(-260, 1750);
export const p = beanbag(750, 1250);
export const q = beanbag(2250, 1750);

// No letter is wider than these.
export const longNames = ["WWWWWWWWWWWW", "MMMMMMMMMMMM", "WMWMWMWMWMWM", "MWMWMWMWMWMW"];

const colors = ["orange", "blue", "lime", "violet"];

export const solo = (markers) => ({ markers });

export const match = (markers, names = ["Ann", "Ben"]) => ({
  players: names.map((name, seat) => ({ name, color: colors[seat] })),
  markers,
});
