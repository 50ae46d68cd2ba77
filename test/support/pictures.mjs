// Judges pictures of parts of the page, as Tab.picture gives them.

const lightness = ([red, green, blue]) => (0.3 * red + 0.59 * green + 0.11 * blue) / 255;

// The share of their pixels that differ plainly in lightness, and so for someone who can't tell
// hues apart.
export function difference(one, other) {
  const pairs = one.flatMap((row, y) => row.map((pixel, x) => [pixel, other[y]?.[x] ?? pixel]));
  return pairs.filter(([a, b]) => Math.abs(lightness(a) - lightness(b)) > 0.25).length / pairs.length;
}

// How far its lightest pixel is from its darkest, from 0 to 1.
export function contrastIn(picture) {
  const values = picture.flat().map(lightness);
  return Math.max(...values) - Math.min(...values);
}

// How many pixels have this color, which is written as in CSS.
export function countOf(color, picture) {
  const wanted = color.match(/\w\w/g).map((hex) => parseInt(hex, 16));
  return picture.flat().filter((pixel) => pixel.every((it, i) => Math.abs(it - wanted[i]) < 8)).length;
}

export const paints = ["#f2622e", "#3f9bff", "#c4e538", "#d070f0"];
