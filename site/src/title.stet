// The game's name, in chalk.

// The letters of HOPSCOTCH, each in a box that's 20 wide and 30 high.
const letters: List<Text> = [
  "M3 1 L2 30 M17 0 L18 29 M2 16 L18 14",
  "M11 2 C-2 2 -2 30 10 30 C22 30 22 2 9 3",
  "M4 30 L3 2 C22 -2 24 19 4 18",
  "M17 4 C4 -3 -3 11 10 15 C24 20 14 35 2 27",
  "M18 5 C-3 -7 -4 38 18 27",
  "M11 1 C-2 1 -2 29 10 29 C22 29 22 1 9 2",
  "M0 3 L20 1 M10 2 L10 30",
  "M18 5 C-3 -7 -4 38 18 26",
  "M2 0 L3 29 M18 1 L17 30 M2 15 L18 16",
]

// In a small window it can step aside, and is then only for screen readers.
pub view Title(steps_aside: Bool) {
  <h1 class="panel" class.aside={steps_aside}>
    <svg viewBox="-3 -4 224 38" role="img" aria-label="Hopscotch">
      for i, letter in letters key i { <path d={letter} transform="translate({i * 25} 0)"/> }
    </svg>
    " to the Horizon"
  </h1>
}
