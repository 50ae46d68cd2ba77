import test_tabs { css, open_tab }
import ./run { Run }

with test_tabs

test "every square up to the horizon is drawn for its own foot" {
  tab = open_tab("/?course=7")
  squares = Run(7).course.squares
  expect tab.count(css(".square")) == squares.count((cell, _) => cell.row <= 15)
  for cell, foot in squares {
    if cell.row > 15 { continue }
    expect tab.count(css(".square.{foot.name}[data-cell='{cell.lane},{cell.row}']")) == 1
  }
}
