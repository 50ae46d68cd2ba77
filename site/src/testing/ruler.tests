// Measures the picture in millimeters of sidewalk. It doesn't use Camera, so that a slip there
// can't move the drawing and the ruler together.
import test_tabs { BrowserTab, css }
import ./page { square }

// These are pixels. The drop is from the horizon to the focus, and the scale is a millimeter there.
pub data Lens { width: Int, height: Int, horizon: F64, drop: F64, scale: F64 }

pub const desktop = Lens { width: 1280, height: 800, horizon: 208.0, drop: 488.0, scale: 0.25684 }
pub const phone = Lens { width: 390, height: 800, horizon: 256.0, drop: 384.0, scale: 0.14444 }

pub data Ruler { lens: Lens, focus: F64 }

// Finds where the camera is from the near edge of one square.
pub fn ruler_at(tab: BrowserTab, lens: Lens, lane: Int, row: Int) -> Ruler {
  outline = numbers_in(tab, "{square(lane, row)} .line", "d")
  (_, ahead) = Ruler { lens, focus: 0.0 }.ground(outline[0], outline[1])
  Ruler { lens, focus: F64(row * 500) - ahead }
}

// The point of the sidewalk that's drawn at a pixel.
pub fn Ruler.ground(self, x: F64, y: F64) -> (F64, F64) {
  share = (y - @lens.horizon) / @lens.drop
  across = (x - F64(@lens.width) / 2.0) / (@lens.scale * (0.27 + 0.73 * share))
  (1250.0 + across, @focus + 7500.0 * (1.0 - share.sqrt()))
}

// The page rounds to a tenth of a pixel, which is 2 mm at the far end of what the tests measure.
pub fn is_at(measured: (F64, F64), x: Int, y: Int) -> Bool {
  (measured.0 - F64(x)).abs() <= 2.0 and (measured.1 - F64(y)).abs() <= 2.0
}

// The numbers in a path or a transform.
pub fn numbers_in(tab: BrowserTab, selector: Str, attribute: Str) -> List<F64> {
  text = tab.attribute(css(selector), attribute) else panic("it has no such attribute")
  text.replace("(", " ").replace(")", " ").replace(",", " ").words().filter_map(it => it.to_float())
}
