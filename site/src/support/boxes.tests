// Geometry for the boxes that Chromium measures, in pixels. The page is laid out by scene/geometry,
// so this shares nothing with that.
import test_tabs { BoundingBox, BrowserTab, css }

pub fn picture_box(tab: BrowserTab, name: Str) -> BoundingBox {
  tab.bounding_box(css("#piece-{name} image"))
}

pub fn window_box(window: (Int, Int)) -> BoundingBox {
  BoundingBox { x: 0.0, y: 0.0, width: F64(window.0), height: F64(window.1) }
}

pub fn right(box: BoundingBox) -> F64 { box.x + box.width }

pub fn bottom(box: BoundingBox) -> F64 { box.y + box.height }

pub fn middle(box: BoundingBox) -> (F64, F64) {
  (box.x + box.width / 2.0, box.y + box.height / 2.0)
}

pub fn area(box: BoundingBox) -> F64 { box.width * box.height }

pub fn shared_area(a: BoundingBox, b: BoundingBox) -> F64 {
  across = min(right(a), right(b)) - max(a.x, b.x)
  down = min(bottom(a), bottom(b)) - max(a.y, b.y)
  max(across, 0.0) * max(down, 0.0)
}

// A margin that's negative shrinks it.
pub fn grown(box: BoundingBox, margin: F64) -> BoundingBox {
  BoundingBox {
    x: box.x - margin,
    y: box.y - margin,
    width: box.width + 2.0 * margin,
    height: box.height + 2.0 * margin,
  }
}

pub fn is_inside(box: BoundingBox, outer: BoundingBox) -> Bool {
  outer.x <= box.x
    and outer.y <= box.y
    and right(box) <= right(outer)
    and bottom(box) <= bottom(outer)
}
