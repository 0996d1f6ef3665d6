import ../scene/geometry { Point }

// A few characters on a slip of paper, such as a ratio, whose middle is at `at`.
pub view Label(text: Str, at: Point, ...g) {
  width = label_width(text)

  <g class="label" style.transform="translate({at.x}px, {at.y}px)" ...>
    <rect x={-width / 2.0} y="-9" width={width} height="18" rx="4"/>
    <text>{text}</text>
  </g>
}

fn label_width(text: Str) -> F64 { 8.0 + 7.0 * F64(text.char_count()) }
