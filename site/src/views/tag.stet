import ../scene/geometry { Point }

// A small label, such as a ratio, whose middle is at `at`.
pub view Tag(text: Str, at: Point, ...g) {
  width = tag_width(text)

  <g class="tag" style.transform="translate({at.x}px, {at.y}px)" ...>
    <rect x={-width / 2.0} y="-9" width={width} height="18" rx="4"/>
    <text>{text}</text>
  </g>
}

fn tag_width(text: Str) -> F64 { 8.0 + 7.0 * F64(text.char_count()) }
