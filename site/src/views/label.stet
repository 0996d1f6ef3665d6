import ../scene/geometry { Point }
import ../scene/sizes { label_height, label_width }

// A few characters on a slip of paper, such as a ratio, whose middle is at `at`.
pub view Label(text: Str, at: Point, ...g) {
  width = label_width(text.char_count())

  <g class="label" style.transform="translate({at.x}px, {at.y}px)" ...>
    <rect x={-width / 2.0} y={-label_height / 2.0} width={width} height={label_height} rx="4"/>
    <text>{text}</text>
  </g>
}
