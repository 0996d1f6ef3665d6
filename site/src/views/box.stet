import ../scene/geometry { Area }

pub view Box(area: Area, ...rect) {
  <rect x={area.x} y={area.y} width={area.width} height={area.height} .../>
}
