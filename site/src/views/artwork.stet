import ../rules/pictures { Picture }
import ../scene/geometry { Area }

// The height at which a picture is drawn before it's scaled.
const natural_height = 240.0

// A picture is moved and sized by one uniform scale, so it keeps its shape even in mid-flight.
pub view Artwork(picture: Picture, area: Area, ...image) {
  <image
    href={picture.address()}
    width={natural_height * picture.shape().to_float()}
    height={natural_height}
    style.transform="translate({area.x}px, {area.y}px) scale({area.height / natural_height})"
    ...
  />
}
