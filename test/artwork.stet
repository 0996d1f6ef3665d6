// The page trusts each picture's file to have the shape that the rules give it. One that didn't
// would leave a gap that the rules can't see.
import io
import /site/src/rules/pictures { Picture }
import /site/src/rules/ratio { Length, Ratio }

fn drawn_shape(svg: Str) -> Ratio? {
  (_, rest) = svg.cut_text(`viewBox="0 0 `)
  (size, _) = (try rest).cut('"')
  (width, height) = size.cut(' ')
  Ratio(try Length.of(try width.to_int()), try Length.of(try (try height).to_int()))
}

fn main() -> u8 {
  for picture in Picture.all {
    if drawn_shape(io.read_text("site/public/pictures/{picture.name}.svg")) != picture.shape() {
      Log.line("{picture.name}.svg isn't {picture.shape().text()}")
      return 1
    }
  }

  0
}
