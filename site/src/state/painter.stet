// Paints a postcard. It's a port so that a test can make it slow, or make it fail.
import browser
import ../rules/pictures { Picture }
import ../rules/postcard { Cell, card_height, card_width }
import ../rules/resolution { with_resolution }

// The placard's cream, for the margins beside a wall that isn't 3:2.
const paper = "#fbf5e6"

// The time limit is for a picture that neither comes nor fails.
pub port Painter {
  paint(cells: List<Cell>) within 30s -> png(List<u8>) | spoiled
}

pub data CanvasPainter {}

pub CanvasPainter is Painter {
  fn paint(self, cells: List<Cell>) -> Painter.paint {
    :png(await png_of(cells) catch _ { return :spoiled })
  }
}

fn png_of(cells: [Cell]) -> List<u8> {
  canvas = OffscreenCanvas(card_width, card_height)
  pen = canvas.get_context("2d", alpha: false) else panic("a new canvas has a 2D context")
  pen.fill_style = paper
  pen.fill_rect(0, 0, card_width, card_height)
  for cell in cells {
    image = await load(cell.picture)
    pen.draw_image(image, cell.left, cell.top, cell.right - cell.left, cell.bottom - cell.top)
  }

  file = await canvas.convert_to_blob(type: "image/png")
  with_resolution((await file.array_buffer()).list())
}

fn load(picture: Picture) -> HTMLImageElement {
  image = Image()
  image.src = picture.address()
  await image.decode()
  image
}
