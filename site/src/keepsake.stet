// A picture of the constellation, to keep or to send to someone.
import browser
import ./aiming { overview }
import ./camera { Frame }
import ./draw/ink { Pen, gold, silver }
import ./draw/picture
import ./draw/sky
import ./night { Kind }
import ./scene { Scene }
import ./vector { Vector }

const size = Vector { x: 1200.0, y: 800.0 }
const sharpness = 1.5
const caption_height = 90.0
const typeface = `"Iowan Old Style", "Palatino Linotype", Palatino, Georgia, serif`

pub fn save(scene: Scene) {
  figure = scene.constellation else return
  canvas = document.create_element("canvas")
  canvas.width = size.x * sharpness
  canvas.height = size.y * sharpness
  pen = canvas.get_context("2d") else return
  pen.scale(sharpness, sharpness)

  frame = Frame { corner: Vector {}, size: size - Vector { y: caption_height } }.inset(75.0)
  picture.draw(pen, sky.paint_river(), scene.fully_lit(), overview(scene.crossing, frame, size))
  write(pen, figure.name, 44, size.y - 70.0, gold.css())
  write(
    pen,
    caption(scene.crossing.night.kind(), figure.stars.size),
    20,
    size.y - 34.0,
    silver.css(),
  )

  image = await canvas.blob("image/png") else return
  Files.download(File([image], "{figure.name}.png", type: "image/png"))
}

fn caption(kind: Kind, footholds: Int) -> Text {
  words = "{footholds} footholds on a bridge of forty magpies"
  if kind == :lanterns { "A lantern crossing: {words}" } else { words }
}

fn write(pen: Pen, words: Str, height: Int, y: F64, color: Str) {
  pen.font = "{height}px {typeface}"
  pen.text_align = :center
  pen.fill_style = color
  pen.fill_text(words, size.x / 2.0, y)
}

expect caption(:plain, 96) == "96 footholds on a bridge of forty magpies"
expect caption(:lanterns, 96) == "A lantern crossing: 96 footholds on a bridge of forty magpies"
