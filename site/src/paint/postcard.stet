// The finished field as a picture to keep, with a border and a caption.
import browser
import ../rules/camera { Camera }
import ../rules/framing { framing }
import ../rules/labels { lay_out }
import ../rules/playback { pixels_shown, portions_at }
import ../rules/reading { signs_shown, who_was_here }
import ../rules/trail { Trail }
import ../rules/vector { Vector }
import ./canvas { Pen, spare_pen, spare_pen_for }
import ./clues { paint_clues }
import ./snow { paint_snow }
import ./tracks { Tracks }
import ./trees { firs_over, paint_trees }

// These are in the picture's pixels, whatever the size of the screen.
const longer_side = 2400.0
const border = 48
const caption_height = 170

// `size` is the snow's on the screen, and `screens` has the camera that each trail is seen through
// there. So the picture is framed the same, unless that would cut off a print.
pub fn postcard(
  size: Vector,
  screens: [Camera],
  trails: [Frozen<Trail>],
  has_clues: Bool = false,
) -> HTMLCanvasElement {
  pixel_ratio = longer_side / max(size.x, size.y)
  backdrop = Camera.fresh(size, pixel_ratio: pixel_ratio)
  cameras = framing(screens.map(screen => Camera { ..screen, pixel_ratio }), trails)
  (snow, prints, trees) = (spare_pen_for(backdrop), spare_pen(1, 1), spare_pen_for(backdrop))
  portions = portions_at(none, trails)
  var tracks = Tracks()
  paint_snow(snow, backdrop)
  tracks.show(prints, backdrop, cameras, trails, portions)
  paint_trees(trees, backdrop, firs_over(pixels_shown(cameras, trails, portions), backdrop))
  if has_clues {
    signs = signs_shown(trails, portions)
    paint_clues(trees, backdrop, lay_out(size, cameras, trails, portions, signs, has_numbers: true))
  }

  card = spare_pen(snow.canvas.width + 2 * border, snow.canvas.height + border + caption_height)
  card.fill_style = "#16233f"
  card.fill_rect(0, 0, card.canvas.width, card.canvas.height)
  for layer in [snow, prints, trees] { card.draw_image(layer.canvas, border, border) }
  write_caption(card, who_was_here(trails))
  card.canvas
}

fn write_caption(card: Pen, caption: Str) {
  (middle, bottom) = (card.canvas.width / 2, card.canvas.height)
  room = card.canvas.width - 2 * border
  card.text_align = :center
  card.fill_style = "#eef3fc"
  card.font = "italic bold 60px Georgia, 'Liberation Serif', serif"
  card.fill_text(caption, middle, bottom - 90, max_width: room)
  card.fill_style = "#a9badb"
  card.font = "32px Georgia, 'Liberation Serif', serif"
  card.fill_text("Footprints at Your Pace", middle, bottom - 38, max_width: room)
}
