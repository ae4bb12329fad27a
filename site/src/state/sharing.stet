// The ways to pass a piece on, as a link or as a picture of its score.
import browser
import router
import widgets/toasts
import ../link
import ../paint/sheet { paint_sheet }
import ./drafts
import ./player
import ./studio

pub action copy_link() {
  skip if running

  (page_address, _) = window.location.href.cut('#')
  if await Clipboard.write("{page_address}#{link.fragment_for(studio.piece)}") {
    toasts.show("Link copied. It plays this piece from the start.", kind: :success)
  } else {
    toasts.show("This browser wouldn't copy the link.", kind: :error)
  }
}

pub action download_score() {
  skip if running

  canvas = document.create_element("canvas")
  paint_sheet(canvas, player.performance.braid.lines())
  png = await png_of(canvas) catch _ {
    return toasts.show("This browser couldn't make a picture of the score.", kind: :error)
  }

  Files.download(Files.from_bytes("a-chord-of-snappers.png", "image/png", png))
}

fn png_of(canvas: HTMLCanvasElement) -> List<u8> {
  picture = OffscreenCanvas(canvas.width, canvas.height)
  pen = picture.get_context("2d") else panic("a new canvas has a 2D context")
  pen.draw_image(canvas, 0, 0)
  blob = await picture.convert_to_blob(type: "image/png")
  (await blob.array_buffer()).list()
}

live fragment = router.fragment()

task greet {
  restart on @fragment

  if not @fragment.starts_with(link.prefix) { return }
  if studio.shared is none {
    return toasts.show("That link is damaged, so this is your own piece.", kind: :error)
  }

  drafts.forget_all()
  player.start_over()
  toasts.show("This piece was shared with you. If you change it, your own is kept under Scenes.")
}
