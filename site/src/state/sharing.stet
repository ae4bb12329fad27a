// Copies a link to the piece, and greets someone who has opened one.
import browser
import router
import widgets/toasts
import ../link
import ./player
import ./studio

pub action copy_link() {
  skip if running

  (page_address, _) = window.location.href.cut('#')
  if await Clipboard.write("{page_address}#{link.fragment_for(studio.piece)}") {
    toasts.show("Link copied. It plays this piece from the start.", kind: :success)
  } else {
    toasts.show("This browser wouldn't copy the link.", kind: :error)
  }
}

live fragment = router.fragment()

task greet {
  restart on @fragment

  if not @fragment.starts_with(link.prefix) { return }
  if studio.shared is none {
    return toasts.show("That link is damaged, so this is your own piece.", kind: :error)
  }

  studio.forget_history()
  player.start_over()
  toasts.show("This piece was shared with you. Your own is kept until you change this one.")
}
